import ./samples { crossing, id }

fn after(crossings: [Crossing]) -> Ledger {
  var ledger = Ledger.new(samples.list_and_packing().0)
  for next in crossings { ledger.record(next) }
  ledger
}

test "nothing is abroad before the tour, or once everything is back" {
  expect stays(after([])).is_empty()
  expect stays(after([crossing("UK", "France", [[1], [2]]), crossing("France", "UK", [[1, 2]])]))
    .is_empty()
}

test "what a crossing left behind comes first" {
  ledger = after([
    crossing("UK", "Italy", [[7]]),
    crossing("UK", "France", [[1, 2], [4]]),
    crossing("France", "Spain", [[2]]),
  ])

  expect stays(ledger) == [
    Stay { entry: 1, left_behind_by: 2, numbers: [1, 4] },
    Stay { entry: 0, left_behind_by: none, numbers: [7] },
    Stay { entry: 2, left_behind_by: none, numbers: [2] },
  ]
}

test "an exit from an earlier visit doesn't count for a later one" {
  ledger = after([
    crossing("UK", "France", [[1]]),
    Crossing { ..crossing("France", "UK", [[1]]), notes: Map.of_pairs([(1, "by hand")]) },
    crossing("UK", "France", [[1]]),
  ])

  expect stays(ledger) == [Stay { entry: 2, left_behind_by: none, numbers: [1] }]
  expect stays(ledger)[0].note(ledger, 1) is none
}

test "the reason for staying is kept through later crossings" {
  ledger = after([
    crossing("UK", "France", [[1, 2]]),
    Crossing { ..crossing("France", "Spain", [[1]]), notes: Map.of_pairs([(2, "being mended")]) },
    crossing("Spain", "UK", [[1]]),
  ])

  expect stays(ledger) == [Stay { entry: 0, left_behind_by: 1, numbers: [2] }]
  expect stays(ledger)[0].note(ledger, 2) == "being mended"
}

test "a later reason replaces an earlier one" {
  ledger = after([
    crossing("UK", "France", [[1, 2, 3]]),
    Crossing { ..crossing("France", "Spain", [[1]]), notes: Map.of_pairs([(2, "being mended")]) },
    Crossing { ..crossing("France", "UK", [[3]]), notes: Map.of_pairs([(2, "lent")]) },
  ])

  expect stays(ledger)[0] == Stay { entry: 0, left_behind_by: 1, numbers: [2] }
  expect stays(ledger)[0].note(ledger, 2) == "lent"
}

test "a crossing leaves things behind only while it has a declaration in force" {
  var ledger = after([crossing("UK", "France", [[1, 2]]), crossing("France", "Spain", [[1], [2]])])
  ledger.void(id(2, 2), "fog")
  expect stays(ledger)[0] == Stay { entry: 0, left_behind_by: 1, numbers: [2] }
  ledger.void(id(2, 1), "strike")
  expect stays(ledger) == [Stay { entry: 0, left_behind_by: none, numbers: [1, 2] }]
}

test "the reason for voiding is the note on a declaration's items, and other notes stay" {
  notes: Map<Number, Name> = Map.of_pairs([(1, "by hand"), (2, "being mended")])
  var ledger = after([
    crossing("UK", "France", [[1, 2, 3]]),
    Crossing { ..crossing("France", "Spain", [[1]]), notes },
  ])

  ledger.void(id(2, 1), "strike")
  stay = stays(ledger)[0]
  expect stay.note(ledger, 1) == "strike" and stay.note(ledger, 2) == "being mended"
  expect stay.note(ledger, 3) is none
}

test "the latest reason is that of the latest crossing, whenever it was voided" {
  var ledger = after([
    crossing("UK", "France", [[1]]),
    crossing("France", "Spain", [[1]]),
    crossing("Spain", "UK", [[1]]),
  ])

  ledger.void(id(3, 1), "fog")
  ledger.void(id(2, 1), "strike")
  expect stays(ledger)[0].note(ledger, 1) == "fog"
}
