import ./samples { crossing, id }

fn in_france() -> Ledger {
  var ledger = Ledger.new(samples.list_and_packing().0)
  ledger.record(crossing("UK", "France", [[1, 2], [4]]))
  ledger
}

test "an item is where its last crossing took it, or else at home" {
  var ledger = in_france()
  ledger.record(crossing("France", "Spain", [[2]]))
  expect ledger.country_of(1) == "France" and ledger.last_arrival(1) == 0
  expect ledger.country_of(2) == "Spain" and ledger.last_arrival(2) == 1
  expect ledger.country_of(3) == "UK" and ledger.last_arrival(3) is none
}

test "an item can't leave a country that it isn't in, or leave one twice" {
  var ledger = in_france()
  expect ledger.record(crossing("France", "Spain", [[1, 3]])) fails :elsewhere(3, "UK")
  expect ledger.record(crossing("UK", "France", [[3], [4]])) fails :elsewhere(4, "France")
  expect ledger.crossings == in_france().crossings
}

test "an item can't be in two vehicles" {
  expect in_france().refusal(crossing("France", "UK", [[1], [2], [4, 1]])) == :in_two_vehicles(1)
}

test "a crossing needs two countries and something from the list" {
  expect in_france().refusal(crossing("France", "France", [[1]])) == :same_country
  expect in_france().refusal(crossing("France", "UK", [])) == :nothing_declared
  expect in_france().refusal(crossing("UK", "France", [[6]])) == :not_listed(6)
}

test "voiding a declaration puts its items back, and no others" {
  var ledger = in_france()
  ledger.void(id(1, 1), "strike")
  expect ledger.country_of(1) == "UK" and ledger.last_arrival(1) is none
  expect ledger.country_of(4) == "France"
  expect ledger.void(id(1, 1), "again") fails :already_void(_)
  expect ledger.declaration(id(1, 1)).void_reason == "strike"
  expect ledger.record(crossing("France", "Spain", [[1]])) fails :elsewhere(1, "UK")
}

test "the later declarations of its items have to be voided first, from the latest" {
  var ledger = in_france()
  ledger.record(crossing("France", "Spain", [[1], [2], [4]]))
  ledger.record(crossing("Spain", "France", [[4], [1]]))
  for latest in [id(3, 2), id(2, 2), id(2, 1)] {
    expect ledger.refusal_to_void(id(1, 1)) == :declared_later(latest)
    ledger.void(latest, "strike")
  }

  ledger.void(id(1, 1), "strike")
  expect ledger.country_of(1) == "UK" and ledger.country_of(2) == "UK"
  expect ledger.last_arrival(4) == 2
}

test "a crossing shares the turn of what it replaces, if the countries and the date are the same" {
  (border, replaced, turn) = each(
    (samples.border("UK", "France"), id(1, 2), 0),
    (samples.border("uk", "FRANCE"), id(1, 2), 0),
    (samples.border("UK", "France", 2), id(1, 2), 2),
    (samples.border("UK", "Spain"), id(1, 2), 2),
    (samples.border("Spain", "France"), id(1, 2), 2),
    (samples.border("UK", "France"), id(9, 1), 2),
  )

  var ledger = in_france(), again = Crossing { ..crossing("UK", "France", [[3], [4]]), border }
  ledger.record(crossing("France", "Spain", [[1]]))
  ledger.void(id(1, 2), "fog")
  again.declarations[1].replaces = [replaced]
  for edit declaration in again.declarations { declaration.void_reason = "strike" }
  ledger.record(again)
  expect ledger.turns == [0, 1, turn]

  // The turn is passed on, however often it's issued again.
  again.declarations[1].replaces = [id(3, 2)]
  ledger.record(again)
  expect ledger.turns == [0, 1, turn, turn]
}
