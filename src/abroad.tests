import ./crossings { Border, DeclarationId, Vehicle }
import ./form { Exception }
import ./samples { border, crossing, id }
import ./tour { Tour }

fn after(crossings: [Crossing]) -> Ledger {
  var ledger = Ledger.new(samples.list_and_packing().0)
  for next in crossings { ledger.record(next) }
  ledger
}

test "nothing is abroad before the tour, or once everything is back" {
  expect stays(after([])).is_empty()
  expect stays(after([crossing("UK", "France", [[1], [2]]), crossing("France", "UK", [[1, 2]])]))
    .is_empty()
}

test "what a crossing left behind comes first" {
  ledger = after([
    crossing("UK", "Italy", [[7]]),
    crossing("UK", "France", [[1, 2], [4]]),
    crossing("France", "Spain", [[2]]),
  ])

  expect stays(ledger) == [
    Stay { arrival: 1, left_behind_by: 2, numbers: [1, 4] },
    Stay { arrival: 0, left_behind_by: none, numbers: [7] },
    Stay { arrival: 2, left_behind_by: none, numbers: [2] },
  ]
}

test "an exit from an earlier visit doesn't count for a later one" {
  ledger = after([
    crossing("UK", "France", [[1]]),
    Crossing { ..crossing("France", "UK", [[1]]), notes: Map.of_pairs([(1, "by hand")]) },
    crossing("UK", "France", [[1]]),
  ])

  expect stays(ledger) == [Stay { arrival: 2, left_behind_by: none, numbers: [1] }]
  expect stays(ledger)[0].note(ledger, 1) is none
}

test "the reason for staying is kept through later crossings" {
  ledger = after([
    crossing("UK", "France", [[1, 2]]),
    Crossing { ..crossing("France", "Spain", [[1]]), notes: Map.of_pairs([(2, "being mended")]) },
    crossing("Spain", "UK", [[1]]),
  ])

  expect stays(ledger) == [Stay { arrival: 0, left_behind_by: 1, numbers: [2] }]
  expect stays(ledger)[0].note(ledger, 2) == "being mended"
}

test "a later reason replaces an earlier one" {
  ledger = after([
    crossing("UK", "France", [[1, 2, 3]]),
    Crossing { ..crossing("France", "Spain", [[1]]), notes: Map.of_pairs([(2, "being mended")]) },
    Crossing { ..crossing("France", "UK", [[3]]), notes: Map.of_pairs([(2, "lent")]) },
  ])

  expect stays(ledger)[0] == Stay { arrival: 0, left_behind_by: 1, numbers: [2] }
  expect stays(ledger)[0].note(ledger, 2) == "lent"
}

test "a crossing leaves things behind only while it has a declaration in force" {
  var ledger = after([crossing("UK", "France", [[1, 2]]), crossing("France", "Spain", [[1], [2]])])
  ledger.void(id(2, 2), "fog")
  expect stays(ledger)[0] == Stay { arrival: 0, left_behind_by: 1, numbers: [2] }
  ledger.void(id(2, 1), "strike")
  expect stays(ledger) == [Stay { arrival: 0, left_behind_by: none, numbers: [1, 2] }]
}

test "the reason for voiding is the note on a declaration's items, and other notes stay" {
  notes: Map<Number, Name> = Map.of_pairs([(1, "by hand"), (2, "being mended")])
  var ledger = after([
    crossing("UK", "France", [[1, 2, 3]]),
    Crossing { ..crossing("France", "Spain", [[1]]), notes },
  ])

  ledger.void(id(2, 1), "strike")
  stay = stays(ledger)[0]
  expect stay.note(ledger, 1) == "strike" and stay.note(ledger, 2) == "being mended"
  expect stay.note(ledger, 3) is none
}

test "the latest reason is that of the latest crossing, whenever it was voided" {
  var ledger = after([
    crossing("UK", "France", [[1]]),
    crossing("France", "Spain", [[1]]),
    crossing("Spain", "UK", [[1]]),
  ])

  ledger.void(id(3, 1), "fog")
  ledger.void(id(2, 1), "strike")
  expect stays(ledger)[0].note(ledger, 1) == "fog"
}

type Country = home | france | spain
type Day = Int where 1 <= it <= 3
type Slot = Int where 0 <= it <= 5
type Place = stays | truck | van
type Reason = mended | lent

// A trip leaves from wherever the item at `start` is, and gives each item a place and maybe a note.
data Trip { start: Slot, to: Country, day: Day, places: [(Place, Reason?); 6] }

// A pick counts through all of the declarations so far.
type Event = travel(Trip) | void(u8, Reason) | reissue(u8, Day?)
type Events = List<Event> where it.size <= 12

fn picked(ledger: Ledger, pick: u8) -> DeclarationId? {
  all = ledger.ids()
  if all.is_empty() { none } else { all[Int(pick) % all.size] }
}

// Fails if the rules refuse the event.
fn happen(edit tour: Tour, event: Event) {
  match event {
    :travel(trip) => {
      listed = tour.ledger.list.items.keys()
      from = tour.ledger.country_of(listed[trip.start])
      tour.form.clear()
      tour.form.border = border(from, if trip.to is :home { "UK" } else { trip.to.name }, trip.day)
      for at, (place, reason) in trip.places {
        travels = place is not :stays and tour.ledger.country_of(listed[at]) == from
        if travels {
          tour.form.add_vehicle(Vehicle { name: place.name, mode: :truck })
        }

        tour.form.set_exception(listed[at], Exception {
          vehicle: if travels { Name(place.name) } else { none },
          note: reason.map(why => Name(why.name)),
        })
      }

      tour.complete()
    }
    :void(pick, reason) => tour.void(picked(tour.ledger, pick) else return, reason.name)
    :reissue(pick, day) => {
      tour.reissue(picked(tour.ledger, pick) else return)
      if day is some(new_day) and tour.form.border is some(filled) {
        tour.form.border = border(filled.from, filled.to, new_day)
      }

      tour.complete()
    }
  }
}

// Returns, for each item abroad, the border that it came over, the one that it missed and its note.
fn marks(ledger: Ledger) -> Map<Number, (Border, Border?, Name?)> {
  var found = Map<Number, (Border, Border?, Name?)>()
  for stay in stays(ledger) {
    missed = stay.left_behind_by.map(exit => copy ledger.crossings[exit].border)
    for number in stay.numbers {
      found[number] = (ledger.crossings[stay.arrival].border, missed, stay.note(ledger, number))
    }
  }

  found
}

test "voiding any declaration and issuing it again changes no mark or note" (events: Events) {
  var tour = samples.new_tour()
  for event in events {
    happen(edit tour, event) catch _ { continue }
    for chosen in tour.ledger.ids() {
      var again = copy tour
      again.void(chosen, "smudged") catch _ { continue }
      again.reissue(chosen)

      // The form may also have been filled from another that was void, whose items would move.
      if again.form.replacing != [chosen] { continue }
      again.complete()
      expect marks(again.ledger) == marks(tour.ledger)
      claim is_issued_again(again.ledger, tour.ledger, chosen)
    }
  }
}
