import ./crossings { Declaration, Vehicle }
import ./form { Exception }
import ./samples { border, flight, id, loaded, tour_in_france, truck }

fn declared(tour: Tour) -> List<(Text, List<Number>)> {
  crossing = tour.planned() else return []
  crossing.declarations.map(declaration => ("{declaration.vehicle.name}", declaration.items.keys()))
}

test "items go with their cases, and a case is in one vehicle" {
  var tour = loaded()
  expect declared(tour) == [("Truck", [1, 2, 3]), ("AF 1281", [4, 5])]
  tour.form.load("Brass", "Truck")
  expect declared(tour) == [("Truck", [1, 2, 3, 4, 5])]
}

test "an exception sends an item apart from its case, or leaves it behind" {
  var tour = loaded()
  tour.form.set_exception(1, Exception { vehicle: "AF 1281" })
  tour.form.set_exception(5, Exception { note: "being mended" })
  tour.form.set_exception(7, Exception { vehicle: "Truck" })
  tour.complete()
  expect tour.ledger.crossings[0].declarations == [
    Declaration {
      vehicle: truck,
      items: Set.of([2, 3, 7]),
      packing: Map.of_pairs([(2, "Strings"), (3, "Strings")]),
    },
    Declaration { vehicle: flight, items: Set.of([1, 4]), packing: Map.of_pairs([(4, "Brass")]) },
  ]
  expect tour.ledger.crossings[0].notes == Map.of_pairs([(5, "being mended")])
  expect tour.form.vehicles.size == 2
    and tour.form.loads.is_empty()
    and tour.form.exceptions.is_empty()
}

test "a case can't take along an item that was left in another country" {
  var tour = loaded()
  tour.form.set_exception(5, Exception {})
  tour.complete()
  tour.form.border = border("France", "Spain")
  tour.form.load("Brass", "Truck")
  expect tour.complete() fails :elsewhere(5, "UK")
  tour.repack([5], none)
  tour.complete()
  expect tour.ledger.country_of(4) == "Spain" and tour.ledger.country_of(5) == "UK"
}

test "repacking changes the form, and not a completed crossing" {
  var tour = loaded()
  tour.repack([3, 7], "BRASS")
  expect declared(tour) == [("Truck", [1, 2]), ("AF 1281", [3, 4, 5, 7])]
  tour.complete()
  completed = tour.ledger.crossings
  tour.repack([1, 4], "Spare")
  expect tour.ledger.crossings == completed
}

test "a case that's emptied and used again isn't still loaded" {
  var tour = loaded()
  tour.repack([4, 5], none)
  tour.repack([7], "Brass")
  expect declared(tour) == [("Truck", [1, 2, 3])]
}

test "removing a vehicle takes its cases and exceptions off the form" {
  var tour = loaded()
  tour.form.set_exception(1, Exception { vehicle: "AF 1281" })
  tour.form.remove_vehicle("AF 1281")
  tour.form.add_vehicle(flight)
  expect declared(tour) == [("Truck", [1, 2, 3])]
}

test "a typed range has to be wholly on the list" {
  expect loaded().listed([Range { first: 2, last: 4 }, Range { first: 3, last: 3 }]) == [2, 3, 4]
  expect loaded().listed([Range { first: 1, last: Int.max_value() }]) fails :not_listed(6)
}

test "a tour reads back as it was saved, with its half-filled form" {
  var tour = loaded()
  tour.form.set_exception(5, Exception { note: "being mended" })
  tour.complete()
  tour.repack([5, 7], "Spare")
  tour.form.border = border("France", "Spain")
  tour.form.load("Brass", "Truck")
  tour.form.set_exception(1, Exception { vehicle: "AF 1281" })
  expect Tour.from_json(tour.to_json()).to_json() == tour.to_json()
  expect declared(Tour.from_json(tour.to_json())) == [("Truck", [4]), ("AF 1281", [1])]
}

test "a saved tour that was edited to break a rule is refused" {
  var tour = tour_in_france()
  tour.form.load("Brass", "Truck")
  (before, after) = each(
    (`"from":"UK"`, `"from":"Spain"`),
    (`"items":[4,5]`, `"items":[3,4,5]`),
    (`"items":[4,5]`, `"items":[4,5,6]`),
    (`"Brass":"Truck"`, `"Brass":"Van"`),
    (`[5,"Brass"]`, `[6,"Brass"]`),
    (`96000.00`, `92233720368547758.07`),
    (`96000.00`, `-1`),
    (`"holder"`, `"newer":1,"holder"`),
  )

  expect Tour.from_json(tour.to_json().replace(before, after)) fails Damaged { .. }
}

// The brass flew on to Spain, and then both of its flights were voided.
fn with_void_flights() -> Tour {
  var tour = tour_in_france()
  tour.form.border = border("France", "Spain")
  tour.form.load("Brass", "AF 1281")
  tour.complete()
  tour.void(id(2, 1), "fog")
  tour.void(id(1, 2), "strike")
  tour
}

test "a crossing with no declaration in force doesn't make its country known" {
  expect with_void_flights().ledger.countries() == ["UK", "France"]
}

test "a void declaration reads back, though it leaves a country that its items never reached" {
  expect Tour.from_json(with_void_flights().to_json()) == with_void_flights()
}

test "a saved tour whose void declarations were edited to break a rule is refused" {
  (before, after) =
    each((`,"void_reason":"fog"`, ""), (`"fog"`, `" "`), (`"items":[4,5]`, `"items":[4,5,6]`))

  expect Tour.from_json(with_void_flights().to_json().replace(before, after)) fails Damaged { .. }
}

// Both vehicles were declared for France, and then both declarations were voided.
fn wholly_void() -> Tour {
  var tour = tour_in_france()
  tour.void(id(1, 1), "strike")
  tour.void(id(1, 2), "fog")
  tour
}

test "only a void declaration is issued again, and the other vehicles stay empty" {
  var tour = tour_in_france()
  tour.void(id(1, 2), "fog")
  tour.form.load("Strings", "Truck")
  expect tour.reissue(id(1, 1)) fails :in_force(_)
  tour.reissue(id(1, 2))
  expect tour.form.border == border("UK", "France") and declared(tour) == [("AF 1281", [4, 5])]
  expect tour.form.vehicles.size == 2 and tour.form.exceptions.is_empty()
}

test "exceptions make up for whatever was repacked since" {
  var tour = wholly_void()
  tour.repack([1, 7], "Strings")
  tour.repack([4], "Strings")
  tour.repack([5], "Spare")
  tour.reissue(id(1, 2))
  expect declared(tour) == [("Truck", [1, 2, 3]), ("AF 1281", [4, 5])]
  expect tour.form.loads == Map.of_pairs([("Strings", "Truck"), ("Spare", "AF 1281")])
  expect tour.form.exceptions
    == Map.of_pairs([(4, Exception { vehicle: "AF 1281" }), (7, Exception {})])
}

type Case = strings | brass | spare
type Plate = truck | van

// Gives each of the sample's items a case, or leaves it loose.
fn Tour.pack(edit self, cases: [Case?; 6]) {
  for at, number in @ledger.list.items.keys() {
    @repack([number], cases[at].map(case => Name(case.name)))
  }
}

test "however things were repacked, a case goes with its contents, or else by its name" (
  then: [Case?; 6],
  loads: [Plate?; 3],
  apart: [Plate?; 2],
  now: [Case?; 6],
) {
  var tour = samples.new_tour()
  tour.pack(then)
  tour.form.border = border("UK", "France")
  for plate in Plate.all {
    tour.form.add_vehicle(Vehicle { name: plate.name, mode: :truck })
  }

  for at, case in Case.all {
    if loads[at] is some(plate) { tour.form.load(case.name, plate.name) }
  }

  tour.form.set_exception(7, Exception { vehicle: "truck" })
  for at, exception in apart {
    if exception is some(plate) {
      tour.form.set_exception(at + 1, Exception { vehicle: plate.name })
    }
  }

  tour.complete()
  declarations = copy tour.ledger.crossings[0].declarations
  for vehicle in 1..=declarations.size { tour.void(id(1, vehicle), "strike") }
  tour.pack(now)
  tour.reissue(id(1, 1))
  for case in tour.cases() {
    contents = tour.packing.keys().filter(number => tour.packing[number] == case)
    carrier = declarations.first_where(void => contents.all(number => void.packing.has(number)))
      else declarations.first_where(void => void.packing.values().has(case))
    expect tour.form.loads.get(case) == carrier?.vehicle.name
  }
}

test "a dropped vehicle comes back, and names get today's spelling" {
  var tour = wholly_void()
  tour.form.remove_vehicle("Truck")
  tour.form.remove_vehicle("AF 1281")
  tour.form.add_vehicle(Vehicle { name: "af 1281", mode: :truck })
  tour.repack([4, 5], none)
  tour.repack([4, 5], "BRASS")
  tour.form.border = border("UK", "FRANCE")
  tour.form.set_exception(7, Exception { vehicle: "af 1281" })
  tour.complete()

  tour.reissue(id(1, 1))
  expect tour.form.border == border("UK", "FRANCE")
  expect tour.form.vehicles == Map.of_pairs([("af 1281", :air), ("Truck", :truck)])
  expect tour.form.loads == Map.of_pairs([("Strings", "Truck"), ("BRASS", "af 1281")])
  expect tour.form.exceptions.is_empty()
}

fn replaced_last(tour: Tour) -> List<List<DeclarationId>> {
  crossing = tour.ledger.crossings.last() else return []
  crossing.declarations.map(declaration => copy declaration.replaces)
}

test "a new declaration replaces the old ones that it shares an item with" {
  var tour = wholly_void()
  tour.reissue(id(1, 2))
  tour.form.add_vehicle(Vehicle { name: "Van", mode: :truck })
  tour.form.set_exception(1, Exception { vehicle: "AF 1281" })
  tour.form.set_exception(7, Exception { vehicle: "Van" })
  tour.complete()
  expect replaced_last(tour) == [[id(1, 1)], [id(1, 1), id(1, 2)], []]
  expect tour.form.replacing.is_empty()
}

test "one that's named is replaced for good, and one that isn't can still be issued again" {
  var tour = wholly_void()
  tour.reissue(id(1, 1))
  tour.form.unload("Brass")
  tour.complete()
  tour.void(id(2, 1), "another strike")
  expect tour.reissue(id(1, 1)) fails :replaced(_)
  tour.reissue(id(1, 2))
  expect tour.form.replacing == [id(1, 2)] and declared(tour) == [("AF 1281", [4, 5])]
  tour.reissue(id(2, 1))
  expect tour.form.replacing == [id(2, 1)] and declared(tour) == [("Truck", [1, 2, 3])]
}

test "a saved form can only replace a void declaration" {
  var tour = with_void_flights()
  tour.reissue(id(1, 2))
  expect Tour.from_json(tour.to_json()) == tour
  tour.form.replacing = [each(id(1, 1), id(1, 3), id(3, 1))]
  expect Tour.from_json(tour.to_json()) fails Damaged { .. }
}

const tuba = Item { description: "Tuba", weight: 9, value: 4000 }
const priceless = Item { description: "Relic", weight: 0, value: 92233720368547758.07 }

test "a correction changes one item's details, and nothing else" {
  var tour = loaded()
  tour.correct(4, tuba)
  expect tour.details(4) == tuba and tour.details(5) == loaded().details(5)
  expect tour.ledger == loaded().ledger
  expect tour.packing == loaded().packing and tour.form == loaded().form
  expect Tour.from_json(tour.to_json()) == tour
}

test "a crossing takes its items' corrections, and later ones don't reach it" {
  var tour = loaded()
  for number in [4, 7] { tour.correct(number, tuba) }
  tour.complete()
  completed = tour.ledger.crossings
  expect completed[0].declarations.map(declaration => declaration.corrections.keys()) == [[], [4]]
  for number in [1, 4] { tour.correct(number, Item { ..tuba, weight: 8 }) }
  expect tour.ledger.crossings == completed
}

test "a correction can take a total to its limit, and not past it" {
  var tour = loaded()
  (fits, too_much) = each(
    (Item { ..tuba, value: 92233720368229257.57 }, Item { ..tuba, value: 92233720368229257.58 }),
    (Item { ..tuba, weight: 9223372036854739.497 }, Item { ..tuba, weight: 9223372036854739.498 }),
  )

  expect tour.correct(4, too_much) fails :totals_too_large
  expect tour == loaded()
  for _ in 0..2 { tour.correct(4, fits) }
  expect tour.correct(5, Item { ..tuba, value: 3400.01 }) fails :totals_too_large
}

// The list's own details and this declaration's corrections are too large to add up together.
test "a tour reads back with a huge value that the others were corrected to make room for" {
  var tour = loaded()
  for number in [1, 2, 3, 5, 7] { tour.correct(number, Item { ..tuba, value: 0 }) }
  tour.correct(4, priceless)
  tour.complete()
  tour.correct(4, tuba)
  expect Tour.from_json(tour.to_json()) == tour
}

test "a saved tour whose corrections were edited to break a rule is refused" {
  var tour = loaded()
  tour.correct(4, tuba)
  tour.complete()
  tour.correct(4, Item { description: "Euphonium", weight: 5, value: 2500 })
  (before, after) = each(
    (`4000.00`, `92233720368547758.07`),
    (`2500.00`, `92233720368547758.07`),
    (`2500.00`, `-1`),
    (`[4,{"description":"Euphonium"`, `[6,{"description":"Euphonium"`),
  )

  expect Tour.from_json(tour.to_json().replace(before, after)) fails Damaged { .. }
}
