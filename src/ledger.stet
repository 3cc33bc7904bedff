// The completed crossings of a tour. Where an item is follows from these alone.
import time
import ./customs_list { CustomsList, Number, Packing }
import ./names { Name }

pub type Mode = truck | air
pub data Vehicle { name: Name, mode: Mode }
pub data Border { date: time.Date, from: Name, to: Name }

// `packing` is a copy of how these items were packed on the day, so repacking can't reach it.
pub data Declaration { vehicle: Vehicle, items: Set<Number>, packing: Packing = Map() }

// Returns the declared items, each once and in order.
pub fn Declaration.numbers(self) -> List<Number> {
  claim every number: Number { result.has(number) == @items.has(number) }
  claim every i in 1..result.size { result[i - 1] < result[i] }

  @items.keys().sorted()
}

// `notes` has the reasons that were given for exceptions.
pub data Crossing {
  border: Border,
  declarations: List<Declaration>,
  notes: Map<Number, Name> = Map(),
}

pub fn Crossing.carries(self, number: Number) -> Bool {
  @declarations.any(declaration => declaration.items.has(number))
}

pub type Ledger { pub readonly list: CustomsList, pub readonly crossings: List<Crossing> }
  claim every at, crossing in @crossings { may_follow(@list, @crossings[..at], crossing) }

  // **Completed is final.** Crossings are only added, and the list is fixed.
  claim every method { continues(self, old self) }

pub spec fn continues(later: Ledger, earlier: Ledger) -> Bool {
  identical(later.list, earlier.list)
    and later.crossings.size >= earlier.crossings.size
    and identical(later.crossings[..earlier.crossings.size], earlier.crossings)
}

pub spec fn country_after(home: Name, crossings: [Crossing], number: Number) -> Name {
  last = crossings.last() else return home
  if any declaration in last.declarations { declaration.items.has(number) } {
    last.border.to
  } else {
    country_after(home, crossings[..crossings.size - 1], number)
  }
}

pub spec fn may_follow(list: CustomsList, earlier: [Crossing], crossing: Crossing) -> Bool {
  crossing.border.from != crossing.border.to
    and crossing.declarations.size > 0
    and leaves_from_last_country(list, earlier, crossing)
    and has_one_vehicle_each(crossing.declarations)
}

// **Last country.** Only listed items travel, and only out of the country they were last recorded
// in.
spec fn leaves_from_last_country(
  list: CustomsList,
  earlier: [Crossing],
  crossing: Crossing,
) -> Bool {
  every declaration in crossing.declarations {
    every number in declaration.items {
      list.items.has(number) and country_after(list.home, earlier, number) == crossing.border.from
    }
  }
}

// **One vehicle.** No item is on two declarations of a crossing.
spec fn has_one_vehicle_each(declarations: [Declaration]) -> Bool {
  every i in 0..declarations.size {
    every j in 0..i {
      every number in declarations[i].items { not declarations[j].items.has(number) }
    }
  }
}

pub fn Ledger.new(list: CustomsList) -> Ledger { Ledger { list, crossings: [] } }

// Returns the position of the crossing that brought an item to where it is, if it has traveled.
pub fn Ledger.last_entry(self, number: Number) -> Size? {
  @crossings.find_last_where(crossing => crossing.carries(number))
}

pub fn Ledger.country_of(self, number: Number) -> Name {
  claim result == country_after(@list.home, @crossings, number)

  proof last_entry_decides(@list.home, @crossings, number, @last_entry(number))
  if @last_entry(number) is some(at) { @crossings[at].border.to } else { @list.home }
}

proof fn last_entry_decides(home: Name, crossings: [Crossing], number: Number, entry: Size?) {
  require if entry is some(at) { at < crossings.size and crossings[at].carries(number) }
  require every i in 0..crossings.size {
    if crossings[i].carries(number) { entry is some(at) and i <= at }
  }

  claim country_after(home, crossings, number)
    == if entry is some(at) { crossings[at].border.to } else { home }

  if crossings.size > 0 and entry != some(crossings.size - 1) {
    last_entry_decides(home, crossings[..crossings.size - 1], number, entry)
  }
}

pub type Refusal =
  | same_country
  | nothing_declared
  | not_listed(Number)
  | elsewhere(Number, Name)
  | in_two_vehicles(Number)

pub fn Refusal.message(self) -> Text {
  match self {
    :same_country => "A crossing has to be between two countries."
    :nothing_declared => "Nothing is loaded."
    :not_listed(number) => "Item {number} isn't on the customs list."
    :elsewhere(number, country) =>
      "Item {number} can't leave from here: it was last recorded in {country}."
    :in_two_vehicles(number) => "Item {number} is in two vehicles."
  }
}

// Returns why this can't be the next crossing, or none if it can.
pub fn Ledger.refusal(self, crossing: Crossing) -> Refusal? {
  claim (result is none) == may_follow(@list, @crossings, crossing)

  if crossing.border.from == crossing.border.to { return :same_country }
  if crossing.declarations.is_empty() { return :nothing_declared }
  for at, declaration in crossing.declarations {
    for number in declaration.items {
      if not @list.items.has(number) { return :not_listed(number) }
      country = @country_of(number)
      if country != crossing.border.from { return :elsewhere(number, country) }
      if crossing.declarations[..at].any(other => other.items.has(number)) {
        return :in_two_vehicles(number)
      }
    }
  }

  none
}

pub fn Ledger.record(edit self, crossing: Crossing) {
  claim succeeds == may_follow(old @list, old @crossings, crossing)
  claim identical(@crossings, if succeeds { old @crossings + [crossing] } else { old @crossings })

  if @refusal(crossing) is some(reason) { fail reason }
  @crossings.push(crossing)
}
