// Finds what entered a foreign country and wasn't recorded leaving it.
import ./customs_list { Number }
import ./ledger { Crossing, Ledger, country_after, may_follow }
import ./names { Name }

pub fn numbers(ledger: Ledger) -> List<Number> {
  // **Nothing is lost.** An item is listed exactly when its last record isn't at home.
  claim every number: Number {
    result.has(number)
      == (ledger.list.items.has(number) and ledger.country_of(number) != ledger.list.home)
  }

  ledger.list.items.keys().filter(number => ledger.country_of(number) != ledger.list.home)
}

// What a customs office would count: the item's entries into its country, less its exits.
spec fn unmatched_entries(crossings: [Crossing], number: Number, country: Name) -> Int {
  crossings.count(crossing => crossing.border.to == country and crossing.carries(number))
    - crossings.count(crossing => crossing.border.from == country and crossing.carries(number))
}

// No foreign customs office can have an open entry for an item unless it's shown as being there,
// and none sees an item leave more often than it came.
pub proof fn customs_agree(ledger: Ledger, number: Number, country: Name) {
  require country != ledger.list.home

  claim unmatched_entries(ledger.crossings, number, country)
    == if ledger.country_of(number) == country { 1 } else { 0 }

  customs_agree_so_far(ledger, ledger.crossings.size, number, country)
}

proof fn customs_agree_so_far(ledger: Ledger, count: Size, number: Number, country: Name) {
  require country != ledger.list.home, count <= ledger.crossings.size

  claim unmatched_entries(ledger.crossings[..count], number, country)
    == if country_after(ledger.list.home, ledger.crossings[..count], number) == country {
      1
    } else {
      0
    }

  if count > 0 {
    customs_agree_so_far(ledger, count - 1, number, country)
    prove may_follow(ledger.list, ledger.crossings[..count - 1], ledger.crossings[count - 1])
  }
}

// The items that one crossing took abroad and that are still there. `left_behind_by` is the first
// later crossing that left that country without them. Both are positions in the ledger.
pub data Stay { entry: Size, left_behind_by: Size?, numbers: List<Number> }

// Groups the items that are abroad, with those that were left behind first.
pub fn stays(ledger: Ledger) -> List<Stay> {
  by_entry = numbers(ledger).group_by(number => {
    ledger.last_entry(number) else panic("an item that's abroad has traveled")
  })

  by_entry
    .map((entry, group) => Stay { entry, left_behind_by: next_exit(ledger, entry), numbers: group })
    .sorted_by(stay => (stay.left_behind_by is none, stay.entry))
}

fn next_exit(ledger: Ledger, entry: Size) -> Size? {
  for later in entry + 1..ledger.crossings.size {
    if ledger.crossings[later].border.from == ledger.crossings[entry].border.to { return later }
  }

  none
}

// Returns the latest reason that was given for an item's not traveling since it came.
pub fn Stay.note(self, ledger: Ledger, number: Number) -> Name? {
  noted = try ledger.crossings[@entry + 1..].last_where(crossing => crossing.notes.has(number))
  noted.notes[number]
}
