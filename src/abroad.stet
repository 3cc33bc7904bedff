// Finds what entered a foreign country and wasn't recorded leaving it.
import ./crossings { Crossing, DeclarationId }
import ./customs_list { Number }
import ./ledger { Ledger, country_after, is_voided_in, may_follow, may_void, stands_in_way }
import ./names { Name }

part abroad/proofs

pub fn numbers(ledger: Ledger) -> List<Number> {
  // **Nothing is lost.** An item is listed exactly when its last record isn't at home.
  claim every number: Number {
    result.has(number)
      == (ledger.list.items.has(number) and ledger.country_of(number) != ledger.list.home)
  }

  claim every number: Number { result.count_of(number) <= 1 }

  ledger.list.items.keys().filter(number => ledger.country_of(number) != ledger.list.home)
}

// The items that one crossing took abroad and that are still there. `left_behind_by` is the first
// crossing in force that left that country after they came. Both are positions in the ledger.
pub data Stay { arrival: Size, left_behind_by: Size?, numbers: List<Number> }

// Groups the items that are abroad, with those that were left behind first.
pub fn stays(ledger: Ledger) -> List<Stay> {
  // **Each item once.** An item that's abroad is listed once, and no other is listed at all.
  claim every number: Number {
    result.sum(stay => stay.numbers.count_of(number))
      == if ledger.list.items.has(number) and ledger.country_of(number) != ledger.list.home {
        1
      } else {
        0
      }
  }

  // It's under the crossing that last carried it, and so under the country that it's in.
  claim every stay in result {
    stay.arrival < ledger.crossings.size
      and not stay.numbers.is_empty()
      and every number in stay.numbers {
        ledger.last_arrival(number) == some(stay.arrival)
          and ledger.country_of(number) == ledger.crossings[stay.arrival].border.to
      }
  }

  claim every stay in result { is_next_exit(ledger, stay.arrival, stay.left_behind_by) }

  // Nothing is marked as missing a crossing that's dated before it came.
  claim every stay in result {
    if stay.left_behind_by is some(exit) {
      ledger.crossings[exit].border.date >= ledger.crossings[stay.arrival].border.date
    }
  }

  groups = by_arrival(ledger)
  unsorted = groups.map((arrival, group) => Stay {
    arrival,
    left_behind_by: next_exit(ledger, arrival),
    numbers: group,
  })

  prove every number: Number {
    unsorted.sum(stay => stay.numbers.count_of(number))
      == groups.entry_list().sum(group => group.value.count_of(number))
  }

  unsorted.sorted_by(stay => (stay.left_behind_by is none, stay.arrival))
}

fn by_arrival(ledger: Ledger) -> Map<Size, List<Number>> {
  claim every number: Number {
    result.entry_list().sum(group => group.value.count_of(number))
      == numbers(ledger).count_of(number)
  }

  claim every arrival, group in result {
    arrival < ledger.crossings.size
      and not group.is_empty()
      and every number in group { ledger.last_arrival(number) == some(arrival) }
  }

  away = numbers(ledger)
  groups = away.group_by(number => arrival_of(ledger, number))
  prove every number: Number {
    groups.entry_list().sum(group => group.value.count_of(number)) == away.count_of(number)
  } by {
    sum_by_groups(away, other => arrival_of(ledger, other), groups, other => if other == number {
      1
    } else {
      0
    })
  }

  groups
}

fn arrival_of(ledger: Ledger, number: Number) -> Size {
  ledger.last_arrival(number) else panic("an item that's abroad has traveled")
}

fn next_exit(ledger: Ledger, arrival: Size) -> Size? {
  require arrival < ledger.crossings.size
  claim is_next_exit(ledger, arrival, result)

  exits = ledger.positions().filter(at => {
    ledger.crossings[at].is_in_force()
      and ledger.crossings[at].border.from == ledger.crossings[arrival].border.to
      and ledger.time_of(at) > ledger.time_of(arrival)
  })

  exits.min_by(at => (ledger.time_of(at), at))
}

// Returns the latest reason that was given for an item's not traveling since it came. That goes by
// turn and then number, whatever the dates.
pub fn Stay.note(self, ledger: Ledger, number: Number) -> Name? {
  require @arrival < ledger.crossings.size
  claim (result is none)
    == every at in 0..ledger.crossings.size { not has_later_note(ledger, at, @arrival, number) }

  claim result is none or any at in 0..ledger.crossings.size {
    result == ledger.crossings[at].note(number)
      and has_later_note(ledger, at, @arrival, number)
      and every other in 0..ledger.crossings.size {
        if has_later_note(ledger, other, @arrival, number) {
          (ledger.turns[other], other) <= (ledger.turns[at], at)
        }
      }
  }

  // This runs for every item, so it goes backward and only looks up a note that would be later.
  var latest: Size? = none, turn = ledger.turns[@arrival]
  for at in reverse 0..ledger.crossings.size {
    invariant if latest is some(found) {
      at <= found < ledger.crossings.size
        and has_later_note(ledger, found, @arrival, number)
        and turn == ledger.turns[found]
    } else {
      turn == ledger.turns[@arrival]
    }

    invariant every done in at..ledger.crossings.size {
      if has_later_note(ledger, done, @arrival, number) {
        latest is some(found) and (ledger.turns[done], done) <= (turn, found)
      }
    }

    if ledger.turns[at] > turn and ledger.crossings[at].note(number) is not none {
      (latest, turn) = (at, ledger.turns[at])
    }
  }

  ledger.crossings[try latest].note(number)
}
