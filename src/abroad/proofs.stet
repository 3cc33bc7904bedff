// The rules for marks and notes that the claims use, and what follows from them. Nothing here runs.
part of abroad

// **Left behind.** `exit` is the first crossing to leave behind what came on `arrival`, by date,
// turn and number, or none if there isn't one.
pub spec fn is_next_exit(ledger: Ledger, arrival: Size, exit: Size?) -> Bool {
  if exit is some(first) {
    leaves_behind(ledger, first, arrival) and every at in 0..ledger.crossings.size {
      if leaves_behind(ledger, at, arrival) {
        (ledger.crossings[first].border.date, ledger.turns[first], first)
          <= (ledger.crossings[at].border.date, ledger.turns[at], at)
      }
    }
  } else {
    every at in 0..ledger.crossings.size { not leaves_behind(ledger, at, arrival) }
  }
}

// `exit` is in force, and leaves the country that `arrival` entered, on a later date or on the same
// date in a later turn.
spec fn leaves_behind(ledger: Ledger, exit: Size, arrival: Size) -> Bool {
  going = ledger.crossings.get(exit) else return false
  coming = ledger.crossings.get(arrival) else return false
  going.border.from == coming.border.to
    and (any declaration in going.declarations { declaration.void_reason is none })
    and (going.border.date > coming.border.date
      or (going.border.date == coming.border.date and ledger.turns[exit] > ledger.turns[arrival]))
}

spec fn has_later_note(ledger: Ledger, at: Size, arrival: Size, number: Number) -> Bool {
  ledger.turns[at] > ledger.turns[arrival] and ledger.crossings[at].note(number) is not none
}

// What a customs office would count: the item's arrivals in its country, less its exits.
spec fn unmatched_arrivals(crossings: [Crossing], number: Number, country: Name) -> Int {
  crossings.count(crossing => crossing.border.to == country and crossing.carries(number))
    - crossings.count(crossing => crossing.border.from == country and crossing.carries(number))
}

// No foreign customs office can be waiting for an item to leave unless it's shown as being there,
// and none sees an item leave more often than it came.
pub proof fn customs_agree(ledger: Ledger, number: Number, country: Name) {
  require country != ledger.list.home

  claim unmatched_arrivals(ledger.crossings, number, country)
    == if ledger.country_of(number) == country { 1 } else { 0 }

  customs_agree_so_far(ledger, ledger.crossings.size, number, country)
}

proof fn customs_agree_so_far(ledger: Ledger, count: Size, number: Number, country: Name) {
  require country != ledger.list.home, count <= ledger.crossings.size

  claim unmatched_arrivals(ledger.crossings[..count], number, country)
    == if country_after(ledger.list.home, ledger.crossings[..count], number) == country {
      1
    } else {
      0
    }

  if count > 0 {
    customs_agree_so_far(ledger, count - 1, number, country)
    prove may_follow(ledger.list, ledger.crossings[..count - 1], ledger.crossings[count - 1])
  }
}

// **Paperwork moves no mark.** An item still came over the same border, is left behind just if it
// was before, and has the same note.
pub proof fn issuing_again_keeps_marks(
  later: Ledger,
  earlier: Ledger,
  id: DeclarationId,
  number: Number,
  arrival: Size,
) {
  require is_issued_again(later, earlier, id), earlier.last_arrival(number) == some(arrival)

  spec count = earlier.crossings.size
  spec new_arrival = if earlier.declaration(id).items.has(number) { count } else { arrival }
  claim later.last_arrival(number) == some(new_arrival)
  claim later.crossings[new_arrival].border == earlier.crossings[arrival].border
  claim (next_exit(later, new_arrival) is none) == (next_exit(earlier, arrival) is none)
  claim Stay { arrival: new_arrival, left_behind_by: none, numbers: [] }.note(later, number)
    == Stay { arrival, left_behind_by: none, numbers: [] }.note(earlier, number)

  prove every at in 0..count {
    is_voided_in(later.crossings[..count], earlier, id)
      and later.crossings[..count][at].border == earlier.crossings[at].border
      and later.turns[at] == earlier.turns[at]
  }

  prove if earlier.declaration(id).items.has(number) { arrival == id.crossing_at } by {
    prove earlier.crossings[id.crossing_at].carries(number)
    prove every at in 0..earlier.crossings[arrival].declarations.size {
      not stands_in_way(earlier, DeclarationId { crossing_at: arrival, vehicle_at: at }, id)
    }
  }

  prove later.crossings[new_arrival].border == earlier.crossings[arrival].border

  // The new crossing leaves behind just what the old one did.
  prove leaves_behind(later, count, new_arrival) == leaves_behind(earlier, id.crossing_at, arrival)
  prove every at in 0..count {
    if leaves_behind(later, at, new_arrival) { leaves_behind(earlier, at, arrival) }
  }

  prove every at in 0..count {
    if at != id.crossing_at and leaves_behind(earlier, at, arrival) {
      leaves_behind(later, at, new_arrival)
    }
  }

  // The reason for voiding isn't from a later turn than the items that it's about.
  prove not has_later_note(later, count, new_arrival, number)
  prove every at in 0..count {
    if earlier.turns[at] > earlier.turns[arrival] {
      later.crossings[at].note(number) == earlier.crossings[at].note(number)
    }
  }

  prove every at in 0..count {
    has_later_note(later, at, new_arrival, number) == has_later_note(earlier, at, arrival, number)
  }
}

// `later` is `earlier` with this declaration voided, and then issued again unchanged, in its turn.
spec fn is_issued_again(later: Ledger, earlier: Ledger, id: DeclarationId) -> Bool {
  count = earlier.crossings.size
  again = later.crossings.get(count) else return false
  may_void(earlier, id)
    and later.crossings.size == count + 1
    and is_voided_in(later.crossings[..count], earlier, id)
    and later.turns == earlier.turns + [earlier.turns[id.crossing_at]]
    and again.border == earlier.crossings[id.crossing_at].border
    and again.notes.is_empty()
    and again.declarations.size == 1
    and again.declarations[0].void_reason is none
    and again.declarations[0].items == earlier.declaration(id).items
}
