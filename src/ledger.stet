// The completed crossings of a tour. Where an item is follows from these alone.
import time
import ./crossings { Border, Crossing, Declaration, DeclarationId }
import ./customs_list { CustomsList, Number }
import ./names { Name }
import ./refusal { Refusal }

part ledger/turns, ledger/voiding, ledger/reissuing, ledger/proofs

pub type Ledger {
  pub readonly list: CustomsList,
  pub readonly crossings: List<Crossing>,
  // Each crossing's turn, which is its own position unless it only issues an earlier one again.
  pub readonly turns: List<Size>,
}
  claim @turns.size == @crossings.size
  claim every at, crossing in @crossings { may_follow(@list, @crossings[..at], crossing) }

  // **Completed is final.** Crossings are only added, declarations only voided, and the list is
  // fixed.
  claim every method { continues(self, old self) }

pub spec fn continues(later: Ledger, earlier: Ledger) -> Bool {
  identical(later.list, earlier.list)
    and later.crossings.size >= earlier.crossings.size
    and every at, crossing in earlier.crossings { is_kept(later.crossings[at], crossing) }
}

// The crossing is as it was, but for declarations that have been voided since. A reason is for
// good.
spec fn is_kept(later: Crossing, earlier: Crossing) -> Bool {
  later.border == earlier.border
    and identical(later.notes, earlier.notes)
    and later.declarations.size == earlier.declarations.size
    and every at, declaration in earlier.declarations {
      spec now = later.declarations[at]
      identical(now, Declaration { ..declaration, void_reason: now.void_reason })
        and (declaration.void_reason is none or now.void_reason == declaration.void_reason)
    }
}

// **Void moves nothing.** Only the declarations in force say where an item is.
pub spec fn country_after(home: Name, crossings: [Crossing], number: Number) -> Name {
  last = crossings.last() else return home
  if any declaration in last.declarations {
    declaration.void_reason is none and declaration.items.has(number)
  } {
    last.border.to
  } else {
    country_after(home, crossings[..crossings.size - 1], number)
  }
}

pub spec fn may_follow(list: CustomsList, earlier: [Crossing], crossing: Crossing) -> Bool {
  crossing.border.from != crossing.border.to
    and crossing.declarations.size > 0
    and leaves_from_last_country(list, earlier, crossing)
    and no_item_is_repeated(crossing.declarations)
}

// **Last country.** Only listed items are declared, and a declaration in force takes them out of
// the country they were last recorded in.
spec fn leaves_from_last_country(
  list: CustomsList,
  earlier: [Crossing],
  crossing: Crossing,
) -> Bool {
  every declaration in crossing.declarations {
    every number in declaration.items {
      list.items.has(number)
        and if declaration.void_reason is none {
          country_after(list.home, earlier, number) == crossing.border.from
        }
    }
  }
}

// **One vehicle.** No item is on two declarations of a crossing.
pub spec fn no_item_is_repeated(declarations: [Declaration]) -> Bool {
  every i in 0..declarations.size {
    every j in 0..i {
      every number in declarations[i].items { not declarations[j].items.has(number) }
    }
  }
}

pub fn Ledger.new(list: CustomsList) -> Ledger { Ledger { list, crossings: [], turns: [] } }

pub fn Ledger.has(self, id: DeclarationId) -> Bool {
  id.crossing_at < @crossings.size and id.vehicle_at < @crossings[id.crossing_at].declarations.size
}

// Returns every declaration's id, in order.
pub fn Ledger.ids(self) -> List<DeclarationId> {
  claim every id: DeclarationId { result.has(id) == @has(id) }

  var ids = List<DeclarationId>()
  for crossing_at, crossing in @crossings {
    for vehicle_at in 0..crossing.declarations.size {
      invariant every id: DeclarationId {
        ids.has(id) == (@has(id) and (id.crossing_at, id.vehicle_at) < (crossing_at, vehicle_at))
      }

      ids.push(DeclarationId { crossing_at, vehicle_at })
    }
  }

  ids
}

pub fn Ledger.declaration(self, id: DeclarationId) -> read Declaration {
  require @has(id)

  @crossings[id.crossing_at].declarations[id.vehicle_at]
}

pub fn Ledger.border(self, id: DeclarationId) -> read Border {
  require @has(id)

  @crossings[id.crossing_at].border
}

pub fn Ledger.declarations(self, ids: [DeclarationId]) -> List<Declaration> {
  ids.map(id => copy @declaration(id))
}

// Returns the position of the crossing that brought an item to where it is, if it has traveled.
pub fn Ledger.last_arrival(self, number: Number) -> Size? {
  @crossings.find_last_where(crossing => crossing.carries(number))
}

pub fn Ledger.country_of(self, number: Number) -> Name {
  claim result == country_after(@list.home, @crossings, number)

  proof last_arrival_decides(@list.home, @crossings, number, @last_arrival(number))
  if @last_arrival(number) is some(at) { @crossings[at].border.to } else { @list.home }
}

// Returns the countries that the tour has been to, starting with home.
pub fn Ledger.countries(self) -> List<Name> {
  var countries: List<Name> = [@list.home]
  for crossing in @crossings {
    if crossing.is_in_force() { countries.push_unique(crossing.border.to) }
  }

  countries
}

// Returns why this can't be the next crossing, or none if it can.
pub fn Ledger.refusal(self, crossing: Crossing) -> Refusal? {
  claim (result is none) == may_follow(@list, @crossings, crossing)

  if crossing.border.from == crossing.border.to { return :same_country }
  if crossing.declarations.is_empty() { return :nothing_declared }
  for at, declaration in crossing.declarations {
    for number in declaration.items {
      if not @list.items.has(number) { return :not_listed(number) }
      country = @country_of(number)
      if declaration.is_in_force() and country != crossing.border.from {
        return :elsewhere(number, country)
      }

      if crossing.declarations[..at].any(other => other.items.has(number)) {
        return :in_two_vehicles(number)
      }
    }
  }

  none
}

pub fn Ledger.record(edit self, crossing: Crossing) {
  claim succeeds == may_follow(old @list, old @crossings, crossing)
  claim identical(@crossings, if succeeds { old @crossings + [crossing] } else { old @crossings })
  claim @turns == if succeeds { old @turns + [(old self).turn_for(crossing)] } else { old @turns }

  if @refusal(crossing) is some(reason) { fail reason }
  @turns.push(@turn_for(crossing))
  @crossings.push(crossing)
}
