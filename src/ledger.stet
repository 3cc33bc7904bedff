// The completed crossings of a tour. Where an item is follows from these alone.
import time
import ./crossings { Border, Crossing, Declaration, DeclarationId }
import ./customs_list { CustomsList, Number }
import ./names { Name }
import ./refusal { Refusal }

pub type Ledger {
  pub readonly list: CustomsList,
  pub readonly crossings: List<Crossing>,
  // Each crossing's turn, which is its own position unless it only issues an earlier one again.
  pub readonly turns: List<Size>,
}
  claim @turns.size == @crossings.size
  claim every at, crossing in @crossings { may_follow(@list, @crossings[..at], crossing) }

  // **Completed is final.** Crossings are only added, declarations only voided, and the list is
  // fixed.
  claim every method { continues(self, old self) }

pub spec fn continues(later: Ledger, earlier: Ledger) -> Bool {
  identical(later.list, earlier.list)
    and later.crossings.size >= earlier.crossings.size
    and every at, crossing in earlier.crossings { is_kept(later.crossings[at], crossing) }
}

// The crossing is as it was, but for declarations that have been voided since. A reason is for
// good.
spec fn is_kept(later: Crossing, earlier: Crossing) -> Bool {
  later.border == earlier.border
    and identical(later.notes, earlier.notes)
    and later.declarations.size == earlier.declarations.size
    and every at, declaration in earlier.declarations {
      spec now = later.declarations[at]
      identical(now, Declaration { ..declaration, void_reason: now.void_reason })
        and (declaration.void_reason is none or now.void_reason == declaration.void_reason)
    }
}

// **Void moves nothing.** Only the declarations in force say where an item is.
pub spec fn country_after(home: Name, crossings: [Crossing], number: Number) -> Name {
  last = crossings.last() else return home
  if any declaration in last.declarations {
    declaration.void_reason is none and declaration.items.has(number)
  } {
    last.border.to
  } else {
    country_after(home, crossings[..crossings.size - 1], number)
  }
}

pub spec fn may_follow(list: CustomsList, earlier: [Crossing], crossing: Crossing) -> Bool {
  crossing.border.from != crossing.border.to
    and crossing.declarations.size > 0
    and leaves_from_last_country(list, earlier, crossing)
    and no_item_is_repeated(crossing.declarations)
}

// **Last country.** Only listed items are declared, and a declaration in force takes them out of
// the country they were last recorded in.
spec fn leaves_from_last_country(
  list: CustomsList,
  earlier: [Crossing],
  crossing: Crossing,
) -> Bool {
  every declaration in crossing.declarations {
    every number in declaration.items {
      list.items.has(number)
        and if declaration.void_reason is none {
          country_after(list.home, earlier, number) == crossing.border.from
        }
    }
  }
}

// **One vehicle.** No item is on two declarations of a crossing.
pub spec fn no_item_is_repeated(declarations: [Declaration]) -> Bool {
  every i in 0..declarations.size {
    every j in 0..i {
      every number in declarations[i].items { not declarations[j].items.has(number) }
    }
  }
}

pub fn Ledger.new(list: CustomsList) -> Ledger { Ledger { list, crossings: [], turns: [] } }

pub fn Ledger.has(self, id: DeclarationId) -> Bool {
  id.crossing_at < @crossings.size and id.vehicle_at < @crossings[id.crossing_at].declarations.size
}

pub fn Ledger.declaration(self, id: DeclarationId) -> read Declaration {
  require @has(id)

  @crossings[id.crossing_at].declarations[id.vehicle_at]
}

pub fn Ledger.declarations(self, ids: [DeclarationId]) -> List<Declaration> {
  ids.map(id => copy @declaration(id))
}

// Returns the position of the crossing that brought an item to where it is, if it has traveled.
pub fn Ledger.last_arrival(self, number: Number) -> Size? {
  @crossings.find_last_where(crossing => crossing.carries(number))
}

pub fn Ledger.country_of(self, number: Number) -> Name {
  claim result == country_after(@list.home, @crossings, number)

  proof last_arrival_decides(@list.home, @crossings, number, @last_arrival(number))
  if @last_arrival(number) is some(at) { @crossings[at].border.to } else { @list.home }
}

proof fn last_arrival_decides(home: Name, crossings: [Crossing], number: Number, arrival: Size?) {
  require if arrival is some(at) { at < crossings.size and crossings[at].carries(number) }
  require every i in 0..crossings.size {
    if crossings[i].carries(number) { arrival is some(at) and i <= at }
  }

  claim country_after(home, crossings, number)
    == if arrival is some(at) { crossings[at].border.to } else { home }

  if crossings.size > 0 and arrival != some(crossings.size - 1) {
    last_arrival_decides(home, crossings[..crossings.size - 1], number, arrival)
  }
}

// Returns why this can't be the next crossing, or none if it can.
pub fn Ledger.refusal(self, crossing: Crossing) -> Refusal? {
  claim (result is none) == may_follow(@list, @crossings, crossing)

  if crossing.border.from == crossing.border.to { return :same_country }
  if crossing.declarations.is_empty() { return :nothing_declared }
  for at, declaration in crossing.declarations {
    for number in declaration.items {
      if not @list.items.has(number) { return :not_listed(number) }
      country = @country_of(number)
      if declaration.is_in_force() and country != crossing.border.from {
        return :elsewhere(number, country)
      }

      if crossing.declarations[..at].any(other => other.items.has(number)) {
        return :in_two_vehicles(number)
      }
    }
  }

  none
}

pub fn Ledger.record(edit self, crossing: Crossing) {
  claim succeeds == may_follow(old @list, old @crossings, crossing)
  claim identical(@crossings, if succeeds { old @crossings + [crossing] } else { old @crossings })
  claim @turns == if succeeds { old @turns + [(old self).turn_for(crossing)] } else { old @turns }

  if @refusal(crossing) is some(reason) { fail reason }
  @turns.push(@turn_for(crossing))
  @crossings.push(crossing)
}

fn Ledger.turn_for(self, crossing: Crossing) -> Size {
  // **Turns.** A crossing takes the next one, unless it shares that of a declaration it repeats.
  claim if any declaration in crossing.declarations {
    any id in declaration.replaces { @has_border(id, crossing.border) }
  } {
    any declaration in crossing.declarations {
      any id in declaration.replaces {
        @has_border(id, crossing.border) and result == @turns[id.crossing_at]
      }
    }
  } else {
    result == @crossings.size
  }

  for declaration in crossing.declarations {
    for id in declaration.replaces {
      if @has_border(id, crossing.border) { return @turns[id.crossing_at] }
    }
  }

  @crossings.size
}

// Returns whether this declaration has the same countries and date. The countries may be in other
// capitals by now, and an edited record may name a declaration that isn't there.
fn Ledger.has_border(self, id: DeclarationId, border: Border) -> Bool {
  if not @has(id) { return false }
  own = @crossings[id.crossing_at].border
  own.date == border.date
    and names.key(own.from) == names.key(border.from)
    and names.key(own.to) == names.key(border.to)
}

// Says when a crossing was made, whenever its paperwork was done: by date, and then by turn.
pub fn Ledger.time_of(self, at: Size) -> (time.Date, Size) {
  require at < @crossings.size

  (@crossings[at].border.date, @turns[at])
}

pub fn Ledger.positions(self) -> List<Size> { List.filled_by(@crossings.size, at => at) }

// Returns the country that the last crossing in force entered, by date, turn and number, or home if
// there's none.
pub fn Ledger.latest_country(self) -> Name {
  claim if every crossing in @crossings { not crossing.is_in_force() } { result == @list.home }
  claim every at, crossing in @crossings {
    if crossing.is_in_force() and every other, rival in @crossings {
      if rival.is_in_force() {
        (rival.border.date, @turns[other], other) <= (crossing.border.date, @turns[at], at)
      }
    } {
      result == crossing.border.to
    }
  }

  in_force = @positions().filter(at => @crossings[at].is_in_force())
  latest = in_force.max_by(at => (@time_of(at), at)) else return @list.home
  @crossings[latest].border.to
}

// Returns why this declaration can't be voided, or none if it can.
pub fn Ledger.refusal_to_void(self, id: DeclarationId) -> Refusal? {
  require @has(id)
  claim (result is none) == may_void(self, id)

  // The one that's named is the latest in the way.
  claim if result is some(:declared_later(named)) {
    stands_in_way(self, named, id) and every other: DeclarationId {
      if stands_in_way(self, other, id) {
        (other.crossing_at, other.vehicle_at) <= (named.crossing_at, named.vehicle_at)
      }
    }
  }

  declaration = @declaration(id)
  if not declaration.is_in_force() { return :already_void(id) }
  for crossing_at in reverse id.crossing_at + 1..@crossings.size {
    for vehicle_at, later in reverse @crossings[crossing_at].declarations {
      if later.is_in_force() and later.shares_item_with(declaration) {
        return :declared_later(DeclarationId { crossing_at, vehicle_at })
      }
    }
  }

  none
}

pub spec fn may_void(ledger: Ledger, id: DeclarationId) -> Bool {
  ledger.has(id)
    and ledger.declaration(id).void_reason is none
    and every later: DeclarationId { not stands_in_way(ledger, later, id) }
}

// `later` is in force, and takes on some of the items that `id` brought.
pub spec fn stands_in_way(ledger: Ledger, later: DeclarationId, id: DeclarationId) -> Bool {
  ledger.has(id)
    and ledger.has(later)
    and later.crossing_at > id.crossing_at
    and ledger.declaration(later).void_reason is none
    and any number in ledger.declaration(later).items { ledger.declaration(id).items.has(number) }
}

pub fn Ledger.void(edit self, id: DeclarationId, reason: Name) {
  require @has(id)
  claim succeeds == may_void(old self, id)
  claim if fails { identical(self, old self) }

  // This declaration is voided, and no other.
  claim @crossings.size == old @crossings.size and @turns == old @turns
  claim if succeeds {
    every other: DeclarationId {
      if @has(other) {
        @declaration(other).void_reason
          == if other == id { some(reason) } else { (old self).declaration(other).void_reason }
      }
    }
  }

  // Its items are back in the country that it took them from, and nothing else moves.
  claim if succeeds {
    every number: Number {
      @country_of(number)
        == if (old self).declaration(id).items.has(number) {
          (old @crossings)[id.crossing_at].border.from
        } else {
          (old self).country_of(number)
        }
    }
  }

  if @refusal_to_void(id) is some(refusal) { fail refusal }
  spec before = self
  @crossings[id.crossing_at].declarations[id.vehicle_at].void_reason = reason
  proof voiding_keeps_rules(before, @crossings, id)
}

// `after` is the ledger's crossings with just this declaration voided.
pub spec fn is_voided_in(after: [Crossing], before: Ledger, id: DeclarationId) -> Bool {
  before.has(id)
    and after.size == before.crossings.size
    and every at, crossing in before.crossings {
      is_kept(after[at], crossing) and every vehicle_at, declaration in crossing.declarations {
        (after[at].declarations[vehicle_at].void_reason is none)
          == (declaration.void_reason is none
            and (at != id.crossing_at or vehicle_at != id.vehicle_at))
      }
    }
}

proof fn voiding_keeps_rules(before: Ledger, after: [Crossing], id: DeclarationId) {
  require may_void(before, id), is_voided_in(after, before, id)
  claim every at, crossing in after { may_follow(before.list, after[..at], crossing) }
  claim every number: Number {
    country_after(before.list.home, after, number)
      == if before.declaration(id).items.has(number) {
        before.crossings[id.crossing_at].border.from
      } else {
        country_after(before.list.home, before.crossings, number)
      }
  }

  prove every number: Number {
    country_after(before.list.home, after[..after.size], number)
      == if before.declaration(id).items.has(number) {
        before.crossings[id.crossing_at].border.from
      } else {
        country_after(before.list.home, before.crossings[..after.size], number)
      }
  } by {
    country_after_voiding(before, after, id, after.size, number)
  }

  prove every at in 0..after.size { may_follow(before.list, after[..at], after[at]) } by {
    crossing_still_follows(before, after, id, at)
  }
}

proof fn crossing_still_follows(before: Ledger, after: [Crossing], id: DeclarationId, at: Size) {
  require may_void(before, id), is_voided_in(after, before, id), at < after.size
  claim may_follow(before.list, after[..at], after[at])

  prove may_follow(before.list, before.crossings[..at], before.crossings[at])
  prove every vehicle_at, declaration in after[at].declarations {
    every number in declaration.items {
      if declaration.void_reason is none {
        country_after(before.list.home, after[..at], number) == after[at].border.from
      }
    }
  } by {
    prove not stands_in_way(before, DeclarationId { crossing_at: at, vehicle_at }, id)
    country_after_voiding(before, after, id, at, number)
  }
}

proof fn country_after_voiding(
  before: Ledger,
  after: [Crossing],
  id: DeclarationId,
  count: Size,
  number: Number,
) {
  require may_void(before, id), is_voided_in(after, before, id), count <= after.size
  claim country_after(before.list.home, after[..count], number)
    == if count > id.crossing_at and before.declaration(id).items.has(number) {
      before.crossings[id.crossing_at].border.from
    } else {
      country_after(before.list.home, before.crossings[..count], number)
    }

  if count > 0 {
    at = count - 1
    country_after_voiding(before, after, id, at, number)
    prove may_follow(before.list, before.crossings[..at], before.crossings[at])
    prove every vehicle_at in 0..after[at].declarations.size {
      not stands_in_way(before, DeclarationId { crossing_at: at, vehicle_at }, id)
    }

    prove after[at].carries(number)
      == (before.crossings[at].carries(number)
        and not (at >= id.crossing_at and before.declaration(id).items.has(number)))
  }
}

// Returns why this declaration can't be issued again, or none if it can.
pub fn Ledger.refusal_to_reissue(self, id: DeclarationId) -> Refusal? {
  require @has(id)
  claim (result is none) == (@declaration(id).void_reason is not none and not @is_replaced(id))

  if @declaration(id).is_in_force() { return :in_force(id) }
  if @is_replaced(id) { return :replaced(id) }
  none
}

// A declaration stays replaced even if the one that replaced it is voided.
fn Ledger.is_replaced(self, id: DeclarationId) -> Bool {
  claim result == any crossing in @crossings {
    any declaration in crossing.declarations { declaration.replaces.has(id) }
  }

  @crossings.any(crossing => crossing.declarations.any(declaration => declaration.replaces.has(id)))
}

// Returns the declarations of this crossing that can be issued again, in order.
pub fn Ledger.to_reissue(self, crossing_at: Size) -> List<DeclarationId> {
  require crossing_at < @crossings.size
  claim every id: DeclarationId {
    result.has(id)
      == (id.crossing_at == crossing_at and @has(id) and @refusal_to_reissue(id) is none)
  }

  claim every i in 0..result.size {
    every j in 0..i { result[j].vehicle_at < result[i].vehicle_at }
  }

  var ids = List<DeclarationId>()
  for vehicle_at in 0..@crossings[crossing_at].declarations.size {
    invariant every id: DeclarationId {
      ids.has(id)
        == (id.crossing_at == crossing_at
          and id.vehicle_at < vehicle_at
          and @refusal_to_reissue(id) is none)
    }

    id = DeclarationId { crossing_at, vehicle_at }
    if @refusal_to_reissue(id) is none { ids.push(id) }
  }

  ids
}
