// The lemmas behind the ledger's claims. Nothing here runs.
part of ledger

proof fn last_arrival_decides(home: Name, crossings: [Crossing], number: Number, arrival: Size?) {
  require if arrival is some(at) { at < crossings.size and crossings[at].carries(number) }
  require every i in 0..crossings.size {
    if crossings[i].carries(number) { arrival is some(at) and i <= at }
  }

  claim country_after(home, crossings, number)
    == if arrival is some(at) { crossings[at].border.to } else { home }

  if crossings.size > 0 and arrival != some(crossings.size - 1) {
    last_arrival_decides(home, crossings[..crossings.size - 1], number, arrival)
  }
}

proof fn voiding_keeps_rules(before: Ledger, after: [Crossing], id: DeclarationId) {
  require may_void(before, id), is_voided_in(after, before, id)
  claim every at, crossing in after { may_follow(before.list, after[..at], crossing) }
  claim every number: Number {
    country_after(before.list.home, after, number)
      == if before.declaration(id).items.has(number) {
        before.crossings[id.crossing_at].border.from
      } else {
        country_after(before.list.home, before.crossings, number)
      }
  }

  prove every number: Number {
    country_after(before.list.home, after[..after.size], number)
      == if before.declaration(id).items.has(number) {
        before.crossings[id.crossing_at].border.from
      } else {
        country_after(before.list.home, before.crossings[..after.size], number)
      }
  } by {
    country_after_voiding(before, after, id, after.size, number)
  }

  prove every at in 0..after.size { may_follow(before.list, after[..at], after[at]) } by {
    crossing_still_follows(before, after, id, at)
  }
}

proof fn crossing_still_follows(before: Ledger, after: [Crossing], id: DeclarationId, at: Size) {
  require may_void(before, id), is_voided_in(after, before, id), at < after.size
  claim may_follow(before.list, after[..at], after[at])

  prove may_follow(before.list, before.crossings[..at], before.crossings[at])
  prove every vehicle_at, declaration in after[at].declarations {
    every number in declaration.items {
      if declaration.void_reason is none {
        country_after(before.list.home, after[..at], number) == after[at].border.from
      }
    }
  } by {
    prove not stands_in_way(before, DeclarationId { crossing_at: at, vehicle_at }, id)
    country_after_voiding(before, after, id, at, number)
  }
}

proof fn country_after_voiding(
  before: Ledger,
  after: [Crossing],
  id: DeclarationId,
  count: Size,
  number: Number,
) {
  require may_void(before, id), is_voided_in(after, before, id), count <= after.size
  claim country_after(before.list.home, after[..count], number)
    == if count > id.crossing_at and before.declaration(id).items.has(number) {
      before.crossings[id.crossing_at].border.from
    } else {
      country_after(before.list.home, before.crossings[..count], number)
    }

  if count > 0 {
    at = count - 1
    country_after_voiding(before, after, id, at, number)
    prove may_follow(before.list, before.crossings[..at], before.crossings[at])
    prove every vehicle_at in 0..after[at].declarations.size {
      not stands_in_way(before, DeclarationId { crossing_at: at, vehicle_at }, id)
    }

    prove after[at].carries(number)
      == (before.crossings[at].carries(number)
        and not (at >= id.crossing_at and before.declaration(id).items.has(number)))
  }
}
