// Voiding a declaration, which puts its items back where they were.
part of ledger

// Returns why this declaration can't be voided, or none if it can.
pub fn Ledger.refusal_to_void(self, id: DeclarationId) -> Refusal? {
  require @has(id)
  claim (result is none) == may_void(self, id)

  // The one that's named is the latest in the way.
  claim if result is some(:declared_later(named)) {
    stands_in_way(self, named, id) and every other: DeclarationId {
      if stands_in_way(self, other, id) {
        (other.crossing_at, other.vehicle_at) <= (named.crossing_at, named.vehicle_at)
      }
    }
  }

  declaration = @declaration(id)
  if not declaration.is_in_force() { return :already_void(id) }
  for crossing_at in reverse id.crossing_at + 1..@crossings.size {
    for vehicle_at, later in reverse @crossings[crossing_at].declarations {
      if later.is_in_force() and later.shares_item_with(declaration) {
        return :declared_later(DeclarationId { crossing_at, vehicle_at })
      }
    }
  }

  none
}

pub spec fn may_void(ledger: Ledger, id: DeclarationId) -> Bool {
  ledger.has(id)
    and ledger.declaration(id).void_reason is none
    and every later: DeclarationId { not stands_in_way(ledger, later, id) }
}

// `later` is in force, and takes on some of the items that `id` brought.
pub spec fn stands_in_way(ledger: Ledger, later: DeclarationId, id: DeclarationId) -> Bool {
  ledger.has(id)
    and ledger.has(later)
    and later.crossing_at > id.crossing_at
    and ledger.declaration(later).void_reason is none
    and any number in ledger.declaration(later).items { ledger.declaration(id).items.has(number) }
}

pub fn Ledger.void(edit self, id: DeclarationId, reason: Name) {
  require @has(id)
  claim succeeds == may_void(old self, id)
  claim if fails { identical(self, old self) }

  // This declaration is voided, and no other.
  claim @crossings.size == old @crossings.size and @turns == old @turns
  claim if succeeds {
    every other: DeclarationId {
      if @has(other) {
        @declaration(other).void_reason
          == if other == id { some(reason) } else { (old self).declaration(other).void_reason }
      }
    }
  }

  // Its items are back in the country that it took them from, and nothing else moves.
  claim if succeeds {
    every number: Number {
      @country_of(number)
        == if (old self).declaration(id).items.has(number) {
          (old @crossings)[id.crossing_at].border.from
        } else {
          (old self).country_of(number)
        }
    }
  }

  if @refusal_to_void(id) is some(refusal) { fail refusal }
  spec before = self
  @crossings[id.crossing_at].declarations[id.vehicle_at].void_reason = reason
  proof voiding_keeps_rules(before, @crossings, id)
}

// `after` is the ledger's crossings with just this declaration voided.
pub spec fn is_voided_in(after: [Crossing], before: Ledger, id: DeclarationId) -> Bool {
  before.has(id)
    and after.size == before.crossings.size
    and every at, crossing in before.crossings {
      is_kept(after[at], crossing) and every vehicle_at, declaration in crossing.declarations {
        (after[at].declarations[vehicle_at].void_reason is none)
          == (declaration.void_reason is none
            and (at != id.crossing_at or vehicle_at != id.vehicle_at))
      }
    }
}
