// Which void declarations can be issued again.
part of ledger

// Returns why this declaration can't be issued again, or none if it can.
pub fn Ledger.refusal_to_reissue(self, id: DeclarationId) -> Refusal? {
  require @has(id)
  claim (result is none) == (@declaration(id).void_reason is not none and not @is_replaced(id))

  if @declaration(id).is_in_force() { return :in_force(id) }
  if @is_replaced(id) { return :replaced(id) }
  none
}

// A declaration stays replaced even if the one that replaced it is voided.
fn Ledger.is_replaced(self, id: DeclarationId) -> Bool {
  claim result == any crossing in @crossings {
    any declaration in crossing.declarations { declaration.replaces.has(id) }
  }

  @crossings.any(crossing => crossing.declarations.any(declaration => declaration.replaces.has(id)))
}

// Returns the declarations of this crossing that can be issued again, in order.
pub fn Ledger.to_reissue(self, crossing_at: Size) -> List<DeclarationId> {
  require crossing_at < @crossings.size
  claim every id: DeclarationId {
    result.has(id)
      == (id.crossing_at == crossing_at and @has(id) and @refusal_to_reissue(id) is none)
  }

  claim every i in 0..result.size {
    every j in 0..i { result[j].vehicle_at < result[i].vehicle_at }
  }

  var ids = List<DeclarationId>()
  for vehicle_at in 0..@crossings[crossing_at].declarations.size {
    invariant every id: DeclarationId {
      ids.has(id)
        == (id.crossing_at == crossing_at
          and id.vehicle_at < vehicle_at
          and @refusal_to_reissue(id) is none)
    }

    id = DeclarationId { crossing_at, vehicle_at }
    if @refusal_to_reissue(id) is none { ids.push(id) }
  }

  ids
}
