// The order in which the crossings were made, which needn't be that of their paperwork.
part of ledger

fn Ledger.turn_for(self, crossing: Crossing) -> Size {
  // **Turns.** A crossing takes the next one, unless it shares that of a declaration it repeats.
  claim if any declaration in crossing.declarations {
    any id in declaration.replaces { @has_border(id, crossing.border) }
  } {
    any declaration in crossing.declarations {
      any id in declaration.replaces {
        @has_border(id, crossing.border) and result == @turns[id.crossing_at]
      }
    }
  } else {
    result == @crossings.size
  }

  for declaration in crossing.declarations {
    for id in declaration.replaces {
      if @has_border(id, crossing.border) { return @turns[id.crossing_at] }
    }
  }

  @crossings.size
}

// Returns whether this declaration has the same countries and date. The countries may be in other
// capitals by now, and an edited record may name a declaration that isn't there.
fn Ledger.has_border(self, id: DeclarationId, border: Border) -> Bool {
  if not @has(id) { return false }
  own = @border(id)
  own.date == border.date
    and names.key(own.from) == names.key(border.from)
    and names.key(own.to) == names.key(border.to)
}

// Says when a crossing was made, whenever its paperwork was done: by date, and then by turn.
pub fn Ledger.time_of(self, at: Size) -> (time.Date, Size) {
  require at < @crossings.size

  (@crossings[at].border.date, @turns[at])
}

pub fn Ledger.positions(self) -> List<Size> { List.filled_by(@crossings.size, at => at) }

// Returns the country that the last crossing in force entered, by date, turn and number, or home if
// there's none.
pub fn Ledger.latest_country(self) -> Name {
  claim if every crossing in @crossings { not crossing.is_in_force() } { result == @list.home }
  claim every at, crossing in @crossings {
    if crossing.is_in_force() and every other, rival in @crossings {
      if rival.is_in_force() {
        (rival.border.date, @turns[other], other) <= (crossing.border.date, @turns[at], at)
      }
    } {
      result == crossing.border.to
    }
  }

  in_force = @positions().filter(at => @crossings[at].is_in_force())
  latest = in_force.max_by(at => (@time_of(at), at)) else return @list.home
  @crossings[latest].border.to
}
