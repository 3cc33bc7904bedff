// What's recorded of each crossing: its border, and a declaration for each vehicle.
import time
import ./customs_list { Corrections, Number, Packing }
import ./names { Name }

pub type Mode = truck | air
pub data Vehicle { name: Name, mode: Mode }
pub data Border { date: time.Date, from: Name, to: Name }

// A declaration's place in the ledger. Both positions count from 0, and are printed from 1.
pub data DeclarationId { crossing_at: Size, vehicle_at: Size }

pub fn DeclarationId.number(self) -> Text { "{@crossing_at + 1}.{@vehicle_at + 1}" }

// `packing` and `corrections` are copies of what these items had on the day, so nothing that's
// repacked or corrected later can reach them.
pub data Declaration {
  vehicle: Vehicle,
  items: Set<Number>,
  packing: Packing = Map(),
  corrections: Corrections = Map(),
  replaces: List<DeclarationId> = [],
  void_reason: Name? = none,
}

pub fn Declaration.is_in_force(self) -> Bool { @void_reason is none }

// Returns whether the item is declared, and not as loose.
pub fn Declaration.has_in_case(self, number: Number) -> Bool {
  @items.has(number) and @packing.has(number)
}

pub fn Declaration.shares_item_with(self, other: Declaration) -> Bool {
  claim result == any number in @items { other.items.has(number) }

  @items.any(number => other.items.has(number))
}

// Returns the declared items, each once and in order.
pub fn Declaration.numbers(self) -> List<Number> {
  claim every number: Number { result.has(number) == @items.has(number) }
  claim every i in 1..result.size { result[i - 1] < result[i] }

  @items.keys().sorted()
}

// `notes` has the reasons that were given for exceptions.
pub data Crossing {
  border: Border,
  declarations: List<Declaration>,
  notes: Map<Number, Name> = Map(),
}

pub fn Crossing.carries(self, number: Number) -> Bool {
  @declarations.any(declaration => declaration.is_in_force() and declaration.items.has(number))
}

pub fn Crossing.is_in_force(self) -> Bool {
  claim result == any declaration in @declarations { declaration.void_reason is none }

  @declarations.any(declaration => declaration.is_in_force())
}

// Returns the reason for voiding the item's declaration, or else the one given for its exception.
pub fn Crossing.note(self, number: Number) -> Name? {
  @declarations.first_where(declaration => declaration.items.has(number))?.void_reason
    else @notes.get(number)
}
