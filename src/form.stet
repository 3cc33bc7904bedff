// The form for the next crossing: its border, its vehicles, and what goes in each.
import json { Json }
import ./crossings { Border, Crossing, Declaration, DeclarationId, Mode, Vehicle }
import ./customs_list { Items, Number, Packing }
import ./ledger { Ledger, no_item_is_repeated }
import ./names { Name }

// An item that doesn't simply go with its case. With no vehicle, it stays behind.
pub data Exception { vehicle: Name? = none, note: Name? = none }

pub type Form {
  pub border: Border? = none,
  pub readonly vehicles: Map<Name, Mode> = Map(),
  // The vehicle that each loaded case is in.
  pub readonly loads: Map<Name, Name> = Map(),
  pub readonly exceptions: Map<Number, Exception> = Map(),
  // The void declarations that the form was filled from.
  pub replacing: List<DeclarationId> = [],
}
  claim every _, vehicle in @loads { @vehicles.has(vehicle) }
  claim every _, exception in @exceptions {
    if exception.vehicle is some(vehicle) { @vehicles.has(vehicle) }
  }

pub Form is Json

pub fn Form.new() -> Form { Form {} }

// Returns whether the form has nothing on it but vehicles.
pub fn Form.is_blank(self) -> Bool {
  claim result == (self == Form { vehicles: @vehicles })

  @border is none and @loads.is_empty() and @exceptions.is_empty() and @replacing.is_empty()
}

// Leaves just the vehicles, since they're likely to be used again.
pub fn Form.clear(edit self) {
  claim identical(@vehicles, old @vehicles)
  claim @border is none and @loads.is_empty() and @exceptions.is_empty() and @replacing.is_empty()

  @border = none
  @loads.clear()
  @exceptions.clear()
  @replacing.clear()
}

// A vehicle that's already on the form keeps its load, and gets the new mode.
pub fn Form.add_vehicle(edit self, vehicle: Vehicle) {
  @vehicles[names.as_known(vehicle.name, @vehicles.keys())] = vehicle.mode
}

pub fn Form.remove_vehicle(edit self, name: Name) {
  claim not @vehicles.has(name)

  // What was in the other vehicles stays there, and what was held back still is.
  claim every packing: Packing {
    every number: Number {
      spec before = (old self).vehicle_of(packing, number)
      if before != some(name) { @vehicle_of(packing, number) == before }
    }
  }

  @loads.retain((_, vehicle) => vehicle != name)
  @exceptions.retain((_, exception) => exception.vehicle != some(name))
  @vehicles.retain((vehicle, _) => vehicle != name)
}

pub fn Form.load(edit self, case: Name, vehicle: Name) {
  require @vehicles.has(vehicle)
  claim @loads.get(case) == some(vehicle) and only_moves_case(self, old self, case)

  @loads[case] = vehicle
}

pub fn Form.unload(edit self, case: Name) {
  claim not @loads.has(case) and only_moves_case(self, old self, case)

  @loads.retain((loaded, _) => loaded != case)
}

spec fn only_moves_case(later: Form, earlier: Form, case: Name) -> Bool {
  identical(later.exceptions, earlier.exceptions) and every other: Name {
    other == case or later.loads.get(other) == earlier.loads.get(other)
  }
}

pub fn Form.set_exception(edit self, number: Number, exception: Exception) {
  require if exception.vehicle is some(vehicle) { @vehicles.has(vehicle) }
  claim @exceptions.get(number) == some(exception) and only_moves_item(self, old self, number)

  @exceptions[number] = exception
}

pub fn Form.clear_exception(edit self, number: Number) {
  claim not @exceptions.has(number) and only_moves_item(self, old self, number)

  _ = @exceptions.swap_remove(number)
}

spec fn only_moves_item(later: Form, earlier: Form, number: Number) -> Bool {
  identical(later.loads, earlier.loads) and every other: Number {
    other == number or later.exceptions.get(other) == earlier.exceptions.get(other)
  }
}

// Fills the whole form from the declarations of this crossing that can be issued again.
pub fn Form.fill_from(edit self, ledger: Ledger, packing: Packing, crossing_at: Size) {
  require crossing_at < ledger.crossings.size
  claim @replacing == ledger.to_reissue(crossing_at)
  claim @holds_exactly(ledger.list.items, packing, ledger.declarations(@replacing))

  ids = ledger.to_reissue(crossing_at)
  @reload(ledger.list.items, packing, ledger.declarations(ids))
  @replacing = ids

  // A country that only void crossings entered may have been typed in other capitals since.
  border = ledger.crossings[crossing_at].border
  known = ledger.countries()
  @border = Border {
    date: border.date,
    from: names.as_known(border.from, known),
    to: names.as_known(border.to, known),
  }
}

// Clears the form, and loads it as these declarations were loaded, with today's packing.
fn Form.reload(edit self, items: Items, packing: Packing, declarations: [Declaration]) {
  claim if no_item_is_repeated(declarations) { @holds_exactly(items, packing, declarations) }
  claim if no_item_is_repeated(declarations) {
    every declaration in declarations { @has_cases_of(packing, declaration) }
  }

  // An exception has no note, and is only made for an item that its case wouldn't take to the
  // right place.
  claim every number, exception in @exceptions {
    exception.note is none and exception.vehicle != @vehicle_of_case(packing, number)
  }

  @clear()
  var wanted = Map<Number, Name>()
  for at, declaration in declarations {
    invariant every number, vehicle in wanted {
      @vehicles.has(vehicle) and any done in declarations[..at] {
        done.items.has(number) and names.key(vehicle) == names.key(done.vehicle.name)
      }
    }

    invariant every done in declarations[..at] {
      every number in done.items { wanted.has(number) }
    }

    invariant if no_item_is_repeated(declarations) {
      every done in declarations[..at] { @has_cases_of(packing, done) }
    }

    vehicle = names.as_known(declaration.vehicle.name, @vehicles.keys())
    @vehicles[vehicle] = declaration.vehicle.mode
    for number in declaration.items { wanted[number] = vehicle }
    @load_cases(packing, declaration, vehicle)
  }

  for number, _ in items {
    invariant every done, _ in items {
      if _rest.has(done) {
        not @exceptions.has(done)
      } else {
        @vehicle_of(packing, done) == wanted.get(done)
      }
    }

    if @vehicle_of_case(packing, number) != wanted.get(number) {
      @exceptions[number] = Exception { vehicle: wanted.get(number) }
    }
  }
}

// Loads a case by its contents, if the declaration had all of those in cases, or else by its name.
// Contents count for more, so a name never takes a case from another vehicle.
fn Form.load_cases(edit self, packing: Packing, declaration: Declaration, vehicle: Name) {
  require @vehicles.has(vehicle)
  claim identical(self, Form { ..old self, loads: @loads })
  claim every _, case in packing {
    if was_all_cased(packing, case, declaration) {
      @loads.get(case) == some(vehicle)
    } else {
      not (old @loads).has(case) or @loads.get(case) == (old @loads).get(case)
    }
  }

  // A case may have been emptied since, and then filled again under another spelling.
  named = Set.of(declaration.packing.values().map(case => names.key(case)))
  cases = match_contents(packing, declaration)
  for case, goes_by_contents in cases {
    invariant every done, _ in cases {
      if was_all_cased(packing, done, declaration) {
        _rest.has(done) or @loads.get(done) == some(vehicle)
      } else {
        not (old @loads).has(done) or @loads.get(done) == (old @loads).get(done)
      }
    }

    if goes_by_contents {
      @loads[case] = vehicle
    } else if named.has(names.key(case)) {
      _ = @loads.get_or_insert(case, vehicle)
    }
  }
}

// Says of each of today's cases whether the declaration had all of its contents in cases.
fn match_contents(packing: Packing, declaration: Declaration) -> Map<Name, Bool> {
  claim every _, case in packing { result.has(case) }
  claim every case, is_match in result { is_match == was_all_cased(packing, case, declaration) }

  var matches = Map<Name, Bool>()
  for number, case in packing {
    invariant every done, its_case in packing { _rest.has(done) or matches.has(its_case) }
    invariant every seen, is_match in matches {
      is_match == every done, its_case in packing {
        if its_case == seen and not _rest.has(done) { declaration.has_in_case(done) }
      }
    }

    matches[case] = (matches.get(case) else true) and declaration.has_in_case(number)
  }

  matches
}

// **Cased stays cased.** A case that holds only what the declaration had in cases is in that one's
// vehicle, whatever it's called.
spec fn Form.has_cases_of(self, packing: Packing, declaration: Declaration) -> Bool {
  every _, case in packing {
    if was_all_cased(packing, case, declaration) {
      @loads.get(case) is some(vehicle)
        and names.key(vehicle) == names.key(declaration.vehicle.name)
    }
  }
}

// Everything that's in the case today was on the declaration, and none of it as loose.
spec fn was_all_cased(packing: Packing, case: Name, declaration: Declaration) -> Bool {
  every number, its_case in packing {
    if its_case == case {
      declaration.items.has(number) and declaration.packing.has(number)
    }
  }
}

// **As it was.** Each declared item is in its declaration's vehicle, and nothing else is loaded.
pub spec fn Form.holds_exactly(
  self,
  items: Items,
  packing: Packing,
  declarations: [Declaration],
) -> Bool {
  every number, _ in items {
    (@vehicle_of(packing, number) is none
        or any declaration in declarations { declaration.items.has(number) })
      and every declaration in declarations {
        if declaration.items.has(number) {
          @vehicle_of(packing, number) is some(vehicle)
            and names.key(vehicle) == names.key(declaration.vehicle.name)
        }
      }
  }
}

// Returns the vehicle that an item's case is loaded in, if any.
fn Form.vehicle_of_case(self, packing: Packing, number: Number) -> Name? {
  @loads.get(try packing.get(number))
}

// Returns the vehicle that an item travels in, or none if it doesn't travel.
pub fn Form.vehicle_of(self, packing: Packing, number: Number) -> Name? {
  // **An exception beats the case,** even one that holds the item back.
  claim if @exceptions.has(number) { result == @exceptions[number].vehicle }

  // Any other item goes with its case, so it stays if it's loose or its case isn't loaded.
  claim if not @exceptions.has(number) {
    result == if packing.has(number) { @loads.get(packing[number]) } else { none }
  }

  // Nothing is sent in a vehicle that isn't on the form, where it would go undeclared.
  claim if result is some(vehicle) { @vehicles.has(vehicle) }

  if @exceptions.get(number) is some(exception) {
    exception.vehicle
  } else {
    @vehicle_of_case(packing, number)
  }
}

// Returns what the form puts in one vehicle. An item that travels apart from its case is loose.
pub fn Form.declaration(self, items: Items, packing: Packing, vehicle: Vehicle) -> Declaration {
  claim result.vehicle == vehicle and result.void_reason is none
  claim every number: Number {
    result.items.has(number)
      == (items.has(number) and @vehicle_of(packing, number) == some(vehicle.name))
  }

  claim @names_cases(packing, result)

  var aboard = Set<Number>(), cased = Packing()
  for number, _ in items {
    if @vehicle_of(packing, number) != some(vehicle.name) { continue }
    aboard.add(number)
    if @vehicle_of_case(packing, number) == some(vehicle.name) { cased[number] = packing[number] }
  }

  Declaration { vehicle, items: aboard, packing: cased }
}

// A case is named for exactly the declared items that are in it, if it's in the same vehicle.
pub spec fn Form.names_cases(self, packing: Packing, declaration: Declaration) -> Bool {
  every number: Number {
    is_cased = declaration.items.has(number)
      and packing.get(number) is some(case)
      and @loads.get(case) == some(declaration.vehicle.name)
    declaration.packing.get(number) == if is_cased { packing.get(number) } else { none }
  }
}

// **One declaration each.** No vehicle has two, and none that's empty has one.
pub spec fn no_vehicle_is_empty_or_repeated(declarations: [Declaration]) -> Bool {
  every i in 0..declarations.size {
    not declarations[i].items.is_empty()
      and every j in 0..i { declarations[j].vehicle.name != declarations[i].vehicle.name }
  }
}

// Returns a declaration for each vehicle that has something in it.
pub fn Form.declarations(self, items: Items, packing: Packing) -> List<Declaration> {
  // Nothing is declared in a vehicle that it wasn't put in.
  claim every declaration in result {
    every number in declaration.items {
      items.has(number) and @vehicle_of(packing, number) == some(declaration.vehicle.name)
    }
  }

  // Nothing that was loaded goes undeclared.
  claim every number, _ in items {
    if @vehicle_of(packing, number) is not none {
      result.any(declaration => declaration.items.has(number))
    }
  }

  claim no_vehicle_is_empty_or_repeated(result)
  claim every declaration in result { declaration.void_reason is none }
  claim every declaration in result {
    @vehicles.get(declaration.vehicle.name) == some(declaration.vehicle.mode)
      and @names_cases(packing, declaration)
  }

  var declarations = List<Declaration>()
  for name, mode in @vehicles {
    invariant no_vehicle_is_empty_or_repeated(declarations)
    invariant every declaration in declarations { not _rest.has(declaration.vehicle.name) }
    invariant every number, _ in items {
      if @vehicle_of(packing, number) is some(vehicle) and not _rest.has(vehicle) {
        declarations.any(declaration => declaration.items.has(number))
      }
    }

    declaration = @declaration(items, packing, Vehicle { name, mode })
    if not declaration.items.is_empty() { declarations.push(declaration) }
  }

  declarations
}

pub fn Form.notes(self) -> Map<Number, Name> {
  claim every number: Number { result.get(number) == @exceptions.get(number)?.note }

  Map.of_pairs(@exceptions.filter_map((number, exception) => (number, try exception.note)))
}
