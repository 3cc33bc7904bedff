// A whole tour: its completed crossings, how things are packed now, what has been corrected, and
// the form being filled in.
import json { Json }
import ./crossings { Crossing, Declaration, DeclarationId }
import ./customs_list {
  Corrections, CustomsList, Item, Number, Packing, can_be_totaled, grams, pence,
}
import ./form { Form, no_vehicle_is_empty_or_repeated }
import ./ledger { Ledger, continues, country_after, may_void }
import ./names { Name }
import ./ranges { Range }
import ./refusal { Refusal }

pub type Tour {
  pub readonly ledger: Ledger,
  pub readonly packing: Packing,
  pub readonly corrections: Corrections = Map(),
  pub form: Form,
}
  // **Completed is final.** Nothing that's done to a tour changes an earlier declaration.
  claim every method { continues(@ledger, old @ledger) }

pub fn Tour.new(list: CustomsList, packing: Packing) -> Tour {
  Tour { ledger: Ledger.new(list), packing, form: Form.new() }
}

// Returns an item's present details.
pub fn Tour.details(self, number: Number) -> read Item {
  customs_list.details(@ledger.list.items, @corrections, number)
}

spec fn Tour.details_of(self, number: Number) -> Item? {
  customs_list.details_of(@ledger.list.items, @corrections, number)
}

// Returns whether an item's details differ from those on the declaration that brought it to where
// it is.
pub fn Tour.is_corrected_since_arrival(self, number: Number) -> Bool {
  at = @ledger.last_arrival(number) else return false
  @ledger.crossings[at].declarations.any(declaration => {
    declaration.items.has(number)
      and customs_list.details(@ledger.list.items, declaration.corrections, number)
        != @details(number)
  })
}

// Returns every number in these ranges, and fails at the first that isn't on the list.
pub fn Tour.listed(self, typed: [Range]) -> List<Number> {
  var numbers = Set<Number>()
  for range in typed {
    for number in range.first..=range.last {
      if not @ledger.list.items.has(number) { fail Refusal.not_listed(number) }
      numbers.add(number)
    }
  }

  numbers.keys()
}

// Returns the cases that have something in them.
pub fn Tour.cases(self) -> List<Name> { Set.of(@packing.values()).keys() }

// Moves items into a case, or leaves them loose.
pub fn Tour.repack(edit self, numbers: [Number], case: Name?) {
  claim identical(@ledger, old @ledger) and identical(@corrections, old @corrections)

  // These items end up in the case that was named, or loose, and no others move.
  claim every number in numbers {
    if case is some(typed) {
      @packing.get(number) == some(names.as_known(typed, (old self).cases()))
    } else {
      not @packing.has(number)
    }
  }

  claim every other: Number {
    numbers.has(other) or @packing.get(other) == (old @packing).get(other)
  }

  if case is some(typed) {
    name = names.as_known(typed, @cases())
    for at, number in numbers {
      invariant every done in numbers[..at] { @packing.get(done) == some(name) }

      @packing[number] = name
    }
  } else {
    for at, number in numbers {
      invariant every done in numbers[..at] { not @packing.has(done) }

      _ = @packing.swap_remove(number)
    }
  }

  // An emptied case leaves the screen, so it mustn't stay loaded where nobody can see it.
  in_use = Set.of(@packing.values())
  for loaded in @form.loads.keys() {
    if not in_use.has(loaded) { @form.unload(loaded) }
  }
}

// Gives an item new details, for the crossings that are still to come.
pub fn Tour.correct(edit self, number: Number, item: Item) {
  require @ledger.list.items.has(number)

  // It's refused exactly when the list's totals would be too large, and then nothing changes.
  claim succeeds == (old self).has_room_for(number, item)
  claim if fails { identical(self, old self) }
  claim if succeeds {
    @is_correction_of(old self, number) and @details_of(number) == some(item)
  }

  var corrections = copy @corrections
  corrections[number] = item
  if not can_be_totaled(@ledger.list.items, corrections, @ledger.list.items.keys()) {
    fail Refusal.totals_too_large
  }

  @corrections = corrections
}

// The list can still be totaled with these details in place of the item's present ones.
spec fn Tour.has_room_for(self, number: Number, item: Item) -> Bool {
  numbers = @ledger.list.items.keys()
  numbers.sum(other => grams(if other == number { item } else { @details_of(other) }))
      <= Int.max_value()
    and numbers.sum(other => pence(if other == number { item } else { @details_of(other) }))
      <= Int.max_value()
}

// **Just one item.** No other's details have changed, and nothing is moved, repacked, loaded or
// unloaded.
pub spec fn Tour.is_correction_of(self, earlier: Tour, number: Number) -> Bool {
  identical(@ledger, earlier.ledger)
    and identical(@packing, earlier.packing)
    and identical(@form, earlier.form)
    and every other: Number {
      other == number or @details_of(other) == earlier.details_of(other)
    }
}

// Returns the crossing that the form describes, once it has a border.
pub fn Tour.planned(self) -> Crossing? {
  Crossing {
    border: try @form.border,
    declarations: @form.declarations(@ledger.list.items, @packing).map(declaration => Declaration {
      ..declaration,
      corrections: @corrections_on(declaration),
      replaces: @replaced_by(declaration),
    }),
    notes: @form.notes(),
  }
}

fn Tour.corrections_on(self, declaration: Declaration) -> Corrections {
  claim every number in declaration.items { result.get(number) == @corrections.get(number) }

  @corrections.filter((number, _) => declaration.items.has(number))
}

fn Tour.replaced_by(self, declaration: Declaration) -> List<DeclarationId> {
  @form.replacing.filter(id => @ledger.declaration(id).shares_item_with(declaration))
}

// The form is between two countries, something is loaded, and all of that is in the first of them.
spec fn Tour.is_ready(self) -> Bool {
  border = @form.border else return false
  border.from != border.to
    and (any number, _ in @ledger.list.items { @form.vehicle_of(@packing, number) is not none })
    and every number, _ in @ledger.list.items {
      @form.vehicle_of(@packing, number) is none
        or country_after(@ledger.list.home, @ledger.crossings, number) == border.from
    }
}

// Records the crossing on the form, and starts the next form.
pub fn Tour.complete(edit self) {
  require @form.border is not none

  // A form is accepted exactly when it keeps the rules.
  claim succeeds == (old self).is_ready()

  // Exactly the items that were put in a vehicle cross the border, and the others stay put.
  claim if succeeds and old @form.border is some(border) {
    every number, _ in @ledger.list.items {
      if (old @form).vehicle_of(old @packing, number) is none {
        @ledger.country_of(number) == (old @ledger).country_of(number)
      } else {
        (old @ledger).country_of(number) == border.from and @ledger.country_of(number) == border.to
      }
    }
  }

  // Each is recorded in the vehicle that it was put in.
  claim if succeeds {
    @ledger.crossings.last() is some(recorded) and every declaration in recorded.declarations {
      every number in declaration.items {
        (old @form).vehicle_of(old @packing, number) == some(declaration.vehicle.name)
      }
    }
  }

  // One crossing is added. It has the form's border, and one declaration for each loaded vehicle,
  // with its cases as they're packed now.
  claim if succeeds {
    @ledger.crossings.size == old @ledger.crossings.size + 1
      and @ledger.crossings.last() is some(recorded)
      and old @form.border == some(recorded.border)
      and no_vehicle_is_empty_or_repeated(recorded.declarations)
      and every declaration in recorded.declarations {
        (old @form).vehicles.get(declaration.vehicle.name) == some(declaration.vehicle.mode)
          and (old @form).names_cases(old @packing, declaration)
      }
  }

  // Each is in force, and replaces just those that the form was filled from and that it shares an
  // item with.
  claim if succeeds {
    @ledger.crossings.last() is some(recorded) and every declaration in recorded.declarations {
      declaration.void_reason is none and every id: DeclarationId {
        declaration.replaces.has(id)
          == ((old @form).replacing.has(id)
            and any number in (old @ledger).declaration(id).items { declaration.items.has(number) })
      }
    }
  }

  // Each item is declared with the details that it has now, and keeps them.
  claim identical(@corrections, old @corrections)
  claim if succeeds {
    @ledger.crossings.last() is some(recorded) and every declaration in recorded.declarations {
      every number in declaration.items {
        customs_list.details_of(@ledger.list.items, declaration.corrections, number)
          == @details_of(number)
      }
    }
  }

  claim if fails { identical(self, old self) }

  @ledger.record(@planned() else panic("the form has a border"))
  @form.clear()
}

pub fn Tour.void(edit self, id: DeclarationId, reason: Name) {
  require @ledger.has(id)
  claim succeeds == may_void(old @ledger, id)
  claim if succeeds { @ledger.declaration(id).void_reason == some(reason) }
  claim identical(@packing, old @packing) and identical(@form, old @form)
  claim identical(@corrections, old @corrections)

  @ledger.void(id, reason)
}

// Fills the form from this declaration, and the others of its crossing that can be issued again.
pub fn Tour.reissue(edit self, id: DeclarationId) {
  require @ledger.has(id)
  claim succeeds == ((old @ledger).refusal_to_reissue(id) is none)
  claim if fails { identical(self, old self) }
  claim identical(@ledger, old @ledger) and identical(@packing, old @packing)
  claim identical(@corrections, old @corrections)
  claim if succeeds {
    @form.replacing == @ledger.to_reissue(id.crossing_at)
      and @form.holds_exactly(@ledger.list.items, @packing, @ledger.declarations(@form.replacing))
  }

  if @ledger.refusal_to_reissue(id) is some(refusal) { fail refusal }
  @form.fill_from(@ledger, @packing, id.crossing_at)
}

data Saved {
  list: CustomsList,
  crossings: List<Crossing>,
  packing: Packing,
  corrections: Corrections = Map(),
  form: Form,
}

Saved is Json { is_saved = true }

pub data Damaged { reason: Text }

fn Tour.saved(self) -> Saved {
  claim identical(result.list, @ledger.list) and identical(result.crossings, @ledger.crossings)
  claim identical(result.packing, @packing) and identical(result.form, @form)
  claim identical(result.corrections, @corrections)

  Saved {
    list: @ledger.list,
    crossings: @ledger.crossings,
    packing: @packing,
    corrections: @corrections,
    form: @form,
  }
}

pub fn Tour.to_json(self) -> Text {
  claim json.spells(result.bytes, @saved())

  json.encode(@saved())
}

// The file may have been edited by hand, so its crossings are recorded again, under the same rules.
pub fn Tour.from_json(bytes: [u8]) -> Tour {
  // What `to_json` wrote is never opened as a different tour.
  claim every written: Saved {
    if succeeds and json.spells(bytes, written) { result.saved() == written }
  }

  saved = json.decode_saved<Saved>(bytes) catch e { fail Damaged { reason: "{e}" } }
  if not can_be_totaled(saved.list.items, saved.corrections, saved.list.items.keys()) {
    fail Damaged { reason: "the list's totals are too large" }
  }

  for number in saved.packing.keys() + saved.corrections.keys() + saved.form.exceptions.keys() {
    if not saved.list.items.has(number) { fail Damaged { reason: "item {number} isn't listed" } }
  }

  var ledger = Ledger.new(saved.list)
  for at, crossing in saved.crossings {
    invariant identical(ledger.list, saved.list)
      and identical(ledger.crossings, saved.crossings[..at])

    ledger.record(crossing) catch refusal {
      fail Damaged { reason: "crossing {at + 1}: {refusal.message()}" }
    }

    for declaration in crossing.declarations {
      if not can_be_totaled(saved.list.items, declaration.corrections, declaration.items.keys()) {
        fail Damaged { reason: "crossing {at + 1}: its totals are too large" }
      }
    }
  }

  for id in saved.form.replacing {
    if not ledger.has(id) or ledger.refusal_to_reissue(id) is not none {
      fail Damaged { reason: "the form can't replace declaration {id.number()}" }
    }
  }

  Tour { ledger, packing: saved.packing, corrections: saved.corrections, form: saved.form }
}
