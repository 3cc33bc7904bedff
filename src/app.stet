// The state of the interface, and what the user can do to it.
import time
import ./crossings { Border, DeclarationId, Mode, Vehicle }
import ./customs_list { Item, Kilograms, Money, Number, read_amount }
import ./folder
import ./form { Exception }
import ./ledger { continues }
import ./names { Name }
import ./overview { Overview }
import ./problem { Problem }
import ./ranges
import ./refusal { Refusal }
import ./tour { Tour }

const no_border = "Press b to enter the border first."
const advice_in_doubt = "The change may have been kept, so try again or reopen the tour to see"

// The pages of the screen, from left to right.
pub type Tab = crossing | items | declarations | abroad

// A dialog holds what has been typed into it so far.
pub type Dialog =
  | border(BorderInput)
  | add_vehicle(VehicleInput)
  | drop_vehicle(Choice)
  | load_rest(Choice)
  | exception(ExceptionInput)
  | repack(RepackInput)
  | correct(CorrectionInput)
  | clear_form
  | complete
  | void_reason(VoidInput)
  | void(DeclarationId, Name)
  | reissue(DeclarationId)

pub data BorderInput { from: Text, to: Text = "", date: Text = "" }
pub data VehicleInput { mode: Mode, name: Text = "" }
pub data Choice { selected: Size = 0 }
pub data ExceptionInput { numbers: Text, choice: Choice = Choice {}, note: Text = "" }
pub data RepackInput { numbers: Text, case: Text = "" }
pub data CorrectionInput { number: Number, description: Text, weight: Text, value: Text }
pub data VoidInput { id: DeclarationId, reason: Text = "" }

// The state is copied at every key, so its large parts are shared.
pub type App {
  folder: Path,
  pub readonly tour: Frozen<Tour>,
  pub readonly overview: Frozen<Overview>,
  pub tab: Tab = :crossing,
  pub selected_case: Size = 0,
  pub selected_item: Size = 0,
  pub selected_declaration: Size = 0,
  pub dialog: Dialog? = none,
  // Why the last thing that the user asked for wasn't done.
  pub readonly problem: Problem? = none,
  // What was just done, such as "Item 3 is corrected."
  pub readonly success: Text = "",
}
  // The screen's summary is never that of an earlier tour.
  claim identical(@overview.value, Overview.new(@tour.value))

  // **Completed is final.** Whatever the user does, the tour continues the one before.
  claim every method { continues(@tour.ledger, old @tour.ledger) }

  // **Shown is saved.** The tour only changes to the one that was last saved.
  claim every method {
    identical(@tour.value, old @tour.value)
      or (last folder.save(_, saved) returned _ and identical(saved, @tour.value))
  }

pub fn App.new(folder: Path, tour: Tour) -> App {
  App { folder, overview: Frozen.of(Overview.new(tour)), tour: Frozen.of(tour) }
}

// Every change to the tour goes through here, and is shown only once it's saved. That also closes
// the dialog that asked for it.
fn App.change(edit self, apply: fn(edit Tour) fails Refusal) {
  // What's saved has all of the earlier crossings, whatever `apply` does.
  claim before folder.save(place, saved, replaced) {
    place == old @folder
      and identical(replaced, old @tour.value)
      and continues(saved.ledger, replaced.ledger)
  }

  // A change that isn't saved isn't made.
  claim if succeeds {
    last folder.save(_, saved) returned _ and identical(saved, @tour.value)
  }

  claim if fails { identical(self, old self) }

  var changed = copy @tour.value
  apply(edit changed) catch refusal { fail refusal.problem() }
  folder.save(@folder, changed, replacing: @tour.value) catch e { fail @failed_save(e) }
  @overview = Frozen.of(Overview.new(changed))
  @tour = Frozen.of(changed)
  @close_dialog()
}

// A dialog's earlier try may have been kept even if this one wrote nothing. The advice comes first,
// where a long path can't push it out of sight.
fn App.failed_save(self, cause: Problem) -> Problem {
  was_in_doubt = @dialog is not none and @problem is some(earlier) and earlier.may_be_kept
  may_be_kept = cause.may_be_kept or was_in_doubt
  advice = if may_be_kept { advice_in_doubt } else { "Try that again" }
  Problem { message: "{advice}: {cause.message}", may_be_kept }
}

fn App.report(edit self, problem: Problem) { @problem = problem }

fn App.clear_messages(edit self) { (@problem, @success) = (none, "") }

pub fn App.open(edit self, dialog: Dialog) {
  @dialog = dialog
  @clear_messages()
}

pub fn App.close_dialog(edit self) {
  claim identical(@tour.value, old @tour.value)

  @dialog = none
  @clear_messages()
}

// Acts on the open dialog. If that's refused, it stays open to be corrected.
pub fn App.submit(edit self) {
  dialog = @dialog else return
  {
    match dialog {
      :border(input) => @set_border(input)
      :add_vehicle(input) => @add_vehicle(input)
      :drop_vehicle(choice) => @drop_vehicle(choice)
      :load_rest(choice) => @load_rest(choice)
      :exception(input) => @set_exception(input)
      :repack(input) => @repack(input)
      :correct(input) => @correct(input)
      :clear_form => @clear_form()
      :complete => @complete()
      :void_reason(input) => @open(:void(input.id, read_name(input.reason, "reason")))
      :void(id, reason) => @void(id, reason)
      :reissue(id) => @reissue(id)
    }
  } catch e {
    @report(e)
  }
}

// A new crossing most likely starts where the last one in force ended.
pub fn App.border_input(self) -> BorderInput {
  if @tour.form.border is some(border) {
    return BorderInput { from: border.from, to: border.to, date: "{border.date}" }
  }

  BorderInput { from: @tour.ledger.latest_country() }
}

fn App.set_border(edit self, input: BorderInput) {
  known = @tour.ledger.countries()
  from = names.as_known(read_name(input.from, "country that's being left"), known)
  to = names.as_known(read_name(input.to, "country that's being entered"), known + [from])
  if from == to { fail Refusal.same_country.problem() }
  date = time.Date.parse(input.date.trim())
    else fail Problem { message: "Type a real date, as YYYY-MM-DD." }
  @change((edit tour) => tour.form.border = Border { date, from, to })
}

fn App.add_vehicle(edit self, input: VehicleInput) {
  vehicle = Vehicle { name: read_name(input.name, "vehicle's name"), mode: input.mode }
  @change((edit tour) => tour.form.add_vehicle(vehicle))
}

fn App.drop_vehicle(edit self, choice: Choice) {
  vehicle = @vehicle_at(choice.selected)
  @change((edit tour) => tour.form.remove_vehicle(vehicle))
}

// Loads every case that's in the country being left, and isn't in a vehicle yet.
fn App.load_rest(edit self, choice: Choice) {
  vehicle = @vehicle_at(choice.selected)
  from = @border().from
  waiting =
    @overview.cases.filter(case => case.countries.has(from) and not @tour.form.loads.has(case.name))
  @change((edit tour) => for case in waiting { tour.form.load(case.name, vehicle) })
}

// Puts the selected case in a vehicle, or in none, and goes on to the next case.
pub fn App.load_and_advance(edit self, vehicle_at: Size?) {
  if @load_selected(vehicle_at) and @selected_case + 1 < @overview.cases.size {
    @selected_case += 1
  }
}

// Moves the selected case to the next vehicle, and after the last to none.
pub fn App.cycle_vehicle(edit self) {
  case = @overview.cases.get(@selected_case) else return
  vehicles = @tour.form.vehicles.keys()
  current = vehicles.find_where(vehicle => @tour.form.loads.get(case.name) == some(vehicle))
  next = if current is some(at) { at + 1 } else { 0 }
  _ = @load_selected(if next < vehicles.size { next } else { none })
}

// Returns whether it was done.
fn App.load_selected(edit self, vehicle_at: Size?) -> Bool {
  case = copy (@overview.cases.get(@selected_case) else return false).name
  {
    if vehicle_at is some(at) {
      vehicle = @vehicle_at(at)
      @change((edit tour) => tour.form.load(case, vehicle))
    } else {
      @change((edit tour) => tour.form.unload(case))
    }

    true
  } catch e {
    @report(e)
    false
  }
}

fn App.border(self) -> Border { @tour.form.border else fail Problem { message: no_border } }

fn App.vehicle_at(self, at: Size) -> Name {
  @tour.form.vehicles.keys().get(at)
    else fail Problem { message: "There's no vehicle {at + 1}. Add a truck or a flight." }
}

// An exception's choices are to stay, to go in each vehicle, and to go with the case after all.
pub fn App.exception_choices(self) -> List<Text> {
  var choices: List<Text> = ["not traveling"]
  for vehicle, _ in @tour.form.vehicles { choices.push("in {vehicle}") }
  choices + ["with their cases (no exception)"]
}

fn App.set_exception(edit self, input: ExceptionInput) {
  numbers = @read_numbers(input.numbers)
  selected = input.choice.selected
  if selected > @tour.form.vehicles.size {
    return @change((edit tour) => for number in numbers { tour.form.clear_exception(number) })
  }

  exception = Exception {
    vehicle: if selected == 0 { none } else { @vehicle_at(selected - 1) },
    note: read_optional_name(input.note, "note"),
  }

  @change((edit tour) => for number in numbers { tour.form.set_exception(number, exception) })
}

fn App.repack(edit self, input: RepackInput) {
  numbers = @read_numbers(input.numbers)
  case = read_optional_name(input.case, "case")
  @change((edit tour) => tour.repack(numbers, case))
}

pub fn App.correction_input(self, number: Number) -> CorrectionInput {
  item = @tour.details(number)
  CorrectionInput {
    number,
    description: item.description,
    weight: item.weight.text(),
    value: item.value.text(),
  }
}

fn App.correct(edit self, input: CorrectionInput) {
  claim if fails { identical(self, old self) }
  claim if succeeds { @tour.is_correction_of(old @tour.value, input.number) }

  // The list of items abroad is written from the corrected tour.
  claim if succeeds { folder.write_pages(_, @tour.value) called }

  item = read_item(input)
  @change((edit tour) => tour.correct(input.number, item))
  @publish("Item {input.number} is corrected.")
}

fn App.clear_form(edit self) {
  // **Clearing moves nothing, and replaces nothing.**
  claim identical(@tour.ledger, old @tour.ledger) and identical(@tour.packing, old @tour.packing)
  claim identical(@tour.corrections, old @tour.corrections)
  claim identical(@tour.form.vehicles, old @tour.form.vehicles)
  claim if succeeds { @tour.form.is_blank() }

  @change((edit tour) => tour.form.clear())
}

// A completed crossing can't be changed, so this only asks, and only if the ledger would accept it.
pub fn App.ask_to_complete(edit self) {
  @clear_messages()
  crossing = @tour.planned() else return @report(Problem { message: no_border })
  if @tour.ledger.refusal(crossing) is some(refusal) { return @report(refusal.problem()) }
  @open(:complete)
}

fn App.complete(edit self) {
  @change((edit tour) => tour.complete())
  (@selected_case, @selected_declaration) = (0, 0)
  @publish(
    "Crossing {@tour.ledger.crossings.size} is complete.",
    if_written: " Its pages are in the folder declarations.",
  )
}

pub fn App.ask_to_void(edit self, id: DeclarationId) {
  @clear_messages()
  if @tour.ledger.refusal_to_void(id) is some(refusal) { return @report(refusal.problem()) }
  @open(:void_reason(VoidInput { id }))
}

fn App.void(edit self, id: DeclarationId, reason: Name) {
  @change((edit tour) => tour.void(id, reason))
  @publish(
    "Declaration {id.number()} is void.",
    if_written: " Its notice is in the folder declarations.",
  )
}

pub fn App.ask_to_reissue(edit self, id: DeclarationId) {
  // Nothing that was entered for a crossing is discarded without asking.
  claim (old @tour.form).is_blank() or identical(@tour.value, old @tour.value)

  @clear_messages()
  if @tour.ledger.refusal_to_reissue(id) is some(refusal) { return @report(refusal.problem()) }
  if not @tour.form.is_blank() { return @open(:reissue(id)) }
  @reissue(id) catch e { @report(e) }
}

fn App.reissue(edit self, id: DeclarationId) {
  @change((edit tour) => tour.reissue(id))
  (@tab, @selected_case) = (:crossing, 0)
}

// Says that a change was made, and writes the pages that follow from it. The change stands even if
// they can't be written.
fn App.publish(edit self, done: Str, if_written: Str = "") {
  @success = if @write_pages() { done + if_written } else { done }
}

// Returns whether all of the pages are now in the folder.
pub fn App.write_pages(edit self) -> Bool {
  folder.write_pages(@folder, @tour.value) catch e {
    @report(Problem { message: "Check the pages: {e.message}. Then press w." })
    return false
  }

  true
}

// The tour is saved as it is first, in case its record is missing too.
pub fn App.write_pages_again(edit self) {
  @clear_messages()
  @change((edit _tour) => {}) catch e { return @report(e) }
  if @write_pages() { @success = "All of the pages are in the tour's folder." }
}

fn App.read_numbers(self, typed: Str) -> List<Number> {
  parsed = ranges.parse(typed) else fail Problem { message: "Type item numbers, such as 3, 10-12." }
  @tour.listed(parsed) catch refusal { fail refusal.problem() }
}

fn read_item(input: CorrectionInput) -> Item {
  description = read_name(input.description, "description")
  weight = read_amount<Kilograms>(input.weight) else fail bad_amount("weight", "three")
  if weight < 0 { fail Problem { message: "The weight can't be negative." } }
  value = read_amount<Money>(input.value) else fail bad_amount("value", "two")
  if value < 0 { fail Problem { message: "The value can't be negative." } }
  Item { description, weight, value }
}

fn bad_amount(what: Str, places: Str) -> Problem {
  Problem {
    message: "Type the {what} as a number that isn't too large, "
      + "with no commas and up to {places} decimal places.",
  }
}

fn read_name(typed: Str, what: Str) -> Name {
  names.read(typed) else fail Problem { message: "Type the {what} as plain text." }
}

fn read_optional_name(typed: Str, what: Str) -> Name? {
  if typed.is_blank() { none } else { read_name(typed, what) }
}
