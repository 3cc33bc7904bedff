// Types random tours into the screen, and compares the written pages with a plain model of the
// spec.
import io
import system { FakeDisk, FakeLog }
import ./folder
import ./names { Name }
import ./window { Window, abroad_page, down, erase, escape, home, lines_from, page, unpadded_lines }

with Fs, Disk, FileInfo, FileControl = FakeDisk.new(), Log = FakeLog.new()

table Country | title: Str {
  uk          | "UK"
  france      | "France"
  spain       | "Spain"
}

table Case | title: Str {
  strings  | "Strings"
  brass    | "Brass"
  spare    | "Spare"
}

table Plate | title: Str {
  ant       | "Ant"
  bee       | "Bee"
  cat       | "Cat"
  dog       | "Dog"
}

table Mode | key: Str {
  truck    | "t"
  air      | "f"
}

// Any order of these may be typed, and the last is a mistyped year.
table Day | text: Str {
  early   | "2027-02-28"
  late    | "2027-11-04"
  far     | "2072-03-01"
}

type Title = lute | tuba
type Reason = mended | lent | strike
type Slot = Int where 0 <= it <= 5
type Choice = Int where 0 <= it <= 4  // Among the vehicles, 0 is none and the others count from 1.
type Pick = Int where 0 <= it <= 5    // This counts back from the newest declaration.

type Step =
  | load(Case, Choice)
  | cycle(Case)
  | load_rest(Choice)
  | add_vehicle(Plate, Mode)
  | drop_vehicle(Choice)
  | except(Slot, Choice, Reason?)
  | clear_exception(Slot)
  | repack(Slot, Case?)
  | correct(Slot, Correction)
  | void(Pick, Reason)
  | reopen

// A field that's none is left as the dialog has it. A negative amount is refused.
data Correction { title: Title?, grams: Amount?, pence: Amount? }
type Amount = Int where -1 <= it <= 99_999_999

// A leg starts from a declaration that's issued again, or else wherever one of the items is. A
// careful manager holds back what isn't there. Afterward, some declarations may be voided.
data Leg {
  reissues: [Pick?; 2],
  follow_up: FollowUp,
  start: Slot,
  to: Country,
  day: Day,
  choice: Choice,
  steps: [Step; 6],
  is_careful: Bool,
  voids: [(Pick, Reason)?; 3],
}

// What's done to a form that was filled from a void declaration.
type FollowUp = keep_border | new_day | new_country | clear

type Legs = List<Leg> where it.size <= 6

data Exception { plate: Plate?, reason: Reason? }
data Trip { number: Int, turn: Int = 0, from: Country, to: Country, day: Day }

// A declaration. `lines` has what it says from Holder to Total.
data Paper {
  trip: Trip,
  number: Text,
  file_stem: Text,
  plate: Plate,
  mode: Mode,
  items: List<Int>,
  // The case that each item was declared in, unless it was loose.
  cases: Map<Int, Case>,
  rows: List<Text>,
  lines: Text,
  void_for: Reason? = none,
  is_replaced: Bool = false,
}

// The program looks back through its ledger for where an item is. Here each item lives through the
// whole tour again, and keeps track of that itself.
data Thing {
  number: Int,
  title: Text,
  grams: Int,
  pence: Int,
  case: Case?,
  country: Country = :uk,
  exception: Exception? = none,
  came_by: Trip? = none,
  missed: Trip? = none,
  reason: Reason? = none,
  // The reasons for its exceptions, by the crossing's number.
  excuses: Map<Int, Reason> = Map(),
}

data Model {
  things: List<Thing>,
  fleet: Map<Plate, Mode> = Map(),
  loads: Map<Case, Plate> = Map(),
  // The crossing that's on the form.
  trip: Trip = Trip { number: 1, from: :uk, to: :france, day: :early },
  has_border: Bool = false,
  papers: List<Paper> = [],
  // The positions of the papers that the form was filled from.
  replacing: List<Size> = [],
}

fn Model.new() -> Model {
  Model {
    things: [
      Thing { number: 1, title: "Violin", grams: 450, pence: 185_000_00, case: :strings },
      Thing { number: 2, title: "Viola", grams: 610, pence: 32_000_00, case: :strings },
      Thing { number: 3, title: "Cello", grams: 2900, pence: 96_000_00, case: :strings },
      Thing { number: 4, title: "Horn", grams: 2600, pence: 9800_00, case: :brass },
      Thing { number: 5, title: "Trumpet", grams: 1100, pence: 3400_00, case: :brass },
      Thing { number: 7, title: "Scores", grams: 31_250, pence: 2100_50, case: none },
    ],
  }
}

fn Model.cases(self) -> List<Case> { Set.of(@things.filter_map(thing => thing.case)).keys() }

fn Model.carrier(self, thing: Thing) -> Plate? {
  if thing.exception is some(exception) { return exception.plate }
  @loads.get(try thing.case)
}

// A choice wraps around, so that it's always one that the screen offers.
fn Model.digit(self, choice: Choice) -> Int { choice % (@fleet.size + 1) }

fn Model.plate(self, digit: Int) -> Plate? { @fleet.keys().get(digit - 1) }

fn Model.put(edit self, case: Case, plate: Plate?) {
  if plate is some(vehicle) { @loads[case] = vehicle } else { _ = @loads.swap_remove(case) }
}

// Picks a vehicle in the dialog that this key opens, or gives up if there's none.
fn Model.pick(self, edit window: Window, key: Str, choice: Choice) -> Plate? {
  at = choice % max(@fleet.size, 1)
  screen = window.press("{key}{down.repeat(at)}\r")
  expect screen.contains("There's no vehicle 1.") == @fleet.is_empty()
  if @fleet.is_empty() { _ = window.press(escape) }
  @plate(at + 1)
}

// A name that's known already is typed in other capitals, and has to keep its first spelling.
fn typed(title: Str, is_known: Bool) -> Text {
  if is_known { title.lower_ascii() } else { title }
}

// Takes the step in the model and on the screen.
fn Model.take_step(edit self, edit window: Window, step: Step) {
  match step {
    :load(case, choice) => if @cases().find(case) is some(row) {
      @put(case, @plate(@digit(choice)))
      _ = window.press("{home}{down.repeat(row)}{@digit(choice)}")
    }
    :cycle(case) => if @cases().find(case) is some(row) {
      at = @fleet.keys().find_where(plate => @loads.get(case) == some(plate)) else -1
      @put(case, @fleet.keys().get(at + 1))
      _ = window.press("{home}{down.repeat(row)} ")
    }
    :load_rest(choice) => if @pick(edit window, "a", choice) is some(plate) {
      for thing in @things {
        if thing.case is some(case) and thing.country == @trip.from {
          _ = @loads.get_or_insert(case, plate)
        }
      }
    }
    :add_vehicle(plate, mode) => {
      _ = window.press("{mode.key}{typed(plate.title, @fleet.has(plate))}\r")
      @fleet[plate] = mode
    }
    :drop_vehicle(choice) => if @pick(edit window, "d", choice) is some(plate) {
      @fleet.retain((other, _) => other != plate)
      @loads.retain((_, other) => other != plate)
      for edit thing in @things {
        if thing.exception?.plate == some(plate) { thing.exception = none }
      }
    }
    :except(slot, choice, reason) => {
      @things[slot].exception = Exception { plate: @plate(@digit(choice)), reason }
      note = reason?.name else ""
      _ = window.press("x{@things[slot].number}\r{down.repeat(@digit(choice))}\r{note}\r")
    }
    :clear_exception(slot) => {
      @things[slot].exception = none
      _ = window.press("x{@things[slot].number}\r{down.repeat(@fleet.size + 1)}\r\r")
    }
    :repack(slot, case) => {
      name = if case is some(into) { typed(into.title, @cases().has(into)) } else { "" }
      @things[slot].case = case
      in_use = @cases()
      @loads.retain((loaded, _) => in_use.has(loaded))
      _ = window.press("r{@things[slot].number}\r{name}\r")
    }
    :correct(slot, correction) => @correct(edit window, slot, correction)
    :void(pick, reason) => @void(edit window, pick, reason)
    :reopen => window = Window.reopen()
  }

  expect folder.load("tour") == window.app.tour.value
}

fn Model.correct(edit self, edit window: Window, slot: Slot, correction: Correction) {
  var keys = "{home}{down.repeat(slot)}e"
  for retyped in [
    correction.title.map(title => copy title.name),
    correction.grams.map(grams => if grams < 0 { "-0.001" } else { kilos(grams).replace(",", "") }),
    correction.pence.map(pence => if pence < 0 { "-0.01" } else { pounds(pence).replace(",", "") }),
  ] {
    keys.add(if retyped is some(text) { "{erase}{text}\r" } else { "\r" })
  }

  screen = window.press_on(:items, keys)
  if correction.grams == -1 or correction.pence == -1 {
    expect screen.contains("can't be negative")
    _ = window.press(escape)
  } else {
    edit thing = @things[slot]
    thing.title = correction.title?.name else thing.title
    thing.grams = correction.grams else thing.grams
    thing.pence = correction.pence else thing.pence
    expect not screen.contains("Check the pages")
  }

  listed = window.press("")
  for thing in @things { expect listed.contains("{row_of(thing)} ") }
  @expect_abroad(window.press_on(:crossing, ""))
}

fn Model.paper_at(self, pick: Pick) -> Size? {
  if @papers.is_empty() { none } else { @papers.size - 1 - pick % @papers.size }
}

fn Model.numbers_of(self, positions: [Size]) -> Text {
  positions.map(at => copy @papers[at].number).join(", ")
}

fn Model.void(edit self, edit window: Window, pick: Pick, reason: Reason) {
  at = @paper_at(pick) else return
  paper = copy @papers[at]
  screen = window.press_at(paper.number, "v")
  in_the_way = @papers[at + 1..].filter(later => {
    later.void_for is none and later.items.any(number => paper.items.has(number))
  })

  if paper.void_for is not none {
    expect screen.contains("is already void")
  } else if in_the_way.last() is some(latest) {
    expect screen.contains("Void {latest.number} first")
  } else {
    expect window.press("{reason.name}\ry").contains("{paper.number} VOID ")
    expect without_layout(page("{paper.file_stem}-void.txt"))
      == "VOID DECLARATION {paper.number}\n{paper.lines}\nReason {reason.name}"
    @papers[at].void_for = reason
    @live_through_tour()
  }

  @expect_abroad(window.press_on(:crossing, ""))
}

fn Paper.can_be_reissued(self) -> Bool { @void_for is not none and not @is_replaced }

// Returns whether the form was filled.
fn Model.reissue(edit self, edit window: Window, pick: Pick) -> Bool {
  chosen = copy @papers[@paper_at(pick) else return false]
  screen = window.press_at(chosen.number, "e")
  if not chosen.can_be_reissued() {
    expect screen.contains(if chosen.is_replaced { "already been replaced" } else { "is in force" })
    _ = window.press_on(:crossing, "")
    return false
  }

  asks = @has_border or not @loads.is_empty() or @things.any(thing => thing.exception is not none)
  expect screen.contains("will be") == asks
  filled = if asks { window.press("y") } else { screen }

  @trip = Trip { ..chosen.trip, number: @trip.number }
  @has_border = true
  @loads.clear()
  @replacing.clear()
  var old_plates = Map<Int, Plate>()
  for at, paper in @papers {
    if paper.trip != chosen.trip or not paper.can_be_reissued() { continue }
    @replacing.push(at)
    @fleet[paper.plate] = paper.mode
    for number in paper.items { old_plates[number] = paper.plate }
    for _, case in paper.cases {
      if @cases().has(case) { @loads[case] = paper.plate }
    }
  }

  for case in @cases() {
    contents = @things.filter(thing => thing.case == some(case))
    for at in @replacing {
      if contents.all(thing => @papers[at].cases.has(thing.number)) {
        @loads[case] = @papers[at].plate
      }
    }
  }

  form = window.app.tour.form
  for case in Case.all {
    expect (form.loads.get(Name(case.title)) else "-") == (@loads.get(case)?.title else "-")
  }

  for slot in 0..6 {
    @things[slot].exception = none
    number = @things[slot].number
    plate = old_plates.get(number)
    if @carrier(@things[slot]) != plate {
      @things[slot].exception = Exception { plate, reason: none }
    }

    expect form.exceptions.has(number) == (@things[slot].exception is not none)
    expect (form.vehicle_of(window.app.tour.packing, number) else "-") == (plate?.title else "-")
  }

  expect lines_from(filled, "Replacing") == ["Replacing {@numbers_of(@replacing)}"]
  true
}

fn Model.empty_form(edit self) {
  @has_border = false
  @loads.clear()
  @replacing.clear()
  for edit thing in @things { thing.exception = none }
}

fn Model.clear_form(edit self, edit window: Window) {
  screen = window.press("ny")
  expect screen.contains("press b to enter the border") and not screen.contains("Replacing")
  @empty_form()
  @expect_abroad(screen)
}

// Enters the leg's border and loads the cases. Returns false if it goes nowhere.
fn Model.fill_form(edit self, edit window: Window, leg: Leg) -> Bool {
  for pick in leg.reissues {
    if pick is some(back) and @reissue(edit window, back) {
      if leg.follow_up is :clear {
        @clear_form(edit window)
        break
      }

      if leg.follow_up is :new_day { @trip.day = leg.day }
      if leg.follow_up is :new_country and leg.to != @trip.from { @trip.to = leg.to }
      if leg.follow_up is not :keep_border { @type_border(edit window) }
      return true
    }
  }

  from = @things[leg.start].country
  if from == leg.to { return false }
  @trip = Trip { number: @trip.number, from, to: leg.to, day: leg.day }
  @type_border(edit window)
  for case in Case.all { @take_step(edit window, :load(case, leg.choice)) }
  true
}

fn Model.type_border(edit self, edit window: Window) {
  @has_border = true
  from = typed(@trip.from.title, @trip.from == :uk or @has_entered(@trip.from))
  _ = window.press("b{erase}{from}\r{erase}{@trip.to.title}\r{erase}{@trip.day.text}\r")
}

fn Model.has_entered(self, country: Country) -> Bool {
  @trips_in_force().any(trip => trip.to == country)
}

fn Model.travel(edit self, edit window: Window, leg: Leg) {
  if not @fill_form(edit window, leg) { return }
  from = @trip.from
  for step in leg.steps { @take_step(edit window, step) }
  for slot in 0..6 {
    if leg.is_careful and @things[slot].country != from {
      @take_step(edit window, :except(slot, 0, none))
    }
  }

  aboard = @things.filter(thing => @carrier(thing) is not none)
  is_allowed = not aboard.is_empty() and aboard.all(thing => thing.country == from)
  asked = window.press("c")
  expect window.press("y").contains("Crossing {@trip.number} is complete.") == is_allowed
  if not is_allowed { return }

  @expect_warnings(asked)
  @trip.turn = @shared_turn(aboard) else @trip.number
  @declare()
  for edit thing in @things {
    if thing.exception?.reason is some(reason) { thing.excuses[@trip.number] = reason }
  }

  @live_through_tour()
  @empty_form()
  @expect_abroad(window.press(""))
  @trip.number += 1
  for voiding in leg.voids {
    if voiding is some((pick, reason)) { @take_step(edit window, :void(pick, reason)) }
  }

  expect window.app.border_input().from == (@trips_in_force().last()?.to else :uk).title
}

// Returns the turn of a paper that this load replaces, with the same countries and date.
fn Model.shared_turn(self, aboard: [Thing]) -> Int? {
  for at in @replacing {
    earlier = @papers[at].trip
    if aboard.any(thing => @papers[at].items.has(thing.number))
        and (earlier.from, earlier.to, earlier.day) == (@trip.from, @trip.to, @trip.day) {
      return earlier.turn
    }
  }

  none
}

// They're in order of date, then turn, then number.
fn Model.trips_in_force(self) -> List<Trip> {
  Set.of(@papers.filter(paper => paper.void_for is none).map(paper => paper.trip))
    .keys()
    .sorted_by(trip => (Int(trip.day), trip.turn, trip.number))
}

fn Model.live_through_tour(edit self) {
  in_force = @trips_in_force()
  by_trip = @papers.group_by(paper => paper.trip)
  by_turn = by_trip.keys().sorted_by(trip => (trip.turn, trip.number))
  for edit thing in @things {
    (thing.country, thing.came_by, thing.missed, thing.reason) = (:uk, none, none, none)
    for paper in @papers {
      if paper.void_for is none and paper.items.has(thing.number) {
        expect thing.country == paper.trip.from
        (thing.country, thing.came_by) = (paper.trip.to, paper.trip)
      }
    }

    came = thing.came_by else continue
    for trip in in_force {
      is_later = Int(trip.day) > Int(came.day) or (trip.day == came.day and trip.turn > came.turn)
      if is_later and trip.from == thing.country and thing.missed is none { thing.missed = trip }
    }

    for trip in by_turn {
      if trip.turn <= came.turn { continue }
      own = by_trip[trip].first_where(paper => paper.items.has(thing.number))
      thing.reason = own?.void_for else thing.excuses.get(trip.number) else thing.reason
    }
  }
}

fn Model.expect_warnings(self, screen: Str) {
  staying = @things.filter(thing => thing.country == @trip.from and @carrier(thing) is none)
  early = @things.filter(thing => {
    @carrier(thing) is not none and thing.came_by is some(trip) and Int(trip.day) > Int(@trip.day)
  })

  changed = @things.filter(thing => {
    @carrier(thing) is not none and @trip.from != :uk and not @papers.any(paper => {
      thing.came_by == some(paper.trip) and paper.rows.has(row_of(thing))
    })
  })

  for (label, things) in [
    ("Staying in {@trip.from.title}: ", staying),
    ("Leaving before the date they arrived: ", early),
    ("Corrected since entering {@trip.from.title}: ", changed),
  ] {
    expect screen.contains(if things.is_empty() { label } else { "{label}{runs(things)} " })
      == not things.is_empty()
  }

  expect screen.contains("{@trip.to.title} is new to this tour")
    == (@trip.to != :uk and not @has_entered(@trip.to))
}

// Adds a paper for each loaded vehicle, and expects just those to have been written.
fn Model.declare(edit self) {
  var expected = List<Text>()
  for plate, mode in @fleet {
    load = @things.filter(thing => @carrier(thing) == some(plate))
    if load.is_empty() { continue }
    items = load.map(thing => thing.number)
    replaced = @replacing.filter(at => @papers[at].items.any(number => items.has(number)))
    for at in replaced { @papers[at].is_replaced = true }
    numbers = @numbers_of(replaced)
    paper = Paper {
      trip: @trip,
      number: "{@trip.number}.{expected.size + 1}",
      file_stem: "00{@trip.number}-{expected.size + 1}-{mode.name}",
      plate,
      mode,
      items,
      cases: Map.of_pairs(load.filter_map(thing => (thing.number, try thing.case)))
        .filter((_, case) => @loads.get(case) == some(plate)),
      rows: load.map(row_of),
      lines: """
        Holder Tyne Sinfonia
        Date {@trip.day.text}
        From {@trip.from.title}
        To {@trip.to.title}
        Vehicle {plate.title} (by {mode.name})
        {if replaced.is_empty() { "" } else { "Replaces {numbers}\n" }}{summary(load)}
        """,
    }

    expected.push("{paper.file_stem}.txt")
    text = page("{paper.file_stem}.txt")
    expect expand(after_label(text, "Items")) == items
    expect without_layout(text) == """
      CUSTOMS DECLARATION {paper.number}
      {paper.lines}
      {@case_lines(plate, load)}
      {table_of(load)}
      Signed ______________________________
      """
    @papers.push(paper)
  }

  written = io.list_names("tour/declarations")
  expect written.filter(name => name.starts_with("00{@trip.number}-")) == expected
}

// An item is in its case only if that's in the same vehicle.
fn Model.case_lines(self, plate: Plate, load: [Thing]) -> Text {
  by_label = load.group_by(thing => {
    if thing.case is some(case) and @loads.get(case) == some(plate) {
      "Case {case.title}:"
    } else {
      "Loose"
    }
  })

  by_label.map((label, things) => "{label} {runs(things)}").join("\n")
}

fn Model.expect_abroad(self, screen: Str) {
  away = @things.filter(thing => thing.country != :uk)
  count = @trips_in_force().size
  crossings = if count == 1 { "1 crossing" } else { "{count} crossings" }
  var lines: List<Text> = ["ITEMS STILL ABROAD", "Tyne Sinfonia, after {crossings}"]
  if away.is_empty() { lines.push("None. Every item was last recorded in UK.") }
  for is_left in [true, false] {
    for number in 1..=@trip.number {
      things = away.filter(thing => {
        thing.came_by?.number == number and (thing.missed is not none) == is_left
      })

      if not things.is_empty() { lines.append(stay_lines(things)) }
    }
  }

  expect without_layout(abroad_page()) == lines.join("\n")
  left = away.filter(thing => thing.missed is not none)
  expect screen.lines()[0]
    .ends_with(if left.is_empty() { " Tyne Sinfonia" } else { " {count_of(left)} left behind" })
}

// These items all came by the same crossing.
fn stay_lines(things: [Thing]) -> List<Text> {
  first = things[0]
  mark = if first.missed is none { "IN" } else { "LEFT BEHIND IN" }
  var lines: List<Text> = ["{mark} {first.country.title}"]
  if first.came_by is some(trip) { lines.push("Entered {trip.text()}") }
  if first.missed is some(trip) { lines.push("Not on {trip.text()}") }
  lines.push(summary(things))
  for reason, noted in things.group_by(thing => thing.reason) {
    if reason is some(why) { lines.push("Note {runs(noted)}: {why.name}") }
  }

  lines + [table_of(things)]
}

fn Trip.text(self) -> Text {
  "crossing {@number}, {@from.title} to {@to.title}, {@day.text}"
}

fn summary(things: [Thing]) -> Text {
  (grams, pence) = (things.sum(thing => thing.grams), things.sum(thing => thing.pence))
  "Items {runs(things)}\nTotal {count_of(things)}, {kilos(grams)} kg, GBP {pounds(pence)}"
}

fn table_of(things: [Thing]) -> Text { "No. Description kg GBP\n{things.map(row_of).join("\n")}" }

fn row_of(thing: Thing) -> Text {
  "{thing.number} {thing.title} {kilos(thing.grams)} {pounds(thing.pence)}"
}

fn count_of(things: [Thing]) -> Text {
  if things.size == 1 { "1 item" } else { "{things.size} items" }
}

fn kilos(grams: Int) -> Text {
  "{(grams / 1000).with_commas()}.{(grams % 1000).zero_pad(3)}"
}

fn pounds(pence: Int) -> Text { "{(pence / 100).with_commas()}.{(pence % 100).zero_pad(2)}" }

// A number is printed if it starts or ends a run.
fn runs(things: [Thing]) -> Text {
  numbers = things.map(thing => thing.number)
  var text = ""
  for number in numbers {
    if not numbers.has(number - 1) {
      text.add(", {number}")
    } else if not numbers.has(number + 1) {
      text.add("-{number}")
    }
  }

  text.trim_prefix(", ")
}

// Drops the blank lines and the padding, which paperwork.tests checks.
fn without_layout(text: Str) -> Text {
  unpadded_lines(text).filter(line => not line.is_empty()).join("\n")
}

fn after_label(text: Str, label: Str) -> Str { (text.cut_text("\n{label}").1 else "").cut('\n').0 }

fn expand(printed: Str) -> List<Int> {
  var numbers = List<Int>()
  for part in printed.split(',') {
    ends = part.trim().split('-').map(end => end.to_int() else panic("{end} isn't a number"))
    for number in ends[0]..=ends[ends.size - 1] { numbers.push(number) }
  }

  numbers
}

test "random tours agree with the model, and no declaration or notice ever changes" (legs: Legs) {
  set_time_limit(120s)
  var model = Model.new(), window = Window.new(), pages = Map<Text, Text>()
  model.take_step(edit window, :add_vehicle(:ant, :truck))
  model.take_step(edit window, :add_vehicle(:bee, :air))
  _ = window.press("w")
  for leg in legs {
    model.travel(edit window, leg)
    for name in io.list_names("tour/declarations") { _ = pages.get_or_insert(name, page("{name}")) }
  }

  io.remove_tree("tour/declarations")
  window = Window.reopen()
  _ = window.press("w")
  for name, text in pages { expect page("{name}") == text }
}
