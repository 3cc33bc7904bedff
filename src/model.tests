// Types random tours into the screen, and compares the written pages with a plain model of the
// spec.
import io
import system { FakeDisk, FakeLog }
import ./window { Window, down, erase, home }

with Fs, Disk, FileInfo, FileControl = FakeDisk.new(), Log = FakeLog.new()

type Country = uk | france | spain
type Case = strings | brass | spare
type Slot = Int where 0 <= it <= 5
type Carrier = Int where 0 <= it <= 2  // 0 is no vehicle, 1 the truck and 2 the flight.

type Step =
  | load(Case, Carrier)
  | except(Slot, Carrier)
  | clear_exception(Slot)
  | repack(Slot, Case?)
  | reopen

// A leg starts wherever one of the items is. A careful manager holds back what isn't there.
data Leg { start: Slot, to: Country, carrier: Carrier, steps: [Step; 4], is_careful: Bool }
type Legs = List<Leg> where it.size <= 6

data Thing {
  number: Int,
  grams: Int,
  pence: Int,
  case: Case?,
  country: Country = :uk,
  exception: Carrier? = none,
}

data Model { things: List<Thing>, loads: Map<Case, Carrier> = Map(), crossings: Int = 0 }

fn Model.new() -> Model {
  Model {
    things: [
      Thing { number: 1, grams: 450, pence: 185_000_00, case: :strings },
      Thing { number: 2, grams: 610, pence: 32_000_00, case: :strings },
      Thing { number: 3, grams: 2900, pence: 96_000_00, case: :strings },
      Thing { number: 4, grams: 2600, pence: 9800_00, case: :brass },
      Thing { number: 5, grams: 1100, pence: 3400_00, case: :brass },
      Thing { number: 7, grams: 31_250, pence: 2100_50, case: none },
    ],
  }
}

fn Model.cases(self) -> List<Case> { Set.of(@things.filter_map(thing => thing.case)).keys() }

fn Model.carrier(self, thing: Thing) -> Carrier {
  if thing.exception is some(carrier) { return carrier }
  @loads.get(thing.case else return 0) else 0
}

// Takes the step in the model and on the screen.
fn Model.take_step(edit self, edit window: Window, step: Step) {
  match step {
    :load(case, carrier) => if @cases().find(case) is some(row) {
      @loads[case] = carrier
      _ = window.press("{home}{down.repeat(row)}{carrier}")
    }
    :except(slot, carrier) => {
      @things[slot].exception = carrier
      _ = window.press("x{@things[slot].number}\r{down.repeat(carrier)}\r\r")
    }
    :clear_exception(slot) => {
      @things[slot].exception = none
      _ = window.press("x{@things[slot].number}\r{down.repeat(3)}\r\r")
    }
    :repack(slot, case) => {
      @things[slot].case = case
      in_use = @cases()
      @loads.retain((loaded, _) => in_use.has(loaded))
      _ = window.press("r{@things[slot].number}\r{case?.name else ""}\r")
    }
    :reopen => window = Window.reopen()
  }
}

fn Model.travel(edit self, edit window: Window, leg: Leg) {
  from = @things[leg.start].country
  if from == leg.to { return }
  _ = window.press("b{erase}{from.name}\r{erase}{leg.to.name}\r{erase}2027-03-01\r")
  for case in Case.all { @take_step(edit window, :load(case, leg.carrier)) }
  for step in leg.steps { @take_step(edit window, step) }
  for slot in 0..6 {
    if leg.is_careful and @things[slot].country != from {
      @take_step(edit window, :except(slot, 0))
    }
  }

  aboard = @things.filter(thing => @carrier(thing) != 0)
  is_allowed = not aboard.is_empty() and aboard.all(thing => thing.country == from)
  expect window.press("cy").contains("Crossing {@crossings + 1} is complete.") == is_allowed
  if not is_allowed { return }

  @crossings += 1
  @expect_declarations(aboard)
  for slot in 0..6 {
    if @carrier(@things[slot]) != 0 { @things[slot].country = leg.to }
    @things[slot].exception = none
  }

  @loads.clear()
  @expect_abroad()
}

fn Model.expect_declarations(self, aboard: [Thing]) {
  written = io.list_names("tour/declarations").filter(name => name.starts_with("00{@crossings}-"))
  expect written.size == Set.of(aboard.map(thing => @carrier(thing))).size
  for name in written {
    carrier = if name.ends_with("truck.txt") { 1 } else { 2 }
    load = aboard.filter(thing => @carrier(thing) == carrier)
    page = io.read_text("tour/declarations/{name}")
    expect expand(after_label(page, "Items")) == load.map(thing => thing.number)
    total = after_label(page, "Total").replace(",", "").replace(".", "").words().list()
    expect total[2].to_int() == load.sum(thing => thing.grams)
    expect total[5].to_int() == load.sum(thing => thing.pence)
  }
}

fn Model.expect_abroad(self) {
  var listed = List<(Int, Text)>(), country = ""
  for line in io.read_text("tour/still-abroad.txt").lines() {
    if line.trim_prefix("LEFT BEHIND ").strip_prefix("IN ") is some(name) { country = name }
    if line.strip_prefix("Items") is some(numbers) {
      for number in expand(numbers) { listed.push((number, country)) }
    }
  }

  away = @things.filter(thing => thing.country != :uk)
  expect listed.sorted() == away.map(thing => (thing.number, "{thing.country.name}"))
}

fn after_label(page: Str, label: Str) -> Str { (page.cut_text("\n{label}").1 else "").cut('\n').0 }

fn expand(printed: Str) -> List<Int> {
  var numbers = List<Int>()
  for part in printed.split(',') {
    ends = part.trim().split('-').map(end => end.to_int() else panic("{end} isn't a number"))
    for number in ends[0]..=ends[ends.size - 1] { numbers.push(number) }
  }

  numbers
}

test "random tours agree with the model, and no declaration ever changes" (legs: Legs) {
  set_time_limit(120s)
  var model = Model.new(), window = Window.new(), pages = Map<Text, Text>()
  _ = window.press("tLorry\rfPlane\rw")
  for leg in legs {
    model.travel(edit window, leg)
    for name in io.list_names("tour/declarations") {
      _ = pages.get_or_insert(name, io.read_text("tour/declarations/{name}"))
    }
  }

  io.remove_tree("tour/declarations")
  window = Window.reopen()
  _ = window.press("w")
  for name, text in pages { expect io.read_text("tour/declarations/{name}") == text }
}
