// What the screen says about a tour. It's worked out once for each change, and not at every key.
import ./abroad
import ./crossings { DeclarationId, Vehicle }
import ./customs_list { Kilograms, Number, totals }
import ./form { Exception }
import ./ledger { Ledger }
import ./names { Name }
import ./paperwork
import ./ranges
import ./tour { Tour }

pub data ItemRow { number: Number, country: Name }

// A case has several countries if some of its items were left behind or sent ahead.
pub data CaseRow { name: Name, numbers: Text, weight: Kilograms, countries: List<Name> }

pub data DeclarationRow { id: DeclarationId, title: Text }

pub type Tone = plain | detail | warning | error
pub data Line { tone: Tone, text: Text }

pub data Overview {
  items: List<ItemRow>,
  cases: List<CaseRow>,
  loads: List<Line>,
  exceptions: List<Line>,
  // What stops the crossing from being completed.
  errors: List<Line>,
  // What may be a mistake, but is allowed.
  warnings: List<Line>,
  declarations: List<DeclarationRow>,
  abroad: List<Text>,
  left_behind_count: Int,
}

pub fn Overview.new(tour: Tour) -> Overview {
  items = tour.ledger.list.items.map((number, _) => ItemRow {
    number,
    country: tour.ledger.country_of(number),
  })

  Overview {
    cases: case_rows(tour, items),
    loads: load_lines(tour),
    exceptions: exception_lines(tour),
    errors: error_lines(tour, items),
    warnings: warning_lines(tour, items),
    declarations: declaration_rows(tour.ledger),
    abroad: paperwork.abroad_text(tour.ledger, tour.corrections).lines().map(line => copy line),
    left_behind_count: abroad.stays(tour.ledger)
      .filter(stay => stay.left_behind_by is not none)
      .sum(stay => stay.numbers.size),
    items,
  }
}

fn case_rows(tour: Tour, items: [ItemRow]) -> List<CaseRow> {
  packed = items.filter(item => tour.packing.has(item.number))
  packed.group_by(item => copy tour.packing[item.number]).map((name, contents) => {
    numbers = contents.map(item => item.number)
    CaseRow {
      name,
      numbers: ranges.print(numbers),
      weight: totals(tour.ledger.list.items, tour.corrections, numbers).weight,
      countries: Set.of(contents.map(item => copy item.country)).keys(),
    }
  })
}

// The newest crossing comes first.
fn declaration_rows(ledger: Ledger) -> List<DeclarationRow> {
  var rows = List<DeclarationRow>()
  for crossing_at, crossing in reverse ledger.crossings {
    for vehicle_at, declaration in crossing.declarations {
      trip = "{paperwork.route(crossing.border)}, {paperwork.vehicle_text(declaration.vehicle)}"
      id = DeclarationId { crossing_at, vehicle_at }

      // The mark comes first, where a long row can't push it off the screen.
      mark = if declaration.is_in_force() { "" } else { "VOID  " }
      rows.push(DeclarationRow { id, title: "{id.number()}  {mark}{trip}" })
    }
  }

  rows
}

// Says what each vehicle would declare, after the digit that loads it.
fn load_lines(tour: Tour) -> List<Line> {
  var lines = List<Line>()
  for at, name in tour.form.vehicles.keys() {
    vehicle = Vehicle { name, mode: tour.form.vehicles[name] }
    numbers = tour.form.declaration(tour.ledger.list.items, tour.packing, vehicle).items.keys()
    load = if numbers.is_empty() {
      "empty"
    } else {
      paperwork.totals_text(tour.ledger.list, tour.corrections, numbers)
    }

    lines.push(Line { tone: :plain, text: "[{at + 1}] {paperwork.vehicle_text(vehicle)}: {load}" })
    if not numbers.is_empty() {
      lines.push(Line { tone: :detail, text: "    {ranges.print(numbers)}" })
    }
  }

  lines
}

fn exception_lines(tour: Tour) -> List<Line> {
  alike = tour.form.exceptions.keys().sorted().group_by(number => copy tour.form.exceptions[number])
  alike.map((exception, numbers) => Line {
    tone: :plain,
    text: "Exception: {ranges.print(numbers)} {describe(exception)}",
  })
}

fn describe(exception: Exception) -> Text {
  place = if exception.vehicle is some(vehicle) { "in {vehicle}" } else { "not traveling" }
  if exception.note is some(note) { "{place} ({note})" } else { place }
}

// The ledger would refuse the first of these items. The screen names them all.
fn error_lines(tour: Tour, items: [ItemRow]) -> List<Line> {
  border = tour.form.border else return []
  misplaced = items.filter(item => is_loaded(tour, item) and item.country != border.from)
  misplaced.group_by(item => copy item.country).map((country, group) => Line {
    tone: :error,
    text: "Can't leave {border.from}, as last recorded in {country}: {print_numbers(group)}",
  })
}

fn warning_lines(tour: Tour, items: [ItemRow]) -> List<Line> {
  border = tour.form.border else return []
  staying = items.filter(item => not is_loaded(tour, item) and item.country == border.from)
  early = items.filter(item => {
    is_loaded(tour, item)
      and tour.ledger.last_arrival(item.number) is some(arrival)
      and tour.ledger.crossings[arrival].border.date > border.date
  })

  corrected = items.filter(item => {
    is_loaded(tour, item)
      and item.country == border.from
      and tour.is_corrected_since_arrival(item.number)
  })

  var warnings = List<Text>()
  if not staying.is_empty() {
    warnings.push("Staying in {border.from}: {print_numbers(staying)}")
  }

  if not early.is_empty() {
    warnings.push("Leaving before the date they arrived: {print_numbers(early)}")
  }

  if border.from != tour.ledger.list.home and not corrected.is_empty() {
    warnings.push("Corrected since entering {border.from}: {print_numbers(corrected)}")
  }

  if not tour.ledger.countries().has(border.to) {
    warnings.push("{border.to} is new to this tour, so check its spelling.")
  }

  warnings.map(text => Line { tone: :warning, text })
}

fn is_loaded(tour: Tour, item: ItemRow) -> Bool {
  tour.form.vehicle_of(tour.packing, item.number) is not none
}

fn print_numbers(items: [ItemRow]) -> Text { ranges.print(items.map(item => item.number)) }
