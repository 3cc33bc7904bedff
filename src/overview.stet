// What the screen says about a tour. It's worked out once for each change, and not at every key.
import ./customs_list { Kilograms, Number, totals }
import ./ledger { Vehicle }
import ./names { Name }
import ./paperwork
import ./ranges
import ./tour { Tour }

pub data ItemRow { number: Number, country: Name }

// A case has several countries if some of its items were left behind or sent ahead.
pub data CaseRow { name: Name, numbers: Text, weight: Kilograms, countries: List<Name> }

pub type Tone = plain | detail | warning | error
pub data Line { tone: Tone, text: Text }

pub data Overview { items: List<ItemRow>, cases: List<CaseRow>, loads: List<Line> }

pub fn Overview.new(tour: Tour) -> Overview {
  items = tour.ledger.list.items.map((number, _) => ItemRow {
    number,
    country: tour.ledger.country_of(number),
  })

  Overview { cases: case_rows(tour, items), loads: load_lines(tour), items }
}

fn case_rows(tour: Tour, items: [ItemRow]) -> List<CaseRow> {
  packed = items.filter(item => tour.packing.has(item.number))
  packed.group_by(item => copy tour.packing[item.number]).map((name, contents) => {
    numbers = contents.map(item => item.number)
    CaseRow {
      name,
      numbers: ranges.print(numbers),
      weight: totals(tour.ledger.list.items, numbers).weight,
      countries: Set.of(contents.map(item => copy item.country)).keys(),
    }
  })
}

// Says what each vehicle would declare, after the digit that loads it.
fn load_lines(tour: Tour) -> List<Line> {
  var lines = List<Line>()
  for at, entry in tour.form.vehicles.entry_list() {
    vehicle = Vehicle { name: entry.key, mode: entry.value }
    numbers = tour.form.declaration(tour.ledger.list.items, tour.packing, vehicle).items.keys()
    load = if numbers.is_empty() {
      "empty"
    } else {
      paperwork.totals_text(tour.ledger.list, numbers)
    }

    lines.push(Line { tone: :plain, text: "[{at + 1}] {paperwork.vehicle_text(vehicle)}: {load}" })
    if not numbers.is_empty() {
      lines.push(Line { tone: :detail, text: "    {ranges.print(numbers)}" })
    }
  }

  lines
}
