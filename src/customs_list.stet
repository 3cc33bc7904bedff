// The numbered list of everything that the orchestra takes on tour.
import csv
import unicode
import ./names { Name }

pub type Number = Int where it >= 1
pub type Kilograms = Decimal(3)
pub type Money = Decimal(2)

pub data Item { description: Name, weight: Kilograms, value: Money }
  where weight >= 0 and value >= 0

pub type Items = Map<Number, Item>

// The list as it was at the start of the tour, when every item is in the home country.
pub data CustomsList { holder: Name, home: Name, currency: Name, items: Items }

// Says which case each item is in. An item that's missing is loose.
pub type Packing = Map<Number, Name>

// The details that stand in place of the list's own. The list is kept too, since the declarations
// from before a correction are printed from it.
pub type Corrections = Map<Number, Item>

pub fn details(items: Items, corrections: Corrections, number: Number) -> read Item {
  claim details_of(items, corrections, number) == some(result)

  if corrections.has(number) { corrections[number] } else { items[number] }
}

// **A correction beats the list.**
pub spec fn details_of(items: Items, corrections: Corrections, number: Number) -> Item? {
  corrections.get(number) else items.get(number)
}

pub spec fn grams(item: Item?) -> Int {
  if item is some(listed) { listed.weight.units } else { 0 }
}

pub spec fn pence(item: Item?) -> Int {
  if item is some(listed) { listed.value.units } else { 0 }
}

pub data Totals { count: Size = 0, weight: Kilograms = 0, value: Money = 0 }

pub fn totals(items: Items, corrections: Corrections, numbers: [Number]) -> Totals {
  // The sums are exact, to the gram and the penny.
  claim result.count == numbers.size
  claim result.weight.units == numbers.sum(number => grams(details_of(items, corrections, number)))
  claim result.value.units == numbers.sum(number => pence(details_of(items, corrections, number)))

  Totals {
    count: numbers.size,
    weight: numbers.sum(number => details(items, corrections, number).weight),
    value: numbers.sum(number => details(items, corrections, number).value),
  }
}

// Nothing is negative, so if the whole list can be added up then so can any part of it.
pub fn can_be_totaled(items: Items, corrections: Corrections, numbers: [Number]) -> Bool {
  claim result == totals_fit(items, corrections, numbers)

  var weight: Kilograms = 0, value: Money = 0
  for at, number in numbers {
    invariant weight.units == numbers[..at].sum(done => grams(details_of(items, corrections, done)))
    invariant value.units == numbers[..at].sum(done => pence(details_of(items, corrections, done)))

    item = details(items, corrections, number)
    weight = weight.checked_add(item.weight) else return false
    value = value.checked_add(item.value) else return false
  }

  true
}

spec fn totals_fit(items: Items, corrections: Corrections, numbers: [Number]) -> Bool {
  numbers.sum(number => grams(details_of(items, corrections, number))) <= Int.max_value()
    and numbers.sum(number => pence(details_of(items, corrections, number))) <= Int.max_value()
}

pub fn weight_text(weight: Kilograms) -> Text { weight.text().with_commas() }

pub fn value_text(value: Money) -> Text { value.text().with_commas() }

data Row { number: Number, description: Text, weight: Kilograms, value: Money, case: Text? }
Row is csv.Csv

const row_options = csv.RecordOptions { allow_missing: ["case"], trim_cells: true }

pub data BadList { reason: Text }

// Reads the list from CSV, with the cases that its items start in and the columns that it ignored.
pub fn read_csv(text: Str) -> (Items, Packing, List<Text>) {
  (rows, unused_columns) = read_rows(text)
  var items = Items(), packing = Packing(), cases = List<Name>()
  for row in rows.sorted_by(row => row.number) {
    if items.has(row.number) { fail BadList { reason: "item {row.number} is listed twice" } }
    items[row.number] = row.item()
    if row.case is some(typed) {
      name = names.read(typed) else fail row.problem("a case whose name can't be printed")
      case = names.as_known(name, cases)
      cases.push_unique(case)
      packing[row.number] = case
    }
  }

  if items.is_empty() { fail BadList { reason: "it has no items" } }
  if not can_be_totaled(items, Corrections(), items.keys()) {
    fail BadList { reason: "its totals are too large" }
  }

  (items, packing, unused_columns)
}

// CSV lets a quoted cell go on over several lines, so a quote that's left open would swallow the
// rows up to the next quote. Reading each line alone finds where it began, whatever comes later.
fn has_line_break_in_cell(line: Str) -> Bool {
  rows = csv.rows(line, ',') catch e { return e.kind is :unclosed_quote }
  rows.any(row => row.any(cell => cell.has('\r')))
}

// Returns the rows, and what to call each column that isn't used.
fn read_rows(text: Str) -> (List<Row>, List<Text>) {
  if text.lines().find_where(has_line_break_in_cell) is some(at) {
    fail BadList {
      reason: "a quote may be unclosed on line {at + 1} "
        + "(a row has to be one line, with no line break in a cell)",
    }
  }

  {
    var reader = csv.named_reader(text, ','), rows = List<Row>()
    headings = copy reader.names
    var filled_columns = Set<Size>()
    reader.rename_columns(field_name)
    while reader.next() {
      // A spreadsheet often exports rows of empty cells.
      if not reader.row.all(cell => cell.is_blank()) { rows.push(reader.decode<Row>(row_options)) }
      for at, cell in reader.row {
        if not cell.is_blank() { filled_columns.add(at) }
      }
    }

    (rows, name_unused(headings, filled_columns))
  } catch e {
    fail BadList { reason: "{e}" }
  }
}

fn field_name(heading: Str) -> Text { heading.trim().lower_ascii() }

fn name_unused(headings: [Text], filled_columns: Set<Size>) -> List<Text> {
  var unused = List<Text>()
  for at, heading in headings {
    if heading.is_blank() {
      if filled_columns.has(at) { unused.push("column {at + 1}") }
    } else if not csv.column_names<Row>().has(field_name(heading)) {
      unused.push(unicode.trim(heading))
    }
  }

  unused
}

fn Row.item(self) -> Item {
  description = names.read(@description) else fail @problem("no description that can be printed")
  if @weight < 0 or @value < 0 { fail @problem("a negative weight or value") }
  Item { description, weight: @weight, value: @value }
}

fn Row.problem(self, what: Str) -> BadList { BadList { reason: "item {@number} has {what}" } }

data AmountCell<T> { amount: T }
AmountCell<T: csv.Csv> is csv.Csv

// Reads a typed weight or value as a cell of the list. `Decimal.read` would take more, such as 1e3.
pub fn read_amount<T: Decimal + csv.Csv>(typed: Str) -> T? {
  var sheet = "amount\n"
  csv.add_exact_row(edit sheet, [typed], ',')
  cells = csv.decode<AmountCell<T>>(sheet, ',', row_options) catch _ { return none }
  cells.first()?.amount
}
