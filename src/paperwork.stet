// The pages that are printed: a declaration for each vehicle, a notice for each that's void, and
// the list of items still abroad.
import unicode
import ./abroad { Stay }
import ./crossings { Border, Declaration, DeclarationId, Mode, Vehicle }
import ./customs_list { Corrections, CustomsList, Number, details, totals, value_text, weight_text }
import ./fields { field, lists, ranges_field, says }
import ./ledger { Ledger, continues }
import ./names { Name }
import ./ranges
import ./words

const signature = "Signed   ______________________________\n"
const item_alignments: List<unicode.Align> = [:right, :left, :right, :right]

pub data Page { file_name: Text, text: Text }

pub fn route(border: Border) -> Text { "{border.from} to {border.to}, {border.date}" }

pub fn vehicle_text(vehicle: Vehicle) -> Text { "{vehicle.name} (by {vehicle.mode.name})" }

pub fn ids_text(ids: [DeclarationId]) -> Text { ids.map(id => id.number()).join(", ") }

pub fn totals_text(list: CustomsList, corrections: Corrections, numbers: [Number]) -> Text {
  spec exact = totals(list.items, corrections, numbers)
  claim result.starts_with(numbers.size.with_noun("item", "items"))
  claim result.ends_with(
    ", {weight_text(exact.weight)} kg, {list.currency} {value_text(exact.value)}"
  )

  sum = totals(list.items, corrections, numbers)
  count = sum.count.with_noun("item", "items")
  "{count}, {weight_text(sum.weight)} kg, {list.currency} {value_text(sum.value)}"
}

// Returns the page for one vehicle of a completed crossing. It's made from the ledger alone, so it
// comes out the same at any later time.
pub fn declaration_page(ledger: Ledger, id: DeclarationId) -> Page {
  require ledger.has(id)

  // **The page lists its own items.** The claims on these parts say what's in each.
  spec declared = ledger.crossings[id.crossing_at].declarations[id.vehicle_at]
  claim result.text.ends_with(
    "\n{items_line(declared.numbers())}"
      + total_line(ledger.list, declared.corrections, declared.numbers())
      + "\n{case_lines(declared).join("")}"
      + "\n{item_table(ledger.list, declared.corrections, declared.numbers())}\n{signature}"
  )

  page_of(ledger.list, ledger.border(id), ledger.declaration(id), id)
}

// Returns the notice that goes beside a declaration, if it's void.
pub fn notice_page(ledger: Ledger, id: DeclarationId) -> Page? {
  require ledger.has(id)

  // Exactly the void declarations have one, and it ends with their items, total and reason.
  spec declared = ledger.crossings[id.crossing_at].declarations[id.vehicle_at]
  claim (result is none) == (declared.void_reason is none)
  claim if result is some(notice) and declared.void_reason is some(why) {
    notice.text.ends_with(
      "\n{items_line(declared.numbers())}"
        + total_line(ledger.list, declared.corrections, declared.numbers())
        + "\n{field("Reason", why)}"
    )
  }

  declaration = ledger.declaration(id)
  reason = try declaration.void_reason
  Page {
    file_name: "{file_stem(id, declaration.vehicle.mode)}-void.txt",
    text: "VOID DECLARATION {id.number()}\n\n"
      + holder_to_total(ledger.list, ledger.border(id), declaration)
      + "\n{field("Reason", reason)}",
  }
}

// **Completed is final.** However the tour goes on, a declaration's page comes out the same, and so
// does its notice once it has one.
pub proof fn page_is_final(later: Ledger, earlier: Ledger, id: DeclarationId) {
  require continues(later, earlier), earlier.has(id)

  claim if declaration_page(earlier, id) returns first
      and declaration_page(later, id) returns again {
    again == first
  }

  claim if notice_page(earlier, id) returns first and notice_page(later, id) returns again {
    first is none or again == first
  }
}

// This is given just the one declaration, so no later one can affect the page.
fn page_of(list: CustomsList, border: Border, declaration: Declaration, id: DeclarationId) -> Page {
  sections = [
    "CUSTOMS DECLARATION {id.number()}\n",
    holder_to_total(list, border, declaration),
    case_lines(declaration).join(""),
    item_table(list, declaration.corrections, declaration.numbers()),
    signature,
  ]

  Page { file_name: "{file_stem(id, declaration.vehicle.mode)}.txt", text: sections.join("\n") }
}

// These are the lines that a notice repeats.
fn holder_to_total(list: CustomsList, border: Border, declaration: Declaration) -> Text {
  heading = [
    field("Holder", list.holder),
    field("Date", "{border.date}"),
    field("From", border.from),
    field("To", border.to),
    field("Vehicle", vehicle_text(declaration.vehicle)),
    if declaration.replaces.is_empty() {
      ""
    } else {
      field("Replaces", ids_text(declaration.replaces))
    },
  ]

  numbers = declaration.numbers()
  heading.join("") + "\n" + items_line(numbers) + total_line(list, declaration.corrections, numbers)
}

fn file_stem(id: DeclarationId, mode: Mode) -> Text {
  "{(id.crossing_at + 1).zero_pad(3)}-{id.vehicle_at + 1}-{mode.name}"
}

// Returns whether a file is named as a declaration or a notice is, in this tour or any other.
pub fn is_page_name(name: Str) -> Bool {
  stem = name.strip_suffix(".txt") else return false
  [crossing, vehicle, mode] = stem.trim_suffix("-void").split('-').list() else return false
  crossing.size >= 3
    and crossing.parse_digits(10) is not none
    and vehicle.parse_digits(10) is not none
    and Mode.from_name(mode) is not none
}

fn case_lines(declaration: Declaration) -> List<Text> {
  // Every declared item is on the line for its case, or the one for loose items, and there are no
  // other lines.
  claim every number in declaration.numbers() {
    any line in result {
      lists_case(line.bytes, declaration, declaration.packing.get(number))
    }
  }

  claim every line in result {
    any number in declaration.numbers() {
      lists_case(line.bytes, declaration, declaration.packing.get(number))
    }
  }

  by_case =
    declaration.numbers().group_by(number => declaration.packing.get(number).map(name => copy name))
  by_case.map((case, contents) => case_line(case, contents))
}

// The line has exactly the declared items that are in this case, or that are loose.
spec fn lists_case(line: [u8], declaration: Declaration, case: Name?) -> Bool {
  lists(
    line,
    case_heading(case),
    declaration.numbers().filter(number => declaration.packing.get(number) == case),
  )
}

spec fn case_heading(case: Name?) -> [u8] {
  if case is some(name) { "Case " + name.bytes + ":" } else { "Loose" }
}

fn case_line(case: Name?, contents: [Number]) -> Text {
  claim lists(result.bytes, case_heading(case), contents)

  name = case else return ranges_field("Loose", contents)
  proof words.join_at_space(name.bytes + ":", ranges.print(contents).bytes)
  proof words.join_at_space("Case", name.bytes + ":")
  field("Case", "{name}: {ranges.print(contents)}")
}

pub fn abroad_text(ledger: Ledger, corrections: Corrections) -> Text {
  // **Nothing is lost.** The page has a section for each stay, and only says "None" if there's
  // none.
  claim result.ends_with(
    "\n"
      + if abroad.stays(ledger).is_empty() {
        "None. Every item was last recorded in {ledger.list.home}.\n"
      } else {
        abroad.stays(ledger).map(stay => stay_section(ledger, corrections, stay)).join("\n")
      }
  )

  count =
    ledger.crossings.count(crossing => crossing.is_in_force()).with_noun("crossing", "crossings")
  title = "ITEMS STILL ABROAD\n{ledger.list.holder}, after {count}\n"
  stays = abroad.stays(ledger)
  if stays.is_empty() {
    return "{title}\nNone. Every item was last recorded in {ledger.list.home}.\n"
  }

  title + "\n" + stays.map(stay => stay_section(ledger, corrections, stay)).join("\n")
}

fn stay_section(ledger: Ledger, corrections: Corrections, stay: Stay) -> Text {
  // A stay's items are listed and totaled under its country, which is marked if they were left
  // there.
  spec country = ledger.crossings[stay.arrival].border.to
  claim result.starts_with(
    if stay.left_behind_by is none { "IN {country}\n" } else { "LEFT BEHIND IN {country}\n" }
  )
  claim result.contains(
    items_line(stay.numbers) + total_line(ledger.list, corrections, stay.numbers)
  )
  claim result.ends_with(item_table(ledger.list, corrections, stay.numbers))

  summary = items_line(stay.numbers) + total_line(ledger.list, corrections, stay.numbers)
  stay_heading(ledger, stay)
    + summary
    + notes_section(ledger, stay)
    + "\n"
    + item_table(ledger.list, corrections, stay.numbers)
}

fn stay_heading(ledger: Ledger, stay: Stay) -> Text {
  border = ledger.crossings[stay.arrival].border
  entered = field("Entered", "crossing {stay.arrival + 1}, {route(border)}")
  exit = stay.left_behind_by else return "IN {border.to}\n{entered}"
  missed = field("Not on", "crossing {exit + 1}, {route(ledger.crossings[exit].border)}")
  "LEFT BEHIND IN {border.to}\n{entered}{missed}"
}

fn notes_section(ledger: Ledger, stay: Stay) -> Text {
  var text = ""
  for note, numbers in stay.numbers.group_by(number => stay.note(ledger, number)) {
    if note is some(reason) { text.add(field("Note", "{ranges.print(numbers)}: {reason}")) }
  }

  text
}

fn items_line(numbers: [Number]) -> Text {
  // **Exact ranges,** as they're printed.
  claim lists(result.bytes, "Items", numbers)

  ranges_field("Items", numbers)
}

fn total_line(list: CustomsList, corrections: Corrections, numbers: [Number]) -> Text {
  claim says(result.bytes, "Total", totals_text(list, corrections, numbers).bytes)

  field("Total", totals_text(list, corrections, numbers))
}

fn item_table(list: CustomsList, corrections: Corrections, numbers: [Number]) -> Text {
  claim result == unicode.format_table(item_rows(list, corrections, numbers), item_alignments)

  unicode.format_table(item_rows(list, corrections, numbers), item_alignments)
}

fn item_rows(list: CustomsList, corrections: Corrections, numbers: [Number]) -> List<List<Text>> {
  // Below the titles there's one row for each item, with its own details, as corrected.
  claim result.size == numbers.size + 1
  claim every at, number in numbers {
    spec row = result[at + 1]
    row.size == 4
      and parsed_int(row[0].bytes) == some(number)
      and customs_list.details_of(list.items, corrections, number) is some(item)
      and row[1] == item.description
      and row[2] == weight_text(item.weight)
      and row[3] == value_text(item.value)
  }

  var rows = List<List<Text>>()
  rows.push(["No.", "Description", "kg", list.currency])
  for number in numbers {
    item = details(list.items, corrections, number)
    rows.push(["{number}", item.description, weight_text(item.weight), value_text(item.value)])
  }

  rows
}
