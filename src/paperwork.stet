// The pages that are printed: a declaration for each vehicle, and the list of items still abroad.
import unicode
import ./abroad { Stay }
import ./customs_list { CustomsList, Number, totals, value_text, weight_text }
import ./fields { field, ranges_field }
import ./ledger { Border, Declaration, Ledger, Vehicle }
import ./ranges

pub data Page { file_name: Text, text: Text }

pub fn route(border: Border) -> Text { "{border.from} to {border.to}, {border.date}" }

pub fn vehicle_text(vehicle: Vehicle) -> Text { "{vehicle.name} (by {vehicle.mode.name})" }

pub fn totals_text(list: CustomsList, numbers: [Number]) -> Text {
  sum = totals(list.items, numbers)
  count = sum.count.with_noun("item", "items")
  "{count}, {weight_text(sum.weight)} kg, {list.currency} {value_text(sum.value)}"
}

// Returns the page for one vehicle of a completed crossing. It's made from the ledger alone, so it
// comes out the same at any later time.
pub fn declaration_page(ledger: Ledger, crossing_at: Size, vehicle_at: Size) -> Page {
  crossing = ledger.crossings[crossing_at]
  declaration = crossing.declarations[vehicle_at]
  numbers = declaration.items.keys().sorted()
  heading = [
    "CUSTOMS DECLARATION {crossing_at + 1}.{vehicle_at + 1}\n\n",
    field("Holder", ledger.list.holder),
    field("Date", "{crossing.border.date}"),
    field("From", crossing.border.from),
    field("To", crossing.border.to),
    field("Vehicle", vehicle_text(declaration.vehicle)),
  ]

  sections = [
    heading.join(""),
    summary(ledger.list, numbers),
    cases_section(declaration, numbers),
    item_table(ledger.list, numbers),
    "Signed   ______________________________\n",
  ]

  Page {
    file_name: "{(crossing_at + 1).zero_pad(3)}-{vehicle_at + 1}-{declaration.vehicle.mode.name}.txt",
    text: sections.join("\n"),
  }
}

fn cases_section(declaration: Declaration, numbers: [Number]) -> Text {
  var text = ""
  for case, contents in numbers.group_by(
    number => declaration.packing.get(number).map(name => copy name)
  ) {
    text.add(
      if case is some(name) {
        field("Case", "{name}: {ranges.print(contents)}")
      } else {
        ranges_field("Loose", contents)
      }
    )
  }

  text
}

pub fn abroad_text(ledger: Ledger) -> Text {
  count = ledger.crossings.size.with_noun("crossing", "crossings")
  var sections: List<Text> = ["ITEMS STILL ABROAD\n{ledger.list.holder}, after {count}\n"]
  stays = abroad.stays(ledger)
  if stays.is_empty() {
    sections.push("None. Every item was last recorded in {ledger.list.home}.\n")
  }

  for stay in stays {
    sections.push(
      stay_heading(ledger, stay) + summary(ledger.list, stay.numbers) + notes_section(ledger, stay)
    )
    sections.push(item_table(ledger.list, stay.numbers))
  }

  sections.join("\n")
}

fn stay_heading(ledger: Ledger, stay: Stay) -> Text {
  border = ledger.crossings[stay.entry].border
  entered = field("Entered", "crossing {stay.entry + 1}, {route(border)}")
  exit = stay.left_behind_by else return "IN {border.to}\n{entered}"
  missed = field("Not on", "crossing {exit + 1}, {route(ledger.crossings[exit].border)}")
  "LEFT BEHIND IN {border.to}\n{entered}{missed}"
}

fn notes_section(ledger: Ledger, stay: Stay) -> Text {
  var text = ""
  for note, numbers in stay.numbers.group_by(number => stay.note(ledger, number)) {
    if note is some(reason) { text.add(field("Note", "{ranges.print(numbers)}: {reason}")) }
  }

  text
}

fn summary(list: CustomsList, numbers: [Number]) -> Text {
  ranges_field("Items", numbers) + field("Total", totals_text(list, numbers))
}

fn item_table(list: CustomsList, numbers: [Number]) -> Text {
  var rows = List<List<Text>>()
  rows.push(["No.", "Description", "kg", list.currency])
  for number in numbers {
    item = list.items[number]
    rows.push(["{number}", item.description, weight_text(item.weight), value_text(item.value)])
  }

  unicode.format_table(rows, [:right, :left, :right, :right])
}
