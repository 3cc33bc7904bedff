const header = "number,description,weight,value,case\n"

fn refusal(rows: Str) -> Text {
  _ = read_csv("{header}{rows}") catch e { return e.reason }
  "accepted"
}

test "a list is read in the order of its numbers, with its cases" {
  rows = "7,Harp,37,34000,\n2,\"Viola, 1912\",0.61,10.5,Strings\n,,,,\n3,Bow,0.06,900, STRINGS\n"
  (items, packing, _) = read_csv("{header}{rows}")
  expect items.keys() == [2, 3, 7]
  expect items[2] == Item { description: "Viola, 1912", weight: 0.61, value: 10.5 }
  expect packing == Map.of_pairs([(2, "Strings"), (3, "Strings")])
}

test "headings may have capitals, and the cases may be left out" {
  (items, packing, _) = read_csv("\u{feff}Number, Value,Weight,Description\r\n1,5,2,Stool\r\n")
  expect items[1] == Item { description: "Stool", weight: 2, value: 5 } and packing.is_empty()
}

test "a list with a mistake is refused" {
  expect refusal("") == "it has no items"
  expect refusal("1,Harp,1,1,\n1,Horn,1,1,\n") == "item 1 is listed twice"
  expect refusal("1,Harp,-1,1,\n") == "item 1 has a negative weight or value"
  expect refusal("1,Harp,1,-1,\n") == "item 1 has a negative weight or value"
  expect refusal("1,\x1b[2J,1,1,\n") == "item 1 has no description that can be printed"
  expect refusal("1,Harp,1,1,\x1b\n") == "item 1 has a case whose name can't be printed"
  expect refusal("1,Harp,1,90000000000000000,\n2,Horn,1,90000000000000000,\n")
    == "its totals are too large"
}

test "a cell that isn't a fit number is refused, and never rounded" {
  for row in ["0,Harp,1,1,", "1a,Harp,1,1,", "1,Harp,0.0005,1,", "1,Harp,1,0.005,", "1,Harp,,1,"] {
    expect refusal(row).contains("line 2")
  }
}

test "a quote that's left open is named on its own line, whatever comes after it" {
  later = each("", "\n", "\n2,Bow,1,1,", "\n2,\"Bow, Hill\",1,1,", "\n2,Bow,1,1,18\"")
  expect refusal("\n1,\"Viola,1,1,{later}").starts_with("a quote may be unclosed on line 3 ")
}

test "a row that has nothing but a line break is refused" {
  expect refusal("1,Harp,1,1,\n\"\n\",,,,\n").starts_with("a quote may be unclosed on line 3 ")
}

test "a row that has nothing but a note isn't skipped" {
  expect read_csv("number,description,weight,value,notes\n1,Harp,1,1,\n,,,,Cello\n") fails BadList {
    ..,
  }
}

test "totals are exact" {
  (items, _, _) = read_csv("{header}1,A,0.1,0.1,\n2,B,0.2,0.2,\n3,C,1000,1000,\n")
  expect totals(items, Corrections(), [1, 2]) == Totals { count: 2, weight: 0.3, value: 0.3 }
  expect totals(items, Corrections(), []) == Totals {}
  expect weight_text(1234.5) == "1,234.500" and value_text(1234.5) == "1,234.50"
}

test "a corrected item counts with its new details" {
  (items, _, _) = read_csv("{header}1,A,0.1,0.1,\n2,B,0.2,0.2,\n3,C,1000,1000,\n")
  corrections: Corrections = Map.of_pairs([(2, Item { description: "D", weight: 5, value: 0 })])
  expect totals(items, corrections, [1, 2]) == Totals { count: 2, weight: 5.1, value: 0.1 }
  expect totals(items, corrections, [3]) == Totals { count: 1, weight: 1000, value: 1000 }
}

test "no text makes the reader panic" (rows: Text) { _ = refusal(rows) }

// What may be in a column of text.
table Cell | written: Str      | breaks_line: Bool {
  plain    | "Viola"           | false
  quoted   | `"Viola, 18"""`   | false
  inches   | `18"`             | false
  unclosed | `"Viola`          | true
  with_lf  | "\"Viola\nHill\"" | true
  with_cr  | "\"Viola\rHill\"" | true
}

// Each row has such a cell as its description or its notes, or else is a row of empty cells.
type Sheet = List<(Cell, Bool)?> where it.size <= 4

test "each line with anything in it is one item, and a row of several lines is named" (
  heading: Cell,
  sheet: Sheet,
  has_crlf: Bool,
) {
  var lines: List<Text> = ["number,description,weight,value,{heading.written}"]
  var numbers = List<Number>(), cells = Map.of_pairs([(1, heading)])
  for row in sheet {
    (cell, is_note) = row else {
      lines.push(",,,,")
      continue
    }

    // An item's number, weight and value are all the number of its line.
    line = lines.size + 1
    (description, note) = if is_note { ("Harp", cell.written) } else { (cell.written, "") }
    lines.push("{line},{description},{line},{line},{note}")
    numbers.push(line)
    cells[line] = cell
  }

  first_break = cells.keys().first_where(line => cells[line].breaks_line)
  (items, _, _) = read_csv(lines.join(if has_crlf { "\r\n" } else { "\n" })) catch e {
    if first_break is some(line) {
      expect e.reason.starts_with("a quote may be unclosed on line {line} ")
    } else {
      expect numbers.is_empty() or cells.values().has(:inches)
    }

    return
  }

  expect first_break is none and items.keys() == numbers
  for number, item in items {
    expect item.weight.units == number * 1000 and item.value.units == number * 100
  }
}

// These are the pieces that numbers, and near misses, are made of.
const amount_parts: List<Text> = [
  "0",
  "1",
  "45",
  "000",
  "9223372036854775",
  ".",
  ",",
  "-",
  "+",
  "e",
  " ",
  "\t",
  "\"",
  "\u{a0}",
]

type Picks = List<u8> where it.size <= 5

// Returns the item of a list with one row, unless that's refused.
fn listed(weight: Str, value: Str) -> Item? {
  (items, _, _) = read_csv("{header}1,Harp,{weight},{value},") catch _ { return none }
  items[1]
}

// A negative amount is read, and refused afterward.
fn expect_read_as_listed(typed: Str) {
  cell = "\"{typed.replace("\"", "\"\"")}\""
  (weight, value) = (read_amount<Kilograms>(typed), read_amount<Money>(typed))
  expect listed(cell, "1")?.weight == if (weight else 0) < 0 { none } else { weight }
  expect listed("1", cell)?.value == if (value else 0) < 0 { none } else { value }
}

test "a typed amount is read as it would be on the list" (picks: Picks) {
  expect_read_as_listed(picks.map(pick => copy amount_parts[pick % amount_parts.size]).join(""))
}

test "so are the odd spellings of an amount" {
  expect_read_as_listed(
    each("", " ", " 1 ", "+1", "-0", ".5", "5.", "0.4500", "1e3", "1e-2", "1,0")
  )
}

test "an amount that's put in a field is read back exactly" (weight: Kilograms, value: Money) {
  expect read_amount<Kilograms>(weight.text()) == weight
  expect read_amount<Money>(value.text()) == value
}
