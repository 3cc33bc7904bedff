import ./crossings { Crossing }
import ./customs_list { Item, Items }
import ./samples { border, crossing, id }

fn sample_ledger() -> Ledger { Ledger.new(samples.list_and_packing().0) }

test "a declaration has its vehicle's ranges, totals, cases and items" {
  flight = Declaration {
    vehicle: Vehicle { name: "AF 1281", mode: :air },
    items: Set.of([7, 4, 1, 2, 3]),
    packing: Map.of_pairs([(1, "Strings"), (3, "Strings"), (4, "Brass")]),
  }

  var ledger = sample_ledger(), first = crossing("UK", "France", [[5]])
  first.declarations.push(flight)
  ledger.record(first)
  page = declaration_page(ledger, id(1, 2))
  expect page.file_name == "001-2-air.txt"
  expect page.text == """
    CUSTOMS DECLARATION 1.2

    Holder   Tyne Sinfonia
    Date     2027-03-01
    From     UK
    To       France
    Vehicle  AF 1281 (by air)

    Items    1-4, 7
    Total    5 items, 37.810 kg, GBP 324,900.50

    Case     Strings: 1, 3
    Loose    2, 7
    Case     Brass: 4

    No.  Description      kg         GBP
      1  Violin        0.450  185,000.00
      2  Viola         0.610   32,000.00
      3  Cello         2.900   96,000.00
      4  Horn          2.600    9,800.00
      7  Scores       31.250    2,100.50

    Signed   ______________________________

    """
}

test "ranges that fill several lines are all there" {
  var items = Items(), numbers = List<Number>(), expected = List<Text>()
  for number in 1..=600 {
    items[number] = Item { description: "Stand", weight: 1, value: 1 }
  }

  for first in 1..600 by 3 {
    numbers.extend([first, first + 1])
    expected.push("{first}-{first + 1}")
  }

  var ledger = Ledger.new(CustomsList { ..samples.list_and_packing().0, items })
  ledger.record(crossing("UK", "France", [numbers]))
  text = declaration_page(ledger, id(1, 1)).text
  printed = (text.cut_text("\nItems").1 else "").cut_text("\nTotal").0
  expect printed.words().list().join(" ") == expected.join(", ")
  expect text.lines().all(line => line.size < 80)
}

test "the list of items abroad says where each was left, and why" {
  var ledger = sample_ledger()
  expect abroad_text(ledger, Corrections()).ends_with("None. Every item was last recorded in UK.\n")
  ledger.record(crossing("UK", "France", [[1, 4, 5]]))
  ledger.record(Crossing {
    ..crossing("France", "Spain", [[1]]),
    border: border("France", "Spain", 4),
    notes: Map.of_pairs([(5, "being mended")]),
  })

  expect abroad_text(ledger, Corrections()) == """
    ITEMS STILL ABROAD
    Tyne Sinfonia, after 2 crossings

    LEFT BEHIND IN France
    Entered  crossing 1, UK to France, 2027-03-01
    Not on   crossing 2, France to Spain, 2027-03-04
    Items    4-5
    Total    2 items, 3.700 kg, GBP 13,200.00
    Note     5: being mended

    No.  Description     kg       GBP
      4  Horn         2.600  9,800.00
      5  Trumpet      1.100  3,400.00

    IN Spain
    Entered  crossing 2, France to Spain, 2027-03-04
    Items    1
    Total    1 item, 0.450 kg, GBP 185,000.00

    No.  Description     kg         GBP
      1  Violin       0.450  185,000.00

    """
}

test "a crossing is counted only while it has a declaration in force" {
  var ledger = sample_ledger()
  ledger.record(crossing("UK", "France", [[1], [2]]))
  ledger.void(id(1, 1), "strike")
  expect abroad_text(ledger, Corrections()).contains("after 1 crossing\n")
  ledger.void(id(1, 2), "strike")
  expect abroad_text(ledger, Corrections()) == abroad_text(sample_ledger(), Corrections())
}

test "a void declaration gets a notice, and its own page stays the same" {
  var ledger = sample_ledger()
  ledger.record(crossing("UK", "France", [[1], [4, 5]]))
  page = declaration_page(ledger, id(1, 2))
  ledger.void(
    id(1, 2),
    "the ferry didn't sail, and the next one had no room for a truck of that length",
  )
  expect declaration_page(ledger, id(1, 2)) == page and notice_page(ledger, id(1, 1)) is none
  expect notice_page(ledger, id(1, 2)) == Page {
    file_name: "001-2-truck-void.txt",
    text: """
      VOID DECLARATION 1.2

      Holder   Tyne Sinfonia
      Date     2027-03-01
      From     UK
      To       France
      Vehicle  Truck 2 (by truck)

      Items    4-5
      Total    2 items, 3.700 kg, GBP 13,200.00

      Reason   the ferry didn't sail, and the next one had no room for a truck of
               that length

      """,
  }
}

test "what a declaration replaces is below its vehicle, on its notice too" {
  var ledger = sample_ledger(), again = crossing("UK", "France", [[1, 2]])
  ledger.record(crossing("UK", "France", [[1], [2]]))
  for vehicle in 1..=2 { ledger.void(id(1, vehicle), "strike") }
  again.declarations[0].replaces = [id(1, 1), id(1, 2)]
  ledger.record(again)
  ledger.void(id(2, 1), "fog")

  lines = "\nVehicle  Truck 1 (by truck)\nReplaces 1.1, 1.2\n\nItems    1-2\n"
  expect declaration_page(ledger, id(2, 1)).text.contains(lines)
  expect notice_page(ledger, id(2, 1)) is some(notice) and notice.text.contains(lines)
}

test "a declaration and its notice have the corrections of their day, and the list abroad today's" {
  var ledger = sample_ledger(), first = crossing("UK", "France", [[1, 2], [4]])
  first.declarations[0].corrections[2] = Item { description: "Viol", weight: 1, value: 500 }
  ledger.record(first)
  total = "Total    2 items, 1.450 kg, GBP 185,500.00\n"
  page = declaration_page(ledger, id(1, 1)).text
  expect page.contains(total) and page.contains("  2  Viol         1.000      500.00\n")

  today: Corrections = Map.of_pairs([(4, Item { description: "Tuba", weight: 9, value: 70 })])
  list = abroad_text(ledger, today)
  expect list.contains("Total    3 items, 10.060 kg, GBP 217,070.00\n")
  expect list.ends_with("  4  Tuba         9.000       70.00\n")

  ledger.void(id(1, 1), "strike")
  expect notice_page(ledger, id(1, 1)) is some(notice) and notice.text.contains(total)
}
