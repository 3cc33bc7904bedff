import io
import system { FakeDisk, FakeLog }
import ./crossings { Vehicle }
import ./folder
import ./form { Form }
import ./samples
import ./window { Window, abroad_page, down, erase, escape, page, right, to_france }

with Fs, Disk, FileInfo, FileControl = FakeDisk.new(), Log = FakeLog.new()

test "the list shows each item's case and country" {
  var window = Window.new()
  expect window.press(right).contains("1 Violin 0.450 185,000.00 Strings UK")
  expect window.press("").contains("7 Scores 31.250 2,100.50 (loose) UK")
}

test "a new tour has nothing to void or issue again, and a needs a vehicle and then a border" {
  var window = Window.demo()
  files = copy Fs.files
  screen = window.press_on(:declarations, "")
  expect screen.contains("No crossing has been completed yet.")
  for key in ["v", "e"] { expect window.press(key) == screen and Fs.files == files }

  expect window.press_on(:crossing, "a\r").contains("There's no vehicle 1.")
  _ = window.press(escape)
  expect window.press("tLorry\ra\r").contains("Press b to enter the border first.")
}

test "items are repacked by their numbers, and that's saved" {
  var window = Window.new()
  expect window.press("{right}{down}r, 7\rbrass\r").contains("7 Scores 31.250 2,100.50 Brass UK")
  expect window.press("r{erase}3-4\r\r").contains("3 Cello 2.900 96,000.00 (loose) UK")
  expect folder.load("tour").packing
    == Map.of_pairs([(1, "Strings"), (2, "Brass"), (5, "Brass"), (7, "Brass")])
}

test "a mistake keeps the dialog open, and Esc drops it" {
  var window = Window.new()
  expect window.press("{right}r-7\rBox\r").contains("Item 6 isn't on the customs list.")
  expect window.press("\tq\r\r").contains("Type item numbers")
  expect not window.press(escape).contains("Type item numbers") and not window.session.has_quit()
  expect window.app.tour.packing == samples.new_tour().packing
}

test "a digit loads a case and goes on to the next" {
  var window = Window.new()
  screen = window.press("{to_france}12")
  expect screen.contains("Crossing 1: UK to France, 2027-03-01")
  expect screen.contains("Strings 1-3 3.960 UK NX21 ORC")
    and screen.contains("Brass 4-5 3.700 UK AF 1281")
  expect screen.contains("[1] NX21 ORC (by truck): 3 items, 3.960 kg, GBP 313,000.00")
  expect window.press("0").contains("[2] AF 1281 (by air): empty")
  expect window.press("3").contains("There's no vehicle 3.")
}

test "Space goes through the vehicles, and then unloads" {
  var window = Window.new()
  expect window.press("{to_france} ").contains("3.960 UK NX21 ORC")
  expect window.press(" ").contains("3.960 UK AF 1281")
  expect window.press(" ").contains("3.960 UK -")
}

test "a loads only the cases that are waiting, and d drops a vehicle" {
  var window = Window.new()
  screen = window.press("{to_france}1a{down}\r")
  expect screen.contains("3.960 UK NX21 ORC") and screen.contains("3.700 UK AF 1281")
  expect not window.press("d\r").contains("NX21 ORC")
}

test "a border needs two countries and a real date" {
  (keys, problem) = each(
    ("b\r\r2027-03-01\r", "Type the country that's being entered"),
    ("b\r uk\r2027-03-01\r", "between two countries"),
    ("b{erase}Peru\rPERU\r2027-03-01\r", "between two countries"),
    ("b\rFrance\r2027-02-29\r", "Type a real date"),
  )

  var window = Window.new()
  expect window.press(keys).contains(problem) and window.app.tour.form.border is none
}

test "an exception moves items or keeps them back, until it's cleared" {
  var window = Window.new()
  screen = window.press("{to_france}11x1 7\r{down}{down}\r\rx5\r\rbeing mended\r")
  expect screen.contains("Exception: 1, 7 in AF 1281")
  expect screen.contains("Exception: 5 not traveling (being mended)")
  expect screen.contains("Staying in UK: 5 ")
  expect screen.contains("[2] AF 1281 (by air): 2 items, 31.700 kg, GBP 187,100.50")

  cleared = window.press("x1-5\r{down}{down}{down}\r\r")
  expect cleared.contains("Exception: 7 in AF 1281") and not cleared.contains("Staying")
}

test "the form names every loaded item that's in another country" {
  var window = Window.new()
  screen = window.press("{to_france}12b{erase}Spain\r\r\r")
  expect screen.contains("Can't leave Spain, as last recorded in UK: 1-5 ")
}

test "y completes a crossing, and the next starts where it ended" {
  var window = Window.new()
  asked = window.press("{to_france}12c\r")
  expect asked.contains("Complete this crossing?") and asked.contains("Staying in UK: 7 ")
  expect asked.contains("France is new to this tour")
  expect window.app.tour.ledger.crossings.is_empty()

  expect window.press("y").contains("Crossing 1 is complete. Its pages")
  expect page("001-2-air.txt").contains("Items    4-5\n")
  back = window.press("b\ruk\r2027-03-02\ra\r")
  expect back.contains("Crossing 2: France to UK, 2027-03-02") and not back.contains("is new")
}

test "n for no, in a dialog that asks, doesn't offer to clear the form" {
  var window = Window.new()
  screen = window.press("{to_france}12cn")
  expect screen.contains("Complete this crossing?") and not screen.contains("Clear the form?")
}

test "a crossing that breaks a rule isn't offered for completion" {
  var window = Window.new()
  expect window.press("cy").contains("enter the border first")
  expect window.press("{to_france}cy").contains("Nothing is loaded.")
  screen = window.press("11x5\r\r\rcyb\rSpain\r2027-03-02\ra\rcy")
  expect screen.contains("Item 5 can't leave from here: it was last recorded in UK.")
  expect window.app.tour.ledger.crossings.size == 1
}

test "a mistyped year is warned of later, and doesn't strand the tour" {
  var window = Window.new()
  screen = window.press("{to_france}b\r\r{erase}2072-03-01\r1cyb\rUK\r2027-03-02\r1c")
  expect screen.contains("Leaving before the date they arrived: 1-3 ")
  expect window.press("y").contains("Crossing 2 is complete.")
}

test "long numbers aren't cut short in the tables" {
  list = samples.csv_of(["100001,Violin,0.45,1500000000,Box", "100002,Organ,12000,5,Box"])
  var window = Window.new(list)
  expect window.press("").contains("Box 100001-100002 12,000.450 UK")
  screen = window.press(right)
  expect screen.contains("100001 Violin 0.450 1,500,000,000.00 Box UK")
  expect screen.contains("100002 Organ 12,000.000 5.00 Box UK")
}

test "each completed declaration can be read, the newest first" {
  var window = Window.new()
  _ = window.press("{to_france}12cyb\rSpain\r2027-03-02\r1cyr1\rBrass\r")
  expect window.press("{right}{right}").contains("CUSTOMS DECLARATION 2.1")
  earlier = window.press(down)
  expect earlier.contains("CUSTOMS DECLARATION 1.1") and earlier.contains("Case Strings: 1-3")
}

test "what was left behind is counted on every page, and listed on the last" {
  var window = Window.new()
  expect not window.press("{to_france}12cy").contains("left behind")
  expect window.press("b\rSpain\r2027-03-02\r1cy").contains("2 items left behind")
  expect window.press(right.repeat(3)).contains("LEFT BEHIND IN France")
}

test "every page and dialog can be drawn at any size" (columns: u8, rows: u8, tab: u8, key: u8) {
  var window = Window.new()
  _ = window.press("{to_france}12cyb\rSpain\r2027-03-02\r1")
  window.session.resize((Int(columns), Int(rows)))
  _ = window.press(
    right.repeat(tab % 4)
      + ["b", "n", "t", "d", "a", "x", "r", "c", "0", "e", "v", "vfog\r", "vfog\rye"][key % 13]
  )
}

// The claims say nothing of a call that panics. After one, the screen would go back to the tour
// that it had before the key, even if the key's change had been saved.
test "no keys, in any order, panic or part the screen from the files" (picks: [u8; 40]) {
  set_time_limit(120s)
  var window = Window.new()
  _ = window.press("{to_france}12cyb\rSpain\r2027-03-02\r1")
  for pick in picks {
    window.press_stray(pick)
    expect folder.load("tour") == window.app.tour.value
    expect abroad_page() == window.app.overview.abroad.join("\n") + "\n"
    rows = window.app.overview.declarations
    expect io.list_names("tour/declarations").size
      == rows.size + rows.count(row => row.title.contains("VOID"))
  }
}

test "whatever was typed, n leaves a new form and changes nothing else" (
  is_replacing: Bool,
  picks: [u8; 12],
) {
  set_time_limit(120s)
  var window = Window.new()
  _ = window.press("{to_france}12cyb\rSpain\r2027-03-02\r1x7\r\rlent\r")
  if is_replacing { _ = window.press_at("1.2", "vfog\ryey") }
  for pick in picks { window.press_stray(pick) }
  _ = window.press(escape)

  var expected = copy window.app.tour.value
  expected.form = Form.new()
  for name, mode in window.app.tour.form.vehicles {
    expected.form.add_vehicle(Vehicle { name, mode })
  }

  _ = window.press_on(:crossing, "ny")
  expect window.app.tour.value == expected and folder.load("tour") == expected
}
