// Corrects items at the screen, on the tour in README.md.
import io
import system { FakeDisk, FakeLog }
import ./customs_list { Item, Number }
import ./folder
import ./names { Name }
import ./ranges
import ./samples
import ./window {
  Window, abroad_page, down, erase, escape, lines_from, page, unpack_old_tour, unpadded_lines,
}

with Fs, Disk, FileInfo, FileControl = FakeDisk.new(), Log = FakeLog.new()

const new_harp = "\r{erase}39.25\r{erase}36500\r"
const new_violin = "{erase}Violin, J.B. Vuillaume, Paris 1856\r\r{erase}190000.5\r"

test "the dialog starts with the item's details, and the screen follows its correction" {
  var window = Window.demo()
  expect window.press_on(:items, "").contains("e\u{a0}correct")
  asked = window.correct(18, "")
  expect asked.contains("Description Harp, Lyon & Healy 23, no. 14480 ")
  expect asked.contains("Weight 37.000 ") and asked.contains("Value 34000.00 ")

  expect window.press(new_harp).contains("Item 18 is corrected.")
  for _ in 0..2 {
    expect window.press_on(:items, "").contains(" 39.250 36,500.00 Harp UK")
    expect window.press_on(:crossing, "").contains("Harp 18 39.250 UK")
    window = Window.reopen()
  }

  again = window.correct(18, "")
  expect again.contains("Weight 39.250 ") and again.contains("Value 36500.00 ")
}

test "the next crossing declares the new details" {
  var window = Window.demo()
  _ = window.correct(18, new_harp)
  window.do_steps(1, 4)
  expect page("001-1-truck.txt").contains("16 items, 291.830 kg, GBP 343,670.50\n")
  expect page("001-2-air.txt").contains("6 items, 46.350 kg, GBP 410,250.00\n")
  expect abroad_page().contains("22 items, 338.180 kg, GBP 753,920.50\n")
}

test "a half-filled form keeps its border and loads, and its totals follow" {
  var window = Window.demo()
  window.do_steps(1, 3)
  before = copy window.app.tour.value
  _ = window.correct(1, new_violin)
  expect window.app.tour.form == before.form and window.app.tour.packing == before.packing
  expect window.press_on(:crossing, "")
    .contains("AF 1281 (by air): 6 items, 46.350 kg, GBP 415,250.50")

  window.do_steps(4, 4)
  expect page("001-2-air.txt").contains("6 items, 46.350 kg, GBP 415,250.50\n")
  expect unpadded_lines(page("001-2-air.txt"))
    .has("1 Violin, J.B. Vuillaume, Paris 1856 0.450 190,000.50")
}

test "a refusal says what's wrong and changes nothing, and nor does Esc" {
  var window = Window.demo()
  files = copy Fs.files
  _ = window.correct(9, "")
  for (description, weight, value, problem) in [
    ("Stool", "-1", "240", "The weight can't be negative."),
    ("Stool", "0.4505", "240", "Type the weight"),
    ("Stool", "0,450", "240", "Type the weight"),
    ("Stool", "", "240", "Type the weight"),
    ("Stool", "7", "12.345", "Type the value"),
    ("Stool", "7", "abc", "Type the value"),
    ("Stool", "7", "-0.01", "The value can't be negative."),
    ("Stool", "7", "92233720368547758.07", "the list's totals too large"),
    ("Stool", "9223372036854775.807", "240", "the list's totals too large"),
    ("   ", "7", "240", "Type the description"),
  ] {
    screen = window.press("{erase}{description}\r{erase}{weight}\r{erase}{value}\r\t")
    expect screen.contains("Correct item 9") and screen.contains(problem) and Fs.files == files
  }

  expect window.press(escape).contains("9 Bass stool 6.200 240.00 Bass UK") and Fs.files == files
  _ = window.press("eX\r{erase}7\r")
  expect window.press(escape).contains("9 Bass stool 6.200 240.00 Bass UK") and Fs.files == files

  expect window.press("e\r{erase}-0.001\r{erase}0\r").contains("can't be negative")
  expect window.press("\t\r{erase}0\r\r").contains("9 Bass stool 0.000 0.00 Bass UK")
}

fn all_pages() -> List<(Text, Text)> {
  io.list_names("tour/declarations").map(name => (copy name, page(name)))
    + [("abroad", abroad_page())]
}

test "corrections that end where they began leave no trace on the pages" {
  var window = Window.demo()
  window.do_steps(1, 6)
  uncorrected = all_pages()
  io.remove_tree("tour")

  window = Window.demo()
  for weight in ["7", "6.2"] {
    expect window.correct(9, "\r{erase}{weight}\r\r").contains("Item 9 is corrected.")
  }

  expect window.correct(1, "\r\r\r").contains("Item 1 is corrected.")
  window.do_steps(1, 6)
  expect uncorrected.size == 4 and all_pages() == uncorrected
}

// Corrects the harp after step 6, and checks that only the list of items abroad follows.
fn expect_harp_corrected_in_spain(edit window: Window) {
  declared = all_pages()[..3]
  screen = window.correct(18, new_harp)
  expect screen.contains("Item 18 is corrected.") and not screen.contains("Check the pages")
  expect abroad_page().contains("21 items, 334.780 kg, GBP 707,920.50\n")
  expect unpadded_lines(abroad_page()).has("18 Harp, Lyon & Healy 23, no. 14480 39.250 36,500.00")
  expect window.press_on(:abroad, "").contains("21 items, 334.780 kg, GBP 707,920.50")
  expect window.press_at("2.1", "").contains("21 items, 332.530 kg, GBP 705,420.50")

  io.remove_tree("tour/declarations")
  window = Window.reopen()
  expect window.press("w").contains("All of the pages") and all_pages()[..3] == declared
}

test "a correction abroad changes that list at once, and no declaration" {
  var window = Window.demo()
  window.do_steps(1, 6)
  expect_harp_corrected_in_spain(edit window)
}

test "a tour from before corrections can be corrected, and keeps its declarations" {
  unpack_old_tour()
  var window = Window.reopen()
  expect_harp_corrected_in_spain(edit window)
}

test "a notice has what was declared, and the declaration that replaces it has the new details" {
  var window = Window.demo()
  window.do_steps(1, 4)
  _ = window.correct(1, new_violin)
  _ = window.press_at("1.2", "vwrong year\ryecy")
  expect page("001-2-air-void.txt").contains("6 items, 46.350 kg, GBP 410,250.00\n")
  expect page("002-1-air.txt").contains("6 items, 46.350 kg, GBP 415,250.50\n")

  declared = all_pages()[..4]
  _ = window.correct(1, "\r\r{erase}1\r")
  expect window.press("w").contains("All of the pages") and all_pages()[..4] == declared
}

// Expects the form and its confirmation to have these warnings of corrections, and completes it.
fn Window.complete_with(edit self, warnings: [Text]) {
  expect lines_from(@press(""), "Corrected") == warnings
  asked = @press("c")
  dialog = asked.cut_text("Complete this crossing?").1 else ""
  expect dialog.count("Corrected") == warnings.size
  for warning in warnings { expect dialog.contains("│ {warning} │") }
  expect @press("y").contains("is complete")
}

test "an item that was corrected abroad is warned of as it leaves, and isn't refused" {
  var window = Window.demo()
  window.do_steps(1, 4)
  _ = window.correct(1, "\r\r{erase}1\r")
  _ = window.correct(13, "\r{erase}3.5\r\r")
  for weight in ["7", "6.2"] { _ = window.correct(9, "\r{erase}{weight}\r\r") }
  _ = window.press_on(:crossing, "b\rUK\r2027-03-04\ra\rx22\r{down}\r\r")
  if each(true, false) {
    return window.complete_with(["Corrected since entering France: 1, 13"])
  }

  _ = window.press("x13\r\r\r")
  window.complete_with(["Corrected since entering France: 1"])
  expect not page("002-1-truck.txt").contains("Corrected")

  _ = window.correct(1, "\r\r{erase}185000\r")
  _ = window.press_on(:crossing, "b\rFrance\r2027-03-09\r1")
  window.complete_with([])
}

test "a corrected item that's loaded in another country than the one being left isn't warned of" {
  var window = Window.demo()
  window.do_steps(1, 6)
  _ = window.correct(13, "\r{erase}3.5\r\r")
  screen = window.press_on(:crossing, "b\rUK\r2027-03-09\ra\r")
  expect screen.contains("last recorded in France: 13") and not screen.contains("Corrected since")
}

test "all four warnings come in order, and none stops the crossing" {
  var window = Window.demo()
  window.do_steps(1, 4)
  _ = window.correct(1, "\r\r{erase}1\r")
  lines = lines_from(window.press_on(:crossing, "b\rSpain\r2027-02-28\ra\r"), "")
  expect lines.join("\n").contains("""
    Staying in France: 22
    Leaving before the date they arrived: 1-21
    Corrected since entering France: 1
    Spain is new to this tour, so check its spelling.
    """)
  expect window.press("cy").contains("Crossing 2 is complete.")
}

// Each field has two values, so that a correction often puts back what another changed.
data Correction { number: Violin, is_renamed: Bool, is_heavier: Bool, is_dearer: Bool }
type Violin = Int where 1 <= it <= 3

fn Window.make(edit self, corrections: [Correction?]) {
  for correction in corrections.filter_map(maybe => maybe) {
    keys = [correction.is_renamed, correction.is_heavier, correction.is_dearer].map(
      is_changed => "{erase}{if is_changed { 2 } else { 1 }}\r"
    )
    _ = @correct(correction.number, keys.join(""))
  }
}

test "the warning names exactly the rows that differ between the arrival page and the exit page" (
  at_home: [Correction?; 2],
  before_reissue: [Correction?; 2],
  is_reissued: Bool,
  abroad_too: [Correction?; 3],
  held_back: Violin,
) {
  set_time_limit(120s)
  var window = Window.new()
  window.make(at_home)
  _ = window.press_on(:crossing, "b\rFrance\r2027-03-01\rtLorry\r1cy")
  window.make(before_reissue)
  if is_reissued { _ = window.press_at("1.1", "vwrong\ryecy") }
  window.make(abroad_too)
  screen = window.press_on(:crossing, "b\rSpain\r2027-03-04\r1x{held_back}\r\r\r")
  _ = window.press("cy")

  count = if is_reissued { 2 } else { 1 }
  arrival = unpadded_lines(page("00{count}-1-truck.txt"))
  exit = unpadded_lines(page("00{count + 1}-1-truck.txt"))
  differing = [1, 2, 3]
    .filter(number => exit.any(row => row.starts_with("{number} ") and not arrival.has(row)))
    .map(number => Number(number))
  warning = "Corrected since entering France: {ranges.print(differing)}"
  expect lines_from(screen, "Corrected") == if differing.is_empty() { [] } else { [warning] }
}

test "a correction is kept if the list of items abroad can't be written, and w writes that" {
  var window = Window.demo()
  window.do_steps(1, 4)
  io.remove("tour/still-abroad.txt")
  io.make_folders("tour/still-abroad.txt")
  expect window.correct(18, new_harp).contains("Item 18 is corrected.\nCheck the pages:")
  expect folder.load("tour").details(18).weight == 39.25

  io.remove("tour/still-abroad.txt")
  expect window.press("w").contains("All of the pages") and abroad_page().contains("338.180 kg")
}

test "Enter alone keeps any description, however long" (name: Name, repeats: u8) {
  var tour = samples.new_tour()
  description = names.tidy(Name(name.repeat(repeats % 8 + 1)))
  tour.correct(1, Item { ..tour.details(1), description })
  folder.create("tour", tour)
  var window = Window.reopen()
  expect window.correct(1, "\r\r\r").contains("Item 1 is corrected.")
  expect folder.load("tour") == tour
}
