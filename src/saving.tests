// What the window does when the disk fails, its record is replaced, or a page can't be written.
import io
import system { FakeDisk, FakeLog }
import ./app { Tab }
import ./folder
import ./samples
import ./window {
  Window, abroad_page, down, erase, escape, home, left, page, page_down, right, to_france,
}

with Fs, Disk, FileInfo, FileControl = FakeDisk.new(), Log = FakeLog.new()

const doubt = "may have been kept"

// A save syncs the new file, puts it in place, and then syncs the folder.
fn Window.press_and_fail_late(edit self, key: Str) -> Text {
  Fs.syncs_before_failure = 1
  screen = @press(key)
  Fs.syncs_before_failure = none
  screen
}

test "a voiding whose save fails late may have been kept, and can be tried again" {
  var window = Window.demo()
  window.do_steps(1, 4)
  _ = window.press_at("1.1", "vstrike\r")
  screen = window.press_and_fail_late("y")
  expect not folder.load("tour").ledger.crossings[0].declarations[0].is_in_force()
  expect screen.contains(doubt) and screen.contains("try again or reopen")

  expect window.press("y").contains("Declaration 1.1 is void. Its notice")
  expect page("001-1-truck-void.txt").ends_with("Reason   strike\n")
}

test "a voiding that was kept and then canceled holds up other changes until the tour is reopened" {
  var window = Window.demo()
  window.do_steps(1, 4)
  _ = window.press_at("1.1", "vstrike\r")
  expect window.press_and_fail_late("y").contains(doubt)
  expect not window.press(escape).contains("VOID")

  screen = window.press_on(:crossing, "1")
  expect screen.contains("Try that again: tour.json was changed outside this window")
  expect not screen.contains(doubt)

  window = Window.reopen()
  expect window.app.write_pages() and window.press_at("1.1", "").contains("1.1 VOID")
  expect page("001-1-truck-void.txt").ends_with("Reason   strike\n")
}

test "a correction whose save fails late may have been kept, and can be tried again" {
  var window = Window.demo()
  window.do_steps(1, 4)
  _ = window.correct(1, "\r{erase}7\r")
  screen = window.press_and_fail_late("\r")
  expect folder.load("tour").details(1).weight == 7 and screen.contains(doubt)

  expect window.press("\r").contains("Item 1 is corrected.")
  expect abroad_page().contains("22 items, 342.480 kg")
}

test "a change that may have been kept still says so if trying again fails too" {
  var window = Window.new()
  _ = window.press("tLorry")
  expect window.press_and_fail_late("\r").contains(doubt)
  if each(true, false) { Fs.free_bytes = 0 } else { Fs.denied = ["tour/tour.json"] }
  expect window.press("\r").contains(doubt)
}

test "outside a dialog, a failed save doesn't repeat the last one's doubt" {
  var window = Window.new()
  _ = window.press("tLorry\r")
  expect window.press_and_fail_late("1").contains(doubt)
  Fs.denied = ["tour/tour.json"]
  expect window.press("1").contains("Try that again: can't read the tour")
}

// NOTES.md asks whether this should change.
test "a mistake in a dialog takes the place of its doubt" {
  var window = Window.new()
  _ = window.press("tLorry")
  expect window.press_and_fail_late("\r").contains(doubt)
  expect not window.press("{erase}\r").contains(doubt)
  Fs.denied = ["tour/tour.json"]
  expect window.press("Lorry\r").contains("Try that again: can't read the tour")
}

test "on a full disk a change is just refused" {
  var window = Window.demo()
  window.do_steps(1, 4)
  files = copy Fs.files
  Fs.free_bytes = 0
  screen = if each(true, false) {
    window.press_at("1.1", "vstrike\ry")
  } else {
    window.correct(1, "X\r\r\r")
  }

  expect screen.contains("Try that again: can't save the tour") and not screen.contains("kept")
  _ = window.press(escape)
  expect Fs.files == files
}

test "so is a dialog whose fields are left as they were, or blank" {
  var window = Window.new()
  _ = window.press(to_france)
  Fs.free_bytes = 0
  keys = each("b\r\r\r", "r1\r\r", "{right}e\r\r\r")
  expect window.press(keys).contains("Try that again: can't save")
}

test "a change that can't be saved isn't shown as made" {
  var window = Window.new()
  Fs.free_bytes = 0
  expect window.press("{right}r\rBox\r").contains("Try that again: can't save")
  expect window.app.tour.packing[1] == "Strings"
  Fs.free_bytes = 1 << 20
  expect window.press("\r").contains("185,000.00 Box")
}

// Neighbors are in different cases, so the ranges are long.
fn scattered_list(count: Size) -> Text {
  samples.csv_of(List.filled_by(count, at => "{at + 1},Stand,1,1,Case {at % 2}"))
}

test "a crossing that can't be saved says so, however much it has to declare" {
  var window = Window.new(scattered_list(250))
  _ = window.press("{to_france}12c")
  Fs.free_bytes = 0
  expect window.press("y").contains("Try that again: can't save")
}

test "a form that can't be saved isn't filled, and the page says so" {
  var window = Window.demo()
  window.do_steps(1, 4)
  _ = window.press_at("1.2", "vfog\ry")
  Fs.free_bytes = 0
  screen = window.press("e")
  expect screen.contains("Try that again: can't save") and screen.contains("VOID DECLARATION")
  expect window.app.tour.form.replacing.is_empty()
}

// The page that a change is made on, the keys that lead up to it, and the one that makes it.
data Change { tab: Tab = :crossing, opening: Text = "", last: Text = "\r" }

// Returns each kind of change, for a form that's ready to complete, with 1.1 in force and 1.2 void.
fn all_changes(void_reason: Str = "strike") -> List<Change> {
  [
    Change { last: "0" },
    Change { last: " " },
    Change { opening: "b\r\r{erase}2027-03-03" },
    Change { opening: "tVan" },
    Change { opening: "d" },
    Change { opening: "a" },
    Change { opening: "x1\r\r" },
    Change { opening: "r1\rBox" },
    Change { opening: "n", last: "y" },
    Change { opening: "c", last: "y" },
    Change { tab: :items, opening: "eX\r\r" },
    Change { tab: :declarations, opening: "{home}{down}e", last: "y" },
    Change { tab: :declarations, opening: "{home}v{void_reason}\r", last: "y" },
  ]
}

test "whichever call of a save fails, a refusal says if the record isn't as it was" {
  set_time_limit(120s)
  changes = all_changes()
  change = changes[each(0..changes.size)]
  var window = Window.new()
  _ = window.press("b\rFrance\r2027-03-01\rtLorry\rfPlane\r11x1\r{down}{down}\r\rcy")
  _ = window.press_at("1.2", "vfog\ry{left}{left}b\rSpain\r2027-03-02\rr1\r\r1{home}")
  _ = window.press_on(change.tab, change.opening)
  before = folder.load("tour")

  Fs.failing_calls = [each(0..30)]
  screen = window.press(change.last)
  Fs.failing_calls = []
  is_refused = window.app.tour.value == before
  is_kept = folder.load("tour") != before
  expect screen.contains(doubt) == (is_refused and is_kept)
  expect screen.contains("Try that again") == not is_kept

  if is_refused { _ = window.press(change.last) }
  expect window.app.tour.value != before and folder.load("tour") == window.app.tour.value
}

type Rows = Int where 12 <= it <= 40

test "every failed save is in sight, on a short screen and with a long list" (
  rows: Rows,
  extra_items: u8,
  is_scrolled: Bool,
) {
  set_time_limit(120s)
  var window = Window.new(scattered_list(Int(extra_items) + 2))
  window.session.resize((80, rows))
  _ = window.press("{to_france}12cy{right}{right}{down}vfog\ry{left}{left}b\rSpain\r2027-03-02\r1")
  Fs.free_bytes = 0
  for change in all_changes(void_reason: "thick fog ".repeat(Int(extra_items) / 8 + 1)) {
    _ = window.press_on(change.tab, change.opening)
    if is_scrolled { _ = window.press(page_down) }
    expect window.press(change.last).contains("Try that again: can't save")
    _ = window.press(escape)
  }
}

test "a window that was left open doesn't save over the tour that took its place" {
  var spring = Window.new()
  _ = spring.press("{to_france}12cy")
  io.rename("tour", "spring")
  var autumn = Window.new()
  _ = autumn.press("b\rJapan\r2027-09-01\rfJL 44\ra\rcy")

  screen = spring.press("1")
  expect folder.load("tour").ledger.countries() == ["UK", "Japan"]
  expect screen.contains("tour.json was changed outside this window")
}

test "a crossing that was saved despite a failure can be tried again, and can't be undone" {
  var window = Window.new()
  _ = window.press("{to_france}12")
  var completed = copy window.app.tour.value
  completed.complete()
  io.save("tour/tour.json", completed.to_json())

  expect window.press("0").contains("tour.json was changed outside this window")
  expect folder.load("tour") == completed
  expect window.press("cy").contains("Crossing 1 is complete. Its pages")
}

test "the window's tour is saved again once a damaged record is moved away" {
  var window = Window.new()
  io.save("tour/tour.json", "shopping list")
  expect window.press("tLorry\r").contains("tour.json was changed")
  io.rename("tour/tour.json", "damaged.json")
  expect window.press("\r").contains("[1] Lorry")
  expect folder.load("tour") == window.app.tour.value
}

test "w puts back a record that was moved away" {
  var window = Window.new()
  _ = window.press("{to_france}12cy")
  io.save("tour/tour.json", "shopping list")
  expect window.press("w").contains("tour.json was changed")
  io.rename("tour/tour.json", "damaged.json")
  expect window.press("w").contains("All of the pages")
  expect folder.load("tour") == window.app.tour.value
}

// What may be put in the record's place while the window is open. No stray key makes the same tour.
type Replacement = earlier_tour | later_tour | repacked_tour | cut_short

test "no keys change a folder whose record isn't the window's" (
  replacement: Replacement,
  picks: [u8; 12],
) {
  set_time_limit(120s)
  var window = Window.new()
  _ = window.press("{to_france}12cyb\rSpain\r2027-03-02\r1")
  var other = copy window.app.tour.value
  match replacement {
    :earlier_tour => other = samples.new_tour()
    :later_tour => {
      other.complete()
      other.form.border = samples.border("Spain", "Peru")
    }
    :repacked_tour => other.repack([7], "Library")
    :cut_short => {}
  }

  record = other.to_json()
  io.save("tour/tour.json", if replacement is :cut_short { record.first_bytes(99) } else { record })
  io.remove_tree("tour/declarations")
  files = copy Fs.files
  for pick in picks {
    window.press_stray(pick)
    expect Fs.files == files
  }
}

test "a crossing is still complete if its pages can't be written, and w writes them" {
  var window = Window.new()
  io.save("tour/declarations", "in the way")
  screen = window.press("{to_france}12cy")
  expect screen.contains("Crossing 1 is complete.\nCheck the pages: can't write")
  expect folder.load("tour").ledger.crossings.size == 1

  io.remove("tour/declarations")
  expect not window.press("w").contains("Check the pages")
  expect io.list_names("tour/declarations") == ["001-1-truck.txt", "001-2-air.txt"]
}

test "a declaration that's left over from before a backup was restored is reported" {
  var window = Window.new()
  _ = window.press("{to_france}22")
  backup = io.read("tour/tour.json")
  _ = window.press("cy")
  io.save("tour/tour.json", backup)

  window = Window.reopen()
  screen = window.press("11cy")
  expect io.list_names("tour/declarations") == ["001-1-air.txt", "001-1-truck.txt"]
  expect screen.contains("declarations/001-1-air.txt isn't in the record")
}

// Opens a tour of the demo list, and takes all of its cases to France in one truck.
fn demo_in_france() -> Window {
  var window = Window.demo()
  expect window.press("b\rFrance\r2027-03-01\rtLorry\ra\rcy").contains("Its pages")
  window
}

const all_to_spain = "b\rSpain\r2027-03-04\ra\rcy"

fn is_all_in_spain() -> Bool {
  abroad_page()
    .contains("\nIN Spain\nEntered  crossing 2, France to Spain, 2027-03-04\nItems    1-21\n")
}

test "an old declaration that can't be read doesn't hold up the new pages" {
  var window = demo_in_france()
  first: Path = "tour/declarations/001-1-truck.txt"
  original = io.read(first)
  io.remove(first)
  io.make_folders(first)

  expect window.press(all_to_spain).contains("declarations/001-1-truck.txt")
  expect is_all_in_spain()
  expect page("002-1-truck.txt")
    .contains("Items    1-21\nTotal    21 items, 304.680 kg, GBP 749,320.00\n")

  io.remove(first)
  expect not window.press("w").contains("Check the pages")
  expect io.read(first) == original
}

test "a file in place of the declarations doesn't hold up the list of items abroad" {
  var window = demo_in_france()
  io.remove_tree("tour/declarations")
  io.save("tour/declarations", "in the way")

  expect window.press(all_to_spain).contains("tour/declarations: it isn't a folder")
  expect is_all_in_spain() and io.read_text("tour/declarations") == "in the way"
}
