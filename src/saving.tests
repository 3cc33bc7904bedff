// What the screen says when the disk fails a save.
import system { FakeDisk, FakeLog }
import ./folder
import ./window { Window, abroad_page, erase, escape, left, page, right }

with Fs, Disk, FileInfo, FileControl = FakeDisk.new(), Log = FakeLog.new()

const doubt = "may have been kept"

// A save syncs the new file, puts it in place, and then syncs the folder.
fn Window.press_and_fail_late(edit self, key: Str) -> Text {
  Fs.syncs_before_failure = 1
  screen = @press(key)
  Fs.syncs_before_failure = none
  screen
}

test "a voiding whose save fails late may have been kept, and can be tried again" {
  var window = Window.demo()
  window.do_steps(1, 4)
  _ = window.press_at("1.1", "vstrike\r")
  screen = window.press_and_fail_late("y")
  expect not folder.load("tour").ledger.crossings[0].declarations[0].is_in_force()
  expect screen.contains(doubt) and screen.contains("try again or reopen")

  expect window.press("y").contains("Declaration 1.1 is void. Its notice")
  expect page("001-1-truck-void.txt").ends_with("Reason   strike\n")
}

test "a voiding that was kept and then canceled holds up other changes, until the tour is reopened" {
  var window = Window.demo()
  window.do_steps(1, 4)
  _ = window.press_at("1.1", "vstrike\r")
  expect window.press_and_fail_late("y").contains(doubt)
  expect not window.press(escape).contains("VOID")

  screen = window.press_on(0, "1")
  expect screen.contains("Try that again: tour.json was changed outside this window")
  expect not screen.contains(doubt)

  window = Window.reopen()
  expect window.app.write_pages() and window.press_at("1.1", "").contains("1.1 VOID")
  expect page("001-1-truck-void.txt").ends_with("Reason   strike\n")
}

test "a correction whose save fails late may have been kept, and can be tried again" {
  var window = Window.demo()
  window.do_steps(1, 4)
  _ = window.correct(1, "\r{erase}7\r")
  screen = window.press_and_fail_late("\r")
  expect folder.load("tour").entry(1).weight == 7 and screen.contains(doubt)

  expect window.press("\r").contains("Item 1 is corrected.")
  expect abroad_page().contains("22 items, 342.480 kg")
}

test "a change that may have been kept still says so if trying again fails too" {
  var window = Window.new()
  _ = window.press("tLorry")
  expect window.press_and_fail_late("\r").contains(doubt)
  if each(true, false) { Fs.free_bytes = 0 } else { Fs.denied = ["tour/tour.json"] }
  expect window.press("\r").contains(doubt)
}

test "outside a dialog, a failed save doesn't repeat the last one's doubt" {
  var window = Window.new()
  _ = window.press("tLorry\r")
  expect window.press_and_fail_late("1").contains(doubt)
  Fs.denied = ["tour/tour.json"]
  expect window.press("1").contains("Try that again: can't read the tour")
}

// NOTES.md asks whether this should change.
test "a mistake in a dialog takes the place of its doubt" {
  var window = Window.new()
  _ = window.press("tLorry")
  expect window.press_and_fail_late("\r").contains(doubt)
  expect not window.press("{erase}\r").contains(doubt)
  Fs.denied = ["tour/tour.json"]
  expect window.press("Lorry\r").contains("Try that again: can't read the tour")
}

test "on a full disk a change is just refused" {
  var window = Window.demo()
  window.do_steps(1, 4)
  files = copy Fs.files
  Fs.free_bytes = 0
  screen = if each(true, false) {
    window.press_at("1.1", "vstrike\ry")
  } else {
    window.correct(1, "X\r\r\r")
  }

  expect screen.contains("Try that again: can't save the tour") and not screen.contains("kept")
  _ = window.press(escape)
  expect Fs.files == files
}

// The keys that lead up to each kind of change, and the one that makes it.
const changes: List<(Text, Text)> = [
  ("", "0"),
  ("", " "),
  ("b\r\r{erase}2027-03-03", "\r"),
  ("tVan", "\r"),
  ("d", "\r"),
  ("a", "\r"),
  ("x1\r\r", "\r"),
  ("r1\rBox", "\r"),
  ("n", "y"),
  ("c", "y"),
  ("{right}eX\r\r", "\r"),
  ("{right}{right}\x1b[Be", "y"),
  ("{right}{right}vstrike\r", "y"),
]

test "whichever call of a save fails, a refusal says if the record isn't as it was" {
  set_time_limit(120s)
  (opening, last) = changes[each(0..changes.size)]
  var window = Window.new()
  _ = window.press("b\rFrance\r2027-03-01\rtLorry\rfPlane\r11x1\r\x1b[B\x1b[B\r\rcy")
  _ = window.press_at("1.2", "vfog\ry{left}{left}b\rSpain\r2027-03-02\rr1\r\r1\x1b[H{opening}")
  before = folder.load("tour")

  Fs.failing_calls = [each(0..30)]
  screen = window.press(last)
  Fs.failing_calls = []
  is_refused = window.app.tour.value == before
  is_kept = folder.load("tour") != before
  expect screen.contains(doubt) == (is_refused and is_kept)
  expect screen.contains("Try that again") == not is_kept

  if is_refused { _ = window.press(last) }
  expect window.app.tour.value != before and folder.load("tour") == window.app.tour.value
}
