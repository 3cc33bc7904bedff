// Voids declarations and issues them again at the screen, on the tour in README.md.
import io
import system { FakeDisk, FakeLog }
import ./folder
import ./names { Name }
import ./window { Window, abroad_summary, down, erase, escape, lines_from, page, unpack_old_tour }

with Fs, Disk, FileInfo, FileControl = FakeDisk.new(), Log = FakeLog.new()

// After step 4, the truck is on 1.1 and the violins' flight is on 1.2.
fn after_step_4(country: Str = "France") -> Window {
  var window = Window.demo()
  _ = window.press("b\r{country}\r2027-03-01\r")
  window.do_steps(2, 4)
  window
}

// After step 6, all but the bassoon has gone on to Spain, on 2.1.
fn after_step_6() -> Window {
  var window = after_step_4()
  window.do_steps(5, 6)
  window
}

const notice = """
  VOID DECLARATION 1.2

  Holder   Tyne Sinfonia
  Date     2027-03-01
  From     UK
  To       France
  Vehicle  AF 1281 (by air)

  Items    1-5, 21
  Total    6 items, 46.350 kg, GBP 410,250.00

  Reason   flight canceled

  """

test "a canceled flight gets a notice, and its items are at home again" {
  var window = after_step_4()
  declaration = page("001-2-air.txt")
  screen = window.press_at("1.2", "vflight canceled\ry")
  expect screen.contains("1.2 VOID UK to France") and screen.contains("1.1 UK to France")
  expect screen.contains("VOID DECLARATION 1.2") and screen.contains("Reason flight canceled")
  expect page("001-2-air.txt") == declaration and page("001-2-air-void.txt") == notice
  expect window.press_on(:crossing, "").contains("Violins 1-5, 21 46.350 UK")
  expect abroad_summary() == [
    "Tyne Sinfonia, after 1 crossing",
    "IN France",
    "Entered  crossing 1, UK to France, 2027-03-01",
    "Items    6-20, 22",
    "Total    16 items, 289.580 kg, GBP 341,170.50",
  ]

  expect window.press_at("1.2", "v").contains("Declaration 1.2 is already void.")
  io.remove("tour/declarations/001-2-air-void.txt")
  expect window.press("w").contains("All of the pages") and page("001-2-air-void.txt") == notice
  io.save("tour/declarations/001-2-air-void.txt", "stamped")
  expect window.press("w").contains("001-2-air-void.txt differs from the record")
  expect page("001-2-air-void.txt") == "stamped"
}

test "only y voids a declaration, and the form and the packing stay as they are" {
  var window = after_step_4()
  _ = window.press("b\rSpain\r2027-03-04\r1r22\rViolins\rx2\r\rlent\r")
  before = copy window.app.tour.value
  expect window.press_at("1.2", "vfog\r\r").contains("Void declaration 1.2?")
  expect not window.press(escape).contains("Void declaration") and folder.load("tour") == before

  expect window.press("vfog\ry").contains("Declaration 1.2 is void.")
  expect folder.load("tour").form == before.form and folder.load("tour").packing == before.packing
}

// Voids 2.1 of the tour after step 6, and checks all that follows from that.
fn expect_ferry_strike(edit window: Window) {
  for number in ["1.1", "1.2"] {
    expect window.press_at(number, "v").contains("Void 2.1 first")
  }

  expect window.press_at("2.1", "v   \r").contains("Type the reason")
  expect window.press("ferry strike\ry").contains("Declaration 2.1 is void. Its notice")
  expect abroad_summary() == [
    "Tyne Sinfonia, after 1 crossing",
    "IN France",
    "Entered  crossing 1, UK to France, 2027-03-01",
    "Items    1-22",
    "Total    22 items, 335.930 kg, GBP 751,420.50",
    "Note     1-12, 14-22: ferry strike",
    "Note     13: being mended",
  ]

  expect window.app.tour.packing[22] == "Stage"
  expect window.press_on(:crossing, "b").contains("From France")
  expect window.press("\rSpain\r2027-03-05\r").contains("Spain is new to this tour")
}

test "a crossing that's wholly void leaves only its notes" {
  var window = after_step_6()
  expect_ferry_strike(edit window)
}

test "a tour from before voiding opens with its pages as they were, and can be voided" {
  unpack_old_tour()
  files = copy Fs.files
  var window = Window.reopen()
  expect files.size == 5 and window.app.write_pages() and Fs.files == files
  expect_ferry_strike(edit window)
}

test "a canceled flight is issued again for the next day" {
  var window = after_step_4()
  _ = window.press_at("1.2", "vflight canceled\ry")
  _ = window.press_on(:crossing, "{down}1")
  before = copy window.app.tour.value
  expect window.press_at("1.2", "e\r").contains("Issue declaration 1.2 again?")
  expect not window.press(escape).contains("again?") and folder.load("tour") == before

  screen = window.press("ey")
  expect screen.contains("Crossing 2: UK to France, 2027-03-01")
  expect screen.contains("Violins 1-5, 21 46.350 UK AF 1281")
  expect screen.contains("[1] NX21 ORC (by truck): empty") and not screen.contains("Exception")
  expect lines_from(screen, "Replacing") == ["Replacing 1.2"]
  window = Window.reopen()
  expect window.press("") == screen

  expect not window.press("b\r\r{erase}2027-03-02\rcy").contains("Replacing")
  expect page("002-1-air.txt").contains(
    "Date     2027-03-02\nFrom     UK\nTo       France\n"
      + "Vehicle  AF 1281 (by air)\nReplaces 1.2\n\nItems    1-5, 21\n"
  )

  expect window.press_at("1.2", "e").contains("Declaration 1.2 has already been replaced.")
  expect window.press_at("1.1", "e").contains("Declaration 1.1 is in force.")
}

test "an item that was repacked since is issued again in its new case" {
  var window = after_step_6()
  _ = window.press_at("2.1", "vferry strike\ry")
  _ = window.press_on(:crossing, "r3\rHand\r")
  screen = window.press_at("2.1", "e")
  cases = ["Violins", "Cellos", "Bass", "Winds", "Brass", "Timpani", "Harp", "Stage", "Hand"]
  loads = window.app.tour.form.loads
  expect loads.size == 9 and cases.all(case => loads.get(Name(case)) == "NX21 ORC")
  expect lines_from(screen, "Exception") == ["Exception: 13 not traveling"]

  _ = window.press("cy")
  expect page("003-1-truck.txt").contains("""
    Replaces 2.1

    Items    1-12, 14-22
    Total    21 items, 332.530 kg, GBP 705,420.50

    Case     Violins: 1-2, 4-5, 21
    Case     Hand: 3

    """)
  expect abroad_summary()[..7] == [
    "Tyne Sinfonia, after 2 crossings",
    "LEFT BEHIND IN France",
    "Entered  crossing 1, UK to France, 2027-03-01",
    "Not on   crossing 3, France to Spain, 2027-03-04",
    "Items    13",
    "Total    1 item, 3.400 kg, GBP 46,000.00",
    "Note     13: being mended",
  ]
}

test "a case that has another name now is loaded as the old one was" {
  var window = after_step_4()
  _ = window.press("r1-5, 21\rFiddles\r")
  screen = window.press_at("1.2", "vfog\rye")
  expect screen.contains("Fiddles 1-5, 21 46.350 UK AF 1281") and not screen.contains("Exception")
  _ = window.press("cy")
  expect page("002-1-air.txt").contains("\n\nCase     Fiddles: 1-5, 21\n\n")
}

test "an item that went without its case is still loose when it's issued again" {
  var window = Window.demo()
  window.do_steps(1, 2)
  _ = window.press("1x18\r{down}\r\rcy")
  _ = window.press_at("1.1", "vsmudged\ryecy")
  for name in ["001-1-truck.txt", "002-1-truck.txt"] { expect page(name).contains("Loose    18\n") }
}

test "a mistyped country is put right, and one declaration replaces two" {
  var window = after_step_4("Frnace")
  for number in ["1.1", "1.2"] { _ = window.press_at(number, "vmistyped\ry") }
  expect abroad_summary()
    == ["Tyne Sinfonia, after 0 crossings", "None. Every item was last recorded in UK."]

  screen = window.press_at("1.2", "e")
  expect screen.contains("[1] NX21 ORC (by truck): 16 items") and screen.contains("│ 6-20, 22 ")
  expect screen.contains("[2] AF 1281 (by air): 6 items") and screen.contains("│ 1-5, 21 ")
  expect lines_from(screen, "Exception") == ["Exception: 22 in NX21 ORC"]
  expect lines_from(screen, "Replacing") == ["Replacing 1.1, 1.2"]

  _ = window.press("b\r{erase}France\r\r1cy")
  expect io.list_names("tour/declarations").filter(name => not name.starts_with("001-"))
    == ["002-1-truck.txt"]
  expect page("002-1-truck.txt").contains("\nReplaces 1.1, 1.2\n\nItems    1-22\n")
  expect window.press("b").contains("Countries so far: UK, France │")
}

test "a declaration can't be issued again from a country that its items never reached" {
  var window = after_step_4()
  _ = window.press("b\rSpain\r2027-03-04\r2a\rx22\r{down}\r\rcy")
  _ = window.press_at("2.2", "vflight canceled\ry")
  expect abroad_summary() == [
    "Tyne Sinfonia, after 2 crossings",
    "LEFT BEHIND IN France",
    "Entered  crossing 1, UK to France, 2027-03-01",
    "Not on   crossing 2, France to Spain, 2027-03-04",
    "Items    1-5, 21",
    "Total    6 items, 46.350 kg, GBP 410,250.00",
    "Note     1-5, 21: flight canceled",
    "IN Spain",
    "Entered  crossing 2, France to Spain, 2027-03-04",
    "Items    6-20, 22",
    "Total    16 items, 289.580 kg, GBP 341,170.50",
  ]

  expect window.press_at("1.1", "v").contains("Void 2.1 first")
  expect window.press_at("1.2", "vnever flew\ry").contains("Declaration 1.2 is void.")
  screen = window.press_at("2.2", "e")
  expect screen.contains("Crossing 3: France to Spain")
  expect screen.contains("Violins 1-5, 21 46.350 UK AF 1281")
  expect window.press("cy").contains("Item 1 can't leave from here: it was last recorded in UK.")
  expect window.app.tour.ledger.crossings.size == 2
}

test "e asks before it overwrites a border, and n takes it back" {
  var window = after_step_4()
  _ = window.press_at("1.2", "vfog\ry")
  _ = window.press_on(:crossing, "b{erase}UK\rFrance\r2027-03-02\r2cyb\rSpain\r2027-03-04\r")
  expect window.press_at("1.2", "e").contains("Issue declaration 1.2 again?")
  expect lines_from(window.press("y"), "Replacing") == ["Replacing 1.2"]

  files = copy Fs.files
  expect window.press("n\r").contains("Clear the form?")
  expect lines_from(window.press(escape), "Replacing") == ["Replacing 1.2"] and Fs.files == files

  _ = window.press("ny")
  for _ in 0..2 {
    screen = window.press("")
    expect screen.contains("Crossing 3: press b to enter") and not screen.contains("Replacing")
    expect lines_from(screen, "[")
      == ["[1] NX21 ORC (by truck): empty", "[2] AF 1281 (by air): empty"]
    expect screen.contains("n\u{a0}clear")
    window = Window.reopen()
  }

  _ = window.press("b\rSpain\r2027-03-04\ra\rx22\r{down}\r\rcy")
  expect page("003-1-truck.txt").contains("(by truck)\n\nItems    1-22\n")
  expect lines_from(window.press_at("1.2", "e"), "Replacing") == ["Replacing 1.2"]
}

test "the form doesn't replace a declaration that's voided after it was filled" {
  var window = after_step_4()
  _ = window.press_at("1.2", "vfog\rye")
  _ = window.press_at("1.1", "vstrike\ry")
  expect lines_from(window.press_on(:crossing, ""), "Replacing") == ["Replacing 1.2"]

  _ = window.press("a\rx22\r{down}\r\rcy")
  expect page("002-2-air.txt").contains("\nReplaces 1.2\n")
  expect page("002-1-truck.txt").contains("(by truck)\n\nItems    6-20, 22\n")
}
