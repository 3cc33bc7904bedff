// Voids declarations and issues them again at the screen, on the tour in README.md.
import io
import system { FakeDisk, FakeLog }
import ./customs_list { CustomsList }
import ./folder
import ./samples
import ./tour { Tour }
import ./window { Window, down, escape, home, left, right }

with Fs, Disk, FileInfo, FileControl = FakeDisk.new(), Log = FakeLog.new()

// After step 4, the truck is on 1.1 and the violins' flight is on 1.2.
fn after_step_4(country: Str = "France") -> Window {
  (items, packing, _) = customs_list.read_csv(samples.demo_csv)
  folder.create("tour", Tour.new(CustomsList { ..samples.list_and_packing().0, items }, packing))
  var window = Window.reopen()
  _ = window.press("b\r{country}\r2027-03-01\rtNX21 ORC\rfAF 1281\r2a\rx22\r{down}\r\rcy")
  window
}

// After step 6, all but the bassoon has gone on to Spain, on 2.1.
fn after_step_6() -> Window {
  var window = after_step_4()
  _ = window.press("b\rSpain\r2027-03-04\rr22\rStage\ra\rx13\r\rbeing mended\rcy")
  window
}

// Types the keys on the page at this position.
fn Window.press_on(edit self, tab: Size, keys: Str) -> Text {
  turns = left.repeat(max(@app.tab - tab, 0)) + right.repeat(max(tab - @app.tab, 0))
  @press(turns + keys)
}

// Selects the declaration with this number, and types the keys.
fn Window.press_at(edit self, number: Str, keys: Str) -> Text {
  row = @app.overview.declarations.find_where(listed => listed.id.number() == number)
    else panic("there's no {number}")
  @press_on(2, "{home}{down.repeat(row)}{keys}")
}

fn page(name: Str) -> Text { io.read_text("tour/declarations/{name}") }

// Returns the list of items abroad, without its tables and blank lines.
fn abroad() -> List<Text> {
  io.read_text("tour/still-abroad.txt")
    .lines()
    .filter(line => not line.is_empty() and line[0] != ' ' and not line.starts_with("No."))
    .map(line => copy line)[1..]
}

const notice = """
  VOID DECLARATION 1.2

  Holder   Tyne Sinfonia
  Date     2027-03-01
  From     UK
  To       France
  Vehicle  AF 1281 (by air)

  Items    1-5, 21
  Total    6 items, 46.350 kg, GBP 410,250.00

  Reason   flight canceled

  """

test "a canceled flight gets a notice, and its items are at home again" {
  var window = after_step_4()
  declaration = page("001-2-air.txt")
  screen = window.press_at("1.2", "vflight canceled\ry")
  expect screen.contains("1.2 VOID UK to France") and screen.contains("1.1 UK to France")
  expect screen.contains("VOID DECLARATION 1.2") and screen.contains("Reason flight canceled")
  expect page("001-2-air.txt") == declaration and page("001-2-air-void.txt") == notice
  expect window.press_on(0, "").contains("Violins 1-5, 21 46.350 UK")
  expect abroad() == [
    "Tyne Sinfonia, after 1 crossing",
    "IN France",
    "Entered  crossing 1, UK to France, 2027-03-01",
    "Items    6-20, 22",
    "Total    16 items, 289.580 kg, GBP 341,170.50",
  ]

  expect window.press_at("1.2", "v").contains("Declaration 1.2 is already void.")
  io.remove("tour/declarations/001-2-air-void.txt")
  expect window.press("w").contains("All of the pages") and page("001-2-air-void.txt") == notice
  io.save("tour/declarations/001-2-air-void.txt", "stamped")
  expect window.press("w").contains("001-2-air-void.txt differs from the record")
  expect page("001-2-air-void.txt") == "stamped"
}

test "only y voids a declaration, and the form and the packing stay as they are" {
  var window = after_step_4()
  _ = window.press("b\rSpain\r2027-03-04\r1r22\rViolins\rx2\r\rlent\r")
  before = copy window.app.tour.value
  expect window.press_at("1.2", "vfog\r\r").contains("Void declaration 1.2?")
  expect not window.press(escape).contains("Void declaration") and folder.load("tour") == before

  expect window.press("vfog\ry").contains("Declaration 1.2 is void.")
  expect folder.load("tour").form == before.form and folder.load("tour").packing == before.packing
}

// Voids 2.1 of the tour after step 6, and checks all that follows from that.
fn expect_ferry_strike(edit window: Window) {
  for number in ["1.1", "1.2"] {
    expect window.press_at(number, "v").contains("Void 2.1 first")
  }

  expect window.press_at("2.1", "v   \r").contains("Type the reason")
  expect window.press("ferry strike\ry").contains("Declaration 2.1 is void. Its notice")
  expect abroad() == [
    "Tyne Sinfonia, after 1 crossing",
    "IN France",
    "Entered  crossing 1, UK to France, 2027-03-01",
    "Items    1-22",
    "Total    22 items, 335.930 kg, GBP 751,420.50",
    "Note     1-12, 14-22: ferry strike",
    "Note     13: being mended",
  ]

  expect window.app.tour.packing[22] == "Stage"
  expect window.press_on(0, "b").contains("From France")
  expect window.press("\rSpain\r2027-03-05\r").contains("Spain is new to this tour")
}

test "a crossing that's wholly void leaves only its notes" {
  var window = after_step_6()
  expect_ferry_strike(edit window)
}
