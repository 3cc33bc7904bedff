// What's marked as left behind when the paperwork is done out of order.
import system { FakeDisk, FakeLog }
import ./window { Window, abroad_summary, down, erase, escape, home, page }

with Fs, Disk, FileInfo, FileControl = FakeDisk.new(), Log = FakeLog.new()

fn Window.offers(edit self, country: Str) -> Bool {
  screen = @press_on(:crossing, "b")
  _ = @press(escape)
  screen.contains("From {country} ")
}

test "issuing an old declaration again keeps a true mark, and its note" {
  date = each("2027-03-04", "2027-03-01")
  var window = Window.demo()
  window.do_steps(1, 5)
  _ = window.press("b\r\r{erase}{date}\rx1-5, 21\r\rforgotten\rcy")
  _ = window.correct(1, "\r\r{erase}190000\r")
  expect window.press_at("1.2", "vwrong value\ryecy").contains("6 items left behind")
  expect window.offers("Spain")
  expect abroad_summary()[1..8] == [
    "LEFT BEHIND IN France",
    "Entered  crossing 3, UK to France, 2027-03-01",
    "Not on   crossing 2, France to Spain, {date}",
    "Items    1-5, 21",
    "Total    6 items, 46.350 kg, GBP 415,250.00",
    "Note     1-5, 21: forgotten",
    "IN Spain",
  ]
}

test "issuing an old declaration again doesn't mark what came after it" {
  var window = Window.demo()
  window.do_steps(1, 4)
  _ = window.press("b\rSpain\r2027-03-04\r2a\rx22\r{down}\r\rcy")
  _ = window.press("b\rFrance\r2027-03-06\ra\r{home}0x22\r{down}\r\rcy")
  expect window.press_at("2.2", "vsmudged\ryecy").contains("6 items left behind")
  expect window.offers("France")
  expect abroad_summary()[1..] == [
    "LEFT BEHIND IN Spain",
    "Entered  crossing 4, France to Spain, 2027-03-04",
    "Not on   crossing 3, Spain to France, 2027-03-06",
    "Items    1-5, 21",
    "Total    6 items, 46.350 kg, GBP 410,250.00",
    "IN France",
    "Entered  crossing 3, Spain to France, 2027-03-06",
    "Items    6-20, 22",
    "Total    16 items, 289.580 kg, GBP 341,170.50",
  ]
}

// The scores' arrival in France is only recorded once the cases are in Spain.
fn with_late_scores(date: Str) -> Window {
  var window = Window.demo()
  window.do_steps(1, 3)
  _ = window.press("cyb\rSpain\r2027-03-04\ra\rcy")
  _ = window.press("b{erase}UK\rFrance\r{date}\rx22\r{down}\r\rcy")
  window
}

test "an arrival that's recorded late is marked, if it's dated before the others left" {
  var window = with_late_scores("2027-03-01")
  expect window.press("").contains("1 item left behind") and window.offers("Spain")
  expect abroad_summary()[1..5] == [
    "LEFT BEHIND IN France",
    "Entered  crossing 3, UK to France, 2027-03-01",
    "Not on   crossing 2, France to Spain, 2027-03-04",
    "Items    22",
  ]
}

test "an arrival that's recorded late isn't marked, if it's dated the day that the others left" {
  var window = with_late_scores("2027-03-04")
  expect not window.press("").contains("left behind") and window.offers("France")
  expect abroad_summary()[5..8]
    == ["IN France", "Entered  crossing 3, UK to France, 2027-03-04", "Items    22"]
}

test "two crossings that are issued again keep the one mark and its note, and add none" {
  var window = Window.demo()
  window.do_steps(1, 6)
  for number in ["2.1", "1.1"] { _ = window.press_at(number, "vsmudged\ry") }
  for number in ["1.1", "2.1"] { _ = window.press_at(number, "ecy") }
  expect abroad_summary()[1..] == [
    "LEFT BEHIND IN France",
    "Entered  crossing 3, UK to France, 2027-03-01",
    "Not on   crossing 4, France to Spain, 2027-03-04",
    "Items    13",
    "Total    1 item, 3.400 kg, GBP 46,000.00",
    "Note     13: being mended",
    "IN Spain",
    "Entered  crossing 4, France to Spain, 2027-03-04",
    "Items    1-12, 14-22",
    "Total    21 items, 332.530 kg, GBP 705,420.50",
  ]
}

test "an item that catches up loses its mark and its note" {
  var window = Window.demo()
  window.do_steps(1, 6)
  screen = window.press("b{erase}France\rSpain\r2027-03-06\rx13\r{down}{down}\r\rcy")
  expect not screen.contains("left behind")
  expect page("003-1-air.txt").contains("Total    1 item, 3.400 kg, GBP 46,000.00\n\nLoose    13\n")
  expect abroad_summary()[1..] == [
    "IN Spain",
    "Entered  crossing 2, France to Spain, 2027-03-04",
    "Items    1-12, 14-22",
    "Total    21 items, 332.530 kg, GBP 705,420.50",
    "IN Spain",
    "Entered  crossing 3, France to Spain, 2027-03-06",
    "Items    13",
    "Total    1 item, 3.400 kg, GBP 46,000.00",
  ]
}
