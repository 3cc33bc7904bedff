// A Session runs the view with no terminal.
import system { FakeDisk, FakeLog }
import ./folder
import ./samples

with Fs, Disk, FileInfo, FileControl = FakeDisk.new(), Log = FakeLog.new()

const down = "\x1b[B"
const escape = "\x1b"
const erase = "\x15"

type Window { app: App, session: ui.Session }

fn Window.new() -> Window {
  folder.create("tour", samples.new_tour())
  Window { app: App.new("tour", samples.new_tour()), session: ui.Session.new((80, 24)) }
}

// Types the keys, and returns the screen with its runs of spaces shortened.
fn Window.press(edit self, keys: Str) -> Text {
  @session.send_keys(keys)
  frame = @session.render((edit provider) => with ui.View = edit provider { show(edit @app) })
  frame.text().lines().map(line => line.words().list().join(" ")).join("\n")
}

test "the list shows each item's case and country" {
  var window = Window.new()
  expect window.press("").contains("1 Violin 0.450 185,000.00 Strings UK")
  expect window.press("").contains("7 Scores 31.250 2,100.50 (loose) UK")
}

test "items are repacked by their numbers, and that's saved" {
  var window = Window.new()
  expect window.press("{down}r, 7\rbrass\r").contains("7 Scores 31.250 2,100.50 Brass UK")
  expect window.press("r{erase}3-4\r\r").contains("3 Cello 2.900 96,000.00 (loose) UK")
  expect folder.load("tour").packing
    == Map.of_pairs([(1, "Strings"), (2, "Brass"), (5, "Brass"), (7, "Brass")])
}

test "a mistake keeps the dialog open, and Esc drops it" {
  var window = Window.new()
  expect window.press("r-7\rBox\r").contains("Item 6 isn't on the customs list.")
  expect window.press("\tq\r\r").contains("Type item numbers")
  expect not window.press(escape).contains("Type item numbers") and not window.session.has_quit()
  expect window.app.tour.packing == samples.new_tour().packing
}

test "a change that can't be saved isn't shown as made" {
  var window = Window.new()
  Fs.free_bytes = 0
  expect window.press("r\rBox\r").contains("Nothing was changed")
  expect window.app.tour.packing[1] == "Strings"
  Fs.free_bytes = 1 << 20
  expect window.press("\r").contains("185,000.00 Box")
}
