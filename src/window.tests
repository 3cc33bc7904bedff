// Runs the view on the sample tour, with no terminal, and reads the files that it writes.
import io
import system
import extra/term_ui as ui
import ./app { App, Tab }
import ./folder
import ./samples
import ./view

pub const down = "\x1b[B"
pub const right = "\x1b[C"
pub const left = "\x1b[D"
pub const home = "\x1b[H"
pub const page_down = "\x1b[6~"
pub const escape = "\x1b"
pub const erase = "\x15"

// Enters a crossing to France, with a truck and a flight.
pub const to_france = "b\rFrance\r2027-03-01\rtNX21 ORC\rfAF 1281\r"

pub data Window { app: App, session: ui.Session }

pub fn Window.new(csv: Str = samples.list_csv) -> Window {
  folder.create("tour", samples.new_tour(csv))
  Window.reopen()
}

// Opens the new tour of README.md.
pub fn Window.demo() -> Window { Window.new(samples.demo_csv) }

pub fn Window.reopen() -> Window {
  Window { app: App.new("tour", folder.load("tour")), session: ui.Session.new((80, 24)) }
}

// The program wrote these files at step 6 of README.md, before it could void or correct anything.
const old_tour = embed "../test/old_tour/"

pub fn unpack_old_tour() {
  io.make_folders("tour/declarations")
  for (name, bytes) in old_tour { io.save(system.any_path("tour/{name}"), bytes) }
}

// Returns the lines of a page or a screen, with their runs of spaces shortened.
pub fn unpadded_lines(text: Str) -> List<Text> {
  text.lines().map(line => line.words().list().join(" "))
}

// Types the keys, and returns the screen without its padding.
pub fn Window.press(edit self, keys: Str) -> Text {
  @session.send_keys(keys)
  frame = @session.render((edit provider) => with ui.View = edit provider { view.show(edit @app) })
  unpadded_lines(frame.text()).join("\n")
}

// Goes to this page, and types the keys.
pub fn Window.press_on(edit self, tab: Tab, keys: Str) -> Text {
  distance = Int(tab) - Int(@app.tab)
  arrow = if distance < 0 { left } else { right }
  @press(arrow.repeat(distance.abs()) + keys)
}

// Selects the declaration with this number, and types the keys.
pub fn Window.press_at(edit self, number: Str, keys: Str) -> Text {
  row = @app.overview.declarations.find_where(listed => listed.id.number() == number)
    else panic("there's no {number}")
  @press_on(:declarations, "{home}{down.repeat(row)}{keys}")
}

// Opens the dialog that corrects this item of the demo list, and types the keys.
pub fn Window.correct(edit self, number: Int, keys: Str) -> Text {
  @press_on(:items, "{home}{down.repeat(number - 1)}e{keys}")
}

// Single keys, and pieces of what the dialogs ask for.
const stray_keys: List<Text> = "bntfdaxrcveyw0123 \t\r\r\r".char_list().map(key => "{key}")
  + [down, right, left, escape, erase, "1-5\r", "7\r", "UK\r", "Spain\r", "2027-03-02\r", "cy"]
  + ["{right}{right}", "vfog\ry", "ey", "ny", "{right}e\r{erase}7\r\r"]

pub fn Window.press_stray(edit self, pick: u8) { _ = @press(stray_keys[pick % stray_keys.size]) }

const readme_steps: List<Text> = [
  "b\rFrance\r2027-03-01\r",
  "tNX21 ORC\rfAF 1281\r",
  "2a\r",
  "x22\r{down}\r\rcy",
  "b\rSpain\r2027-03-04\rr22\rStage\ra\r",
  "x13\r\rbeing mended\rcy",
]

pub fn Window.do_steps(edit self, first: Int, last: Int) {
  _ = @press_on(:crossing, readme_steps[first - 1..last].join(""))
}

pub fn page(name: Str) -> Text { io.read_text("tour/declarations/{name}") }

pub fn abroad_page() -> Text { io.read_text("tour/still-abroad.txt") }

// Returns the lines of the list of items abroad, without its title, tables and blank lines.
pub fn abroad_summary() -> List<Text> {
  abroad_page()
    .lines()
    .filter(line => not line.is_empty() and line[0] != ' ' and not line.starts_with("No."))
    .map(line => copy line)[1..]
}

// Returns the lines of the form that begin with this, without the panel's frame and scroll bar.
pub fn lines_from(screen: Str, start: Str) -> List<Text> {
  screen.lines()
    .map(line => copy line.replace("│", "").replace("┃", "").trim())
    .filter(line => line.starts_with(start))
}
