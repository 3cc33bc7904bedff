// Runs the view on the sample tour, with no terminal.
import extra/term_ui as ui
import ./app { App }
import ./folder
import ./samples
import ./view

pub const down = "\x1b[B"
pub const right = "\x1b[C"
pub const left = "\x1b[D"
pub const home = "\x1b[H"
pub const page_down = "\x1b[6~"
pub const escape = "\x1b"
pub const erase = "\x15"

pub data Window { app: App, session: ui.Session }

pub fn Window.new() -> Window {
  folder.create("tour", samples.new_tour())
  Window.reopen()
}

pub fn Window.reopen() -> Window {
  Window { app: App.new("tour", folder.load("tour")), session: ui.Session.new((80, 24)) }
}

// Types the keys, and returns the screen with its runs of spaces shortened.
pub fn Window.press(edit self, keys: Str) -> Text {
  @session.send_keys(keys)
  frame = @session.render((edit provider) => with ui.View = edit provider { view.show(edit @app) })
  frame.text().lines().map(line => line.words().list().join(" ")).join("\n")
}
