// crossings new FOLDER --list FILE --holder NAME --home COUNTRY --currency CODE
// crossings open FOLDER
import cli
import io
import printf
import screen_io { ScreenIo }
import system
import terminal
import extra/term_ui as ui
import ./app { App }
import ./customs_list { Corrections, CustomsList }
import ./folder
import ./names { Name }
import ./paperwork
import ./problem { Problem }
import ./ranges
import ./tour { Tour }
import ./view

// These are the only ways that a file is written.
claim never uses files except [
  files.read,
  folder.lock,
  folder.create,
  folder.save,
  folder.write_pages,
]

claim never uses folder.save except [App.change]

// Records which of an orchestra's instruments and cases cross each border.
type Command =
  | new(folder: cli.File, NewTour)  // start a tour from its customs list
  | open(folder: cli.File)          // fill in the tour's crossings

data NewTour {
  list: cli.File,  // CSV with the columns number, description, weight, value and case
  holder: Name,    // who is named on the declarations
  home: Name,      // the country where everything starts
  currency: Name,  // of the values on the list
}

Command is cli.Cli

NewTour is cli.Cli {
  list as "--list FILE",
  holder as "--holder NAME",
  home as "--home COUNTRY",
  currency as "--currency CODE"
}

// How long the program has to finish after a signal such as SIGTERM.
const time_to_stop = 5s

fn start_tour(path: Path, options: NewTour) -> u8 {
  text = io.read_text(options.list.path()) catch e {
    fail Problem.of_file("can't read the list", e)
  }

  (items, packing, unused_columns) = customs_list.read_csv(text) catch e {
    fail Problem { message: "the list can't be used: {e.reason}" }
  }

  list = CustomsList {
    holder: names.tidy(options.holder),
    home: names.tidy(options.home),
    currency: names.tidy(options.currency),
    items,
  }

  folder.create(path, Tour.new(list, packing))
  total = paperwork.totals_text(list, Corrections(), items.keys())
  Console.print("The tour starts in {list.home} with {total}.")
  if not unused_columns.is_empty() {
    Console.print("Columns not used: {printf.replace_control_chars(unused_columns.join(", "))}.")
  }

  loose = items.keys().filter(number => not packing.has(number))
  if not loose.is_empty() { Console.print("Loose items: {ranges.print(loose)}.") }
  0
}

fn open_tour(path: Path) -> u8 {
  _lock = folder.lock(path)
  var app = App.new(path, folder.load(path))

  // The last run may have stopped before it wrote them. The screen reports a failure.
  _ = app.write_pages()
  (ending, received) = terminal.full_screen(time_to_stop, screen => with ScreenIo = screen.io() {
    ui.run(edit app, (edit draft, edit provider) => with ui.View = edit provider {
      view.show(edit draft)
    })
  }) catch e {
    fail Problem { message: "can't use the terminal: {e}" }
  }

  // If a signal stopped the program, it exits by that signal once main has returned.
  if received is some(signal) { Signals.exit_with_signal(signal) }
  match ending {
    :quit => 0
    :interrupted => 130  // as a shell reports Ctrl-C
  }
}

fn main() -> u8 {
  command = cli.read<Command>("crossings") catch e { return cli.report(e) }
  {
    match command {
      :new(place, options) => start_tour(place.path(), options)
      :open(place) => open_tour(place.path())
    }
  } catch e {
    io.report(1, "crossings: {system.unquoted_line(e.message)}")
  }
}
