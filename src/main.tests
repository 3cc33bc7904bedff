// These tests run the real main on a simulated machine.
import extra/tui
import server/scenarios {
  CommandResult, HostProcess, becomes_true, check_all_or_nothing, check_concurrent, main_host,
  power_loss, read_file, wait, run_command, start_command, write_file,
}
import ./samples

const new_command = "new tour --list list.csv --holder Sinfonia --home UK --currency GBP"

fn screen(process: HostProcess) -> Text {
  var pane = tui.Pane.new(80, 24, 0)
  _ = pane.push(process.terminal_output().bytes)
  pane.frame(0).text()
}

// Types the keys, and waits for the screen to show the text.
fn press(process: HostProcess, keys: Str, expected: Str) {
  process.type_text(keys)
  expect becomes_true(5s, () => screen(process).contains(expected))
}

fn with_new_tour(scene: fn()) {
  scenarios.run(main, autostart: false, () => {
    write_file("list.csv", samples.list_csv)
    expect run_command(new_command) == CommandResult {
      stdout: "The tour starts in UK with 6 items, 38.910 kg, GBP 328,300.50.\nLoose items: 7.\n",
    }

    scene()
  })
}

fn open_window() -> HostProcess {
  process = start_command("open tour", has_terminal: true)
  press(process, "", "Strings")
  process
}

fn gave_terminal_back(process: HostProcess) -> Bool {
  process.terminal_output().contains("\x1b[?1049l")
}

fn refused(message: Str) -> CommandResult {
  CommandResult { exit_code: 1, stderr: "crossings: {message}\n" }
}

test "q quits, and Ctrl-C isn't a success" with scenarios {
  with_new_tour(() => {
    (key, code) = each(("q", 0), ("\x03", 130))
    process = open_window()
    process.type_text(key)
    expect process.wait_for_exit(5s) == code and gave_terminal_back(process)
  })
}

test "a tour isn't started twice, or from a bad list" with scenarios {
  with_new_tour(() => {
    expect run_command(new_command) == refused("that folder already has a tour")
    write_file("list.csv", "{samples.list_csv}\n1,Tuba,9,4000,")
    expect run_command(new_command.replace("tour", "other"))
      == refused("the list can't be used: item 1 is listed twice")
    expect read_file("other/tour.json") is none
  })
}

test "a heading that's there twice starts no tour, even if it isn't used" with scenarios {
  scenarios.run(main, autostart: false, () => {
    write_file("list.csv", "number,description,weight,value,notes,notes\n1,Harp,37,34000,a,b\n")
    expect run_command(new_command)
      == refused("the list can't be used: two columns have the same name, on line 1")
    main_host().edit_disk(disk => expect not disk.folders.has("tour"))
  })
}

test "a list whose unclosed quote swallows rows starts no tour" with scenarios {
  (list, line) = each(
    (
      """
        number,description,weight,value,case
        1,"Viola,0.6,9000,Strings
        2,Cello,3,20000,Strings
        3,Cymbal 18",2,400,Percussion
        4,Gong,10,900,Percussion
        """,
      2,
    ),
    (
      """
        number,description,weight,value,case,notes
        1,Harp,37,34000,Harp,
        2,Viola,0.6,9000,Strings,"on loan
        3,Cello,3,20000,Strings,
        4,Cymbal,2,400,Percussion,18"
        """,
      3,
    ),
  )

  scenarios.run(main, autostart: false, () => {
    write_file("list.csv", list)
    expect run_command(new_command) == refused(
      "the list can't be used: a quote may be unclosed on line {line} "
        + "(a row has to be one line, with no line break in a cell)"
    )

    expect read_file("tour/tour.json") is none
  })
}

// Starts a tour from this list, and expects these lines to be all that's printed.
fn expect_printed(list: Str, lines: [Text]) {
  scenarios.run(main, autostart: false, () => {
    write_file("list.csv", list)
    expect run_command(new_command) == CommandResult { stdout: lines.join("\n") + "\n" }
  })
}

test "empty columns and rows aren't mentioned" with scenarios {
  list = """
    number,description,weight,value,Case,,
    1,"Viola, Hill",0.6,9000,Strings,,
    ,,,,,,
    3,"Cymbal 18\"\"",2,400,Percussion,,

    """

  expect_printed(list.replace("\n", "\r\n"), [
    "The tour starts in UK with 2 items, 2.600 kg, GBP 9,400.00.",
  ])
}

test "the columns that aren't used are named, and so are the loose items" with scenarios {
  list = """
    number,description, Quantity ,weight,value,Cases,
    1,Music stands,40,100,2400,Stage,
    2,Cello,1,3,20000,Strings,insured
    4,Gong,1,10,900,Stage,
    """

  expect_printed(list, [
    "The tour starts in UK with 3 items, 113.000 kg, GBP 23,300.00.",
    "Columns not used: Quantity, Cases, column 7.",
    "Loose items: 1-2, 4.",
  ])
}

test "a heading can't send codes to the terminal" with scenarios {
  expect_printed("number,description,weight,value,case,\x1b[2J\n1,Harp,1,1,Box,", [
    "The tour starts in UK with 1 item, 1.000 kg, GBP 1.00.",
    "Columns not used: \u{fffd}[2J.",
  ])
}

test "the demo list has one loose item" with scenarios {
  expect_printed(samples.demo_csv, [
    "The tour starts in UK with 22 items, 335.930 kg, GBP 751,420.50.",
    "Loose items: 22.",
  ])
}

// A column that's added to the sample list: its heading, and which of its cells has something in
// it.
type Heading = empty | named | spaced | near_miss
type Extras = List<(Heading, Filled)> where it.size <= 3
type Filled = no_row | first_row | last_row

test "every column is used, named or wholly blank" (before: Extras, after: Extras) with scenarios {
  var rows = samples.list_csv.lines().map(line => line.split(',').map(cell => copy cell))
  var named = List<Text>()
  for at, (heading, filled) in before + after {
    column = if at < before.size { at } else { rows[0].size }
    written = match heading {
      :empty => ""
      :named => "Note {at}"
      :spaced => " \tÜbung  {at} "
      :near_miss => "Case{"s".repeat(at + 1)}"
    }

    for edit row in rows { row.insert(column, " ") }
    rows[0][column] = written
    if filled is not :no_row {
      rows[if filled is :first_row { 1 } else { 6 }][column] = "x"
    }

    if heading is not :empty {
      named.push(written.trim())
    } else if filled is not :no_row {
      named.push("column {column + 1}")
    }
  }

  var lines: List<Text> = ["The tour starts in UK with 6 items, 38.910 kg, GBP 328,300.50."]
  if not named.is_empty() { lines.push("Columns not used: {named.join(", ")}.") }
  expect_printed(rows.map(row => row.join(",")).join("\n"), lines + ["Loose items: 7."])
}

test "a missing or damaged tour is reported and left alone" with scenarios {
  with_new_tour(() => {
    expect run_command("open other").stderr.starts_with("crossings: can't open the tour")
    write_file("tour/tour.json", "shopping list")
    outcome = run_command("open tour", has_terminal: false)
    expect outcome.exit_code == 1 and outcome.stderr.starts_with("crossings: tour.json is damaged")
    expect read_file("tour/tour.json") == "shopping list"
  })
}

test "it says so if there's no terminal" with scenarios {
  with_new_tour(() => {
    outcome = run_command("open tour")
    expect outcome.exit_code == 1 and outcome.stderr.contains("can't use the terminal")
  })
}

test "a tour is open in one window at a time" with scenarios {
  with_new_tour(() => {
    first = open_window()
    expect run_command("open tour") == refused("that tour is open in another window")
    first.signal(:term)
    expect first.wait_for_exit(10s) is not none and gave_terminal_back(first)
    _ = open_window()
  })
}

test "whatever fails, a tour is started wholly or not at all" with scenarios {
  with_new_tour(() => check_all_or_nothing(new_command.replace("tour", "other")))
}

test "of two runs that start one tour at once, one wins" with scenarios {
  with_new_tour(() => {
    command = new_command.replace("tour", "other")
    check_concurrent(command, command.replace("UK", "Spain"))
  })
}

// What the screen said of a change, before the power failed.
data Answer { was_confirmed: Bool, was_refused: Bool }

// Types the key that makes a change while anything may fail, and then cuts the power.
fn press_through_faults(process: HostProcess, key: Str, confirmation: Str) -> Answer {
  var shown = ""
  simulate(() => {
    process.type_text(key)
    wait(5s)
    shown = screen(process)
  })

  power_loss()
  Answer {
    was_confirmed: shown.contains(confirmation),
    was_refused: shown.contains("Try that again"),
  }
}

// A change that was confirmed has to be kept, and one that was refused mustn't be.
fn Answer.was_true(self, is_kept: Bool) -> Bool {
  if is_kept { not @was_refused } else { not @was_confirmed }
}

test "whatever fails, a crossing has all of its pages or is still on the form" with scenarios {
  with_new_tour(() => {
    first = open_window()
    press(first, "b\rFrance\r2027-03-01\rtLorry\rfPlane\r12c", "Complete this crossing?")
    answer = press_through_faults(first, "y", "Crossing 1 is complete.")

    shown = screen(open_window())
    is_complete = shown.contains("Crossing 2:")
    expect answer.was_true(is_kept: is_complete)
    expect is_complete or shown.contains("[2] Plane (by air): 2 items")
    for (file, items) in [
      ("declarations/001-1-truck", "1-3"),
      ("declarations/001-2-air", "4-5"),
      ("still-abroad", "1-5"),
    ] {
      expect (read_file("tour/{file}.txt") else "").contains("Items    {items}\n") == is_complete
    }
  })
}

test "whatever fails, a declaration is void with its notice or is still in force" with scenarios {
  with_new_tour(() => {
    first = open_window()
    press(first, "b\rFrance\r2027-03-01\rtLorry\rfPlane\r12cy", "Crossing 1 is complete.")
    page = read_file("tour/declarations/001-1-truck.txt")
    press(first, "\x1b[C\x1b[Cvstrike\r", "Void declaration 1.1?")
    answer = press_through_faults(first, "y", "Declaration 1.1 is void.")

    second = open_window()
    press(second, "\x1b[C\x1b[C", "DECLARATION 1.1")
    is_void = screen(second).contains("VOID DECLARATION")
    expect answer.was_true(is_kept: is_void)
    expect read_file("tour/declarations/001-1-truck.txt") == page
    notice = read_file("tour/declarations/001-1-truck-void.txt")
    expect if is_void { (notice else "").ends_with("Reason   strike\n") } else { notice is none }
    expect (read_file("tour/still-abroad.txt") else "").contains(
      if is_void { "Items    4-5\n" } else { "Items    1-5\n" }
    )
  })
}

test "whatever fails, a correction is on the list of items abroad or wasn't made" with scenarios {
  with_new_tour(() => {
    first = open_window()
    press(first, "b\rFrance\r2027-03-01\rtLorry\r1cy", "Crossing 1 is complete.")
    page = read_file("tour/declarations/001-1-truck.txt")
    press(first, "\x1b[Ce\r\x157.5\r", "7.5")
    answer = press_through_faults(first, "\r", "Item 1 is corrected.")

    shown = screen(open_window())
    is_corrected = shown.contains("11.010")
    expect answer.was_true(is_kept: is_corrected)
    expect is_corrected or shown.contains("3.960")
    expect (read_file("tour/still-abroad.txt") else "").contains(
      if is_corrected { "11.010 kg" } else { "3.960 kg" }
    )

    expect read_file("tour/declarations/001-1-truck.txt") == page
    expect not shown.contains("Check the pages") and read_file("list.csv") == samples.list_csv
  })
}
