// What the screen shows, and what each key does. The view runs again after every key, so the state
// changes only inside a handler.
import extra/term_ui as ui
import extra/tui { Run, Style }
import ./app {
  App, BorderInput, Choice, CorrectionInput, Dialog, ExceptionInput, RepackInput, Tab, VehicleInput,
}
import ./crossings { DeclarationId }
import ./customs_list { value_text, weight_text }
import ./ledger { continues }
import ./names { Name }
import ./overview { Line, Tone }
import ./paperwork

part dialogs

const faint = Style { dim: true }
const alarm = Style { color: :red, bold: true }

const item_columns = [
  ui.TableColumn { title: "No.", width: :fit, align: :right },
  ui.TableColumn { title: "Description", width: :weighted(5) },
  ui.TableColumn { title: "kg", width: :fit, align: :right },
  ui.TableColumn { title: "Value", width: :fit, align: :right },
  ui.TableColumn { title: "Case", width: :weighted(2) },
  ui.TableColumn { title: "Recorded in", width: :weighted(3) },
]

const case_columns = [
  ui.TableColumn { title: "Case" },
  ui.TableColumn { title: "Items" },
  ui.TableColumn { title: "kg", width: :fit, align: :right },
  ui.TableColumn { title: "Recorded in" },
  ui.TableColumn { title: "Vehicle" },
]

const crossing_help = "b border, n clear, t truck, f flight, d drop vehicle, 1-9/Space load, "
  + "0 unload, a load all, x exception, r repack, Tab pane, c complete"

table title_of(tab: Tab) -> Str {
  :crossing     => "Crossing"
  :items        => "Items"
  :declarations => "Declarations"
  :abroad       => "Abroad"
}

table keys_of(tab: Tab) -> Str {
  :crossing     => crossing_help
  :items        => "x exception, r repack, e correct"
  :declarations => "↑↓ move, Tab pane, v void, e issue again, w write pages"
  :abroad       => "↑↓ scroll, w write pages"
}

pub fn show(edit app: App) {
  // No key swaps the app for one with another tour.
  claim continues(app.tour.ledger, old app.tour.ledger)
  claim never uses App.new

  ui.row(gap: 2, () => {
    var selected: Size = Int(app.tab)
    ui.tabs("tabs", Tab.all.map(title_of), edit selected, takes_focus: false)
    app.tab = Tab.all[selected]
    if app.overview.left_behind_count > 0 {
      count = app.overview.left_behind_count.with_noun("item", "items")
      ui.label("{count} left behind", style: style_of(:warning), align: :right, width: :fill)
    } else {
      ui.label(app.tour.ledger.list.holder, style: faint, align: :right, width: :fill)
    }
  })

  tab = app.tab
  match tab {
    :crossing => crossing_tab(edit app)
    :items => items_tab(edit app)
    :declarations => declarations_tab(edit app)
    :abroad => show_page("abroad", app.overview.abroad)
  }

  if not app.success.is_empty() { ui.text(app.success, style: Style { color: :green }) }
  if app.dialog is none and app.problem is some(problem) { ui.text(problem.message, style: alarm) }
  key_help("{keys_of(tab)}, ←→ page, q quit")
  if ui.is_pressed(:char('w')) { app.write_pages_again() }
  if ui.is_pressed(:char('q')) { ui.quit() }
  show_dialog(edit app)
}

// Draws a list such as "r repack, q quit". The library's help has one row, which is too few.
fn key_help(keys: Str) {
  var runs = List<Run>()
  for hint in keys.split_text(", ") {
    (key, action) = hint.cut(' ')

    // Spaces that don't break keep each key beside its words.
    words = " {action else ""}".replace(" ", "\u{a0}")
    runs.push(Run { text: key, style: Style { bold: true } })
    runs.push(Run { text: "{words}  ", style: faint })
  }

  ui.styled_text(runs)
}

fn crossing_tab(edit app: App) {
  claim continues(app.tour.ledger, old app.tour.ledger)

  route = if app.tour.form.border is some(border) {
    paperwork.route(border)
  } else {
    "press b to enter the border"
  }

  ui.panel("Crossing {app.tour.ledger.crossings.size + 1}: {route}", height: :fill, () => {
    count = app.overview.cases.size
    app.selected_case = ui.table_list(
      "cases",
      case_columns,
      count,
      app.selected_case,
      (row, column) => {
        ui.label(case_cell(app, row, column), align: case_columns[column].align)
      },
    )
  })

  ui.panel("To declare", height: :percent(42), () => ui.scroll("summary", () => {
    if app.overview.loads.is_empty() {
      ui.text("Press t to add a truck, or f to add a flight.", style: faint)
    }

    show_replacing(app)
    show_lines(app.overview.errors)
    show_lines(app.overview.warnings)
    show_lines(app.overview.loads)
    show_lines(app.overview.exceptions)
  }))

  crossing_keys(edit app)
}

fn case_cell(app: App, row: Size, column: Size) -> Text {
  case = app.overview.cases[row]
  match column {
    0 => case.name
    1 => case.numbers
    2 => weight_text(case.weight)
    3 => case.countries.join(", ")
    else => app.tour.form.loads.get(case.name) else "-"
  }
}

fn crossing_keys(edit app: App) {
  if ui.is_pressed(:char('b')) { app.open(:border(app.border_input())) }
  if ui.is_pressed(:char('n')) { app.open(:clear_form) }
  if ui.is_pressed(:char('t')) { app.open(:add_vehicle(VehicleInput { mode: :truck })) }
  if ui.is_pressed(:char('f')) { app.open(:add_vehicle(VehicleInput { mode: :air })) }
  if ui.is_pressed(:char('d')) { app.open(:drop_vehicle(Choice {})) }
  if ui.is_pressed(:char('a')) { app.open(:load_rest(Choice {})) }
  item_keys(edit app, "")
  if ui.is_pressed(:char('c')) { app.ask_to_complete() }
  if ui.is_pressed(:char(' ')) { app.cycle_vehicle() }
  if ui.is_pressed(:char('0')) { app.load_and_advance(none) }
  for at, digit in "123456789".char_list() {
    if ui.is_pressed(:char(digit)) { app.load_and_advance(at) }
  }
}

fn show_replacing(app: App) {
  if app.tour.form.replacing.is_empty() { return }
  ui.text("Replacing {paperwork.ids_text(app.tour.form.replacing)}", style: Style { bold: true })
}

fn show_lines(lines: [Line]) {
  for line in lines { ui.text(line.text, style: style_of(line.tone)) }
}

table style_of(tone: Tone) -> Style {
  :plain   => Style {}
  :detail  => Style { color: :cyan }
  :warning => Style { color: :yellow }
  :error   => alarm
}

fn items_tab(edit app: App) {
  count = app.overview.items.size
  app.selected_item = ui.table_list(
    "items",
    item_columns,
    count,
    app.selected_item,
    (row, column) => {
      ui.label(item_cell(app, row, column), align: item_columns[column].align)
    },
  )

  selected = app.overview.items.get(app.selected_item) else return
  number = selected.number
  item_keys(edit app, "{number}")
  if ui.is_pressed(:char('e')) { app.open(:correct(app.correction_input(number))) }
}

// The dialogs start with these numbers typed in.
fn item_keys(edit app: App, numbers: Str) {
  if ui.is_pressed(:char('x')) { app.open(:exception(ExceptionInput { numbers })) }
  if ui.is_pressed(:char('r')) { app.open(:repack(RepackInput { numbers })) }
}

fn item_cell(app: App, row: Size, column: Size) -> Text {
  number = app.overview.items[row].number
  item = app.tour.details(number)
  match column {
    0 => "{number}"
    1 => item.description
    2 => weight_text(item.weight)
    3 => value_text(item.value)
    4 => app.tour.packing.get(number) else "(loose)"
    else => app.overview.items[row].country
  }
}

fn declarations_tab(edit app: App) {
  claim continues(app.tour.ledger, old app.tour.ledger)

  count = app.overview.declarations.size
  if count == 0 {
    return show_page("declaration", ["No crossing has been completed yet."])
  }

  app.selected_declaration = ui.list(
    "declarations",
    count,
    app.selected_declaration,
    height: :at_most(4),
    at => { ui.label(app.overview.declarations[at].title) },
  )

  row = app.overview.declarations[app.selected_declaration]
  id = row.id
  shown =
    paperwork.notice_page(app.tour.ledger, id) else paperwork.declaration_page(app.tour.ledger, id)
  show_page(row.title, shown.text.lines().map(line => copy line))
  if ui.is_pressed(:char('v')) { app.ask_to_void(id) }
  if ui.is_pressed(:char('e')) { app.ask_to_reissue(id) }
}

fn show_page(name: Str, lines: [Text]) {
  ui.separator()
  ui.scroll_list(name, lines.size, at => ui.text(lines[at]))
  ui.separator()
}
