// What the screen shows, and what each key does. The view runs again after every key, so the state
// changes only inside a handler.
import extra/term_ui as ui
import extra/tui { Style }
import ./app { App, Dialog, RepackEntry }
import ./customs_list { value_text, weight_text }

part dialogs

const faint = Style { dim: true }
const alarm = Style { color: :red, bold: true }

const item_columns = [
  ui.TableColumn { title: "No.", width: :fixed(5), align: :right },
  ui.TableColumn { title: "Description", width: :weighted(5) },
  ui.TableColumn { title: "kg", width: :fixed(9), align: :right },
  ui.TableColumn { title: "Value", width: :fixed(13), align: :right },
  ui.TableColumn { title: "Case", width: :weighted(2) },
  ui.TableColumn { title: "Recorded in", width: :weighted(3) },
]

pub fn show(edit app: App) {
  items_tab(edit app)
  if ui.is_pressed(:char('q'), help: "quit") { ui.quit() }
  ui.key_help()
  show_dialog(edit app)
}

fn items_tab(edit app: App) {
  count = app.overview.items.size
  app.selected_item = ui.table_list(
    "items",
    item_columns,
    count,
    app.selected_item,
    (row, column) => {
      ui.label(item_cell(app, row, column), align: item_columns[column].align)
    },
  )

  selected = app.overview.items.get(app.selected_item) else return
  numbers = "{selected.number}"
  if ui.is_pressed(:char('r'), help: "repack") { app.open(:repack(RepackEntry { numbers })) }
}

fn item_cell(app: App, row: Size, column: Size) -> Text {
  number = app.overview.items[row].number
  item = app.tour.ledger.list.items[number]
  match column {
    0 => "{number}"
    1 => item.description
    2 => weight_text(item.weight)
    3 => value_text(item.value)
    4 => app.tour.packing.get(number) else "(loose)"
    else => app.overview.items[row].country
  }
}
