// What the screen shows, and what each key does.
import extra/term_ui as ui
import ./app { App }
import ./customs_list { value_text, weight_text }

const item_columns = [
  ui.TableColumn { title: "No.", width: :fixed(5), align: :right },
  ui.TableColumn { title: "Description", width: :weighted(3) },
  ui.TableColumn { title: "kg", width: :fixed(9), align: :right },
  ui.TableColumn { title: "Value", width: :fixed(13), align: :right },
  ui.TableColumn { title: "Case" },
]

// This runs again after every key, so the state changes only inside a handler.
pub fn show(edit app: App) {
  numbers = app.tour.ledger.list.items.keys()
  app.selected_item = ui.table_list(
    "items",
    item_columns,
    numbers.size,
    app.selected_item,
    (row, column) => {
      item = app.tour.ledger.list.items[numbers[row]]
      cell: Text = match column {
        0 => "{numbers[row]}"
        1 => item.description
        2 => weight_text(item.weight)
        3 => value_text(item.value)
        else => app.tour.packing.get(numbers[row]) else "loose"
      }

      ui.label(cell, align: item_columns[column].align)
    },
  )

  if ui.is_pressed(:char('q'), help: "quit") { ui.quit() }
  ui.key_help()
}
