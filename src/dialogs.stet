// The dialogs. In each, Enter goes on to the next field, and at the last one it submits.
part of view

// Draws the open dialog, if there is one.
fn show_dialog(edit app: App) {
  var dialog = app.dialog else return
  var is_submitted = false, is_canceled = false
  ui.dialog("dialog", dialog_title(dialog), width: :fixed(64), () => {
    is_submitted = match edit dialog {
      :repack(entry) => repack_fields(edit entry)
    }

    if not app.problem.is_empty() { ui.text(app.problem, style: alarm) }
    is_canceled = ui.is_pressed(:escape, help: "cancel")
    ui.separator()
    ui.key_help()
  })

  app.dialog = dialog
  if is_submitted { app.submit() }
  if is_canceled { app.close_dialog() }
}

fn dialog_title(dialog: Dialog) -> Text {
  match dialog {
    :repack(_) => "Repack"
  }
}

fn repack_fields(edit entry: RepackEntry) -> Bool {
  if field("Items", edit entry.numbers, "such as 3, 10-12") { ui.focus("Into case") }
  field("Into case", edit entry.case, "a new or an existing case, or blank for loose")
}

// Returns true at Enter.
fn field(title: Str, edit value: Text, hint: Str) -> Bool {
  var is_entered = false
  ui.row(() => {
    ui.label(title, style: faint, width: :fixed(11))
    is_entered = ui.text_input(title, edit value, placeholder: hint)
  })

  is_entered
}
