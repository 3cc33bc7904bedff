// The dialogs. In each, Enter goes on to the next field, and at the last one it submits.
part of view

// Draws the open dialog, if there is one.
fn show_dialog(edit app: App) {
  claim continues(app.tour.ledger, old app.tour.ledger)

  var dialog = app.dialog else return
  var is_submitted = false, is_canceled = false
  action = action_at_y(dialog)
  ui.dialog("dialog", dialog_title(dialog), width: :fixed(64), () => {
    // Only this part scrolls, so that a refusal and the keys are always in sight.
    ui.scroll("fields", takes_focus: action is not none, height: :fit, () => {
      is_submitted = match edit dialog {
        :border(input) => border_fields(edit input, app.tour.ledger.countries())
        :add_vehicle(input) => field("Name", edit input.name, "its registration or flight number")
        :drop_vehicle(choice) | :load_rest(choice) =>
          choose("Vehicle", app.tour.form.vehicles.keys(), edit choice.selected)
        :exception(input) => exception_fields(edit input, app.exception_choices())
        :repack(input) => repack_fields(edit input)
        :correct(input) => correction_fields(edit input)
        :clear_form => confirm_clear(app)
        :complete => confirm_crossing(app)
        :void_reason(input) => field("Reason", edit input.reason, "such as flight canceled")
        :void(id, reason) => confirm_void(app, id, reason)
        :reissue(_) => confirm_reissue()
      }
    })

    if app.problem is some(problem) { ui.text(problem.message, style: alarm) }
    is_canceled = ui.is_pressed(:escape)
    ui.separator()
    key_help(
      if action is some(words) {
        "y {words}, Esc go back"
      } else {
        "Enter go on, Tab next field, Esc cancel"
      }
    )
  })

  app.dialog = dialog
  if is_submitted { app.submit() }
  if is_canceled { app.close_dialog() }
}

fn dialog_title(dialog: Dialog) -> Text {
  match dialog {
    :border(_) => "Border"
    :add_vehicle(input) => if input.mode is :air { "Add a flight" } else { "Add a truck" }
    :drop_vehicle(_) => "Drop a vehicle, with its cases and exceptions"
    :load_rest(_) => "Load all the cases that are waiting"
    :exception(_) => "Exception for this crossing"
    :repack(_) => "Repack"
    :correct(input) => "Correct item {input.number}"
    :clear_form => "Clear the form?"
    :complete => "Complete this crossing?"
    :void_reason(input) => "Void declaration {input.id.number()}"
    :void(id, _) => "Void declaration {id.number()}?"
    :reissue(id) => "Issue declaration {id.number()} again?"
  }
}

// Says what y does, in a dialog that only asks. Enter doesn't confirm, since one too many from the
// last dialog would then do what can't be undone.
fn action_at_y(dialog: Dialog) -> Text? {
  match dialog {
    :clear_form => "clear"
    :complete => "complete"
    :void(_, _) => "void"
    :reissue(_) => "fill the form"
    else => none
  }
}

fn border_fields(edit input: BorderInput, countries: [Name]) -> Bool {
  if field("From", edit input.from, "the country that's being left") { ui.focus("To") }
  if field("To", edit input.to, "the country that's being entered") { ui.focus("Date") }
  is_entered = field("Date", edit input.date, "YYYY-MM-DD")
  ui.text("Countries so far: {countries.join(", ")}", style: faint)
  is_entered
}

fn exception_fields(edit input: ExceptionInput, choices: [Text]) -> Bool {
  if field("Items", edit input.numbers, "such as 3, 10-12") { ui.focus("Are") }
  if choose("Are", choices, edit input.choice.selected) { ui.focus("Note") }
  field("Note", edit input.note, "the reason, if you like")
}

fn repack_fields(edit input: RepackInput) -> Bool {
  if field("Items", edit input.numbers, "such as 3, 10-12") { ui.focus("Into case") }
  field("Into case", edit input.case, "a new or an existing case, or blank for loose")
}

fn correction_fields(edit input: CorrectionInput) -> Bool {
  label_width = "Description ".size
  if field("Description", edit input.description, "what it is", label_width) { ui.focus("Weight") }
  if field("Weight", edit input.weight, "in kg, such as 39.25", label_width) { ui.focus("Value") }
  field("Value", edit input.value, "such as 36500", label_width)
}

fn confirm_clear(app: App) -> Bool {
  ui.text("Its border, loads and exceptions will be discarded.")
  if not app.tour.form.replacing.is_empty() {
    ui.text("It will no longer replace {paperwork.ids_text(app.tour.form.replacing)}.")
  }

  ui.text("The vehicles and the packing stay.")
  ui.is_pressed(:char('y'))
}

fn confirm_crossing(app: App) -> Bool {
  if app.tour.form.border is some(border) {
    ui.text(paperwork.route(border), style: Style { bold: true })
  }

  ui.text("Its declarations can't be changed afterward.")
  show_replacing(app)
  show_lines(app.overview.warnings)
  show_lines(app.overview.loads)
  ui.is_pressed(:char('y'))
}

fn confirm_void(app: App, id: DeclarationId, reason: Name) -> Bool {
  border = app.tour.ledger.border(id)
  ui.text(paperwork.route(border), style: Style { bold: true })
  ui.text(paperwork.vehicle_text(app.tour.ledger.declaration(id).vehicle))
  ui.text("Its items will be recorded in {border.from} again. This can't be undone.")
  ui.text("Reason: {reason}")
  ui.is_pressed(:char('y'))
}

fn confirm_reissue() -> Bool {
  ui.text("The border, loads and exceptions that are on the form now will be discarded.")
  ui.is_pressed(:char('y'))
}

// Returns true at Enter.
fn field(title: Str, edit value: Text, hint: Str, label_width: Size = 11) -> Bool {
  var is_entered = false
  ui.row(() => {
    ui.label(title, style: faint, width: :fixed(label_width))
    is_entered = ui.text_input(title, edit value, placeholder: hint)
  })

  is_entered
}

// Returns true at Enter.
fn choose(title: Str, options: [Text], edit selected: Size) -> Bool {
  ui.row(() => {
    ui.label(title, style: faint, width: :fixed(11))
    selected =
      ui.list(title, options.size, selected, height: :at_most(6), at => ui.label(options[at]))
  })

  ui.is_pressed(:enter)
}
