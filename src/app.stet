// The state of the interface, and what the user can do to it.
import ./customs_list { Number }
import ./folder
import ./names { Name }
import ./overview { Overview }
import ./problem { Problem }
import ./ranges
import ./tour { Tour }

// A dialog holds what has been typed into it so far.
pub type Dialog = | repack(RepackEntry)

pub data RepackEntry { numbers: Text, case: Text = "" }

// The state is copied at every key, so its large parts are shared.
pub type App {
  folder: Path,
  pub readonly tour: Frozen<Tour>,
  pub readonly overview: Frozen<Overview>,
  pub selected_item: Size = 0,
  pub dialog: Dialog? = none,
  // Why the last thing that the user asked for wasn't done.
  pub problem: Text = "",
}

pub fn App.new(folder: Path, tour: Tour) -> App {
  App { folder, overview: Frozen.of(Overview.new(tour)), tour: Frozen.of(tour) }
}

// Every change to the tour goes through here, and is shown only once it's saved.
fn App.change(edit self, apply: fn(edit Tour) fails Problem) {
  var changed = copy @tour.value
  apply(edit changed)
  folder.save(@folder, changed) catch e {
    fail Problem { message: "Nothing was changed: {e.message}" }
  }

  @overview = Frozen.of(Overview.new(changed))
  @tour = Frozen.of(changed)
}

pub fn App.open(edit self, dialog: Dialog) {
  @dialog = dialog
  @problem.clear()
}

pub fn App.close_dialog(edit self) {
  @dialog = none
  @problem.clear()
}

// Acts on the open dialog. If that's refused, it stays open to be corrected.
pub fn App.submit(edit self) {
  dialog = @dialog else return
  {
    match dialog {
      :repack(entry) => @repack(entry)
    }

    @close_dialog()
  } catch e {
    @problem = e.message
  }
}

fn App.repack(edit self, entry: RepackEntry) {
  numbers = @read_numbers(entry.numbers)
  case = read_optional_name(entry.case, "case")
  @change((edit tour) => tour.repack(numbers, case))
}

fn App.read_numbers(self, typed: Str) -> List<Number> {
  parsed = ranges.parse(typed) else fail Problem { message: "Type item numbers, such as 3, 10-12." }
  @tour.listed(parsed) catch refusal { fail Problem { message: refusal.message() } }
}

fn read_name(typed: Str, what: Str) -> Name {
  names.read(typed) else fail Problem { message: "Type the {what} as plain text." }
}

fn read_optional_name(typed: Str, what: Str) -> Name? {
  if typed.is_blank() { none } else { read_name(typed, what) }
}
