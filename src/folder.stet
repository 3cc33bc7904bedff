// A tour's folder. tour.json is the record, and the pages beside it are written from that, so any
// that a crash leaves out can be written later.
import io
import ./paperwork { Page }
import ./problem { Problem }
import ./tour { Tour }

const changed_outside = "tour.json was changed outside this window, "
  + "so first quit and reopen the tour, or move that file away to keep what's here"

fn record_path(folder: Path) -> Path { "{folder}/tour.json" }

fn abroad_path(folder: Path) -> Path { "{folder}/still-abroad.txt" }

// A tour that's already in the folder is left alone.
pub fn create(folder: Path, tour: Tour) {
  claim never uses files except [io.make_folders, io.save_new]

  io.make_folders(folder) catch e { fail Problem.of_file("can't make the folder", e) }
  io.save_new(record_path(folder), tour.to_json()) catch e {
    if e.reason is :exists { fail Problem { message: "that folder already has a tour" } }

    fail Problem.of_file("can't save the tour", e)
  }
}

// Two copies of the program would overwrite each other's crossings, so take this before loading.
pub fn lock(folder: Path) -> io.Lock {
  io.lock("{folder}/", 0s) catch e {
    if e.reason is :busy {
      fail Problem { message: "that tour is open in another window" }
    }

    fail Problem.of_file("can't open the tour", e)
  }
}

pub fn load(folder: Path) -> Tour {
  bytes = io.read(record_path(folder)) catch e { fail Problem.of_file("can't open the tour", e) }
  Tour.from_json(bytes) catch e { fail Problem { message: "tour.json is damaged: {e.reason}" } }
}

// The lock doesn't stop anyone from restoring a backup, or putting another folder in this one's
// place. A missing record isn't another tour, since there's nothing in it to lose.
fn holds_other_than(folder: Path, tour: Tour) -> Bool {
  bytes = io.read(record_path(folder)) catch e {
    if e.reason is :missing { return false }
    fail Problem.of_file("can't read the tour", e)
  }

  // Parsing is slow, and is only needed for a file that this program didn't lay out.
  if bytes == tour.to_json().bytes { return false }
  recorded = Tour.from_json(bytes) catch _ { return true }
  recorded != tour
}

pub fn save(folder: Path, tour: Tour, replacing: Tour) {
  claim never uses files except [files.read, io.save]

  // **No other tour is overwritten.**
  claim before io.save(_, _, _) {
    last holds_other_than(folder, replacing) returned false
      or last holds_other_than(folder, tour) returned false
  }

  claim before io.save(path, bytes, is_durable) {
    path == record_path(folder) and bytes == tour.to_json().bytes and is_durable
  }

  claim if succeeds { io.save returned _ }

  // The new tour may be there already, if this is tried again after a save that seemed to fail.
  if holds_other_than(folder, replacing) and holds_other_than(folder, tour) {
    fail Problem { message: changed_outside }
  }

  io.save(record_path(folder), tour.to_json()) catch e {
    fail Problem.of_file("can't save the tour", e)
  }
}

// Writes the list of items abroad, and any declarations that are missing. One that's already there
// is never replaced, but it's reported if it isn't what the record says, or isn't in the record.
pub fn write_pages(folder: Path, tour: Tour) {
  // **Completed is final.** The list of items abroad is the only file that this can replace.
  claim never uses files except [files.read, io.make_folders, io.save_new, io.save]
  claim before io.save(path, bytes, _) {
    path == abroad_path(folder) and bytes == paperwork.abroad_text(tour.ledger).bytes
  }

  // **No page holds up another.** Each is tried, whatever became of the rest.
  claim after holds_other_than(_, _) returned false {
    io.save called and every at, crossing in tour.ledger.crossings {
      every vehicle_at in 0..crossing.declarations.size {
        write_once(_, paperwork.declaration_page(tour.ledger, at, vehicle_at)) called
      }
    }
  }

  // No trouble is passed over in silence.
  claim if succeeds {
    io.save returned _ and write_once never failed and write_once never returned false
  }

  // One tour's pages aren't written beside another's record.
  claim before io.save(_, _, _) { last holds_other_than(folder, tour) returned false }
  claim before write_once(_, _) { last holds_other_than(folder, tour) returned false }

  if holds_other_than(folder, tour) { fail Problem { message: changed_outside } }

  ledger = tour.ledger
  var recorded = Set<Text>(), faults = List<Text>()
  {
    io.make_folders("{folder}/declarations")
    for at in 0..ledger.crossings.size {
      for vehicle_at in 0..ledger.crossings[at].declarations.size {
        page = paperwork.declaration_page(ledger, at, vehicle_at)
        recorded.add(page.file_name)
        if not write_once("{folder}/declarations", page) {
          faults.push("{page.file_name} differs from the record")
        }
      }
    }

    io.save(abroad_path(folder), paperwork.abroad_text(ledger))
    for name in io.list_names("{folder}/declarations") {
      if paperwork.is_declaration_name(name) and not recorded.has(name) {
        faults.push("{name} isn't in the record")
      }
    }
  } catch e {
    fail Problem.of_file("can't write the pages", e)
  }

  if faults.first() is some(fault) {
    fail Problem { message: "declarations/{fault}, so move it away" }
  }
}

// Returns whether the file now holds the page.
fn write_once(folder: Path, page: Page) -> Bool {
  path: Path = "{folder}/{page.file_name}"
  if io.exists(path) { return io.read(path) == page.text.bytes }
  io.save_new(path, page.text)
  true
}
