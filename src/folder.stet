// A tour's folder. tour.json is the record, and the pages beside it are written from that, so any
// that a crash leaves out can be written later.
import io
import ./crossings { DeclarationId }
import ./ledger { Ledger }
import ./paperwork { Page }
import ./problem { Problem }
import ./tour { Tour }

const changed_outside = "tour.json was changed outside this window, "
  + "so first quit and reopen the tour, or move that file away to keep what's here"

fn record_path(folder: Path) -> Path { "{folder}/tour.json" }

// With `inside`, a save refuses a link, which might lead to a declaration or to the record.
fn abroad_path(folder: Path) -> Path {
  folder.inside("still-abroad.txt") else panic("the tour's folder has a name")
}

// A tour that's already in the folder is left alone.
pub fn create(folder: Path, tour: Tour) {
  claim never uses files except [io.exists, io.make_folders, io.save_new]

  io.make_folders(folder) catch e { fail Problem.of_file("can't make the folder", e) }
  io.save_new(record_path(folder), tour.to_json()) catch e {
    if e.reason is :exists { fail Problem { message: "that folder already has a tour" } }

    problem = Problem.of_file("can't save the tour", e)
    if (io.exists(record_path(folder)) catch _ { true }) {
      fail Problem {
        message: "the tour may have been kept, so try again or open it to see: {problem.message}",
        may_be_kept: true,
      }
    }

    fail problem
  }
}

// Two copies of the program would overwrite each other's crossings, so take this before loading.
pub fn lock(folder: Path) -> io.Lock {
  io.lock("{folder}/", 0s) catch e {
    if e.reason is :busy {
      fail Problem { message: "that tour is open in another window" }
    }

    fail Problem.of_file("can't open the tour", e)
  }
}

pub fn load(folder: Path) -> Tour {
  bytes = io.read(record_path(folder)) catch e { fail Problem.of_file("can't open the tour", e) }
  Tour.from_json(bytes) catch e { fail Problem { message: "tour.json is damaged: {e.reason}" } }
}

// The lock doesn't stop anyone from restoring a backup, or putting another folder in this one's
// place. A missing record isn't another tour, since there's nothing in it to lose.
fn holds_other_than(folder: Path, tour: Tour) -> Bool {
  bytes = io.read(record_path(folder)) catch e {
    if e.reason is :missing { return false }
    fail cant_read(e)
  }

  // Parsing is slow, and is only needed for a file that this program didn't lay out.
  if bytes == tour.to_json().bytes { return false }
  recorded = Tour.from_json(bytes) catch _ { return true }
  recorded != tour
}

pub fn save(folder: Path, tour: Tour, replacing: Tour) {
  claim never uses files except [files.read, io.save]

  // **No other tour is overwritten.**
  claim before io.save(_, _, _) {
    last holds_other_than(folder, replacing) returned false
      or last holds_other_than(folder, tour) returned false
  }

  claim before io.save(path, bytes, is_durable) {
    path == record_path(folder) and bytes == tour.to_json().bytes and is_durable
  }

  claim if succeeds { io.save returned _ }

  // **Refused is unchanged.** It's only a plain refusal if nothing was written, or the record was
  // found to be as it was afterward.
  claim if fails Problem { may_be_kept: false, .. } {
    io.save never called or last is_as_it_was(folder, replacing, _) returned true
  }

  had_record = io.exists(record_path(folder)) catch e { fail cant_read(e) }

  // The new tour may be there already, if this is tried again after a save that seemed to fail.
  if holds_other_than(folder, replacing) and holds_other_than(folder, tour) {
    fail Problem { message: changed_outside }
  }

  io.save(record_path(folder), tour.to_json()) catch e {
    problem = Problem.of_file("can't save the tour", e)
    if is_as_it_was(folder, replacing, had_record) { fail problem }
    fail Problem { ..problem, may_be_kept: true }
  }
}

// A record that has gone missing may be on a disk that was pulled out, with the change in it.
fn is_as_it_was(folder: Path, tour: Tour, had_record: Bool) -> Bool {
  (io.exists(record_path(folder)) == had_record and not holds_other_than(folder, tour)) catch _ {
    false
  }
}

// Writes the list of items abroad, and any declarations and notices that are missing. One that's
// already there is never replaced, but it's reported if it isn't what the record says, or isn't in
// the record. If there's any trouble, this fails with the first, once it has written all that it
// can.
pub fn write_pages(folder: Path, tour: Tour) {
  // **Completed is final.** The list of items abroad is the only file that this can replace.
  claim never uses files except [files.read, io.make_folders, io.save_new, io.save]
  claim before io.save(path, bytes, _) {
    path == abroad_path(folder)
      and bytes == paperwork.abroad_text(tour.ledger, tour.corrections).bytes
  }

  // **No page holds up another.** Each is tried, whatever became of the rest.
  claim after holds_other_than(_, _) returned false {
    io.save called and every id: DeclarationId {
      if tour.ledger.has(id) { has_tried(tour.ledger, id) }
    }
  }

  // No trouble is passed over in silence.
  claim if succeeds { io.save returned _ and write_once never failed }

  // One tour's pages aren't written beside another's record.
  claim before io.save(_, _, _) { last holds_other_than(folder, tour) returned false }
  claim before write_once(_, _) { last holds_other_than(folder, tour) returned false }

  if holds_other_than(folder, tour) { fail Problem { message: changed_outside } }

  ledger = tour.ledger
  declarations: Path = "{folder}/declarations"
  var recorded = Set<Text>(), faults = List<Problem>()
  io.make_folders(declarations) catch e { faults.push(cant_write(e)) }
  ids = ledger.ids()
  for at, id in ids {
    invariant faults.size > 0 or write_once never failed
    invariant every done in ids[..at] { has_tried(ledger, done) }

    page = paperwork.declaration_page(ledger, id)
    recorded.add(page.file_name)
    write_once(declarations, page) catch e { faults.push(e) }
    if paperwork.notice_page(ledger, id) is some(notice) {
      recorded.add(notice.file_name)
      write_once(declarations, notice) catch e { faults.push(e) }
    }
  }

  io.save(abroad_path(folder), paperwork.abroad_text(ledger, tour.corrections)) catch e {
    faults.push(cant_write(e))
  }

  {
    for name in io.list_names(declarations) {
      if paperwork.is_page_name(name) and not recorded.has(name) {
        faults.push(out_of_place(name, "isn't in the record"))
      }
    }
  } catch e {
    faults.push(cant_write(e))
  }

  if faults.first() is some(fault) { fail fault }
}

// The declaration's own page has been tried, and so has its notice if it has one.
spec fn has_tried(ledger: Ledger, id: DeclarationId) -> Bool {
  write_once(_, paperwork.declaration_page(ledger, id)) called
    and if paperwork.notice_page(ledger, id) is some(notice) { write_once(_, notice) called }
}

// Fails unless the file now holds the page.
fn write_once(folder: Path, page: Page) {
  path: Path = "{folder}/{page.file_name}"
  is_right = {
    if not io.exists(path) { return io.save_new(path, page.text) }
    holds(path, page.text)
  } catch e {
    fail cant_write(e)
  }

  if not is_right { fail out_of_place(page.file_name, "differs from the record") }
}

// This doesn't read all of a huge file, which would hold up the other pages.
fn holds(path: Path, text: Str) -> Bool {
  bytes = io.read(path, max_bytes: text.size) catch io.Error { reason: :too_large, .. } {
    return false
  }

  bytes == text.bytes
}

fn cant_read(cause: io.Error) -> Problem { Problem.of_file("can't read the tour", cause) }

fn cant_write(cause: io.Error) -> Problem { Problem.of_file("can't write the pages", cause) }

fn out_of_place(file_name: Str, why: Str) -> Problem {
  Problem { message: "declarations/{file_name} {why}, so move it away" }
}
