import file_details
import system { FakeDisk, FakeLog }
import ./crossings { Mode, Vehicle }
import ./samples { tour_in_france }

with Fs, Disk, FileInfo, FileControl = FakeDisk.new(), Log = FakeLog.new()

const first_page = "tour/declarations/001-1-truck.txt"

test "a new tour doesn't replace one that's there" {
  create("tour", tour_in_france())
  expect create("tour", samples.new_tour()) fails Problem {
    message: "that folder already has a tour",
    may_be_kept: false,
  }

  expect load("tour").ledger.crossings.size == 1
}

test "whichever call fails as a tour is started, the message says if it may be there" {
  Fs.failing_calls = [each(0..30)]
  message = {
    create("tour", samples.new_tour())
    return
  } catch e {
    e.message
  }

  Fs.failing_calls = []
  expect message.contains("may have been kept") == io.exists("tour/tour.json")
}

test "a tour that's there already isn't taken for one that may have been started" {
  create("tour", tour_in_france())
  Fs.free_bytes = 0
  expect create("tour", samples.new_tour()) fails Problem {
    message: "that folder already has a tour",
    may_be_kept: false,
  }
}

test "a plain refusal leaves the record as it was, even if the disk fails again" {
  create("tour", samples.new_tour())
  if each(false, true) { io.remove("tour/tour.json") }
  record = Fs.files.get("tour/tour.json")
  Fs.failing_calls = [each(0..30), each(0..8)]
  save("tour", tour_in_france(), replacing: samples.new_tour()) catch e {
    if e is Problem { may_be_kept: false, .. } { expect Fs.files.get("tour/tour.json") == record }
  }
}

test "a record is as it was if it's still missing, and not if it has gone missing" {
  io.make_folders("tour")
  Fs.free_bytes = 0
  expect save("tour", tour_in_france(), replacing: samples.new_tour()) fails Problem {
    may_be_kept: false,
    ..,
  }

  expect not is_as_it_was("tour", samples.new_tour(), had_record: true)
}

test "a record that's only laid out differently is still the same tour" {
  create("tour", samples.new_tour())
  io.save("tour/tour.json", samples.new_tour().to_json().replace(",", ",\n"))
  save("tour", tour_in_france(), replacing: load("tour"))
  expect load("tour") == tour_in_france()
}

test "a declaration that's lost is written again as it was, even after repacking" {
  var tour = tour_in_france()
  write_pages("tour", tour)
  original = io.read_text(first_page)
  expect original.contains("Strings: 1-3")
  expect io.read_text("tour/still-abroad.txt").contains("Items    1-5\n")

  tour.repack([1, 2], "Brass")
  save("tour", tour, replacing: tour_in_france())
  io.remove(first_page)
  write_pages("tour", load("tour"))
  expect io.read_text(first_page) == original
}

test "a declaration that differs is reported and kept, and the others are still written" {
  io.make_folders("tour/declarations")
  io.save(first_page, "stamped")
  expect write_pages("tour", tour_in_france()) fails Problem {
    message: "declarations/001-1-truck.txt differs from the record, so move it away",
    may_be_kept: false,
  }

  expect io.read_text(first_page) == "stamped"
  expect io.exists("tour/declarations/001-2-air.txt") and io.exists("tour/still-abroad.txt")
}

test "the user's own files among the declarations aren't reported" {
  name = each(
    "001-1-truck.pdf",
    "001-1-truck signed.txt",
    "001-1-truck-signed.txt",
    "001-1-truck-void-void.txt",
    "001-1-void.txt",
    "2027-03-01.txt",
    ".DS_Store",
  )

  io.make_folders("tour/declarations")
  io.save("tour/declarations/{name}", "stamped")
  write_pages("tour", tour_in_france())
}

test "a notice for a declaration that the record has in force is reported and kept" {
  var voided = tour_in_france()
  voided.void(samples.id(1, 2), "fog")
  write_pages("tour", voided)
  expect write_pages("tour", tour_in_france()) fails Problem {
    message: "declarations/001-2-air-void.txt isn't in the record, so move it away",
    may_be_kept: false,
  }

  expect io.exists("tour/declarations/001-2-air-void.txt")
}

// How the strings and the brass travel on each crossing, and whether its first declaration is void.
type Trips = List<(Mode, Mode, Bool)> where it.size <= 3

fn tour_of(trips: Trips) -> Tour {
  var tour = samples.new_tour()
  for at, trip in trips {
    tour.form.border = samples.border(tour.ledger.country_of(1), ["Spain", "UK"][at % 2])
    for (case, mode) in [("Strings", trip.0), ("Brass", trip.1)] {
      tour.form.add_vehicle(Vehicle { name: mode.name, mode })
      tour.form.load(case, mode.name)
    }

    tour.complete()
  }

  // One that a later declaration stands in the way of stays in force.
  for at, trip in reverse trips {
    id = samples.id(at + 1, 1)
    if trip.2 and tour.ledger.refusal_to_void(id) is none { tour.void(id, "strike") }
  }

  tour
}

fn declarations_in(folder: Path) -> List<(Text, Text)> {
  io.list_names("{folder}/declarations")
    .map(name => (copy name, io.read_text("{folder}/declarations/{name}")))
}

// Writes the pages, and moves away each file that's reported, as the user is told to.
fn write_and_tidy(folder: Path, tour: Tour) {
  loop {
    write_pages(folder, tour) catch e {
      io.remove("{folder}/declarations/{e.message.trim_prefix("declarations/").cut(' ').0}")
      continue
    }

    return
  }
}

test "once nothing is reported, the declarations are the record's and no others" (
  earlier: Trips,
  later: Trips,
) {
  write_pages("tour", tour_of(earlier))
  write_and_tidy("tour", tour_of(later))
  write_pages("fresh", tour_of(later))
  expect declarations_in("tour") == declarations_in("fresh")
}

// What may be found at a page's name.
type Obstacle = folder | pipe | link_to_nowhere | other_text

fn Obstacle.put_at(self, path: Path) {
  match self {
    :folder => io.make_folders(path)
    :pipe => file_details.make_pipe(path, 0x180)
    :link_to_nowhere => file_details.make_symlink("gone/page.txt", path)
    :other_text => io.save(path, "stamped")
  }
}

// These are the pages of two crossings, in the order that trouble with them is reported.
const two_trips: Trips = [(:truck, :air, false), (:air, :air, true)]

const page_names: List<Text> = [
  "declarations/001-1-truck.txt",
  "declarations/001-2-air.txt",
  "declarations/002-1-air.txt",
  "declarations/002-1-air-void.txt",
  "still-abroad.txt",
]

fn page_in(folder: Path, name: Str) -> Path { folder.inside(name) else panic("it's a page's name") }

fn is_written(name: Str) -> Bool {
  path = page_in("tour", name)
  io.exists(path) and io.read(path) == io.read(page_in("fresh", name))
}

// Writes the pages, and returns what the screen would report.
fn report_of(tour: Tour) -> Text? {
  write_pages("tour", tour) catch e { return e.message }
  none
}

test "whatever is in the way is kept, the first is named, and every other page is written" (
  obstacles: [Obstacle?; 5],
) {
  write_pages("fresh", tour_of(two_trips))
  io.make_folders("tour/declarations")
  var blocked = Map<Text, io.Stat?>()
  for at, name in page_names {
    obstacle = obstacles[at] else continue
    obstacle.put_at(page_in("tour", name))

    // An earlier list of items abroad is there to be replaced.
    if name == "still-abroad.txt" and obstacle is :other_text { continue }
    blocked[name] = io.stat_no_follow(page_in("tour", name))
  }

  report = report_of(tour_of(two_trips))
  for name in page_names {
    if blocked.get(name) is some(stat) {
      expect io.stat_no_follow(page_in("tour", name)) == stat
    } else {
      expect is_written(name)
    }
  }

  if blocked.keys().first() is some(first) {
    expect report is some(message) and message.contains(first)
  } else {
    expect report is none
  }
}

test "no link from one of the tour's files to another gets anything written through it" {
  names = page_names + ["tour.json"]
  (link, target) = (names[each(0..5)], names[each(0..6)])
  create("tour", tour_of(two_trips))
  write_pages("tour", tour_of(two_trips))
  files = copy Fs.files
  io.remove(page_in("tour", link))
  up = if link.has('/') { "../" } else { "" }
  file_details.make_symlink(system.any_path(up + target), system.any_path("tour/{link}"))

  expect report_of(tour_of(two_trips)) is some(message) and message.contains(link)
  expect Fs.files.all((name, bytes) => files.get(name) == bytes)
}

test "one failure of the disk costs at most one page, and then it's reported" {
  write_pages("fresh", tour_of(two_trips))
  io.make_folders("tour/declarations")
  Fs.failing_changes = [each(0..40)]
  report = report_of(tour_of(two_trips))
  expect page_names.count(name => not is_written(name)) <= if report is none { 0 } else { 1 }
}

test "a link in place of the list of items abroad doesn't get a declaration replaced" {
  write_pages("tour", tour_in_france())
  original = io.read(first_page)
  io.remove("tour/still-abroad.txt")
  file_details.make_symlink("declarations/001-1-truck.txt", "tour/still-abroad.txt")

  report = report_of(tour_in_france())
  expect io.read(first_page) == original
  expect report is some(message) and message.contains("still-abroad.txt")
}
