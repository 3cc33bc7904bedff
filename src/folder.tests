import system { FakeDisk, FakeLog }
import ./ledger { Mode, Vehicle }
import ./samples

with Fs, Disk, FileInfo, FileControl = FakeDisk.new(), Log = FakeLog.new()

const first_page = "tour/declarations/001-1-truck.txt"

fn tour_in_france() -> Tour {
  var tour = samples.new_tour()
  tour.form.border = samples.border("UK", "France")
  tour.form.add_vehicle(Vehicle { name: "Truck", mode: :truck })
  tour.form.add_vehicle(Vehicle { name: "AF 1281", mode: :air })
  tour.form.load("Strings", "Truck")
  tour.form.load("Brass", "AF 1281")
  tour.complete()
  tour
}

test "a new tour doesn't replace one that's there" {
  create("tour", tour_in_france())
  expect create("tour", samples.new_tour()) fails Problem {
    message: "that folder already has a tour",
  }

  expect load("tour").ledger.crossings.size == 1
}

test "a record that's only laid out differently is still the same tour" {
  create("tour", samples.new_tour())
  io.save("tour/tour.json", samples.new_tour().to_json().replace(",", ",\n"))
  save("tour", tour_in_france(), replacing: load("tour"))
  expect load("tour") == tour_in_france()
}

test "a declaration that's lost is written again as it was, even after repacking" {
  var tour = tour_in_france()
  write_pages("tour", tour)
  original = io.read_text(first_page)
  expect original.contains("Strings: 1-3")
  expect io.read_text("tour/still-abroad.txt").contains("Items    1-5\n")

  tour.repack([1, 2], "Brass")
  save("tour", tour, replacing: tour_in_france())
  io.remove(first_page)
  write_pages("tour", load("tour"))
  expect io.read_text(first_page) == original
}

test "a declaration that differs is reported and kept, and the others are still written" {
  io.make_folders("tour/declarations")
  io.save(first_page, "stamped")
  expect write_pages("tour", tour_in_france()) fails Problem {
    message: "declarations/001-1-truck.txt differs from the record, so move it away",
  }

  expect io.read_text(first_page) == "stamped"
  expect io.exists("tour/declarations/001-2-air.txt") and io.exists("tour/still-abroad.txt")
}

test "the user's own files among the declarations aren't reported" {
  name = each("001-1-truck.pdf", "001-1-truck signed.txt", "2027-03-01.txt", ".DS_Store")
  io.make_folders("tour/declarations")
  io.save("tour/declarations/{name}", "stamped")
  write_pages("tour", tour_in_france())
}

// How the strings and the brass travel on each crossing.
type Trips = List<(Mode, Mode)> where it.size <= 3

fn tour_of(trips: Trips) -> Tour {
  var tour = samples.new_tour()
  for at, trip in trips {
    tour.form.border = samples.border(tour.ledger.country_of(1), ["Spain", "UK"][at % 2])
    for (case, mode) in [("Strings", trip.0), ("Brass", trip.1)] {
      tour.form.add_vehicle(Vehicle { name: mode.name, mode })
      tour.form.load(case, mode.name)
    }

    tour.complete()
  }

  tour
}

fn declarations_in(folder: Path) -> List<(Text, Text)> {
  io.list_names("{folder}/declarations")
    .map(name => (copy name, io.read_text("{folder}/declarations/{name}")))
}

// Writes the pages, and moves away each file that's reported, as the user is told to.
fn write_and_tidy(folder: Path, tour: Tour) {
  loop {
    write_pages(folder, tour) catch e {
      io.remove("{folder}/declarations/{e.message.trim_prefix("declarations/").cut(' ').0}")
      continue
    }

    return
  }
}

test "once nothing is reported, the declarations are the record's and no others" (
  earlier: Trips,
  later: Trips,
) {
  write_pages("tour", tour_of(earlier))
  write_and_tidy("tour", tour_of(later))
  write_pages("fresh", tour_of(later))
  expect declarations_in("tour") == declarations_in("fresh")
}
