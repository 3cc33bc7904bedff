import system { FakeDisk, FakeLog }
import ./ledger { Vehicle }
import ./samples

with Fs, Disk, FileInfo, FileControl = FakeDisk.new(), Log = FakeLog.new()

const first_page = "tour/declarations/001-1-truck.txt"

fn tour_in_france() -> Tour {
  var tour = samples.new_tour()
  tour.form.border = samples.border("UK", "France")
  tour.form.add_vehicle(Vehicle { name: "Truck", mode: :truck })
  tour.form.add_vehicle(Vehicle { name: "AF 1281", mode: :air })
  tour.form.load("Strings", "Truck")
  tour.form.load("Brass", "AF 1281")
  tour.complete()
  tour
}

test "a new tour doesn't replace one that's there" {
  create("tour", tour_in_france())
  expect create("tour", samples.new_tour()) fails Problem {
    message: "that folder already has a tour",
  }

  expect load("tour").ledger.crossings.size == 1
}

test "a record that's only laid out differently is still the same tour" {
  create("tour", samples.new_tour())
  io.save("tour/tour.json", samples.new_tour().to_json().replace(",", ",\n"))
  save("tour", tour_in_france(), replacing: load("tour"))
  expect load("tour") == tour_in_france()
}

test "a declaration that's lost is written again as it was, even after repacking" {
  var tour = tour_in_france()
  write_pages("tour", tour)
  original = io.read_text(first_page)
  expect original.contains("Strings: 1-3")
  expect io.read_text("tour/still-abroad.txt").contains("Items    1-5\n")

  tour.repack([1, 2], "Brass")
  save("tour", tour, replacing: tour_in_france())
  io.remove(first_page)
  write_pages("tour", load("tour"))
  expect io.read_text(first_page) == original
}

test "a declaration that differs is reported and kept, and the others are still written" {
  io.make_folders("tour/declarations")
  io.save(first_page, "stamped")
  expect write_pages("tour", tour_in_france()) fails Problem {
    message: "declarations/001-1-truck.txt differs from the record, so move it away",
  }

  expect io.read_text(first_page) == "stamped"
  expect io.exists("tour/declarations/001-2-air.txt") and io.exists("tour/still-abroad.txt")
}
