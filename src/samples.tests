// A small tour that the tests of several modules start from.
import time
import ./crossings { Border, Crossing, Declaration, DeclarationId, Vehicle }
import ./customs_list { CustomsList, Number, Packing }
import ./names { Name }
import ./tour { Tour }

pub const list_csv = """
  number,description,weight,value,case
  1,Violin,0.45,185000,Strings
  2,Viola,0.61,32000,Strings
  3,Cello,2.9,96000,Strings
  4,Horn,2.6,9800,Brass
  5,Trumpet,1.1,3400,Brass
  7,Scores,31.25,2100.50,
  """

pub const demo_csv: Str = embed "../demo/list.csv"

pub fn csv_of(rows: [Text]) -> Text { "number,description,weight,value,case\n{rows.join("\n")}" }

pub fn list_and_packing(csv: Str = list_csv) -> (CustomsList, Packing) {
  (items, packing, _) = customs_list.read_csv(csv) catch _ { panic("the sample is valid") }
  (CustomsList { holder: "Tyne Sinfonia", home: "UK", currency: "GBP", items }, packing)
}

pub fn border(from: Name, to: Name, day: Int = 1) -> Border {
  Border { date: time.Date.of(2027, 3, day) else panic("March has that day"), from, to }
}

// Makes a crossing with a truck for each load.
pub fn crossing(from: Name, to: Name, loads: [List<Number>]) -> Crossing {
  var declarations = List<Declaration>()
  for at, load in loads {
    vehicle = Vehicle { name: "Truck {at + 1}", mode: :truck }
    declarations.push(Declaration { vehicle, items: Set.of(load) })
  }

  Crossing { border: border(from, to), declarations }
}

// Takes a declaration's number as it's printed, so 1.2 is `id(1, 2)`.
pub fn id(crossing_number: Int, vehicle_number: Int) -> DeclarationId {
  DeclarationId { crossing_at: crossing_number - 1, vehicle_at: vehicle_number - 1 }
}

pub fn new_tour(csv: Str = list_csv) -> Tour {
  (list, packing) = list_and_packing(csv)
  Tour.new(list, packing)
}

pub const truck = Vehicle { name: "Truck", mode: :truck }
pub const flight = Vehicle { name: "AF 1281", mode: :air }

// The strings are in the truck and the brass in the flight, bound for France.
pub fn loaded() -> Tour {
  var tour = new_tour()
  tour.form.border = border("UK", "France")
  tour.form.add_vehicle(truck)
  tour.form.add_vehicle(flight)
  tour.form.load("Strings", "Truck")
  tour.form.load("Brass", "AF 1281")
  tour
}

pub fn tour_in_france() -> Tour {
  var tour = loaded()
  tour.complete()
  tour
}
