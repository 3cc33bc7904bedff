// What the screen says about a tour. It's worked out once for each change, and not at every key.
import ./customs_list { Number }
import ./names { Name }
import ./tour { Tour }

pub data ItemRow { number: Number, country: Name }

pub data Overview { items: List<ItemRow> }

pub fn Overview.new(tour: Tour) -> Overview {
  Overview {
    items: tour.ledger.list.items.map((number, _) => ItemRow {
      number,
      country: tour.ledger.country_of(number),
    }),
  }
}
