// The terms that tests price their containers by.
import ../rules/board { Contract }
import ../rules/charge { Charge }
import ../rules/journey { Event }
import ../rules/tariff { Band, Tariff }

// Builds a tariff from pairs of a band's first day and its rate in dollars.
pub fn priced(bands: [(u16, Int)]) -> Tariff {
  Tariff.of(bands.map(((first_day, dollars)) => Band { first_day, rate: dollars * 100 }))
    else panic("these bands don't rise")
}

pub fn between(starts: Event, stops: Event, bands: [(u16, Int)]) -> Charge {
  tariff = priced(bands)
  Charge { id: 1, name: "Fee", kind: :line, starts, stops, counts_start_day: true, tariff }
}

// Port storage has this id on every contract, as it would if they began as duplicates.
pub const storage_id = 10

pub fn port_storage(bands: [(u16, Int)]) -> Charge {
  Charge {
    ..between(:landed, :left_port, bands),
    id: storage_id,
    name: "Port storage",
    kind: :storage,
  }
}

// Both charge for the days in port after the first 4: Flat at $50 a day, and High at $200.
pub const flat = Contract { id: 1, name: "Flat", charges: [port_storage([(5, 50)])] }
pub const high = Contract { id: 2, name: "High", charges: [port_storage([(5, 200)])] }

// Its one charge runs from landing to return, in these bands.
pub fn round_trip_fee(bands: [(u16, Int)]) -> Contract {
  Contract { id: 3, name: "Line", charges: [between(:landed, :returned, bands)] }
}
