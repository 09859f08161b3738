// The terms that tests price their containers by.
import ../rules/charge { Charge }
import ../rules/journey { Event }
import ../rules/tariff { Band, Tariff }

// Builds a tariff from pairs of a band's first day and its rate in dollars.
pub fn priced(bands: [(u16, Int)]) -> Tariff {
  Tariff.of(bands.map(((first_day, dollars)) => Band { first_day, rate: dollars * 100 }))
    else panic("these bands don't rise")
}

pub fn between(starts: Event, stops: Event, bands: [(u16, Int)]) -> Charge {
  tariff = priced(bands)
  Charge { id: 1, name: "Fee", kind: :line, starts, stops, counts_start_day: true, tariff }
}
