// The board that a first visit shows. Its lines, rates and cargoes are made up.
import ./board { Board, Container, Contract, earliest_day, latest_day, unsaved }
import ./charge { Charge, Kind }
import ./invoice { Invoice, Line }
import ./journey { Day, Event, Journey }
import ./tariff { Band, Tariff }

// How many days ago the first of its containers landed.
const oldest = 34

// It's built at every visit, whatever the device's clock says, so it keeps within the calendar.
pub fn board(today: Day) -> Board {
  var sample = Board()
  sample.is_sample = true
  fill(edit sample, today.clamp(earliest_day + oldest, latest_day)) catch _ {
    panic("the sample breaks none of the board's rules")
  }

  sample
}

fn fill(edit sample: Board, today: Day) {
  pwani = add_contract(edit sample, "Pwani Lines 20 ft", [
    charge("Port storage", :storage, :landed, :left_port, [(5, 30), (11, 50)]),
    charge("Line fee", :line, :landed, :returned, [(15, 20), (22, 40), (29, 80)]),
    truck_waiting([(2, 150), (4, 200)]),
  ])
  nile = add_contract(edit sample, "Nile Star 40 ft", [
    charge("Port storage", :storage, :landed, :left_port, [(5, 60), (11, 100)]),
    charge("Demurrage", :line, :landed, :left_port, [(8, 45), (15, 90)]),
    charge("Detention", :line, :left_port, :returned, [(11, 50), (18, 100)]),
    truck_waiting([(2, 150), (4, 200)]),
  ])
  reefer = add_contract(edit sample, "Equator reefer", [
    charge("Port storage", :storage, :landed, :left_port, [(3, 75), (6, 120)]),
    charge("Line fee", :line, :landed, :returned, [(11, 110), (16, 180)]),
    truck_waiting([(2, 250)]),
  ])

  // Each row has how many days ago the container's events were, and whether it's ready for a truck.
  rows: List<(Str, Str, Int, List<Int>, Bool)> = [
    ("PWNU2048176", "Floor tiles", pwani, [19], true),
    ("NLSU5583904", "Solar panels", nile, [5], true),
    ("EQRU7310525", "Apples", reefer, [3], true),
    ("PWNU2196445", "Printing paper", pwani, [1], false),
    ("NLSU5602711", "Motorcycle parts", nile, [9, 1], false),
    ("PWNU1983050", "Steel coil", pwani, [12, 5, 3], false),
    ("NLSU5419660", "Baled clothing", nile, [20, 12, 10, 8], true),
    ("EQRU7284133", "Baker's yeast", reefer, [11, 7, 5, 4], true),
    ("PWNU1877207", "Fertiliser", pwani, [24, 17, 15, 12, 2], false),
    ("NLSU5331482", "Water pumps", nile, [oldest, 24, 22, 19, 9, 4], false),
  ]
  for (number, cargo, contract_id, ago, is_ready) in rows {
    journey = Journey.of(ago.map(days => Day(today - days))) else panic("the days are in order")
    sample.save_container(Container { id: unsaved, number, cargo, contract_id, journey, is_ready })
  }

  add_invoices(edit sample, today)
}

// The container that's back has one correct invoice, and one with three mistakes in it.
fn add_invoices(edit sample: Board, today: Day) {
  returned = sample.containers[sample.containers.size - 1]
  charges = sample.contract_of(returned).charges
  invoices = [
    invoice("MP-88231", charges[0], today, [(30, 25, 60), (24, 24, 100)]),
    invoice("NS-20417", charges[2], today, [(16, 10, 50), (9, 2, 100)]),
  ]
  sample.save_container(Container { ..returned, invoices })
}

// Each line is how many days ago it began and ended, and its rate in dollars.
fn invoice(reference: Str, billed: Charge, today: Day, rows: [(Int, Int, Int)]) -> Invoice {
  lines = rows.map(((from, to, dollars)) => Line {
    from: today - from,
    to: today - to,
    rate: dollars * 100,
  })

  Invoice { id: unsaved, reference, charge_id: billed.id, lines }
}

fn add_contract(edit sample: Board, name: Str, take charges: List<Charge>) -> Int {
  sample.save_contract(Contract { id: unsaved, name, charges })
}

// Each band is its first day and its rate in dollars.
fn charge(name: Str, kind: Kind, starts: Event, stops: Event, bands: [(u16, Int)]) -> Charge {
  tariff = Tariff.of(bands.map(((first_day, dollars)) => Band { first_day, rate: dollars * 100 }))
    else panic("the rates rise")
  Charge { id: unsaved, name, kind, starts, stops, counts_start_day: true, tariff }
}

fn truck_waiting(bands: [(u16, Int)]) -> Charge {
  Charge {
    ..charge("Truck waiting", :truck, :reached_border, :delivered, bands),
    counts_start_day: false,
  }
}
