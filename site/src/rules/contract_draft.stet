// A contract while it's being typed. Each band is entered as a number of days, as contracts word
// it, so changing one moves those after it and leaves no gap.
import ./board { Contract, unsaved }
import ./charge { Charge, Kind }
import ./entry { Dollars, mistake }
import ./journey { Event }
import ./tariff { Band, Tariff }

pub const max_bands = 12

pub type FreeDays = Int where 0 <= it <= 999, "Enter a number of days from 0 to 999."
pub type BandDays = Int where 1 <= it <= 999, "Enter a number of days from 1 to 999."

// The last band has no end, so its `days` is ignored.
pub data BandDraft { days: BandDays? = none, rate: Dollars? = none }

pub data ChargeDraft {
  id: Int = unsaved,
  name: Text,
  kind: Kind,
  starts: Event,
  stops: Event,
  counts_start_day: Bool = true,
  free_days: FreeDays? = none,
  bands: List<BandDraft> = [BandDraft {}],
}

pub data ContractDraft { id: Int = unsaved, name: Text = "", charges: List<ChargeDraft> }

// A new charge begins with the events that are usual for its kind.
pub table ChargeDraft.usual(kind: Kind) -> ChargeDraft {
  :storage => ChargeDraft { name: "Port storage", kind, starts: :landed, stops: :left_port }
  :line    => ChargeDraft { name: "Line fee", kind, starts: :landed, stops: :returned }
  :truck   => ChargeDraft { name: "Truck waiting", kind, starts: :reached_border, stops: :delivered, counts_start_day: false }
}

pub fn ContractDraft.blank() -> ContractDraft {
  ContractDraft { charges: Kind.all.map(kind => ChargeDraft.usual(kind)) }
}

pub fn ContractDraft.of(contract: Contract) -> ContractDraft {
  charges = contract.charges.map(charge => ChargeDraft.of(charge))
  ContractDraft { id: contract.id, name: contract.name, charges }
}

fn ChargeDraft.of(charge: Charge) -> ChargeDraft {
  // The form opens with the charge's own terms. A number that's too large for it is left blank.
  claim if charge.tariff.bands.all(band => band.first_day <= 1000) { result.spells(charge) }

  tariff = charge.tariff
  ChargeDraft {
    id: charge.id,
    name: charge.name,
    kind: charge.kind,
    starts: charge.starts,
    stops: charge.stops,
    counts_start_day: charge.counts_start_day,
    free_days: FreeDays.of(tariff.free_days()),
    bands: List.filled_by(tariff.bands.size, at => BandDraft {
      days: band_days(tariff, at),
      rate: Dollars.units(tariff.bands[at].rate),
    }),
  }
}

fn band_days(tariff: Tariff, band: Size) -> BandDays? {
  BandDays.of((try tariff.last_day_of(band)) - tariff.bands[band].first_day + 1)
}

// The day on which a band begins, or none while a number that comes before it is blank.
pub fn ChargeDraft.first_day_of(self, band: Size) -> Int? {
  claim if result is some(first) {
    @free_days is some(free)
      and first == free + 1 + @bands[..band].sum(earlier => earlier.days else 0)
      and every earlier in @bands[..band] { earlier.days is not none }
  }

  var day = (try @free_days) + 1
  for earlier in @bands[..band] { day += try earlier.days }

  day
}

// The charge has the events, the free days and the bands that were typed.
spec fn ChargeDraft.spells(self, charge: Charge) -> Bool {
  bands = charge.tariff.bands
  has_the_clock =
    (charge.starts, charge.stops, charge.counts_start_day) == (@starts, @stops, @counts_start_day)
  has_the_bands = bands.size == @bands.size and every at, band in bands {
    @bands[at].rate?.units == Int(band.rate)
      and (at == bands.size - 1 or @bands[at].days == Int(bands[at + 1].first_day) - band.first_day)
  }

  (charge.id, charge.kind) == (@id, @kind)
    and has_the_clock
    and has_the_bands
    and @free_days == Int(bands[0].first_day) - 1
}

pub fn ContractDraft.finished(self) -> Contract {
  claim if succeeds {
    result.id == @id
      and result.charges.size == @charges.size
      and every at, charge in result.charges { @charges[at].spells(charge) }
  }

  if @name.is_blank() { mistake("Give the contract a name.") }
  if @charges.is_empty() { mistake("A contract needs at least one charge.") }
  Contract { id: @id, name: @name.trim(), charges: @charges.map(charge => charge.finished()) }
}

fn ChargeDraft.finished(self) -> Charge {
  claim if succeeds { @spells(result) }

  name = @name.trim()
  if name.is_empty() { mistake("Give each charge a name.") }
  if Int(@stops) <= Int(@starts) {
    mistake("{name} has to stop at a later event than it starts.")
  }

  if @free_days is none { mistake("{name} needs its free days, which may be 0.") }
  bands = List.filled_by(@bands.size, at => Band {
    first_day: u16(
      @first_day_of(at) else mistake("{name} needs the days of each band but the last.")
    ),
    rate: entry.rate(@bands[at].rate, name),
  })

  prove every at in 0..bands.size { @first_day_of(at) == Int(bands[at].first_day) }
  prove every at in 1..bands.size {
    @bands[at - 1].days == Int(bands[at].first_day) - bands[at - 1].first_day
  }

  Charge {
    id: @id,
    name,
    kind: @kind,
    starts: @starts,
    stops: @stops,
    counts_start_day: @counts_start_day,
    tariff: Tariff.of(bands) else mistake("{name} has a rate that's lower than the one before it."),
  }
}
