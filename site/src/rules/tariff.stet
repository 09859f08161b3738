// A tariff is a charge's price list: some free days, and then bands of days at rising rates. Its
// days are counted from 1, and it knows nothing of the calendar.
import json { Json }

// Money is in US cents.
pub type Cents = Int

pub const max_rate = 10_000_000

pub type Rate = Int where 0 <= it <= max_rate

// A band lasts until the next one begins, so no day can be left out or priced twice.
pub data Band { first_day: u32, rate: Rate }

pub type Tariff { pub readonly bands: List<Band> }
  claim is_rising(@bands)

pub Tariff is Json

fn is_rising(bands: [Band]) -> Bool {
  not bands.is_empty() and bands[0].first_day >= 1 and every later in 0..bands.size {
    every earlier in 0..later {
      bands[earlier].first_day < bands[later].first_day and bands[earlier].rate <= bands[later].rate
    }
  }
}

// Returns none unless each band begins after the one before it, and costs at least as much.
pub fn Tariff.of(take bands: List<Band>) -> Tariff? {
  claim if result is some(tariff) { tariff.bands == bands } else { not is_rising(bands) }

  if is_rising(bands) { Tariff { bands } } else { none }
}

pub fn Tariff.free_days(self) -> Int { Int(@bands[0].first_day) - 1 }

// The last band has no end.
pub fn Tariff.last_day_of(self, band: Size) -> Int? {
  Int((try @bands.get(band + 1)).first_day) - 1
}

spec fn Tariff.covers(self, band: Int, day: Int) -> Bool {
  @bands[band].first_day <= day and (band == @bands.size - 1 or day < @bands[band + 1].first_day)
}

// Returns the position of the band that a day falls in, or none for a free day.
pub fn Tariff.band_on(self, day: Int) -> Size? {
  // A free day is in no band, and any other is in exactly one.
  claim (result is none) == (day <= @free_days())
  claim every band in 0..@bands.size { @covers(band, day) == (result == band) }
  claim if result is some(band) { band < @bands.size }

  @bands.find_last_where(band => band.first_day <= day)
}

pub fn Tariff.rate_on(self, day: Int) -> Rate {
  claim if day <= @free_days() { result == 0 }
  claim every band in 0..@bands.size {
    if @covers(band, day) { result == @bands[band].rate }
  }

  if @band_on(day) is some(band) { @bands[band].rate } else { 0 }
}

pub fn Tariff.has_room_for(self, extra_days: Size) -> Bool {
  @free_days() + extra_days < u32.max_value()
}

// The tariff with more free days straight after its own. The higher rates aren't put off, so those
// days come out of the first bands.
pub fn Tariff.with_extra(self, extra_days: Size) -> Tariff {
  require @has_room_for(extra_days)
  claim never panics
  claim result.free_days() == @free_days() + extra_days
  claim every day: Int {
    result.rate_on(day) == (if day <= @free_days() + extra_days { 0 } else { @rate_on(day) })
  }

  claim if extra_days == 0 { result == self }

  first_day = u32(@free_days() + extra_days + 1)
  band = @band_on(first_day) else panic("that's after the free days")
  Tariff { bands: [Band { first_day, rate: @bands[band].rate }] + @bands[band + 1..] }
}

// How many of a charge's first `days` days fall in this band.
pub fn Tariff.days_in(self, band: Size, days: Int) -> Int {
  require band < @bands.size

  last_day = min(days, @last_day_of(band) else days)
  max(0, last_day - @bands[band].first_day + 1)
}

// The plain way to price a stay, which `cost` has to agree with.
pub spec fn Tariff.day_by_day(self, days: Int) -> Int {
  if days <= 0 { 0 } else { @day_by_day(days - 1) + @rate_on(days) }
}

// What the first `days` days cost together.
pub fn Tariff.cost(self, days: Int) -> Cents {
  claim result == @day_by_day(days)
  claim if days <= @free_days() { result == 0 }

  var total = 0
  for at, band in @bands {
    invariant total == @day_by_day(min(days, @days_before(at, days)))

    proof at_one_rate(self, band.first_day - 1, @days_in(at, days), band.rate)
    total += @days_in(at, days) * band.rate
  }

  total
}

// How many days come before a band. Past the last band, that's all of them.
pub spec fn Tariff.days_before(self, band: Int, days: Int) -> Int {
  if band < @bands.size { @bands[band].first_day - 1 } else { days }
}

pub proof fn at_one_rate(tariff: Tariff, before: Int, days: Int, rate: Int) {
  require before >= 0 and 0 <= days <= Int.max_value() - before
  require every day in before + 1..=before + days { tariff.rate_on(day) == rate }
  claim tariff.day_by_day(before + days) == tariff.day_by_day(before) + days * rate

  if days > 0 { at_one_rate(tariff, before, days - 1, rate) }
}

// Staying longer never costs less.
pub proof fn never_falls(tariff: Tariff, fewer: Int, more: Int) {
  require fewer <= more
  claim 0 <= tariff.day_by_day(fewer) <= tariff.day_by_day(more)
}
