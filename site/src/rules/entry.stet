// Turns what's typed into a form into values that the board accepts, or says what's wrong with it.
import time
import ./board { ExtraDays, earliest_day, latest_day }
import ./charge { Charge }
import ./container_number { Number }
import ./journey { Day, Event, Journey }
import ./tariff { Rate }
import ./trucks { TruckCount }

pub type Dollars = Decimal(2)

// The message is shown to the dispatcher.
pub data Mistake { message: Text }

pub fn mistake(message: Str) -> never { fail Mistake { message } }

pub fn day(date: time.Date?, what: Str) -> Day {
  claim if succeeds {
    date?.day_number() == result and earliest_day <= result <= latest_day
  }

  number = (date else mistake("{what} needs a date.")).day_number()
  if not (earliest_day <= number <= latest_day) {
    mistake("{what} needs a date from 2000 to 2099.")
  }

  number
}

pub fn coming_day(date: time.Date?, what: Str, today: Day) -> Day {
  claim if succeeds {
    date?.day_number() == result and today <= result <= latest_day
  }

  number = day(date, what)
  if number < today { mistake("{what} can't be before today.") }
  number
}

// One row of the trucks' form. Its count is text, so that a wrong one gets the form's own message.
pub data Booking { date: time.Date? = none, trucks: Text = "1" }

pub fn bookings(rows: [Booking], today: Day) -> Map<Day, TruckCount> {
  // Each row has a day to itself, which isn't past, and that day has the trucks that were typed.
  claim if succeeds {
    result.size == rows.size and every row in rows {
      row.date?.day_number() is some(booked_day)
        and booked_day >= today
        and result.get(booked_day) is some(count)
        and row.trucks.trim().to_int() == Int(count)
    }
  }

  var booked = Map<Day, TruckCount>()
  for at, row in rows {
    what = "Booking {at + 1}"
    booked_day = coming_day(row.date, what, today)
    if booked.has(booked_day) { mistake("{what} is for a day that's already listed.") }
    booked[booked_day] = TruckCount.of(row.trucks.trim().to_int() else 0)
      else mistake("{what} needs a whole number of trucks from 1 to 50.")
  }

  booked
}

// One row of the form for extra free days. Its days are text, as a booking's trucks are.
pub data Grant { charge: Charge, days: Text }

spec fn Grant.typed(self) -> Int? {
  if @days.trim().is_empty() { 0 } else { @days.trim().to_int() }
}

pub fn extra_days(rows: [Grant]) -> Map<Int, ExtraDays> {
  // Blank, or a whole number from 0 to 90, is accepted, and nothing else is.
  claim succeeds == rows.all(row => row.typed() is some(days) and 0 <= days <= 90)

  // A charge has extra days just if its row isn't blank or 0, and then it has those that were
  // typed.
  claim if succeeds {
    rows.all(row => row.typed() == 0 or result.has(row.charge.id))
      and every charge_id, days in result {
        rows.any(row => row.charge.id == charge_id and row.typed() == Int(days))
      }
  }

  var granted = Map<Int, ExtraDays>()
  for row in rows {
    typed = row.days.trim()
    if typed.is_empty() or typed.to_int() == 0 { continue }
    granted[row.charge.id] = ExtraDays.of(typed.to_int() else 0) else mistake(
      "{row.charge.name} needs a whole number of days from 1 to 90, or blank for none."
    )
  }

  granted
}

pub fn rate(dollars: Dollars?, what: Str) -> Rate {
  claim if succeeds { dollars?.units == Int(result) }

  typed = dollars else mistake("{what} needs a daily rate.")
  Rate.of(typed.units) else mistake("{what} needs a daily rate from $0 to $100,000.")
}

// `dates` has an entry for each event in turn. Those that haven't happened are blank.
pub fn moves(dates: [time.Date?], today: Day) -> Journey {
  // Each event gets the date in its own field, none is dropped, and none is after today.
  claim if succeeds {
    result.days.size <= dates.size
      and result.latest_day() <= today
      and every at, date in dates { date?.day_number() == result.days.get(at) }
  }

  latest = dates.find_last_where(date => date is not none) else 0
  var days = List<Day>()
  for at in 0..=latest {
    what = "“{Event.all[at].label}”"
    happened = day(dates[at], what)
    if happened > today { mistake("{what} can't be after today.") }
    if days.last() is some(before) and happened < before {
      mistake("{what} can't be before “{Event.all[at - 1].label}”.")
    }

    days.push(happened)
  }

  Journey.of(days) else panic("the days were found to be in order")
}

pub fn number_to_save(typed: Str) -> Text {
  if typed.is_blank() { mistake("Enter the container's number.") }
  plain = Number(typed).plain
  if plain.is_empty() { mistake("A container's number needs a letter or a digit.") }
  plain
}
