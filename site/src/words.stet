// How money, days, container numbers and the board's refusals are written on the page.
import time
import zone
import ./rules/board { Refusal }
import ./rules/container_number
import ./rules/journey { Day, Journey }
import ./rules/tariff { Cents }

// Whole dollars are written without cents.
pub fn money(cents: Cents) -> Text {
  require cents >= 0

  dollars = "${(cents / 100).with_commas()}"
  if cents % 100 == 0 { dollars } else { "{dollars}.{(cents % 100).zero_pad(2)}" }
}

expect [0, 5, 1250, 123_400].map(money) == ["$0", "$0.05", "$12.50", "$1,234"]

pub fn days(count: Int) -> Text { count.with_noun("day", "days") }

pub fn free_days(count: Int) -> Text { count.with_noun("free day", "free days") }

pub fn extra_days(count: Int) -> Text { count.with_noun("extra free day", "extra free days") }

// Days on a charge's clock, where `last` is none if they have no end.
pub fn day_span(first: Int, last: Int?) -> Text {
  end = last else return "Day {first} on"
  if first == end { "Day {first}" } else { "Days {first}–{end}" }
}

pub fn date(day: Day) -> Text { formatted("%-d %b", day) }

pub fn weekday_date(day: Day) -> Text { formatted("%a %-d %b", day) }

pub fn full_date(day: Day) -> Text { formatted("%-d %b %Y", day) }

pub fn weekday_full_date(day: Day) -> Text { formatted("%a %-d %b %Y", day) }

pub fn when(day: Day, today: Day) -> Text {
  if day == today { "today" } else { "on {weekday_date(day)}" }
}

pub fn date_range(first: Day, count: Int) -> Text {
  if count == 1 { date(first) } else { "{date(first)} to {date(first + count - 1)}" }
}

pub fn full_date_range(first: Day, count: Int) -> Text {
  if count == 1 { full_date(first) } else { "{full_date(first)} to {full_date(first + count - 1)}" }
}

pub fn landing(journey: Journey) -> Text { full_date(journey.days[0]) }

pub fn trip_dates(journey: Journey) -> Text {
  landed = landing(journey)
  returned = journey.day_of(:returned) else return "from {landed}, with no return yet"
  "from {landed} to {full_date(returned)}"
}

fn formatted(pattern: Str, day: Day) -> Text {
  zone.format(pattern, time.Date.from_day_number(day).start_of_day())
}

// A standard number is spaced as it's painted on the container's door. Any other is shown as it was
// saved, which an older page may have done with its signs.
pub fn number(saved: Str) -> Text {
  if not container_number.is_standard(saved) { return saved }
  "{saved[..4]} {saved[4..10]} {saved[10..]}"
}

expect number("PWNU2048176") == "PWNU 204817 6" and number("BOX7") == "BOX7"

pub fn refusal(reason: Refusal) -> Text {
  match reason {
    :no_container => "That container is no longer on the board."
    :no_contract => "That contract has been deleted."
    :no_charge => "That charge is no longer on the contract. Cancel, and open the form again."
    :contract_in_use => "A contract can't be deleted while containers are on it."
    :overlaps(other) => "That container is already on a trip {trip_dates(other)}."
    :not_ready => "That container is no longer ready for a truck here."
    :not_held => "That container is no longer waiting to be released or emptied."
    :no_truck => "No truck is free here today."
    :out_of_date => "That has been changed since this form was opened. Cancel, and open it again."
    :changed_meanwhile => "Another tab has changed that container, so it hasn't been deleted."
  }
}
