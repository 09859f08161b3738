// The days that tests name, and the one way to set their clock.
import clock { FakeClock }
import ../rules/journey { Day, Journey, TravelTimes }

// Monday 1 March 2027, on which a test's clock starts unless it's set.
pub const default_today: Day = 20_878

// A date in December 2026. It may be outside the month, so the 0th is 30 November.
pub fn december(date: Int) -> Day { 20_787 + date }

pub fn in_december(dates: [Int]) -> List<Day> { dates.map(december) }

// A date in January 2027. The 9th is a Saturday, and is today for most tests that build a board.
pub fn january(date: Int) -> Day { december(31 + date) }

pub const just_before_midnight = 24h - 10s

// The time of day is Greenwich's.
pub fn clock_on(day: Day, at: Duration = 9h) -> FakeClock {
  FakeClock { ms: Int(day) * 24h.ms() + at.ms() }
}

pub fn on_days(days: List<Day>) -> Journey { Journey.of(days) else panic("these days go backward") }

pub const usual_times: TravelTimes = [4, 2, 1, 3, 5]
