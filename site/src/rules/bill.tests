import ../testing/contracts { between }
import ../testing/dates { on_days, usual_times }

fn entry_on(today: Day, charge: Charge, days: List<Day>) -> Entry {
  entry(charge, on_days(days), on_days(days).projected(today, usual_times), today)
}

test "a charge goes from not started, through its free days, to running and then stopped" {
  charge = between(:left_port, :delivered, [(3, 10)])
  expect entry_on(100, charge, [100]).status == :not_started
  expect entry_on(101, charge, [100, 101]).status == :free(1)
  expect entry_on(102, charge, [100, 101]).status == :free(0)
  expect entry_on(103, charge, [100, 101]).status == :running
  expect entry_on(103, charge, [100, 101, 102, 103]).status == :stopped
}

test "a charge with no free days that skips its first day starts tomorrow" {
  charge = Charge { ..between(:landed, :left_port, [(1, 10)]), counts_start_day: false }
  expect entry_on(100, charge, [100]).status == :starts_tomorrow
  expect entry_on(101, charge, [100]).status == :running
}

test "today is part of what's run up, and the projection adds the typical days to come" {
  // It reaches Kampala on day 107, the eighth on the clock.
  found = entry_on(103, between(:landed, :delivered, [(3, 10), (7, 25)]), [100])
  expect (found.today, found.so_far, found.projected) == (1000, 2000, 9000)
}
