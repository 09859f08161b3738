fn problem_with(dates: [Str]) -> Text {
  today = time.Date.parse("2027-03-01")?.day_number() else panic("that's a date")
  journey = moves(dates.map(date => time.Date.parse(date)), today) catch e { return e.message }
  "{journey.days.size} recorded"
}

test "moves are recorded in order, with no gaps, and no later than today" {
  expect problem_with(["2027-02-27", "2027-03-01", ""]) == "2 recorded"
  expect problem_with(["", ""]) == "“Landed at Mombasa” needs a date."
  expect problem_with(["2027-02-27", "", "2027-03-01"]) == "“Left the port” needs a date."
  expect problem_with(["2027-03-02"]) == "“Landed at Mombasa” can't be after today."
  expect problem_with(["0027-03-01"]) == "“Landed at Mombasa” needs a date from 2000 to 2099."
  expect problem_with(["2027-02-27", "2027-02-26"])
    == "“Left the port” can't be before “Landed at Mombasa”."
}
