import ../testing/dates { default_today }
import ./sample

fn problem_with(change: fn(edit ChargeDraft)) -> Text {
  var draft = ContractDraft.of(sample.board(default_today).contracts[0])
  change(edit draft.charges[0])
  _ = draft.finished() catch e { return e.message }
  ""
}

test "a contract that's opened and saved is unchanged" {
  for contract in sample.board(default_today).contracts {
    expect ContractDraft.of(contract).finished() == contract
  }
}

test "more free days move every band along" {
  var draft = ContractDraft.of(sample.board(default_today).contracts[0])
  draft.charges[1].free_days = 20
  expect draft.finished().charges[1].tariff.bands.map(band => Int(band.first_day)) == [21, 28, 35]
}

test "each mistake in a charge is named" {
  expect problem_with(it => it.name = " ") == "Give each charge a name."
  expect problem_with(it => it.stops = :landed)
    == "Port storage has to stop at a later event than it starts."
  expect problem_with(it => it.free_days = none)
    == "Port storage needs its free days, which may be 0."
  expect problem_with(it => it.bands[0].days = none)
    == "Port storage needs the days of each band but the last."
  expect problem_with(it => it.bands[1].rate = none) == "Port storage needs a daily rate."
  expect problem_with(it => it.bands[1].rate = 29.99)
    == "Port storage has a rate that's lower than the one before it."
  expect problem_with(it => it.bands[1].rate = 100_000.01)
    == "Port storage needs a daily rate from $0 to $100,000."
  expect problem_with(it => it.bands[1].rate = 30.00) == ""
}

test "a new contract's charges begin with the events that are usual for their kinds" {
  clocks = ContractDraft.blank().charges.map(it => (it.starts, it.stops, it.counts_start_day))
  expect clocks == [
    (:landed, :left_port, true),
    (:landed, :returned, true),
    (:reached_border, :delivered, false),
  ]
}
