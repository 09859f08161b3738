import ../testing/contracts { priced }

test "the rate changes on a band's first day, and not before" {
  tariff = priced([(5, 30), (8, 60), (9, 90)])
  expect tariff.free_days() == 4
  expect [1, 4, 5, 7, 8, 9, 900].map(day => tariff.rate_on(day) / 100) == [0, 0, 30, 30, 60, 90, 90]
}

test "a stay is priced band by band" {
  tariff = priced([(5, 30), (8, 60), (9, 90)])
  expect [0, 4, 5, 7, 8, 10].map(days => tariff.cost(days) / 100) == [0, 0, 30, 90, 150, 330]
  expect [0, 1, 2].map(band => tariff.days_in(band, 10)) == [3, 1, 2]
  expect [0, 1, 2].map(band => tariff.days_in(band, 6)) == [2, 0, 0]
}

test "a tariff may have no free days" { expect priced([(1, 25)]).cost(2) == 5000 }

test "extra free days come out of the first bands, and put off no higher rate" {
  tariff = priced([(5, 30), (8, 60), (9, 90)])
  expect tariff.with_extra(0) == tariff
  expect tariff.with_extra(2) == priced([(7, 30), (8, 60), (9, 90)])
  expect tariff.with_extra(3) == priced([(8, 60), (9, 90)])
  expect tariff.with_extra(90) == priced([(95, 90)])
  expect priced([(1, 25)]).with_extra(1).cost(2) == 2500
}

test "bands that overlap or get cheaper aren't a tariff" {
  expect Tariff.of([]) is none
  expect Tariff.of([Band { first_day: 0, rate: 1 }]) is none
  expect Tariff.of([Band { first_day: 3, rate: 1 }, Band { first_day: 3, rate: 2 }]) is none
  expect Tariff.of([Band { first_day: 3, rate: 2 }, Band { first_day: 4, rate: 1 }]) is none
  expect json.try_decode<Tariff>(`{"bands": []}`) is none
}
