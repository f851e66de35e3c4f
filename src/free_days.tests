import ./helpers { away, model_is_away }

test "with no away lines, every day is free" {
  expect FreeDays([]).last_run() == Window { earliest: none, latest: none }
  expect FreeDays([]).run_until(5) == Window { earliest: none, latest: 5 }
}

test "away lines that touch or overlap are passed in one go" {
  free = FreeDays([away(20, 25), away(10, 12), away(21, 22), away(19, 19)])
  expect free.last_run() == Window { earliest: 26, latest: none }
  expect free.run_until(25) == Window { earliest: 13, latest: 18 }
  expect free.run_until(12) == Window { earliest: none, latest: 9 }
}

test "so are weekdays that add up to the whole calendar" {
  weekends = [false, false, true, true, false, false, false]
  workdays = [true, true, false, false, true, true, true]
  free = FreeDays([away(-max_days, max_days, weekends), away(-max_days, max_days, workdays)])
  expect free.run_until(max_days) == Window { earliest: none, latest: -max_days - 1 }
}

type NearDay = Int where -12 <= it <= 12
type FewAways = List<(NearDay, NearDay, Weekdays)> where it.size <= 5

test "agrees with looking at every line for each day" (drawn: FewAways) {
  aways = drawn.map(((a, b, weekdays)) => away(min(a, b), max(a, b), weekdays))
  free = FreeDays(aways)
  for day in (free.last_run().earliest else -15)..=15 { expect not model_is_away(aways, day) }
  for limit in -14..=14 {
    run = free.run_until(limit)
    latest = run.latest else panic("a run until a day has an end")
    earliest = run.earliest else -15
    expect earliest <= latest <= limit
    for day in earliest..=limit { expect model_is_away(aways, day) == (day > latest) }
  }
}
