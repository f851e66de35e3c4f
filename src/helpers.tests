// Helpers for the tests of several modules.
import ./network { Limit }
import ./plan { Away, Days }
import ./week { Weekdays, every_weekday }

pub fn limit(point: Size, base: Size, most: Days) -> Limit { Limit { point, base, most } }

pub fn away(first: Days, last: Days, weekdays: Weekdays = every_weekday) -> Away {
  Away { line: 1, first, last, weekdays }
}

// The slow models find a day's place in the week for themselves, so that they check week.stet too.
// It's the day's remainder by 7, which `floor_mod` keeps from being negative before day 0.
pub fn model_is_away(aways: [Away], day: Int) -> Bool {
  aways.any(line => line.first <= day <= line.last and line.weekdays[day.floor_mod(7)])
}
