// Finds the days on which the beekeeper isn't away. Its size depends on the number of away lines,
// and not on how long they last.
import ./plan { Away, Weekdays }
import ./window { Window }

// From `first` until the next period begins, the same weekdays are away each week.
data Period { first: Int, away_on: Weekdays }

// The periods are in order, and every day before the first one is free.
pub type FreeDays { periods: List<Period> }

pub fn FreeDays.new(aways: [Away]) -> FreeDays {
  edges = (aways.map(away => Int(away.first)) + aways.map(away => away.last + 1)).sorted()
  var periods = edges.map(first => Period { first, away_on: [false; 7] })
  for away in aways {
    for index in edges.partition_point(edge => edge < away.first)..edges.size {
      if edges[index] > away.last { break }
      periods[index].away_on = either(periods[index].away_on, away.weekdays)
    }
  }

  FreeDays { periods }
}

fn either(a: Weekdays, b: Weekdays) -> Weekdays {
  var both = a
  for weekday in 0..7 { both[weekday] = a[weekday] or b[weekday] }
  both
}

// A run of free days that never ends.
pub fn FreeDays.last_run(self) -> Window {
  Window { earliest: @periods.last()?.first, latest: none }
}

// A run of free days that ends on `limit`, or else on the last free day before it. The day before
// the run may be free too.
pub fn FreeDays.run_until(self, limit: Int) -> Window {
  var day = limit
  for index in reverse 0..@periods.partition_point(period => period.first <= limit) {
    period = @periods[index]
    if period.run_until(day) is some(run) { return run }
    day = period.first - 1
  }

  Window { earliest: none, latest: day }
}

// The same, within one period. It looks at no more than two weeks, since the weeks are all alike.
fn Period.run_until(self, limit: Int) -> Window? {
  if @away_on == [true; 7] { return none }
  var latest = limit
  while latest >= @first and @away_on[latest.floor_mod(7)] { latest -= 1 }
  if latest < @first { return none }
  if @away_on == [false; 7] { return Window { earliest: @first, latest } }

  var earliest = latest
  while earliest > @first and not @away_on[(earliest - 1).floor_mod(7)] { earliest -= 1 }
  Window { earliest, latest }
}
