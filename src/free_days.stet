// Finds the days on which the beekeeper isn't away. Its size depends on the number of away lines,
// and not on how long they last.
part proofs/free_days

import ./plan { Away, is_away, max_days }
import ./week { Weekdays, every_weekday, falls_on, no_weekday }
import ./window { Day, Window }

// From `first` until the next period begins, the same weekdays are away each week.
data Period { first: Int, away_on: Weekdays }

// The periods are in order, and every day before the first one is free.
pub type FreeDays { periods: List<Period>, pub readonly aways: ProofOnly<List<Away>> }
  claim has_edges(@periods, @aways)
  claim every period in @periods { is_marked(period, @aways) }

// True if the run has no away day, and begins where an away line could begin or end, if at all.
pub spec fn is_free(run: Window, aways: [Away]) -> Bool {
  (if run.earliest is some(earliest) { -max_days <= earliest <= max_days + 1 }) and every day: Day {
    if run.has(day.number) { not is_away(aways, day.number) }
  }
}

pub fn FreeDays.new(aways: [Away]) -> FreeDays {
  claim result.aways == aways
  claim never panics
  claim terminates

  edges = (aways.map(away => Int(away.first)) + aways.map(away => away.last + 1)).sorted()
  var periods = edges.map(first => Period { first, away_on: no_weekday })
  prove has_edges(periods, aways)
  for done, away in aways {
    // Each period has the weekdays of the away lines so far.
    invariant periods.size == edges.size and every at, period in periods {
      period.first == edges[at] and is_marked(period, aways[..done])
    }

    spec before = periods
    for index in edges.partition_point(edge => edge < away.first)..edges.size {
      invariant periods.size == edges.size and every at, period in periods {
        period.first == edges[at] and every weekday in 0..7 {
          period.away_on[weekday]
            == (before[at].away_on[weekday] or (at < index and marks(away, edges[at], weekday)))
        }
      }

      if edges[index] > away.last { break }
      periods[index].away_on = week.union(periods[index].away_on, away.weekdays)
    }
  }

  FreeDays { periods, aways: proof_only(aways) }
}

// A run of free days that never ends.
pub fn FreeDays.last_run(self) -> Window {
  claim is_free(result, @aways) and result.latest is none
  claim never panics
  claim terminates

  Window { earliest: @periods.last()?.first, latest: none }
}

// A run of free days that ends on `limit`, or else on the last free day before it. The day before
// the run may be free too.
pub fn FreeDays.run_until(self, limit: Int) -> Window {
  claim is_free(result, @aways)
  claim result.latest is some(latest)
    and result.has(latest)
    and min(limit, -max_days - 1) <= latest <= limit
    and every skipped in latest + 1..limit + 1 { is_away(@aways, skipped) }
  claim never panics
  claim terminates

  var day = limit
  for index in reverse 0..@periods.partition_point(period => period.first <= limit) {
    invariant index == @periods.size or day < @periods[index].first

    period = @periods[index]

    // No away line begins or ends inside a period, so its weekdays are all that matter there.
    prove every other in period.first..day + 1 { is_away(@aways, other) == period.bars(other) }

    if period.run_until(day) is some(run) { return run }
    day = period.first - 1
  }

  Window { earliest: none, latest: day }
}

// The same, within one period. It looks at no more than two weeks, since the weeks are all alike.
fn Period.run_until(self, limit: Int) -> Window? {
  proved require -max_days <= @first
  claim if result is some(run) {
    run.earliest is some(earliest)
      and run.latest is some(latest)
      and @first <= earliest <= latest <= limit
      and (earliest == @first or @bars(earliest - 1))
      and (every day in earliest..latest + 1 { not @bars(day) })
      and every day in latest + 1..limit + 1 { @bars(day) }
  } else {
    every day in @first..limit + 1 { @bars(day) }
  }

  claim never panics
  claim terminates

  if @away_on == every_weekday { return none }
  var latest = limit
  while latest >= @first and falls_on(latest, @away_on) { latest -= 1 }
  if latest < @first { return none }
  if @away_on == no_weekday { return Window { earliest: @first, latest } }

  var earliest = latest
  while earliest > @first and not falls_on(earliest - 1, @away_on) { earliest -= 1 }
  Window { earliest, latest }
}
