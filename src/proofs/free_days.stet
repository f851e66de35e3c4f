// Why the period that a day is in says whether it's an away day.
part of free_days

// True if the day would be an away day, were it in this period.
spec fn Period.bars(self, day: Int) -> Bool { @away_on[day.floor_mod(7)] }

spec fn has_edges(periods: [Period], aways: [Away]) -> Bool {
  (every b in 0..periods.size {
    every a in 0..b { periods[a].first <= periods[b].first }
  })
    and (every period in periods { -max_days <= period.first <= max_days + 1 })
    and every away in aways {
      (any period in periods { period.first == away.first })
        and any period in periods { period.first == away.last + 1 }
    }
}

spec fn marks(away: Away, first: Int, weekday: Int) -> Bool {
  away.first <= first <= away.last and 0 <= weekday < 7 and away.weekdays[weekday]
}

// True if the period has just the weekdays of the away lines that span its first day.
spec fn is_marked(period: Period, aways: [Away]) -> Bool {
  every weekday in 0..7 {
    period.away_on[weekday] == any away in aways { marks(away, period.first, weekday) }
  }
}
