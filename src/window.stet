// Unbroken runs of days.

// Days are counted from 1970-01-01, and a side that is none is open-ended.
pub data Window { earliest: Int?, latest: Int? }

// Any day at all, even one that's too far off for an Int.
pub spec data Day { number: Int }

pub spec fn Window.has(self, day: Int) -> Bool {
  (if @earliest is some(earliest) { earliest <= day })
    and if @latest is some(latest) { day <= latest }
}

pub spec fn covers(runs: [Window], day: Int) -> Bool {
  any run in runs { run.has(day) }
}

pub spec fn Window.is_empty(self) -> Bool {
  @earliest is some(earliest) and @latest is some(latest) and latest < earliest
}

// True if this comes first, and there's at least one day between the two.
pub spec fn Window.is_apart_from(self, later: Window) -> Bool {
  @latest is some(end) and later.earliest is some(start) and end + 1 < start
}

// True if these are earliest first, and each is as long as it can be.
pub spec fn are_runs(runs: [Window]) -> Bool {
  (every run in runs { not run.is_empty() })
    and every at in 1..runs.size { runs[at - 1].is_apart_from(runs[at]) }
}
