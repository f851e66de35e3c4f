// Unbroken runs of days.

// Days are counted from 1970-01-01, and a side that is none is open-ended.
pub data Window { earliest: Int?, latest: Int? }

// Any day at all, even one that's too far off for an Int.
pub spec data Day { number: Int }

pub spec fn Window.has(self, day: Int) -> Bool {
  (if @earliest is some(earliest) { earliest <= day })
    and if @latest is some(latest) { day <= latest }
}

pub spec fn covers(runs: [Window], day: Int) -> Bool {
  any run in runs { run.has(day) }
}
