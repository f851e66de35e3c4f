// Finds the days that each point of a network can take, when some of the points are jobs, which
// have to keep off the away days.
//
// If two timings both work, so does the one that gives each point the later of its two days. So
// among those that keep a point on or before some day, one is the latest for every point at once.
// The sweep holds that one, and pushes it further and further back.
import ./free_days { FreeDays }
import ./network { Limit }
import ./plan { Away }
import ./window { Window }

// `origin` is the last point, and has to be on day 0. The limits mustn't contradict one another.
pub data Puzzle { limits: List<Limit>, origin: Size, jobs: List<Size>, aways: List<Away> }

// A puzzle, arranged for looking things up.
type Sweep { limits_from: List<List<Limit>>, origin: Size, free_days: FreeDays }

fn Sweep.new(puzzle: Puzzle) -> Sweep {
  var limits_from = List.filled(puzzle.origin + 1, List<Limit>())
  for limit in puzzle.limits { limits_from[limit.base].push(limit) }
  Sweep { limits_from, origin: puzzle.origin, free_days: FreeDays(puzzle.aways) }
}

pub fn can_work(puzzle: Puzzle) -> Bool { Sweep(puzzle).first_slots(puzzle.jobs) is not none }

// For each point but the origin, the runs of days that it can take, earliest first. It's none if
// the puzzle can't work.
pub fn workable_runs(puzzle: Puzzle) -> List<List<Window>>? {
  sweep = Sweep(puzzle)
  slots = try sweep.first_slots(puzzle.jobs)
  List.filled_by(puzzle.origin, point => sweep.runs_of(point, slots, reach_from(puzzle, point)))
}

// The most days by which each point can be after this one, going by the limits alone.
fn reach_from(puzzle: Puzzle, point: Size) -> List<Int?> {
  var start: List<Int?> = List.filled(puzzle.origin + 1, none)
  start[point] = 0
  match network.tighten(puzzle.limits, start) {
    :settled(reach) => reach
    :stuck(_) => panic("the limits can all be met")
  }
}

// Takes a point from its latest day back to its earliest. It stops only where some point has to
// leave its slot, so the days in between cost nothing.
fn Sweep.runs_of(self, point: Size, first_slots: [Window], reach: [Int?]) -> List<Window> {
  var slots = copy first_slots, runs = List<Window>()
  loop {
    earliest = earliest_within(slots, reach)
    add_earlier(edit runs, Window { earliest, latest: slots[point].latest })
    day = earliest else break
    slots[point] = @slot_until(point, slots[point], day - 1) else break
    if not @settle(edit slots, point) { break }
  }

  runs.reversed()
}

// How far back the point with this reach can go, without pulling any point out of its slot.
fn earliest_within(slots: [Window], reach: [Int?]) -> Int? {
  var earliest: Int? = none
  for point, slot in slots {
    slot_start = slot.earliest else continue
    day = slot_start - (reach[point] else continue)
    earliest = max(earliest else day, day)
  }

  earliest
}

// The runs are latest first. The new days join the last one if they touch it.
fn add_earlier(edit runs: List<Window>, days: Window) {
  if runs.last() is some(later) and days.latest is some(day) and later.earliest == some(day + 1) {
    runs[runs.size - 1].earliest = days.earliest
  } else {
    runs.push(days)
  }
}

// Each point has a slot: a run of days that ends on its latest day, and has no day that's barred
// to it. These are the slots before any point is pushed back, or none if the puzzle can't work.
fn Sweep.first_slots(self, jobs: [Size]) -> List<Window>? {
  var slots = List.filled(@origin + 1, Window { earliest: none, latest: none })
  for job in jobs { slots[job] = @free_days.last_run() }
  slots[@origin] = Window { earliest: 0, latest: 0 }
  if @settle(edit slots, @origin) { slots } else { none }
}

// What's left of a point's slot if it can't be after `day`. A job that's pushed out of its slot
// gets an earlier one, but the origin has no other.
fn Sweep.slot_until(self, point: Size, slot: Window, day: Int) -> Window? {
  if (slot.earliest else day) <= day { return Window { ..slot, latest: day } }
  if point == @origin { none } else { @free_days.run_until(day) }
}

// After `moved` has been pushed back, pushes back the other points until every limit is met again.
// Returns false if that would move the origin.
fn Sweep.settle(self, edit slots: List<Window>, moved: Size) -> Bool {
  var queue = Deque<Size>(), is_queued = List.filled(slots.size, false)
  queue.push_back(moved)
  is_queued[moved] = true
  while queue.pop_front() is some(base) {
    is_queued[base] = false
    base_day = slots[base].latest else continue
    for limit in @limits_from[base] {
      allowed = base_day + limit.most
      if slots[limit.point].latest is some(day) and day <= allowed { continue }
      slots[limit.point] = @slot_until(limit.point, slots[limit.point], allowed) else return false
      if not is_queued[limit.point] { queue.push_back(limit.point) }
      is_queued[limit.point] = true
    }
  }

  true
}
