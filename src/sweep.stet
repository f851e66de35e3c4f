// Finds the days that each point of a network can take, when some of the points are jobs, which
// have to keep off the away days.
//
// If two timings both work, so does the one that gives each point the later of its two days. So
// among those that keep a point on or before some day, one is the latest for every point at once.
// The sweep holds that one, and pushes it further and further back.
import ./free_days { FreeDays }
import ./network { Limit }
import ./plan { Away }
import ./window { Window }

// `origin` is the last point, and has to be on day 0. The limits mustn't contradict one another.
pub data Puzzle { limits: List<Limit>, origin: Size, jobs: List<Size>, aways: List<Away> }

// A puzzle, arranged for looking things up.
type Sweep { limits_from: List<List<Limit>>, origin: Size, free_days: FreeDays }

fn Sweep.new(puzzle: Puzzle) -> Sweep {
  var limits_from = List.filled(puzzle.origin + 1, List<Limit>())
  for limit in puzzle.limits { limits_from[limit.base].push(limit) }
  Sweep { limits_from, origin: puzzle.origin, free_days: FreeDays(puzzle.aways) }
}

pub fn can_work(puzzle: Puzzle) -> Bool { Sweep(puzzle).first_slots(puzzle.jobs) is not none }

// Each point has a slot: a run of days that ends on its latest day, and has no day that's barred
// to it. These are the slots before any point is pushed back, or none if the puzzle can't work.
fn Sweep.first_slots(self, jobs: [Size]) -> List<Window>? {
  var slots = List.filled(@origin + 1, Window { earliest: none, latest: none })
  for job in jobs { slots[job] = @free_days.last_run() }
  slots[@origin] = Window { earliest: 0, latest: 0 }
  if @settle(edit slots, @origin) { slots } else { none }
}

// What's left of a point's slot if it can't be after `day`. A job that's pushed out of its slot
// gets an earlier one, but the origin has no other.
fn Sweep.slot_until(self, point: Size, slot: Window, day: Int) -> Window? {
  if (slot.earliest else day) <= day { return Window { ..slot, latest: day } }
  if point == @origin { none } else { @free_days.run_until(day) }
}

// After `moved` has been pushed back, pushes back the other points until every limit is met again.
// Returns false if that would move the origin.
fn Sweep.settle(self, edit slots: List<Window>, moved: Size) -> Bool {
  var queue = Deque<Size>(), is_queued = List.filled(slots.size, false)
  queue.push_back(moved)
  is_queued[moved] = true
  while queue.pop_front() is some(base) {
    is_queued[base] = false
    base_day = slots[base].latest else continue
    for limit in @limits_from[base] {
      allowed = base_day + limit.most
      if slots[limit.point].latest is some(day) and day <= allowed { continue }
      slots[limit.point] = @slot_until(limit.point, slots[limit.point], allowed) else return false
      if not is_queued[limit.point] { queue.push_back(limit.point) }
      is_queued[limit.point] = true
    }
  }

  true
}
