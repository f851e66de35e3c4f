// Finds the days that each point of a network can take, when some of the points are jobs, which
// have to keep off the away days.
//
// If two timings both work, so does the one that gives each point the later of its two days. So
// among those that keep a point on or before some day, one is the latest for every point at once.
// The sweep holds that one, and moves it earlier and earlier.
//
// It holds it as a slot for each point: a run of days that ends on the point's latest day, and has
// no day that's barred to it. So a job's slot has no away day, the origin's is just day 0, and any
// other point's has no start. A slot has no end until something limits its point.
part proofs/sweep

import ./free_days { FreeDays }
import ./network { Limit, Timing, meets_all }
import ./plan { Away, is_away, max_days, max_steps }
import ./window { Day, Window, are_runs, covers }

// No chain of limits adds up to more days than this.
pub const far = (max_steps + 1) * max_days

// `origin` is the last point, and has to be on day 0.
pub data Puzzle { limits: List<Limit>, origin: Size, jobs: List<Size>, aways: List<Away> }

pub spec fn Puzzle.is_job(self, point: Int) -> Bool {
  any job in @jobs { job == point }
}

pub spec fn Puzzle.allows(self, point: Int, day: Int) -> Bool {
  if point == @origin { day == 0 } else { not (@is_job(point) and is_away(@aways, day)) }
}

pub spec fn Puzzle.is_solved_by(self, timing: Timing) -> Bool {
  timing.days.size == @origin + 1
    and meets_all(timing.days, @limits)
    and every point, day in timing.days { @allows(point, day) }
}

pub spec fn Puzzle.can_take(self, point: Int, day: Int) -> Bool {
  any timing: Timing {
    @is_solved_by(timing) and timing.days.get(point) == some(day)
  }
}

// True if the puzzle is well formed, and the example shows that its limits don't contradict one
// another. The example needn't keep off the away days.
pub spec fn Puzzle.has_example(self, example: Timing) -> Bool {
  @origin <= max_steps
    and (every job in @jobs { job < @origin })
    and example.days.size == @origin + 1
    and meets_all(example.days, @limits)
    and every day in example.days { -far <= day <= far }
}

// True if the runs have just the days that the point can take.
pub spec fn Puzzle.has_runs(self, point: Int, runs: [Window]) -> Bool {
  are_runs(runs)
    and (every day: Day {
      if covers(runs, day.number) { @can_take(point, day.number) }
    })
    and every timing: Timing {
      if @is_solved_by(timing) { timing.days.get(point) is some(day) and covers(runs, day) }
    }
}

// A puzzle, arranged for looking things up.
type Sweep {
  limits_from: List<List<Limit>>,
  origin: Size,
  jobs: [Size],
  free_days: FreeDays,
  puzzle: ProofOnly<Puzzle>,
  example: ProofOnly<Timing>,
}
  claim @puzzle.has_example(@example) and @origin == @puzzle.origin and @jobs == @puzzle.jobs
  claim @free_days.aways == @puzzle.aways
  claim @limits_from.size == @origin + 1 and every limit in @puzzle.limits {
    limit.base <= @origin and @limits_from[limit.base].has(limit)
  }
  claim every base, limits in @limits_from {
    every limit in limits { limit.base == base and @puzzle.limits.has(limit) }
  }

fn Sweep.new(puzzle: Puzzle, example: ProofOnly<Timing>) -> Sweep {
  proved require puzzle.has_example(example)
  claim result.puzzle == puzzle and result.example == example
  claim never panics
  claim terminates

  var limits_from = List.filled(puzzle.origin + 1, List<Limit>())
  for limit in puzzle.limits { limits_from[limit.base].push(limit) }

  Sweep {
    limits_from,
    origin: puzzle.origin,
    jobs: puzzle.jobs,
    free_days: FreeDays(puzzle.aways),
    puzzle: proof_only(puzzle),
    example,
  }
}

pub fn can_work(puzzle: Puzzle, example: ProofOnly<Timing>) -> Bool {
  proved require puzzle.has_example(example)
  claim result == any timing: Timing { puzzle.is_solved_by(timing) }
  claim never panics
  claim terminates

  Sweep(puzzle, example).first_slots() is not none
}

// For each point but the origin, the runs of days that it can take, earliest first. It's none if
// the puzzle can't work.
pub fn workable_runs(puzzle: Puzzle, example: ProofOnly<Timing>) -> List<List<Window>>? {
  proved require puzzle.has_example(example)
  claim (result is not none) == any timing: Timing { puzzle.is_solved_by(timing) }
  claim if result is some(windows) {
    windows.size == puzzle.origin and every point, runs in windows { puzzle.has_runs(point, runs) }
  }

  claim never panics
  claim terminates

  sweep = Sweep(puzzle, example)
  slots = try sweep.first_slots()
  var windows = List<List<Window>>()
  for point in 0..puzzle.origin {
    reach = network.reach_from(puzzle.limits, puzzle.origin + 1, point, example)
    windows.push(sweep.runs_of(point, slots, reach))
  }

  windows
}

// The slots of the latest timing that works, or none if the puzzle can't work.
fn Sweep.first_slots(self) -> List<Window>? {
  claim (result is not none) == any timing: Timing { @puzzle.is_solved_by(timing) }
  claim if result is some(slots) {
    are_settled(@puzzle, @example, slots) and every timing: Timing {
      if @puzzle.is_solved_by(timing) { is_under(timing, slots) }
    }
  }

  claim never panics
  claim terminates

  last_run = @free_days.last_run()
  var slots = List.filled(@origin + 1, Window { earliest: none, latest: none })
  for job in @jobs {
    invariant every point, slot in slots {
      slot.latest is none
        and (slot.earliest is none or (slot == last_run and @puzzle.is_job(point)))
    }

    slots[job] = last_run
  }

  slots[@origin] = Window { earliest: 0, latest: 0 }
  if not @settle(edit slots, @origin) { return none }
  proof latest_timing_works(@puzzle, @example, slots, example_delay)
  slots
}

// Takes a point from its latest day back to its earliest. It stops only where some point has to
// leave its slot, so the days in between cost nothing.
fn Sweep.runs_of(self, point: Size, first_slots: [Window], reach: [Int?]) -> List<Window> {
  proved require are_settled(@puzzle, @example, first_slots) and is_reach(@puzzle, point, reach)
  proved require every timing: Timing {
    if @puzzle.is_solved_by(timing) { is_under(timing, first_slots) }
  }

  claim @puzzle.has_runs(point, result)
  claim never panics
  claim terminates

  var slots = copy first_slots, runs = List<Window>()
  loop {
    invariant every day: Day {
      if covers(runs, day.number) { @puzzle.can_take(point, day.number) }
    }

    invariant every timing: Timing {
      if @puzzle.is_solved_by(timing) {
        is_under(timing, slots) or covers(runs, timing.days[point])
      }
    }

    decreases height(slots)

    days = Window { earliest: earliest_within(slots, reach), latest: slots[point].latest }
    proof latest_day_pulls_none_out(@puzzle, @example, slots, point, reach)
    prove every day: Day {
      if days.has(day.number) { @puzzle.can_take(point, day.number) }
    } by {
      can_take_day(@puzzle, @example, slots, point, reach, day.number)
    }

    add_earlier(edit runs, days)
    earliest = days.earliest else break
    if not @cut_slot(edit slots, point, earliest - 1) or not @settle(edit slots, point) { break }
  }

  proof backward_runs(runs)
  runs.reversed()
}

// How far back the point with this reach can go, without pulling any point out of its slot.
fn earliest_within(slots: [Window], reach: [Int?]) -> Int? {
  proved require slots.size == reach.size
  proved require every slot in slots {
    if slot.earliest is some(day) { -far <= day <= far }
  }

  proved require every each in reach {
    if each is some(days) { -far <= days <= far }
  }

  claim every point, slot in slots {
    if slot.earliest is some(start) and reach[point] is some(days) {
      result is some(day) and start - days <= day
    }
  }

  claim if result is some(day) {
    any point, slot in slots {
      slot.earliest is some(start) and reach[point] is some(days) and day == start - days
    }
  }

  claim never panics
  claim terminates

  var earliest: Int? = none
  for point, slot in slots {
    slot_start = slot.earliest else continue
    day = slot_start - (reach[point] else continue)
    earliest = max(earliest else day, day)
  }

  earliest
}

// The runs are latest first. The new days join the last one if they touch it.
fn add_earlier(edit runs: List<Window>, days: Window) {
  proved require are_runs_backward(runs) and not days.is_empty()
  proved require if runs.last() is some(later) {
    days.latest is some(end) and later.earliest is some(start) and end < start
  }

  claim are_runs_backward(runs) and runs.last() is some(last) and last.earliest == days.earliest
  claim every day: Day {
    covers(runs, day.number) == (covers(old runs, day.number) or days.has(day.number))
  }

  claim never panics
  claim terminates

  if runs.last() is some(later) and days.latest is some(day) and later.earliest == some(day + 1) {
    runs[runs.size - 1].earliest = days.earliest
  } else {
    runs.push(days)
  }
}

// Cuts a point's slot off after `day`. A job that loses its whole slot gets an earlier one, but
// the origin has no other, and then this returns false.
fn Sweep.cut_slot(self, edit slots: List<Window>, point: Size, day: Int) -> Bool {
  proved require are_slots(@puzzle, @example, slots) and point < slots.size
  proved require @example.days[point] - example_lead
    <= day
    <= furthest_cut + (dated_count(slots) + 1) * max_days
  proved require if slots[point].latest is some(latest) { day < latest }
  claim if result {
    are_slots(@puzzle, @example, slots)
      and slots == (old slots).with_item_at(point, slots[point])
      and slots[point].latest is some(latest)
      and latest <= day
      and height(slots) < height(old slots)
  }

  // No timing that works is lost, unless it has the point after `day`.
  claim every timing: Timing {
    if @puzzle.is_solved_by(timing) and is_under(timing, old slots) and timing.days[point] <= day {
      result and is_under(timing, slots)
    }
  }

  claim never panics
  claim terminates

  if (slots[point].earliest else day) <= day {
    slots[point].latest = day
  } else if point == @origin {
    proof slot_allows(@puzzle, point, slots[point], Day { number: slots[point].earliest else 0 })
    return false
  } else {
    slots[point] = @free_days.run_until(day)
  }

  prove is_slot(@puzzle, point, slots[point])
  prove dated_count(slots)
    == dated_count(old slots) + if (old slots)[point].latest is none { 1 } else { 0 }
  true
}

// After the slot of `moved` has been cut, cuts the others until every limit is met again.
// Returns false if that would move the origin.
fn Sweep.settle(self, edit slots: List<Window>, moved: Size) -> Bool {
  proved require are_slots(@puzzle, @example, slots) and moved < slots.size
  proved require every limit in @puzzle.limits { holds(slots, limit) or limit.base == moved }
  claim if result {
    are_settled(@puzzle, @example, slots)
      and is_no_later(slots, old slots)
      and height(slots) <= height(old slots)
  }

  // No timing that works is lost.
  claim every timing: Timing {
    if @puzzle.is_solved_by(timing) and is_under(timing, old slots) {
      result and is_under(timing, slots)
    }
  }

  claim never panics
  claim terminates

  var queue = Deque<Size>(), is_queued = List.filled(slots.size, false)
  queue.push_back(moved)
  is_queued[moved] = true
  loop {
    invariant are_slots(@puzzle, @example, slots) and keeps_timings(@puzzle, slots, old slots)
    invariant is_queued.size == slots.size and flags_queue(is_queued, queue.items())
    invariant every limit in @puzzle.limits { holds(slots, limit) or is_queued[limit.base] }
    decreases (height(slots), queue.size)

    base = queue.pop_front() else return true
    is_queued[base] = false
    for index, limit in @limits_from[base] {
      invariant is_queued.size == slots.size and flags_queue(is_queued, queue.items())
      invariant every other in @puzzle.limits {
        holds(slots, other) or is_queued[other.base] or other.base == base
      }

      invariant is_queued[base] or every at in 0..index { holds(slots, @limits_from[base][at]) }

      allowed = (slots[base].latest else continue) + limit.most
      if slots[limit.point].latest is some(day) and day <= allowed { continue }
      prove @puzzle.limits.has(limit) and limit.base == base
      prove every timing: Timing {
        if @puzzle.is_solved_by(timing) and is_under(timing, slots) {
          timing.days[limit.point] <= allowed
        }
      }

      if not @cut_slot(edit slots, limit.point, allowed) { return false }
      if not is_queued[limit.point] { queue.push_back(limit.point) }
      is_queued[limit.point] = true
    }
  }
}
