// Why the slots always hold the latest timing that works, and why every day that the sweep passes
// over can be taken.
part of sweep

// These bounds show that no day overflows, and that the sweep ends. They're rounded up to multiples
// of `far`, which bounds a reach, a slot's start and a day of the example, on either side of 0.

// `runs_of` cuts a slot at another's start, less a reach, less one day. That's two `far`s and a day
// from day 0 at most.
const furthest_cut = 3 * far

// If the example is moved this much earlier, it's before every such cut and every away day. It
// still meets the limits, so no slot ever has to end before it.
const example_lead = furthest_cut + far

// No slot ends before `-horizon`, which is the earliest that the moved example can be. They all end
// at least `far` before `horizon`, since none ends more than a chain of limits after a cut.
const horizon = example_lead + far

// If the example is moved this much later, it's at the horizon or beyond. So it's after every away
// day, and at least the longest limit after every slot's end.
const example_delay = horizon + far

// True if the point can be on any day of the slot. Only a job or the origin is ever short of days.
spec fn is_slot(puzzle: Puzzle, point: Int, slot: Window) -> Bool {
  (every day: Day {
    if slot.has(day.number) { puzzle.allows(point, day.number) }
  })
    and not slot.is_empty()
    and if slot.earliest is some(earliest) {
      -max_days <= earliest <= max_days + 1 and (point == puzzle.origin or puzzle.is_job(point))
    }
}

spec fn dated_count(slots: [Window]) -> Int { slots.count(slot => slot.latest is not none) }

// A slot's first end is a cut, or at most one limit after an end that another slot already has. So
// each slot that has an end allows for one more limit.
spec fn are_slots(puzzle: Puzzle, example: Timing, slots: [Window]) -> Bool {
  slots.size == puzzle.origin + 1
    and example.days.size == slots.size
    and (every point, slot in slots { is_slot(puzzle, point, slot) })
    and every point, slot in slots {
      if slot.latest is some(day) {
        example.days[point] - example_lead <= day <= furthest_cut + dated_count(slots) * max_days
      }
    }
}

// True if the limit has nothing more to say about its point's latest day.
spec fn holds(slots: [Window], limit: Limit) -> Bool {
  limit.point < slots.size
    and limit.base < slots.size
    and if slots[limit.base].latest is some(base_day) {
      slots[limit.point].latest is some(day) and day <= base_day + limit.most
    }
}

spec fn are_settled(puzzle: Puzzle, example: Timing, slots: [Window]) -> Bool {
  are_slots(puzzle, example, slots) and every limit in puzzle.limits { holds(slots, limit) }
}

spec fn is_under(timing: Timing, slots: [Window]) -> Bool {
  timing.days.size == slots.size and every point, slot in slots {
    if slot.latest is some(day) { timing.days[point] <= day }
  }
}

spec fn is_no_later(slots: [Window], before: [Window]) -> Bool {
  slots.size == before.size and every point, slot in before {
    if slot.latest is some(first) { slots[point].latest is some(day) and day <= first }
  }
}

// This gets smaller whenever a slot is cut, since every end is within the horizon.
spec fn height(slots: [Window]) -> Int {
  claim result >= 0

  slots.sum(slot => max((slot.latest else horizon) + horizon, 0))
}

// True if each point can be just this many days after `from`, going by the limits alone.
spec fn is_reach(puzzle: Puzzle, from: Int, reach: [Int?]) -> Bool {
  reach.size == puzzle.origin + 1
    and 0 <= from < reach.size
    and reach[from] == some(0)
    and (every limit in puzzle.limits { network.is_settled(reach, limit) })
    and (every each in reach {
      if each is some(days) { -far <= days <= far }
    })
    and every timing: Timing {
      if puzzle.is_solved_by(timing) {
        every point, each in reach {
          if each is some(days) { timing.days[point] <= timing.days[from] + days }
        }
      }
    }
}

// Puts each point on its latest day. Those that have none keep to the example, `delay` days later.
spec fn latest_timing(example: Timing, slots: [Window], delay: Int) -> Timing {
  Timing {
    days: range_list(0, slots.size)
      .map(point => slots.get(point)?.latest else ((example.days.get(point) else 0) + delay)),
  }
}

proof fn latest_timing_works(puzzle: Puzzle, example: Timing, slots: [Window], delay: Int) {
  require puzzle.has_example(example), are_settled(puzzle, example, slots), delay >= example_delay
  claim puzzle.is_solved_by(latest_timing(example, slots, delay))
  claim every point, slot in slots { slot.has(latest_timing(example, slots, delay).days[point]) }
}

proof fn slot_allows(puzzle: Puzzle, point: Int, slot: Window, day: Day) {
  require is_slot(puzzle, point, slot), slot.has(day.number)
  claim puzzle.allows(point, day.number)
}

// Moves the point with this reach back to `day`, and the others only as far as it pulls them.
spec fn pulled_back(timing: Timing, reach: [Int?], day: Int) -> Timing {
  Timing {
    days: range_list(0, timing.days.size)
      .map(point => if 0 <= point < timing.days.size and point < reach.size {
        if reach[point] is some(days) {
          min(timing.days[point], day + days)
        } else {
          timing.days[point]
        }
      } else {
        0
      }),
  }
}

// True if the point with this reach can be on `day` without pulling another from its slot.
spec fn pulls_none_out(slots: [Window], reach: [Int?], day: Int) -> Bool {
  slots.size == reach.size and every point, slot in slots {
    if slot.earliest is some(earliest) and reach[point] is some(days) { earliest <= day + days }
  }
}

proof fn latest_day_pulls_none_out(
  puzzle: Puzzle,
  example: Timing,
  slots: [Window],
  point: Int,
  reach: [Int?],
) {
  require puzzle.has_example(example),
    are_settled(puzzle, example, slots),
    is_reach(puzzle, point, reach)
  claim if slots[point].latest is some(day) { pulls_none_out(slots, reach, day) }

  latest_timing_works(puzzle, example, slots, example_delay)
}

// The earlier of two timings that meet the limits meets them too.
proof fn can_take_day(
  puzzle: Puzzle,
  example: Timing,
  slots: [Window],
  point: Int,
  reach: [Int?],
  day: Int,
) {
  require puzzle.has_example(example),
    are_settled(puzzle, example, slots),
    is_reach(puzzle, point, reach)
  require pulls_none_out(slots, reach, day),
    if slots[point].latest is some(latest) { day <= latest }
  claim puzzle.can_take(point, day)

  delay = example_delay + max(day, 0)

  // Start from the latest timing, which works, and pull it back. No point leaves its slot.
  latest_timing_works(puzzle, example, slots, delay)
  timing = pulled_back(latest_timing(example, slots, delay), reach, day)
  prove every other, slot in slots { slot.has(timing.days[other]) }
}

spec fn are_runs_backward(runs: [Window]) -> Bool {
  (every run in runs { not run.is_empty() })
    and every at in 1..runs.size { runs[at].is_apart_from(runs[at - 1]) }
}

proof fn backward_runs(runs: [Window]) {
  require are_runs_backward(runs)
  claim are_runs(runs.reversed())
  claim every day: Day {
    covers(runs.reversed(), day.number) == covers(runs, day.number)
  }
}

spec fn keeps_timings(puzzle: Puzzle, slots: [Window], before: [Window]) -> Bool {
  every timing: Timing {
    if puzzle.is_solved_by(timing) and is_under(timing, before) { is_under(timing, slots) }
  }
}

spec fn flags_queue(is_queued: [Bool], queue: [Size]) -> Bool {
  (every point in queue { point < is_queued.size }) and every point, flag in is_queued {
    if flag {
      any each in queue { each == point }
    }
  }
}
