// Why the network's answers are the plan's, and why a window has no holes if there are no away
// days.
part of solver

// True if each limit says just what the plan's constraint at the same index does.
spec fn translates(plan: Plan, limits: [Limit]) -> Bool {
  limits.size == plan.constraints.size and every index, constraint in plan.constraints {
    limits[index].point == (constraint.leads_from() else plan.steps.size)
      and limits[index].base == (constraint.leads_to() else plan.steps.size)
      and limits[index].most
        == if constraint.side is :at_most { constraint.days } else { -constraint.days }
  }
}

spec fn mirrors(limits: [Limit], reversed: [Limit]) -> Bool {
  reversed.size == limits.size and every index, limit in limits {
    reversed[index].point == limit.base
      and reversed[index].base == limit.point
      and reversed[index].most == limit.most
  }
}

// True if the timing meets the limits, with `origin`, its last point, on day 0.
spec fn is_anchored(timing: Timing, limits: [Limit], origin: Int) -> Bool {
  origin >= 0
    and timing.days.size == origin + 1
    and timing.days[origin] == 0
    and meets_all(timing.days, limits)
}

// True if these latest days leave every limit settled, with `origin`, the last point, on day 0.
spec fn is_frontier(latest: [Int?], limits: [Limit], origin: Int) -> Bool {
  origin >= 0
    and latest.size == origin + 1
    and latest[origin] == some(0)
    and every limit in limits { is_settled(latest, limit) }
}

spec fn with_origin(schedule: Schedule) -> Timing { Timing { days: schedule.days + [0] } }

spec fn without_origin(timing: Timing) -> Schedule {
  Schedule { days: timing.days[..max(timing.days.size - 1, 0)] }
}

// The same timing, moved so that its last point is on day 0.
spec fn from_origin(timing: Timing) -> Timing {
  Timing { days: timing.days.map(day => day - (timing.days.last() else 0)) }
}

spec fn backward(timing: Timing) -> Timing { Timing { days: timing.days.map(day => -day) } }

// Puts every point off by `delay` days, or until its latest day if that comes first.
spec fn put_off(timing: Timing, latest: [Int?], delay: Int) -> Timing {
  Timing {
    days: range_list(0, timing.days.size)
      .map(point => if 0 <= point < timing.days.size and point < latest.size {
        if latest[point] is some(day) {
          min(timing.days[point] + delay, day)
        } else {
          timing.days[point] + delay
        }
      } else {
        0
      }),
  }
}

proof fn works_backward(limits: [Limit], reversed: [Limit], timing: Timing) {
  require mirrors(limits, reversed), is_anchored(timing, limits, timing.days.size - 1)
  claim is_anchored(backward(timing), reversed, timing.days.size - 1)
}

proof fn timing_is_schedule(plan: Plan, limits: [Limit], timing: Timing) {
  require translates(plan, limits), is_anchored(timing, limits, plan.steps.size)
  claim without_origin(timing).meets_constraints(plan)
}

// The earlier of two timings that meet the limits meets them too.
proof fn can_be_put_off(limits: [Limit], origin: Int, timing: Timing, latest: [Int?], delay: Int) {
  require is_anchored(timing, limits, origin), is_frontier(latest, limits, origin), delay >= 0
  claim is_anchored(put_off(timing, latest, delay), limits, origin)
}

// To put a step on any day of its window, take one schedule that works, and put it off or bring it
// forward until the step is there.
proof fn can_take_day(
  plan: Plan,
  limits: [Limit],
  reversed: [Limit],
  example: Timing,
  latest: [Int?],
  latest_in_reverse: [Int?],
  step: Int,
  day: Int,
) {
  require translates(plan, limits), mirrors(limits, reversed), 0 <= step < plan.steps.size
  require plan.aways.size == 0
  require is_anchored(example, limits, plan.steps.size)
  require is_frontier(latest, limits, plan.steps.size)
  require is_frontier(latest_in_reverse, reversed, plan.steps.size)
  require if latest[step] is some(last) { day <= last }
  require if latest_in_reverse[step] is some(last) { -day <= last }
  claim is_workable(plan, step, day)

  delay = day - example.days[step]
  if delay >= 0 {
    // Putting it off breaks no limit. The other branch does the same with time running backward.
    can_be_put_off(limits, plan.steps.size, example, latest, delay)
    later = put_off(example, latest, delay)
    timing_is_schedule(plan, limits, later)
  } else {
    earlier = put_off(backward(example), latest_in_reverse, -delay)
    timing_is_schedule(plan, limits, backward(earlier))
  }
}

proof fn is_plans_loop(plan: Plan, limits: [Limit], trail: [Size]) {
  require translates(plan, limits), network.is_negative_loop(limits, trail)
  claim plan.has_loop(trail)
}

proof fn miss_is_overrun(plan: Plan, limits: [Limit], trail: [Size], timing: Timing) {
  require translates(plan, limits), timing.days.size == plan.steps.size + 1
  claim without_origin(from_origin(timing)).total_miss(plan, trail)
    == network.overrun(limits, trail, timing.days)
}

proof fn loop_is_out_by_its_total(plan: Plan, limits: [Limit], trail: [Size]) {
  require translates(plan, limits), network.is_negative_loop(limits, trail)
  claim is_least_miss(plan, trail, -network.total(limits, trail))

  prove every schedule: Schedule {
    if schedule.days.size == plan.steps.size {
      schedule.total_miss(plan, trail) >= -network.total(limits, trail)
    }
  } by {
    miss_is_overrun(plan, limits, trail, with_origin(schedule))
    prove without_origin(from_origin(with_origin(schedule))).days == schedule.days
    network.chain_is_overrun(limits, trail, with_origin(schedule).days)
  }

  best = network.stretched(limits, trail, plan.steps.size + 1)
  network.stretched_loop_is_overrun_by_its_total(limits, trail, plan.steps.size + 1)
  miss_is_overrun(plan, limits, trail, best)
}

// True if the runs have just the days on which the step can be.
spec fn are_windows(plan: Plan, step: Int, runs: [Window]) -> Bool {
  are_runs(runs)
    and (every day: Day {
      if covers(runs, day.number) { is_workable(plan, step, day.number) }
    })
    and every schedule: Schedule {
      if schedule.works_for(plan) { schedule.days.get(step) is some(day) and covers(runs, day) }
    }
}

// True if the timing shows that the plan's gaps and dates can be met.
spec fn is_example(timing: Timing, plan: Plan) -> Bool {
  timing.days.size == plan.steps.size + 1
    and timing.days[plan.steps.size] == 0
    and without_origin(timing).meets_constraints(plan)
    and every day in timing.days { -far <= day <= far }
}

spec fn is_loop(limits: [Limit], origin: Int, trail: [Size]) -> Bool {
  network.is_negative_loop(limits, trail) and trail.size <= origin + 1
}

spec fn is_conflict(plan: Plan, limits: [Limit], conflict: Conflict) -> Bool {
  match conflict {
    :contradiction(trail) => is_loop(limits, plan.steps.size, trail)
    :clash(lines, example) => is_clash(plan, lines) and is_example(example, plan)
  }
}

spec fn poses(plan: Plan, puzzle: Puzzle) -> Bool {
  translates(plan, puzzle.limits)
    and puzzle.origin == plan.steps.size
    and puzzle.jobs == plan.jobs
    and puzzle.aways == plan.aways
}

proof fn example_carries_over(plan: Plan, puzzle: Puzzle, example: Timing) {
  require poses(plan, puzzle), is_example(example, plan)
  claim puzzle.has_example(example)
}

proof fn puzzle_is_plan(plan: Plan, puzzle: Puzzle) {
  require poses(plan, puzzle)
  claim every schedule: Schedule {
    if schedule.works_for(plan) { puzzle.is_solved_by(with_origin(schedule)) }
  }

  claim every timing: Timing {
    if puzzle.is_solved_by(timing) { without_origin(timing).works_for(plan) }
  }
}

proof fn runs_are_windows(plan: Plan, puzzle: Puzzle, step: Int, runs: [Window]) {
  require poses(plan, puzzle), 0 <= step < plan.steps.size, puzzle.has_runs(step, runs)
  claim are_windows(plan, step, runs)

  puzzle_is_plan(plan, puzzle)
}

spec fn offers_no_away_day(plan: Plan, windows: [List<Window>]) -> Bool {
  windows.size == plan.steps.size and every job in plan.jobs {
    every away in plan.aways {
      every day in away.first..away.last + 1 {
        if away.has(day) { not covers(windows[job], day) }
      }
    }
  }
}

proof fn swept_runs_are_windows(plan: Plan, puzzle: Puzzle, windows: [List<Window>]) {
  require poses(plan, puzzle), windows.size == plan.steps.size
  require every step, runs in windows { puzzle.has_runs(step, runs) }
  claim every step, runs in windows { are_windows(plan, step, runs) }
  claim offers_no_away_day(plan, windows)

  prove every step, runs in windows { are_windows(plan, step, runs) } by {
    runs_are_windows(plan, puzzle, step, runs)
  }
}

proof fn all_lines_are_the_plan(plan: Plan, lines: [Size]) {
  require lines.size == plan.lines.size, every at, line in lines { line == at + 1 }
  claim every schedule: Schedule {
    if schedule.meets_lines(plan, lines) { schedule.works_for(plan) }
  }

  prove every constraint in plan.constraints { lines[constraint.line - 1] == constraint.line }
  prove every away in plan.aways { lines[away.line - 1] == away.line }
}

proof fn fewer_lines_fit(plan: Plan, lines: [Size], fewer: [Size]) {
  require can_meet(plan, lines), every line in fewer { lines.has(line) }
  claim can_meet(plan, fewer)
}
