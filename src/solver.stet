// Works out each step's windows, or finds a loop of constraints that contradict one another, or the
// lines that clash with the away days.
part clash, jobs, proofs/jobs, proofs/solver

import ./network { Limit, Timing, is_settled, meets_all, reach_from }
import ./plan { Away, Constraint, Plan, Schedule, max_steps }
import ./sweep { Puzzle, far }
import ./window { Day, Window, are_runs, covers }

// The indexes of a loop of the plan's constraints, and the number of days by which they clash.
pub data Contradiction { trail: List<Size>, days_out: Int }

pub type Answer =
  // for each step, its unbroken runs of workable days, earliest first
  | windows(List<List<Window>>)
  | contradiction(Contradiction)
  | clash(List<Size>)  // the numbers of the lines that can't all be met

// A trail has the indexes of a loop's limits. An example is a timing that meets every limit, though
// it may put a job on an away day.
type LoopSearch = found(trail: List<Size>) | no_loop(example: ProofOnly<Timing>)

// Why a plan can't work.
type Conflict =
  | contradiction(trail: List<Size>)
  | clash(lines: List<Size>, example: ProofOnly<Timing>)

pub spec fn is_workable(plan: Plan, step: Int, day: Int) -> Bool {
  any schedule: Schedule {
    schedule.works_for(plan) and schedule.days.get(step) == some(day)
  }
}

pub spec fn is_least_miss(plan: Plan, trail: [Size], days: Int) -> Bool {
  (every schedule: Schedule {
    if schedule.days.size == plan.steps.size { schedule.total_miss(plan, trail) >= days }
  })
    and any schedule: Schedule {
      schedule.days.size == plan.steps.size and schedule.total_miss(plan, trail) == days
    }
}

// With `prefer_jobs`, a loop or a clash names a plain step only if every one of them does.
pub fn solve(plan: Plan, prefer_jobs: Bool = false) -> Answer {
  // A plan gets windows only if it can work, and a contradiction only if its gaps and dates can't.
  claim if result is :windows(windows) {
    windows.size == plan.steps.size and any schedule: Schedule { schedule.works_for(plan) }
  }

  claim if result is :contradiction(_) {
    every schedule: Schedule { not schedule.meets_constraints(plan) }
  }

  // It gets a clash only if it can't work, and the away days are needed to make it so.
  claim if result is :clash(lines) {
    is_clash(plan, lines)
      and (every schedule: Schedule { not schedule.works_for(plan) })
      and any schedule: Schedule { schedule.meets_constraints(plan) }
  }

  // A step's windows are earliest first, and each is as long as it can be.
  claim if result is :windows(windows) {
    every runs in windows { are_runs(runs) }
  }

  // Every day in a window belongs to some schedule that works.
  claim if result is :windows(windows) {
    every step, runs in windows {
      every day: Day {
        if covers(runs, day.number) { is_workable(plan, step, day.number) }
      }
    }
  }

  // Nobody is ever offered an away day for a job.
  claim if result is :windows(windows) {
    every job in plan.jobs {
      every away in plan.aways {
        every day in away.first..away.last + 1 {
          if away.weekdays[day.floor_mod(7)] { not covers(windows[job], day) }
        }
      }
    }
  }

  // No schedule that works puts a step outside its windows.
  claim if result is :windows(windows) {
    every schedule: Schedule {
      if schedule.works_for(plan) {
        every step, runs in windows { covers(runs, schedule.days[step]) }
      }
    }
  }

  // A contradiction is one loop of the plan's constraints. Every schedule misses them by at least
  // the days that it gives, and some schedule misses them by no more.
  claim if result is :contradiction(Contradiction { trail, days_out }) {
    plan.has_loop(trail) and days_out > 0 and is_least_miss(plan, trail, days_out)
  }

  // With `prefer_jobs`, a plain step is named only if the lines that name none are no help.
  claim if prefer_jobs and result is :contradiction(Contradiction { trail, .. }) {
    is_job_trail(plan, trail) or has_no_job_loop(plan)
  }

  claim if prefer_jobs and result is :clash(lines) {
    are_job_lines(plan, lines) or has_no_job_clash(plan)
  }

  claim never panics
  claim terminates

  // The network has a point for each step, and a last one for the day that dates count from.
  origin = plan.steps.size
  limits = plan.constraints.map(constraint => to_limit(constraint, origin))
  var conflict: Conflict = match find_loop(limits, origin) {
    :found(trail) => :contradiction(trail)
    :no_loop(example) => {
      if take find_windows(plan, limits, example) is some(windows) { return :windows(windows) }
      :clash(find_clash(plan, example), example)
    }
  }

  if prefer_jobs { conflict = prefer_job_conflict(plan, limits, conflict) }
  to_answer(proof_only(plan), limits, conflict)
}

fn find_loop(limits: [Limit], origin: Size) -> LoopSearch {
  proved require network.is_within(limits, origin + 1) and origin <= max_steps
  claim if result is :found(trail) { is_loop(limits, origin, trail) }
  claim if result is :no_loop(example) {
    is_anchored(example, limits, origin) and every day in example.days { -far <= day <= far }
  }

  claim never panics
  claim terminates

  // Every point starts with a day, so that a loop is found even if no date leads to it.
  everywhere: List<Int?> = List.filled(origin + 1, some(0))
  match network.tighten(limits, everywhere) {
    :stuck(trail) => :found(trail)
    :settled(days) =>
      :no_loop(proof_only(from_origin(Timing { days: days.map(day => day else 0) })))
  }
}

// Each step's windows, or none if the away days leave no schedule.
fn find_windows(plan: Plan, limits: [Limit], example: ProofOnly<Timing>) -> List<List<Window>>? {
  proved require translates(plan, limits) and is_example(example, plan)
  claim (result is not none) == any schedule: Schedule { schedule.works_for(plan) }
  claim if result is some(windows) {
    windows.size == plan.steps.size
      and every step, runs in windows { are_windows(plan, step, runs) }
  }

  claim if result is some(windows) { offers_no_away_day(plan, windows) }
  claim never panics
  claim terminates

  // The sweep would give the same windows, but it searches the whole network once for each step. On
  // a chain of 2,000 steps that takes hundreds of times as long.
  if plan.aways.is_empty() { return unbroken_windows(plan, limits, example) }

  puzzle = Puzzle { limits, origin: plan.steps.size, jobs: plan.jobs, aways: plan.aways }
  proof puzzle_is_plan(plan, puzzle)
  windows = try sweep.workable_runs(puzzle, example)
  proof swept_runs_are_windows(plan, puzzle, windows)
  windows
}

// With no away days a step has just one window, so two searches find them all.
fn unbroken_windows(plan: Plan, limits: [Limit], example: ProofOnly<Timing>) -> List<List<Window>> {
  proved require plan.aways.size == 0 and translates(plan, limits)
  proved require is_anchored(example, limits, plan.steps.size)
  claim result.size == plan.steps.size
    and every step, runs in result { are_windows(plan, step, runs) }
  claim never panics
  claim terminates

  origin = plan.steps.size
  reversed = limits.map(limit => in_reverse(limit))
  latest = reach_from(limits, origin + 1, origin, example)
  latest_in_reverse = reach_from(reversed, origin + 1, origin, proof_only(backward(example)))
  windows = List.filled_by(origin, step => Window {
    earliest: latest_in_reverse[step].map(day => -day),
    latest: latest[step],
  })

  prove every step, window in windows {
    every day: Day {
      if window.has(day.number) { is_workable(plan, step, day.number) }
    }
  } by {
    can_take_day(plan, limits, reversed, example, latest, latest_in_reverse, step, day.number)
  }

  prove every schedule: Schedule {
    if schedule.works_for(plan) {
      every step, window in windows { window.has(schedule.days[step]) }
    }
  } by {
    works_backward(limits, reversed, with_origin(schedule))
  }

  windows.map(window => [window])
}

fn to_answer(plan: ProofOnly<Plan>, limits: [Limit], take conflict: Conflict) -> Answer {
  proved require translates(plan, limits) and is_conflict(plan, limits, conflict)
  claim if result is :contradiction(Contradiction { trail, days_out }) {
    plan.has_loop(trail) and days_out > 0 and is_least_miss(plan, trail, days_out)
  }

  match take conflict {
    :contradiction(trail) => {
      days_out = -trail.sum(index => limits[index].most)
      proof is_plans_loop(plan, limits, trail)
      proof loop_is_out_by_its_total(plan, limits, trail)
      :contradiction(Contradiction { trail, days_out })
    }
    :clash(lines, _) => :clash(lines)
  }
}

fn to_limit(constraint: Constraint, origin: Size) -> Limit {
  since = constraint.since else origin
  match constraint.side {
    :at_most => Limit { point: constraint.step, base: since, most: constraint.days }
    :at_least => Limit { point: since, base: constraint.step, most: -constraint.days }
  }
}

// The same limit if time ran backward, so that the earliest days become the latest.
fn in_reverse(limit: Limit) -> Limit {
  Limit { point: limit.base, base: limit.point, most: limit.most }
}
