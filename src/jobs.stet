// Leaves the plain steps out of an answer. A loop or a clash would mean nothing with a part left
// out, so one that names a plain step can only be swapped for another.
part of solver

// True if each job is shown with all of its windows, and each plain step with none.
pub spec fn are_job_windows(plan: Plan, windows: [List<Window>], shown: [List<Window>]) -> Bool {
  shown.size == windows.size and every step, runs in shown {
    if plan.jobs.has(step) { runs == windows[step] } else { runs.size == 0 }
  }
}

spec fn names_only_jobs(plan: Plan, constraint: Constraint) -> Bool {
  plan.jobs.has(constraint.step) and if constraint.since is some(since) { plan.jobs.has(since) }
}

spec fn is_job_trail(plan: Plan, trail: [Size]) -> Bool {
  every index in trail {
    index < plan.constraints.size and names_only_jobs(plan, plan.constraints[index])
  }
}

spec fn are_job_lines(plan: Plan, lines: [Size]) -> Bool {
  every constraint in plan.constraints {
    if lines.has(constraint.line) { names_only_jobs(plan, constraint) }
  }
}

// True if the gaps and dates that name no plain step can all be met, and so have no loop to show.
spec fn has_no_job_loop(plan: Plan) -> Bool {
  any schedule: Schedule {
    schedule.days.size == plan.steps.size and every constraint in plan.constraints {
      if names_only_jobs(plan, constraint) { schedule.miss(constraint) == 0 }
    }
  }
}

spec fn has_no_job_clash(plan: Plan) -> Bool {
  every lines: List<Size> {
    if are_job_lines(plan, lines) { can_meet(plan, lines) }
  }
}

// A plain step is left with no windows, and so gets no row.
pub fn job_windows(plan: Plan, windows: [List<Window>]) -> List<List<Window>> {
  claim are_job_windows(plan, windows, result)

  jobs = Set.of(plan.jobs)
  List.filled_by(windows.size, step => if jobs.has(step) { windows[step] } else { [] })
}

fn prefer_job_conflict(plan: Plan, limits: [Limit], found: Conflict) -> Conflict {
  proved require translates(plan, limits) and is_conflict(plan, limits, found)

  match found {
    :contradiction(trail) => :contradiction(prefer_job_loop(plan, limits, trail))
    :clash(lines, example) => :clash(prefer_job_clash(plan, lines, example), example)
  }
}

// Returns a loop that names no plain step if there is one, or else the loop that was found.
fn prefer_job_loop(plan: Plan, limits: [Limit], found: [Size]) -> List<Size> {
  proved require translates(plan, limits) and is_loop(limits, plan.steps.size, found)
  claim is_loop(limits, plan.steps.size, result)
  claim is_job_trail(plan, result) or has_no_job_loop(plan)
  claim result == found or (is_job_trail(plan, result) and not is_job_trail(plan, found))
  claim never panics
  claim terminates

  jobs = Set.of(plan.jobs)
  if found.all(index => names_only(plan.constraints[index], jobs)) { return copy found }

  indexes: List<Size> = List.filled_by(limits.size, index => index)
  kept = indexes.filter(index => names_only(plan.constraints[index], jobs))
  job_limits = kept.map(index => limits[index])
  match find_loop(job_limits, plan.steps.size) {
    :no_loop(example) => {
      prove every index, constraint in plan.constraints {
        if names_only_jobs(plan, constraint) {
          kept.has(index) and without_origin(example).miss(constraint) == 0
        }
      }

      copy found
    }
    :found(among_kept) => {
      trail = among_kept.map(at => kept[at])
      proof is_loop_of_all(limits, kept, job_limits, among_kept, trail)
      trail
    }
  }
}

// Returns a clash that names no plain step if there is one, or else the clash that was found.
fn prefer_job_clash(plan: Plan, found: [Size], example: ProofOnly<Timing>) -> List<Size> {
  proved require is_example(example, plan) and is_clash(plan, found)
  claim is_clash(plan, result)
  claim are_job_lines(plan, result) or has_no_job_clash(plan)
  claim result == found or (are_job_lines(plan, result) and not are_job_lines(plan, found))
  claim never panics
  claim terminates

  plain = plain_lines(plan)
  if not found.any(line => plain.has(line)) { return copy found }

  kept = all_lines(plan).filter(line => not plain.has(line))
  if not lines_fit(plan, kept, example) { return clashing_lines(plan, kept, example) }

  proof no_job_clash(plan, plain, kept)
  copy found
}

// The numbers of the lines that name a plain step.
fn plain_lines(plan: Plan) -> Set<Size> {
  claim are_plain_lines(plan, result)

  jobs = Set.of(plan.jobs)
  plain = plan.constraints.filter(constraint => not names_only(constraint, jobs))
  Set.of(plain.map(constraint => constraint.line))
}

fn names_only(constraint: Constraint, steps: Set<Size>) -> Bool {
  steps.has(constraint.step) and (constraint.since is not some(since) or steps.has(since))
}

// Asking for just the jobs never changes whether the plan works, or any day of any window.
pub proof fn option_changes_no_window(plan: Plan) {
  claim (solve(plan, true) is :windows(_)) == (solve(plan, false) is :windows(_))
  claim if solve(plan, true) is :windows(with_it) and solve(plan, false) is :windows(without) {
    with_it == without
  }
}
