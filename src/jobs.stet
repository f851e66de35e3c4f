// Leaves the plain steps out of an answer. A loop or a clash would mean nothing with a part left
// out, so one that names a plain step can only be swapped for another.
part of solver

// A plain step is left with no windows, and so gets no row.
pub fn job_windows(plan: Plan, windows: [List<Window>]) -> List<List<Window>> {
  jobs = Set.of(plan.jobs)
  List.filled_by(windows.size, step => if jobs.has(step) { windows[step] } else { [] })
}

// Returns a loop that names no plain step if there is one, or else the loop that was found.
fn prefer_job_loop(plan: Plan, limits: [Limit], found: [Size]) -> List<Size> {
  jobs = Set.of(plan.jobs)
  if found.all(index => names_only(plan.constraints[index], jobs)) { return copy found }

  indexes: List<Size> = List.filled_by(limits.size, index => index)
  kept = indexes.filter(index => names_only(plan.constraints[index], jobs))
  everywhere: List<Int?> = List.filled(plan.steps.size + 1, some(0))
  match network.tighten(kept.map(index => limits[index]), everywhere) {
    :settled(_) => copy found
    :stuck(trail) => trail.map(at => kept[at])
  }
}

// Returns a clash that names no plain step if there is one, or else the clash that was found.
fn prefer_job_clash(plan: Plan, found: [Size], example: ProofOnly<Timing>) -> List<Size> {
  jobs = Set.of(plan.jobs)
  plain = plan.constraints.filter(constraint => not names_only(constraint, jobs))
  plain_lines = Set.of(plain.map(constraint => constraint.line))
  if not found.any(line => plain_lines.has(line)) { return copy found }

  kept = all_lines(plan).filter(line => not plain_lines.has(line))
  if lines_fit(plan, kept, example) { copy found } else { clashing_lines(plan, kept, example) }
}

fn names_only(constraint: Constraint, steps: Set<Size>) -> Bool {
  steps.has(constraint.step) and (constraint.since is not some(since) or steps.has(since))
}
