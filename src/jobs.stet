// Leaves the plain steps out of an answer.
part of solver

// A plain step is left with no windows, and so gets no row.
pub fn job_windows(plan: Plan, windows: [List<Window>]) -> List<List<Window>> {
  jobs = Set.of(plan.jobs)
  List.filled_by(windows.size, step => if jobs.has(step) { windows[step] } else { [] })
}
