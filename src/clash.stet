// Finds which of a plan's lines can't all be met, when its away days leave no schedule.
part of solver

// Leaves out one line after another, for as long as the rest still clash. While that goes well it
// leaves out twice as many each time, since most lines have nothing to do with the clash.
fn clashing_lines(plan: Plan, example: ProofOnly<Timing>) -> List<Size> {
  var lines: List<Size> = List.filled_by(plan.lines.size, index => index + 1)

  // The first `needed` lines can't be spared.
  var needed = 0, stride = 1
  while needed < lines.size {
    count = min(stride, lines.size - needed)
    rest = lines[..needed] + lines[needed + count..]
    if not lines_fit(plan, rest, example) {
      lines = rest
      stride = 2 * count
    } else if count > 1 {
      stride = count / 2
    } else {
      needed += 1
    }
  }

  lines
}

fn lines_fit(plan: Plan, lines: [Size], example: ProofOnly<Timing>) -> Bool {
  is_kept = Set.of(lines)
  constraints = plan.constraints.filter(constraint => is_kept.has(constraint.line))
  sweep.can_work(
    Puzzle {
      limits: constraints.map(constraint => to_limit(constraint, plan.steps.size)),
      origin: plan.steps.size,
      jobs: plan.jobs,
      aways: plan.aways.filter(away => is_kept.has(away.line)),
    },
    example,
  )
}
