// Finds which of a plan's lines can't all be met, when its away days leave no schedule.
part of solver

// True if these are gap, date and away lines, in the plan's order, that no schedule can meet
// together, with none to spare.
pub spec fn is_clash(plan: Plan, lines: [Size]) -> Bool {
  are_in_order(lines)
    and (every line in lines { plan.has_rule_on(line) })
    and not can_meet(plan, lines)
    and every at in 0..lines.size { can_meet(plan, lines.without(at)) }
}

pub spec fn are_in_order(lines: [Size]) -> Bool {
  every b in 0..lines.size {
    every a in 0..b { lines[a] < lines[b] }
  }
}

pub spec fn can_meet(plan: Plan, lines: [Size]) -> Bool {
  any schedule: Schedule { schedule.meets_lines(plan, lines) }
}

fn all_lines(plan: Plan) -> List<Size> { List.filled_by(plan.lines.size, index => index + 1) }

fn find_clash(plan: Plan, example: ProofOnly<Timing>) -> List<Size> {
  proved require is_example(example, plan)
  proved require every schedule: Schedule { not schedule.works_for(plan) }
  claim is_clash(plan, result)
  claim never panics
  claim terminates

  lines = all_lines(plan)
  proof all_lines_are_the_plan(plan, lines)
  clashing_lines(plan, lines, example)
}

// Leaves out one line after another, for as long as the rest still clash. While that goes well it
// leaves out twice as many each time, since most lines have nothing to do with the clash.
fn clashing_lines(plan: Plan, take lines: List<Size>, example: ProofOnly<Timing>) -> List<Size> {
  proved require is_example(example, plan)
  proved require are_in_order(lines) and not can_meet(plan, lines)
  claim is_clash(plan, result)
  claim every line in result { (old lines).has(line) }
  claim never panics
  claim terminates

  // The first `needed` lines can't be spared.
  var needed = 0, stride = 1
  while needed < lines.size {
    invariant 0 <= needed <= lines.size and 1 <= stride
    invariant are_in_order(lines) and not can_meet(plan, lines)
    invariant every at in 0..needed { can_meet(plan, lines.without(at)) }
    decreases (lines.size - needed, stride)

    count = min(stride, lines.size - needed)
    rest = lines[..needed] + lines[needed + count..]
    if not lines_fit(plan, rest, example) {
      prove every at in 0..needed { can_meet(plan, rest.without(at)) } by {
        fewer_lines_fit(plan, lines.without(at), rest.without(at))
      }

      lines = rest
      stride = 2 * count
    } else if count > 1 {
      stride = count / 2
    } else {
      needed += 1
    }
  }

  lines
}

fn lines_fit(plan: Plan, lines: [Size], example: ProofOnly<Timing>) -> Bool {
  proved require is_example(example, plan)
  claim result == can_meet(plan, lines)
  claim never panics
  claim terminates

  kept = Set.of(lines)
  constraints = plan.constraints.filter(constraint => kept.has(constraint.line))
  puzzle = Puzzle {
    limits: constraints.map(constraint => to_limit(constraint, plan.steps.size)),
    origin: plan.steps.size,
    jobs: plan.jobs,
    aways: plan.aways.filter(away => kept.has(away.line)),
  }

  spec part = Plan { ..plan, constraints, aways: puzzle.aways }
  prove every schedule: Schedule {
    schedule.works_for(part) == schedule.meets_lines(plan, lines)
  }

  proof example_carries_over(part, puzzle, example)
  proof puzzle_is_plan(part, puzzle)
  sweep.can_work(puzzle, example)
}
