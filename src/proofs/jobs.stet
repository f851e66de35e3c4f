// Why a search of just the lines that name no plain step says as much about the whole plan.
part of solver

proof fn is_loop_of_all(
  limits: [Limit],
  kept: [Size],
  fewer: [Limit],
  trail: [Size],
  whole: [Size],
) {
  require fewer.size == kept.size,
    every at, index in kept { index < limits.size and fewer[at] == limits[index] }
  require network.is_negative_loop(fewer, trail)
  require whole.size == trail.size, every at, index in whole { index == kept[trail[at]] }
  claim network.is_negative_loop(limits, whole)

  same_total(limits, whole, fewer, trail)
}

proof fn same_total(limits: [Limit], trail: [Size], others: [Limit], other_trail: [Size]) {
  require trail.size == other_trail.size
  require every at, index in trail {
    index < limits.size
      and other_trail[at] < others.size
      and limits[index] == others[other_trail[at]]
  }

  claim network.total(limits, trail) == network.total(others, other_trail)

  if trail.size > 0 {
    same_total(limits, trail[..trail.size - 1], others, other_trail[..trail.size - 1])
  }
}

spec fn are_plain_lines(plan: Plan, plain: Set<Size>) -> Bool {
  (every constraint in plan.constraints {
    names_only_jobs(plan, constraint) or plain.has(constraint.line)
  })
    and every line in plain {
      any constraint in plan.constraints {
        constraint.line == line and not names_only_jobs(plan, constraint)
      }
    }
}

proof fn no_job_clash(plan: Plan, plain: Set<Size>, kept: [Size]) {
  require are_plain_lines(plan, plain), can_meet(plan, kept)
  require every line in 1..plan.lines.size + 1 { plain.has(line) or kept.has(line) }
  claim has_no_job_clash(plan)
}
