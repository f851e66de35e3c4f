// Why a plan that follows the grammar has something from each of its lines, and nothing from
// what can't be seen at their starts.
part of parser

spec fn steps_on(line: [u8]) -> List<List<u8>> {
  if listed_name(line) is some(name) { [name] } else { [] }
}

proof fn one_more_line(plan_lines: [List<u8>], at: Int) {
  require 0 <= at < plan_lines.size
  claim steps_in(plan_lines[..at + 1]) == steps_in(plan_lines[..at]) + steps_on(plan_lines[at])
  claim jobs_in(plan_lines, at + 1) == jobs_in(plan_lines, at) + jobs_at(plan_lines, at)
  claim aways_in(plan_lines, at + 1) == aways_in(plan_lines, at) + aways_at(plan_lines, at)
  claim constraints_in(plan_lines, at + 1)
    == constraints_in(plan_lines, at) + (meaning_at(plan_lines, at) else [])
}

proof fn line_says_something(steps: [List<u8>], number: Size, line: [u8]) {
  claim if meaning(steps, number, line) is some(made) {
    is_blank_or_comment(line)
      or listed_name(line) is not none
      or (made.size > 0 and made[0].line == number)
      or (aways_on(number, line) is [away] and away.line == number)
  }
}

proof fn line_is_kept(plan_lines: [List<u8>], at: Int, count: Int) {
  require 0 <= at < count <= plan_lines.size
  claim if listed_name(plan_lines[at]) is some(name) { steps_in(plan_lines[..count]).has(name) }
  claim every constraint in meaning_at(plan_lines, at) else [] {
    constraints_in(plan_lines, count).has(constraint)
  }

  claim every away in aways_at(plan_lines, at) { aways_in(plan_lines, count).has(away) }
  decreases count

  one_more_line(plan_lines, count - 1)
  if at < count - 1 { line_is_kept(plan_lines, at, count - 1) }
}

proof fn no_line_is_skipped(plan_lines: [List<u8>], plan: Plan) {
  require every at in 0..plan_lines.size { is_understood(plan_lines, at) }
  require plan.steps.map(step => step.bytes) == steps_in(plan_lines)
  require plan.constraints == constraints_in(plan_lines, plan_lines.size)
  require plan.aways == aways_in(plan_lines, plan_lines.size)
  claim every at, line in plan_lines {
    is_blank_or_comment(line) or has_line(plan, at + 1, line)
  } by {
    line_says_something(steps_in(plan_lines[..at]), at + 1, line)
    line_is_kept(plan_lines, at, plan_lines.size)
  }
}

proof fn start_is_skipped(start: [u8], line: [u8]) {
  require is_utf8(start), not has_visible_char(start)
  claim from_first_visible(start + line) == from_first_visible(line)
  decreases start.size

  if start.size > 0 {
    rest = start[utf8_width(start[0])..]
    start_is_skipped(rest, line)
  }
}
