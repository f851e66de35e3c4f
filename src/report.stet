// Puts the solver's answers into words.
part wording

import unicode
import ./calendar { date_text, shows_day }
import ./plan { Constraint, Plan }
import ./solver { Contradiction }
import ./window { Window }

pub fn windows_table(plan: Plan, windows: [List<Window>]) -> Text {
  proved require windows.size == plan.steps.size
  claim shows_windows(result, plan, windows)
  claim never panics
  claim terminates

  var rows: List<List<Text>> = [["Step", "Earliest", "Latest"]]
  for step, runs in windows {
    invariant lists_windows(rows, plan, windows[..step])

    added = step_rows(plan.steps[step], runs)
    rows.append(added)
  }

  unicode.format_table(rows, [])
}

fn step_rows(name: Str, runs: [Window]) -> List<List<Text>> {
  claim lists_step(result, name, runs)

  var rows = List<List<Text>>()
  for at, run in runs {
    rows.push([if at == 0 { name } else { "" }, side_text(run.earliest), side_text(run.latest)])
  }

  rows
}

pub fn contradiction_text(plan: Plan, contradiction: Contradiction) -> Text {
  proved require plan.has_loop(contradiction.trail)
  claim shows_contradiction(result, plan, contradiction)
  claim never panics
  claim terminates

  found = contradiction.trail.map(index => plan.constraints[index])
  first = reading_start(found)
  in_order = found[first..] + found[..first]
  var rows = List<List<Text>>()
  for constraint in in_order {
    rows.push(["line {constraint.line}", constraint_text(plan, constraint)])
  }

  prove lists_loop(rows, plan, contradiction.trail[first..] + contradiction.trail[..first])
  days = days_text(contradiction.days_out)
  """
    This plan can't work. This loop of constraints is out by {days}:

    {unicode.format_table(rows, [])}
    To mend this loop, loosen it by {days} in all.

    """
}

pub fn clash_text(plan: Plan, lines: [Size]) -> Text {
  proved require every line in lines { 1 <= line <= plan.lines.size }
  claim shows_clash(result, plan, lines)
  claim never panics
  claim terminates

  var rows = List<List<Text>>()
  for line in lines { rows.push(["line {line}", plan.lines[line - 1]]) }
  """
    This plan can't work with your away days. These lines clash:

    {unicode.format_table(rows, [])}
    Without any one of them, the others fit.

    """
}

// A loop is shown from its earliest date, or if it has none, from the first of its "at least" gaps
// in the file. From there it reads forward in time.
fn reading_start(constraints: [Constraint]) -> Size {
  proved require constraints.size > 0
  claim result < constraints.size

  constraints.find_min_by(each => (each.side is :at_most, each.since is not none, each.line))
    else panic("a loop isn't empty")
}

fn constraint_text(plan: Plan, constraint: Constraint) -> Text {
  proved require constraint.is_among(plan.steps.size)
  claim states(result, plan, constraint)

  Constraint { step, side, days, since, .. } = constraint
  name = plan.steps[step]
  match (side, since) {
    (:at_least, some(other)) => "{name} is at least {days_text(days)} after {plan.steps[other]}"
    (:at_most, some(other)) => "{name} is at most {days_text(days)} after {plan.steps[other]}"
    (:at_least, none) => "{name} is on or after {date_text(days)}"
    (:at_most, none) => "{name} is on or before {date_text(days)}"
  }
}

fn days_text(days: Int) -> Text {
  claim result == in_days(days)

  if days is 1 | -1 { "{days} day" } else { "{days} days" }
}

fn side_text(day: Int?) -> Text {
  claim shows_side(result, day)

  if day is some(number) { date_text(number) } else { "open-ended" }
}
