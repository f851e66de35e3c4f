// Puts the solver's answers into words.
import unicode
import ./calendar { date_text }
import ./plan { Constraint, Plan }
import ./solver { Contradiction, Window }

pub fn windows_table(plan: Plan, windows: [Window]) -> Text {
  var rows: List<List<Text>> = [["Step", "Earliest", "Latest"]]
  for step, window in windows {
    rows.push([plan.steps[step], side_text(window.earliest), side_text(window.latest)])
  }

  unicode.format_table(rows, [])
}

pub fn contradiction_text(plan: Plan, contradiction: Contradiction) -> Text {
  var rows = List<List<Text>>()
  for constraint in in_reading_order(contradiction.trail.map(index => plan.constraints[index])) {
    rows.push(["line {constraint.line}", constraint_text(plan, constraint)])
  }

  days = days_text(contradiction.days_out)
  """
    This plan can't work. This loop of constraints is out by {days}:

    {unicode.format_table(rows, [])}
    To mend this loop, loosen it by {days} in all.

    """
}

// Turns a loop so that it begins with its earliest date, or if it has none, with the first of its
// "at least" gaps in the file. From there it reads forward in time.
fn in_reading_order(constraints: [Constraint]) -> List<Constraint> {
  first = constraints.find_min_by(
    each => (each.side is :at_most, each.since is not none, each.line)
  ) else panic("a loop isn't empty")
  constraints[first..] + constraints[..first]
}

fn constraint_text(plan: Plan, constraint: Constraint) -> Text {
  Constraint { step, side, days, since, .. } = constraint
  name = plan.steps[step]
  match (side, since) {
    (:at_least, some(other)) => "{name} is at least {days_text(days)} after {plan.steps[other]}"
    (:at_most, some(other)) => "{name} is at most {days_text(days)} after {plan.steps[other]}"
    (:at_least, none) => "{name} is on or after {date_text(days)}"
    (:at_most, none) => "{name} is on or before {date_text(days)}"
  }
}

fn days_text(days: Int) -> Text {
  if days.abs() == 1 { "{days} day" } else { "{days} days" }
}

fn side_text(day: Int?) -> Text {
  if day is some(number) { date_text(number) } else { "open-ended" }
}
