// Puts the solver's answers into words.
import time
import unicode
import ./plan { Constraint, Plan }
import ./solver { Contradiction, Window }

const weekdays = ["Mon", "Tue", "Wed", "Thu", "Fri", "Sat", "Sun"]
const days_in_400_years = 146_097

pub fn windows_table(plan: Plan, windows: [Window]) -> Text {
  var rows: List<List<Text>> = [["Step", "Earliest", "Latest"]]
  for step, window in windows {
    rows.push([plan.steps[step], side_text(window.earliest), side_text(window.latest)])
  }

  unicode.format_table(rows, [])
}

pub fn contradiction_text(plan: Plan, contradiction: Contradiction) -> Text {
  var rows = List<List<Text>>()
  for constraint in in_reading_order(contradiction.trail.map(index => plan.constraints[index])) {
    rows.push(["line {constraint.line}", constraint_text(plan, constraint)])
  }

  days = days_text(contradiction.days_out)
  """
    This plan can't work. This loop of constraints is out by {days}:

    {unicode.format_table(rows, [])}
    To mend this loop, loosen it by {days} in all.

    """
}

// Turns a loop so that it begins with its earliest date, or if it has none, with the first of its
// "at least" gaps in the file. From there it reads forward in time.
fn in_reading_order(constraints: [Constraint]) -> List<Constraint> {
  first = constraints.find_min_by(
    each => (each.side is :at_most, each.since is not none, each.line)
  ) else panic("a loop isn't empty")
  constraints[first..] + constraints[..first]
}

fn constraint_text(plan: Plan, constraint: Constraint) -> Text {
  Constraint { step, side, days, since, .. } = constraint
  name = plan.steps[step]
  match (side, since) {
    (:at_least, some(other)) => "{name} is at least {days_text(days)} after {plan.steps[other]}"
    (:at_most, some(other)) => "{name} is at most {days_text(days)} after {plan.steps[other]}"
    (:at_least, none) => "{name} is on or after {date_text(days)}"
    (:at_most, none) => "{name} is on or before {date_text(days)}"
  }
}

fn days_text(days: Int) -> Text {
  if days.abs() == 1 { "{days} day" } else { "{days} days" }
}

fn side_text(day: Int?) -> Text {
  if day is some(number) { date_text(number) } else { "open-ended" }
}

// Gaps can add up to a day outside a Date's years. The calendar repeats every 400 years, weekdays
// and all, so any day is written by way of its twin in the 400 years from 1970.
fn date_text(day: Int) -> Text {
  twin = time.Date.from_day_number(day.floor_mod(days_in_400_years))
  year = twin.year + 400 * day.floor_div(days_in_400_years)
  sign = if year < 0 { "-" } else if year > 9999 { "+" } else { "" }
  weekday = weekdays[twin.weekday() - 1]
  "{weekday} {sign}{year.abs().zero_pad(4)}-{twin.month.zero_pad(2)}-{twin.day.zero_pad(2)}"
}
