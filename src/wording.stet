// What the text of an answer has to say. The library's `format_table` lines up the cells.
part of report

// True if the text is a table with a heading, and then a row for each of each step's windows. Only
// a step's first row has its name.
pub spec fn shows_windows(text: [u8], plan: Plan, windows: [List<Window>]) -> Bool {
  any rows: List<List<Text>> {
    lists_windows(rows, plan, windows)
      and unicode.format_table(rows, []) returns _
      and text == unicode.format_table(rows, [])
  }
}

spec fn lists_windows(rows: [List<Text>], plan: Plan, windows: [List<Window>]) -> Bool {
  rows.size == rows_above(windows, windows.size)
    and rows[0] is ["Step", "Earliest", "Latest"]
    and windows.size <= plan.steps.size
    and every step, runs in windows {
      first = rows_above(windows, step)
      first + runs.size <= rows.size
        and lists_step(rows[first..first + runs.size], plan.steps[step], runs)
    }
}

spec fn rows_above(windows: [List<Window>], step: Int) -> Int {
  claim result >= 1

  1 + windows[..max(min(step, windows.size), 0)].sum(runs => runs.size)
}

spec fn lists_step(rows: [List<Text>], name: [u8], runs: [Window]) -> Bool {
  rows.size == runs.size and every at, run in runs {
    rows[at] is [label, earliest, latest]
      and (if at == 0 { label == name } else { label == "" })
      and shows_side(earliest, run.earliest)
      and shows_side(latest, run.latest)
  }
}

spec fn shows_side(text: [u8], side: Int?) -> Bool {
  if side is some(day) { shows_day(text, day) } else { text == "open-ended" }
}

// True if the text gives the days that the loop is out by, and a table that goes once round the
// loop, from any of its constraints.
pub spec fn shows_contradiction(text: [u8], plan: Plan, contradiction: Contradiction) -> Bool {
  Contradiction { trail, days_out } = contradiction
  any rows: List<List<Text>> {
    (any first in 0..trail.size { lists_loop(rows, plan, trail[first..] + trail[..first]) })
      and unicode.format_table(rows, []) returns _
      and text
        == "This plan can't work. This loop of constraints is out by "
          + in_days(days_out)
          + ":\n\n"
          + unicode.format_table(rows, [])
          + "\nTo mend this loop, loosen it by "
          + in_days(days_out)
          + " in all.\n"
  }
}

spec fn lists_loop(rows: [List<Text>], plan: Plan, trail: [Size]) -> Bool {
  rows.size == trail.size and every at, index in trail {
    index < plan.constraints.size and lists_constraint(rows[at], plan, plan.constraints[index])
  }
}

spec fn lists_constraint(row: [Text], plan: Plan, constraint: Constraint) -> Bool {
  row is [line, words]
    and line == "line " + signed_decimal(constraint.line)
    and states(words, plan, constraint)
}

spec fn states(words: [u8], plan: Plan, constraint: Constraint) -> Bool {
  Constraint { step, side, days, since, .. } = constraint
  name = plan.steps.get(step) else return false
  if since is some(other) {
    bound = if side is :at_least { " is at least " } else { " is at most " }
    other < plan.steps.size
      and words == name.bytes + bound + in_days(days) + " after " + plan.steps[other]
  } else {
    bound = if side is :at_least { " is on or after " } else { " is on or before " }
    words.strip_prefix(name.bytes + bound) is some(date) and shows_day(date, days)
  }
}

spec fn in_days(count: Int) -> [u8] {
  signed_decimal(count) + if count == 1 or count == -1 { " day" } else { " days" }
}

// True if the text has a table that quotes just these lines of the plan, each beside its number.
pub spec fn shows_clash(text: [u8], plan: Plan, lines: [Size]) -> Bool {
  any rows: List<List<Text>> {
    quotes_lines(rows, plan, lines)
      and unicode.format_table(rows, []) returns _
      and text
        == "This plan can't work with your away days. These lines clash:\n\n"
          + unicode.format_table(rows, [])
          + "\nWithout any one of them, the others fit.\n"
  }
}

spec fn quotes_lines(rows: [List<Text>], plan: Plan, lines: [Size]) -> Bool {
  rows.size == lines.size and every at, line in lines {
    1 <= line <= plan.lines.size
      and rows[at] is [number, words]
      and number == "line " + signed_decimal(line)
      and words == plan.lines[line - 1]
  }
}
