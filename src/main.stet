// queen-windows [FILE]
//
// Reads a queen rearing plan, and prints each step's window or a loop that contradicts itself.
import cli
import io
import system
import ./parser
import ./plan { Plan }
import ./report
import ./solver

// Prints the earliest and latest date for each step of raising queens, or a loop of constraints
// that contradict one another.
//
// Each line of the plan is blank, a # comment, or one of these:
//
//   step NAME
//   gap NAME -> NAME: 9 days | 9 to 10 days | at least 9 days | at most 10 days
//   date NAME: DATE | DATE to DATE | on or after DATE | on or before DATE
//
// Dates are written like 2027-05-01. Exits with 0 if the plan works, 1 if it can't, 2 if it can't
// be read, and 3 if the answer can't be written.
data Options {
  file: cli.FileOrDash?,  // the plan, which is read from standard input if it's left out or is -
}

Options is cli.Cli { file as "FILE" }

data Unreadable { message: Text }

fn read_plan(file: cli.FileOrDash?) -> Plan {
  path = if file is some(named) { named.path() } else { none }
  input = io.reader_or_stdin(path).read_all() catch e { fail Unreadable { message: "{e}" } }
  text = input.utf8() else fail Unreadable { message: "the plan isn't UTF-8 text" }
  plan = parser.parse(text) catch bad {
    fail Unreadable { message: "line {bad.line}: {bad.problem.message()}" }
  }

  if plan.steps.is_empty() { fail Unreadable { message: "the plan has no steps" } }
  plan
}

// Prints the message on standard error, with any control characters escaped, and returns the code.
fn report_error(exit_code: u8, message: Str) -> u8 {
  io.report(exit_code, "queen-windows: {system.unquoted_line(message)}")
}

fn main() -> u8 {
  options = cli.read<Options>("queen-windows") catch e { return cli.report(e) }
  plan = read_plan(options.file) catch e { return report_error(2, e.message) }
  answer = solver.solve(plan)
  output = match answer {
    :windows(windows) => report.windows_table(plan, windows)
    :contradiction(contradiction) => report.contradiction_text(plan, contradiction)
  }

  io.with_stdout(add => add(output)) catch e {
    return report_error(3, "the output is incomplete: {e.text()}")
  }

  if answer is :windows(_) { 0 } else { 1 }
}
