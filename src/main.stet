// queen-windows [--jobs] [FILE]
//
// Reads a queen rearing plan, and prints each step's windows or the reason why it can't work.
import cli
import io
import system
import ./parser
import ./plan { Plan }
import ./report
import ./solver
import ./window { Window }

// The claims below give these as plain numbers, so that they check them too.
const exit_ok: u8 = 0
const exit_unworkable: u8 = 1
const exit_unreadable: u8 = 2
const exit_output_lost: u8 = 3

// Prints the earliest and latest date for each step of raising queens, with a row for each unbroken
// run of days. If the plan can't work, prints a loop of constraints that contradict one another, or
// the lines that clash with your away days.
//
// Each line of the plan is blank, a # comment, or one of these:
//
//   step NAME
//   job NAME
//   gap NAME -> NAME: 9 days | 9 to 10 days | at least 9 days | at most 10 days
//   date NAME: DATE | DATE to DATE | on or after DATE | on or before DATE
//   away DATE | DATE to DATE | DATE to DATE on Mon Tue Wed Thu Fri Sat Sun
//
// A job is a step that needs you there, so it's kept off every away day. A plain step may fall on
// any day. An away range includes both ends, and "on" keeps just the weekdays that you list.
//
// With --jobs, plain steps are left out of the answer, but still count in working out the dates. A
// loop or a clash is always whole, so it may have to name one. A plan with no job is refused.
//
// Dates are written like 2027-05-01. Exits with 0 if the plan works, 1 if it can't, 2 if it can't
// be read, and 3 if the answer can't be written.
data Options {
  file: cli.FileOrDash?,  // the plan, which is read from standard input if it's left out or is -
  jobs: Bool,             // show just your jobs
}

Options is cli.Cli { file as "FILE" }

data Unreadable { message: Text }

fn read_plan(file: cli.FileOrDash?, only_jobs: Bool) -> Plan {
  // The plan is the parser's reading of the whole input.
  claim if succeeds {
    any io.Reader.read_all returned input {
      any parser.parse(text) returned plan { text.bytes == input and plan == result }
    }
  }

  // It opens one input, which is standard input only if no file is named, and reads all of it.
  claim io.reader_or_stdin.calls.size == 1
  claim never uses files except [io.reader_or_stdin, io.Reader.read_all]
  claim never uses Stdin except [io.reader_or_stdin, io.Reader.read_all]
  claim before io.reader_or_stdin(opened) {
    (opened is none) == (file is not some(named) or named.path() is none)
  }

  claim after io.reader_or_stdin returned _ { io.Reader.read_all called }

  // Any text is given to the parser, and a plan that it reads is refused only if it has no steps,
  // or if just its jobs are asked for and it has none.
  claim after io.Reader.read_all returned input { not is_utf8(input) or parser.parse called }
  claim every parser.parse returned plan {
    succeeds == (plan.steps.size > 0 and (plan.jobs.size > 0 or not only_jobs))
  }

  path = if file is some(named) { named.path() } else { none }
  input = io.reader_or_stdin(path).read_all() catch e { fail Unreadable { message: "{e}" } }
  text = input.utf8() else fail Unreadable { message: "the plan isn't UTF-8 text" }
  plan = parser.parse(text) catch bad {
    fail Unreadable { message: "line {bad.line}: {bad.problem.message()}" }
  }

  if plan.steps.is_empty() { fail Unreadable { message: "the plan has no steps" } }
  if only_jobs and plan.jobs.is_empty() { fail Unreadable { message: "the plan has no jobs" } }
  plan
}

// Prints the message on standard error, with any control characters escaped, and returns the code.
fn report_error(exit_code: u8, message: Str) -> u8 {
  io.report(exit_code, "queen-windows: {system.unquoted_line(message)}")
}

// True if the text and the exit code are the ones for this answer.
spec fn tells(
  text: [u8],
  exit_code: u8,
  plan: Plan,
  answer: solver.Answer,
  only_jobs: Bool,
) -> Bool {
  match answer {
    :windows(windows) if only_jobs => exit_code == 0 and any shown: List<List<Window>> {
      solver.are_job_windows(plan, windows, shown) and report.shows_windows(text, plan, shown)
    }
    :windows(windows) => exit_code == 0 and report.shows_windows(text, plan, windows)
    :contradiction(contradiction) =>
      exit_code == 1 and report.shows_contradiction(text, plan, contradiction)
    :clash(lines) => exit_code == 1 and report.shows_clash(text, plan, lines)
  }
}

// Returns the exit code.
fn print_answer(plan: Plan, only_jobs: Bool) -> u8 {
  // It prints the solver's answer and nothing else, unless the output fails.
  claim any solver.solve(solved, prefer_jobs) returned answer {
    solved == plan
      and prefer_jobs == only_jobs
      and (result == 3
        or (io.printed() is some(text) and tells(text, result, plan, answer, only_jobs)))
  }

  claim (result == 3) == (io.with_stdout failed _)

  answer = solver.solve(plan, prefer_jobs: only_jobs)
  output = match answer {
    :windows(windows) if only_jobs => report.windows_table(plan, solver.job_windows(plan, windows))
    :windows(windows) => report.windows_table(plan, windows)
    :contradiction(contradiction) => report.contradiction_text(plan, contradiction)
    :clash(lines) => report.clash_text(plan, lines)
  }

  print_output(output, if answer is :windows(_) { exit_ok } else { exit_unworkable })
}

fn print_help(help: [LogLine]) -> u8 {
  claim result == if io.with_stdout failed _ { 3 } else { 0 }

  print_output(help.map(line => "{line}\n").join(""), exit_ok)
}

// Returns the exit code, which becomes `exit_output_lost` if the output can't be written.
fn print_output(output: Str, exit_code: u8) -> u8 {
  io.with_stdout(add => add(output)) catch e {
    return report_error(exit_output_lost, "the output is incomplete: {e.text()}")
  }

  exit_code
}

fn main() -> u8 {
  // A command line that isn't run gets the exit code of its help or its report.
  claim cli.read called
  claim after cli.read failed stop {
    if stop.reason is :help {
      any print_help returned exit_code { exit_code == result }
    } else {
      any cli.report returned exit_code { exit_code == result }
    }
  }

  // Nothing else takes any of the input.
  claim read_plan.calls.size <= 1
  claim never uses files except [read_plan]
  claim never uses Stdin except [read_plan]

  // The plan that's read is the one that's answered, and one that can't be read gets no answer.
  claim after cli.read returned _ { read_plan called }
  claim after read_plan returned plan {
    any print_answer(answered) returned exit_code { answered == plan and exit_code == result }
  }

  claim not read_plan failed _ or (result == 2 and print_answer never called)
  claim print_answer.calls.size <= 1

  // Just the jobs are asked for if the option is given, and only then.
  claim before read_plan(_, only_jobs) {
    any cli.read<Options> returned given { only_jobs == given.jobs }
  }

  claim before print_answer(_, only_jobs) {
    any cli.read<Options> returned given { only_jobs == given.jobs }
  }

  // Lost output always gets exit code 3. So nothing prints by Console, which can't report a loss,
  // and nothing ends the program with a code of its own.
  claim result <= 3 and (result == 3) == (io.with_stdout failed _)
  claim Console.print never called and Console.line never called and Exit.quit never called
  claim never uses Stdout except [print_answer, print_help, cli.read, cli.report]
  claim before print_help { cli.read failed _ }
  claim never panics

  options = cli.read<Options>("queen-windows", prints_help: false) catch e {
    return if e.reason is :help { print_help(e.help) } else { cli.report(e) }
  }

  plan = read_plan(options.file, options.jobs) catch e {
    return report_error(exit_unreadable, e.message)
  }

  print_answer(plan, options.jobs)
}
