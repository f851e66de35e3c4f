// These tests run the real main on a simulated machine, to try its input, its output and its help.
// Those in command/ run it in the same way, to try each kind of answer.
import server/scenarios { CommandResult, run_command, start_command, write_file }
import ./model

pub const spring: [u8] = embed "../examples/spring.plan"

const spring_windows = """
  Step            Earliest        Latest
  graft           Sat 2027-05-01  Wed 2027-05-05
  transfer cells  Mon 2027-05-10  Fri 2027-05-14
  emergence       Wed 2027-05-12  Mon 2027-05-17
  mating flights  Mon 2027-05-17  Mon 2027-05-31
  check for eggs  Thu 2027-05-20  open-ended

  """

pub fn with_tool(scene: fn()) { scenarios.run(main, autostart: false, scene) }

pub fn refused(message: Str) -> CommandResult {
  CommandResult { exit_code: 2, stderr: "queen-windows: {message}\n" }
}

test "prints each step's window, from a file or from standard input" with scenarios {
  with_tool(() => {
    write_file("spring.plan", spring)
    expected = CommandResult { stdout: spring_windows }
    expect run_command("spring.plan") == expected
    expect run_command("", input: spring.utf8_lossy()) == expected
    expect run_command("-", input: spring.utf8_lossy()) == expected
  })
}

test "the help gives the plan's format and the option" with scenarios {
  with_tool(() => {
    help = run_command("--help").stdout
    expect help.starts_with("usage: queen-windows [options] [FILE]\n")
    expect help.ends_with("\n  -h, --help\n")
    for form in ["gap NAME -> NAME", "job NAME", "DATE to DATE on Mon", "With --jobs"] {
      expect help.contains(form)
    }
  })
}

// Changes one byte of a well-formed plan, or cuts it off there.
test "a damaged plan is answered as it now reads, or refused at its first bad line" (
  position: u16,
  new_byte: u8?,
  can_work: Bool,
) with scenarios {
  var input = copy spring
  if not can_work { input.extend("date emergence: 2027-05-01\n") }
  index = Int(position) % input.size
  if new_byte is some(byte) { input[index] = byte } else { input.truncate(index) }
  with_tool(() => {
    write_file("damaged", input)
    ended = run_command("damaged")
    text = input.utf8() else {
      expect ended == refused("the plan isn't UTF-8 text")
      return
    }

    match model.read(text) {
      :plan(plan) => expect ended == result_for(plan)
      :bad_line(line) => {
        expect ended.exit_code == 2 and ended.stdout == ""
        expect ended.stderr.starts_with("queen-windows: line {line}: ")
      }
    }
  })
}

fn result_for(plan: Plan) -> CommandResult {
  if plan.steps.is_empty() { return refused("the plan has no steps") }
  match solver.solve(plan) {
    :windows(windows) => CommandResult { stdout: report.windows_table(plan, windows) }
    :contradiction(found) => CommandResult {
      exit_code: 1,
      stdout: report.contradiction_text(plan, found),
    }
    :clash(lines) => CommandResult { exit_code: 1, stdout: report.clash_text(plan, lines) }
  }
}

test "a reader that goes away ends the tool with 141" with scenarios {
  with_tool(() => {
    write_file("spring.plan", spring)
    process = start_command("spring.plan")
    process.close_output()
    expect process.wait_for_exit(1m) == 141
  })
}
