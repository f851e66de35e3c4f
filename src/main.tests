// These tests run the real main on a simulated machine.
import server/scenarios { CommandResult, run_command, start_command, write_file }
import ./model

const spring: [u8] = embed "../examples/spring.plan"
const season: [u8] = embed "../examples/away.plan"

const spring_windows = """
  Step            Earliest        Latest
  graft           Sat 2027-05-01  Wed 2027-05-05
  transfer cells  Mon 2027-05-10  Fri 2027-05-14
  emergence       Wed 2027-05-12  Mon 2027-05-17
  mating flights  Mon 2027-05-17  Mon 2027-05-31
  check for eggs  Thu 2027-05-20  open-ended

  """

fn with_tool(scene: fn()) {
  scenarios.run(main, autostart: false, () => {
    write_file("spring.plan", spring)
    scene()
  })
}

fn refused(message: Str) -> CommandResult {
  CommandResult { exit_code: 2, stderr: "queen-windows: {message}\n" }
}

test "prints each step's window, from a file or from standard input" with scenarios {
  with_tool(() => {
    expected = CommandResult { stdout: spring_windows }
    expect run_command("spring.plan") == expected
    expect run_command("", input: spring.utf8_lossy()) == expected
    expect run_command("-", input: spring.utf8_lossy()) == expected
  })
}

test "a gap may be negative, have one side, or lead from a step to itself" with scenarios {
  with_tool(() => {
    input = """
      step set up builder
      step graft
      step move cells
      step order cages
      gap graft -> set up builder: -2 to -1 days
      gap graft -> move cells: 9 to 10 days
      gap graft -> order cages: at most 5 days
      gap graft -> graft: 0 to 3 days
      date graft: 2028-02-20

      """
    stdout = """
      Step            Earliest        Latest
      set up builder  Fri 2028-02-18  Sat 2028-02-19
      graft           Sun 2028-02-20  Sun 2028-02-20
      move cells      Tue 2028-02-29  Wed 2028-03-01
      order cages     open-ended      Fri 2028-02-25

      """
    expect run_command("-", input: input) == CommandResult { stdout }
  })
}

test "a window may run past either end of the calendar" with scenarios {
  with_tool(() => {
    input = """
      step before
      step first
      step last
      step after
      date first: 0000-01-01
      date last: 9999-12-31
      gap before -> first: 1 day
      gap last -> after: 1 to 2 days

      """
    stdout = """
      Step    Earliest          Latest
      before  Fri -0001-12-31   Fri -0001-12-31
      first   Sat 0000-01-01    Sat 0000-01-01
      last    Fri 9999-12-31    Fri 9999-12-31
      after   Sat +10000-01-01  Sun +10000-01-02

      """
    expect run_command("", input: input) == CommandResult { stdout }
  })
}

test "shows a loop through two dates, and no constraint that isn't on it" with scenarios {
  with_tool(() => {
    input = spring.utf8_lossy() + "date check for eggs: 2027-05-18\n"
    stdout = """
      This plan can't work. This loop of constraints is out by 2 days:

      line 14  graft is on or after Sat 2027-05-01
      line 9   emergence is at least 11 days after graft
      line 11  mating flights is at least 5 days after emergence
      line 12  check for eggs is at least 3 days after mating flights
      line 16  check for eggs is on or before Tue 2027-05-18

      To mend this loop, loosen it by 2 days in all.

      """
    expect run_command("", input: input) == CommandResult { exit_code: 1, stdout }
  })
}

test "shows a loop of gaps that has no date" with scenarios {
  with_tool(() => {
    input = """
      step graft
      step move cells
      step emerge
      gap graft -> emerge: at most 12 days
      gap emerge -> move cells: at most -3 days
      gap graft -> move cells: at least 10 days

      """
    stdout = """
      This plan can't work. This loop of constraints is out by 1 day:

      line 6  move cells is at least 10 days after graft
      line 5  move cells is at most -3 days after emerge
      line 4  emerge is at most 12 days after graft

      To mend this loop, loosen it by 1 day in all.

      """
    expect run_command("", input: input) == CommandResult { exit_code: 1, stdout }
  })
}

test "a line can contradict itself" with scenarios {
  with_tool(() => {
    stdout = """
      This plan can't work. This loop of constraints is out by 1 day:

      line 3  b is at least 10 days after a
      line 3  b is at most 9 days after a

      To mend this loop, loosen it by 1 day in all.

      """
    input = "step a\nstep b\ngap a -> b: 10 to 9 days"
    expect run_command("", input: input) == CommandResult { exit_code: 1, stdout }
  })
}

test "a range of dates that runs backward contradicts itself" with scenarios {
  with_tool(() => {
    input = """
      step graft
      date graft: 2027-05-08 to 2027-05-03

      """
    stdout = """
      This plan can't work. This loop of constraints is out by 5 days:

      line 2  graft is on or after Sat 2027-05-08
      line 2  graft is on or before Mon 2027-05-03

      To mend this loop, loosen it by 5 days in all.

      """
    expect run_command("", input: input) == CommandResult { exit_code: 1, stdout }
  })
}

test "plans a season around weekdays and a holiday" with scenarios {
  with_tool(() => {
    write_file("away.plan", season)
    stdout = """
      Step            Earliest        Latest
      drone comb in   Thu 2027-04-01  Thu 2027-04-01
      set up builder  Sat 2027-04-24  Sat 2027-04-24
                      Sat 2027-05-01  Sat 2027-05-01
      graft           Sun 2027-04-25  Sun 2027-04-25
                      Sun 2027-05-02  Sun 2027-05-02
      check take      Mon 2027-04-26  Tue 2027-04-27
                      Mon 2027-05-03  Tue 2027-05-04
      cells sealed    Fri 2027-04-30  Fri 2027-04-30
                      Fri 2027-05-07  Fri 2027-05-07
      make nucs       Sun 2027-05-02  Mon 2027-05-03
                      Sun 2027-05-09  Mon 2027-05-10
      move cells      Tue 2027-05-04  Tue 2027-05-04
                      Tue 2027-05-11  Tue 2027-05-11
      emerge          Fri 2027-05-07  Fri 2027-05-07
                      Fri 2027-05-14  Fri 2027-05-14
      mating          Mon 2027-05-17  Fri 2027-05-28
      check eggs      Mon 2027-05-24  Tue 2027-05-25
                      Sat 2027-05-29  Tue 2027-06-01
      cage queens     Mon 2027-05-31  Tue 2027-06-01
                      Sat 2027-06-05  Tue 2027-06-08
                      Sat 2027-06-12  Tue 2027-06-15

      """
    expect run_command("away.plan") == CommandResult { stdout }
  })
}

test "a step with holes may be open-ended at both ends" with scenarios {
  with_tool(() => {
    input = """
      away 2027-05-10 to 2027-05-12
      job graft
      step emerge
      step order cages
      gap graft -> emerge: 12 days
      AWAY 2027-05-13
      away 2027-05-11 to 2027-05-12
      away 2027-05-15 to 2027-05-22 on sat SAT

      """
    stdout = """
      Step         Earliest        Latest
      graft        open-ended      Sun 2027-05-09
                   Fri 2027-05-14  Fri 2027-05-14
                   Sun 2027-05-16  Fri 2027-05-21
                   Sun 2027-05-23  open-ended
      emerge       open-ended      Fri 2027-05-21
                   Wed 2027-05-26  Wed 2027-05-26
                   Fri 2027-05-28  Wed 2027-06-02
                   Fri 2027-06-04  open-ended
      order cages  open-ended      open-ended

      """
    expect run_command("", input: input) == CommandResult { stdout }
  })
}

test "a plain step gets holes from the jobs around it" with scenarios {
  with_tool(() => {
    input = """
      job graft
      job move cells
      step emerge
      job check eggs
      gap graft -> move cells: 9 to 10 days
      gap graft -> emerge: 12 days
      gap emerge -> check eggs: at least 10 days
      date graft: 2027-05-01 to 2027-05-07
      away 2027-05-13 to 2027-05-14
      away 2027-05-22 to 2027-05-24
      away 2027-05-29

      """
    stdout = """
      Step        Earliest        Latest
      graft       Sat 2027-05-01  Mon 2027-05-03
                  Wed 2027-05-05  Fri 2027-05-07
      move cells  Mon 2027-05-10  Wed 2027-05-12
                  Sat 2027-05-15  Mon 2027-05-17
      emerge      Thu 2027-05-13  Sat 2027-05-15
                  Mon 2027-05-17  Wed 2027-05-19
      check eggs  Tue 2027-05-25  Fri 2027-05-28
                  Sun 2027-05-30  open-ended

      """
    expect run_command("", input: input) == CommandResult { stdout }
  })
}

test "shows just the lines that clash with the away days" with scenarios {
  with_tool(() => {
    input = """
      job graft
      job move cells
      step emerge
      gap graft -> move cells: 9 to 10 days
      gap graft -> emerge: 12 days

      date graft: 2027-05-01 to 2027-05-16
      # Weekends only, and a holiday
      away 2027-07-10 to 2027-07-18
      away 2027-04-01 to 2027-08-31 on Mon Tue Wed Thu Fri

      """
    stdout = """
      This plan can't work with your away days. These lines clash:

      line 4   gap graft -> move cells: 9 to 10 days
      line 7   date graft: 2027-05-01 to 2027-05-16
      line 10  away 2027-04-01 to 2027-08-31 on Mon Tue Wed Thu Fri

      Without any one of them, the others fit.

      """
    expect run_command("", input: input) == CommandResult { exit_code: 1, stdout }
  })
}

test "quotes each clashing line as it was written" with scenarios {
  with_tool(() => {
    input = "job Graft\n  Away   2027-05-02\naway 2027-05-03\ndate  GRAFT:2027-05-01 to 2027-05-02 \naway 2027-04-28 to 2027-05-01\n"
    stdout = """
      This plan can't work with your away days. These lines clash:

      line 2  Away 2027-05-02
      line 4  date GRAFT:2027-05-01 to 2027-05-02
      line 5  away 2027-04-28 to 2027-05-01

      Without any one of them, the others fit.

      """
    expect run_command("", input: input) == CommandResult { exit_code: 1, stdout }
  })
}

test "shows a loop if the gaps and dates fail by themselves" with scenarios {
  with_tool(() => {
    input = """
      job graft
      job move cells
      away 2027-05-01
      gap graft -> move cells: at least 9 days
      date graft: on or after 2027-05-01
      date move cells: on or before 2027-05-08

      """
    stdout = """
      This plan can't work. This loop of constraints is out by 2 days:

      line 5  graft is on or after Sat 2027-05-01
      line 4  move cells is at least 9 days after graft
      line 6  move cells is on or before Sat 2027-05-08

      To mend this loop, loosen it by 2 days in all.

      """
    expect run_command("", input: input) == CommandResult { exit_code: 1, stdout }
  })
}

test "refuses away days that run backward, or that have no job" with scenarios {
  with_tool(() => {
    expect run_command(
      "",
      input: "job graft\ndate graft: 2027-05-01\naway 2027-05-16 to 2027-05-08\n",
    ) == refused("line 3: these away days end before they begin")
    expect run_command(
      "",
      input: "step graft\naway 2027-05-01\ndate graft: 2027-05-01\naway 2027-05-08\n",
    )
      == refused(
        `line 2: away days only apply to jobs, and there are none: write "job" in place of "step" for each step that needs you there`
      )
  })
}

test "refuses an away line that covers no day, in its place" with scenarios {
  input = each(
    "job graft\ndate graft: 2027-05-08\naway 2027-05-03 to 2027-05-07 on Sat\n",
    "step graft\naway 2027-05-01\naway 2027-05-03 to 2027-05-08 on Sun\ndate graft: soon\n",
  )
  with_tool(() => {
    expect run_command("", input: input)
      == refused("line 3: this away line covers no day, since its range has none of its weekdays")
  })
}

test "an away line that covers one day is accepted, even if it changes nothing" with scenarios {
  with_tool(() => {
    input = """
      job graft
      date graft: 2027-05-07 to 2027-05-10
      away 2027-05-03 to 2027-05-08 on Sat Sun
      away 2027-05-08 to 2027-05-08 on Sat
      away 2026-05-09

      """
    stdout = """
      Step   Earliest        Latest
      graft  Fri 2027-05-07  Fri 2027-05-07
             Sun 2027-05-09  Mon 2027-05-10

      """
    expect run_command("", input: input) == CommandResult { stdout }
  })
}

test "a comment can't hide the date after it" with scenarios {
  ending = each("\u{85}", "\u{2028}")
  with_tool(() => {
    stdout = "Step  Earliest        Latest\na     Sat 2027-05-01  Sat 2027-05-01\n"
    input = "step a\n# note{ending}date a: 2027-05-01\n"
    expect run_command("", input: input) == CommandResult { stdout }
  })
}

test "a comment runs to the end of its line, even over a date" with scenarios {
  with_tool(() => {
    stdout = "Step   Earliest        Latest\ngraft  Sat 2027-05-01  Mon 2027-05-03\n"
    input = "job graft\ndate graft: 2027-05-01 to 2027-05-03\n# end of batch date graft: 2027-05-02"
    expect run_command("", input: input) == CommandResult { stdout }
  })
}

test "an invisible character doesn't make a second step of the same name" with scenarios {
  with_tool(() => {
    input = """
      step graft
      step graft\u{200f}
      step transfer
      date graft: 2027-05-01
      gap graft\u{200f} -> transfer: 9 to 10 days
      date transfer: 2027-05-20
      """
    expect run_command("", input: input)
      == refused(`line 2: there is already a step called "graft\xe2\x80\x8f"`)
  })
}

test "a step is found though its name was pasted with an invisible character" with scenarios {
  with_tool(() => {
    stdout = "Step   Earliest        Latest\ngraft  Sat 2027-05-01  Sat 2027-05-01\n"
    input = "step graft\ndate graft\u{200b}: 2027-05-01"
    expect run_command("", input: input) == CommandResult { stdout }
  })
}

test "a name is matched however it's typed, and printed as it was listed" with scenarios {
  with_tool(() => {
    input = """
      STEP Graft   #2
      step Éclosion
      Gap graft #2->e\u{301}CLO\u{200b}SION : 11 TO 12 Days
      date GRAFT #2: 2027-05-01

      """
    stdout = """
      Step      Earliest        Latest
      Graft #2  Sat 2027-05-01  Sat 2027-05-01
      Éclosion  Wed 2027-05-12  Thu 2027-05-13

      """
    expect run_command("", input: input) == CommandResult { stdout }
  })
}

test "two files can be joined, though each begins with a byte-order mark" with scenarios {
  with_tool(() => {
    steps = "\u{feff}job graft\r\nstep emerge\r\ngap graft -> emerge: 12 days\r\ndate graft: 2027-05-01 to 2027-05-03\r\n"
    away_days = "\u{feff}away 2027-05-02\r\n"
    stdout = """
      Step    Earliest        Latest
      graft   Sat 2027-05-01  Sat 2027-05-01
              Mon 2027-05-03  Mon 2027-05-03
      emerge  Thu 2027-05-13  Thu 2027-05-13
              Sat 2027-05-15  Sat 2027-05-15

      """
    expect run_command("", input: steps + away_days) == CommandResult { stdout }
  })
}

test "a line may begin with a mix of spaces and invisible characters" with scenarios {
  with_tool(() => {
    input = """
      \u{feff}\u{feff}job graft
      \u{feff}# The second file
       \u{200b}\t\u{200e}step emerge
      \u{2060} gap graft -> emerge: 12 days
      \u{200b}date emerge: 2027-05-13 to 2027-05-14

      """
    stdout = "Step   Earliest        Latest\ngraft  Sat 2027-05-01  Sun 2027-05-02\n"
    expect run_command("--jobs", input: input) == CommandResult { stdout }
  })
}

test "a clashing line is quoted from its first visible character" with scenarios {
  with_tool(() => {
    input = "job graft\n\u{200b} date graft: 2027-05-02\n\u{feff}\n\u{feff}away 2027-05-02\n"
    stdout = """
      This plan can't work with your away days. These lines clash:

      line 2  date graft: 2027-05-02
      line 4  away 2027-05-02

      Without any one of them, the others fit.

      """
    expect run_command("", input: input) == CommandResult { exit_code: 1, stdout }
  })
}

test "an invisible character inside a keyword is refused" with scenarios {
  with_tool(() => {
    input = "job graft\n\u{feff}date graft: 2027-05-01\naw\u{200b}ay 2027-05-02\n"
    expect run_command("", input: input)
      == refused("line 3: a line has to begin with step, job, gap, date, away or #")
  })
}

test "a plan that can't be read gets a reason, and no windows" with scenarios {
  with_tool(() => {
    expect run_command("x") == refused("\"x\": no such file or folder")
    expect run_command("", input: "# nothing yet\n") == refused("the plan has no steps")
    expect run_command("", input: "step graft\n\ndate garft: 2027-05-01")
      == refused("line 3: no step called \"garft\" is listed above this line")
    expect run_command("", input: "step graft\ndate graft: 1 May 2027").stderr
      .contains("like 2027-05-01")
    write_file("latin1", concat(["step ", [u8(0xe9)]]))
    expect run_command("latin1") == refused("the plan isn't UTF-8 text")
  })
}

test "a mistake's line number counts every kind of line break" with scenarios {
  with_tool(() => {
    input = "step graft\r\n# a note\u{2028}\rjob Graft\ndate garft: 2027-05-01\n"
    expect run_command("", input: input)
      == refused(`line 4: there is already a step called "Graft"`)
  })
}

test "each kind of mistake gets its own reason" with scenarios {
  (line, reason) = each(
    ("stop b", "a line has to begin with step, job, gap, date, away or #"),
    ("step b: c", `a step needs a name, with no ":" or "->" in it`),
    ("step A", `there is already a step called "A"`),
    (
      "gap a: 1 day",
      `expected "gap STEP -> STEP:" and then "9 days", "9 to 10 days", "at least 9 days" or "at most 10 days"`,
    ),
    ("gap a -> a: 1.5 days", `"1.5" isn't a whole number of days from -3652424 to 3652424`),
    ("date a: 2027-02-29", `"2027-02-29" isn't a real date, written like 2027-05-01`),
    (
      "away 2027-05-01 on Mon",
      `expected "away" and then "DATE", "DATE to DATE" or "DATE to DATE on Mon Tue", with dates like 2027-05-01`,
    ),
    ("away 2027-05-02 to 2027-05-01", "these away days end before they begin"),
    (
      "away 2027-05-01 to 2027-05-02 on Monday",
      `"monday" isn't Mon, Tue, Wed, Thu, Fri, Sat or Sun`,
    ),
  )
  with_tool(() => {
    expect run_command("", input: "step a\n{line}\nanother mistake") == refused("line 2: {reason}")
  })
}

test "--jobs leaves out the plain steps, which still count in the dates" with scenarios {
  with_tool(() => {
    input = """
      job graft
      step queens emerge
      step mating flights
      job check eggs
      gap graft -> queens emerge: 12 days
      gap queens emerge -> mating flights: 7 to 14 days
      gap mating flights -> check eggs: 3 to 6 days
      date graft: 2027-05-01 to 2027-05-05

      """
    stdout = """
      Step        Earliest        Latest
      graft       Sat 2027-05-01  Wed 2027-05-05
      check eggs  Sun 2027-05-23  Sun 2027-06-06

      """
    write_file("jobs.plan", input)
    expect run_command("--jobs jobs.plan") == CommandResult { stdout }
    expect run_command("--jobs -", input: input) == CommandResult { stdout }
  })
}

test "--jobs leaves out all of a plain step's rows, and keeps all of a job's" with scenarios {
  with_tool(() => {
    input = """
      step cells are sealed
      job graft
      job move cells
      gap graft -> cells are sealed: 5 days
      gap cells are sealed -> move cells: 4 to 5 days
      date graft: 2027-05-01 to 2027-05-16
      away 2027-04-01 to 2027-08-31 on Wed Thu Fri

      """
    jobs = """
      Step        Earliest        Latest
      graft       Sat 2027-05-01  Sun 2027-05-02
                  Sat 2027-05-08  Sun 2027-05-09
                  Sat 2027-05-15  Sun 2027-05-16
      move cells  Mon 2027-05-10  Tue 2027-05-11
                  Mon 2027-05-17  Tue 2027-05-18
                  Mon 2027-05-24  Tue 2027-05-25

      """
    all = """
      Step              Earliest        Latest
      cells are sealed  Thu 2027-05-06  Fri 2027-05-07
                        Thu 2027-05-13  Fri 2027-05-14
                        Thu 2027-05-20  Fri 2027-05-21
      graft             Sat 2027-05-01  Sun 2027-05-02
                        Sat 2027-05-08  Sun 2027-05-09
                        Sat 2027-05-15  Sun 2027-05-16
      move cells        Mon 2027-05-10  Tue 2027-05-11
                        Mon 2027-05-17  Tue 2027-05-18
                        Mon 2027-05-24  Tue 2027-05-25

      """
    write_file("week.plan", input)
    expect run_command("week.plan --jobs") == CommandResult { stdout: jobs }
    expect run_command("week.plan") == CommandResult { stdout: all }
  })
}

test "with --jobs, the heading may be wider than every name" with scenarios {
  with_tool(() => {
    input = """
      job cup
      step drones are mature
      job go
      gap cup -> drones are mature: at least 20 days
      gap drones are mature -> go: at least 3 days
      date drones are mature: 2027-05-20

      """
    stdout = """
      Step  Earliest        Latest
      cup   open-ended      Fri 2027-04-30
      go    Sun 2027-05-23  open-ended

      """
    expect run_command("--jobs", input: input) == CommandResult { stdout }
  })
}

test "with --jobs, a loop of jobs keeps its wording and line numbers" with scenarios {
  with_tool(() => {
    input = """
      step emerge
      job graft
      job move cells
      gap graft -> emerge: 12 days
      gap graft -> move cells: 9 to 10 days
      date graft: on or after 2027-05-03
      date move cells: on or before 2027-05-10

      """
    stdout = """
      This plan can't work. This loop of constraints is out by 2 days:

      line 6  graft is on or after Mon 2027-05-03
      line 5  move cells is at least 9 days after graft
      line 7  move cells is on or before Mon 2027-05-10

      To mend this loop, loosen it by 2 days in all.

      """
    expect run_command("--jobs", input: input) == CommandResult { exit_code: 1, stdout }
  })
}

test "with --jobs, a clash of jobs keeps its wording and line numbers" with scenarios {
  with_tool(() => {
    input = """
      step emerge
      job graft
      job move cells
      gap graft -> emerge: 12 days
      gap graft -> move cells: 9 to 10 days
      date graft: 2027-05-01
      away 2027-05-10 to 2027-05-11

      """
    stdout = """
      This plan can't work with your away days. These lines clash:

      line 5  gap graft -> move cells: 9 to 10 days
      line 6  date graft: 2027-05-01
      line 7  away 2027-05-10 to 2027-05-11

      Without any one of them, the others fit.

      """
    expect run_command("--jobs", input: input) == CommandResult { exit_code: 1, stdout }
  })
}

test "with --jobs, a loop that needs a plain step is still shown whole" with scenarios {
  // The jobs alone clash with the away day, but a loop comes first.
  away = each("", "away 2027-05-01\n")
  with_tool(() => {
    input = """
      job graft
      step emerge
      job check eggs
      gap graft -> emerge: 12 days
      gap emerge -> check eggs: at least 10 days
      date graft: 2027-05-01
      date check eggs: on or before 2027-05-20
      {away}
      """
    stdout = """
      This plan can't work. This loop of constraints is out by 3 days:

      line 6  graft is on or after Sat 2027-05-01
      line 4  emerge is at least 12 days after graft
      line 5  check eggs is at least 10 days after emerge
      line 7  check eggs is on or before Thu 2027-05-20

      To mend this loop, loosen it by 3 days in all.

      """
    expect run_command("--jobs", input: input) == CommandResult { exit_code: 1, stdout }
  })
}

test "with --jobs, a deadline that's too early is shown with the plain step before it"
    with scenarios {
  with_tool(() => {
    input = """
      job graft
      step emerge
      job check eggs
      gap graft -> emerge: 12 days
      gap emerge -> check eggs: at least 9 days
      date graft: on or after 2027-05-08
      date check eggs: on or before 2027-05-25

      """
    stdout = """
      This plan can't work. This loop of constraints is out by 4 days:

      line 6  graft is on or after Sat 2027-05-08
      line 4  emerge is at least 12 days after graft
      line 5  check eggs is at least 9 days after emerge
      line 7  check eggs is on or before Tue 2027-05-25

      To mend this loop, loosen it by 4 days in all.

      """
    expect run_command("--jobs", input: input) == CommandResult { exit_code: 1, stdout }
  })
}

test "--jobs shows a loop of jobs in place of one that names a plain step" with scenarios {
  with_tool(() => {
    input = """
      job graft
      job move cells
      step emerge
      gap graft -> move cells: 10 to 9 days
      gap graft -> emerge: 12 to 2 days

      """
    stdout = """
      This plan can't work. This loop of constraints is out by 1 day:

      line 4  move cells is at least 10 days after graft
      line 4  move cells is at most 9 days after graft

      To mend this loop, loosen it by 1 day in all.

      """
    expect run_command("", input: input).stdout.contains("emerge")
    expect run_command("--jobs", input: input) == CommandResult { exit_code: 1, stdout }
  })
}

test "with --jobs, a clash names a plain step only if it has to, and is then whole" with scenarios {
  with_tool(() => {
    input = """
      job graft
      step emerge
      date emerge: 2027-05-13
      gap graft -> emerge: 12 days
      away 2027-05-01

      """
    whole = """
      This plan can't work with your away days. These lines clash:

      line 3  date emerge: 2027-05-13
      line 4  gap graft -> emerge: 12 days
      line 5  away 2027-05-01

      Without any one of them, the others fit.

      """
    expect run_command("--jobs", input: input) == CommandResult { exit_code: 1, stdout: whole }

    two_clashes = "job feed\ndate feed: 2027-05-01\n" + input
    stdout = """
      This plan can't work with your away days. These lines clash:

      line 2  date feed: 2027-05-01
      line 7  away 2027-05-01

      Without any one of them, the others fit.

      """
    expect run_command("", input: two_clashes).stdout.contains("emerge")
    expect run_command("--jobs", input: two_clashes) == CommandResult { exit_code: 1, stdout }
  })
}

test "--jobs shows a clash of jobs, though a plain step clashes with the same away line"
    with scenarios {
  with_tool(() => {
    input = """
      job feed
      job graft
      step emerge
      date feed: 2027-05-09
      date emerge: 2027-05-20
      gap graft -> emerge: 12 days
      away 2027-05-08 to 2027-05-09

      """
    stdout = """
      This plan can't work with your away days. These lines clash:

      line 4  date feed: 2027-05-09
      line 7  away 2027-05-08 to 2027-05-09

      Without any one of them, the others fit.

      """
    write_file("batch.plan", input)
    expect run_command("batch.plan --jobs") == CommandResult { exit_code: 1, stdout }
  })
}

test "--jobs refuses a plan with no job, whether or not it can work" with scenarios {
  input = each(
    "step graft\nstep emerge\ngap graft -> emerge: 12 days\ndate graft: 2027-05-01\n",
    "step graft\ngap graft -> graft: 1 day\n",
  )
  with_tool(() => {
    expect run_command("--jobs", input: input) == refused("the plan has no jobs")
  })
}

test "--jobs doesn't change why a plan can't be read" with scenarios {
  (input, reason) = each(
    (
      "job graft\nstep emerge\ngap graft -> emerge: twelve days\ndate graft: 2027-05-01\n",
      "line 3: ",
    ),
    ("step graft\nstop\n", "line 2: "),
    ("step graft\naway 2027-05-01\n", "line 2: "),
    ("# nothing yet\n", "the plan has no steps"),
  )
  with_tool(() => {
    ended = run_command("--jobs", input: input)
    expect ended.exit_code == 2 and ended.stdout == "" and ended.stderr.contains(reason)
    expect ended == run_command("", input: input)
  })
}

test "the help gives the plan's format and the option" with scenarios {
  with_tool(() => {
    help = run_command("--help").stdout
    expect help.starts_with("usage: queen-windows [options] [FILE]\n")
    expect help.ends_with("\n  -h, --help\n")
    for form in ["gap NAME -> NAME", "job NAME", "DATE to DATE on Mon", "With --jobs"] {
      expect help.contains(form)
    }
  })
}

// Changes one byte of a well-formed plan, or cuts it off there.
test "a damaged plan is answered as it now reads, or refused at its first bad line" (
  position: u16,
  new_byte: u8?,
  can_work: Bool,
) with scenarios {
  var input = copy spring
  if not can_work { input.extend("date emergence: 2027-05-01\n") }
  index = Int(position) % input.size
  if new_byte is some(byte) { input[index] = byte } else { input.truncate(index) }
  with_tool(() => {
    write_file("damaged", input)
    ended = run_command("damaged")
    text = input.utf8() else {
      expect ended == refused("the plan isn't UTF-8 text")
      return
    }

    match model.read(text) {
      :plan(plan) => expect ended == result_for(plan)
      :bad_line(line) => {
        expect ended.exit_code == 2 and ended.stdout == ""
        expect ended.stderr.starts_with("queen-windows: line {line}: ")
      }
    }
  })
}

fn result_for(plan: Plan) -> CommandResult {
  if plan.steps.is_empty() { return refused("the plan has no steps") }
  match solver.solve(plan) {
    :windows(windows) => CommandResult { stdout: report.windows_table(plan, windows) }
    :contradiction(found) => CommandResult {
      exit_code: 1,
      stdout: report.contradiction_text(plan, found),
    }
    :clash(lines) => CommandResult { exit_code: 1, stdout: report.clash_text(plan, lines) }
  }
}

test "a reader that goes away ends the tool with 141" with scenarios {
  with_tool(() => {
    process = start_command("spring.plan")
    process.close_output()
    expect process.wait_for_exit(1m) == 141
  })
}
