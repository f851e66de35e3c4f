// The loop or the clashing lines for a plan that can't work.
import server/scenarios { CommandResult, run_command }
import ../main { spring, with_tool }

test "shows a loop through two dates, and no constraint that isn't on it" with scenarios {
  with_tool(() => {
    input = spring.utf8_lossy() + "date check for eggs: 2027-05-18\n"
    stdout = """
      This plan can't work. This loop of constraints is out by 2 days:

      line 14  graft is on or after Sat 2027-05-01
      line 9   emergence is at least 11 days after graft
      line 11  mating flights is at least 5 days after emergence
      line 12  check for eggs is at least 3 days after mating flights
      line 16  check for eggs is on or before Tue 2027-05-18

      To mend this loop, loosen it by 2 days in all.

      """
    expect run_command("", input: input) == CommandResult { exit_code: 1, stdout }
  })
}

test "shows a loop of gaps that has no date" with scenarios {
  with_tool(() => {
    input = """
      step graft
      step move cells
      step emerge
      gap graft -> emerge: at most 12 days
      gap emerge -> move cells: at most -3 days
      gap graft -> move cells: at least 10 days

      """
    stdout = """
      This plan can't work. This loop of constraints is out by 1 day:

      line 6  move cells is at least 10 days after graft
      line 5  move cells is at most -3 days after emerge
      line 4  emerge is at most 12 days after graft

      To mend this loop, loosen it by 1 day in all.

      """
    expect run_command("", input: input) == CommandResult { exit_code: 1, stdout }
  })
}

test "shows a loop if the gaps and dates fail by themselves" with scenarios {
  with_tool(() => {
    input = """
      job graft
      job move cells
      away 2027-05-01
      gap graft -> move cells: at least 9 days
      date graft: on or after 2027-05-01
      date move cells: on or before 2027-05-08

      """
    stdout = """
      This plan can't work. This loop of constraints is out by 2 days:

      line 5  graft is on or after Sat 2027-05-01
      line 4  move cells is at least 9 days after graft
      line 6  move cells is on or before Sat 2027-05-08

      To mend this loop, loosen it by 2 days in all.

      """
    expect run_command("", input: input) == CommandResult { exit_code: 1, stdout }
  })
}

test "a line can contradict itself" with scenarios {
  with_tool(() => {
    stdout = """
      This plan can't work. This loop of constraints is out by 1 day:

      line 3  b is at least 10 days after a
      line 3  b is at most 9 days after a

      To mend this loop, loosen it by 1 day in all.

      """
    input = "step a\nstep b\ngap a -> b: 10 to 9 days"
    expect run_command("", input: input) == CommandResult { exit_code: 1, stdout }
  })
}

test "a range of dates that runs backward contradicts itself" with scenarios {
  with_tool(() => {
    input = """
      step graft
      date graft: 2027-05-08 to 2027-05-03

      """
    stdout = """
      This plan can't work. This loop of constraints is out by 5 days:

      line 2  graft is on or after Sat 2027-05-08
      line 2  graft is on or before Mon 2027-05-03

      To mend this loop, loosen it by 5 days in all.

      """
    expect run_command("", input: input) == CommandResult { exit_code: 1, stdout }
  })
}

test "shows just the lines that clash with the away days" with scenarios {
  with_tool(() => {
    input = """
      job graft
      job move cells
      step emerge
      gap graft -> move cells: 9 to 10 days
      gap graft -> emerge: 12 days

      date graft: 2027-05-01 to 2027-05-16
      # Weekends only, and a holiday
      away 2027-07-10 to 2027-07-18
      away 2027-04-01 to 2027-08-31 on Mon Tue Wed Thu Fri

      """
    stdout = """
      This plan can't work with your away days. These lines clash:

      line 4   gap graft -> move cells: 9 to 10 days
      line 7   date graft: 2027-05-01 to 2027-05-16
      line 10  away 2027-04-01 to 2027-08-31 on Mon Tue Wed Thu Fri

      Without any one of them, the others fit.

      """
    expect run_command("", input: input) == CommandResult { exit_code: 1, stdout }
  })
}

test "quotes each clashing line as it was written" with scenarios {
  with_tool(() => {
    input = "job Graft\n  Away   2027-05-02\naway 2027-05-03\ndate  GRAFT:2027-05-01 to 2027-05-02 \naway 2027-04-28 to 2027-05-01\n"
    stdout = """
      This plan can't work with your away days. These lines clash:

      line 2  Away 2027-05-02
      line 4  date GRAFT:2027-05-01 to 2027-05-02
      line 5  away 2027-04-28 to 2027-05-01

      Without any one of them, the others fit.

      """
    expect run_command("", input: input) == CommandResult { exit_code: 1, stdout }
  })
}
