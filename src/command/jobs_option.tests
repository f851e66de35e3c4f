// What --jobs changes in each kind of answer, and what it leaves alone.
import server/scenarios { CommandResult, run_command, write_file }
import ../main { refused, with_tool }

test "--jobs leaves out the plain steps, which still count in the dates" with scenarios {
  with_tool(() => {
    input = """
      job graft
      step queens emerge
      step mating flights
      job check eggs
      gap graft -> queens emerge: 12 days
      gap queens emerge -> mating flights: 7 to 14 days
      gap mating flights -> check eggs: 3 to 6 days
      date graft: 2027-05-01 to 2027-05-05

      """
    stdout = """
      Step        Earliest        Latest
      graft       Sat 2027-05-01  Wed 2027-05-05
      check eggs  Sun 2027-05-23  Sun 2027-06-06

      """
    write_file("jobs.plan", input)
    expect run_command("--jobs jobs.plan") == CommandResult { stdout }
    expect run_command("--jobs -", input: input) == CommandResult { stdout }
  })
}

test "--jobs leaves out all of a plain step's rows, and keeps all of a job's" with scenarios {
  with_tool(() => {
    input = """
      step cells are sealed
      job graft
      job move cells
      gap graft -> cells are sealed: 5 days
      gap cells are sealed -> move cells: 4 to 5 days
      date graft: 2027-05-01 to 2027-05-16
      away 2027-04-01 to 2027-08-31 on Wed Thu Fri

      """
    jobs = """
      Step        Earliest        Latest
      graft       Sat 2027-05-01  Sun 2027-05-02
                  Sat 2027-05-08  Sun 2027-05-09
                  Sat 2027-05-15  Sun 2027-05-16
      move cells  Mon 2027-05-10  Tue 2027-05-11
                  Mon 2027-05-17  Tue 2027-05-18
                  Mon 2027-05-24  Tue 2027-05-25

      """
    all = """
      Step              Earliest        Latest
      cells are sealed  Thu 2027-05-06  Fri 2027-05-07
                        Thu 2027-05-13  Fri 2027-05-14
                        Thu 2027-05-20  Fri 2027-05-21
      graft             Sat 2027-05-01  Sun 2027-05-02
                        Sat 2027-05-08  Sun 2027-05-09
                        Sat 2027-05-15  Sun 2027-05-16
      move cells        Mon 2027-05-10  Tue 2027-05-11
                        Mon 2027-05-17  Tue 2027-05-18
                        Mon 2027-05-24  Tue 2027-05-25

      """
    write_file("week.plan", input)
    expect run_command("week.plan --jobs") == CommandResult { stdout: jobs }
    expect run_command("week.plan") == CommandResult { stdout: all }
  })
}

test "with --jobs, the heading may be wider than every name" with scenarios {
  with_tool(() => {
    input = """
      job cup
      step drones are mature
      job go
      gap cup -> drones are mature: at least 20 days
      gap drones are mature -> go: at least 3 days
      date drones are mature: 2027-05-20

      """
    stdout = """
      Step  Earliest        Latest
      cup   open-ended      Fri 2027-04-30
      go    Sun 2027-05-23  open-ended

      """
    expect run_command("--jobs", input: input) == CommandResult { stdout }
  })
}

test "with --jobs, a loop of jobs keeps its wording and line numbers" with scenarios {
  with_tool(() => {
    input = """
      step emerge
      job graft
      job move cells
      gap graft -> emerge: 12 days
      gap graft -> move cells: 9 to 10 days
      date graft: on or after 2027-05-03
      date move cells: on or before 2027-05-10

      """
    stdout = """
      This plan can't work. This loop of constraints is out by 2 days:

      line 6  graft is on or after Mon 2027-05-03
      line 5  move cells is at least 9 days after graft
      line 7  move cells is on or before Mon 2027-05-10

      To mend this loop, loosen it by 2 days in all.

      """
    expect run_command("--jobs", input: input) == CommandResult { exit_code: 1, stdout }
  })
}

test "with --jobs, a loop that needs a plain step is still shown whole" with scenarios {
  // The jobs alone clash with the away day, but a loop comes first.
  away = each("", "away 2027-05-01\n")
  with_tool(() => {
    input = """
      job graft
      step emerge
      job check eggs
      gap graft -> emerge: 12 days
      gap emerge -> check eggs: at least 10 days
      date graft: 2027-05-01
      date check eggs: on or before 2027-05-20
      {away}
      """
    stdout = """
      This plan can't work. This loop of constraints is out by 3 days:

      line 6  graft is on or after Sat 2027-05-01
      line 4  emerge is at least 12 days after graft
      line 5  check eggs is at least 10 days after emerge
      line 7  check eggs is on or before Thu 2027-05-20

      To mend this loop, loosen it by 3 days in all.

      """
    expect run_command("--jobs", input: input) == CommandResult { exit_code: 1, stdout }
  })
}

test "with --jobs, a deadline that's too early is shown with the plain step before it"
    with scenarios {
  with_tool(() => {
    input = """
      job graft
      step emerge
      job check eggs
      gap graft -> emerge: 12 days
      gap emerge -> check eggs: at least 9 days
      date graft: on or after 2027-05-08
      date check eggs: on or before 2027-05-25

      """
    stdout = """
      This plan can't work. This loop of constraints is out by 4 days:

      line 6  graft is on or after Sat 2027-05-08
      line 4  emerge is at least 12 days after graft
      line 5  check eggs is at least 9 days after emerge
      line 7  check eggs is on or before Tue 2027-05-25

      To mend this loop, loosen it by 4 days in all.

      """
    expect run_command("--jobs", input: input) == CommandResult { exit_code: 1, stdout }
  })
}

test "--jobs shows a loop of jobs in place of one that names a plain step" with scenarios {
  with_tool(() => {
    input = """
      job graft
      job move cells
      step emerge
      gap graft -> move cells: 10 to 9 days
      gap graft -> emerge: 12 to 2 days

      """
    stdout = """
      This plan can't work. This loop of constraints is out by 1 day:

      line 4  move cells is at least 10 days after graft
      line 4  move cells is at most 9 days after graft

      To mend this loop, loosen it by 1 day in all.

      """
    expect run_command("", input: input).stdout.contains("emerge")
    expect run_command("--jobs", input: input) == CommandResult { exit_code: 1, stdout }
  })
}

test "with --jobs, a clash of jobs keeps its wording and line numbers" with scenarios {
  with_tool(() => {
    input = """
      step emerge
      job graft
      job move cells
      gap graft -> emerge: 12 days
      gap graft -> move cells: 9 to 10 days
      date graft: 2027-05-01
      away 2027-05-10 to 2027-05-11

      """
    stdout = """
      This plan can't work with your away days. These lines clash:

      line 5  gap graft -> move cells: 9 to 10 days
      line 6  date graft: 2027-05-01
      line 7  away 2027-05-10 to 2027-05-11

      Without any one of them, the others fit.

      """
    expect run_command("--jobs", input: input) == CommandResult { exit_code: 1, stdout }
  })
}

test "with --jobs, a clash names a plain step only if it has to, and is then whole" with scenarios {
  with_tool(() => {
    input = """
      job graft
      step emerge
      date emerge: 2027-05-13
      gap graft -> emerge: 12 days
      away 2027-05-01

      """
    whole = """
      This plan can't work with your away days. These lines clash:

      line 3  date emerge: 2027-05-13
      line 4  gap graft -> emerge: 12 days
      line 5  away 2027-05-01

      Without any one of them, the others fit.

      """
    expect run_command("--jobs", input: input) == CommandResult { exit_code: 1, stdout: whole }

    two_clashes = "job feed\ndate feed: 2027-05-01\n" + input
    stdout = """
      This plan can't work with your away days. These lines clash:

      line 2  date feed: 2027-05-01
      line 7  away 2027-05-01

      Without any one of them, the others fit.

      """
    expect run_command("", input: two_clashes).stdout.contains("emerge")
    expect run_command("--jobs", input: two_clashes) == CommandResult { exit_code: 1, stdout }
  })
}

test "--jobs shows a clash of jobs, though a plain step clashes with the same away line"
    with scenarios {
  with_tool(() => {
    input = """
      job feed
      job graft
      step emerge
      date feed: 2027-05-09
      date emerge: 2027-05-20
      gap graft -> emerge: 12 days
      away 2027-05-08 to 2027-05-09

      """
    stdout = """
      This plan can't work with your away days. These lines clash:

      line 4  date feed: 2027-05-09
      line 7  away 2027-05-08 to 2027-05-09

      Without any one of them, the others fit.

      """
    write_file("batch.plan", input)
    expect run_command("batch.plan --jobs") == CommandResult { exit_code: 1, stdout }
  })
}

test "--jobs refuses a plan with no job, whether or not it can work" with scenarios {
  input = each(
    "step graft\nstep emerge\ngap graft -> emerge: 12 days\ndate graft: 2027-05-01\n",
    "step graft\ngap graft -> graft: 1 day\n",
  )
  with_tool(() => {
    expect run_command("--jobs", input: input) == refused("the plan has no jobs")
  })
}

test "--jobs doesn't change why a plan can't be read" with scenarios {
  (input, reason) = each(
    (
      "job graft\nstep emerge\ngap graft -> emerge: twelve days\ndate graft: 2027-05-01\n",
      "line 3: ",
    ),
    ("step graft\nstop\n", "line 2: "),
    ("step graft\naway 2027-05-01\n", "line 2: "),
    ("# nothing yet\n", "the plan has no steps"),
  )
  with_tool(() => {
    ended = run_command("--jobs", input: input)
    expect ended.exit_code == 2 and ended.stdout == "" and ended.stderr.contains(reason)
    expect ended == run_command("", input: input)
  })
}
