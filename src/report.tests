import ./parser

test "the table has a row for each step, and no name can upset the terminal" {
  plan = Plan { steps: ["éclosion", "a\u{1b}b"], constraints: [] }
  windows: List<List<Window>> = [
    [Window { earliest: 0, latest: none }],
    [Window { earliest: none, latest: 59 }],
  ]
  expect windows_table(plan, windows) == """
    Step      Earliest        Latest
    éclosion  Thu 1970-01-01  open-ended
    a\u{fffd}b       open-ended      Sun 1970-03-01

    """
}

test "a step's name is only on the first of its rows" {
  plan = Plan { steps: ["graft", "b"], constraints: [] }
  runs: List<Window> = [Window { earliest: none, latest: 0 }, Window { earliest: 2, latest: none }]
  expect windows_table(plan, [runs, runs]) == """
    Step   Earliest        Latest
    graft  open-ended      Thu 1970-01-01
           Sat 1970-01-03  open-ended
    b      open-ended      Thu 1970-01-01
           Sat 1970-01-03  open-ended

    """
}

test "a loop reads forward from its earliest date, wherever the solver began it" {
  plan = parser.parse("""
    step a
    step b
    step c
    gap a -> b: at least 9 days
    gap c -> b: at most 1 day
    date c: on or before 2027-05-08
    date a: on or after 2027-05-01
    """)
  first = each(0..4)
  trail: List<Size> = List.filled_by(4, at => (first + at) % 4)
  expect contradiction_text(plan, Contradiction { trail, days_out: 1 }) == """
    This plan can't work. This loop of constraints is out by 1 day:

    line 7  a is on or after Sat 2027-05-01
    line 4  b is at least 9 days after a
    line 5  b is at most 1 day after c
    line 6  c is on or before Sat 2027-05-08

    To mend this loop, loosen it by 1 day in all.

    """
}

test "a loop with no date reads from the first of its \"at least\" gaps in the file" {
  plan = parser.parse("""
    step a
    step b
    step c
    gap a -> c: at most -1 day
    gap b -> c: at least 0 days
    gap a -> b: at least 2 days
    """)
  found: List<Size> = [0, 2, 1]
  first = each(0..3)
  trail = found[first..] + found[..first]
  expect contradiction_text(plan, Contradiction { trail, days_out: 3 }) == """
    This plan can't work. This loop of constraints is out by 3 days:

    line 5  c is at least 0 days after b
    line 4  c is at most -1 day after a
    line 6  b is at least 2 days after a

    To mend this loop, loosen it by 3 days in all.

    """
}

test "clashing lines are quoted beside their numbers, and can't upset the terminal" {
  var lines: List<Text> = List.filled(10, "# note")
  lines[1] = "Away 2027-05-02"
  lines[9] = "date a\u{1b}\u{202e}b:2027-05-02"
  expect clash_text(Plan { steps: [], constraints: [], lines }, [2, 10]) == """
    This plan can't work with your away days. These lines clash:

    line 2   Away 2027-05-02
    line 10  date a\u{fffd}\u{fffd}b:2027-05-02

    Without any one of them, the others fit.

    """
}
