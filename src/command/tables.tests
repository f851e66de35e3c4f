// The table of windows for a plan that works.
import server/scenarios { CommandResult, run_command, write_file }
import ../main { with_tool }

const season: [u8] = embed "../../examples/away.plan"

test "a gap may be negative, have one side, or lead from a step to itself" with scenarios {
  with_tool(() => {
    input = """
      step set up builder
      step graft
      step move cells
      step order cages
      gap graft -> set up builder: -2 to -1 days
      gap graft -> move cells: 9 to 10 days
      gap graft -> order cages: at most 5 days
      gap graft -> graft: 0 to 3 days
      date graft: 2028-02-20

      """
    stdout = """
      Step            Earliest        Latest
      set up builder  Fri 2028-02-18  Sat 2028-02-19
      graft           Sun 2028-02-20  Sun 2028-02-20
      move cells      Tue 2028-02-29  Wed 2028-03-01
      order cages     open-ended      Fri 2028-02-25

      """
    expect run_command("-", input: input) == CommandResult { stdout }
  })
}

test "a window may run past either end of the calendar" with scenarios {
  with_tool(() => {
    input = """
      step before
      step first
      step last
      step after
      date first: 0000-01-01
      date last: 9999-12-31
      gap before -> first: 1 day
      gap last -> after: 1 to 2 days

      """
    stdout = """
      Step    Earliest          Latest
      before  Fri -0001-12-31   Fri -0001-12-31
      first   Sat 0000-01-01    Sat 0000-01-01
      last    Fri 9999-12-31    Fri 9999-12-31
      after   Sat +10000-01-01  Sun +10000-01-02

      """
    expect run_command("", input: input) == CommandResult { stdout }
  })
}

test "plans a season around weekdays and a holiday" with scenarios {
  with_tool(() => {
    write_file("away.plan", season)
    stdout = """
      Step            Earliest        Latest
      drone comb in   Thu 2027-04-01  Thu 2027-04-01
      set up builder  Sat 2027-04-24  Sat 2027-04-24
                      Sat 2027-05-01  Sat 2027-05-01
      graft           Sun 2027-04-25  Sun 2027-04-25
                      Sun 2027-05-02  Sun 2027-05-02
      check take      Mon 2027-04-26  Tue 2027-04-27
                      Mon 2027-05-03  Tue 2027-05-04
      cells sealed    Fri 2027-04-30  Fri 2027-04-30
                      Fri 2027-05-07  Fri 2027-05-07
      make nucs       Sun 2027-05-02  Mon 2027-05-03
                      Sun 2027-05-09  Mon 2027-05-10
      move cells      Tue 2027-05-04  Tue 2027-05-04
                      Tue 2027-05-11  Tue 2027-05-11
      emerge          Fri 2027-05-07  Fri 2027-05-07
                      Fri 2027-05-14  Fri 2027-05-14
      mating          Mon 2027-05-17  Fri 2027-05-28
      check eggs      Mon 2027-05-24  Tue 2027-05-25
                      Sat 2027-05-29  Tue 2027-06-01
      cage queens     Mon 2027-05-31  Tue 2027-06-01
                      Sat 2027-06-05  Tue 2027-06-08
                      Sat 2027-06-12  Tue 2027-06-15

      """
    expect run_command("away.plan") == CommandResult { stdout }
  })
}

test "a step with holes may be open-ended at both ends" with scenarios {
  with_tool(() => {
    input = """
      away 2027-05-10 to 2027-05-12
      job graft
      step emerge
      step order cages
      gap graft -> emerge: 12 days
      AWAY 2027-05-13
      away 2027-05-11 to 2027-05-12
      away 2027-05-15 to 2027-05-22 on sat SAT

      """
    stdout = """
      Step         Earliest        Latest
      graft        open-ended      Sun 2027-05-09
                   Fri 2027-05-14  Fri 2027-05-14
                   Sun 2027-05-16  Fri 2027-05-21
                   Sun 2027-05-23  open-ended
      emerge       open-ended      Fri 2027-05-21
                   Wed 2027-05-26  Wed 2027-05-26
                   Fri 2027-05-28  Wed 2027-06-02
                   Fri 2027-06-04  open-ended
      order cages  open-ended      open-ended

      """
    expect run_command("", input: input) == CommandResult { stdout }
  })
}

test "a plain step gets holes from the jobs around it" with scenarios {
  with_tool(() => {
    input = """
      job graft
      job move cells
      step emerge
      job check eggs
      gap graft -> move cells: 9 to 10 days
      gap graft -> emerge: 12 days
      gap emerge -> check eggs: at least 10 days
      date graft: 2027-05-01 to 2027-05-07
      away 2027-05-13 to 2027-05-14
      away 2027-05-22 to 2027-05-24
      away 2027-05-29

      """
    stdout = """
      Step        Earliest        Latest
      graft       Sat 2027-05-01  Mon 2027-05-03
                  Wed 2027-05-05  Fri 2027-05-07
      move cells  Mon 2027-05-10  Wed 2027-05-12
                  Sat 2027-05-15  Mon 2027-05-17
      emerge      Thu 2027-05-13  Sat 2027-05-15
                  Mon 2027-05-17  Wed 2027-05-19
      check eggs  Tue 2027-05-25  Fri 2027-05-28
                  Sun 2027-05-30  open-ended

      """
    expect run_command("", input: input) == CommandResult { stdout }
  })
}

test "an away line that covers one day is accepted, even if it changes nothing" with scenarios {
  with_tool(() => {
    input = """
      job graft
      date graft: 2027-05-07 to 2027-05-10
      away 2027-05-03 to 2027-05-08 on Sat Sun
      away 2027-05-08 to 2027-05-08 on Sat
      away 2026-05-09

      """
    stdout = """
      Step   Earliest        Latest
      graft  Fri 2027-05-07  Fri 2027-05-07
             Sun 2027-05-09  Mon 2027-05-10

      """
    expect run_command("", input: input) == CommandResult { stdout }
  })
}
