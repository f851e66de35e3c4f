// Line breaks, invisible characters and the ways that a name can be typed.
import server/scenarios { CommandResult, run_command }
import ../main { refused, with_tool }

test "a comment can't hide the date after it" with scenarios {
  ending = each("\u{85}", "\u{2028}")
  with_tool(() => {
    stdout = "Step  Earliest        Latest\na     Sat 2027-05-01  Sat 2027-05-01\n"
    input = "step a\n# note{ending}date a: 2027-05-01\n"
    expect run_command("", input: input) == CommandResult { stdout }
  })
}

test "a comment runs to the end of its line, even over a date" with scenarios {
  with_tool(() => {
    stdout = "Step   Earliest        Latest\ngraft  Sat 2027-05-01  Mon 2027-05-03\n"
    input = "job graft\ndate graft: 2027-05-01 to 2027-05-03\n# end of batch date graft: 2027-05-02"
    expect run_command("", input: input) == CommandResult { stdout }
  })
}

test "a name is matched however it's typed, and printed as it was listed" with scenarios {
  with_tool(() => {
    input = """
      STEP Graft   #2
      step Éclosion
      Gap graft #2->e\u{301}CLO\u{200b}SION : 11 TO 12 Days
      date GRAFT #2: 2027-05-01

      """
    stdout = """
      Step      Earliest        Latest
      Graft #2  Sat 2027-05-01  Sat 2027-05-01
      Éclosion  Wed 2027-05-12  Thu 2027-05-13

      """
    expect run_command("", input: input) == CommandResult { stdout }
  })
}

test "an invisible character doesn't make a second step of the same name" with scenarios {
  with_tool(() => {
    input = """
      step graft
      step graft\u{200f}
      step transfer
      date graft: 2027-05-01
      gap graft\u{200f} -> transfer: 9 to 10 days
      date transfer: 2027-05-20
      """
    expect run_command("", input: input)
      == refused(`line 2: there is already a step called "graft\xe2\x80\x8f"`)
  })
}

test "an invisible character inside a keyword is refused" with scenarios {
  with_tool(() => {
    input = "job graft\n\u{feff}date graft: 2027-05-01\naw\u{200b}ay 2027-05-02\n"
    expect run_command("", input: input)
      == refused("line 3: a line has to begin with step, job, gap, date, away or #")
  })
}

test "a step is found though its name was pasted with an invisible character" with scenarios {
  with_tool(() => {
    stdout = "Step   Earliest        Latest\ngraft  Sat 2027-05-01  Sat 2027-05-01\n"
    input = "step graft\ndate graft\u{200b}: 2027-05-01"
    expect run_command("", input: input) == CommandResult { stdout }
  })
}

test "two files can be joined, though each begins with a byte-order mark" with scenarios {
  with_tool(() => {
    steps = "\u{feff}job graft\r\nstep emerge\r\ngap graft -> emerge: 12 days\r\ndate graft: 2027-05-01 to 2027-05-03\r\n"
    away_days = "\u{feff}away 2027-05-02\r\n"
    stdout = """
      Step    Earliest        Latest
      graft   Sat 2027-05-01  Sat 2027-05-01
              Mon 2027-05-03  Mon 2027-05-03
      emerge  Thu 2027-05-13  Thu 2027-05-13
              Sat 2027-05-15  Sat 2027-05-15

      """
    expect run_command("", input: steps + away_days) == CommandResult { stdout }
  })
}

test "a line may begin with a mix of spaces and invisible characters" with scenarios {
  with_tool(() => {
    input = """
      \u{feff}\u{feff}job graft
      \u{feff}# The second file
       \u{200b}\t\u{200e}step emerge
      \u{2060} gap graft -> emerge: 12 days
      \u{200b}date emerge: 2027-05-13 to 2027-05-14

      """
    stdout = "Step   Earliest        Latest\ngraft  Sat 2027-05-01  Sun 2027-05-02\n"
    expect run_command("--jobs", input: input) == CommandResult { stdout }
  })
}

test "a clashing line is quoted from its first visible character" with scenarios {
  with_tool(() => {
    input = "job graft\n\u{200b} date graft: 2027-05-02\n\u{feff}\n\u{feff}away 2027-05-02\n"
    stdout = """
      This plan can't work with your away days. These lines clash:

      line 2  date graft: 2027-05-02
      line 4  away 2027-05-02

      Without any one of them, the others fit.

      """
    expect run_command("", input: input) == CommandResult { exit_code: 1, stdout }
  })
}
