// The reason that's given for a plan that can't be read.
import server/scenarios { run_command, write_file }
import ../main { refused, with_tool }

test "a plan that can't be read gets a reason, and no windows" with scenarios {
  with_tool(() => {
    expect run_command("x") == refused("\"x\": no such file or folder")
    expect run_command("", input: "# nothing yet\n") == refused("the plan has no steps")
    expect run_command("", input: "step graft\n\ndate garft: 2027-05-01")
      == refused("line 3: no step called \"garft\" is listed above this line")
    expect run_command("", input: "step graft\ndate graft: 1 May 2027").stderr
      .contains("like 2027-05-01")
    write_file("latin1", concat(["step ", [u8(0xe9)]]))
    expect run_command("latin1") == refused("the plan isn't UTF-8 text")
  })
}

test "each kind of mistake gets its own reason" with scenarios {
  (line, reason) = each(
    ("stop b", "a line has to begin with step, job, gap, date, away or #"),
    ("step b: c", `a step needs a name, with no ":" or "->" in it`),
    ("step A", `there is already a step called "A"`),
    (
      "gap a: 1 day",
      `expected "gap STEP -> STEP:" and then "9 days", "9 to 10 days", "at least 9 days" or "at most 10 days"`,
    ),
    ("gap a -> a: 1.5 days", `"1.5" isn't a whole number of days from -3652424 to 3652424`),
    ("date a: 2027-02-29", `"2027-02-29" isn't a real date, written like 2027-05-01`),
    (
      "away 2027-05-01 on Mon",
      `expected "away" and then "DATE", "DATE to DATE" or "DATE to DATE on Mon Tue", with dates like 2027-05-01`,
    ),
    ("away 2027-05-02 to 2027-05-01", "these away days end before they begin"),
    (
      "away 2027-05-01 to 2027-05-02 on Monday",
      `"monday" isn't Mon, Tue, Wed, Thu, Fri, Sat or Sun`,
    ),
  )
  with_tool(() => {
    expect run_command("", input: "step a\n{line}\nanother mistake") == refused("line 2: {reason}")
  })
}

test "a mistake's line number counts every kind of line break" with scenarios {
  with_tool(() => {
    input = "step graft\r\n# a note\u{2028}\rjob Graft\ndate garft: 2027-05-01\n"
    expect run_command("", input: input)
      == refused(`line 4: there is already a step called "Graft"`)
  })
}

test "refuses away days that run backward, or that have no job" with scenarios {
  with_tool(() => {
    expect run_command(
      "",
      input: "job graft\ndate graft: 2027-05-01\naway 2027-05-16 to 2027-05-08\n",
    ) == refused("line 3: these away days end before they begin")
    expect run_command(
      "",
      input: "step graft\naway 2027-05-01\ndate graft: 2027-05-01\naway 2027-05-08\n",
    )
      == refused(
        `line 2: away days only apply to jobs, and there are none: write "job" in place of "step" for each step that needs you there`
      )
  })
}

test "refuses an away line that covers no day, in its place" with scenarios {
  input = each(
    "job graft\ndate graft: 2027-05-08\naway 2027-05-03 to 2027-05-07 on Sat\n",
    "step graft\naway 2027-05-01\naway 2027-05-03 to 2027-05-08 on Sun\ndate graft: soon\n",
  )
  with_tool(() => {
    expect run_command("", input: input)
      == refused("line 3: this away line covers no day, since its range has none of its weekdays")
  })
}
