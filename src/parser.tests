import ./model
import ./plan { Side }

const may_first = 20_939  // 2027-05-01

// The constraints that one line makes, as the third line of a plan with steps a and b.
fn read_line(line: Str) -> List<Constraint> { parse("step a\nstep b\n{line}").constraints }

fn b_after_a(side: Side, days: Days) -> Constraint {
  Constraint { line: 3, step: 1, side, days, since: 0 }
}

fn b_dated(side: Side, days: Days) -> Constraint {
  Constraint { line: 3, step: 1, side, days, since: none }
}

fn problem_in(line: Str) -> Problem? {
  _ = read_line(line) catch bad {
    expect bad.line == 3
    return bad.problem
  }

  none
}

test "each form of gap" {
  expect read_line("gap a -> b: 9 to 10 days") == [b_after_a(:at_least, 9), b_after_a(:at_most, 10)]
  expect read_line("gap a -> b: 1 day") == [b_after_a(:at_least, 1), b_after_a(:at_most, 1)]
  expect read_line("gap a -> b: at least -2 days") == [b_after_a(:at_least, -2)]
  expect read_line("gap a -> b: at most 0 days") == [b_after_a(:at_most, 0)]
  expect read_line("gap a -> b: at most 3652424 days") == [b_after_a(:at_most, max_days)]
}

test "each form of date" {
  expect read_line("date b: 2027-05-01")
    == [b_dated(:at_least, may_first), b_dated(:at_most, may_first)]
  expect read_line("date b: 2027-05-01 to 2027-06-01")
    == [b_dated(:at_least, may_first), b_dated(:at_most, may_first + 31)]
  expect read_line("date b: on or after 1969-12-31") == [b_dated(:at_least, -1)]
  expect read_line("date b: on or before 2027-05-01") == [b_dated(:at_most, may_first)]
}

test "a range that's backward is kept, for the solver to show as a contradiction" {
  expect read_line("gap a -> b: 10 to 9 days") == [b_after_a(:at_least, 10), b_after_a(:at_most, 9)]
}

test "case and spacing don't matter, and a name keeps its first spelling" {
  parsed = parse(
    "\u{feff}Step  Hive #3\n\tSTEP éclosion \nGap hive\u{a0}#3->E\u{301}CLOSION :At Least 2 Days"
  )
  expect parsed.steps == ["Hive #3", "éclosion"]
  expect parsed.constraints == [b_after_a(:at_least, 2)]
}

test "comments and blank lines are counted, however lines end" {
  ending = each("\n", "\r\n", "\r", "\u{b}", "\u{c}", "\u{85}", "\u{2028}", "\u{2029}")
  parsed = parse(["  # step x", "step a", "", "date a: on or after 1970-01-02", ""].join(ending))
  expect parsed.steps == ["a"]
  expect parsed.constraints
    == [Constraint { line: 4, step: 0, side: :at_least, days: 1, since: none }]
}

test "a step has to be listed once, before it's used" {
  expect problem_in("step A") == :repeated_step("A")
  expect problem_in("gap a -> c: 1 day\nstep c") == :unknown_step("c")
  expect problem_in("gap c -> a: 1 day") == :unknown_step("c")
  expect problem_in("gap a -> b -> a: 1 day") == :unknown_step("b -> a")
  expect problem_in("date c: 2027-05-01") == :unknown_step("c")
  expect problem_in(each("step", "step c: 2027-05-01", "step c -> d")) == :bad_name
}

test "a job is a step in every other way" {
  parsed = parse("step a\nJOB  b\ngap a -> B: at least 1 day\njob c")
  expect parsed.steps == ["a", "b", "c"] and parsed.jobs == [1, 2]
  expect parsed.constraints == [b_after_a(:at_least, 1)]
  expect problem_in("job A") == :repeated_step("A")
  expect parse("job a\nstep a") fails BadLine { line: 2, problem: :repeated_step(_) }
  expect problem_in(each("job", "job c: 2027-05-01", "job c -> d", "job \u{200b}")) == :bad_name
}

// Every character that doesn't show in a name, and isn't a space. It asks both Unicode's list and
// the table that prints the names, so that it doesn't rest on the parser's idea of one.
fn invisible_chars() -> List<Char> {
  bounds = unicode.property_ranges("Default_Ignorable_Code_Point") else panic("it's a property")
  var invisible = List<Char>()
  for code in u32(0)..0x11_0000 {
    char = Char.of(code) else continue
    is_listed = bounds.chunks(2).any(range => range[0] <= Int(code) <= range[1])
    is_invisible = is_listed or unicode.format_table([["{char}"]], []).is_blank()
    if is_invisible and not char.is_space() { invisible.push(char) }
  }

  invisible
}

test "only what can be seen of a name tells one step from another" {
  set_time_limit(120s)
  invisible = invisible_chars()
  expect invisible.size > 4000
  for char in invisible {
    for name in ["{char}", "{char} {char}"] { expect problem_in("step {name}") == :bad_name }

    // At either end, inside a word, before an accent, and as a word of its own.
    for name in ["{char}né b", "né b{char}", "n{char}é b", "ne{char}\u{301} b", "né {char} b"] {
      for (listed, used) in [("né b", name[..]), (name[..], "né b")] {
        expect parse("step {listed}\nstep {used}") fails BadLine {
          line: 2,
          problem: :repeated_step(_),
        }

        lines: List<Text> = ["step a", "step {listed}", "gap a -> {used}: at least 1 day"]
        expect parse(lines.join("\n"))
          == Plan { steps: ["a", listed], constraints: [b_after_a(:at_least, 1)], lines }
      }
    }
  }
}

test "names that show differently are different steps" {
  other = each("néb", "ne b", "n é b", "né b.", "né-b", "né b\u{301}", "né b🐝")
  expect parse("step né b\nstep {other}").steps == ["né b", other]
}

test "a line that isn't understood is refused" {
  expect problem_in(each("a -> b: 1 day", "steps c")) == :unknown_keyword
  expect problem_in(each("gap", "gap a: 1 day", "gap a -> b 1 day")) == :bad_gap
  range = each("", "9", "2 weeks", "9 to days", "at least 1 day at most 2 days", "1 day # why")
  expect problem_in("gap a -> b: {range}") == :bad_gap
  expect problem_in(each("date a", "date a:", "date a: after 2027-05-01")) == :bad_date_line
}

test "a number or a date that can't be is refused" {
  days = each("1.5", "9-10", "ten", "3652425", "-3652425", "99999999999999999999")
  expect problem_in("gap a -> b: {days} days") == :bad_days(days)
  date = each("2027-02-29", "2027-13-01", "2027-5-1", "01/05/2027", "10000-01-01")
  expect problem_in("date a: {date}") == :bad_date(date)
}

fn away_on_line(line: Str) -> Away { parse("job a\n{line}").aways[0] }

test "each form of away line" {
  one_day = Away { line: 2, first: may_first, last: may_first, weekdays: every_weekday }
  expect away_on_line(each("away 2027-05-01", " AWAY\t2027-05-01 TO 2027-05-01")) == one_day
  expect away_on_line("away 2027-05-01 to 2027-05-09") == Away { ..one_day, last: may_first + 8 }
  expect away_on_line("away 2027-05-01 to 2027-05-05 On wed THU Wed") == Away {
    ..one_day,
    last: may_first + 4,
    weekdays: [true, false, false, false, false, false, true],
  }
}

test "a weekday is read as the one that's printed for its days" {
  day = may_first + each(0..7)
  away = away_on_line("away 2027-05-01 to 2027-05-07 on {calendar.date_text(day)[..3]}")
  for other in 0..7 { expect away.weekdays[other] == (other == day % 7) }
}

test "an away line is read just if one of its dates is printed with one of its weekdays" {
  first = each(-719_528, -4, may_first, 2_932_882) + each(0..7)  // in 0000, 1969, 2027 and 9999
  names = ["Mon", "Tue", "Wed", "Thu", "Fri", "Sat", "Sun"]
  for length in 1..=9 {
    dates = List.filled_by(length, at => calendar.date_text(first + at))
    for chosen in 1..128 {
      var listed = ""
      for at, name in names {
        if ((chosen >> at) & 1) == 1 { listed.add(" {name}") }
      }

      text = "job a\naway {dates[0][4..]} to {dates[length - 1][4..]} on{listed}"
      if dates.any(date => listed.contains(date[..3])) {
        expect parse(text).aways.size == 1
      } else {
        expect parse(text) fails BadLine { line: 2, problem: :empty_away }
      }
    }
  }
}

test "an away line that's malformed or backward is refused" {
  range = "away 2027-05-01 to 2027-05-09"
  for line in [
    "away",
    "away 2027-05-01 on Mon",
    "away 2027-05-01 to",
    "{range} on",
    "{range} Mon",
  ] {
    expect problem_in(line) == :bad_away
  }

  expect problem_in("away on or after 2027-05-01") == :bad_away
  expect problem_in("away 2027-02-29") == :bad_date("2027-02-29")
  expect problem_in(each("away 2027-05-02 to 2027-05-01", "away 2027-05-02 to 2027-05-01 on Sat"))
    == :backward_away
  word = each("monday", "mon,", "mon-fri", "on", "#")
  expect problem_in("{range} on Tue {word}") == :bad_weekday(word)
}

test "away lines need a job, above or below them" {
  expect parse("away 2027-05-01\njob a").aways.size == 1
  expect parse("step a\naway 2027-05-01\naway 2027-05-02") fails BadLine {
    line: 2,
    problem: :no_job,
  }

  expect parse("away 2027-05-01") fails BadLine { line: 1, problem: :no_job }
  expect parse("step a\naway 2027-05-01\njobs b") fails BadLine {
    line: 3,
    problem: :unknown_keyword,
  }
}

const every_form = """
  step a
  # b
  step b c
  job d
  gap a -> b c: 9 to 10 days
  gap b c->a: at least -2 days
  gap a -> a: at most 1 day
  gap a -> b c: 9 days
  date a: 2028-02-29 to 2028-03-10
  date b c: on or after 2028-03-01
  date a: on or before 2028-12-31
  date a: 2028-03-01
  away 2028-03-09
  away 2028-03-01 to 2028-03-09
  away 2028-03-01 to 2028-03-30 on Mon Tue Wed Thu Fri Sat Sun
  away 2028-03-05 to 2028-03-05 on Sun
  """

fn reading_of(text: Str) -> model.Reading {
  plan = parse(text) catch bad { return :bad_line(bad.line) }
  :plan(plan)
}

test "no space or invisible character at the start of a line changes how a plan is read" {
  set_time_limit(120s)
  spaces = " \t\u{a0}\u{1680}\u{2003}\u{202f}\u{205f}\u{3000}".char_list()
  ignored = invisible_chars() + spaces
  text = every_form + each("\n\n", "\n\nstop")
  expected = reading_of(text)
  for at, char in ignored {
    space = spaces[at % spaces.size]
    for start in ["{char}", "{space}{char}{char}{space}{ignored[at / 2]}"] {
      expect (start, reading_of(start + text.replace("\n", "\n{start}"))) == (start, expected)
    }
  }
}

test "a character that's added, changed or lost anywhere is read as the model reads it" {
  set_time_limit(120s)
  put = each(
    "",
    " ",
    "\t",
    "\u{a0}",
    "\n",
    "\r",
    "\u{c}",
    "\u{85}",
    "\u{2028}",
    "\u{feff}",
    "\u{200b}",
    "\0",
    "#",
    ":",
    "-",
    ">",
    "+",
    "0",
    "9",
    "A",
    "s",
    "é",
  )
  expect reading_of(every_form) is :plan(_)
  for at in 0..every_form.size {
    for lost in [0, 1] {
      damaged = every_form[..at] + put + every_form[at + lost..]
      expect (damaged, reading_of(damaged)) == (damaged, model.read(damaged))
    }
  }
}
