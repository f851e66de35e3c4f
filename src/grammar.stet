// What a plan's lines mean, written apart from the parser so that it can be proved against this.
// The unicode library says where the spaces are, which characters are invisible, and which
// spellings differ only in case or in how an accent was typed.
part of parser

// The plan's lines, each from its first visible character, with one space between its words and
// none after them.
pub spec fn lines_in(text: [u8]) -> List<List<u8>> {
  lines.lines_of(text).map(line => tidy(from_first_visible(line)))
}

// Putting spaces and invisible characters before any of a plan's lines doesn't change its lines,
// which are all that `parse` goes by.
pub proof fn line_starts_are_ignored(text: Str, starts: [Text], padded: Str) {
  require lines.lines_of(text).size == starts.size, lines.lines_of(padded).size == starts.size
  require every start in starts { not has_visible_char(start) }
  require every at, start in starts {
    lines.lines_of(padded)[at] == start.bytes + lines.lines_of(text)[at]
  }

  claim lines_in(padded) == lines_in(text)

  prove every at in 0..starts.size {
    from_first_visible(lines.lines_of(padded)[at]) == from_first_visible(lines.lines_of(text)[at])
  } by {
    start_is_skipped(starts[at], lines.lines_of(text)[at])
  }
}

spec fn from_first_visible(line: [u8]) -> [u8] {
  decreases line.size

  if line.size == 0 or not utf8_whole(line, 0) or is_visible(utf8_point(line, 0)) { return line }
  from_first_visible(line[utf8_width(line[0])..])
}

spec fn tidy(line: [u8]) -> [u8] {
  opaque
  if line.size <= 1 << 48 and line.utf8() is some(text) and unicode.words(text) returns _ {
    unicode.words(text).map(word => word.bytes).join(" ")
  } else {
    line
  }
}

// A name is known by what can be seen of it.
spec fn key_of(name: [u8]) -> [u8] {
  opaque
  folded(tidy(without_invisible(name)))
}

spec fn without_invisible(name: [u8]) -> [u8] {
  if name.size <= 1 << 48 and name.utf8() is some(text) {
    Text.from_chars(text.char_list().filter(char => not unicode.is_default_ignorable(char)))
  } else {
    name
  }
}

spec fn folded(name: [u8]) -> [u8] {
  if name.size <= 1 << 48 and name.utf8() is some(text) and unicode.name_key(text) returns _ {
    unicode.name_key(text)
  } else {
    name
  }
}

// True if the plan has the step that the line lists, or a constraint or away days from the line.
pub spec fn has_line(plan: Plan, number: Int, line: [u8]) -> Bool {
  (listed_name(line) is some(name) and any step in plan.steps { step == name })
    or any constraint in plan.constraints { constraint.line == number }
    or any away in plan.aways { away.line == number }
}

pub spec fn is_blank_or_comment(line: [u8]) -> Bool { line.size == 0 or line[0] == '#' }

// The rest of a line that begins with this keyword, in any case, and a space.
spec fn after_keyword(line: [u8], keyword: [u8]) -> [u8]? {
  if line.size > keyword.size
      and line[..keyword.size].lower_ascii() == keyword
      and line[keyword.size] == ' ' {
    line[keyword.size + 1..]
  } else {
    none
  }
}

spec fn listed_name(line: [u8]) -> [u8]? {
  after_keyword(line, "step") else after_keyword(line, "job")
}

// The names on the `step` and `job` lines, in order.
pub spec fn steps_in(plan_lines: [List<u8>]) -> List<List<u8>> {
  plan_lines.filter_map(line => listed_name(line))
}

// The jobs that the first `count` lines list, each by its place among the steps.
pub spec fn jobs_in(plan_lines: [List<u8>], count: Int) -> List<Int> {
  opaque
  range_list(0, count).flat_map(at => jobs_at(plan_lines, at))
}

spec fn jobs_at(plan_lines: [List<u8>], at: Int) -> List<Int> {
  line = plan_lines.get(at) else return []
  jobs_on(steps_in(plan_lines[..at]).size, line)
}

spec fn jobs_on(steps_above: Int, line: [u8]) -> List<Int> {
  if after_keyword(line, "job") is none { [] } else { [steps_above] }
}

spec fn is_name(name: [u8]) -> Bool {
  not name.has(':') and not name.contains("->") and has_visible_char(name)
}

spec fn has_visible_char(name: [u8]) -> Bool {
  any code in utf8_chars(name) { is_visible(code) }
}

spec fn is_visible(code: Int) -> Bool {
  not is_blank_char(code) and not unicode.is_default_ignorable_spec(code)
}

spec fn step_called(steps: [List<u8>], name: [u8]) -> Size? {
  Size.of(try steps.find_where(step => key_of(step) == key_of(name)))
}

// The away days that the first `count` lines give, in order.
pub spec fn aways_in(plan_lines: [List<u8>], count: Int) -> List<Away> {
  opaque
  range_list(0, count).flat_map(at => aways_at(plan_lines, at))
}

spec fn aways_at(plan_lines: [List<u8>], at: Int) -> List<Away> {
  line = plan_lines.get(at) else return []
  number = Size.of(at + 1) else return []
  aways_on(number, line)
}

spec fn aways_on(number: Size, line: [u8]) -> List<Away> {
  if after_keyword(line, "away") is some(rest) and away_in(number, rest) is some(away) {
    [away]
  } else {
    []
  }
}

// The first away line of a plan that has no job for it to apply to.
pub spec fn idle_away(plan_lines: [List<u8>]) -> Away? {
  if jobs_in(plan_lines, plan_lines.size).size > 0 { return none }
  aways_in(plan_lines, plan_lines.size).first()
}

pub spec fn is_understood(plan_lines: [List<u8>], at: Int) -> Bool {
  meaning_at(plan_lines, at) is not none
}

// The constraints that the first `count` lines make, in order.
pub spec fn constraints_in(plan_lines: [List<u8>], count: Int) -> List<Constraint> {
  opaque
  range_list(0, count).flat_map(at => meaning_at(plan_lines, at) else [])
}

spec fn meaning_at(plan_lines: [List<u8>], at: Int) -> List<Constraint>? {
  line = try plan_lines.get(at)
  meaning(steps_in(plan_lines[..at]), try Size.of(at + 1), line)
}

// The constraints that a line makes, given the steps above it, or none if it can't be understood.
spec fn meaning(steps: [List<u8>], number: Size, line: [u8]) -> List<Constraint>? {
  opaque
  if is_blank_or_comment(line) { return some([]) }
  if listed_name(line) is some(name) {
    return if is_name(name) and steps.all(step => key_of(step) != key_of(name)) {
      some([])
    } else {
      none
    }
  }

  if after_keyword(line, "away") is some(rest) {
    return if away_in(number, rest) is none { none } else { some([]) }
  }

  if after_keyword(line, "date") is some(rest) {
    colon = try rest.find(':')
    return bounds(
      number,
      none,
      try step_called(steps, rest[..colon]),
      try dates_in(rest[colon + 1..]),
    )
  }

  rest = try after_keyword(line, "gap")
  colon = try rest.find(':')
  names = rest[..colon]
  arrow = try names.find_bytes("->")
  since = try step_called(steps, names[..arrow])
  bounds(number, since, try step_called(steps, names[arrow + 2..]), try gap_in(rest[colon + 1..]))
}

spec fn bounds(line: Size, since: Size?, step: Size, range: Range) -> List<Constraint> {
  (if range.low is some(days) {
    [Constraint { line, step, side: :at_least, days, since }]
  } else {
    []
  })
    + if range.high is some(days) {
      [Constraint { line, step, side: :at_most, days, since }]
    } else {
      []
    }
}

spec fn gap_in(text: [u8]) -> Range? {
  words = text.lower_ascii().word_list()
  unit = try words.last()
  if unit != "day" and unit != "days" { return none }
  if words.size == 2 {
    return Range { low: try days_in(words[0]), high: try days_in(words[0]) }
  }

  if words.size != 4 { return none }
  if words[0] == "at" and words[1] == "least" {
    return Range { low: try days_in(words[2]), high: none }
  }

  if words[0] == "at" and words[1] == "most" {
    return Range { low: none, high: try days_in(words[2]) }
  }

  if words[1] != "to" { return none }
  Range { low: try days_in(words[0]), high: try days_in(words[2]) }
}

spec fn dates_in(text: [u8]) -> Range? {
  words = text.lower_ascii().word_list()
  if words.size == 1 {
    return Range { low: try date_in(words[0]), high: try date_in(words[0]) }
  }

  if words.size == 3 and words[1] == "to" {
    return Range { low: try date_in(words[0]), high: try date_in(words[2]) }
  }

  if words.size != 4 or words[0] != "on" or words[1] != "or" { return none }
  if words[2] == "after" { return Range { low: try date_in(words[3]), high: none } }
  if words[2] == "before" { return Range { low: none, high: try date_in(words[3]) } }
  none
}

spec fn away_in(line: Size, text: [u8]) -> Away? {
  opaque
  away = try away_as_written(line, text)
  if away.has_any_day() { away } else { none }
}

spec fn away_as_written(line: Size, text: [u8]) -> Away? {
  words = text.lower_ascii().word_list()
  first = try date_in(try words.first())
  if words.size == 1 {
    return Away { line, first, last: first, weekdays: [true; 7] }
  }

  if words.size < 3 or words[1] != "to" { return none }
  last = try date_in(words[2])
  if first > last { return none }
  if words.size == 3 { return Away { line, first, last, weekdays: [true; 7] } }
  if words.size < 5 or words[3] != "on" { return none }
  Away { line, first, last, weekdays: try weekdays_in(words[4..]) }
}

spec fn weekdays_in(words: [List<u8>]) -> Weekdays? {
  if not (every word in words {
    any day in 0..7 { word == weekday_word(day) }
  }) {
    return none
  }

  [
    words.has(weekday_word(0)),
    words.has(weekday_word(1)),
    words.has(weekday_word(2)),
    words.has(weekday_word(3)),
    words.has(weekday_word(4)),
    words.has(weekday_word(5)),
    words.has(weekday_word(6)),
  ]
}

spec fn weekday_word(day: Int) -> [u8] { calendar.weekday_name(day).lower_ascii() }

spec fn days_in(word: [u8]) -> Days? {
  number = try parsed_int(word)
  if -3_652_424 <= number <= 3_652_424 { number } else { none }
}

// `parse_day` has claims of its own, which say just what it gives for every word.
spec fn date_in(word: [u8]) -> Days? {
  if word.size == 10 { calendar.parse_day(word) } else { none }
}
