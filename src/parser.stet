// Reads a plan, each of whose lines is blank, a # comment, or one of these:
//
//   step NAME
//   job NAME
//   gap NAME -> NAME: 9 days | 9 to 10 days | at least 9 days | at most 10 days
//   date NAME: DATE | DATE to DATE | on or after DATE | on or before DATE
//   away DATE | DATE to DATE | DATE to DATE on WEEKDAY...
part grammar, proofs/parser

import unicode
import ./calendar
import ./lines
import ./plan { Away, Constraint, Days, Plan, max_days }
import ./week { Weekdays, every_weekday, falls_on, no_weekday }

pub data BadLine { line: Size, problem: Problem }

pub type Problem =
  | unknown_keyword
  | bad_name
  | bad_gap
  | bad_date_line
  | bad_away
  | backward_away
  | empty_away
  | no_job
  | repeated_step(Text)
  | unknown_step(Text)
  | bad_days(Text)
  | bad_date(Text)
  | bad_weekday(Text)

pub fn Problem.message(self) -> Text {
  match self {
    :unknown_keyword => "a line has to begin with step, job, gap, date, away or #"
    :bad_name => `a step needs a name, with no ":" or "->" in it`
    :bad_gap => `expected "gap STEP -> STEP:" and then "9 days", "9 to 10 days", "at least 9 days" or "at most 10 days"`
    :bad_date_line => `expected "date STEP:" and then "DATE", "DATE to DATE", "on or after DATE" or "on or before DATE", with dates like 2027-05-01`
    :bad_away => `expected "away" and then "DATE", "DATE to DATE" or "DATE to DATE on Mon Tue", with dates like 2027-05-01`
    :backward_away => "these away days end before they begin"
    :empty_away => "this away line covers no day, since its range has none of its weekdays"
    :no_job => `away days only apply to jobs, and there are none: write "job" in place of "step" for each step that needs you there`
    :repeated_step(name) => "there is already a step called \"{name}\""
    :unknown_step(name) => "no step called \"{name}\" is listed above this line"
    :bad_days(word) => "\"{word}\" isn't a whole number of days from -{max_days} to {max_days}"
    :bad_date(word) => "\"{word}\" isn't a real date, written like 2027-05-01"
    :bad_weekday(word) => "\"{word}\" isn't Mon, Tue, Wed, Thu, Fri, Sat or Sun"
  }
}

// The part of the plan that has been read so far.
type Draft {
  steps: List<Text> = [],
  step_by_key: Map<Text, Size> = Map(),
  jobs: List<Size> = [],
  constraints: List<Constraint> = [],
  aways: List<Away> = [],
}
  claim @step_by_key.size == @steps.size
  claim every key, step in @step_by_key { step < @steps.size and key == key_of(@steps[step]) }
  claim every step, name in @steps {
    any key, found in @step_by_key { key == key_of(name) and found == step }
  }
  claim every job in @jobs { job < @steps.size }
  claim every constraint in @constraints { constraint.is_among(@steps.size) }
  claim every away in @aways { away.has_any_day() }

spec fn Draft.names(self) -> List<List<u8>> { @steps.map(step => step.bytes) }

// The days that a gap may last, or the dates that a step may have. A side that's none is open.
type Range { low: Days?, high: Days? }

pub fn parse(text: Str) -> Plan {
  spec plan_lines = lines_in(text)

  // A plan is read only if every line is understood, and then it has just what they say.
  claim if succeeds {
    (every at in 0..plan_lines.size { is_understood(plan_lines, at) })
      and result.steps.map(step => step.bytes) == steps_in(plan_lines)
      and result.jobs == jobs_in(plan_lines, plan_lines.size)
      and result.constraints == constraints_in(plan_lines, plan_lines.size)
      and result.aways == aways_in(plan_lines, plan_lines.size)
      and result.lines.map(line => line.bytes) == plan_lines
      and idle_away(plan_lines) is none
  }

  // It's refused only for the first line that isn't understood, or if they all are, for the first
  // away line of a plan with no job.
  claim if fails BadLine { line, .. } {
    if every at in 0..plan_lines.size { is_understood(plan_lines, at) } {
      idle_away(plan_lines) is some(away) and line == away.line
    } else {
      1 <= line <= plan_lines.size
        and not is_understood(plan_lines, line - 1)
        and every at in 0..line - 1 { is_understood(plan_lines, at) }
    }
  }

  // No line is skipped, whatever the grammar says.
  claim if succeeds {
    every at, line in plan_lines { is_blank_or_comment(line) or has_line(result, at + 1, line) }
  }

  // Every away line covers at least one day.
  claim if succeeds {
    every away in result.aways { away.has_any_day() }
  }

  claim never panics
  claim terminates

  var draft = Draft {}, tidied_lines = List<Text>()
  for index, written in lines.split(text) {
    invariant every at in 0..index { is_understood(plan_lines, at) }
    invariant draft.names() == steps_in(plan_lines[..index])
    invariant draft.jobs == jobs_in(plan_lines, index)
    invariant draft.constraints == constraints_in(plan_lines, index)
    invariant draft.aways == aways_in(plan_lines, index)
    invariant tidied_lines.map(line => line.bytes) == plan_lines[..index]

    line = index + 1
    tidied = unicode.words(skip_space_and_invisible(written)).join(" ")
    prove plan_lines[index] == tidied
    proof one_more_line(plan_lines, index)
    draft.add_line(line, tidied) catch problem { fail BadLine { line, problem } }
    tidied_lines.push(tidied)
  }

  if draft.jobs.is_empty() and draft.aways.first() is some(away) {
    fail BadLine { line: away.line, problem: :no_job }
  }

  Draft { steps, jobs, constraints, aways, .. } = take draft
  plan = Plan { steps, jobs, constraints, aways, lines: tidied_lines }
  proof no_line_is_skipped(plan_lines, plan)
  plan
}

// `text` has one space between its words, and none around them.
fn Draft.add_line(edit self, line: Size, text: Str) {
  claim succeeds == (meaning((old self).names(), line, text) is not none)
  claim if succeeds {
    @names() == (old self).names() + steps_on(text)
      and meaning((old self).names(), line, text) is some(added)
      and @constraints == old @constraints + added
  }

  claim if succeeds { @jobs == old @jobs + jobs_on((old @steps).size, text) }
  claim if succeeds { @aways == old @aways + aways_on(line, text) }

  if text.is_empty() or text.starts_with("#") { return }

  (keyword, after) = text.cut(' ')
  rest = after else ""
  match keyword.lower_ascii() {
    "step" => @add_step(rest)
    "job" => {
      @add_step(rest)
      @jobs.push(@steps.size - 1)
    }
    "gap" => {
      (names, some(days)) = rest.cut(':') else fail Problem.bad_gap
      (since, some(step)) = names.cut_text("->") else fail Problem.bad_gap
      @add_range(line, since: @find_step(since), step: @find_step(step), range: parse_gap(days))
    }
    "date" => {
      (step, some(dates)) = rest.cut(':') else fail Problem.bad_date_line
      @add_range(line, since: none, step: @find_step(step), range: parse_dates(dates))
    }
    "away" => @aways.push(parse_away(line, rest))
    else => fail Problem.unknown_keyword
  }
}

fn Draft.add_step(edit self, name: Str) {
  claim succeeds == (is_name(name) and (old self).names().all(step => key_of(step) != key_of(name)))
  claim if succeeds {
    @names() == (old self).names() + [name.bytes] and @constraints == old @constraints
  }

  if is_all_space_or_invisible(name) or name.has(':') or name.contains("->") {
    fail Problem.bad_name
  }

  key = step_key(name)
  if @step_by_key.has(key) { fail Problem.repeated_step(name) }
  @step_by_key[key] = @steps.size
  @steps.push(name)
}

fn Draft.find_step(self, name: Str) -> Size {
  claim if succeeds {
    step_called(@names(), name) == some(result) and result < @steps.size
  } else {
    step_called(@names(), name) is none
  }

  @step_by_key.get(step_key(name)) else fail Problem.unknown_step(name.trim())
}

fn is_all_space_or_invisible(name: Str) -> Bool {
  claim result == not has_visible_char(name)

  name.char_list().all(is_space_or_invisible)
}

// Any line may begin with a byte-order mark, since files can be joined.
fn skip_space_and_invisible(line: Str) -> Str {
  claim result == from_first_visible(line)

  unicode.split_prefix_where(line, is_space_or_invisible).1
}

fn is_space_or_invisible(char: Char) -> Bool {
  claim result == not is_visible(Int(char))

  char.is_space() or unicode.is_default_ignorable(char)
}

// Two names are the same step if they have the same key. It leaves out invisible characters, which
// come along with pasted text.
fn step_key(name: Str) -> Text {
  claim result == key_of(name)

  kept = Text.from_chars(name.char_list().filter(char => not unicode.is_default_ignorable(char)))
  unicode.name_key(unicode.words(kept).join(" "))
}

fn Draft.add_range(edit self, line: Size, since: Size?, step: Size, range: Range) {
  proved require step < @steps.size and if since is some(other) { other < @steps.size }
  claim @constraints == old @constraints + bounds(line, since, step, range) and @steps == old @steps

  if range.low is some(days) {
    @constraints.push(Constraint { line, step, side: :at_least, days, since })
  }

  if range.high is some(days) {
    @constraints.push(Constraint { line, step, side: :at_most, days, since })
  }
}

fn parse_gap(text: Str) -> Range {
  claim if succeeds { gap_in(text) == some(result) } else { gap_in(text) is none }

  lowered = text.lower_ascii()
  match lowered.words().list() {
    ["at", "least", low, "day" | "days"] => Range { low: parse_days(low), high: none }
    ["at", "most", high, "day" | "days"] => Range { low: none, high: parse_days(high) }
    [low, "to", high, "day" | "days"] => Range { low: parse_days(low), high: parse_days(high) }
    [days, "day" | "days"] => exactly(parse_days(days))
    else => fail Problem.bad_gap
  }
}

fn parse_dates(text: Str) -> Range {
  claim if succeeds { dates_in(text) == some(result) } else { dates_in(text) is none }

  lowered = text.lower_ascii()
  match lowered.words().list() {
    ["on", "or", "after", first] => Range { low: parse_date(first), high: none }
    ["on", "or", "before", last] => Range { low: none, high: parse_date(last) }
    [first, "to", last] => Range { low: parse_date(first), high: parse_date(last) }
    [date] => exactly(parse_date(date))
    else => fail Problem.bad_date_line
  }
}

fn parse_away(line: Size, text: Str) -> Away {
  claim if succeeds { away_in(line, text) == some(result) } else { away_in(line, text) is none }
  claim if succeeds { result.has_any_day() }

  lowered = text.lower_ascii()
  words = lowered.words().list()
  (first, last, weekdays) = match words {
    [date] => (parse_date(date), parse_date(date), every_weekday)
    [from, "to", until] => (parse_date(from), parse_date(until), every_weekday)
    [from, "to", until, "on", _, ..] =>
      (parse_date(from), parse_date(until), parse_weekdays(words[4..]))
    else => fail Problem.bad_away
  }

  if last < first { fail Problem.backward_away }
  away = Away { line, first, last, weekdays }
  if not covers_a_day(away) { fail Problem.empty_away }
  away
}

// An away line has at least one weekday, so this looks at no more than a week.
fn covers_a_day(away: Away) -> Bool {
  claim result == away.has_any_day()

  for day in away.first..away.last + 1 {
    if falls_on(day, away.weekdays) { return true }
  }

  false
}

fn parse_weekdays(words: [Str]) -> Weekdays {
  claim if succeeds {
    weekdays_in(words.map(word => word.bytes)) == some(result)
  } else {
    weekdays_in(words.map(word => word.bytes)) is none
  }

  var weekdays = no_weekday
  for word in words {
    weekday = calendar.parse_weekday(word) else fail Problem.bad_weekday(word)
    weekdays[Int(weekday)] = true
  }

  weekdays
}

fn exactly(days: Days) -> Range { Range { low: days, high: days } }

fn parse_days(word: Str) -> Days {
  claim if succeeds { days_in(word) == some(result) } else { days_in(word) is none }

  number = word.to_int() else fail Problem.bad_days(word)
  Days.of(number) else fail Problem.bad_days(word)
}

fn parse_date(word: Str) -> Days {
  claim if succeeds { date_in(word) == some(result) } else { date_in(word) is none }

  calendar.parse_day(word) else fail Problem.bad_date(word)
}
