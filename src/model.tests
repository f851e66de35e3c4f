// A slow reader of plans, written from README.md, for the tests to compare the parser with. It
// never cuts a name out of a line: it tries each of the steps there instead.
import time
import unicode
import ./plan { Away, Constraint, Days, Plan, Side }

pub type Reading = plan(Plan) | bad_line(Int)

pub fn read(text: Str) -> Reading {
  var steps = List<Text>(), jobs = List<Size>(), constraints = List<Constraint>()
  var aways = List<Away>()
  for index, line in plain_lines(text) {
    lowered = line.lower_ascii()
    if line == "" or line.starts_with("#") { continue }
    is_job = lowered.starts_with("job ")
    if is_job or lowered.starts_with("step ") {
      name = if is_job { line[4..] } else { line[5..] }
      is_taken = steps.any(step => as_seen(step) == as_seen(name))
      if is_taken or as_seen(name) == "" or name.has(':') or name.contains("->") {
        return :bad_line(index + 1)
      }

      if is_job { jobs.push(steps.size) }
      steps.push(name)
    } else if lowered.strip_prefix("away ") is some(days) {
      aways.push(away_on(days, index + 1) else return :bad_line(index + 1))
    } else {
      constraints.append(constraints_on(lowered, index + 1, steps) else return :bad_line(index + 1))
    }
  }

  if aways.size > 0 and jobs.size == 0 { return :bad_line(aways[0].line) }
  :plan(Plan { steps, jobs, constraints, aways, lines: plain_lines(text) })
}

// The lines, from their first visible characters, with one space between their words.
fn plain_lines(text: Str) -> List<Text> {
  var lines: List<Text> = [""]
  for char in text.replace("\r\n", "\n").chars {
    if Int(char) is 0x0a..=0x0d | 0x85 | 0x2028 | 0x2029 {
      lines.push("")
    } else if not (unicode.is_default_ignorable(char) and lines[lines.size - 1].trim() == "") {
      lines[lines.size - 1].push_char(if char.is_space() { ' ' } else { char })
    }
  }

  lines.map(line => line.words().list().join(" "))
}

fn as_seen(text: Str) -> Text {
  var seen = ""
  for char in text.chars {
    if not unicode.is_default_ignorable(char) { seen.push_char(char) }
  }

  unicode.name_key(seen.words().list().join(" "))
}

fn constraints_on(text: Str, line: Size, steps: [Text]) -> List<Constraint>? {
  [subject, range] = text.split(':').list() else return none
  is_gap = subject.starts_with("gap ") and subject.contains("->")
  if not is_gap and not subject.starts_with("date ") { return none }
  heading = as_seen(subject).replace(" ->", "->").replace("-> ", "->")
  keys = steps.map(name => as_seen(name))
  for step, key in keys {
    if heading == "date {key}" {
      sides = try sides_in(range.trim(), "on or after ", "on or before ", word => day_in(word))
      return sides.map(((side, days)) => Constraint { line, step, side, days, since: none })
    }

    since = keys.find_where(other => heading == "gap {other}->{key}") else continue
    numbers = try (range.trim().strip_suffix(" days") else range.trim().strip_suffix(" day"))
    sides = try sides_in(numbers, "at least ", "at most ", word => Days.of(try word.to_int()))
    return sides.map(((side, days)) => Constraint { line, step, side, days, since })
  }

  none
}

fn sides_in(range: Str, from: Str, until: Str, value: fn(Str) -> Days?) -> List<(Side, Days)>? {
  if range.strip_prefix(from) is some(word) { return [(:at_least, try value(word))] }
  if range.strip_prefix(until) is some(word) { return [(:at_most, try value(word))] }
  (first, last) = range.cut_text(" to ")
  [(:at_least, try value(first)), (:at_most, try value(last else first))]
}

fn away_on(text: Str, line: Size) -> Away? {
  (range, listed) = text.cut_text(" on ")
  (from, until) = range.cut_text(" to ")
  first = try day_in(from)
  last = try day_in(until else from)
  if last < first or (listed is not none and until is none) { return none }

  names = ["mon", "tue", "wed", "thu", "fri", "sat", "sun"]
  monday = 20_941  // 2027-05-03
  var weekdays = [listed is none; 7]
  for word in (listed else "").words() { weekdays[(monday + try names.find(word)) % 7] = true }

  // One of the weekdays has to come round by the end of the range.
  waits = List.filled_by(7, days => days).filter(days => weekdays[(first + days).floor_mod(7)])
  if first + waits[0] > last { return none }
  Away { line, first, last, weekdays }
}

fn day_in(word: Str) -> Days? {
  [year, month, day] = word.split('-').list() else return none
  if (year.size, month.size, day.size) != (4, 2, 2) { return none }
  date = try time.Date.of(
    try year.parse_digits(10),
    try month.parse_digits(10),
    try day.parse_digits(10),
  )
  date.day_number()
}
