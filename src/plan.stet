// A beekeeper's plan, and what it means for a schedule to meet it.
import ./week { Weekdays }

// No two dates from 0000-01-01 to 9999-12-31 are further apart than this.
pub const max_days = 3_652_424

// This is as many as a Map can hold, and the parser keeps the steps' names in one.
pub const max_steps = 4_294_967_295

pub type Days = Int where -max_days <= it <= max_days
pub type Side = at_least | at_most

// `step` is at least or at most `days` days after the step `since`. If there's no such step, it
// counts from 1970-01-01, and so gives a date. A line of the file makes one or two of these.
pub data Constraint { line: Size, step: Size, side: Side, days: Days, since: Size? }

// The beekeeper is away on these weekdays, from `first` to `last`.
pub data Away { line: Size, first: Days, last: Days, weekdays: Weekdays }

pub data Plan {
  steps: List<Text>,
  jobs: List<Size> = [],  // the steps that need the beekeeper there
  constraints: List<Constraint>,
  aways: List<Away> = [],

  // Every line of the file, from its first visible character, with one space between its words.
  lines: List<Text> = [],
}
  where steps.size <= max_steps,
    every job in jobs { job < steps.size },
    every constraint in constraints { constraint.is_among(steps.size) },
    every constraint in constraints { 1 <= constraint.line <= lines.size },
    every away in aways { 1 <= away.line <= lines.size }

pub fn Constraint.is_among(self, step_count: Size) -> Bool {
  @step < step_count and (@since is not some(since) or since < step_count)
}

// A date for each step, as a count of days from 1970-01-01.
pub spec data Schedule { days: List<Int> }

// The number of days by which the schedule misses a constraint, which is 0 if it meets it.
pub spec fn Schedule.miss(self, constraint: Constraint) -> Int {
  claim result >= 0

  start = if constraint.since is some(since) { @days.get(since) else 0 } else { 0 }
  apart = (@days.get(constraint.step) else 0) - start
  match constraint.side {
    :at_least => max(constraint.days - apart, 0)
    :at_most => max(apart - constraint.days, 0)
  }
}

pub spec fn Away.has(self, day: Int) -> Bool {
  @first <= day <= @last and @weekdays[day.floor_mod(7)]
}

pub spec fn Away.has_any_day(self) -> Bool {
  opaque
  any day in @first..@last + 1 { @has(day) }
}

pub spec fn is_away(aways: [Away], day: Int) -> Bool {
  any away in aways { away.has(day) }
}

pub spec fn Schedule.meets_constraints(self, plan: Plan) -> Bool {
  @days.size == plan.steps.size and every constraint in plan.constraints { @miss(constraint) == 0 }
}

pub spec fn Schedule.avoids(self, away: Away, jobs: [Size]) -> Bool {
  every job in jobs { job < @days.size and not away.has(@days[job]) }
}

pub spec fn Schedule.works_for(self, plan: Plan) -> Bool {
  @meets_constraints(plan) and every away in plan.aways { @avoids(away, plan.jobs) }
}

// True if the schedule would work for the plan, were these its only gap, date and away lines.
pub spec fn Schedule.meets_lines(self, plan: Plan, lines: [Size]) -> Bool {
  @days.size == plan.steps.size
    and (every constraint in plan.constraints {
      if lines.has(constraint.line) { @miss(constraint) == 0 }
    })
    and every away in plan.aways {
      if lines.has(away.line) { @avoids(away, plan.jobs) }
    }
}

// True if this is a gap, date or away line.
pub spec fn Plan.has_rule_on(self, line: Size) -> Bool {
  (any constraint in @constraints { constraint.line == line })
    or any away in @aways { away.line == line }
}

// The days by which the schedule misses the constraints at these indexes, all added up.
pub spec fn Schedule.total_miss(self, plan: Plan, trail: [Size]) -> Int {
  trail.sum(index => if index < plan.constraints.size { @miss(plan.constraints[index]) } else { 0 })
}

// A constraint leads from the step that it stops from being too late to the one that it stops from
// being too early. None stands for the calendar.
pub spec fn Constraint.leads_from(self) -> Size? {
  if @side is :at_least { @since } else { some(@step) }
}

pub spec fn Constraint.leads_to(self) -> Size? {
  if @side is :at_least { some(@step) } else { @since }
}

// True if each of the constraints at these indexes leads to the next, and the last to the first,
// with no step visited twice.
pub spec fn Plan.has_loop(self, trail: [Size]) -> Bool {
  trail.size > 0
    and (every index in trail { index < @constraints.size })
    and @constraints[trail[trail.size - 1]].leads_to() == @constraints[trail[0]].leads_from()
    and (every at in 1..trail.size {
      @constraints[trail[at - 1]].leads_to() == @constraints[trail[at]].leads_from()
    })
    and every a in 0..trail.size {
      every b in 0..a {
        @constraints[trail[a]].leads_from() != @constraints[trail[b]].leads_from()
      }
    }
}
