// A beekeeper's plan, and what it means for a schedule to meet it.

// No two dates from 0000-01-01 to 9999-12-31 are further apart than this.
pub const max_days = 3_652_424

pub type Days = Int where -max_days <= it <= max_days
pub type Side = at_least | at_most

// `step` is at least or at most `days` days after the step `since`. If there's no such step, it
// counts from 1970-01-01, and so gives a date. A line of the file makes one or two of these.
pub data Constraint { line: Size, step: Size, side: Side, days: Days, since: Size? }

pub data Plan { steps: List<Text>, constraints: List<Constraint> }
  where every constraint in constraints { constraint.is_among(steps.size) }

pub fn Constraint.is_among(self, step_count: Size) -> Bool {
  @step < step_count and (@since is not some(since) or since < step_count)
}

// A date for each step, as a count of days from 1970-01-01.
pub spec data Schedule { days: List<Int> }

pub spec fn Schedule.meets(self, constraint: Constraint) -> Bool {
  if constraint.step >= @days.size { return false }
  if constraint.since is some(since) and since >= @days.size { return false }
  start = if constraint.since is some(since) { @days[since] } else { 0 }
  match constraint.side {
    :at_least => @days[constraint.step] - start >= constraint.days
    :at_most => @days[constraint.step] - start <= constraint.days
  }
}

pub spec fn Schedule.works_for(self, plan: Plan) -> Bool {
  @days.size == plan.steps.size and every constraint in plan.constraints { @meets(constraint) }
}
