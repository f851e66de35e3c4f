import ./helpers { model_is_away }
import ./plan { Days, Side, max_days }
import ./week { Weekdays, every_weekday }

fn gap(since: Size, step: Size, side: Side, days: Days) -> Constraint {
  Constraint { line: 1, step, side, days, since }
}

fn date(step: Size, side: Side, days: Days) -> Constraint {
  Constraint { line: 1, step, side, days, since: none }
}

fn solve_for(step_count: Size, take constraints: List<Constraint>) -> Answer {
  solve(Plan { steps: List.filled_by(step_count, step => "step {step}"), constraints, lines: [""] })
}

fn window(earliest: Int?, latest: Int?) -> List<Window> { [Window { earliest, latest }] }

test "a deadline for the last step narrows the steps before it" {
  answer = solve_for(3, [
    date(0, :at_least, 100),
    gap(0, 1, :at_least, 9),
    gap(0, 1, :at_most, 10),
    gap(1, 2, :at_least, 7),
    date(2, :at_most, 120),
  ])
  expect answer == :windows([window(100, 104), window(109, 113), window(116, 120)])
}

test "a side that nothing limits is open" {
  answer = solve_for(3, [date(0, :at_least, 100), gap(0, 1, :at_least, 9)])
  expect answer == :windows([window(100, none), window(109, none), window(none, none)])
  expect solve_for(0, []) == :windows([])
}

test "a contradiction is found though no date is fixed" {
  answer = solve_for(2, [gap(0, 1, :at_least, 9), gap(0, 1, :at_most, 7)])
  expect answer == :contradiction(Contradiction { trail: [1, 0], days_out: 2 })
}

test "the largest gaps add up past the end of the calendar" {
  answer = solve_for(2, [date(0, :at_least, max_days), gap(0, 1, :at_least, max_days)])
  expect answer == :windows([window(max_days, none), window(2 * max_days, none)])
}

// The model tries every schedule of three steps, within `reach` days of day 0. A side that's
// limited is at most three constraints from a date, so it's within 6 days, and one that gets to 7
// is open. The other two steps are then never forced more than 4 days further.
const reach = 11

type SmallStep = Size where it <= 2
type SmallDays = Int where -2 <= it <= 2
data SmallConstraint { step: SmallStep, side: Side, days: SmallDays, since: SmallStep? }

fn model_meets(days: [Int], constraint: Constraint) -> Bool {
  apart = days[constraint.step] - if constraint.since is some(since) { days[since] } else { 0 }
  if constraint.side is :at_least { apart >= constraint.days } else { apart <= constraint.days }
}

// The days on which each step falls in some schedule that meets all the constraints.
fn workable_days(constraints: [Constraint]) -> List<Set<Int>> {
  var found = List.filled(3, Set<Int>())
  for a in -reach..=reach {
    for b in -reach..=reach {
      for c in -reach..=reach {
        days = [a, b, c]
        if not constraints.all(constraint => model_meets(days, constraint)) { continue }
        for step, day in days { found[step].add(day) }
      }
    }
  }

  found
}

fn model_can_meet(constraints: [Constraint]) -> Bool {
  not workable_days(constraints)[0].is_empty()
}

type SmallPlan = List<SmallConstraint> where it.size <= 8

test "agrees with trying every schedule" (drawn: SmallPlan) {
  constraints =
    drawn.map(c => Constraint { line: 1, step: c.step, side: c.side, days: c.days, since: c.since })
  match solve_for(3, constraints) {
    :windows(windows) => {
      workable = workable_days(constraints)
      for step in 0..3 {
        expect windows[step].size == 1
        Window { earliest, latest } = windows[step][0]
        for day in -7..=7 {
          is_shown = (earliest else day) <= day <= (latest else day)
          expect is_shown == workable[step].has(day)
        }
      }
    }
    :contradiction(Contradiction { trail, days_out }) => {
      shown = trail.map(index => constraints[index])
      expect not model_can_meet(shown)
      expect not model_can_meet(loosen_first(shown, days_out - 1))
      expect model_can_meet(loosen_first(shown, days_out))
    }
    :clash(_) => panic("there are no away days to clash with")
  }
}

fn loosen_first(take constraints: List<Constraint>, days: Int) -> List<Constraint> {
  constraints[0].days += if constraints[0].side is :at_most { days } else { -days }
  constraints
}

// A plan of three steps, with a line for each range and then one for each away.
data AwayPlan {
  jobs: List<SmallStep>,
  ranges: List<(SmallStep, SmallStep?, SmallDays?, SmallDays?)>,
  aways: List<(SmallDays, SmallDays, Weekdays?)>,
} where jobs.size <= 3, ranges.size <= 4, aways.size <= 4

fn AwayPlan.plan(self) -> Plan {
  var constraints = List<Constraint>(), aways = List<Away>(), lines = List<Text>()
  for (step, since, fewest, most) in @ranges {
    lines.push("a range")
    line = lines.size
    if fewest is some(days) {
      constraints.push(Constraint { line, step, side: :at_least, days, since })
    }

    if most is some(days) {
      constraints.push(Constraint { line, step, side: :at_most, days, since })
    }
  }

  for (a, b, weekdays) in @aways {
    lines.push("an away")
    aways.push(Away {
      line: lines.size,
      first: min(a, b),
      last: max(a, b),
      weekdays: weekdays else every_weekday,
    })
  }

  Plan { steps: ["a", "b", "c"], jobs: @jobs.map(job => Size(job)), constraints, aways, lines }
}

// No date or away day is over 2 days from day 0, so if any schedule fits, one within 7 days does.
fn model_fits(plan: Plan, lines: [Size]) -> Bool {
  constraints = plan.constraints.filter(constraint => lines.has(constraint.line))
  aways = plan.aways.filter(away => lines.has(away.line))
  for a in -7..=7 {
    for b in -7..=7 {
      for c in -7..=7 {
        days = [a, b, c]
        if not constraints.all(constraint => model_meets(days, constraint)) { continue }
        if not plan.jobs.any(job => model_is_away(aways, days[job])) { return true }
      }
    }
  }

  false
}

test "the lines that clash can't all be met, and none can be spared" (drawn: AwayPlan) {
  set_time_limit(120s)

  // Pinning a job near the away days makes a clash likely.
  var pinned = drawn
  if pinned.ranges.size < 4 and pinned.jobs.first() is some(job) {
    pinned.ranges.push((job, none, -1, 1))
  }

  plan = pinned.plan()
  all: List<Size> = List.filled_by(plan.lines.size, index => index + 1)
  has_loop = not model_fits(Plan { ..plan, aways: [] }, all)
  match solve(plan) {
    :windows(_) => expect model_fits(plan, all)
    :contradiction(_) => expect has_loop
    :clash(lines) => {
      expect not has_loop and not model_fits(plan, lines) and lines.is_sorted()
      for spared in lines {
        expect model_fits(plan, lines.filter(line => line != spared))
      }
    }
  }
}

test "a clash may need many lines, among many that it doesn't" {
  aways = List.filled_by(100, day => Away {
    line: day + 2,
    first: day,
    last: day,
    weekdays: every_weekday,
  })

  constraints: List<Constraint> = [date(0, :at_least, 37), date(0, :at_most, 70)]
  plan = Plan { steps: ["a"], jobs: [0], constraints, aways, lines: List.filled(120, "") }
  expect solve(plan) == :clash([Size(1)][..] + List.filled_by(34, at => Size(at + 39)))
}
