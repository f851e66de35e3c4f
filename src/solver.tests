import ./plan { Days, Side, max_days }

fn gap(since: Size, step: Size, side: Side, days: Days) -> Constraint {
  Constraint { line: 1, step, side, days, since }
}

fn date(step: Size, side: Side, days: Days) -> Constraint {
  Constraint { line: 1, step, side, days, since: none }
}

fn solve_for(step_count: Size, take constraints: List<Constraint>) -> Answer {
  solve(Plan { steps: List.filled_by(step_count, step => "step {step}"), constraints })
}

fn window(earliest: Int?, latest: Int?) -> List<Window> { [Window { earliest, latest }] }

test "a deadline for the last step narrows the steps before it" {
  answer = solve_for(3, [
    date(0, :at_least, 100),
    gap(0, 1, :at_least, 9),
    gap(0, 1, :at_most, 10),
    gap(1, 2, :at_least, 7),
    date(2, :at_most, 120),
  ])
  expect answer == :windows([window(100, 104), window(109, 113), window(116, 120)])
}

test "a side that nothing limits is open" {
  answer = solve_for(3, [date(0, :at_least, 100), gap(0, 1, :at_least, 9)])
  expect answer == :windows([window(100, none), window(109, none), window(none, none)])
  expect solve_for(0, []) == :windows([])
}

test "a contradiction is found though no date is fixed" {
  answer = solve_for(2, [gap(0, 1, :at_least, 9), gap(0, 1, :at_most, 7)])
  expect answer == :contradiction(Contradiction { trail: [1, 0], days_out: 2 })
}

test "the largest gaps add up past the end of the calendar" {
  answer = solve_for(2, [date(0, :at_least, max_days), gap(0, 1, :at_least, max_days)])
  expect answer == :windows([window(max_days, none), window(2 * max_days, none)])
}

// The model tries every schedule of three steps, within `reach` days of day 0. A side that's
// limited is at most three constraints from a date, so it's within 6 days, and one that gets to 7
// is open. The other two steps are then never forced more than 4 days further.
const reach = 11

type SmallStep = Size where it <= 2
type SmallDays = Int where -2 <= it <= 2
data SmallConstraint { step: SmallStep, side: Side, days: SmallDays, since: SmallStep? }

fn model_meets(days: [Int], constraint: Constraint) -> Bool {
  apart = days[constraint.step] - if constraint.since is some(since) { days[since] } else { 0 }
  if constraint.side is :at_least { apart >= constraint.days } else { apart <= constraint.days }
}

// The days on which each step falls in some schedule that meets all the constraints.
fn workable_days(constraints: [Constraint]) -> List<Set<Int>> {
  var found = List.filled(3, Set<Int>())
  for a in -reach..=reach {
    for b in -reach..=reach {
      for c in -reach..=reach {
        days = [a, b, c]
        if not constraints.all(constraint => model_meets(days, constraint)) { continue }
        for step, day in days { found[step].add(day) }
      }
    }
  }

  found
}

fn is_workable(constraints: [Constraint]) -> Bool { not workable_days(constraints)[0].is_empty() }

type SmallPlan = List<SmallConstraint> where it.size <= 8

test "agrees with trying every schedule" (drawn: SmallPlan) {
  constraints =
    drawn.map(c => Constraint { line: 1, step: c.step, side: c.side, days: c.days, since: c.since })
  match solve_for(3, constraints) {
    :windows(windows) => {
      workable = workable_days(constraints)
      for step in 0..3 {
        expect windows[step].size == 1
        Window { earliest, latest } = windows[step][0]
        for day in -7..=7 {
          is_shown = (earliest else day) <= day <= (latest else day)
          expect is_shown == workable[step].has(day)
        }
      }
    }
    :contradiction(Contradiction { trail, days_out }) => {
      shown = trail.map(index => constraints[index])
      expect not is_workable(shown)
      expect not is_workable(loosen_first(shown, days_out - 1))
      expect is_workable(loosen_first(shown, days_out))
    }
  }
}

fn loosen_first(take constraints: List<Constraint>, days: Int) -> List<Constraint> {
  constraints[0].days += if constraints[0].side is :at_most { days } else { -days }
  constraints
}
