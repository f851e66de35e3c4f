// Works out each step's window, or finds a loop of constraints that contradict one another.
import ./network { Limit }
import ./plan { Constraint, Plan }

// Days are counted from 1970-01-01, and a side that is none is open-ended.
pub data Window { earliest: Int?, latest: Int? }

// The indexes of a loop of the plan's constraints, and the number of days by which they clash.
pub data Contradiction { trail: List<Size>, days_out: Int }

pub type Answer = windows(List<Window>) | contradiction(Contradiction)

pub fn solve(plan: Plan) -> Answer {
  // The network has a point for each step, and a last one for the day that dates count from.
  origin = plan.steps.size
  limits = plan.constraints.map(constraint => to_limit(constraint, origin))

  // Every point starts with a day, so that a loop is found even if no date leads to it.
  everywhere: List<Int?> = List.filled(origin + 1, some(0))
  if network.tighten(limits, everywhere) is :stuck(trail) {
    days_out = -trail.sum(index => limits[index].most)
    return :contradiction(Contradiction { trail, days_out })
  }

  latest = latest_days(limits, origin)
  latest_in_reverse = latest_days(limits.map(limit => in_reverse(limit)), origin)
  :windows(List.filled_by(origin, step => Window {
    earliest: latest_in_reverse[step].map(day => -day),
    latest: latest[step],
  }))
}

fn to_limit(constraint: Constraint, origin: Size) -> Limit {
  since = constraint.since else origin
  match constraint.side {
    :at_most => Limit { point: constraint.step, base: since, most: constraint.days }
    :at_least => Limit { point: since, base: constraint.step, most: -constraint.days }
  }
}

// The same limit if time ran backward, so that the earliest days become the latest.
fn in_reverse(limit: Limit) -> Limit {
  Limit { point: limit.base, base: limit.point, most: limit.most }
}

// Each point's latest day when `origin`, the last point, is on day 0.
fn latest_days(limits: [Limit], origin: Size) -> List<Int?> {
  var start: List<Int?> = List.filled(origin + 1, none)
  start[origin] = 0
  :settled(latest) = network.tighten(limits, start) else panic("the limits can all be met")
  latest
}
