// A network of limits, each of which says how late one point in time may be, counting from another.
// It knows nothing about steps or dates: points are indexes, and days are numbers.
part proofs/network

import ./plan { Days, max_days, max_steps }

// `point` is at most `most` days after `base`.
pub data Limit { point: Size, base: Size, most: Days }

pub type Outcome =
  | settled(List<Int?>)  // each point's latest day, or none if nothing limits it
  | stuck(List<Size>)    // the indexes of limits that form a loop and add up to less than 0

// A day for each point. Its numbers have no limit, unlike those of a plain list.
pub spec data Timing { days: List<Int> }

pub spec fn is_within(limits: [Limit], point_count: Int) -> Bool {
  every limit in limits { limit.point < point_count and limit.base < point_count }
}

pub spec fn meets_all(days: [Int], limits: [Limit]) -> Bool {
  is_within(limits, days.size)
    and every limit in limits { days[limit.point] <= days[limit.base] + limit.most }
}

pub spec fn is_by(days: [Int], latest: [Int?]) -> Bool {
  days.size == latest.size and every point in 0..days.size {
    if latest[point] is some(day) { days[point] <= day }
  }
}

// True if the limit has nothing more to say about its point's latest day.
pub spec fn is_settled(latest: [Int?], limit: Limit) -> Bool {
  limit.point < latest.size
    and limit.base < latest.size
    and if latest[limit.base] is some(base_day) {
      latest[limit.point] is some(day) and day <= base_day + limit.most
    }
}

pub spec fn is_no_later(latest: [Int?], start: [Int?]) -> Bool {
  latest.size == start.size and every point in 0..start.size {
    if start[point] is some(first) { latest[point] is some(day) and day <= first }
  }
}

// True if each limit on the trail counts from the point of the next.
pub spec fn is_chain(limits: [Limit], trail: [Size]) -> Bool {
  (every index in trail { index < limits.size })
    and every at in 1..trail.size { limits[trail[at - 1]].base == limits[trail[at]].point }
}

pub spec fn has_no_repeat(limits: [Limit], trail: [Size]) -> Bool {
  (every index in trail { index < limits.size }) and every a in 0..trail.size {
    every b in 0..a { limits[trail[a]].point != limits[trail[b]].point }
  }
}

pub spec fn total(limits: [Limit], trail: [Size]) -> Int {
  trail.sum(index => if index < limits.size { limits[index].most } else { 0 })
}

pub spec fn is_negative_loop(limits: [Limit], trail: [Size]) -> Bool {
  trail.size > 0
    and is_chain(limits, trail)
    and limits[trail[trail.size - 1]].base == limits[trail[0]].point
    and has_no_repeat(limits, trail)
    and total(limits, trail) < 0
}

// True if no day is further from day 0 than a chain of limits through every point can reach.
pub spec fn is_in_reach(latest: [Int?]) -> Bool {
  every point in 0..latest.size {
    if latest[point] is some(day) { -latest.size * max_days <= day <= latest.size * max_days }
  }
}

// Lowers each point's latest day from `start` until every limit is met (Bellman-Ford). It takes
// points × limits steps at worst.
pub fn tighten(limits: [Limit], start: [Int?]) -> Outcome {
  proved require is_within(limits, start.size) and start.size <= max_steps + 1
  proved require every first in start {
    if first is some(day) { 0 <= day <= max_days }
  }

  claim if result is :settled(latest) {
    is_no_later(latest, start) and every limit in limits { is_settled(latest, limit) }
  }

  // No day is lowered further than the limits force it to be.
  claim if result is :settled(latest) {
    every timing: Timing {
      if meets_all(timing.days, limits) and is_by(timing.days, start) { is_by(timing.days, latest) }
    }
  }

  claim if result is :settled(latest) { is_in_reach(latest) }
  claim if result is :stuck(trail) { is_negative_loop(limits, trail) and trail.size <= start.size }
  claim never panics
  claim terminates

  var latest = copy start

  // Only a loop can take a day below this. The search stops there, before a sum can overflow.
  floor = -start.size * max_days

  // The limit that last lowered each point.
  var causes: List<Size?> = List.filled(start.size, none)
  var round = 1
  spec var history = History {
    rounds: range_list(0, start.size).map(_ => 0),
    times: range_list(0, start.size).map(_ => 0),
    now: 1,
  }

  loop {
    invariant 1 <= round and (round <= start.size or limits.size == 0)
    decreases start.size + 1 - round

    var lowered: Size? = none
    for index, limit in limits {
      invariant explains(history, limits, latest, causes, round)
      invariant is_in_reach(latest) and starts_from_zero(history, latest)

      // A point's first day is at most one limit later than a day that another point already has.
      invariant every point in 0..latest.size {
        if latest[point] is some(day) { day <= latest.count(each => each is not none) * max_days }
      }

      // A limit can only be unsettled if its base has been lowered since the limit's last turn.
      invariant every at, other in limits {
        is_settled(latest, other)
          or history.rounds[other.base] >= if at < index { round } else { round - 1 }
      }

      invariant if lowered is some(point) { point < latest.size and history.rounds[point] == round }
      invariant if lowered is none {
        every at in 0..index { is_settled(latest, limits[at]) }
      }

      base_day = latest[limit.base] else continue
      allowed = base_day + limit.most
      if latest[limit.point] is some(day) and day <= allowed { continue }
      proof lowering_is_explained(history, limits, latest, causes, round, index, allowed)
      latest[limit.point] = allowed
      causes[limit.point] = index
      lowered = limit.point
      spec history = history.after_lowering(limit.point, round)
      if allowed < floor { break }
    }

    point = lowered else return :settled(latest)

    // A chain of causes that is as long as there are points has to visit one of them twice.
    if round == start.size or (latest[point] is some(day) and day < floor) {
      return :stuck(
        trace_loop(
          limits,
          causes,
          point,
          proof_only(latest),
          proof_only(history),
          proof_only(round),
        )
      )
    }

    round += 1
  }
}

// The most days by which each point can be after `from`, or none if nothing limits that. `example`
// shows that the limits can be met.
pub fn reach_from(
  limits: [Limit],
  point_count: Size,
  from: Size,
  example: ProofOnly<Timing>,
) -> List<Int?> {
  proved require from < point_count <= max_steps + 1
  proved require example.days.size == point_count and meets_all(example.days, limits)
  claim result.size == point_count and result[from] == some(0) and is_in_reach(result)
  claim every limit in limits { is_settled(result, limit) }
  claim every timing: Timing {
    if timing.days.size == point_count and meets_all(timing.days, limits) {
      every point, each in result {
        if each is some(days) { timing.days[point] <= timing.days[from] + days }
      }
    }
  } by {
    can_count_from(limits, timing, from)
  }

  claim never panics
  claim terminates

  var start: List<Int?> = List.filled(point_count, none)
  start[from] = 0
  match tighten(limits, start) {
    :settled(reach) => {
      proof can_count_from(limits, example, from)
      reach
    }
    :stuck(trail) => {
      proof loop_is_unmet(limits, trail, example.days)
      prove false  // The panic below can't be reached.
      panic("the limits can all be met")
    }
  }
}

// Follows the causes back from `first` until a point comes up again, and returns the part between
// its two visits.
fn trace_loop(
  limits: [Limit],
  causes: [Size?],
  first: Size,
  latest: ProofOnly<List<Int?>>,
  history: ProofOnly<History>,
  round: ProofOnly<Int>,
) -> List<Size> {
  proved require explains(history, limits, latest, causes, round)
  proved require starts_from_zero(history, latest)
  proved require has_causes(history, latest, first, causes.size)
  claim is_negative_loop(limits, result) and result.size <= causes.size
  claim never panics
  claim terminates

  var trail = List<Size>(), point = first
  loop {
    invariant has_causes(history, latest, point, causes.size - trail.size)
      and trail.size <= causes.size
    invariant is_chain(limits, trail) and has_no_repeat(limits, trail)
    invariant if trail.size > 0 { limits[trail[trail.size - 1]].base == point }
    invariant every index in trail { is_cause(history, limits, latest, index) }
    decreases causes.size - trail.size

    if trail.find_where(index => limits[index].point == point) is some(at) {
      proof causes_add_up(history, limits, latest, trail[at..])
      return copy trail[at..]
    }

    proof leaves_room(limits, trail, point, causes.size)
    cause = causes[point] else panic("a point that's lowered so late or so far leads to a loop")
    trail.push(cause)
    point = limits[cause].base
  }
}
