// Why the causes that `tighten` records lead to a loop that adds up to less than 0.
part of network

// The round in which each point was last lowered, or 0, and when that was among all the lowerings.
spec data History { rounds: List<Int>, times: List<Int>, now: Int }

spec fn History.after_lowering(self, point: Int, round: Int) -> History {
  if not (0 <= point < @rounds.size and point < @times.size) { return self }
  History {
    rounds: @rounds.with_item_at(point, round),
    times: @times.with_item_at(point, @now),
    now: @now + 1,
  }
}

// What stays true of the limit that last lowered a point. The point got just what the limit
// allowed, so it's too late for that limit if the base has been lowered since.
spec fn is_cause(history: History, limits: [Limit], latest: [Int?], index: Int) -> Bool {
  if not (0 <= index < limits.size) { return false }
  limit = limits[index]
  history.times.size == latest.size
    and limit.point < latest.size
    and limit.base < latest.size
    and latest[limit.point] is some(day)
    and latest[limit.base] is some(base_day)
    and day >= base_day + limit.most
    and (day > base_day + limit.most or history.times[limit.base] < history.times[limit.point])
}

// Each point that has been lowered has a cause, whose base was lowered at most one round earlier.
spec fn explains(
  history: History,
  limits: [Limit],
  latest: [Int?],
  causes: [Size?],
  round: Int,
) -> Bool {
  causes.size == latest.size
    and history.rounds.size == latest.size
    and history.times.size == latest.size
    and every point in 0..latest.size {
      0 <= history.rounds[point] <= round
        and history.times[point] < history.now
        and if history.rounds[point] > 0 {
          causes[point] is some(index)
            and is_cause(history, limits, latest, index)
            and limits[index].point == point
            and history.rounds[limits[index].base] >= history.rounds[point] - 1
        }
    }
}

// A point that hasn't been lowered is on day 0 or later, if it has a day at all.
spec fn starts_from_zero(history: History, latest: [Int?]) -> Bool {
  history.rounds.size == latest.size and every point in 0..latest.size {
    if latest[point] is some(day) { history.rounds[point] > 0 or day >= 0 }
  }
}

// Either of two reasons why the causes can be followed back `count` times from a point: each goes
// back by at most one round, and up by at most `max_days`.
spec fn has_causes(history: History, latest: [Int?], point: Int, count: Int) -> Bool {
  0 <= point < latest.size
    and point < history.rounds.size
    and (history.rounds[point] >= count or (latest[point] is some(day) and day < -count * max_days))
}

proof fn lowering_is_explained(
  history: History,
  limits: [Limit],
  latest: [Int?],
  causes: [Size?],
  round: Int,
  index: Size,
  allowed: Int,
) {
  require explains(history, limits, latest, causes, round), round >= 1, index < limits.size
  require limits[index].point < latest.size, limits[index].base < latest.size
  require latest[limits[index].base] is some(base_day) and allowed == base_day + limits[index].most
  require not is_settled(latest, limits[index]), history.rounds[limits[index].base] >= round - 1
  claim explains(
    history.after_lowering(limits[index].point, round),
    limits,
    latest.with_item_at(limits[index].point, some(allowed)),
    causes.with_item_at(limits[index].point, some(index)),
    round,
  )
}

// A chain of causes allows no more than the days between its ends. It allows just that many only
// if its ends were lowered in order, which can't be so when they're the same point.
proof fn causes_add_up(history: History, limits: [Limit], latest: [Int?], trail: [Size]) {
  require trail.size > 0, is_chain(limits, trail)
  require every index in trail { is_cause(history, limits, latest, index) }
  claim latest[limits[trail[0]].point] is some(day)
    and latest[limits[trail[trail.size - 1]].base] is some(base_day)
    and day >= base_day + total(limits, trail)
    and (day > base_day + total(limits, trail)
      or history.times[limits[trail[trail.size - 1]].base] < history.times[limits[trail[0]].point])
  decreases trail.size

  if trail.size > 1 {
    causes_add_up(history, limits, latest, trail[..trail.size - 1])
  }
}

// A trail that visits no point twice, and misses one, is shorter than the number of points.
proof fn leaves_room(limits: [Limit], trail: [Size], point: Int, point_count: Int) {
  require has_no_repeat(limits, trail), 0 <= point < point_count
  require every index in trail {
    limits[index].point < point_count and limits[index].point != point
  }

  claim trail.size < point_count

  pigeonhole_in_range(
    trail,
    index => if index < limits.size { Int(limits[index].point) } else { 0 },
    0,
    point_count,
  )
}

// If a chain's limits are met, its ends are no further apart than its total.
proof fn chain_limits_its_ends(limits: [Limit], trail: [Size], days: [Int]) {
  require trail.size > 0, is_chain(limits, trail), meets_all(days, limits)
  claim days[limits[trail[0]].point]
    <= days[limits[trail[trail.size - 1]].base] + total(limits, trail)
  decreases trail.size

  if trail.size > 1 { chain_limits_its_ends(limits, trail[..trail.size - 1], days) }
}

pub proof fn loop_is_unmet(limits: [Limit], trail: [Size], days: [Int]) {
  require is_negative_loop(limits, trail)
  claim not meets_all(days, limits)

  if meets_all(days, limits) { chain_limits_its_ends(limits, trail, days) }
}

// The days by which the limits on a trail are overrun, all added up.
pub spec fn overrun(limits: [Limit], trail: [Size], days: [Int]) -> Int {
  trail.sum(index => if index < limits.size { overrun_of(limits[index], days) } else { 0 })
}

pub spec fn overrun_of(limit: Limit, days: [Int]) -> Int {
  max((days.get(limit.point) else 0) - (days.get(limit.base) else 0) - limit.most, 0)
}

// A chain's ends can only be further apart than its total by as much as its limits are overrun.
pub proof fn chain_is_overrun(limits: [Limit], trail: [Size], days: [Int]) {
  require trail.size > 0, is_chain(limits, trail), is_within(limits, days.size)
  claim days[limits[trail[0]].point] - days[limits[trail[trail.size - 1]].base]
    <= total(limits, trail) + overrun(limits, trail, days)
  decreases trail.size

  if trail.size > 1 { chain_is_overrun(limits, trail[..trail.size - 1], days) }
}

// Puts each point on a trail as far from the first as the limits before it allow.
pub spec fn stretched(limits: [Limit], trail: [Size], point_count: Int) -> Timing {
  Timing {
    days: range_list(0, point_count)
      .map(
        point => if trail.find_where(index => index < limits.size and limits[index].point == point)
            is some(at) {
          -total(limits, trail[..at])
        } else {
          0
        }
      ),
  }
}

proof fn stretched_day(limits: [Limit], trail: [Size], point_count: Int, at: Int) {
  require has_no_repeat(limits, trail), is_within(limits, point_count), 0 <= at < trail.size
  claim stretched(limits, trail, point_count).days[limits[trail[at]].point]
    == -total(limits, trail[..at])
}

// A loop that's stretched meets all of its limits but the last, which takes the whole shortfall.
pub proof fn stretched_loop_is_overrun_by_its_total(
  limits: [Limit],
  trail: [Size],
  point_count: Int,
) {
  require is_negative_loop(limits, trail), is_within(limits, point_count)
  claim overrun(limits, trail, stretched(limits, trail, point_count).days) == -total(limits, trail)

  days = stretched(limits, trail, point_count).days
  last = trail.size - 1
  prove every at in 0..last { overrun_of(limits[trail[at]], days) == 0 }

  stretched_day(limits, trail, point_count, 0)
  stretched_day(limits, trail, point_count, last)
}

spec fn counted_from(timing: Timing, point: Int) -> Timing {
  Timing { days: timing.days.map(day => day - (timing.days.get(point) else 0)) }
}

proof fn can_count_from(limits: [Limit], timing: Timing, point: Int) {
  require meets_all(timing.days, limits)
  claim meets_all(counted_from(timing, point).days, limits)
}
