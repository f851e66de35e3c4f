// A network of limits, each of which says how late one point in time may be, counting from another.
// It knows nothing about steps or dates: points are indexes, and days are numbers.

// `point` is at most `most` days after `base`.
pub data Limit { point: Size, base: Size, most: Int }

pub type Outcome =
  | settled(List<Int?>)  // each point's latest day, or none if nothing limits it
  | stuck(List<Size>)    // the indexes of limits that form a loop and add up to less than 0

// Lowers each point's latest day from `start` until every limit is met (Bellman-Ford). It takes
// points × limits steps at worst.
pub fn tighten(limits: [Limit], start: [Int?]) -> Outcome {
  var latest = copy start

  // The limit that last lowered each point.
  var causes: List<Size?> = List.filled(start.size, none)
  var round = 1
  loop {
    var lowered: Size? = none
    for index, limit in limits {
      base_day = latest[limit.base] else continue
      allowed = base_day + limit.most
      if latest[limit.point] is some(day) and day <= allowed { continue }
      latest[limit.point] = allowed
      causes[limit.point] = index
      lowered = limit.point
    }

    point = lowered else return :settled(latest)

    // A chain of causes that is as long as there are points has to visit one of them twice.
    if round == start.size { return :stuck(trace_loop(limits, causes, point)) }
    round += 1
  }
}

// Follows the causes back from `first` until a point comes up again, and returns the part between
// its two visits.
fn trace_loop(limits: [Limit], causes: [Size?], first: Size) -> List<Size> {
  var trail = List<Size>(), point = first
  loop {
    if trail.find_where(index => limits[index].point == point) is some(at) {
      return copy trail[at..]
    }

    cause = causes[point] else panic("a point that's lowered in the last round leads to a loop")
    trail.push(cause)
    point = limits[cause].base
  }
}
