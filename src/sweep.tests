import ./helpers { away, limit, model_is_away }
import ./week { Weekdays }

// An example is only there for the proofs, and a test never works it out.
fn works(puzzle: Puzzle) -> Bool { can_work(puzzle, proof_only(Timing { days: [] })) }

fn runs_in(puzzle: Puzzle) -> List<List<Window>>? {
  workable_runs(puzzle, proof_only(Timing { days: [] }))
}

test "a job needs a free day, and a plain step doesn't" {
  limits = [limit(0, 1, 12), limit(1, 0, -10)]
  expect works(Puzzle { limits, origin: 1, jobs: [0], aways: [away(11, 12)] })
  expect not works(Puzzle { limits, origin: 1, jobs: [0], aways: [away(10, 12)] })
  expect works(Puzzle { limits, origin: 1, jobs: [], aways: [away(10, 12)] })
}

test "two jobs can push each other back, week after week" {
  only_thursdays = away(0, 699, [false, true, true, true, true, true, true])
  a_day_apart = [limit(1, 0, 1), limit(0, 1, -1), limit(1, 2, 699)]
  first = each(-1, 0)
  limits = a_day_apart[..] + [limit(2, 0, -first)]
  expect works(Puzzle { limits, origin: 2, jobs: [0, 1], aways: [only_thursdays] }) == (first < 0)
}

fn run(earliest: Int?, latest: Int?) -> Window { Window { earliest, latest } }

test "a job's holes are passed on to a plain step, unless its gap is loose enough to cover them" {
  limits = [limit(1, 0, 5), limit(0, 1, -5), limit(2, 0, 7), limit(0, 2, -5)]
  expect runs_in(Puzzle { limits, origin: 3, jobs: [0], aways: [away(10, 11), away(20, 22)] })
    == some([
      [run(none, 9), run(12, 19), run(23, none)],
      [run(none, 14), run(17, 24), run(28, none)],
      [run(none, 26), run(28, none)],
    ])
}

test "the longest gaps carry a hole past the ends of the calendar" {
  limits = [limit(1, 0, max_days), limit(0, 1, -max_days)]
  aways = [away(-max_days, -max_days), away(max_days, max_days)]
  runs = runs_in(Puzzle { limits, origin: 2, jobs: [0], aways }) else []
  expect runs[1] == [run(none, -1), run(1, 2 * max_days - 1), run(2 * max_days + 1, none)]
}

// The model tries every timing of three points, within `reach` days of the origin. No limit is over
// 2 days and no away day is over 4 from the origin, so a point's answers are the same for all
// days beyond 10, and from there no other point is forced more than 4 days further.
const reach = 14

type SmallPoint = Size where it <= 3
type SmallJob = Size where it <= 2
type SmallDays = Int where -2 <= it <= 2
type NearDay = Int where -4 <= it <= 4

data SmallPuzzle {
  limits: List<(SmallPoint, SmallPoint, SmallDays)>,
  jobs: List<SmallJob>,
  aways: List<(NearDay, NearDay, Weekdays)>,
} where limits.size <= 7, jobs.size <= 4, aways.size <= 3

// Leaves out each limit that contradicts those before it, as the sweep requires.
fn SmallPuzzle.puzzle(self) -> Puzzle {
  var limits = List<Limit>()
  for (point, base, most) in @limits {
    limits.push(limit(point, base, most))
    if network.tighten(limits, [0, 0, 0, 0]) is :stuck(_) { _ = limits.pop() }
  }

  aways = @aways.map(((a, b, weekdays)) => away(min(a, b), max(a, b), weekdays))
  Puzzle { limits, origin: 3, jobs: @jobs.map(job => Size(job)), aways }
}

fn workable_days(puzzle: Puzzle) -> List<Set<Int>> {
  var found = List.filled(3, Set<Int>())
  for a in -reach..=reach {
    for b in -reach..=reach {
      for c in -reach..=reach {
        days = [a, b, c, 0]
        if puzzle.limits.any(each => days[each.point] > days[each.base] + each.most) { continue }
        if puzzle.jobs.any(job => model_is_away(puzzle.aways, days[job])) { continue }
        for point in 0..3 { found[point].add(days[point]) }
      }
    }
  }

  found
}

test "agrees with trying every timing" (drawn: SmallPuzzle) {
  set_time_limit(120s)
  puzzle = drawn.puzzle()
  workable = workable_days(puzzle)
  expect works(puzzle) == not workable[0].is_empty()
  expect runs_in(puzzle)
    == if workable[0].is_empty() { none } else { some(workable.map(days => model_runs(days))) }
}

fn model_runs(days: Set<Int>) -> List<Window> {
  near = List.filled_by(21, at => at - 10)
  firsts = near.filter(day => days.has(day) and (day == -10 or not days.has(day - 1)))
  lasts = near.filter(day => days.has(day) and (day == 10 or not days.has(day + 1)))
  List.filled_by(firsts.size, at => run(model_side(firsts[at]), model_side(lasts[at])))
}

fn model_side(day: Int) -> Int? {
  if day.abs() == 10 { none } else { day }
}
