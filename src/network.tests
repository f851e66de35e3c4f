import ./helpers { limit }

test "limits add up along a chain, whatever their order" {
  expect tighten([limit(1, 0, 5), limit(2, 1, -2)], [10, none, none]) == :settled([10, 15, 13])
  expect tighten([limit(2, 1, -2), limit(1, 0, 5)], [10, none, none]) == :settled([10, 15, 13])
}

test "the tightest of two routes wins" {
  limits = [limit(2, 0, 9), limit(2, 1, 3), limit(1, 0, 4)]
  expect tighten(limits, [0, none, none]) == :settled([0, 4, 7])
}

test "a point that nothing limits stays open" {
  expect tighten([limit(0, 1, 5)], [0, none]) == :settled([0, none])
  expect tighten([], []) == :settled([])
}

test "a loop that adds up to 0 is no contradiction" {
  expect tighten([limit(1, 0, 5), limit(0, 1, -5)], [0, 0]) == :settled([-5, 0])
}

test "a loop is returned without the limits that only hang from it" {
  limits = [limit(1, 0, 5), limit(0, 1, -6), limit(2, 1, -1), limit(3, 2, -1)]
  expect tighten(limits, [0, 0, 0, 0]) == :stuck([0, 1])
}

test "a point can contradict itself" { expect tighten([limit(0, 0, -1)], [0]) == :stuck([0]) }

test "a chain of the longest limits isn't taken for a loop" {
  limits = [limit(2, 1, -max_days), limit(1, 0, -max_days)]
  expect tighten(limits, [0, 0, 0]) == :settled([0, -max_days, -2 * max_days])
}

test "a loop is found in the first round if it takes a day lower than any chain could" {
  limits = List.filled(4, limit(0, 0, -max_days)) + [limit(1, 1, -1)]
  expect tighten(limits, [0, 0, 0]) == :stuck([3])
}

test "a reach counts from any point, and leaves out those that it doesn't limit" {
  limits = [limit(1, 0, 5), limit(2, 1, -2)]
  example: ProofOnly<Timing> = proof_only(Timing { days: [0, 5, 3] })
  expect reach_from(limits, 3, 0, example) == [0, 5, 3]
  expect reach_from(limits, 3, 1, example) == [none, 0, -2]
}
