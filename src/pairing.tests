fn rankings_with(capacities: [Int]) -> Rankings {
  var rankings = Rankings.new([[2, 0, 1, 3], [0, 1, 2, 3]], [[0, 1], [0, 1], [0, 1], [0]])
  rankings.set_capacities(capacities)
  rankings
}

test "a pairing shows each mentor's best learner, and counts them all" {
  pairing = Pairing.new(rankings_with([2, 2]), [0, 1, 0, none])
  expect pairing.learner_of == [2, 1] and pairing.ranks(:mentors) == [1, 2]
  expect pairing.pairs().map(pair => (pair.mentor, pair.learner)) == [(0, 2), (0, 0), (1, 1)]
  expect pairing.has(Pair { mentor: 0, learner: 0 })
  expect pairing.side_total(:mentors) == 5 and pairing.side_total(:learners) == 4
}

test "a cutoff is at the worst learner, unless there's a free seat or no seat at all" {
  expect Pairing.new(rankings_with([2, 2]), [0, 1, 0, none]).cutoffs == [1, 4]
  expect Pairing.new(rankings_with([0, 2]), [1, 1, none, none]).cutoffs == [-1, 1]
}
