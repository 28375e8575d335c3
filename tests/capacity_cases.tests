// Small markets with capacities, whose answers were worked out by hand.

import pairings {
  BadRanking, CapacityCount, CapacityMarket, Exchange, NegativeCapacity, NotAPairing, Objections,
  OverCapacity, Side, UnmetRequirement,
}
import ./support/markets { describe, pairs_of }

fn scarce_market(capacities: [Int]) -> CapacityMarket {
  CapacityMarket.new([[2, 0, 1, 3], [0, 1, 2, 3]], [[0, 1], [0, 1], [0, 1], [0]], capacities)
}

fn listed(market: CapacityMarket) -> List<Text> {
  market.pairings().map(pairing => describe(pairing))
}

test "a mentor takes learners up to their capacity, and free places add nothing" {
  expect listed(scarce_market([2, each(1, 2)])) == ["[[2, 0], [1]] with 5 + 4"]
  expect listed(scarce_market([0, 2])) == ["[[], [0, 1]] with 3 + 4"]
  expect listed(scarce_market([Int.max_value(), 1])) == ["[[2, 0, 1, 3], []] with 10 + 4"]
  expect listed(CapacityMarket.new([], [], [])) == ["[] with 0 + 0"]
}

test "a pairing puts each mentor's best learner first" {
  pairing = scarce_market([2, each(1, 2)]).favorite_of(each(Side.all))
  expect pairing.pairs().map(pair => (pair.mentor, pair.learner)) == [(0, 2), (0, 0), (1, 1)]
  expect pairing.learner_of == [2, 1] and pairing.mentor_of == [0, 1, 0, none]
  expect pairing.ranks(:mentors) == [1, 2] and pairing.ranks(:learners) == [1, 2, 1, none]
  expect pairing.ranks_by_mentor() == [[1, 2], [2]]
}

test "bad capacities are refused, but a bad ranking comes first" {
  expect scarce_market([2]) fails :wrong_count(CapacityCount { capacities: 1, mentors: 2 })
  expect scarce_market([2, -1]) fails :negative(NegativeCapacity { mentor: 1, capacity: -1 })
  expect CapacityMarket.new([[0]], [[7]], List.filled(each(0..3), -1)) fails BadRanking {
    side: :learners,
    person: 0,
    choice: 7,
    reason: :unknown,
  }
}

test "two mentors exchange their learners one at a time" {
  market =
    CapacityMarket.new([[0, 1, 2, 3], [2, 3, 0, 1]], [[1, 0], [1, 0], [0, 1], [0, 1]], [2, 2])
  expect listed(market) == [
    "[[0, 1], [2, 3]] with 6 + 8",
    "[[1, 2], [3, 0]] with 10 + 6",
    "[[2, 3], [0, 1]] with 14 + 4",
  ]
  expect market.rotations().map(rotation => rotation.exchanges) == [
    [Exchange { mentor: 0, leaves: 0, joins: 2 }, Exchange { mentor: 1, leaves: 2, joins: 0 }],
    [Exchange { mentor: 0, leaves: 1, joins: 3 }, Exchange { mentor: 1, leaves: 3, joins: 1 }],
  ]

  expect describe(market.after_rotations([0])) == "[[1, 2], [3, 0]] with 10 + 6"
  expect market.after_rotations([1]) fails :unmet(UnmetRequirement { rotation: 1, requires: 0 })
}

test "a mentor may leave a learner who is neither their best nor their worst" {
  market =
    CapacityMarket.new([[0, 1, 2, 3], [2, 3, 1, 0]], [[1, 0], [1, 0], [0, 1], [0, 1]], [3, 1])
  expect listed(market) == ["[[0, 1, 2], [3]] with 8 + 7", "[[0, 2, 3], [1]] with 11 + 5"]
  expect describe(market.lowest_total_rank()) == "[[0, 1, 2], [3]] with 8 + 7"
  expect market.rotations().map(rotation => rotation.exchanges)
    == [[Exchange { mentor: 0, leaves: 1, joins: 3 }, Exchange { mentor: 1, leaves: 3, joins: 1 }]]

  expect market.possible_partners(:mentors) == [[0, 1, 2, 3], [3, 1]]
  expect market.possible_partners(:learners) == [[0], [1, 0], [0], [0, 1]]
}

test "the lowest total may be neither side's favorite" {
  market = CapacityMarket.new(
    mentors: [[0, 1, 2, 3, 4], [0, 1, 4, 2, 3], [4, 3, 2, 0, 1]],
    learners: [[2, 1, 0], [2, 0, 1], [2, 1, 0], [1, 0, 2], [0, 1, 2]],
    capacities: [2, 2, 1],
  )

  expect describe(market.favorite_of(:mentors)) == "[[1, 2], [0, 4], [3]] with 11 + 12"
  expect describe(market.favorite_of(:learners)) == "[[1, 4], [0, 3], [2]] with 16 + 7"
  expect describe(market.lowest_total_rank()) == "[[1, 3], [0, 4], [2]] with 13 + 9"
}

test "in a tie, a mentor who keeps their favorite learners doesn't count" {
  market = CapacityMarket.new(
    mentors: [[0, 1, 2, 3], [3, 0, 2, 1], [0, 3, 2, 1]],
    learners: [[1, 2, 0], [1, 2, 0], [2, 0, 1], [0, 2, 1]],
    capacities: [2, 1, 1],
  )

  expect market.pairings().map(pairing => pairing.learners_by_mentor())
    == [[[1, 2], [3], [0]], [[1, 2], [0], [3]], [[1, 3], [0], [2]]]
  expect market.pairings().all(pairing => pairing.total_rank() == 17)
  expect market.lowest_total_rank().learners_by_mentor() == [[1, 2], [0], [3]]
}

test "an audit passes a stable proposal in any order" {
  market = scarce_market([2, 1])
  expect market.audit(pairs_of([(1, 1), (0, 0), (0, 2)])) == :stable(market.favorite_of(:mentors))
}

test "a mentor objects if they hold someone worse, have a free place, or hold someone unranked" {
  market = scarce_market([2, 1])
  expect market.audit(pairs_of([(0, 0), (0, 1), (1, 2)]))
    == :unstable(Objections { unranked: [], blocking: pairs_of([(0, 2)]) })
  expect market.audit(pairs_of([(0, 2), (1, 1)]))
    == :unstable(Objections { unranked: [], blocking: pairs_of([(0, 0), (0, 1), (0, 3), (1, 0)]) })
  expect market.audit(pairs_of([(0, 0), (0, 2), (1, 3)]))
    == :unstable(Objections { unranked: pairs_of([(1, 3)]), blocking: pairs_of([(1, 1)]) })
  expect CapacityMarket.new([[0, 1]], [[0], [0], [0]], [2]).audit(pairs_of([(0, 0), (0, 2)]))
    == :unstable(Objections { unranked: pairs_of([(0, 2)]), blocking: pairs_of([(0, 1)]) })
}

test "a mentor's unranked pairs go by number, and their blocking pairs by their ranking" {
  market = CapacityMarket.new([[4, 2, 3, 0]], [[], [], [], [0], [0]], [9])
  expect market.audit(pairs_of([(0, 2), (0, 1), (0, 0)])) == :unstable(Objections {
    unranked: pairs_of([(0, 0), (0, 1), (0, 2)]),
    blocking: pairs_of([(0, 4), (0, 3)]),
  })
}

test "an audit refuses a mentor over capacity, a learner twice, or a stranger" {
  market = scarce_market([2, 1])
  expect market.audit(pairs_of([(0, 0), (0, 1), (0, 2)])) fails OverCapacity {
    mentor: 0,
    capacity: 2,
  }

  expect scarce_market([0, 1]).audit(pairs_of([(0, 0)])) fails OverCapacity {
    mentor: 0,
    capacity: 0,
  }

  expect "{OverCapacity { mentor: 0, capacity: 2 }}" == "mentor 0 is over their capacity of 2"

  mentor = each(0, 1)
  expect market.audit(pairs_of([(mentor, 2), (mentor, 2)])) fails NotAPairing {
    side: :learners,
    person: 2,
    reason: :repeated,
  }

  stranger = each(-1, 4, Int.max_value())
  expect market.audit(pairs_of([(stranger, 0)])) fails NotAPairing {
    side: :mentors,
    person: stranger,
    reason: :unknown,
  }

  expect market.audit(pairs_of([(mentor, 0), (mentor, stranger)])) fails NotAPairing {
    side: :learners,
    person: stranger,
    reason: :unknown,
  }
}
