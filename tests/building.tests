import pairings { BadRanking, CapacityCount, CapacityMarket, Market, NegativeCapacity }
import ./support/cohort { one_each }
import ./support/markets { capacity_market_of, market_of, scarce_market }
import ./support/model { medium_model }

test "the sides may differ in size, and a ranking may leave anyone out" {
  _ = Market.new([], [])
  _ = Market.new([[], []], [])
  _ = Market.new([[2, 0], [0]], [[1], [0, 1], []])
}

test "a ranking can't name someone who doesn't exist" {
  stranger = each(-1, 1, Int.min_value(), Int.max_value())
  expect Market.new([[0], [0, stranger]], [[0]]) fails BadRanking {
    side: :mentors,
    person: 1,
    choice: stranger,
    reason: :unknown,
  }

  expect Market.new([[0]], [[stranger], []]) fails BadRanking {
    side: :learners,
    person: 0,
    choice: stranger,
    reason: :unknown,
  }
}

test "a ranking can't name anyone twice" {
  expect Market.new([[0, 1], [1, 0, 1]], [[], []]) fails BadRanking {
    side: :mentors,
    person: 1,
    choice: 1,
    reason: :repeated,
  }

  expect Market.new([[0]], [[0, 0]]) fails BadRanking {
    side: :learners,
    person: 0,
    choice: 0,
    reason: :repeated,
  }
}

test "of several faults, a refusal names the first, and reads the mentors before the learners" {
  expect Market.new([[0], [0, 0, 7], [8]], [[9]]) fails BadRanking {
    side: :mentors,
    person: 1,
    choice: 0,
    reason: :repeated,
  }
}

test "a bad ranking's refusal says whose it is" {
  expect "{BadRanking { side: :mentors, person: 1, choice: 7, reason: :unknown }}"
    == "mentor 1 ranks learner 7, who doesn't exist"
  expect "{BadRanking { side: :learners, person: 0, choice: 2, reason: :repeated }}"
    == "learner 0 ranks mentor 2 more than once"
}

test "bad capacities are refused, but a bad ranking comes first" {
  expect scarce_market([2]) fails :wrong_count(CapacityCount { capacities: 1, mentors: 2 })
  expect scarce_market([2, -1]) fails :negative(NegativeCapacity { mentor: 1, capacity: -1 })
  expect CapacityMarket.new([[0]], [[7]], List.filled(each(0..3), -1)) fails BadRanking {
    side: :learners,
    person: 0,
    choice: 7,
    reason: :unknown,
  }
}

test "with every capacity 1, the answers are a plain market's" (seed: u64) {
  model = medium_model(seed)
  plain = market_of(model)
  market = capacity_market_of(one_each(model))
  expect market.pairings().list() == plain.pairings().list()
  expect market.rotations() == plain.rotations()
  expect market.lowest_total_rank() == plain.lowest_total_rank()
}
