import pairings { CapacityMarket, Market, Pair, Pairing }
import random
import ./support/cohort { small_cohort }
import ./support/markets { capacity_market_of, describe, pairs_of }

// This is README.md's way, given the two sides' favorites.
fn to_blame(apart: [Pair], first: Pairing, last: Pairing) -> List<Pair> {
  apart.filter(pair => first.has(pair) and last.has(pair))
}

test "a pair that's in every stable pairing is to blame, and none is if it takes two" {
  market = Market.new([[0, 1], [1, 0], [2]], [[1, 0], [0, 1], [2]])
  (first, last) = (market.favorite_of(:mentors), market.favorite_of(:learners))
  apart = pairs_of([(0, 0), (2, 2)])
  expect market.lowest_keeping_apart(apart) fails :impossible
  expect to_blame(apart, first, last) == pairs_of([(2, 2)])
  expect describe(market.lowest_keeping_apart(apart[..1])) == "[[1], [0], [2]] with 5 + 3"

  together = pairs_of([(0, 0), (0, 1)])
  expect market.lowest_keeping_apart(together) fails :impossible
  expect to_blame(together, first, last).is_empty()
}

test "a pair is blamed as often as it's named, and giving it up may not be enough" {
  market = Market.new([[0, 1], [1, 0], [2]], [[1, 0], [0, 1], [2]])
  (first, last) = (market.favorite_of(:mentors), market.favorite_of(:learners))
  apart = pairs_of([(2, 2), (0, 0), (2, 2), (0, 1)])
  expect market.lowest_keeping_apart(apart) fails :impossible
  blamed = to_blame(apart, first, last)
  expect blamed == pairs_of([(2, 2), (2, 2)])

  rest = apart.filter(pair => not blamed.has(pair))
  expect market.lowest_keeping_apart(rest) fails :impossible
  expect to_blame(rest, first, last).is_empty()
}

test "the pairs to blame come in the order given, with capacities too" {
  market = CapacityMarket.new([[0, 1, 2], [1, 0]], [[1, 0], [0, 1], [0]], [2, 1])
  (first, last) = (market.favorite_of(:mentors), market.favorite_of(:learners))
  apart = pairs_of([(1, 0), (0, 0), (0, 2)])
  expect market.lowest_keeping_apart(apart) fails :impossible
  expect to_blame(apart, first, last) == pairs_of([(1, 0), (0, 2)])
  expect describe(market.lowest_keeping_apart(pairs_of([(0, 0)]))) == "[[1, 2], [0]] with 7 + 3"
}

test "the pairs to blame are those that the model finds in every stable pairing" (seed: u64) {
  var rng = random.new(~seed)
  cohort = small_cohort(seed)
  market = capacity_market_of(cohort)
  stable = cohort.stable_pairings()
  var apart =
    stable.flat_map(pairs => pairs) + [Pair { mentor: rng.below(5), learner: rng.below(7) }]
  rng.shuffle(edit apart)
  expect to_blame(apart, market.favorite_of(:mentors), market.favorite_of(:learners))
    == apart.filter(pair => stable.all(pairs => pairs.has(pair)))
}
