// Requests to keep people apart, whose answers were worked out by hand.

import pairings { BadSeparation, CapacityMarket, Market, UnknownPerson }
import ./support/markets {
  describe, market_of, pairs_of, three_mentor_market, to_blame, trading_market,
}
import ./support/model { ring_model }

fn two_swaps() -> Market {
  Market.new([[0, 1], [1, 0], [2, 3], [3, 2]], [[1, 0], [0, 1], [3, 2], [2, 3]])
}

test "keeping nobody apart, or two who didn't rank each other, gives the lowest total" {
  expect describe(two_swaps().lowest_keeping_apart([])) == "[[0], [1], [2], [3]] with 4 + 8"
  expect two_swaps().lowest_keeping_apart(pairs_of([(0, 3)])) == two_swaps().lowest_total_rank()
  expect describe(Market.new([], []).lowest_keeping_apart([])) == "[] with 0 + 0"
}

test "a pair is kept apart however often it's named, and only for that request" {
  market = two_swaps()
  for pairs in [pairs_of([(2, 2)]), pairs_of([(2, 2), (0, 3), (2, 2)])] {
    expect describe(market.lowest_keeping_apart(pairs)) == "[[0], [1], [3], [2]] with 6 + 6"
  }

  expect describe(market.lowest_total_rank()) == "[[0], [1], [2], [3]] with 4 + 8"
}

test "the first unknown person is named, mentor before learner" {
  market = two_swaps()
  expect market.lowest_keeping_apart(pairs_of([(2, 2), (1, 4), (7, 0)])) fails :unknown(
    UnknownPerson { side: :learners, person: 4 }
  )

  stranger = each(-1, 4, Int.min_value(), Int.max_value())
  expect market.lowest_keeping_apart(pairs_of([(stranger, 9)])) fails :unknown(UnknownPerson {
    side: :mentors,
    person: stranger,
  })

  // The first two pairs would be refused by themselves.
  expect market.lowest_keeping_apart(pairs_of([(2, 2), (2, 3), (0, stranger)])) fails :unknown(
    UnknownPerson { side: :learners, person: stranger }
  )
}

test "a request is refused if it could only be met by an unstable pairing" {
  // These two are each other's first choices.
  market = Market.new([[0, 1], [0, 1]], [[0, 1], [0, 1]])
  expect market.lowest_keeping_apart(pairs_of([(0, 0)])) fails :impossible

  // Either of these pairs can be kept apart, but only by making the other.
  expect two_swaps().lowest_keeping_apart(pairs_of([(2, 2), (3, 2)])) fails :impossible

  // A mentor with a free place always has the same learners.
  roomy = CapacityMarket.new([[0, 1], [0, 1]], [[0, 1], [0, 1]], [3, 3])
  expect roomy.lowest_keeping_apart(pairs_of([(0, 1)])) fails :impossible
}

test "a pair that's in every stable pairing is to blame, and none is if it takes two" {
  market = Market.new([[0, 1], [1, 0], [2]], [[1, 0], [0, 1], [2]])
  (first, last) = (market.favorite_of(:mentors), market.favorite_of(:learners))
  apart = pairs_of([(0, 0), (2, 2)])
  expect market.lowest_keeping_apart(apart) fails :impossible
  expect to_blame(apart, first, last) == pairs_of([(2, 2)])
  expect describe(market.lowest_keeping_apart(apart[..1])) == "[[1], [0], [2]] with 5 + 3"

  together = pairs_of([(0, 0), (0, 1)])
  expect market.lowest_keeping_apart(together) fails :impossible
  expect to_blame(together, first, last).is_empty()
}

test "the pairs to blame come in the order given, with capacities too" {
  market = CapacityMarket.new([[0, 1, 2], [1, 0]], [[1, 0], [0, 1], [0]], [2, 1])
  (first, last) = (market.favorite_of(:mentors), market.favorite_of(:learners))
  apart = pairs_of([(1, 0), (0, 0), (0, 2)])
  expect market.lowest_keeping_apart(apart) fails :impossible
  expect to_blame(apart, first, last) == pairs_of([(1, 0), (0, 2)])
  expect describe(market.lowest_keeping_apart(pairs_of([(0, 0)]))) == "[[1, 2], [0]] with 7 + 3"
}

test "a refusal says why" {
  expect "{BadSeparation.unknown(UnknownPerson { side: :learners, person: 4 })}"
    == "learner 4 doesn't exist"
  expect "{BadSeparation.impossible}" == "no stable pairing keeps all of those pairs apart"
}

test "a pair that neither favorite has is avoided on its more even side" {
  market = market_of(ring_model(6))

  // Every total is the same. With learner k, mentor 0 has rank k + 1, and the learner 6 - k.
  expect market.lowest_keeping_apart(pairs_of([(0, 2)])).learner_of[0] == 3
  expect market.lowest_keeping_apart(pairs_of([(0, 2), (0, 3)])).learner_of[0] == 1
  expect market.lowest_keeping_apart(pairs_of([(0, 2), (0, 3), (0, 1)])).learner_of[0] == 4
}

test "a mentor with several learners is kept from either of them" {
  market = trading_market()
  expect describe(market.lowest_keeping_apart(pairs_of([(0, 0)]))) == "[[1, 2], [3, 0]] with 10 + 6"
  expect describe(market.lowest_keeping_apart(pairs_of([(0, 1)]))) == "[[2, 3], [0, 1]] with 14 + 4"
}

test "keeping a pair apart may lead back to the mentors' favorite" {
  market = three_mentor_market()
  expect describe(market.lowest_keeping_apart(pairs_of([(0, 3)])))
    == "[[1, 2], [0, 4], [3]] with 11 + 12"
}
