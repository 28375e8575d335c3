import pairings { BadSeparation, CapacityMarket, Market, Objections, Pair, UnknownPerson }
import random
import ./support/cohort { larger_cohort, one_each, small_cohort }
import ./support/markets {
  capacity_market_of, describe, market_of, pairs_of, three_mentor_market, trading_market, two_swaps,
}
import ./support/model { Model, medium_model, ring_model }

test "keeping nobody apart, or two who didn't rank each other, gives the lowest total" {
  expect describe(two_swaps().lowest_keeping_apart([])) == "[[0], [1], [2], [3]] with 4 + 8"
  expect two_swaps().lowest_keeping_apart(pairs_of([(0, 3)])) == two_swaps().lowest_total_rank()
  expect describe(Market.new([], []).lowest_keeping_apart([])) == "[] with 0 + 0"
}

test "a pair is kept apart however often it's named, and only for that request" {
  market = two_swaps()
  for pairs in [pairs_of([(2, 2)]), pairs_of([(2, 2), (0, 3), (2, 2)])] {
    expect describe(market.lowest_keeping_apart(pairs)) == "[[0], [1], [3], [2]] with 6 + 6"
  }

  expect describe(market.lowest_total_rank()) == "[[0], [1], [2], [3]] with 4 + 8"
}

test "the first unknown person is named, mentor before learner" {
  market = two_swaps()
  expect market.lowest_keeping_apart(pairs_of([(2, 2), (1, 4), (7, 0)])) fails :unknown(
    UnknownPerson { side: :learners, person: 4 }
  )

  stranger = each(-1, 4, Int.min_value(), Int.max_value())
  expect market.lowest_keeping_apart(pairs_of([(stranger, 9)])) fails :unknown(UnknownPerson {
    side: :mentors,
    person: stranger,
  })

  // The first two pairs would be refused by themselves.
  expect market.lowest_keeping_apart(pairs_of([(2, 2), (2, 3), (0, stranger)])) fails :unknown(
    UnknownPerson { side: :learners, person: stranger }
  )
}

test "a request is refused if it could only be met by an unstable pairing" {
  // These two are each other's first choices.
  market = Market.new([[0, 1], [0, 1]], [[0, 1], [0, 1]])
  expect market.lowest_keeping_apart(pairs_of([(0, 0)])) fails :impossible

  // Either of these pairs can be kept apart, but only by making the other.
  expect two_swaps().lowest_keeping_apart(pairs_of([(2, 2), (3, 2)])) fails :impossible

  // A mentor with a free seat always has the same learners.
  roomy = CapacityMarket.new([[0, 1], [0, 1]], [[0, 1], [0, 1]], [3, 3])
  expect roomy.lowest_keeping_apart(pairs_of([(0, 1)])) fails :impossible
}

test "striking a pair out of the rankings can leave both of them unmatched" {
  market = Market.new([[0, 1], [1, 0]], [[0, 1], [1, 0]])
  expect market.lowest_keeping_apart(pairs_of([(0, 0)])) fails :impossible

  parted = Market.new([[1], [1, 0]], [[1], [1, 0]]).lowest_total_rank()
  expect describe(parted) == "[[], [1]] with 1 + 1"
  expect market.audit(parted.pairs())
    == :unstable(Objections { unranked: [], blocking: pairs_of([(0, 0)]) })
}

test "a refusal to keep pairs apart says why" {
  expect "{BadSeparation.unknown(UnknownPerson { side: :learners, person: 4 })}"
    == "learner 4 doesn't exist"
  expect "{BadSeparation.impossible}" == "no stable pairing keeps all of those pairs apart"
}

test "a pair that neither favorite has is avoided on its more even side" {
  market = market_of(ring_model(6))

  // Every total is the same. With learner k, mentor 0 has rank k + 1, and the learner 6 - k.
  expect market.lowest_keeping_apart(pairs_of([(0, 2)])).learner_of[0] == 3
  expect market.lowest_keeping_apart(pairs_of([(0, 2), (0, 3)])).learner_of[0] == 1
  expect market.lowest_keeping_apart(pairs_of([(0, 2), (0, 3), (0, 1)])).learner_of[0] == 4
}

test "a mentor with several learners is kept from either of them" {
  market = trading_market()
  expect describe(market.lowest_keeping_apart(pairs_of([(0, 0)]))) == "[[1, 2], [3, 0]] with 10 + 6"
  expect describe(market.lowest_keeping_apart(pairs_of([(0, 1)]))) == "[[2, 3], [0, 1]] with 14 + 4"
}

test "keeping a pair apart may lead back to the mentors' favorite" {
  market = three_mentor_market()
  expect describe(market.lowest_keeping_apart(pairs_of([(0, 3)])))
    == "[[1, 2], [0, 4], [3]] with 11 + 12"
}

// Draws a few pairs. Most are in some stable pairings but not all, since the others are either
// harmless or settle the request by themselves.
fn random_pairs(edit rng: random.Rng, model: Model, stable: [List<Pair>]) -> List<Pair> {
  var pairs = List<Pair>()
  for _ in 0..rng.between(1, 8) {
    pair = rng.choice(stable[rng.below(stable.size)]) else continue
    if stable.any(other => not other.has(pair)) { pairs.push(pair) }
    if rng.chance(0.1) {
      pairs.push(Pair {
        mentor: rng.below(model.mentors.size),
        learner: rng.below(model.learners.size),
      })
    }
  }

  pairs
}

test "a market keeps pairs apart as the model does, or refuses when it does" (seed: u64) {
  var rng = random.new(~seed)
  model = medium_model(seed)
  market = market_of(model)
  stable = model.search_stable_pairings()
  for _ in 0..10 {
    apart = random_pairs(edit rng, model, stable)
    if one_each(model).lowest_of(stable, apart) is some(lowest) {
      expect market.lowest_keeping_apart(apart).pairs() == lowest
    } else {
      expect market.lowest_keeping_apart(apart) fails :impossible
    }
  }

  expect market.lowest_keeping_apart([]) == market.lowest_total_rank()
}

// For the larger ones, the listing stands in for the model's search.
test "a market with capacities keeps pairs apart as the model does, or refuses" (seed: u64) {
  var rng = random.new(~seed)
  is_small = seed % 3 == 0
  cohort = if is_small { small_cohort(seed) } else { larger_cohort(seed) }
  market = capacity_market_of(cohort)
  stable = if is_small {
    cohort.stable_pairings()
  } else {
    market.pairings().map(listed => listed.pairs())
  }

  for _ in 0..10 {
    apart = random_pairs(edit rng, cohort.model, stable)
    if cohort.lowest_of(stable, apart) is some(lowest) {
      expect market.audit(lowest) == :stable(market.lowest_keeping_apart(apart))
    } else {
      expect market.lowest_keeping_apart(apart) fails :impossible
    }
  }

  expect market.lowest_keeping_apart([]) == market.lowest_total_rank()
}
