import pairings { Pair }
import random
import ./support/cohort { larger_cohort, one_each, small_cohort }
import ./support/markets { capacity_market_of, market_of, to_blame }
import ./support/model { Model, medium_model, relay_model }

// Draws a few pairs. Most are in some stable pairings but not all, since the others are either
// harmless or settle the request by themselves.
fn random_pairs(edit rng: random.Rng, model: Model, stable: [List<Pair>]) -> List<Pair> {
  var pairs = List<Pair>()
  for _ in 0..rng.between(1, 8) {
    pair = rng.choice(stable[rng.below(stable.size)]) else continue
    if stable.any(other => not other.has(pair)) { pairs.push(pair) }
    if rng.chance(0.1) {
      pairs.push(Pair {
        mentor: rng.below(model.mentors.size),
        learner: rng.below(model.learners.size),
      })
    }
  }

  pairs
}

test "a market keeps pairs apart as the model does, or refuses when it does" (seed: u64) {
  var rng = random.new(~seed)
  model = medium_model(seed)
  market = market_of(model)
  stable = model.search_stable_pairings()
  for _ in 0..10 {
    apart = random_pairs(edit rng, model, stable)
    if one_each(model).lowest_of(stable, apart) is some(lowest) {
      expect market.lowest_keeping_apart(apart).pairs() == lowest
    } else {
      expect market.lowest_keeping_apart(apart) fails :impossible
    }
  }

  expect market.lowest_keeping_apart([]) == market.lowest_total_rank()
}

// For the larger ones, the listing stands in for the model's search.
test "so does a market with capacities, and its answer is an ordinary pairing" (seed: u64) {
  var rng = random.new(~seed)
  is_small = seed % 3 == 0
  cohort = if is_small { small_cohort(seed) } else { larger_cohort(seed) }
  market = capacity_market_of(cohort)
  stable = if is_small {
    cohort.stable_pairings()
  } else {
    market.pairings().map(listed => listed.pairs())
  }

  for _ in 0..10 {
    apart = random_pairs(edit rng, cohort.model, stable)
    if cohort.lowest_of(stable, apart) is some(lowest) {
      expect market.audit(lowest) == :stable(market.lowest_keeping_apart(apart))
    } else {
      expect market.lowest_keeping_apart(apart) fails :impossible
    }
  }

  expect market.lowest_keeping_apart([]) == market.lowest_total_rank()
}

test "the pairs to blame are those that the model finds in every stable pairing" (seed: u64) {
  var rng = random.new(~seed)
  cohort = small_cohort(seed)
  market = capacity_market_of(cohort)
  stable = cohort.stable_pairings()
  var apart =
    stable.flat_map(pairs => pairs) + [Pair { mentor: rng.below(5), learner: rng.below(7) }]
  rng.shuffle(edit apart)
  expect to_blame(apart, market.favorite_of(:mentors), market.favorite_of(:learners))
    == apart.filter(pair => stable.all(pairs => pairs.has(pair)))
}

// Each pair ties two rotations together. Quadratic time would take this far past a test's limit on
// steps.
test "a long chain is weighed quickly, with few, many or all of its middle pairs kept apart" {
  count = 40_000
  (early_cost, gap) = (each(1, -1), each(40, 2, 1))
  costs = List.filled_by(count, number => if number < count / 2 { early_cost } else { -early_cost })
  market = market_of(relay_model(costs))

  var apart = List<Pair>(), total = market.favorite_of(:mentors).total_rank()
  var lowest = total
  for learner in 1..=count {
    total += costs[learner - 1]
    if learner % gap == 0 and learner < count {
      apart.push(Pair { mentor: 0, learner })
    } else {
      lowest = min(lowest, total)
    }
  }

  expect market.lowest_keeping_apart(apart).total_rank() == lowest
}
