import pairings { CapacityMarket, Market }
import ./support/cohort { larger_cohort, small_cohort }
import ./support/markets { capacity_market_of, describe, market_of, three_mentor_market }
import ./support/model {
  contrary_model, medium_model, paired, random_model, ring_model, small_model,
}

test "a rank counts the choices who didn't rank you back" {
  // Learners 2 and 3 rank nobody, but they make the swap cost mentor 0 more than it saves.
  costly = Market.new([[0, 2, 3, 1], [1, 0], []], [[1, 2, 0], [0, 1], [], []])
  expect costly.lowest_total_rank().pairs() == paired([0, 1])

  cheap = Market.new([[0, 1], [1, 0], []], [[1, 2, 0], [0, 1], [], []])
  expect cheap.lowest_total_rank().pairs() == paired([1, 0])
}

test "an empty market has a total of 0" {
  expect Market.new([], []).lowest_total_rank().total_rank() == 0
}

test "no stable pairing has a lower total" (seed: u64) {
  model = small_model(seed)
  lowest = market_of(model).lowest_total_rank().pairs()
  expect model.is_stable(lowest)
  expect model.stable_pairings().all(pairs => model.total(pairs) >= model.total(lowest))
}

// These are too large for the model to search, so the listing stands in for it.
test "no listed pairing of a larger market has a lower total" (seed: u64) {
  model = if seed % 2 == 0 { random_model(seed, 40) } else { contrary_model(seed, 8) }
  market = market_of(model)
  expect market.pairings().map(pairing => model.total(pairing.pairs())).min()
    == model.total(market.lowest_total_rank().pairs())
}

test "when every total is the same, the sides meet in the middle" {
  lowest = market_of(ring_model(5)).lowest_total_rank()
  expect lowest.ranks(:mentors) == [3, 3, 3, 3, 3] and lowest.ranks(:learners) == [3, 3, 3, 3, 3]
}

test "someone with a poor partner in every pairing doesn't hand a tie to the mentors" {
  ring = ring_model(3)
  market = Market.new(ring.mentors + [[0, 1, 2, 3]], ring.learners + [[3]])
  expect market.lowest_total_rank().ranks(:mentors) == [2, 2, 2, 4]
}

test "a tie goes to the mildest worst concession, and then to the mentors" (seed: u64) {
  model = if seed % 3 == 0 {
    random_model(seed, 40)
  } else {
    contrary_model(seed, 4 + Int(seed % 5))
  }

  market = market_of(model)
  listed = market.pairings().map(pairing => pairing.pairs())
  expect listed.min_by(
    pairs => (model.total(pairs), model.worst_concession(pairs, listed), model.mentor_total(pairs))
  ) == market.lowest_total_rank().pairs()
}

test "a medium market's lowest total and its tie are those that the model finds" (seed: u64) {
  model = medium_model(seed)
  stable = model.search_stable_pairings()
  expect stable.min_by(
    pairs => (model.total(pairs), model.worst_concession(pairs, stable), model.mentor_total(pairs))
  ) == market_of(model).lowest_total_rank().pairs()
}

test "the lowest total may be neither side's favorite" {
  market = three_mentor_market()
  expect describe(market.favorite_of(:mentors)) == "[[1, 2], [0, 4], [3]] with 11 + 12"
  expect describe(market.favorite_of(:learners)) == "[[1, 4], [0, 3], [2]] with 16 + 7"
  expect describe(market.lowest_total_rank()) == "[[1, 3], [0, 4], [2]] with 13 + 9"
}

test "in a tie, a mentor who keeps their favorite learners doesn't count" {
  market = CapacityMarket.new(
    mentors: [[0, 1, 2, 3], [3, 0, 2, 1], [0, 3, 2, 1]],
    learners: [[1, 2, 0], [1, 2, 0], [2, 0, 1], [0, 2, 1]],
    capacities: [2, 1, 1],
  )

  expect market.pairings().map(pairing => pairing.learners_by_mentor())
    == [[[1, 2], [3], [0]], [[1, 2], [0], [3]], [[1, 3], [0], [2]]]
  expect market.pairings().all(pairing => pairing.total_rank() == 17)
  expect market.lowest_total_rank().learners_by_mentor() == [[1, 2], [0], [3]]
}

test "with capacities, the lowest total and its tie are those that the model picks" (seed: u64) {
  cohort = if seed % 3 == 0 { small_cohort(seed) } else { larger_cohort(seed) }
  market = capacity_market_of(cohort)
  expect cohort.lowest_of(market.pairings().map(pairing => pairing.pairs()))
    == market.lowest_total_rank().pairs()
}
