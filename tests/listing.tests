import pairings { Market, Pair }
import ./support/cohort { small_cohort }
import ./support/markets { capacity_market_of, market_of, two_swaps }
import ./support/model {
  contrary_model, crossed_model, medium_model, paired, rank, ring_model, small_model,
}

test "a ring's pairings come in order, from one favorite to the other" {
  expect market_of(ring_model(3)).pairings().map(pairing => pairing.pairs())
    == [paired([0, 1, 2]), paired([1, 2, 0]), paired([2, 0, 1])]
}

test "a market where nobody can be paired has one stable pairing, and then no more" {
  market = each(Market.new([], []), Market.new([[0]], [[]]))
  var listing = market.pairings()
  expect listing.next()?.pairs() == []
  expect listing.next() is none and listing.next() is none
}

test "a copy of a listing carries on from where it was copied" {
  market = two_swaps()
  var listing = market.pairings()
  expect listing.next()?.learners_by_mentor() == [[0], [1], [2], [3]]

  var copied = copy listing
  rest: List<List<List<Int>>> = [[[0], [1], [3], [2]], [[1], [0], [2], [3]], [[1], [0], [3], [2]]]
  for groups in rest { expect listing.next()?.learners_by_mentor() == groups }
  expect listing.next() is none
  for groups in rest { expect copied.next()?.learners_by_mentor() == groups }
  expect copied.next() is none
}

test "Irving and Leather's markets have their published counts" {
  (size, count) = each((1, 1), (2, 2), (4, 10), (8, 268))
  expect market_of(crossed_model(size)).pairings().count() == count
}

test "the first few of 2^100 pairings don't wait for the rest" {
  mentors = List.filled_by(200, mentor => List.filled_by(2, at => mentor ^ at))
  market = Market.new(mentors, mentors.map(ranking => ranking.reversed()))
  expect market.rotations().size == 100 and market.pairings().get(50) is not none
}

test "every stable pairing is listed exactly once" (seed: u64) {
  model = small_model(seed)
  market = market_of(model)
  listed = market.pairings().map(pairing => pairing.pairs())
  stable = model.stable_pairings()
  expect listed.size == stable.size and stable.all(pairs => listed.has(pairs))
}

test "a medium market's listing has each pairing that the model's search finds" (seed: u64) {
  model = medium_model(seed)
  listed = market_of(model).pairings().map(pairing => pairing.pairs())
  stable = model.search_stable_pairings()
  expect listed.size == stable.size and stable.all(pairs => listed.has(pairs))
}

test "a larger listing has only distinct stable pairings, with their true ranks" (seed: u64) {
  model = contrary_model(seed, 8)
  market = market_of(model)
  var seen = Set<List<Pair>>()
  for pairing in market.pairings() {
    pairs = pairing.pairs()
    expect model.is_stable(pairs) and not seen.has(pairs)
    expect pairing.total_rank() == model.total(pairs)
    for pair in pairs {
      expect pairing.ranks(:mentors)[pair.mentor] == rank(model.mentors[pair.mentor], pair.learner)
      expect pairing.ranks(:learners)[pair.learner]
        == rank(model.learners[pair.learner], pair.mentor)
    }

    seen.add(pairs)
  }

  expect market.pairings().first() == market.favorite_of(:mentors)
  expect market.pairings().last() == market.favorite_of(:learners)
}

test "every stable pairing with capacities is listed exactly once" (seed: u64) {
  cohort = small_cohort(seed)
  listed = capacity_market_of(cohort).pairings().map(pairing => pairing.pairs())
  stable = cohort.stable_pairings()
  expect listed.size == stable.size and stable.all(pairs => listed.has(pairs))
}
