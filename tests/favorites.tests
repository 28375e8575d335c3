import pairings { Market, Pair, Side }
import ./support/cohort { larger_cohort }
import ./support/markets { capacity_market_of, market_of }
import ./support/model { learner_in, mentor_in, paired, prefers, ring_model, small_model }

test "each side's favorite gives it its first choices, where they don't clash" {
  market = market_of(ring_model(3))
  expect market.favorite_of(:mentors).pairs() == paired([0, 1, 2])
  expect market.favorite_of(:learners).pairs() == paired([2, 0, 1])
}

test "someone is left unmatched sooner than paired with a person who didn't rank them" {
  market = Market.new([[0, 1], [0, 1], []], [[1, 2], [2]])
  expect market.favorite_of(each(Side.all)).pairs() == [Pair { mentor: 1, learner: 0 }]
}

test "an empty side leaves everyone unmatched" {
  expect Market.new([[], []], []).favorite_of(each(Side.all)).learner_of == [none, none]
}

test "nobody does better than in their side's favorite" (seed: u64) {
  model = small_model(seed)
  market = market_of(model)
  for_mentors = market.favorite_of(:mentors)
  for_learners = market.favorite_of(:learners)
  expect model.is_stable(for_mentors.pairs()) and model.is_stable(for_learners.pairs())

  for pairs in model.stable_pairings() {
    for mentor, ranking in model.mentors {
      expect not prefers(ranking, learner_in(pairs, mentor), for_mentors.learner_of[mentor])
    }

    for learner, ranking in model.learners {
      expect not prefers(ranking, mentor_in(pairs, learner), for_learners.mentor_of[learner])
    }
  }
}

test "the same people are unmatched in every stable pairing" (seed: u64) {
  model = small_model(seed)
  favorite = market_of(model).favorite_of(:mentors)
  for pairs in model.stable_pairings() {
    for mentor, partner in favorite.learner_of {
      expect (partner is none) == (learner_in(pairs, mentor) is none)
    }

    for learner, partner in favorite.mentor_of {
      expect (partner is none) == (mentor_in(pairs, learner) is none)
    }
  }
}

test "each mentor keeps as many learners, and nobody beats their side's favorite" (seed: u64) {
  cohort = larger_cohort(seed)
  market = capacity_market_of(cohort)
  expect market.pairings().first() == market.favorite_of(:mentors)
  expect market.pairings().last() == market.favorite_of(:learners)

  best_groups = market.favorite_of(:mentors).learners_by_mentor()
  best_mentors = market.favorite_of(:learners).mentor_of
  for pairing in market.pairings() {
    for mentor, group in pairing.learners_by_mentor() {
      best = best_groups[mentor]
      expect group.size == best.size and group.size <= cohort.capacities[mentor]
      expect group.size == cohort.capacities[mentor] or group == best
      for at, learner in group {
        expect not prefers(cohort.model.mentors[mentor], learner, best[at])
      }
    }

    for learner, ranking in cohort.model.learners {
      expect not prefers(ranking, pairing.mentor_of[learner], best_mentors[learner])
    }
  }
}
