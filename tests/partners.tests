import pairings { Market, Pair }
import ./support/cohort { small_cohort }
import ./support/markets { capacity_market_of, market_of }
import ./support/model { learner_in, mentor_in, ring_model, small_model }

test "in a ring, anyone could have any of their choices" {
  model = ring_model(4)
  market = market_of(model)
  expect market.possible_partners(:mentors) == model.mentors
  expect market.possible_partners(:learners) == model.learners
}

test "someone who is always unmatched has no possible partners" {
  market = Market.new([[0], [0], []], [[1, 0], [2]])
  expect market.possible_partners(:mentors) == [[], [0], []]
  expect market.possible_partners(:learners) == [[1], []]
}

test "the possible partners are those of the stable pairings, best first" (seed: u64) {
  model = small_model(seed)
  market = market_of(model)
  stable = model.stable_pairings()
  expect market.possible_partners(:mentors) == List.filled_by(model.mentors.size, mentor => {
    model.mentors[mentor].filter(
      learner => stable.any(pairs => learner_in(pairs, mentor) == learner)
    )
  })

  expect market.possible_partners(:learners) == List.filled_by(model.learners.size, learner => {
    model.learners[learner].filter(
      mentor => stable.any(pairs => mentor_in(pairs, learner) == mentor)
    )
  })
}

test "with capacities, the possible partners are those that the model finds" (seed: u64) {
  cohort = small_cohort(seed)
  market = capacity_market_of(cohort)
  possible = cohort.stable_pairings().flat_map(pairs => pairs)
  for mentor, ranking in cohort.model.mentors {
    expect market.possible_partners(:mentors)[mentor]
      == ranking.filter(learner => possible.has(Pair { mentor, learner }))
  }

  for learner, ranking in cohort.model.learners {
    expect market.possible_partners(:learners)[learner]
      == ranking.filter(mentor => possible.has(Pair { mentor, learner }))
  }
}
