import pairings { CapacityMarket, Side }
import ./support/cohort { larger_cohort, learners_in }
import ./support/markets { capacity_market_of, describe_all, scarce_market }
import ./support/model { rank }

test "a mentor takes learners up to their capacity, and free seats add nothing" {
  expect describe_all(scarce_market([2, each(1, 2)])) == ["[[2, 0], [1]] with 5 + 4"]
  expect describe_all(scarce_market([0, 2])) == ["[[], [0, 1]] with 3 + 4"]
  expect describe_all(scarce_market([Int.max_value(), 1])) == ["[[2, 0, 1, 3], []] with 10 + 4"]
  expect describe_all(CapacityMarket.new([], [], [])) == ["[] with 0 + 0"]
}

test "a pairing puts each mentor's best learner first" {
  pairing = scarce_market([2, each(1, 2)]).favorite_of(each(Side.all))
  expect pairing.pairs().map(pair => (pair.mentor, pair.learner)) == [(0, 2), (0, 0), (1, 1)]
  expect pairing.learner_of == [2, 1] and pairing.mentor_of == [0, 1, 0, none]
  expect pairing.ranks(:mentors) == [1, 2] and pairing.ranks(:learners) == [1, 2, 1, none]
  expect pairing.ranks_by_mentor() == [[1, 2], [2]]
}

test "a stable pairing with capacities has its true learners, ranks and totals" (seed: u64) {
  cohort = larger_cohort(seed)
  market = capacity_market_of(cohort)
  for pairing in market.pairings() {
    pairs = pairing.pairs()
    expect cohort.is_stable(pairs) and pairs == cohort.best_first(pairs)
    expect market.audit(pairs.reversed()) == :stable(pairing)
    expect pairing.side_total(:mentors) == cohort.model.mentor_total(pairs)
    expect pairing.total_rank() == cohort.model.total(pairs)

    (groups, ranks) = (pairing.learners_by_mentor(), pairing.ranks_by_mentor())
    expect pairing.learner_of == groups.map(group => group.first())
    expect pairing.ranks(:mentors) == ranks.map(given => given.first())
    for mentor, ranking in cohort.model.mentors {
      expect groups[mentor] == learners_in(pairs, mentor)
      expect ranks[mentor] == groups[mentor].map(learner => rank(ranking, learner))
    }
  }
}
