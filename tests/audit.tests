import pairings { CapacityMarket, Market, NotAPairing, Objections, OverCapacity, Pair }
import ./support/cohort { contrary_cohort, random_cohort }
import ./support/markets { capacity_market_of, market_of, pairs_of, scarce_market }
import ./support/model { paired, random_model }

test "a stable proposal comes back with its ranks" {
  market = Market.new([[1, 0], [1], [1]], [[2, 0], [1, 0]])
  audit = market.audit([Pair { mentor: 1, learner: 1 }, Pair { mentor: 0, learner: 0 }])
  :stable(pairing) = audit else panic("it's stable")
  expect pairing.pairs() == paired([0, 1])
  expect pairing.learner_of == [0, 1, none] and pairing.mentor_of == [0, 1]
  expect pairing.ranks(:mentors) == [2, 1, none] and pairing.ranks(:learners) == [2, 1]
  expect pairing.total_rank() == 6
  expect pairing.has(Pair { mentor: 1, learner: 1 })
  expect not pairing.has(Pair { mentor: each(-1, 0, 2, 3), learner: 1 })
}

test "two people who ranked each other can't both be left out" {
  expect Market.new([[0]], [[0]]).audit([])
    == :unstable(Objections { unranked: [], blocking: paired([0]) })
}

test "it takes only one of a pair to leave the other unranked" {
  market = each(Market.new([[0]], [[]]), Market.new([[]], [[0]]))
  expect market.audit(paired([0])) == :unstable(Objections { unranked: paired([0]), blocking: [] })
}

test "someone with an unranked partner would rather have any of their choices" {
  expect Market.new([[1]], [[0], [0]]).audit(paired([0]))
    == :unstable(Objections { unranked: paired([0]), blocking: paired([1]) })
}

test "pairs that name a stranger, or someone twice, aren't a pairing" {
  market = Market.new([[0], [1]], [[0], [1]])
  stranger = each(-1, 2, Int.max_value())
  expect market.audit([Pair { mentor: stranger, learner: 0 }]) fails NotAPairing {
    side: :mentors,
    person: stranger,
    reason: :unknown,
  }

  expect market.audit(paired([stranger])) fails NotAPairing {
    side: :learners,
    person: stranger,
    reason: :unknown,
  }

  expect market.audit(paired([0]) + paired([1])) fails NotAPairing {
    side: :mentors,
    person: 0,
    reason: :repeated,
  }

  expect market.audit(paired([1, 1])) fails NotAPairing {
    side: :learners,
    person: 1,
    reason: :repeated,
  }
}

test "of several faults, a refusal names the first" {
  expect Market.new([[0], [1]], [[0], [1]]).audit(paired([1, 1, 7])) fails NotAPairing {
    side: :learners,
    person: 1,
    reason: :repeated,
  }
}

test "an audit's refusal says who is the trouble" {
  expect "{NotAPairing { side: :mentors, person: 9, reason: :unknown }}" == "mentor 9 doesn't exist"
  expect "{NotAPairing { side: :learners, person: 1, reason: :repeated }}"
    == "learner 1 is in more than one pair"
}

test "every pairing of a small market gets the model's verdict" (seed: u64) {
  model = random_model(seed, 4)
  market = market_of(model)
  for pairs in model.all_pairings() {
    match market.audit(pairs.reversed()) {
      :stable(pairing) => {
        expect model.is_stable(pairs) and pairing.pairs() == pairs
        expect pairing.side_total(:mentors) == model.mentor_total(pairs)
        expect pairing.side_total(:learners) == model.learner_total(pairs)
      }
      :unstable(objections) => {
        expect not model.is_stable(pairs)
        expect objections
          == Objections { unranked: model.unranked(pairs), blocking: model.blocking(pairs) }
      }
    }
  }
}

// This names every failure, field and case, so it stops compiling if callers' code would.
fn refusal_of(market: Market, pairs: [Pair]) -> Text? {
  _ = market.audit(pairs) catch refusal {
    NotAPairing { side, person, reason } = refusal
    return match reason {
      :unknown => "no {side.noun} {person}"
      :repeated => "{refusal}"
    }
  }

  none
}

test "a market without capacities says that a mentor is repeated, and not over capacity" {
  expect refusal_of(Market.new([[0]], [[0]]), paired([0]) + paired([0]))
    == "mentor 0 is in more than one pair"
}

test "an audit passes a stable proposal in any order" {
  market = scarce_market([2, 1])
  expect market.audit(pairs_of([(1, 1), (0, 0), (0, 2)])) == :stable(market.favorite_of(:mentors))
}

test "a mentor objects if they hold someone worse, have a free seat, or hold someone unranked" {
  market = scarce_market([2, 1])
  expect market.audit(pairs_of([(0, 0), (0, 1), (1, 2)]))
    == :unstable(Objections { unranked: [], blocking: pairs_of([(0, 2)]) })
  expect market.audit(pairs_of([(0, 2), (1, 1)]))
    == :unstable(Objections { unranked: [], blocking: pairs_of([(0, 0), (0, 1), (0, 3), (1, 0)]) })
  expect market.audit(pairs_of([(0, 0), (0, 2), (1, 3)]))
    == :unstable(Objections { unranked: pairs_of([(1, 3)]), blocking: pairs_of([(1, 1)]) })
  expect CapacityMarket.new([[0, 1]], [[0], [0], [0]], [2]).audit(pairs_of([(0, 0), (0, 2)]))
    == :unstable(Objections { unranked: pairs_of([(0, 2)]), blocking: pairs_of([(0, 1)]) })
}

test "a mentor's unranked pairs go by number, and their blocking pairs by their ranking" {
  market = CapacityMarket.new([[4, 2, 3, 0]], [[], [], [], [0], [0]], [9])
  expect market.audit(pairs_of([(0, 2), (0, 1), (0, 0)])) == :unstable(Objections {
    unranked: pairs_of([(0, 0), (0, 1), (0, 2)]),
    blocking: pairs_of([(0, 4), (0, 3)]),
  })
}

test "an audit refuses a mentor over capacity, a learner twice, or a stranger" {
  market = scarce_market([2, 1])
  expect market.audit(pairs_of([(0, 0), (0, 1), (0, 2)])) fails OverCapacity {
    mentor: 0,
    capacity: 2,
  }

  expect scarce_market([0, 1]).audit(pairs_of([(0, 0)])) fails OverCapacity {
    mentor: 0,
    capacity: 0,
  }

  expect "{OverCapacity { mentor: 0, capacity: 2 }}" == "mentor 0 is over their capacity of 2"

  mentor = each(0, 1)
  expect market.audit(pairs_of([(mentor, 2), (mentor, 2)])) fails NotAPairing {
    side: :learners,
    person: 2,
    reason: :repeated,
  }

  stranger = each(-1, 4, Int.max_value())
  expect market.audit(pairs_of([(stranger, 0)])) fails NotAPairing {
    side: :mentors,
    person: stranger,
    reason: :unknown,
  }

  expect market.audit(pairs_of([(mentor, 0), (mentor, stranger)])) fails NotAPairing {
    side: :learners,
    person: stranger,
    reason: :unknown,
  }
}

test "every pairing within the capacities gets the model's verdict" (seed: u64) {
  cohort = if seed % 2 == 0 { random_cohort(seed, 4) } else { contrary_cohort(seed, 2, 5) }
  market = capacity_market_of(cohort)
  for pairs in cohort.all_pairings() {
    match market.audit(pairs.reversed()) {
      :stable(pairing) =>
        expect cohort.is_stable(pairs) and pairing.pairs() == cohort.best_first(pairs)
      :unstable(objections) => {
        expect not cohort.is_stable(pairs)
        expect objections
          == Objections { unranked: cohort.unranked(pairs), blocking: cohort.blocking(pairs) }
      }
    }
  }
}

test "a market names a repeated mentor before the learner, and one with capacities does so after" {
  rankings: List<List<Int>> = [[0], [1]]
  (proposal, with_capacities) = each(
    (pairs_of([(0, 0), (0, 7)]), "learner 7 doesn't exist"),
    (pairs_of([(0, 0), (0, 0)]), "learner 0 is in more than one pair"),
    (pairs_of([(0, 0), (0, 1), (9, 9)]), "mentor 0 is over their capacity of 1"),
  )

  expect refusal_of(Market.new(rankings, rankings), proposal) == "mentor 0 is in more than one pair"
  expect capacity_refusal_of(CapacityMarket.new(rankings, rankings, [1, 1]), proposal)
    == with_capacities
}

fn capacity_refusal_of(market: CapacityMarket, pairs: [Pair]) -> Text? {
  _ = market.audit(pairs) catch refusal { return "{refusal}" }
  none
}
