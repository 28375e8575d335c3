import pairings { Objections, Pair }
import ./support/cohort {
  contrary_cohort, larger_cohort, learners_in, one_each, random_cohort, small_cohort,
}
import ./support/markets { capacity_market_of, market_of }
import ./support/model { medium_model, prefers, rank }

test "the listing and the possible partners are those that the model finds" (seed: u64) {
  cohort = small_cohort(seed)
  market = capacity_market_of(cohort)
  listed = market.pairings().map(pairing => pairing.pairs())
  stable = cohort.stable_pairings()
  expect listed.size == stable.size and stable.all(pairs => listed.has(pairs))

  possible = stable.flat_map(pairs => pairs)
  for mentor, ranking in cohort.model.mentors {
    expect market.possible_partners(:mentors)[mentor]
      == ranking.filter(learner => possible.has(Pair { mentor, learner }))
  }

  for learner, ranking in cohort.model.learners {
    expect market.possible_partners(:learners)[learner]
      == ranking.filter(mentor => possible.has(Pair { mentor, learner }))
  }
}

test "each listed pairing is stable, and has its true learners, ranks and totals" (seed: u64) {
  cohort = larger_cohort(seed)
  market = capacity_market_of(cohort)
  for pairing in market.pairings() {
    pairs = pairing.pairs()
    expect cohort.is_stable(pairs) and pairs == cohort.best_first(pairs)
    expect market.audit(pairs.reversed()) == :stable(pairing)
    expect pairing.side_total(:mentors) == cohort.model.mentor_total(pairs)
    expect pairing.total_rank() == cohort.model.total(pairs)

    (groups, ranks) = (pairing.learners_by_mentor(), pairing.ranks_by_mentor())
    expect pairing.learner_of == groups.map(group => group.first())
    expect pairing.ranks(:mentors) == ranks.map(given => given.first())
    for mentor, ranking in cohort.model.mentors {
      expect groups[mentor] == learners_in(pairs, mentor)
      expect ranks[mentor] == groups[mentor].map(learner => rank(ranking, learner))
    }
  }
}

test "each mentor keeps as many learners, and nobody beats their side's favorite" (seed: u64) {
  cohort = larger_cohort(seed)
  market = capacity_market_of(cohort)
  expect market.pairings().first() == market.favorite_of(:mentors)
  expect market.pairings().last() == market.favorite_of(:learners)

  best_groups = market.favorite_of(:mentors).learners_by_mentor()
  best_mentors = market.favorite_of(:learners).mentor_of
  for pairing in market.pairings() {
    for mentor, group in pairing.learners_by_mentor() {
      best = best_groups[mentor]
      expect group.size == best.size and group.size <= cohort.capacities[mentor]
      expect group.size == cohort.capacities[mentor] or group == best
      for at, learner in group {
        expect not prefers(cohort.model.mentors[mentor], learner, best[at])
      }
    }

    for learner, ranking in cohort.model.learners {
      expect not prefers(ranking, pairing.mentor_of[learner], best_mentors[learner])
    }
  }
}

test "the lowest total and its tie are those that the model picks" (seed: u64) {
  cohort = if seed % 3 == 0 { small_cohort(seed) } else { larger_cohort(seed) }
  market = capacity_market_of(cohort)
  expect cohort.lowest_of(market.pairings().map(pairing => pairing.pairs()))
    == market.lowest_total_rank().pairs()
}

test "each stable pairing comes from the exchanges of exactly one selection" (seed: u64) {
  cohort = small_cohort(seed)
  market = capacity_market_of(cohort)
  var selections: List<(List<Int>, List<Pair>)> = [([], market.favorite_of(:mentors).pairs())]
  for number, rotation in market.rotations() {
    exchanges = rotation.exchanges
    expect Set.of(exchanges.map(exchange => exchange.mentor)).size == exchanges.size
    for (numbers, before) in copy selections {
      if not rotation.requires.all(required => numbers.has(required)) {
        expect market.after_rotations(numbers + [number]) fails :unmet(_)
        continue
      }

      var pairs = copy before
      for at, exchange in exchanges {
        expect exchange.joins == exchanges[(at + 1) % exchanges.size].leaves
        index = pairs.find(Pair { mentor: exchange.mentor, learner: exchange.leaves })
          else panic("a mentor can only leave a learner of theirs")
        pairs[index].learner = exchange.joins
      }

      selections.push((numbers + [number], cohort.best_first(pairs)))
    }
  }

  var unseen = cohort.stable_pairings()
  for (numbers, pairs) in selections {
    expect market.after_rotations(numbers).pairs() == pairs
    _ = unseen.remove(unseen.find(pairs) else panic("it's unstable, or came twice"))
  }

  expect unseen.is_empty()
}

test "every pairing within the capacities gets the model's verdict" (seed: u64) {
  cohort = if seed % 2 == 0 { random_cohort(seed, 4) } else { contrary_cohort(seed, 2, 5) }
  market = capacity_market_of(cohort)
  for pairs in cohort.all_pairings() {
    match market.audit(pairs.reversed()) {
      :stable(pairing) =>
        expect cohort.is_stable(pairs) and pairing.pairs() == cohort.best_first(pairs)
      :unstable(objections) => {
        expect not cohort.is_stable(pairs)
        expect objections
          == Objections { unranked: cohort.unranked(pairs), blocking: cohort.blocking(pairs) }
      }
    }
  }
}

test "with every capacity 1, the answers are a plain market's" (seed: u64) {
  model = medium_model(seed)
  plain = market_of(model)
  market = capacity_market_of(one_each(model))
  expect market.pairings().list() == plain.pairings().list()
  expect market.rotations() == plain.rotations()
  expect market.lowest_total_rank() == plain.lowest_total_rank()
}
