// The laws that capacities change or add, in terms of the caller's own lists and calls.

part of proved

pub proof fn nobody_is_over_capacity_or_unranked(
  market: CapacityMarket,
  mentors: [List<Int>],
  learners: [List<Int>],
  capacities: [Int],
  pairing: Pairing,
  mentor: Int,
) {
  require market.is_made_of(mentors, learners, capacities),
    market.is_stable(pairing),
    0 <= mentor < mentors.size
  claim if pairing.learners_by_mentor() returns taken {
    taken[mentor].size <= capacities[mentor]
      and (every learner, partner in pairing.mentor_of {
        taken[mentor].has(learner) == (partner == mentor)
      })
      and every learner in taken[mentor] {
        mentors[mentor].has(learner) and learners[learner].has(mentor)
      }
  }

  if pairing.learners_by_mentor() returns taken {
    group_follows_the_ranking(market.lattice.rankings, pairing, mentor, taken[mentor])
  }
}

// If two people ranked each other, the learner has a mentor who's at least as high on their list,
// or the mentor is full of learners who are higher on theirs.
pub proof fn no_two_would_rather_have_each_other_with_capacities(
  market: CapacityMarket,
  mentors: [List<Int>],
  learners: [List<Int>],
  capacities: [Int],
  pairing: Pairing,
  mentor: Int,
  learner: Int,
) {
  require market.is_made_of(mentors, learners, capacities), market.is_stable(pairing)
  require 0 <= mentor < mentors.size, 0 <= learner < learners.size
  claim if pairing.learners_by_mentor() returns taken
      and mentors[mentor].find(learner) is some(i)
      and learners[learner].find(mentor) is some(j) {
    (pairing.mentor_of[learner] is some(rival) and learners[learner][..j + 1].has(rival))
      or (taken[mentor].size == capacities[mentor]
        and every held in taken[mentor] { mentors[mentor][..i].has(held) })
  }

  if pairing.learners_by_mentor() returns taken {
    group_follows_the_ranking(market.lattice.rankings, pairing, mentor, taken[mentor])
    prove not is_blocking(market.lattice.rankings, pairing, mentor, learner)
  }
}

// The converse, so that a definition of stability that asked too much couldn't hide any pairings.
pub proof fn harmless_pairs_are_stable_with_capacities(
  market: CapacityMarket,
  mentors: [List<Int>],
  learners: [List<Int>],
  capacities: [Int],
  pairs: [Pair],
) {
  require market.is_made_of(mentors, learners, capacities), pairs.all_distinct(pair => pair.learner)
  require every mentor, capacity in capacities {
    pairs.count(pair => pair.mentor == mentor) <= capacity
  }

  require every pair in pairs {
    0 <= pair.mentor < mentors.size
      and 0 <= pair.learner < learners.size
      and mentors[pair.mentor].has(pair.learner)
      and learners[pair.learner].has(pair.mentor)
  }

  require every mentor in 0..mentors.size {
    every learner in 0..learners.size {
      if mentors[mentor].find(learner) is some(i) and learners[learner].find(mentor) is some(j) {
        (any pair in pairs {
          pair.learner == learner and learners[learner][..j + 1].has(pair.mentor)
        })
          or (pairs.count(pair => pair.mentor == mentor) == capacities[mentor]
            and every pair in pairs {
              pair.mentor != mentor or mentors[mentor][..i].has(pair.learner)
            })
      }
    }
  }

  claim market.audit(pairs) returns :stable(_)
  claim if market.audit(pairs) returns :stable(pairing) {
    market.is_stable(pairing) and every pair: Pair { pairing.has(pair) == pairs.has(pair) }
  }

  if market.audit(pairs) returns :unstable(objections) {
    objections_show_a_harm(market.lattice.rankings, pairs, objections)
  }
}

// A mentor's ranks rise, counting down their ranking as far as each says leads to that learner, and
// the first is the one that stands for them all.
pub proof fn a_mentors_learners_come_best_first(
  market: CapacityMarket,
  mentors: [List<Int>],
  learners: [List<Int>],
  capacities: [Int],
  pairing: Pairing,
  mentor: Int,
) {
  require market.is_made_of(mentors, learners, capacities),
    market.is_stable(pairing),
    0 <= mentor < mentors.size
  claim if pairing.learners_by_mentor() returns taken and pairing.ranks_by_mentor() returns ranks {
    pairing.learner_of[mentor] == taken[mentor].first()
      and ranks[mentor].size == taken[mentor].size
      and (every at, given in ranks[mentor] { mentors[mentor][given - 1] == taken[mentor][at] })
      and every at in 1..ranks[mentor].size { ranks[mentor][at - 1] < ranks[mentor][at] }
  }

  if pairing.learners_by_mentor() returns taken {
    group_follows_the_ranking(market.lattice.rankings, pairing, mentor, taken[mentor])
  }
}

pub proof fn each_pair_adds_its_two_ranks(
  market: CapacityMarket,
  mentors: [List<Int>],
  learners: [List<Int>],
  capacities: [Int],
  pairing: Pairing,
) {
  require market.is_made_of(mentors, learners, capacities), market.is_stable(pairing)
  claim if pairing.pairs() returns pairs {
    pairing.side_total(:mentors)
        == pairs.sum(pair => rank_given(mentors, pair.mentor, pair.learner))
      and pairing.side_total(:learners)
        == pairs.sum(pair => rank_given(learners, pair.learner, pair.mentor))
  }

  claim pairing.total_rank() == pairing.side_total(:mentors) + pairing.side_total(:learners)

  if pairing.pairs() returns pairs {
    pairs_follow_the_rankings(market.lattice.rankings, pairing, pairs)
  }
}

pub proof fn a_mentor_always_has_as_many_learners(
  market: CapacityMarket,
  mentors: [List<Int>],
  learners: [List<Int>],
  capacities: [Int],
  first: Pairing,
  second: Pairing,
  mentor: Int,
) {
  require market.is_made_of(mentors, learners, capacities), 0 <= mentor < mentors.size
  require market.is_stable(first), market.is_stable(second)
  claim if first.learners_by_mentor() returns a and second.learners_by_mentor() returns b {
    a[mentor].size == b[mentor].size
      and (a[mentor].size >= capacities[mentor] or a[mentor] == b[mentor])
  }

  if first.learners_by_mentor() returns a and second.learners_by_mentor() returns b {
    free_seat_fixes_the_group(market.lattice.rankings, first, second, mentor, a[mentor], b[mentor])
  }
}

pub proof fn the_mentors_favorite_is_best_in_each_position(
  market: CapacityMarket,
  mentors: [List<Int>],
  learners: [List<Int>],
  capacities: [Int],
  rival: Pairing,
  mentor: Int,
) {
  require market.is_made_of(mentors, learners, capacities),
    market.is_stable(rival),
    0 <= mentor < mentors.size
  claim if market.favorite_of(:mentors) returns favorite
      and favorite.learners_by_mentor() returns best
      and rival.learners_by_mentor() returns other {
    best[mentor].size == other[mentor].size and every at, learner in best[mentor] {
      rank_given(mentors, mentor, learner) <= rank_given(mentors, mentor, other[mentor][at])
    }
  }

  if market.favorite_of(:mentors) returns favorite
      and favorite.learners_by_mentor() returns best
      and rival.learners_by_mentor() returns other {
    earlier_cutoff_is_better(
      market.lattice.rankings,
      favorite,
      rival,
      mentor,
      best[mentor],
      other[mentor],
    )
  }
}
