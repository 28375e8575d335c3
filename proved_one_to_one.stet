// The laws that take a simpler form in a `Market`, where each mentor has one learner at most.

part of proved

// The next two say what must never happen in terms of the caller's own lists, so that they don't
// share a slip with the definition of stability.

pub proof fn nobody_has_an_unranked_or_shared_partner(
  market: Market,
  mentors: [List<Int>],
  learners: [List<Int>],
  pairing: Pairing,
  mentor: Int,
  learner: Int,
) {
  require market.has_rankings(mentors, learners), market.is_stable(pairing)
  require pairing.learner_of.get(mentor) == some(some(learner))
    or pairing.mentor_of.get(learner) == some(some(mentor))
  claim pairing.learner_of[mentor] == learner and pairing.mentor_of[learner] == mentor
  claim mentors[mentor].has(learner) and learners[learner].has(mentor)
}

// If two people ranked each other, one of them has a partner who's at least as high on their list.
pub proof fn no_two_would_rather_have_each_other(
  market: Market,
  mentors: [List<Int>],
  learners: [List<Int>],
  pairing: Pairing,
  mentor: Int,
  learner: Int,
) {
  require market.has_rankings(mentors, learners), market.is_stable(pairing)
  require 0 <= mentor < mentors.size, 0 <= learner < learners.size
  claim if mentors[mentor].find(learner) is some(i) and learners[learner].find(mentor) is some(j) {
    (pairing.learner_of[mentor] is some(partner) and mentors[mentor][..i + 1].has(partner))
      or (pairing.mentor_of[learner] is some(rival) and learners[learner][..j + 1].has(rival))
  }
}

// The converse, so that a definition of stability that asked too much couldn't hide any pairings.
// An audit passes any pairs of people who ranked each other, unless two would rather be together.
pub proof fn harmless_pairs_are_stable(
  market: Market,
  mentors: [List<Int>],
  learners: [List<Int>],
  pairs: [Pair],
) {
  require market.has_rankings(mentors, learners)
  require pairs.all_distinct(pair => pair.mentor), pairs.all_distinct(pair => pair.learner)
  require every pair in pairs {
    0 <= pair.mentor < mentors.size
      and 0 <= pair.learner < learners.size
      and mentors[pair.mentor].has(pair.learner)
      and learners[pair.learner].has(pair.mentor)
  }

  require every mentor in 0..mentors.size {
    every learner in 0..learners.size {
      if mentors[mentor].find(learner) is some(i) and learners[learner].find(mentor) is some(j) {
        any pair in pairs {
          (pair.mentor == mentor and mentors[mentor][..i + 1].has(pair.learner))
            or (pair.learner == learner and learners[learner][..j + 1].has(pair.mentor))
        }
      }
    }
  }

  claim market.audit(pairs) returns :stable(_)
  claim if market.audit(pairs) returns :stable(pairing) {
    market.is_stable(pairing) and every pair: Pair { pairing.has(pair) == pairs.has(pair) }
  }

  if market.audit(pairs) returns :unstable(objections) {
    objections_show_a_harm(market.lattice.rankings, pairs, objections)
    Pair { mentor, learner } = objections.blocking[0]
    prove every pair in pairs {
      pair.mentor != mentor or would_rather(mentors[mentor], learner, pair.learner)
    }
  }
}

pub proof fn pairs_come_one_for_each_mentor(market: Market, pairing: Pairing) {
  require market.is_stable(pairing)
  claim every pair: Pair {
    pairing.has(pair) == (pairing.learner_of.get(pair.mentor) == some(some(pair.learner)))
  }

  claim if pairing.pairs() returns pairs {
    every j in 0..pairs.size {
      every i in 0..j { pairs[i].mentor < pairs[j].mentor }
    }
  }
}

// Counting down a ranking as far as the rank says leads to the partner.
pub proof fn ranks_lead_to_partners(
  market: Market,
  mentors: [List<Int>],
  learners: [List<Int>],
  pairing: Pairing,
) {
  require market.has_rankings(mentors, learners), market.is_stable(pairing)
  claim pairing.ranks(:mentors).size == mentors.size
  claim every mentor, rank in pairing.ranks(:mentors) {
    pairing.learner_of[mentor] == rank.map(given => mentors[mentor][given - 1])
  }

  claim pairing.ranks(:learners).size == learners.size
  claim every learner, rank in pairing.ranks(:learners) {
    pairing.mentor_of[learner] == rank.map(given => learners[learner][given - 1])
  }
}

pub proof fn totals_add_up_the_ranks(market: Market, pairing: Pairing, side: Side) {
  require market.is_stable(pairing)
  claim pairing.side_total(side) == pairing.ranks(side).sum(rank => rank else 0)
  claim pairing.total_rank() == pairing.side_total(:mentors) + pairing.side_total(:learners)

  best_ranks_add_up(market.lattice.rankings, pairing)
}

pub proof fn a_ready_rotation_leaves_each_mentors_only_learner(
  market: Market,
  numbers: [Int],
  next: Int,
) {
  require 0 <= next < market.rotations().size, not numbers.has(next)
  require every required in market.rotations()[next].requires { numbers.has(required) }
  claim if market.after_rotations(numbers) returns pairing {
    every exchange in market.rotations()[next].exchanges {
      pairing.learner_of[exchange.mentor] == exchange.leaves
    }
  }

  a_ready_rotation_starts_from_the_partners_it_names(:plain(market), numbers, next)
}
