// The two sides' interests are opposed: between two stable pairings, what one partner gains the
// other loses. This module has only proofs.

import ./choices { place }
import ./loads { load_of_subset, sum_by_mentors }
import ./pairing { Pairing }
import ./rankings { Rankings }
import ./seating { load }
import ./stability { is_stable_in }
import ./sums { sum_of_smaller }

// Anyone who does better in `first` has no free seat in `second`, where their worst partner does
// better.
pub proof fn partners_disagree(rankings: Rankings, first: Pairing, second: Pairing) {
  require is_stable_in(rankings, first), is_stable_in(rankings, second)
  claim every mentor in 0..rankings.mentors.size {
    if first.cutoffs[mentor] < second.cutoffs[mentor] {
      rankings.mentors[mentor].get(second.cutoffs[mentor]) is some(learner)
        and second.learner_places[learner] < first.learner_places[learner]
    }
  }

  claim every learner in 0..rankings.learners.size {
    if first.learner_places[learner] < second.learner_places[learner] {
      second.mentor_of[learner] is some(mentor) and second.cutoffs[mentor] < first.cutoffs[mentor]
    }
  }

  gainers_trade_among_themselves(rankings, first, second)
  gainers_trade_among_themselves(rankings, second, first)
  prove every learner in 0..rankings.learners.size {
    if first.learner_places[learner] < second.learner_places[learner] {
      is_with_a_gainer(second, first, first, learner)
    }
  }
}

// A learner who does better in `first` is past that mentor's cutoff in `second`, or the two would
// block it.
pub proof fn gain_moves_a_cutoff(
  rankings: Rankings,
  first: Pairing,
  second: Pairing,
  learner: Int,
) {
  require is_stable_in(rankings, first),
    is_stable_in(rankings, second),
    0 <= learner < rankings.learners.size
  claim if first.learner_places[learner] < second.learner_places[learner] {
    first.mentor_of[learner] is some(mentor)
      and second.cutoffs[mentor] < place(rankings.mentors[mentor], learner) <= first.cutoffs[mentor]
  }

  claim if first.learner_places[learner] == second.learner_places[learner] {
    first.mentor_of[learner] == second.mentor_of[learner]
  }
}

// A mentor who has the same cutoff in two stable pairings has the same learners.
pub proof fn cutoff_decides(rankings: Rankings, a: Pairing, b: Pairing, mentor: Int) {
  require is_stable_in(rankings, a), is_stable_in(rankings, b), 0 <= mentor < rankings.mentors.size
  require a.cutoffs[mentor] == b.cutoffs[mentor]
  claim every learner, partner in a.mentor_of {
    if partner == mentor { b.mentor_of[learner] == mentor }
  } by {
    partners_disagree(rankings, b, a)
  }
}

// A mentor whose cutoffs differ is full in both pairings.
pub proof fn loads_are_fixed(rankings: Rankings, a: Pairing, b: Pairing, mentor: Int) {
  require is_stable_in(rankings, a), is_stable_in(rankings, b), 0 <= mentor < rankings.mentors.size
  claim load(a.mentor_of, mentor) == load(b.mentor_of, mentor)
  claim if load(a.mentor_of, mentor) < rankings.capacities[mentor] {
    a.cutoffs[mentor] == b.cutoffs[mentor]
  }

  if a.cutoffs[mentor] == b.cutoffs[mentor] {
    cutoff_decides(rankings, a, b, mentor)
    cutoff_decides(rankings, b, a, mentor)
    load_of_subset(a.mentor_of, b.mentor_of, mentor)
  } else {
    partners_disagree(rankings, a, b)
    partners_disagree(rankings, b, a)
  }
}

pub proof fn mentors_decide(rankings: Rankings, a: Pairing, b: Pairing) {
  require is_stable_in(rankings, a), is_stable_in(rankings, b)
  require every mentor, at in a.cutoffs { b.cutoffs[mentor] == at }
  claim a == b

  prove every learner, partner in a.mentor_of { partner == b.mentor_of[learner] } by {
    gain_moves_a_cutoff(rankings, a, b, learner)
  }
}

// Take the mentors who prefer the first pairing. They're full there, and each of their learners is
// with one of them in the second too. So by counting, they're full there as well, and have no other
// learners.
proof fn gainers_trade_among_themselves(rankings: Rankings, first: Pairing, second: Pairing) {
  require is_stable_in(rankings, first), is_stable_in(rankings, second)
  claim every mentor, at in second.cutoffs {
    if is_gainer(first, second, mentor) { at < rankings.mentors[mentor].size }
  }

  claim every learner in 0..rankings.learners.size {
    is_with_a_gainer(first, second, first, learner)
      == is_with_a_gainer(first, second, second, learner)
  }

  // A gainer's learner either stays, or does better with a mentor who has had to look further down.
  prove every learner in 0..rankings.learners.size {
    if is_with_a_gainer(first, second, first, learner) {
      is_with_a_gainer(first, second, second, learner)
    }
  } by {
    gain_moves_a_cutoff(rankings, first, second, learner)
    gain_moves_a_cutoff(rankings, second, first, learner)
  }

  sum_of_smaller(
    rankings.learners.size,
    learner => Int(is_with_a_gainer(first, second, first, learner)),
    learner => Int(is_with_a_gainer(first, second, second, learner)),
  )
  sum_of_smaller(
    rankings.mentors.size,
    mentor => gainers_load(first, second, second, mentor),
    mentor => gainers_load(first, second, first, mentor),
  )
  count_both_ways(rankings, first, second, first)
  count_both_ways(rankings, first, second, second)
  prove every mentor in 0..rankings.mentors.size {
    gainers_load(first, second, second, mentor) == gainers_load(first, second, first, mentor)
  }
}

proof fn count_both_ways(rankings: Rankings, first: Pairing, second: Pairing, pairing: Pairing) {
  require pairing.is_ranked_by(rankings)
  claim range_list(0, rankings.learners.size)
      .sum(learner => Int(is_with_a_gainer(first, second, pairing, learner)))
    == range_list(0, rankings.mentors.size)
      .sum(mentor => gainers_load(first, second, pairing, mentor))

  sum_by_mentors(
    pairing.mentor_of,
    rankings.mentors.size,
    learner => Int(is_with_a_gainer(first, second, pairing, learner)),
    mentor => gainers_load(first, second, pairing, mentor),
  )
}

spec fn is_gainer(first: Pairing, second: Pairing, mentor: Int) -> Bool {
  0 <= mentor < min(first.cutoffs.size, second.cutoffs.size)
    and first.cutoffs[mentor] < second.cutoffs[mentor]
}

spec fn is_with_a_gainer(first: Pairing, second: Pairing, pairing: Pairing, learner: Int) -> Bool {
  0 <= learner < pairing.mentor_of.size
    and pairing.mentor_of[learner] is some(mentor)
    and is_gainer(first, second, mentor)
}

spec fn gainers_load(first: Pairing, second: Pairing, pairing: Pairing, mentor: Int) -> Int {
  if is_gainer(first, second, mentor) { load(pairing.mentor_of, mentor) } else { 0 }
}
