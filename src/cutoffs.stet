// The mentors' side of a pairing, as it follows from each learner's mentor.
//
// A mentor's *cutoff* is the place of their worst learner, or the end of their ranking if they have
// a free seat, or -1 if their capacity is 0. They would rather have just the learners before it,
// so it does for a mentor what the place of their one partner does for a learner.

import ./choices { place }
import ./loads { load_before, load_down_a_ranking, load_of_nobody, whole_load_before }
import ./rankings { Rankings }
import ./seating { fits, holds, load, rank_received }

// Returns a mentor's best learner and their cutoff, and notes the rank of each of their learners.
pub fn read_ranking(
  rankings: Rankings,
  mentor_of: [Int?],
  mentor: Int,
  edit ranks_received: List<Int>,
) -> (Int?, Int) {
  proved require 0 <= mentor < rankings.mentors.size, mentor_of.size == rankings.learners.size
  proved require ranks_received.size == mentor_of.size,
    load(mentor_of, mentor) <= rankings.capacities[mentor]
  claim is_best(rankings.mentors[mentor], mentor_of, mentor, result.0)
  claim is_cutoff(rankings, mentor_of, mentor, result.1)
  claim ranks_received.size == mentor_of.size and every learner, given in ranks_received {
    at = place(rankings.mentors[mentor], learner)
    given
      == if mentor_of[learner] == mentor and at < rankings.mentors[mentor].size {
        at + 1
      } else {
        old ranks_received[learner]
      }
  }

  ranking = rankings.mentors[mentor]
  var room = rankings.capacities[mentor]
  var best: Int? = none
  proof load_of_nobody(mentor_of, mentor)
  if room == 0 { return (best, -1) }

  proof load_down_a_ranking(rankings, mentor_of, mentor)
  for at, learner in ranking {
    invariant room > 0
      and room == rankings.capacities[mentor] - load_before(ranking, mentor_of, mentor, at)
    invariant if best is none {
      every i in 0..at { mentor_of[ranking[i]] != mentor }
    } else {
      is_best(ranking, mentor_of, mentor, best)
    }

    invariant ranks_received.size == mentor_of.size and every other, given in ranks_received {
      given
        == if mentor_of[other] == mentor and place(ranking, other) < at {
          place(ranking, other) + 1
        } else {
          old ranks_received[other]
        }
    }

    if mentor_of[learner] != mentor { continue }
    ranks_received[learner] = at + 1
    if best is none { best = learner }
    room -= 1
    proof whole_load_before(ranking, mentor_of, mentor, at + 1)
    if room == 0 { return (best, at) }
  }

  (best, ranking.size)
}

pub spec fn are_cutoffs(rankings: Rankings, mentor_of: [Int?], cutoffs: [Int]) -> Bool {
  cutoffs.size == rankings.mentors.size
    and mentor_of.size == rankings.learners.size
    and fits(rankings.capacities, mentor_of)
    and every mentor, cutoff in cutoffs { is_cutoff(rankings, mentor_of, mentor, cutoff) }
}

pub spec fn is_cutoff(rankings: Rankings, mentor_of: [Int?], mentor: Int, cutoff: Int) -> Bool {
  ranking = rankings.mentors[mentor]
  -1 <= cutoff <= ranking.size
    and (every learner, partner in mentor_of {
      if partner == mentor { place(ranking, learner) <= cutoff }
    })
    and if cutoff < ranking.size {
      load(mentor_of, mentor) == rankings.capacities[mentor]
        and (cutoff == -1 or holds(mentor_of, mentor, ranking[cutoff]))
    } else {
      load(mentor_of, mentor) < rankings.capacities[mentor] or any learner, partner in mentor_of {
        partner == mentor and place(ranking, learner) == cutoff
      }
    }
}

pub spec fn are_best(mentors: [List<Int>], mentor_of: [Int?], learner_of: [Int?]) -> Bool {
  opaque
  learner_of.size == mentors.size
    and every mentor, best in learner_of { is_best(mentors[mentor], mentor_of, mentor, best) }
}

// Whether `best` is the first learner in a mentor's ranking whom they hold.
pub spec fn is_best(ranking: [Int], mentor_of: [Int?], mentor: Int, best: Int?) -> Bool {
  (every at in 0..place(ranking, best) { not holds(mentor_of, mentor, ranking[at]) })
    and if best is some(learner) {
      holds(mentor_of, mentor, learner) and place(ranking, best) < ranking.size
    } else {
      true
    }
}

pub spec fn are_received(mentors: [List<Int>], mentor_of: [Int?], ranks: [Int]) -> Bool {
  opaque
  ranks.size == mentor_of.size
    and every learner, given in ranks { given == rank_received(mentors, mentor_of, learner) }
}
