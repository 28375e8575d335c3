// What it means for a pairing to be stable. None of this is compiled.
//
// `is_stable` is the plain definition, which reads just who has whom. The public claims use
// `is_stable_in`, which reads a `Pairing`'s cutoffs and places, since that's far easier to prove
// things of. `places_show_stability` proves that the two agree.

import ./choices { place, would_rather }
import ./loads { load_of_nobody, load_of_one }
import ./pairing { Pairing, are_places }
import ./rankings { Rankings }
import ./seating { are_returned, fits, load }

pub spec fn rank_each_other(rankings: Rankings, mentor: Int, learner: Int) -> Bool {
  0 <= mentor < rankings.mentors.size
    and 0 <= learner < rankings.learners.size
    and place(rankings.mentors[mentor], learner) < rankings.mentors[mentor].size
    and place(rankings.learners[learner], mentor) < rankings.learners[learner].size
}

// Whether everyone ranked each of their partners.
pub spec fn are_willing(rankings: Rankings, mentor_of: [Int?]) -> Bool {
  every learner, partner in mentor_of {
    if partner is some(mentor) { rank_each_other(rankings, mentor, learner) }
  }
}

// Whether two people would both rather have each other.
pub spec fn blocks(rankings: Rankings, mentor_of: [Int?], mentor: Int, learner: Int) -> Bool {
  opaque
  rank_each_other(rankings, mentor, learner)
    and learner < mentor_of.size
    and would_rather(rankings.learners[learner], mentor, mentor_of[learner])
    and (load(mentor_of, mentor) < rankings.capacities[mentor] or any held, partner in mentor_of {
      partner == mentor and would_rather(rankings.mentors[mentor], learner, held)
    })
}

pub spec fn is_stable(rankings: Rankings, mentor_of: [Int?]) -> Bool {
  mentor_of.size == rankings.learners.size
    and fits(rankings.capacities, mentor_of)
    and are_willing(rankings, mentor_of)
    and every mentor in 0..rankings.mentors.size {
      every learner in 0..rankings.learners.size {
        not blocks(rankings, mentor_of, mentor, learner)
      }
    }
}

// Whether a pairing is a stable one for these rankings, and has their ranks.
pub spec fn is_stable_in(rankings: Rankings, pairing: Pairing) -> Bool {
  pairing.is_ranked_by(rankings)
    and are_willing(rankings, pairing.mentor_of)
    and every mentor in 0..rankings.mentors.size {
      every learner in 0..rankings.learners.size {
        not is_blocking(rankings, pairing, mentor, learner)
      }
    }
}

// Whether the learner comes before the mentor's cutoff, and the mentor before the learner's
// partner.
pub spec fn is_blocking(rankings: Rankings, pairing: Pairing, mentor: Int, learner: Int) -> Bool {
  0 <= mentor < rankings.mentors.size
    and 0 <= learner < rankings.learners.size
    and place(rankings.mentors[mentor], learner) < pairing.cutoffs[mentor]
    and place(rankings.learners[learner], mentor) < pairing.learner_places[learner]
}

// Going by the cutoffs and places is the same as going by the plain definitions.
pub proof fn places_show_stability(rankings: Rankings, pairing: Pairing) {
  require pairing.is_ranked_by(rankings)
  claim every mentor: Int {
    every learner: Int {
      blocks(rankings, pairing.mentor_of, mentor, learner)
        == is_blocking(rankings, pairing, mentor, learner)
    }
  }

  claim is_stable_in(rankings, pairing) == is_stable(rankings, pairing.mentor_of)
}

// With one seat each, a mentor's best learner is their only one, and is at their cutoff. The
// `about` gives these facts to callers' own proofs about a `Market`, which can't name this lemma.
pub proof fn one_seat_each(rankings: Rankings, pairing: Pairing) {
  about is_stable_in(rankings, pairing)

  require rankings.is_one_to_one(), is_stable_in(rankings, pairing)

  claim are_returned(pairing.learner_of, pairing.mentor_of),
    are_returned(pairing.mentor_of, pairing.learner_of)
  claim are_places(rankings.mentors, pairing.learner_of, pairing.cutoffs)

  prove every learner, partner in pairing.mentor_of {
    if partner is some(mentor) { pairing.learner_of[mentor] == learner }
  } by {
    if partner is some(own) { load_of_one(pairing.mentor_of, own, learner) }
  }

  prove every mentor, best in pairing.learner_of {
    pairing.cutoffs[mentor] == place(rankings.mentors[mentor], best)
  } by {
    load_of_nobody(pairing.mentor_of, mentor)
  }
}
