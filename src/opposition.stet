// The two sides' interests are opposed: between two stable pairings, what one partner gains the
// other loses. This module has only proofs.

import ./pairing { Pairing, is_stable_in }
import ./rankings { Rankings }

// Anyone who does better in `first` has no free place in `second`, where their worst partner does
// better.
pub proof fn partners_disagree(rankings: Rankings, first: Pairing, second: Pairing) {
  require is_stable_in(rankings, first), is_stable_in(rankings, second)
  claim every mentor in 0..rankings.mentors.size {
    if first.mentor_places[mentor] < second.mentor_places[mentor] {
      rankings.mentors[mentor].get(second.mentor_places[mentor]) is some(learner)
        and second.learner_places[learner] < first.learner_places[learner]
    }
  }

  claim every learner in 0..rankings.learners.size {
    if first.learner_places[learner] < second.learner_places[learner] {
      second.mentor_of[learner] is some(mentor)
        and second.mentor_places[mentor] < first.mentor_places[mentor]
    }
  }
}
