// Laws that cover several pairings or calls. This file is only here for its proofs.

import ./src/opposition { partners_disagree }
import ./src/pairing { Pairing, is_stable_in }
import ./src/rankings { Rankings }

pub proof fn the_same_people_are_unmatched(rankings: Rankings, first: Pairing, second: Pairing) {
  require is_stable_in(rankings, first), is_stable_in(rankings, second)
  claim every mentor in 0..rankings.mentors.size {
    (first.learner_of[mentor] is none) == (second.learner_of[mentor] is none)
  }

  claim every learner in 0..rankings.learners.size {
    (first.mentor_of[learner] is none) == (second.mentor_of[learner] is none)
  }

  partners_disagree(rankings, first, second)
  partners_disagree(rankings, second, first)
}
