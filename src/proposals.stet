// Deferred acceptance, which finds the stable pairing that the proposing side likes best.

import ./applications { learners_propose }
import ./offers { mentors_propose }
import ./pairing { Pairing, is_stable_in }
import ./rankings { Rankings, Side }

pub fn favorite_of(rankings: Rankings, side: Side) -> Pairing {
  claim is_favorite(rankings, side, result)

  match side {
    :mentors => mentors_propose(rankings)
    :learners => learners_propose(rankings)
  }
}

// Whether a pairing is stable, and nobody on the side would rather have their partner in another.
// A mentor goes by their worst learner here, and proved_capacities.stet has the law for the others.
pub spec fn is_favorite(rankings: Rankings, side: Side, pairing: Pairing) -> Bool {
  is_stable_in(rankings, pairing) and every rival: Pairing {
    if is_stable_in(rankings, rival) {
      match side {
        :mentors => every mentor, at in pairing.cutoffs { at <= rival.cutoffs[mentor] }
        :learners => every learner, at in pairing.learner_places {
          at <= rival.learner_places[learner]
        }
      }
    }
  }
}
