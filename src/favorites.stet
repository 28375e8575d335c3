// What it means for a side to like a stable pairing best.

import ./pairing { Pairing }
import ./rankings { Rankings, Side }
import ./stability { is_stable_in }

// Whether a pairing is stable, and nobody on the side would rather have their partner in another.
// A mentor goes by their worst learner here, and proved_capacities.stet has the law for the others.
pub spec fn is_favorite(rankings: Rankings, side: Side, pairing: Pairing) -> Bool {
  is_stable_in(rankings, pairing) and every rival: Pairing {
    if is_stable_in(rankings, rival) {
      match side {
        :mentors => every mentor, at in pairing.cutoffs { at <= rival.cutoffs[mentor] }
        :learners => every learner, at in pairing.learner_places {
          at <= rival.learner_places[learner]
        }
      }
    }
  }
}
