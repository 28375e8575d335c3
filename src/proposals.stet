// Deferred acceptance, which finds the stable pairing that the proposing side likes best.

import ./applications { learners_propose }
import ./favorites { is_favorite }
import ./offers { mentors_propose }
import ./pairing { Pairing }
import ./rankings { Rankings, Side }

pub fn favorite_of(rankings: Rankings, side: Side) -> Pairing {
  claim is_favorite(rankings, side, result)

  match side {
    :mentors => mentors_propose(rankings)
    :learners => learners_propose(rankings)
  }
}
