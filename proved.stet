// Laws that cover several pairings or calls. This file is only here for its proofs.

import ./pairings { Market }
import ./src/opposition { partners_disagree }
import ./src/pairing { Pairing, is_stable_in }
import ./src/rankings { Rankings }

pub proof fn the_same_people_are_unmatched(rankings: Rankings, first: Pairing, second: Pairing) {
  require is_stable_in(rankings, first), is_stable_in(rankings, second)
  claim every mentor in 0..rankings.mentors.size {
    (first.learner_of[mentor] is none) == (second.learner_of[mentor] is none)
  }

  claim every learner in 0..rankings.learners.size {
    (first.mentor_of[learner] is none) == (second.mentor_of[learner] is none)
  }

  partners_disagree(rankings, first, second)
  partners_disagree(rankings, second, first)
}

pub fn every_stable_pairing_is_listed_once(market: Market) -> List<Pairing> {
  claim every pairing: Pairing { result.has(pairing) == market.is_stable(pairing) }
  claim result.all_distinct(pairing => pairing)

  var listing = market.pairings()
  var listed = List<Pairing>()
  loop {
    invariant every pairing: Pairing {
      listed.has(pairing) == (market.is_stable(pairing) and not listing.has_yet_to_give(pairing))
    }

    invariant every pairing: Pairing {
      if listing.has_yet_to_give(pairing) { market.is_stable(pairing) }
    }

    invariant listed.all_distinct(pairing => pairing)

    listed.push(listing.next() else return listed)
  }
}
