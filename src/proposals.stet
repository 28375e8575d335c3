// Deferred acceptance, which finds the stable pairing that the proposing side likes best.

import ./pairing { Pairing, is_stable_in }
import ./rankings { Rankings, Side, are_strict, choice_count }
import ./stability { are_returned, are_willing, is_stable, place }
import ./standings { are_standings, find_standings }

pub fn favorite_of(rankings: Rankings, side: Side) -> Pairing {
  claim is_favorite(rankings, side, result)

  match side {
    :mentors => {
      (_, mentor_of) = propose(rankings.mentors, rankings.learners, rankings.mentor_standings)
      Pairing.new(rankings, mentor_of)
    }
    :learners => {
      standings = find_standings(rankings.learners, rankings.mentors)
      (mentor_of, _) = propose(rankings.learners, rankings.mentors, standings)
      Pairing.new(rankings, mentor_of)
    }
  }
}

// Whether a pairing is stable, and nobody on the side would rather have their partner in another.
pub spec fn is_favorite(rankings: Rankings, side: Side, pairing: Pairing) -> Bool {
  is_stable_in(rankings, pairing) and every rival: Pairing {
    if is_stable_in(rankings, rival) {
      match side {
        :mentors => every mentor, at in pairing.mentor_places { at <= rival.mentor_places[mentor] }
        :learners => every learner, at in pairing.learner_places {
          at <= rival.learner_places[learner]
        }
      }
    }
  }
}

// Returns the proposers' partners, and then the receivers'.
fn propose(
  proposers: [List<Int>],
  receivers: [List<Int>],
  standings: [List<Int>],
) -> (List<Int?>, List<Int?>) {
  proved require are_strict(proposers, receivers.size), are_strict(receivers, proposers.size)
  proved require are_standings(proposers, receivers, standings)

  var round = Round {
    refusals: List.filled(proposers.size, 0),
    held_by: List.filled(proposers.size, none),
    holding: List.filled(receivers.size, none),
    place_to_beat: receivers.map(ranking => Int(ranking.size)),
  }

  for newcomer in 0..proposers.size {
    var proposer = newcomer
    while round.refusals[proposer] < proposers[proposer].size {
      decreases choice_count(proposers) - round.refusals.sum()
      invariant round.is_sound(proposers, receivers)
      invariant 0 <= proposer <= newcomer and round.held_by[proposer] is none
      invariant every p in 0..proposers.size {
        if p <= newcomer and p != proposer {
          round.is_settled(proposers, p)
        } else {
          round.held_by[p] is none
        }
      }

      at = round.refusals[proposer]
      receiver = proposers[proposer][at]
      standing = standings[proposer][at]
      if standing < round.place_to_beat[receiver] {
        round.place_to_beat[receiver] = standing
        round.held_by[proposer] = receiver

        // Whoever the receiver was holding is refused now, and proposes next.
        proposer = replace(edit round.holding[receiver], proposer) else break
        round.held_by[proposer] = none
      }

      round.refusals[proposer] += 1
    }
  }

  (round.held_by, round.holding)
}

// The proposals so far. Each proposer has been refused by their first few choices, and may be held
// by the next. A receiver accepts only someone whom they put before `place_to_beat`.
data Round {
  refusals: List<Int>,
  held_by: List<Int?>,
  holding: List<Int?>,
  place_to_beat: List<Int>,
}

spec fn Round.is_sound(self, proposers: [List<Int>], receivers: [List<Int>]) -> Bool {
  @refusals.size == proposers.size
    and @place_to_beat.size == receivers.size
    and are_returned(@held_by, @holding)
    and are_returned(@holding, @held_by)
    and (every receiver, ranking in receivers {
      @place_to_beat[receiver] == place(ranking, @holding[receiver])
    })
    and every proposer, ranking in proposers {
      0 <= @refusals[proposer] <= ranking.size
        and (@held_by[proposer] is none
          or @refusals[proposer] == place(ranking, @held_by[proposer]))
        and every at in 0..@refusals[proposer] {
          0 <= ranking[at] < receivers.size
            and @place_to_beat[ranking[at]] <= place(receivers[ranking[at]], proposer)
        }
    }
}

spec fn Round.is_settled(self, proposers: [List<Int>], proposer: Int) -> Bool {
  @held_by[proposer] is not none or @refusals[proposer] == proposers[proposer].size
}
