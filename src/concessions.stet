// How a tie for the lowest total is broken, and what that asks of the rotations. Someone *concedes*
// if another stable pairing would give them a better partner. This module has only proofs.

import ./cycle { displaces }
import ./lattice { Lattice, is_step }
import ./moves { Move, left_by, previous }
import ./opposition { mentors_decide }
import ./order { moved_by_a_rotation }
import ./pairing { Pair, Pairing, total_in }
import ./prerequisites { learners_gain_together }
import ./rankings { Rankings }
import ./route { left_by_a_rotation, route_ends }
import ./separation { keeps_apart }
import ./stability { is_stable_in }
import ./totals { made_by }

// Whether nobody concedes a rank above `worst`, every pairing that ties has someone who concedes
// that much, and no mentor does better in one that has nobody concede more. Only rivals that keep
// the given pairs apart can tie, but what anyone concedes goes by all the stable pairings.
pub spec fn wins_ties(rankings: Rankings, pairing: Pairing, worst: Int, apart: [Pair]) -> Bool {
  concedes_at_most(rankings, pairing, worst) and every rival: Pairing {
    if is_stable_in(rankings, rival)
        and keeps_apart(rival, apart)
        and total_in(rankings, rival) == total_in(rankings, pairing) {
      (worst == 0 or not concedes_at_most(rankings, rival, worst - 1))
        and (not concedes_at_most(rankings, rival, worst) or suits_mentors(pairing, rival))
    }
  }
}

// Whether everyone whose rank is above the limit has their best possible partner.
pub spec fn concedes_at_most(rankings: Rankings, pairing: Pairing, rank_limit: Int) -> Bool {
  opaque
  every rival: Pairing {
    if is_stable_in(rankings, rival) { trails_within(pairing, rival, rank_limit) }
  }
}

// Whether everyone who does better in `rival` has a rank within the limit in `pairing`.
spec fn trails_within(pairing: Pairing, rival: Pairing, rank_limit: Int) -> Bool {
  (every mentor, at in pairing.cutoffs {
    at < rank_limit or at <= (rival.cutoffs.get(mentor) else 0)
  })
    and every learner, at in pairing.learner_places {
      at < rank_limit or at <= (rival.learner_places.get(learner) else 0)
    }
}

pub spec fn suits_mentors(pairing: Pairing, rival: Pairing) -> Bool {
  every mentor, at in pairing.cutoffs { at <= (rival.cutoffs.get(mentor) else 0) }
}

// Whether a set has each rotation that rescues a learner from a rank above the limit, and none that
// takes a mentor there.
pub spec fn is_within(lattice: Lattice, set: [Bool], rank_limit: Int) -> Bool {
  set.size == lattice.rotations.size and every number, rotation in lattice.rotations {
    every move in rotation.moves {
      if set[number] {
        move.new_cutoff < rank_limit
      } else {
        standing_before(lattice.rankings, move) < rank_limit
      }
    }
  }
}

spec fn standing_before(rankings: Rankings, move: Move) -> Int {
  rankings.mentor_standings.get(move.mentor)?.get(move.left_place) else 0
}

// The tie-break leaves no choice, so two winners are the same if each was among the other's rivals.
pub proof fn one_pairing_wins(
  rankings: Rankings,
  first: Pairing,
  a: [Pair],
  second: Pairing,
  b: [Pair],
) {
  require is_stable_in(rankings, first),
    keeps_apart(first, b),
    any worst: Size { wins_ties(rankings, first, worst, a) }
  require is_stable_in(rankings, second),
    keeps_apart(second, a),
    any worst: Size { wins_ties(rankings, second, worst, b) }
  require total_in(rankings, first) == total_in(rankings, second)
  claim first == second

  prove every i: Size {
    every j: Size {
      if wins_ties(rankings, first, i, a) and wins_ties(rankings, second, j, b) { i == j }
    }
  }

  mentors_decide(rankings, first, second)
}

pub proof fn rotations_show_concessions(lattice: Lattice, pairing: Pairing, rank_limit: Int) {
  require is_stable_in(lattice.rankings, pairing)
  claim concedes_at_most(lattice.rankings, pairing, rank_limit)
    == is_within(lattice, made_by(lattice, pairing), rank_limit)

  if concedes_at_most(lattice.rankings, pairing, rank_limit) {
    prove every number, rotation in lattice.rotations {
      every move in rotation.moves {
        if lattice.has_made(pairing, number) {
          move.new_cutoff < rank_limit
        } else {
          standing_before(lattice.rankings, move) < rank_limit
        }
      }
    } by {
      someone_concedes(lattice, pairing, number, rank_limit)
    }
  } else if is_within(lattice, made_by(lattice, pairing), rank_limit) {
    prove every rival: Pairing {
      if is_stable_in(lattice.rankings, rival) { trails_within(pairing, rival, rank_limit) }
    } by {
      nobody_concedes(lattice, pairing, rival, rank_limit)
    }
  }
}

// A rotation's mentors concede if it's made, and its learners do if it isn't.
proof fn someone_concedes(lattice: Lattice, pairing: Pairing, number: Int, rank_limit: Int) {
  require is_stable_in(lattice.rankings, pairing), 0 <= number < lattice.rotations.size
  require trails_within(pairing, lattice.stations[number], rank_limit),
    trails_within(pairing, lattice.stations[number + 1], rank_limit)
  claim every move in lattice.rotations[number].moves {
    if lattice.has_made(pairing, number) {
      move.new_cutoff < rank_limit
    } else {
      standing_before(lattice.rankings, move) < rank_limit
    }
  }

  before = lattice.stations[number]
  reached = lattice.stations[number + 1]
  moves = lattice.rotations[number].moves
  unfold is_step(lattice.rankings, before, reached, moves)
  learners_gain_together(lattice.rankings, before, reached, moves)
  prove every i, move in moves {
    learner = left_by(lattice.rankings, move)
    before.learner_places[learner] == standing_before(lattice.rankings, move)
      and reached.learner_places[learner] < before.learner_places[learner]
  } by {
    prove displaces(lattice.rankings, moves[previous(moves, i)], move)
    prove reached.mentor_of[left_by(lattice.rankings, move)] == moves[previous(moves, i)].mentor
  }
}

// A mentor who concedes was moved by a rotation that's made, and a learner who does would be
// rescued by one that isn't.
proof fn nobody_concedes(lattice: Lattice, pairing: Pairing, rival: Pairing, rank_limit: Int) {
  require is_stable_in(lattice.rankings, pairing), is_stable_in(lattice.rankings, rival)
  require is_within(lattice, made_by(lattice, pairing), rank_limit)
  claim trails_within(pairing, rival, rank_limit)

  prove every mentor, at in pairing.cutoffs { at < rank_limit or at <= rival.cutoffs[mentor] } by {
    moved_by_a_rotation(lattice, rival, pairing)
  }

  prove every learner, at in pairing.learner_places {
    at < rank_limit or at <= rival.learner_places[learner]
  } by {
    route_ends(lattice, rival)
    left_by_a_rotation(lattice, pairing, learner, lattice.rotations.size)
  }
}

// No ranking is longer than the other side.
pub proof fn all_are_within(lattice: Lattice, set: [Bool], rank_limit: Int) {
  require set.size == lattice.rotations.size,
    rank_limit >= max(lattice.rankings.mentors.size, lattice.rankings.learners.size)
  claim is_within(lattice, set, rank_limit)

  prove every ranking in lattice.rankings.mentors { ranking.size <= rank_limit } by {
    pigeonhole_in_range(ranking, choice => choice, 0, lattice.rankings.learners.size)
  }

  prove every ranking in lattice.rankings.learners { ranking.size <= rank_limit } by {
    pigeonhole_in_range(ranking, choice => choice, 0, lattice.rankings.mentors.size)
  }

  prove every number, rotation in lattice.rotations {
    every move in rotation.moves {
      move.new_cutoff < rank_limit and standing_before(lattice.rankings, move) < rank_limit
    }
  } by {
    unfold is_step(
      lattice.rankings,
      lattice.stations[number],
      lattice.stations[number + 1],
      rotation.moves,
    )
  }
}
