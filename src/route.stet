// Any stable pairing can be followed from the mentors' favorite, one rotation at a time, by holding
// each learner back to where the lattice's own route has got to. This module has only proofs.

import ./cycle { is_cycle, rotated_means_reseated }
import ./lattice { Lattice, is_step }
import ./moves { Move, after, joined_by, left_by }
import ./opposition { gain_moves_a_cutoff, partners_disagree }
import ./pairing { Pairing }
import ./passing { has_passed, is_indivisible }
import ./prerequisites { learners_gain_together }
import ./rankings { Rankings }
import ./stability { is_stable_in }

// A learner's place once those of a pairing's rotations that are among the first `count` are made.
pub spec fn place_by(lattice: Lattice, pairing: Pairing, count: Int, learner: Int) -> Int {
  max(
    pairing.learner_places.get(learner) else 0,
    lattice.stations.get(count)?.learner_places.get(learner) else 0,
  )
}

pub proof fn route_ends(lattice: Lattice, pairing: Pairing) {
  require is_stable_in(lattice.rankings, pairing)
  claim every learner, at in pairing.learner_places {
    place_by(lattice, pairing, 0, learner) == lattice.mentors_favorite.learner_places[learner]
      and place_by(lattice, pairing, lattice.rotations.size, learner) == at
  } by {
    gain_moves_a_cutoff(lattice.rankings, lattice.mentors_favorite, pairing, learner)
  }
}

// A rotation moves its own learners if the pairing has made it, and otherwise nobody moves.
pub proof fn route_step(lattice: Lattice, pairing: Pairing, number: Int) {
  require is_stable_in(lattice.rankings, pairing), 0 <= number < lattice.rotations.size

  spec rankings = lattice.rankings
  spec moves = lattice.rotations[number].moves
  claim if lattice.has_made(pairing, number) {
    every move in moves {
      place_by(lattice, pairing, number, left_by(rankings, move))
          == rankings.mentor_standings[move.mentor][move.left_place]
        and place_by(lattice, pairing, number + 1, joined_by(rankings, move))
          == rankings.mentor_standings[move.mentor][move.new_cutoff]
    }
  }

  claim every learner in 0..rankings.learners.size {
    place_by(lattice, pairing, number + 1, learner) == place_by(lattice, pairing, number, learner)
      or (lattice.has_made(pairing, number)
        and any move in moves { joined_by(rankings, move) == learner })
  }

  step_for_learners(
    rankings,
    lattice.stations[number],
    lattice.stations[number + 1],
    moves,
    pairing,
  )
}

pub proof fn step_for_learners(
  rankings: Rankings,
  before: Pairing,
  reached: Pairing,
  moves: [Move],
  pairing: Pairing,
) {
  require is_step(rankings, before, reached, moves),
    is_cycle(rankings, moves),
    is_indivisible(rankings, moves),
    is_stable_in(rankings, pairing)
  claim before.learner_places.size == rankings.learners.size,
    reached.learner_places.size == rankings.learners.size
  claim every move in moves {
    before.learner_places[left_by(rankings, move)]
        == rankings.mentor_standings[move.mentor][move.left_place]
      and reached.learner_places[joined_by(rankings, move)]
        == rankings.mentor_standings[move.mentor][move.new_cutoff]
  }

  claim every move in moves {
    is_split(before, reached, pairing, moves, left_by(rankings, move))
  }

  claim every i, move in moves {
    is_split(before, reached, pairing, moves, joined_by(rankings, move))
  } by {
    prove joined_by(rankings, move) == left_by(rankings, moves[after(moves, i)])
  }

  claim every learner, at in before.learner_places {
    reached.learner_places[learner] == at
      or any move in moves { joined_by(rankings, move) == learner }
  }

  claim every learner, at in before.learner_places {
    reached.learner_places[learner] == at
      or any move in moves { left_by(rankings, move) == learner }
  }

  claim moves.all_distinct(move => left_by(rankings, move)),
    moves.all_distinct(move => joined_by(rankings, move))

  rotated_means_reseated(rankings, before, reached, moves)
  learners_gain_together(rankings, before, reached, moves)
}

// Whether a learner is on the same side of a step as the pairing is.
spec fn is_split(
  before: Pairing,
  reached: Pairing,
  pairing: Pairing,
  moves: [Move],
  learner: Int,
) -> Bool {
  reached.learner_places[learner] <= before.learner_places[learner]
    and if has_passed(pairing, moves) {
      pairing.learner_places[learner] <= reached.learner_places[learner]
    } else {
      pairing.learner_places[learner] >= before.learner_places[learner]
    }
}

pub proof fn last_has_made(lattice: Lattice, number: Int) {
  require 0 <= number < lattice.rotations.size
  claim lattice.has_made(lattice.learners_favorite, number)

  partners_disagree(lattice.rankings, lattice.learners_favorite, lattice.stations[number + 1])
}

// If the route takes a learner past their place in a pairing, it's by a rotation that the pairing
// hasn't made, and that starts from that place.
pub proof fn left_by_a_rotation(lattice: Lattice, pairing: Pairing, learner: Int, count: Int) {
  require is_stable_in(lattice.rankings, pairing),
    0 <= learner < lattice.rankings.learners.size,
    0 <= count <= lattice.rotations.size
  decreases count
  claim if lattice.stations[count].learner_places[learner] < pairing.learner_places[learner] {
    any number in 0..count {
      not lattice.has_made(pairing, number) and any move in lattice.rotations[number].moves {
        lattice.rankings.mentor_standings[move.mentor][move.left_place]
          == pairing.learner_places[learner]
      }
    }
  }

  if count > 0 {
    left_by_a_rotation(lattice, pairing, learner, count - 1)
    step_for_learners(
      lattice.rankings,
      lattice.stations[count - 1],
      lattice.stations[count],
      lattice.rotations[count - 1].moves,
      pairing,
    )
  } else {
    route_ends(lattice, pairing)
  }
}
