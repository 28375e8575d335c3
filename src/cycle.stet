// A cycle of partner exchanges, and why making one keeps a pairing stable.

import ./moves { Move, after, is_move, joined_by, left_by }
import ./pairing { Pairing, are_reseated, can_reseat, can_swap, learners_decide, one_swaps }
import ./rankings { Rankings }
import ./stability { is_stable_in }

// A rotation as the lattice keeps it. Callers get a `Rotation`, which names people and not places.
// `requires` has the numbers of earlier rotations that must be made before this one.
pub data LatticeRotation { moves: List<Move>, requires: List<Int> }

pub fn rotate(rankings: Rankings, edit pairing: Pairing, moves: [Move]) {
  proved require is_stable_in(rankings, pairing),
    is_cycle(rankings, moves),
    is_exposed(rankings, pairing, moves)
  claim is_stable_in(rankings, pairing) and is_rotated(old pairing, pairing, moves)
  claim every learner, at in pairing.learner_places { at <= old pairing.learner_places[learner] }

  spec before = pairing
  proof exposed_can_reseat(rankings, pairing, moves)
  pairing.reseat(rankings, moves, :forward)
  proof reseated_is_stable(rankings, before, pairing, moves)
}

proof fn reseated_is_stable(rankings: Rankings, before: Pairing, pairing: Pairing, moves: [Move]) {
  require is_stable_in(rankings, before),
    is_cycle(rankings, moves),
    is_exposed(rankings, before, moves)
  require pairing.is_ranked_by(rankings),
    is_rotated(before, pairing, moves),
    are_reseated(rankings, before.mentor_of, pairing.mentor_of, moves, :forward)
  claim is_stable_in(rankings, pairing)
  claim every learner, at in pairing.learner_places { at <= before.learner_places[learner] }

  prove every i, move in moves {
    rankings.mentor_standings[move.mentor][move.new_cutoff]
      < before.learner_places[joined_by(rankings, move)]
  } by {
    prove displaces(rankings, move, moves[after(moves, i)])
  }

  // No learner did worse, and each mentor passed over only learners who refuse them.
  prove every mentor, at in pairing.cutoffs { is_refused_before(rankings, pairing, mentor, at) }
}

// Takes back a cycle that led here from `before`.
pub fn unrotate(
  rankings: Rankings,
  edit pairing: Pairing,
  moves: [Move],
  before: ProofOnly<Pairing>,
) {
  proved require is_stable_in(rankings, before),
    is_stable_in(rankings, pairing),
    is_cycle(rankings, moves)
  proved require is_exposed(rankings, before, moves), is_rotated(before, pairing, moves)
  claim pairing == before

  proof rotated_can_reseat(rankings, before, pairing, moves)
  spec reached = pairing
  pairing.reseat(rankings, moves, :back)
  proof there_and_back(rankings, before, reached, pairing, moves)
}

// Whether each mentor moves to the learner whom the next one leaves, and who likes them better.
pub spec fn is_cycle(rankings: Rankings, moves: [Move]) -> Bool {
  moves.size > 0
    and moves.all_distinct(move => move.mentor)
    and (every move in moves { is_move(rankings, move) })
    and every i, move in moves { displaces(rankings, move, moves[after(moves, i)]) }
}

pub spec fn displaces(rankings: Rankings, move: Move, next: Move) -> Bool {
  joined_by(rankings, move) == left_by(rankings, next)
    and rankings.mentor_standings[move.mentor][move.new_cutoff]
      < rankings.mentor_standings[next.mentor][next.left_place]
}

// Whether the moves can be made now: each starts where its mentor is, and passes over nobody who
// would have them.
pub spec fn is_exposed(rankings: Rankings, pairing: Pairing, moves: [Move]) -> Bool {
  every move in moves {
    pairing.cutoffs[move.mentor] == move.old_cutoff
      and pairing.mentor_of[left_by(rankings, move)] == move.mentor
      and is_refused_before(rankings, pairing, move.mentor, move.new_cutoff)
  }
}

// Whether none of a mentor's first few choices would leave their partner for that mentor.
pub spec fn is_refused_before(rankings: Rankings, pairing: Pairing, mentor: Int, end: Int) -> Bool {
  every at in 0..end {
    pairing.learner_places[rankings.mentors[mentor][at]] <= rankings.mentor_standings[mentor][at]
  }
}

// Whether the mentors in `moves` have made them, and no other mentor has moved.
pub spec fn is_rotated(before: Pairing, pairing: Pairing, moves: [Move]) -> Bool {
  pairing.cutoffs.size == before.cutoffs.size
    and (every move in moves { pairing.cutoffs[move.mentor] == move.new_cutoff })
    and every mentor, at in before.cutoffs {
      pairing.cutoffs[mentor] == at or any move in moves { move.mentor == mentor }
    }
}

pub proof fn stable_means_refused(rankings: Rankings, pairing: Pairing) {
  require is_stable_in(rankings, pairing)
  claim every mentor, at in pairing.cutoffs {
    is_refused_before(rankings, pairing, mentor, min(at + 1, rankings.mentors[mentor].size))
  }
}

proof fn exposed_can_reseat(rankings: Rankings, pairing: Pairing, moves: [Move]) {
  require is_stable_in(rankings, pairing),
    is_cycle(rankings, moves),
    is_exposed(rankings, pairing, moves)
  claim can_reseat(rankings, pairing.mentor_of, moves, :forward)
}

// A step moves just the learners whom its mentors join.
pub proof fn rotated_means_reseated(
  rankings: Rankings,
  before: Pairing,
  reached: Pairing,
  moves: [Move],
) {
  require is_stable_in(rankings, before), is_stable_in(rankings, reached), is_cycle(rankings, moves)
  require is_exposed(rankings, before, moves), is_rotated(before, reached, moves)
  claim are_reseated(rankings, before.mentor_of, reached.mentor_of, moves, :forward)
  claim every learner, at in reached.learner_places { at <= before.learner_places[learner] }

  prove every move in moves { reached.mentor_of[joined_by(rankings, move)] == move.mentor }
  prove every mentor, at in before.cutoffs { at <= reached.cutoffs[mentor] }
  prove every learner, at in reached.learner_places { at <= before.learner_places[learner] }
}

proof fn rotated_can_reseat(rankings: Rankings, before: Pairing, reached: Pairing, moves: [Move]) {
  require is_stable_in(rankings, before), is_stable_in(rankings, reached), is_cycle(rankings, moves)
  require is_exposed(rankings, before, moves), is_rotated(before, reached, moves)
  claim can_reseat(rankings, reached.mentor_of, moves, :back)

  prove every i, move in moves { can_swap(rankings, reached.mentor_of, move, :back) } by {
    exposed_can_reseat(rankings, before, moves)
    rotated_means_reseated(rankings, before, reached, moves)
    one_swaps(rankings, moves, :forward, before.mentor_of, reached.mentor_of, i)
  }
}

proof fn there_and_back(
  rankings: Rankings,
  before: Pairing,
  reached: Pairing,
  pairing: Pairing,
  moves: [Move],
) {
  require is_stable_in(rankings, before), is_stable_in(rankings, reached), is_cycle(rankings, moves)
  require is_exposed(rankings, before, moves), is_rotated(before, reached, moves)
  require pairing.is_ranked_by(rankings),
    are_reseated(rankings, reached.mentor_of, pairing.mentor_of, moves, :back)
  claim pairing == before

  rotated_means_reseated(rankings, before, reached, moves)
  prove every learner, partner in pairing.mentor_of { partner == before.mentor_of[learner] }
  learners_decide(rankings, pairing, before)
}
