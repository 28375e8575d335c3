// A cycle that's exposed in one stable pairing divides all of them in two: those in which each of
// its mentors has yet to move, and those in which each has. This module has only proofs.

import ./cycle { is_cycle, is_exposed }
import ./moves { Move, after }
import ./opposition { partners_disagree }
import ./pairing { Pairing }
import ./rankings { Rankings }
import ./stability { is_stable_in }

// Whether a pairing lies beyond a cycle, on the way from the mentors' favorite to the learners'.
pub spec fn has_passed(pairing: Pairing, moves: [Move]) -> Bool {
  moves.size > 0
    and 0 <= moves[0].mentor < pairing.cutoffs.size
    and pairing.cutoffs[moves[0].mentor] > moves[0].old_cutoff
}

// Whether every stable pairing has made all of the moves or none of them.
pub spec fn is_indivisible(rankings: Rankings, moves: [Move]) -> Bool {
  every rival: Pairing {
    if is_stable_in(rankings, rival) {
      every move in moves {
        if has_passed(rival, moves) {
          rival.cutoffs[move.mentor] >= move.new_cutoff
        } else {
          rival.cutoffs[move.mentor] <= move.old_cutoff
        }
      }
    }
  }
}

pub proof fn exposed_means_indivisible(rankings: Rankings, pairing: Pairing, moves: [Move]) {
  require is_stable_in(rankings, pairing),
    is_cycle(rankings, moves),
    is_exposed(rankings, pairing, moves)
  claim is_indivisible(rankings, moves)

  prove every rival: Pairing {
    if is_stable_in(rankings, rival) {
      every move in moves {
        if has_passed(rival, moves) {
          rival.cutoffs[move.mentor] >= move.new_cutoff
        } else {
          rival.cutoffs[move.mentor] <= move.old_cutoff
        }
      }
    }
  } by {
    prove every i, move in moves {
      if has_left(rival, move) {
        rival.cutoffs[move.mentor] >= move.new_cutoff and has_left(rival, moves[after(moves, i)])
      }
    } by {
      one_pushes_the_next(rankings, pairing, moves, rival, i)
    }

    prove every i in 0..moves.size { has_left(rival, moves[i]) == has_left(rival, moves[0]) } by {
      // It spreads from the first mentor to this one, and from this one round to the first.
      spreads(moves, rival, 0, i)
      spreads(moves, rival, i, moves.size - 1)
    }
  }
}

spec fn has_left(pairing: Pairing, move: Move) -> Bool {
  0 <= move.mentor < pairing.cutoffs.size and pairing.cutoffs[move.mentor] > move.old_cutoff
}

// A mentor who has left can't stop short, since those learners do better without them. So the
// learner whom they move to has them or someone better, and not the next mentor.
proof fn one_pushes_the_next(
  rankings: Rankings,
  pairing: Pairing,
  moves: [Move],
  rival: Pairing,
  i: Int,
) {
  require is_stable_in(rankings, pairing),
    is_cycle(rankings, moves),
    is_exposed(rankings, pairing, moves)
  require is_stable_in(rankings, rival), 0 <= i < moves.size, has_left(rival, moves[i])
  claim rival.cutoffs[moves[i].mentor] >= moves[i].new_cutoff
    and has_left(rival, moves[after(moves, i)])

  partners_disagree(rankings, pairing, rival)
  partners_disagree(rankings, rival, pairing)
}

proof fn spreads(moves: [Move], rival: Pairing, first: Int, last: Int) {
  require 0 <= first <= last < moves.size
  require every i, move in moves {
    if has_left(rival, move) { has_left(rival, moves[after(moves, i)]) }
  }

  claim if has_left(rival, moves[first]) { has_left(rival, moves[last]) }

  if first < last { spreads(moves, rival, first, last - 1) }
}
