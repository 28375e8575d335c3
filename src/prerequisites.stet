// Works out which earlier rotations each one has to wait for.
//
// A mentor can make a move once they have reached its start, and each learner whom it passes over
// has someone better. Each of those things comes about in just one rotation, if it isn't so from
// the first.

import ./cycle { LatticeRotation, is_cycle, is_exposed, is_rotated, rotated_means_reseated }
import ./favorites { is_favorite }
import ./moves { Move, left_by }
import ./opposition { partners_disagree }
import ./pairing { Pairing }
import ./passing { has_passed, is_indivisible }
import ./rankings { Rankings }
import ./stability { is_stable_in }

// The rotations that brought everyone to where they are, on a walk from the mentors' favorite.
pub type Milestones {
  pub readonly reached: ProofOnly<Pairing>,
  last_move: List<Int?>,
  // `refusing_since[learner][place]` is the rotation that first gave that learner someone at that
  // place or before. The list stops at their first partner's place.
  refusing_since: List<List<Int?>>,
}

pub fn Milestones.new(rankings: Rankings, first: Pairing) -> Milestones {
  proved require is_favorite(rankings, :mentors, first)
  claim result.are_true(rankings, []) and result.reached == first

  Milestones {
    reached: proof_only(first),
    last_move: List.filled(first.cutoffs.size, none),
    refusing_since: first.learner_places.map(place => List<Int?>.filled(place, none)),
  }
}

// Returns the rotations that the next one requires, in order.
pub fn Milestones.required_by(
  self,
  rankings: Rankings,
  rotations: [LatticeRotation],
  moves: [Move],
) -> List<Int> {
  proved require @are_true(rankings, rotations),
    is_cycle(rankings, moves),
    is_exposed(rankings, @reached, moves)
  claim are_prerequisites(rankings, rotations, moves, result)

  var required = List<Int>()
  for done, move in moves {
    invariant are_prerequisites(rankings, rotations, moves[..done], required)

    if @last_move[move.mentor] is some(number) { required.push(number) }
    for at in move.old_cutoff + 1..move.new_cutoff {
      invariant every number in required { 0 <= number < rotations.size }
      invariant every rival: Pairing {
        if is_stable_in(rankings, rival) {
          has_passed_all(rival, rotations, required)
            == (is_unlocked(rankings, rival, moves[..done])
              and is_free_up_to(rankings, rival, move, at))
        }
      }

      since = @refusing_since[rankings.mentors[move.mentor][at]]
      standing = rankings.mentor_standings[move.mentor][at]
      if standing < since.size and since[standing] is some(number) { required.push(number) }
    }
  }

  required.sort()
  required.dedup()
  required
}

// Takes note of the last of `rotations`, which led to `reached`.
pub fn Milestones.record(
  edit self,
  rankings: Rankings,
  rotations: [LatticeRotation],
  reached: Pairing,
) {
  spec last = rotations.size - 1
  proved require last >= 0, @are_true(rankings, rotations[..last]), is_stable_in(rankings, reached)
  proved require is_cycle(rankings, rotations[last].moves),
    is_exposed(rankings, @reached, rotations[last].moves),
    is_rotated(@reached, reached, rotations[last].moves),
    is_indivisible(rankings, rotations[last].moves)
  claim @are_true(rankings, rotations) and @reached == reached

  spec before = @reached
  number = rotations.size - 1
  moves = rotations[number].moves
  proof learners_gain_together(rankings, before, reached, moves)
  for done, move in moves {
    invariant @last_move.size == rankings.mentors.size
      and @refusing_since.size == rankings.learners.size
    invariant every mentor, entry in @last_move {
      entry
        == if any i in 0..done { moves[i].mentor == mentor } {
          some(number)
        } else {
          old @last_move[mentor]
        }
    }

    invariant every learner, since in @refusing_since {
      since.size == old @refusing_since[learner].size and every place, entry in since {
        entry
          == if reached.learner_places[learner] <= place < before.learner_places[learner]
              and any i in 0..done { left_by(rankings, moves[i]) == learner } {
                some(number)
              } else {
                old @refusing_since[learner][place]
              }
      }
    }

    learner = rankings.mentors[move.mentor][move.left_place]
    former_place = rankings.mentor_standings[move.mentor][move.left_place]
    prove former_place == before.learner_places[learner]
    @last_move[move.mentor] = number
    @refusing_since[learner][reached.learner_places[learner]..former_place].fill(number)
  }

  @reached = proof_only(reached)
}

// Whether a stable pairing has passed each milestone just when it has come as far as that says.
pub spec fn Milestones.are_true(self, rankings: Rankings, rotations: [LatticeRotation]) -> Bool {
  is_stable_in(rankings, @reached)
    and @last_move.size == rankings.mentors.size
    and @refusing_since.size == rankings.learners.size
    and (every entry in @last_move { is_known(rotations, entry) })
    and (every learner, since in @refusing_since {
      @reached.learner_places[learner] <= since.size
        and every entry in since { is_known(rotations, entry) }
    })
    and every rival: Pairing {
      if is_stable_in(rankings, rival) {
        (every mentor, entry in @last_move {
          has_reached(rival, rotations, entry)
            == (rival.cutoffs[mentor] >= @reached.cutoffs[mentor])
        })
          and every learner, since in @refusing_since {
            rival.learner_places[learner] <= since.size
              and every place in @reached.learner_places[learner]..since.size {
                has_reached(rival, rotations, since[place])
                  == (rival.learner_places[learner] <= place)
              }
          }
      }
    }
}

spec fn is_known(rotations: [LatticeRotation], milestone: Int?) -> Bool {
  if milestone is some(number) { 0 <= number < rotations.size } else { true }
}

spec fn has_reached(pairing: Pairing, rotations: [LatticeRotation], milestone: Int?) -> Bool {
  if milestone is some(number) { has_passed(pairing, rotations[number].moves) } else { true }
}

// Whether `required` names earlier rotations, and passing those is just what unlocks the moves.
pub spec fn are_prerequisites(
  rankings: Rankings,
  earlier: [LatticeRotation],
  moves: [Move],
  required: [Int],
) -> Bool {
  (every number in required { 0 <= number < earlier.size }) and every rival: Pairing {
    if is_stable_in(rankings, rival) {
      has_passed_all(rival, earlier, required) == is_unlocked(rankings, rival, moves)
    }
  }
}

pub spec fn has_passed_all(pairing: Pairing, rotations: [LatticeRotation], numbers: [Int]) -> Bool {
  every number in numbers { has_passed(pairing, rotations[number].moves) }
}

pub spec fn is_unlocked(rankings: Rankings, pairing: Pairing, moves: [Move]) -> Bool {
  every move in moves { is_free_up_to(rankings, pairing, move, move.new_cutoff) }
}

// Whether a mentor has reached a move's start, and is refused from there until the place `end`.
pub spec fn is_free_up_to(rankings: Rankings, pairing: Pairing, move: Move, end: Int) -> Bool {
  pairing.cutoffs[move.mentor] >= move.old_cutoff and every at in move.old_cutoff + 1..end {
    pairing.learner_places[rankings.mentors[move.mentor][at]]
      <= rankings.mentor_standings[move.mentor][at]
  }
}

// A rotation divides the stable pairings for its learners as it does for its mentors.
pub proof fn learners_gain_together(
  rankings: Rankings,
  before: Pairing,
  reached: Pairing,
  moves: [Move],
) {
  require is_stable_in(rankings, before), is_stable_in(rankings, reached), is_cycle(rankings, moves)
  require is_exposed(rankings, before, moves),
    is_rotated(before, reached, moves),
    is_indivisible(rankings, moves)
  claim every learner, at in before.learner_places {
    reached.learner_places[learner] == at
      or reached.learner_places[learner] < at
        and any move in moves { left_by(rankings, move) == learner }
  }

  claim every rival: Pairing {
    if is_stable_in(rankings, rival) {
      every move in moves {
        learner = left_by(rankings, move)
        if has_passed(rival, moves) {
          rival.learner_places[learner] <= reached.learner_places[learner]
        } else {
          rival.learner_places[learner] >= before.learner_places[learner]
        }
      }
    }
  } by {
    partners_disagree(rankings, rival, before)
    partners_disagree(rankings, reached, rival)
  }

  rotated_means_reseated(rankings, before, reached, moves)
}
