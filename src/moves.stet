// One mentor's part in a cycle of partner exchanges.

import ./rankings { Rankings }

// A mentor's cutoff moves down their ranking. They join the learner who is at the new one, and
// leave the one at `left_place`, who needn't be their worst.
pub data Move { mentor: Int, old_cutoff: Int, new_cutoff: Int, left_place: Int }

pub spec fn is_move(rankings: Rankings, move: Move) -> Bool {
  0 <= move.mentor < rankings.mentors.size
    and 0 <= move.left_place <= move.old_cutoff
    and move.old_cutoff < move.new_cutoff < rankings.mentors[move.mentor].size
}

pub spec fn left_by(rankings: Rankings, move: Move) -> Int {
  rankings.mentors[move.mentor][move.left_place]
}

pub spec fn joined_by(rankings: Rankings, move: Move) -> Int {
  rankings.mentors[move.mentor][move.new_cutoff]
}

pub spec fn after(moves: [Move], i: Int) -> Int {
  if i == moves.size - 1 { 0 } else { i + 1 }
}

pub spec fn previous(moves: [Move], i: Int) -> Int {
  if i == 0 { moves.size - 1 } else { i - 1 }
}
