// Makes a cycle's moves in each part of a pairing, or takes them back.

import ./cutoffs { are_best, are_cutoffs, are_received, is_best }
import ./cycle { Move }
import ./pairing { are_places }
import ./rankings { Rankings }
import ./stability { holds, place }

pub type Way = forward | back

// The place of the learner whom the mentor gives up.
pub fn Way.lost(self, move: Move) -> Int {
  if self is :forward { move.left_place } else { move.new_place }
}

// The place of the learner whom they get.
pub fn Way.won(self, move: Move) -> Int {
  if self is :forward { move.new_place } else { move.left_place }
}

pub fn Way.cutoff(self, move: Move) -> Int {
  if self is :forward { move.new_place } else { move.old_place }
}

pub fn move_learners(
  rankings: Rankings,
  moves: [Move],
  way: Way,
  edit mentor_of: List<Int?>,
  edit places: List<Int>,
  edit ranks_received: List<Int>,
) {
  for move in moves {
    at = way.won(move)
    learner = rankings.mentors[move.mentor][at]
    mentor_of[learner] = move.mentor
    places[learner] = rankings.mentor_standings[move.mentor][at]
    ranks_received[learner] = at + 1
  }
}

// This comes first, since it reads the learners' side as it was.
pub fn move_mentors(
  rankings: Rankings,
  moves: [Move],
  way: Way,
  mentor_of: [Int?],
  ranks_received: [Int],
  edit learner_of: List<Int?>,
  edit cutoffs: List<Int>,
) {
  for move in moves {
    learner_of[move.mentor] =
      best_after(rankings, move, way, mentor_of, ranks_received, learner_of[move.mentor])
    cutoffs[move.mentor] = way.cutoff(move)
  }
}

// Returns who a mentor's best learner will be, reading on from the present one.
inline fn best_after(
  rankings: Rankings,
  move: Move,
  way: Way,
  mentor_of: [Int?],
  ranks_received: [Int],
  best: Int?,
) -> Int {
  ranking = rankings.mentors[move.mentor]
  if rankings.capacities[move.mentor] == 1 { return ranking[way.won(move)] }

  for at in ranks_received[best else never] - 1..way.won(move) {
    if at != way.lost(move) and mentor_of[ranking[at]] == move.mentor { return ranking[at] }
  }

  ranking[way.won(move)]
}
