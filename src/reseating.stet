// Makes a cycle's moves in each part of a pairing, or takes them back.

import ./cutoffs { are_best, are_cutoffs, are_received, is_best }
import ./cycle { Move }
import ./pairing { are_places }
import ./rankings { Rankings }
import ./stability { holds, place }

pub type Way = forward | back

// The place of the learner whom the mentor gives up.
pub fn Way.lost(self, move: Move) -> Int {
  if self is :forward { move.left_place } else { move.new_place }
}

// The place of the learner whom they get.
pub fn Way.won(self, move: Move) -> Int {
  if self is :forward { move.new_place } else { move.left_place }
}

pub fn Way.cutoff(self, move: Move) -> Int {
  if self is :forward { move.new_place } else { move.old_place }
}

pub fn move_learners(
  rankings: Rankings,
  moves: [Move],
  way: Way,
  edit mentor_of: List<Int?>,
  edit places: List<Int>,
  edit ranks_received: List<Int>,
) {
  for move in moves {
    at = way.won(move)
    learner = rankings.mentors[move.mentor][at]
    mentor_of[learner] = move.mentor
    places[learner] = rankings.mentor_standings[move.mentor][at]
    ranks_received[learner] = at + 1
  }
}

// This comes first, since it reads the learners' side as it was.
pub fn move_mentors(
  rankings: Rankings,
  moves: [Move],
  way: Way,
  mentor_of: [Int?],
  ranks_received: [Int],
  edit learner_of: List<Int?>,
  edit cutoffs: List<Int>,
) {
  for move in moves {
    ranking = rankings.mentors[move.mentor]
    best = learner_of[move.mentor] else never
    end = min(cutoffs[move.mentor] + 1, way.won(move))
    var at = ranks_received[best] - 1
    while at < end and (at == way.lost(move) or mentor_of[ranking[at]] != move.mentor) { at += 1 }

    learner_of[move.mentor] = ranking[if at < end { at } else { way.won(move) }]
    cutoffs[move.mentor] = way.cutoff(move)
  }
}
