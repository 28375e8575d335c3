// Makes a cycle's moves in each part of a pairing, or takes them back.

part of pairing

pub type Way = forward | back

internal fn Pairing.reseat(edit self, rankings: Rankings, moves: [Move], way: Way) {
  proved require @is_ranked_by(rankings), can_reseat(rankings, @mentor_of, moves, way)
  claim @is_ranked_by(rankings)
  claim are_reseated(rankings, old @mentor_of, @mentor_of, moves, way)
  claim have_new_cutoffs(old @cutoffs, @cutoffs, moves, way)

  spec before = self
  move_mentors(rankings, moves, way, @mentor_of, @ranks_received, edit @learner_of, edit @cutoffs)
  move_learners(rankings, moves, way, edit @mentor_of, edit @learner_places, edit @ranks_received)
  proof reseating_keeps_mentors(rankings, moves, way, before, @mentor_of, @learner_of, @cutoffs)
  proof parts_are_sound(rankings, @mentor_of, @learner_of, @learner_places, @ranks_received)
}

// The place of the learner whom the mentor gives up.
fn Way.lost(self, move: Move) -> Int {
  if self is :forward { move.left_place } else { move.new_cutoff }
}

// The place of the learner whom they get.
fn Way.won(self, move: Move) -> Int {
  if self is :forward { move.new_cutoff } else { move.left_place }
}

fn Way.cutoff(self, move: Move) -> Int {
  if self is :forward { move.new_cutoff } else { move.old_cutoff }
}

fn move_learners(
  rankings: Rankings,
  moves: [Move],
  way: Way,
  edit mentor_of: List<Int?>,
  edit places: List<Int>,
  edit ranks_received: List<Int>,
) {
  proved require are_places(rankings.learners, mentor_of, places),
    are_received(rankings.mentors, mentor_of, ranks_received)
  proved require (every move in moves { is_move(rankings, move) }),
    moves.all_distinct(move => way.taken(rankings, move))
  claim are_places(rankings.learners, mentor_of, places),
    are_received(rankings.mentors, mentor_of, ranks_received)
  claim are_reseated(rankings, old mentor_of, mentor_of, moves, way)

  for move in moves {
    at = way.won(move)
    learner = rankings.mentors[move.mentor][at]
    mentor_of[learner] = move.mentor
    places[learner] = rankings.mentor_standings[move.mentor][at]
    ranks_received[learner] = at + 1
  }
}

// This comes first, since it reads the learners' side as it was.
fn move_mentors(
  rankings: Rankings,
  moves: [Move],
  way: Way,
  mentor_of: [Int?],
  ranks_received: [Int],
  edit learner_of: List<Int?>,
  edit cutoffs: List<Int>,
) {
  proved require can_reseat(rankings, mentor_of, moves, way),
    cutoffs.size == rankings.mentors.size,
    learner_of.size == cutoffs.size
  proved require are_best(rankings.mentors, mentor_of, learner_of),
    are_received(rankings.mentors, mentor_of, ranks_received)
  claim have_new_cutoffs(old cutoffs, cutoffs, moves, way)
  claim will_be_best(rankings, mentor_of, old learner_of, learner_of, moves, way)

  for done, move in moves {
    invariant every mentor in 0..rankings.mentors.size {
      (any i in 0..done { moves[i].mentor == mentor })
        or cutoffs[mentor] == old cutoffs[mentor] and learner_of[mentor] == old learner_of[mentor]
    }

    learner_of[move.mentor] =
      best_after(rankings, move, way, mentor_of, ranks_received, learner_of[move.mentor])
    cutoffs[move.mentor] = way.cutoff(move)
  }
}

// Returns who a mentor's best learner will be, reading on from the present one.
inline fn best_after(
  rankings: Rankings,
  move: Move,
  way: Way,
  mentor_of: [Int?],
  ranks_received: [Int],
  best: Int?,
) -> Int {
  proved require can_swap(rankings, mentor_of, move, way),
    are_received(rankings.mentors, mentor_of, ranks_received)
  proved require is_best(rankings.mentors[move.mentor], mentor_of, move.mentor, best)
  claim is_best_after(rankings, mentor_of, move, way, result)

  ranking = rankings.mentors[move.mentor]
  prove best is some(learner) and ranks_received.get(learner) == place(ranking, best) + 1

  // The search would give the same answer, but would read every choice that the mentor passes over,
  // at each step of a listing. README.md promises that a `Market`'s steps don't.
  proof load_of_one(mentor_of, move.mentor, way.given_up(rankings, move))
  if rankings.capacities[move.mentor] == 1 { return ranking[way.won(move)] }

  for at in ranks_received[best else never] - 1..way.won(move) {
    if at != way.lost(move) and mentor_of[ranking[at]] == move.mentor { return ranking[at] }
  }

  ranking[way.won(move)]
}

// These three are `lost`, `won` and `cutoff` for the specs below, which mustn't call ordinary code.
// A caller's release wouldn't take that to return, and so couldn't prove that any loop ends.
spec fn Way.place_lost(self, move: Move) -> Int {
  if self is :forward { move.left_place } else { move.new_cutoff }
}

spec fn Way.place_won(self, move: Move) -> Int {
  if self is :forward { move.new_cutoff } else { move.left_place }
}

spec fn Way.cutoff_after(self, move: Move) -> Int {
  if self is :forward { move.new_cutoff } else { move.old_cutoff }
}

spec fn Way.given_up(self, rankings: Rankings, move: Move) -> Int {
  rankings.mentors[move.mentor][@place_lost(move)]
}

spec fn Way.taken(self, rankings: Rankings, move: Move) -> Int {
  rankings.mentors[move.mentor][@place_won(move)]
}

// Whether different mentors can each make their swap, and they take just the learners that they
// give up.
pub spec fn can_reseat(rankings: Rankings, mentor_of: [Int?], moves: [Move], way: Way) -> Bool {
  (every move in moves { can_swap(rankings, mentor_of, move, way) })
    and moves.all_distinct(move => move.mentor)
    and moves.all_distinct(move => way.taken(rankings, move))
    and every i, move in moves {
      way.taken(rankings, move) == way.given_up(rankings, moves[way.giver(moves, i)])
        and way.given_up(rankings, move) == way.taken(rankings, moves[way.taker(moves, i)])
    }
}

spec fn Way.giver(self, moves: [Move], i: Int) -> Int {
  if self is :forward { after(moves, i) } else { previous(moves, i) }
}

spec fn Way.taker(self, moves: [Move], i: Int) -> Int {
  if self is :forward { previous(moves, i) } else { after(moves, i) }
}

// Whether a full mentor has the one learner and not the other, and will end with that cutoff.
pub spec fn can_swap(rankings: Rankings, mentor_of: [Int?], move: Move, way: Way) -> Bool {
  is_move(rankings, move)
    and mentor_of.size == rankings.learners.size
    and load(mentor_of, move.mentor) == rankings.capacities[move.mentor]
    and mentor_of[way.given_up(rankings, move)] == move.mentor
    and mentor_of[way.taken(rankings, move)] != move.mentor
    and will_hold(
      rankings,
      mentor_of,
      move,
      way,
      rankings.mentors[move.mentor][way.cutoff_after(move)],
    )
    and every learner, partner in mentor_of {
      if partner == move.mentor and learner != way.given_up(rankings, move) {
        place(rankings.mentors[move.mentor], learner) <= way.cutoff_after(move)
      }
    }
}

spec fn will_hold(
  rankings: Rankings,
  mentor_of: [Int?],
  move: Move,
  way: Way,
  learner: Int,
) -> Bool {
  learner == way.taken(rankings, move)
    or learner != way.given_up(rankings, move) and holds(mentor_of, move.mentor, learner)
}

spec fn is_best_after(
  rankings: Rankings,
  mentor_of: [Int?],
  move: Move,
  way: Way,
  best: Int?,
) -> Bool {
  opaque
  is_move(rankings, move)
    and best is some(learner)
    and will_hold(rankings, mentor_of, move, way, learner)
    and place(rankings.mentors[move.mentor], best) <= way.place_won(move)
    and every at in 0..place(rankings.mentors[move.mentor], best) {
      not will_hold(rankings, mentor_of, move, way, rankings.mentors[move.mentor][at])
    }
}

spec fn will_be_best(
  rankings: Rankings,
  mentor_of: [Int?],
  before: [Int?],
  learner_of: [Int?],
  moves: [Move],
  way: Way,
) -> Bool {
  learner_of.size == before.size
    and (every move in moves {
      is_best_after(rankings, mentor_of, move, way, learner_of[move.mentor])
    })
    and every mentor, best in learner_of {
      best == before[mentor] or any move in moves { move.mentor == mentor }
    }
}

pub spec fn have_new_cutoffs(before: [Int], cutoffs: [Int], moves: [Move], way: Way) -> Bool {
  cutoffs.size == before.size
    and (every move in moves { cutoffs[move.mentor] == way.cutoff_after(move) })
    and every mentor, cutoff in cutoffs {
      cutoff == before[mentor] or any move in moves { move.mentor == mentor }
    }
}

// Whether the learners who are taken have their new mentors, and no other learner has moved.
pub spec fn are_reseated(
  rankings: Rankings,
  before: [Int?],
  mentor_of: [Int?],
  moves: [Move],
  way: Way,
) -> Bool {
  mentor_of.size == before.size
    and (every move in moves { mentor_of[way.taken(rankings, move)] == move.mentor })
    and every learner, partner in mentor_of {
      partner == before[learner] or any move in moves { way.taken(rankings, move) == learner }
    }
}

// Each mentor in the cycle swaps one learner for another, and the other mentors keep theirs.
proof fn reseating_keeps_mentors(
  rankings: Rankings,
  moves: [Move],
  way: Way,
  before: Pairing,
  mentor_of: [Int?],
  learner_of: [Int?],
  cutoffs: [Int],
) {
  require before.is_ranked_by(rankings), can_reseat(rankings, before.mentor_of, moves, way)
  require are_reseated(rankings, before.mentor_of, mentor_of, moves, way),
    have_new_cutoffs(before.cutoffs, cutoffs, moves, way)
  require will_be_best(rankings, before.mentor_of, before.learner_of, learner_of, moves, way)
  claim are_cutoffs(rankings, mentor_of, cutoffs), are_best(rankings.mentors, mentor_of, learner_of)

  unfold are_best(rankings.mentors, before.mentor_of, before.learner_of)
  prove every mentor in 0..rankings.mentors.size {
    is_read_right(rankings, mentor_of, mentor, learner_of[mentor], cutoffs[mentor])
  } by {
    if moves.find_where(move => move.mentor == mentor) is some(i) {
      one_swaps(rankings, moves, way, before.mentor_of, mentor_of, i)
      swap_is_read_right(rankings, moves[i], way, before.mentor_of, mentor_of, learner_of[mentor])
    } else {
      same_is_read_right(rankings, before, mentor_of, mentor)
    }
  }

  prove are_known(mentor_of, rankings.mentors.size)
}

spec fn is_read_right(
  rankings: Rankings,
  mentor_of: [Int?],
  mentor: Int,
  best: Int?,
  cutoff: Int,
) -> Bool {
  opaque
  0 <= mentor < rankings.mentors.size
    and load(mentor_of, mentor) <= rankings.capacities[mentor]
    and is_best(rankings.mentors[mentor], mentor_of, mentor, best)
    and is_cutoff(rankings, mentor_of, mentor, cutoff)
}

pub proof fn one_swaps(
  rankings: Rankings,
  moves: [Move],
  way: Way,
  before: [Int?],
  mentor_of: [Int?],
  i: Int,
) {
  require can_reseat(rankings, before, moves, way),
    are_reseated(rankings, before, mentor_of, moves, way),
    0 <= i < moves.size
  claim every learner, partner in mentor_of {
    (partner == moves[i].mentor) == will_hold(rankings, before, moves[i], way, learner)
  }
}

proof fn swap_is_read_right(
  rankings: Rankings,
  move: Move,
  way: Way,
  before: [Int?],
  mentor_of: [Int?],
  best: Int?,
) {
  require can_swap(rankings, before, move, way),
    is_best_after(rankings, before, move, way, best),
    mentor_of.size == before.size
  require every learner, partner in mentor_of {
    (partner == move.mentor) == will_hold(rankings, before, move, way, learner)
  }

  claim is_read_right(rankings, mentor_of, move.mentor, best, way.cutoff_after(move))

  load_after_a_swap(
    before,
    mentor_of,
    move.mentor,
    way.given_up(rankings, move),
    way.taken(rankings, move),
  )
}

proof fn same_is_read_right(rankings: Rankings, before: Pairing, mentor_of: [Int?], mentor: Int) {
  require before.is_ranked_by(rankings),
    mentor_of.size == before.mentor_of.size,
    0 <= mentor < rankings.mentors.size
  require every learner, partner in mentor_of {
    (partner == mentor) == (before.mentor_of[learner] == mentor)
  }

  claim is_read_right(
    rankings,
    mentor_of,
    mentor,
    before.learner_of[mentor],
    before.cutoffs[mentor],
  )

  unfold are_best(rankings.mentors, before.mentor_of, before.learner_of)
  load_of_subset(before.mentor_of, mentor_of, mentor)
}
