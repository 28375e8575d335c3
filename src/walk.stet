// Walks from the mentors' favorite pairing to the learners', one cycle at a time.
//
// Each mentor points to the next learner who would have them, and so to that learner's mentor.
// Following the pointers leads round a cycle. The path that led there is still good once the cycle
// is made, and a learner who refuses a mentor always will, so the whole walk reads each ranking
// once.

import ./cycle {
  displaces, is_cycle, is_exposed, is_refused_before, is_rotated, rotate, stable_means_refused,
}
import ./loads { load_of_nobody }
import ./moves { Move, is_move, joined_by, left_by }
import ./opposition { cutoff_decides, partners_disagree }
import ./pairing { Pairing }
import ./rankings { Rankings }
import ./stability { is_stable_in }

pub type Walk {
  pub readonly pairing: Pairing,
  // A stable pairing in which each mentor on the path is further down, so none of them is stuck.
  pub readonly goal: ProofOnly<Pairing>,
  // How many of each mentor's first choices are known to refuse them.
  refusals: List<Int>,
  path: List<Move>,
  index_in_path: List<Int?>,
}

pub fn Walk.new(rankings: Rankings, take pairing: Pairing, goal: ProofOnly<Pairing>) -> Walk {
  proved require is_stable_in(rankings, pairing), is_stable_in(rankings, goal)
  claim result.is_sound(rankings) and result.pairing == old pairing and result.goal == goal

  count = rankings.mentors.size
  Walk {
    pairing,
    goal,
    refusals: List.filled(count, 0),
    path: [],
    index_in_path: List.filled(count, none),
  }
}

// Makes a cycle that the mentor `start` is in or is waiting on, and returns it. They must be given
// as `start` again until they have moved.
pub fn Walk.advance(edit self, rankings: Rankings, start: Int) -> List<Move> {
  proved require @is_sound(rankings), @can_move(start)
  claim @is_sound(rankings) and @goal == old @goal
  claim is_cycle(rankings, result)
    and is_exposed(rankings, old @pairing, result)
    and is_rotated(old @pairing, @pairing, result)
  claim every learner, at in @pairing.learner_places { at <= old @pairing.learner_places[learner] }

  first = @extend_to_cycle(rankings, start)
  spec whole = @path
  var moves = @path.split_off(first)

  // The first mentor loses the learner whom the last one joins, and not the one who led to them.
  moves[0].left_place = @place_lost_to(rankings, moves[moves.size - 1])
  for at, move in moves {
    invariant @index_in_path.size == rankings.mentors.size
    invariant every i in 0..whole.size {
      @index_in_path[whole[i].mentor] == if first <= i < first + at { none } else { some(i) }
    }

    invariant every mentor, index in @index_in_path {
      if index is some(i) { 0 <= i < whole.size and whole[i].mentor == mentor }
    }

    @index_in_path[move.mentor] = none
  }

  // The move that led into the cycle was to a learner who is about to do better.
  if @path.pop() is some(stale) { @index_in_path[stale.mentor] = none }
  prove every i, move in moves {
    move == Move { ..whole[first + i], left_place: move.left_place }
      and (i == 0 or move == whole[first + i])
  }

  spec before = @pairing
  rotate(rankings, edit @pairing, moves)
  prove every i in 0..first { @pairing.cutoffs[whole[i].mentor] == whole[i].old_cutoff }

  prove every i in 0..first {
    @pairing.mentor_of[left_by(rankings, whole[i])] == whole[i].mentor
  } by {
    cutoff_decides(rankings, before, @pairing, whole[i].mentor)
  }

  prove every i, move in @path {
    @pairing.cutoffs[whole[i + 1].mentor] == whole[i + 1].old_cutoff
      and @pairing.mentor_of[joined_by(rankings, move)] == whole[i + 1].mentor
  }

  moves
}

// Follows the pointers until one leads back into the path, and returns where.
fn Walk.extend_to_cycle(edit self, rankings: Rankings, start: Int) -> Int {
  proved require @is_sound(rankings), @can_move(start)
  claim @is_sound(rankings) and @pairing == old @pairing and @goal == old @goal
  claim 0 <= result < @path.size
    and @pairing.mentor_of[joined_by(rankings, @path[@path.size - 1])] == @path[result].mentor

  loop {
    decreases @index_in_path.count(index => index is none)

    mentor = if @path.last() is some(last) { @displaced_by(rankings, last) } else { start }
    if @index_in_path[mentor] is some(index) { return index }

    new_cutoff = @next_acceptance(rankings, mentor)
    @index_in_path[mentor] = @path.size
    old_cutoff = @pairing.cutoffs[mentor]
    left_place = if @path.last() is some(last) {
      @place_lost_to(rankings, last)
    } else {
      old_cutoff
    }

    @path.push(Move { mentor, old_cutoff, new_cutoff, left_place })
  }
}

fn Walk.displaced_by(self, rankings: Rankings, move: Move) -> Int {
  proved require @is_sound(rankings), @is_open(rankings, move)
  claim @pairing.mentor_of[joined_by(rankings, move)] == result and @can_move(result)

  // The learner does at least this well in the goal, so they have a mentor who does worse there.
  proof stable_means_refused(rankings, @goal)
  proof partners_disagree(rankings, @pairing, @goal)
  proof partners_disagree(rankings, @goal, @pairing)
  learner = rankings.mentors[move.mentor][move.new_cutoff]
  @pairing.mentor_of[learner] else never
}

// Returns the place that the learner whom a move joins has with their present mentor.
fn Walk.place_lost_to(self, rankings: Rankings, move: Move) -> Int {
  proved require is_stable_in(rankings, @pairing), is_move(rankings, move)
  claim if @pairing.mentor_of[joined_by(rankings, move)] is some(mentor) {
    0 <= result <= @pairing.cutoffs[mentor]
      and result < rankings.mentors[mentor].size
      and rankings.mentors[mentor][result] == joined_by(rankings, move)
      and rankings.mentor_standings[mentor][result]
        == @pairing.learner_places[joined_by(rankings, move)]
  }

  @pairing.ranks_received[rankings.mentors[move.mentor][move.new_cutoff]] - 1
}

// Returns the place of a mentor's first choice who would leave their partner for that mentor.
fn Walk.next_acceptance(edit self, rankings: Rankings, mentor: Int) -> Int {
  proved require @is_sound(rankings), @can_move(mentor)
  claim @is_sound(rankings) and identical(self, Walk { ..old self, refusals: @refusals })
  claim @is_open(rankings, Move {
    mentor,
    old_cutoff: @pairing.cutoffs[mentor],
    new_cutoff: result,
    left_place: @pairing.cutoffs[mentor],
  })

  // Their partner in the goal would have them, if nobody earlier will.
  proof partners_disagree(rankings, @pairing, @goal)
  prove @pairing.cutoffs[mentor] >= 0 by { load_of_nobody(@pairing.mentor_of, mentor) }

  ranking = rankings.mentors[mentor]
  standings = rankings.mentor_standings[mentor]
  for at in @refusals[mentor]..ranking.size {
    if standings[at] < @pairing.learner_places[ranking[at]] {
      @refusals[mentor] = at
      return at
    }
  }

  never
}

pub spec fn Walk.is_sound(self, rankings: Rankings) -> Bool {
  is_stable_in(rankings, @pairing)
    and is_stable_in(rankings, @goal)
    and @refusals.size == rankings.mentors.size
    and @index_in_path.size == rankings.mentors.size
    and (every mentor, count in @refusals {
      0 <= count <= rankings.mentors[mentor].size
        and is_refused_before(rankings, @pairing, mentor, count)
    })
    and (every i, move in @path {
      @is_open(rankings, move) and @index_in_path[move.mentor] == i
    })
    and (every i in 1..@path.size { displaces(rankings, @path[i - 1], @path[i]) })
    and every mentor, index in @index_in_path {
      if index is some(i) { 0 <= i < @path.size and @path[i].mentor == mentor }
    }
}

pub spec fn Walk.can_move(self, mentor: Int) -> Bool {
  0 <= mentor < min(@pairing.cutoffs.size, @goal.cutoffs.size)
    and @pairing.cutoffs[mentor] < @goal.cutoffs[mentor]
}

// Whether a move takes a mentor from where they are to the first choice who would have them.
spec fn Walk.is_open(self, rankings: Rankings, move: Move) -> Bool {
  is_move(rankings, move)
    and @can_move(move.mentor)
    and @pairing.cutoffs[move.mentor] == move.old_cutoff
    and @pairing.mentor_of[left_by(rankings, move)] == move.mentor
    and is_refused_before(rankings, @pairing, move.mentor, move.new_cutoff)
    and rankings.mentor_standings[move.mentor][move.new_cutoff]
      < @pairing.learner_places[joined_by(rankings, move)]
}
