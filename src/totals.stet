// Each rotation changes the total rank by a fixed amount, whichever pairing it's made in.

import ./choices { max_choices, place }
import ./closure { cost_of, includes }
import ./cycle { is_cycle }
import ./lattice { Lattice, is_step }
import ./moves { Move, after, joined_by, left_by, previous }
import ./pairing { Pairing, total_in, total_is_bounded }
import ./rankings { Rankings }
import ./route { last_has_made, place_by, route_ends, route_step, step_for_learners }
import ./seating { rank_given_to_partner, rank_received, sum_of_ranks }
import ./stability { is_stable_in }
import ./sums { same_people_count, sums_add }

// Returns what each rotation adds to the total.
pub fn changes_in_total(lattice: Lattice) -> List<Int> {
  claim are_changes(lattice, result) by {
    prove every pairing: Pairing {
      if is_stable_in(lattice.rankings, pairing) { adds_up(lattice, result, pairing) }
    } by {
      changes_add_up(lattice, result, pairing)
    }
  }

  prove every number, rotation in lattice.rotations {
    fits_an_int(change_of(lattice.rankings, rotation.moves))
  } by {
    change_is_bounded(lattice, number)
  }

  lattice.rotations.map(rotation => change_in_total(lattice.rankings, rotation.moves))
}

// Every learner in a rotation is left by one of its mentors and joined by another, so both sides'
// changes can be read off the mentors' moves.
fn change_in_total(rankings: Rankings, moves: [Move]) -> Int {
  proved require is_cycle(rankings, moves), fits_an_int(change_of(rankings, moves))
  claim result == change_of(rankings, moves)

  var change: i128 = 0
  for done, move in moves {
    invariant change == change_of(rankings, moves[..done])

    standings = rankings.mentor_standings[move.mentor]
    change += move.new_cutoff
      - move.left_place
      + standings[move.new_cutoff]
      - standings[move.left_place]
  }

  Int(change)
}

pub spec fn are_changes(lattice: Lattice, changes: [Int]) -> Bool {
  changes.size == lattice.rotations.size and every pairing: Pairing {
    if is_stable_in(lattice.rankings, pairing) { adds_up(lattice, changes, pairing) }
  }
}

spec fn adds_up(lattice: Lattice, changes: [Int], pairing: Pairing) -> Bool {
  total_in(lattice.rankings, pairing)
    == total_in(lattice.rankings, lattice.mentors_favorite)
      + cost_of(changes, made_by(lattice, pairing))
}

// The set of the rotations that a pairing has made.
pub spec fn made_by(lattice: Lattice, pairing: Pairing) -> [Bool] {
  claim result.size == lattice.rotations.size
  claim every number, flag in result { flag == lattice.has_made(pairing, number) }

  range_list(0, lattice.rotations.size).map(number => lattice.has_made(pairing, number))
}

spec fn change_of(rankings: Rankings, moves: [Move]) -> Int {
  moves.sum(
    move => both_ranks(rankings, move.mentor, move.new_cutoff)
      - both_ranks(rankings, move.mentor, move.left_place)
  )
}

// What a mentor and their choice `at` add to the total, if they have such a choice.
spec fn both_ranks(rankings: Rankings, mentor: Int, at: Int) -> Int {
  if 0 <= mentor < rankings.mentor_standings.size
      and 0 <= at < rankings.mentor_standings[mentor].size {
    at + 1 + rankings.mentor_standings[mentor][at] + 1
  } else {
    0
  }
}

// The same, for a learner and their choice `at`.
spec fn ranks_with(rankings: Rankings, learner: Int, at: Int) -> Int {
  opaque
  if 0 <= learner < rankings.learners.size and 0 <= at < rankings.learners[learner].size {
    at + 1 + place(rankings.mentors[rankings.learners[learner][at]], learner) + 1
  } else {
    0
  }
}

// What a learner's pair adds once those of a pairing's rotations that are among the first `count`
// are made.
spec fn share_by(lattice: Lattice, pairing: Pairing, count: Int, learner: Int) -> Int {
  ranks_with(lattice.rankings, learner, place_by(lattice, pairing, count, learner))
}

spec fn total_by(lattice: Lattice, pairing: Pairing, count: Int) -> Int {
  range_list(0, lattice.rankings.learners.size)
    .sum(learner => share_by(lattice, pairing, count, learner))
}

proof fn changes_add_up(lattice: Lattice, changes: [Int], pairing: Pairing) {
  require is_stable_in(lattice.rankings, pairing), changes.size == lattice.rotations.size
  require every number, change in changes {
    change == change_of(lattice.rankings, lattice.rotations[number].moves)
  }

  claim adds_up(lattice, changes, pairing)

  route_ends(lattice, pairing)
  total_is_of_pairs(lattice.rankings, pairing)
  total_is_of_pairs(lattice.rankings, lattice.mentors_favorite)
  prove total_by(lattice, pairing, 0) == total_in(lattice.rankings, lattice.mentors_favorite)
  prove total_by(lattice, pairing, changes.size) == total_in(lattice.rankings, pairing)
  prove every number, change in changes {
    total_by(lattice, pairing, number + 1) - total_by(lattice, pairing, number)
      == if includes(made_by(lattice, pairing), number) { change } else { 0 }
  } by {
    one_change(lattice, pairing, number)
  }

  steps_add_up(
    changes,
    made_by(lattice, pairing),
    changes.size,
    count => total_by(lattice, pairing, count),
  )
}

spec fn fits_an_int(change: Int) -> Bool { -(1 << 63) <= change < 1 << 63 }

// It's the difference between two stable pairings' totals.
proof fn change_is_bounded(lattice: Lattice, number: Int) {
  require 0 <= number < lattice.rotations.size
  claim fits_an_int(change_of(lattice.rankings, lattice.rotations[number].moves))

  last_has_made(lattice, number)
  one_change(lattice, lattice.learners_favorite, number)
  total_by_is_bounded(lattice, number)
  total_by_is_bounded(lattice, number + 1)
}

proof fn total_by_is_bounded(lattice: Lattice, count: Int) {
  require 0 <= count <= lattice.rotations.size
  claim 0 <= total_by(lattice, lattice.learners_favorite, count) <= 4 * max_choices

  station = lattice.stations[count]
  route_ends(lattice, station)
  total_is_of_pairs(lattice.rankings, station)
  prove total_by(lattice, lattice.learners_favorite, count) == total_in(lattice.rankings, station)
  total_is_bounded(lattice.rankings, station)
}

proof fn steps_add_up(changes: [Int], set: [Bool], count: Int, total: fn(Int) -> Int) {
  require 0 <= count <= changes.size,
    every number, change in changes {
      total(number + 1) - total(number) == if includes(set, number) { change } else { 0 }
    }

  claim total(count) - total(0)
    == range_list(0, count).sum(item => if includes(set, item) { changes[item] } else { 0 })

  if count > 0 { steps_add_up(changes, set, count - 1, total) }
}

proof fn one_change(lattice: Lattice, pairing: Pairing, number: Int) {
  require is_stable_in(lattice.rankings, pairing), 0 <= number < lattice.rotations.size
  claim total_by(lattice, pairing, number + 1) - total_by(lattice, pairing, number)
    == if lattice.has_made(pairing, number) {
      change_of(lattice.rankings, lattice.rotations[number].moves)
    } else {
      0
    }

  route_step(lattice, pairing, number)
  if lattice.has_made(pairing, number) {
    moves = lattice.rotations[number].moves
    prove moves.all_distinct(move => left_by(lattice.rankings, move))
        and moves.all_distinct(move => joined_by(lattice.rankings, move)) by {
      step_for_learners(
        lattice.rankings,
        lattice.stations[number],
        lattice.stations[number + 1],
        moves,
        pairing,
      )
    }

    prove every move in moves {
      lattice.rankings.mentor_standings[move.mentor][move.left_place]
        < lattice.rankings.learners[left_by(lattice.rankings, move)].size
    } by {
      unfold is_step(
        lattice.rankings,
        lattice.stations[number],
        lattice.stations[number + 1],
        moves,
      )
    }

    only_movers_count(
      lattice.rankings,
      moves,
      learner => share_by(lattice, pairing, number, learner),
      learner => share_by(lattice, pairing, number + 1, learner),
    )
  } else {
    sum_same(
      range_list(0, lattice.rankings.learners.size),
      learner => share_by(lattice, pairing, number, learner),
      learner => share_by(lattice, pairing, number + 1, learner),
    )
  }
}

// The learners whom a cycle leaves are those whom it joins, and nobody else's share changes.
proof fn only_movers_count(
  rankings: Rankings,
  moves: [Move],
  before: fn(Int) -> Int,
  reached: fn(Int) -> Int,
) {
  require is_cycle(rankings, moves),
    moves.all_distinct(move => left_by(rankings, move)),
    moves.all_distinct(move => joined_by(rankings, move))
  require every move in moves {
    standings = rankings.mentor_standings[move.mentor]
    standings[move.left_place] < rankings.learners[left_by(rankings, move)].size
      and before(left_by(rankings, move))
        == ranks_with(rankings, left_by(rankings, move), standings[move.left_place])
      and reached(joined_by(rankings, move))
        == ranks_with(rankings, joined_by(rankings, move), standings[move.new_cutoff])
  }

  require every learner in 0..rankings.learners.size {
    before(learner) == reached(learner)
      or any move in moves { joined_by(rankings, move) == learner }
  }

  spec learners = range_list(0, rankings.learners.size)
  claim learners.sum(reached) - learners.sum(before) == change_of(rankings, moves)

  left = moves.map(move => left_by(rankings, move))
  joined = moves.map(move => joined_by(rankings, move))
  prove every i in 0..moves.size {
    joined[i] == left[after(moves, i)] and left[i] == joined[previous(moves, i)]
  }

  same_people_count(rankings.learners.size, left, joined, before, reached)
  prove every i, move in moves {
    before(left[i]) == both_ranks(rankings, move.mentor, move.left_place)
      and reached(joined[i]) == both_ranks(rankings, move.mentor, move.new_cutoff)
  } by {
    either_side_counts(rankings, move.mentor, move.left_place)
    either_side_counts(rankings, move.mentor, move.new_cutoff)
  }

  prove left.sum(before) == moves.sum(move => both_ranks(rankings, move.mentor, move.left_place))
}

proof fn either_side_counts(rankings: Rankings, mentor: Int, at: Int) {
  require 0 <= mentor < rankings.mentors.size, 0 <= at < rankings.mentors[mentor].size

  spec learner = rankings.mentors[mentor][at]
  spec standing = rankings.mentor_standings[mentor][at]
  claim if standing < rankings.learners[learner].size {
    ranks_with(rankings, learner, standing) == both_ranks(rankings, mentor, at)
  }
}

// Each mentor's rank of a learner can be counted with that learner's own.
proof fn total_is_of_pairs(rankings: Rankings, pairing: Pairing) {
  require is_stable_in(rankings, pairing)
  claim total_in(rankings, pairing) == range_list(0, rankings.learners.size)
    .sum(learner => ranks_with(rankings, learner, pairing.learner_places.get(learner) else 0))

  learners = range_list(0, rankings.learners.size)
  prove sum_of_ranks(rankings.learners, pairing.mentor_of)
    == learners.sum(learner => rank_given_to_partner(rankings.learners, pairing.mentor_of, learner))
  sums_add(
    learners,
    learner => rank_received(rankings.mentors, pairing.mentor_of, learner),
    learner => rank_given_to_partner(rankings.learners, pairing.mentor_of, learner),
    learner => ranks_with(rankings, learner, pairing.learner_places.get(learner) else 0),
  )
}
