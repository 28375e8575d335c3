// All the stable pairings at once, as the rotations that lead from the mentors' favorite to the
// learners'. There may be exponentially many pairings, but there are fewer rotations than choices
// in the rankings.

import ./cycle { LatticeRotation, is_cycle, is_exposed, is_rotated, rotate, stable_means_refused }
import ./favorites { is_favorite }
import ./moves { Move, left_by }
import ./opposition { cutoff_decides, mentors_decide, partners_disagree }
import ./pairing { Pairing }
import ./passing { exposed_means_indivisible, has_passed, is_indivisible }
import ./prerequisites { Milestones, are_prerequisites, is_unlocked }
import ./proposals { favorite_of }
import ./rankings { Rankings }
import ./stability { is_stable_in }
import ./walk { Walk }

pub type Lattice {
  pub readonly rankings: Rankings,
  pub readonly mentors_favorite: Pairing,
  pub readonly learners_favorite: Pairing,
  pub readonly rotations: List<LatticeRotation>,
  // For proofs, the pairing that each rotation was found in, and then the one that the last led to.
  pub readonly stations: ProofOnly<List<Pairing>>,
}
  claim is_favorite(@rankings, :mentors, @mentors_favorite),
    is_favorite(@rankings, :learners, @learners_favorite)
  claim are_rotations(@rankings, @mentors_favorite, @rotations)
  claim are_stations(@rankings, @rotations, @stations)
    and @stations[0] == @mentors_favorite
    and @stations[@rotations.size] == @learners_favorite
  claim every rival: Pairing {
    if is_stable_in(@rankings, rival) {
      every mentor, at in rival.cutoffs { is_stop(@mentors_favorite, @rotations, mentor, at) }
    }
  }

pub fn Lattice.new(take rankings: Rankings) -> Lattice {
  claim result.rankings == old rankings

  mentors_favorite = favorite_of(rankings, :mentors)
  learners_favorite = favorite_of(rankings, :learners)
  var walk = Walk.new(rankings, mentors_favorite, proof_only(learners_favorite))
  var milestones = Milestones.new(rankings, mentors_favorite)
  var rotations = List<LatticeRotation>()
  spec var stations: [Pairing] = [mentors_favorite]
  for start, last_cutoff in learners_favorite.cutoffs {
    invariant walk.is_sound(rankings)
      and walk.goal == learners_favorite
      and is_route(rankings, mentors_favorite, rotations, walk.pairing)
    invariant are_stations(rankings, rotations, stations)
      and stations[0] == mentors_favorite
      and stations[rotations.size] == walk.pairing
    invariant milestones.are_true(rankings, rotations) and milestones.reached == walk.pairing

    while walk.pairing.cutoffs[start] < last_cutoff {
      decreases places_below(rankings, walk.pairing)
      invariant are_stations(rankings, rotations, stations)
        and stations[0] == mentors_favorite
        and stations[rotations.size] == walk.pairing
      invariant milestones.are_true(rankings, rotations) and milestones.reached == walk.pairing
      invariant every done in 0..start {
        walk.pairing.cutoffs[done] >= learners_favorite.cutoffs[done]
      }

      spec before = walk.pairing
      moves = walk.advance(rankings, start)
      rotation = LatticeRotation {
        moves,
        requires: milestones.required_by(rankings, rotations, moves),
      }

      proof route_grows(rankings, mentors_favorite, rotations, before, rotation, walk.pairing)
      proof cycle_moves_down(rankings, before, walk.pairing, rotation.moves)
      spec stations = stations + [walk.pairing]
      rotations.push(rotation)
      milestones.record(rankings, rotations, walk.pairing)
    }
  }

  prove every rival: Pairing {
    if is_stable_in(rankings, rival) {
      every mentor, at in rival.cutoffs { at <= learners_favorite.cutoffs[mentor] }
    }
  } by {
    partners_disagree(rankings, learners_favorite, rival)
  }

  proof mentors_decide(rankings, walk.pairing, learners_favorite)
  Lattice {
    rankings,
    mentors_favorite,
    learners_favorite,
    rotations,
    stations: proof_only(stations),
  }
}

// Makes a rotation whose requirements a stable pairing has met.
pub fn Lattice.apply(self, edit pairing: Pairing, number: Int) {
  proved require is_stable_in(@rankings, pairing),
    0 <= number < @rotations.size,
    not @has_made(pairing, number)
  proved require @is_ready(pairing, number)
  claim is_stable_in(@rankings, pairing)
  claim is_exposed(@rankings, old pairing, @rotations[number].moves)
    and is_rotated(old pairing, pairing, @rotations[number].moves)
  claim every other in 0..@rotations.size {
    @has_made(pairing, other) == (other == number or @has_made(old pairing, other))
  }

  proof ready_means_exposed(self, pairing, number)
  rotate(@rankings, edit pairing, @rotations[number].moves)
}

// Whether a rotation is among those that lead from the mentors' favorite to a pairing.
pub spec fn Lattice.has_made(self, pairing: Pairing, number: Int) -> Bool {
  0 <= number < @rotations.size and has_passed(pairing, @rotations[number].moves)
}

// Whether a pairing has made all the rotations that this one requires.
pub spec fn Lattice.is_ready(self, pairing: Pairing, number: Int) -> Bool {
  every required in @rotations[number].requires { @has_made(pairing, required) }
}

pub proof fn ready_means_unlocked(lattice: Lattice, pairing: Pairing, number: Int) {
  require is_stable_in(lattice.rankings, pairing), 0 <= number < lattice.rotations.size
  claim every required in lattice.rotations[number].requires { 0 <= required < number }
  claim lattice.is_ready(pairing, number)
    == is_unlocked(lattice.rankings, pairing, lattice.rotations[number].moves)
}

pub proof fn ready_means_exposed(lattice: Lattice, pairing: Pairing, number: Int) {
  require is_stable_in(lattice.rankings, pairing), 0 <= number < lattice.rotations.size
  require lattice.is_ready(pairing, number), not lattice.has_made(pairing, number)
  claim is_exposed(lattice.rankings, pairing, lattice.rotations[number].moves)

  moves = lattice.rotations[number].moves
  stable_means_refused(lattice.rankings, pairing)
  ready_means_unlocked(lattice, pairing, number)
  prove every move in moves { pairing.cutoffs[move.mentor] == move.old_cutoff }
  prove every move in moves {
    pairing.mentor_of[left_by(lattice.rankings, move)] == move.mentor
  } by {
    unfold is_step(lattice.rankings, lattice.stations[number], lattice.stations[number + 1], moves)
    cutoff_decides(lattice.rankings, lattice.stations[number], pairing, move.mentor)
  }
}

// Whether each is an indivisible cycle with the right requirements, and each mentor's moves come in
// order, from `first` on.
pub spec fn are_rotations(
  rankings: Rankings,
  first: Pairing,
  rotations: [LatticeRotation],
) -> Bool {
  (every rotation in rotations {
    is_cycle(rankings, rotation.moves)
      and is_indivisible(rankings, rotation.moves)
      and not has_passed(first, rotation.moves)
      and is_attained(rankings, rotation.moves)
  })
    and every later in 0..rotations.size {
      are_prerequisites(
        rankings,
        rotations[..later],
        rotations[later].moves,
        rotations[later].requires,
      )
        and every earlier in 0..later {
          goes_before(rotations[earlier].moves, rotations[later].moves)
        }
    }
}

// Whether each rotation leads from one of these stable pairings to the next.
pub spec fn are_stations(
  rankings: Rankings,
  rotations: [LatticeRotation],
  stations: [Pairing],
) -> Bool {
  stations.size == rotations.size + 1
    and (every station in stations { is_stable_in(rankings, station) })
    and every number, rotation in rotations {
      is_step(rankings, stations[number], stations[number + 1], rotation.moves)
    }
}

pub spec fn is_step(rankings: Rankings, before: Pairing, reached: Pairing, moves: [Move]) -> Bool {
  opaque
  is_stable_in(rankings, before)
    and is_stable_in(rankings, reached)
    and is_cycle(rankings, moves)
    and is_exposed(rankings, before, moves)
    and is_rotated(before, reached, moves)
}

// Whether some stable pairing has each mentor where these moves take them.
spec fn is_attained(rankings: Rankings, moves: [Move]) -> Bool {
  any pairing: Pairing {
    is_stable_in(rankings, pairing)
      and every move in moves { pairing.cutoffs.get(move.mentor) == move.new_cutoff }
  }
}

pub spec fn goes_before(earlier: [Move], later: [Move]) -> Bool {
  every a in earlier {
    every b in later {
      if a.mentor == b.mentor { a.new_cutoff <= b.old_cutoff }
    }
  }
}

// Whether a mentor starts with a cutoff, or some rotation takes them to it.
pub spec fn is_stop(
  first: Pairing,
  rotations: [LatticeRotation],
  mentor: Int,
  cutoff: Int,
) -> Bool {
  first.cutoffs.get(mentor) == cutoff or any rotation in rotations {
    any move in rotation.moves { move.mentor == mentor and move.new_cutoff == cutoff }
  }
}

// Whether the rotations lead from `first` to `reached`, and stop at each stable partner on the way.
spec fn is_route(
  rankings: Rankings,
  first: Pairing,
  rotations: [LatticeRotation],
  reached: Pairing,
) -> Bool {
  is_stable_in(rankings, reached)
    and are_rotations(rankings, first, rotations)
    and (every rotation in rotations {
      every move in rotation.moves { move.new_cutoff <= reached.cutoffs[move.mentor] }
    })
    and every rival: Pairing {
      if is_stable_in(rankings, rival) {
        every mentor, at in rival.cutoffs {
          if at <= reached.cutoffs[mentor] { is_stop(first, rotations, mentor, at) }
        }
      }
    }
}

proof fn route_grows(
  rankings: Rankings,
  first: Pairing,
  rotations: [LatticeRotation],
  before: Pairing,
  rotation: LatticeRotation,
  reached: Pairing,
) {
  require is_favorite(rankings, :mentors, first),
    is_route(rankings, first, rotations, before),
    is_stable_in(rankings, reached)
  require is_cycle(rankings, rotation.moves),
    is_exposed(rankings, before, rotation.moves),
    is_rotated(before, reached, rotation.moves)
  require are_prerequisites(rankings, rotations, rotation.moves, rotation.requires)
  claim is_route(rankings, first, rotations + [rotation], reached)

  exposed_means_indivisible(rankings, before, rotation.moves)
  prove are_rotations(rankings, first, rotations + [rotation])
  prove every mentor, at in before.cutoffs { at <= reached.cutoffs[mentor] }
}

// How many places the mentors could still move down, in all.
spec fn places_below(rankings: Rankings, pairing: Pairing) -> Int {
  range_list(0, rankings.mentors.size)
    .sum(mentor => rankings.mentors[mentor].size - (pairing.cutoffs.get(mentor) else 0))
}

proof fn cycle_moves_down(rankings: Rankings, before: Pairing, reached: Pairing, moves: [Move]) {
  require is_step(rankings, before, reached, moves)
  claim 0 <= places_below(rankings, reached) < places_below(rankings, before)

  unfold is_step(rankings, before, reached, moves)
  prove every mentor, at in before.cutoffs { at <= reached.cutoffs[mentor] }
  prove before.cutoffs[moves[0].mentor] < reached.cutoffs[moves[0].mentor]
}
