// Any stable pairing can be followed from the mentors' favorite, one rotation at a time, by holding
// each mentor back to where the lattice's own route has got to. This module has only proofs.

import ./lattice { Lattice, is_step }
import ./opposition { partners_disagree }
import ./pairing { Pairing, is_stable_in }

// A mentor's place once those of a pairing's rotations that are among the first `count` are made.
pub spec fn place_by(lattice: Lattice, pairing: Pairing, count: Int, mentor: Int) -> Int {
  min(
    pairing.mentor_places.get(mentor) else 0,
    lattice.stations.get(count)?.mentor_places.get(mentor) else 0,
  )
}

pub proof fn route_ends(lattice: Lattice, pairing: Pairing) {
  require is_stable_in(lattice.rankings, pairing)
  claim every mentor, at in pairing.mentor_places {
    place_by(lattice, pairing, 0, mentor) == lattice.mentors_favorite.mentor_places[mentor]
      and place_by(lattice, pairing, lattice.rotations.size, mentor) == at
  }

  partners_disagree(lattice.rankings, lattice.learners_favorite, pairing)
}

// A rotation moves its own mentors if the pairing has made it, and otherwise nobody moves.
pub proof fn route_step(lattice: Lattice, pairing: Pairing, number: Int) {
  require is_stable_in(lattice.rankings, pairing), 0 <= number < lattice.rotations.size
  claim if lattice.has_made(pairing, number) {
    every move in lattice.rotations[number].moves {
      place_by(lattice, pairing, number, move.mentor) == move.old_place
        and place_by(lattice, pairing, number + 1, move.mentor) == move.new_place
    }
  }

  claim every mentor in 0..lattice.rankings.mentors.size {
    place_by(lattice, pairing, number + 1, mentor) == place_by(lattice, pairing, number, mentor)
      or (lattice.has_made(pairing, number)
        and any move in lattice.rotations[number].moves { move.mentor == mentor })
  }

  unfold is_step(
    lattice.rankings,
    lattice.stations[number],
    lattice.stations[number + 1],
    lattice.rotations[number].moves,
  )
}

pub proof fn last_has_made(lattice: Lattice, number: Int) {
  require 0 <= number < lattice.rotations.size
  claim lattice.has_made(lattice.learners_favorite, number)

  unfold is_step(
    lattice.rankings,
    lattice.stations[number],
    lattice.stations[number + 1],
    lattice.rotations[number].moves,
  )
  route_ends(lattice, lattice.stations[number + 1])
}

// If the route takes a mentor past their place in a pairing, some rotation starts from that place.
pub proof fn left_by_a_rotation(lattice: Lattice, pairing: Pairing, mentor: Int, count: Int) {
  require is_stable_in(lattice.rankings, pairing),
    0 <= mentor < lattice.rankings.mentors.size,
    0 <= count <= lattice.rotations.size
  decreases count
  claim if pairing.mentor_places[mentor] < lattice.stations[count].mentor_places[mentor] {
    any number in 0..count {
      not lattice.has_made(pairing, number) and any move in lattice.rotations[number].moves {
        move.mentor == mentor and move.old_place == pairing.mentor_places[mentor]
      }
    }
  }

  if count > 0 {
    left_by_a_rotation(lattice, pairing, mentor, count - 1)
    unfold is_step(
      lattice.rankings,
      lattice.stations[count - 1],
      lattice.stations[count],
      lattice.rotations[count - 1].moves,
    )
  }
}
