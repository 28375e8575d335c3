// A stable pairing is known by the rotations that it has made, and this puts them all in one order:
// of two pairings, the later is the one that has made the first rotation on which they differ. This
// module has only proofs.

import ./cycle { is_exposed, is_rotated, stable_means_refused }
import ./lattice { Lattice, ready_means_exposed, ready_means_unlocked }
import ./opposition { mentors_decide }
import ./pairing { Pairing }
import ./route { last_has_made }
import ./stability { is_stable_in }

pub spec fn is_later(lattice: Lattice, later: Pairing, earlier: Pairing) -> Bool {
  lattice.has_made(later, first_difference(lattice, later, earlier))
}

spec fn first_difference(lattice: Lattice, a: Pairing, b: Pairing) -> Int {
  claim 0 <= result <= lattice.rotations.size
  claim every number in 0..result { lattice.has_made(a, number) == lattice.has_made(b, number) }
  claim result == lattice.rotations.size
    or lattice.has_made(a, result) != lattice.has_made(b, result)

  range_list(0, lattice.rotations.size)
      .find_where(number => lattice.has_made(a, number) != lattice.has_made(b, number))
    else lattice.rotations.size
}

// Whether `cut` has made the same rotations as `pairing` before `end`, and none from there on.
pub spec fn is_cut_at(lattice: Lattice, cut: Pairing, pairing: Pairing, end: Int) -> Bool {
  is_stable_in(lattice.rankings, cut) and every number in 0..lattice.rotations.size {
    lattice.has_made(cut, number) == (number < end and lattice.has_made(pairing, number))
  }
}

// Whether no rotation from `start` on is both unmade and ready to be made.
pub spec fn is_exhausted_from(lattice: Lattice, pairing: Pairing, start: Int) -> Bool {
  every number in start..lattice.rotations.size {
    lattice.has_made(pairing, number) or not lattice.is_ready(pairing, number)
  }
}

// A later pairing parts ways at a rotation that the earlier one could have made.
pub proof fn parts_before(lattice: Lattice, pairing: Pairing, end: Int, rival: Pairing) {
  require is_stable_in(lattice.rankings, pairing),
    is_stable_in(lattice.rankings, rival),
    0 <= end,
    is_exhausted_from(lattice, pairing, end)
  claim if is_later(lattice, rival, pairing) { first_difference(lattice, rival, pairing) < end }

  if is_later(lattice, rival, pairing) {
    number = first_difference(lattice, rival, pairing)
    made_means_ready(lattice, rival, number)
  }
}

// So the very next pairing makes the last such rotation, and none after it.
pub proof fn is_the_next(
  lattice: Lattice,
  pairing: Pairing,
  number: Int,
  next: Pairing,
  rival: Pairing,
) {
  require is_stable_in(lattice.rankings, pairing),
    is_stable_in(lattice.rankings, next),
    is_stable_in(lattice.rankings, rival)
  require 0 <= number < lattice.rotations.size,
    not lattice.has_made(pairing, number),
    is_exhausted_from(lattice, pairing, number + 1)
  require every other in 0..lattice.rotations.size {
    lattice.has_made(next, other)
      == (other == number or (other < number and lattice.has_made(pairing, other)))
  }

  claim is_later(lattice, rival, pairing) == (rival == next or is_later(lattice, rival, next))

  parts_before(lattice, pairing, number + 1, rival)
  rotations_decide(lattice, rival, next)
}

pub proof fn none_is_later_than_last(lattice: Lattice) {
  claim every rival: Pairing { not is_later(lattice, rival, lattice.learners_favorite) } by {
    number = first_difference(lattice, rival, lattice.learners_favorite)
    if number < lattice.rotations.size { last_has_made(lattice, number) }
  }
}

pub proof fn differ_by_one(lattice: Lattice, before: Pairing, pairing: Pairing, number: Int) {
  require is_stable_in(lattice.rankings, before), is_stable_in(lattice.rankings, pairing)
  require 0 <= number < lattice.rotations.size, not lattice.has_made(before, number)
  require every other in 0..lattice.rotations.size {
    lattice.has_made(pairing, other) == (other == number or lattice.has_made(before, other))
  }

  claim is_exposed(lattice.rankings, before, lattice.rotations[number].moves)
  claim is_rotated(before, pairing, lattice.rotations[number].moves)

  made_means_ready(lattice, pairing, number)
  ready_means_exposed(lattice, before, number)
  moved_by_a_rotation(lattice, before, pairing)
  moved_by_a_rotation(lattice, pairing, before)
}

pub proof fn made_means_ready(lattice: Lattice, pairing: Pairing, number: Int) {
  require is_stable_in(lattice.rankings, pairing), lattice.has_made(pairing, number)
  claim lattice.is_ready(pairing, number)
    and every required in lattice.rotations[number].requires { 0 <= required < number }

  ready_means_unlocked(lattice, pairing, number)
  stable_means_refused(lattice.rankings, pairing)
}

pub proof fn rotations_decide(lattice: Lattice, a: Pairing, b: Pairing) {
  require is_stable_in(lattice.rankings, a), is_stable_in(lattice.rankings, b)
  claim (first_difference(lattice, a, b) == lattice.rotations.size) == (a == b)

  // If they've made the same rotations, no mentor is further down in either.
  moved_by_a_rotation(lattice, a, b)
  moved_by_a_rotation(lattice, b, a)
  if first_difference(lattice, a, b) == lattice.rotations.size {
    mentors_decide(lattice.rankings, a, b)
  }
}

// A mentor who is further down in one pairing was taken there by a rotation that only it has made.
pub proof fn moved_by_a_rotation(lattice: Lattice, nearer: Pairing, further: Pairing) {
  require is_stable_in(lattice.rankings, nearer), is_stable_in(lattice.rankings, further)
  claim every mentor, at in further.cutoffs {
    if nearer.cutoffs[mentor] < at {
      any number in 0..lattice.rotations.size {
        lattice.has_made(further, number)
          and not lattice.has_made(nearer, number)
          and any move in lattice.rotations[number].moves {
            move.mentor == mentor and move.new_cutoff == at
          }
      }
    }
  }
}
