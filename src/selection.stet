// Turns a selection of rotations into the stable pairing that they lead to.

import ./lattice { Lattice }
import ./pairing { Pairing }
import ./stability { is_stable_in }

pub type BadSelection = unknown(Int) | unmet(UnmetRequirement)
pub data UnmetRequirement { rotation: Int, requires: Int }

pub BadSelection is Shown {
  fn text(self) -> Text {
    match self {
      :unknown(number) => "rotation {number} doesn't exist"
      :unmet(unmet) => "rotation {unmet.rotation} can't be made without rotation {unmet.requires}"
    }
  }
}

pub fn after_rotations(lattice: Lattice, numbers: [Int]) -> Pairing fails BadSelection {
  claim succeeds == is_closed(lattice, numbers)
  claim if fails :unknown(number) {
    numbers.has(number) and not 0 <= number < lattice.rotations.size
  }

  claim if fails :unmet(unmet) {
    numbers.has(unmet.rotation)
      and not numbers.has(unmet.requires)
      and lattice.rotations.get(unmet.rotation) is some(rotation)
      and rotation.requires.has(unmet.requires)
  }

  claim if succeeds {
    is_stable_in(lattice.rankings, result) and every number in 0..lattice.rotations.size {
      lattice.has_made(result, number) == numbers.has(number)
    }
  }

  var is_selected = List.filled(lattice.rotations.size, false)
  for at, number in numbers {
    invariant every done in numbers[..at] { 0 <= done < is_selected.size }
    invariant every other, flag in is_selected { flag == numbers[..at].has(other) }

    if not 0 <= number < is_selected.size { fail :unknown(number) }
    is_selected[number] = true
  }

  var pairing = lattice.mentors_favorite
  for number, rotation in lattice.rotations {
    invariant every other, flag in is_selected {
      lattice.has_made(pairing, other) == (flag and other < number)
    }

    if not is_selected[number] { continue }
    if rotation.requires.first_where(required => not is_selected[required]) is some(requires) {
      fail :unmet(UnmetRequirement { rotation: number, requires })
    }

    lattice.apply(edit pairing, number)
  }

  pairing
}

// Whether the numbers are those of rotations, and include all that they require.
pub spec fn is_closed(lattice: Lattice, numbers: [Int]) -> Bool {
  every number in numbers {
    0 <= number < lattice.rotations.size
      and every required in lattice.rotations[number].requires { numbers.has(required) }
  }
}
