// Finds the stable pairing with the lowest total rank.
//
// Each rotation changes the total by a fixed amount, so this is the cheapest set of rotations that
// meets its own requirements. That's a minimum cut (Irving, Leather and Gusfield, 1987): a source
// feeds each rotation that lowers the total, each one that raises it drains to a sink, and an edge
// too wide to cut leads from a rotation to each that it requires.

import graph { Network }
import ./cycle { Rotation }
import ./lattice { Lattice }
import ./pairing { Pairing, is_stable_in }
import ./rankings { Rankings }
import ./selection { after_rotations }

const uncuttable: u32 = u32.max_value()

pub fn lowest_total_rank(lattice: Lattice) -> Pairing {
  claim is_stable_in(lattice.rankings, result)

  source = lattice.rotations.size
  sink = source + 1
  var edges = List<(Int, Int)>(), capacities = List<u32>()
  for number, rotation in lattice.rotations {
    change = change_in_total(lattice.rankings, rotation)
    if change != 0 {
      edges.push(if change < 0 { (source, number) } else { (number, sink) })
      capacities.push(u32(change.abs()))
    }

    for required in rotation.requires {
      edges.push((number, required))
      capacities.push(uncuttable)
    }
  }

  network = Network.from_edges(sink + 1, edges) else panic("a network has at most 2^30 edges")
  is_chosen = network.max_flow(source, sink, capacities).is_source_side
  chosen = List.filled_by(source, number => number).filter(number => is_chosen[number])
  after_rotations(lattice, chosen) catch _ { panic("a minimum cut leaves no requirement unmet") }
}

// Every learner in a rotation is left by one of its mentors and joined by another, so both sides'
// changes can be read off the mentors' moves.
fn change_in_total(rankings: Rankings, rotation: Rotation) -> Int {
  rotation.moves.sum(move => {
    standings = rankings.mentor_standings[move.mentor]
    move.new_place - move.old_place + standings[move.new_place] - standings[move.old_place]
  })
}
