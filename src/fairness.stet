// Finds the stable pairing with the lowest total rank.
//
// Each rotation changes the total by a fixed amount, so this is the cheapest set of rotations that
// meets its own requirements. That's a minimum cut (Irving, Leather and Gusfield, 1987): a source
// feeds each rotation that lowers the total, each one that raises it drains to a sink, and an edge
// too wide to cut leads from a rotation to each that it requires.

import graph { Graph, Network }
import ./lattice { Lattice }
import ./pairing { Pairing, is_stable_in }
import ./selection { after_rotations }
import ./totals { changes_in_total }

const uncuttable: u32 = u32.max_value()

// Someone *concedes* if another stable pairing would give them a better partner. Of the pairings
// that tie, this returns one in which the worst rank of anyone who concedes is lowest. Otherwise a
// tie would always go to the same side.
pub fn lowest_total_rank(lattice: Lattice) -> Pairing {
  claim is_stable_in(lattice.rankings, result)

  ties = find_ties(lattice)

  var low = 0, high = max(lattice.rankings.mentors.size, lattice.rankings.learners.size)
  while low < high {
    middle = low + (high - low) / 2
    if ties.fewest_within(lattice, middle) is none { low = middle + 1 } else { high = middle }
  }

  chosen = ties.fewest_within(lattice, high) else panic("some set of rotations is the cheapest")
  after_rotations(lattice, chosen) catch _ { panic("a minimum cut leaves no requirement unmet") }
}

// The edges that a maximum flow leaves room on. A set of rotations is among the cheapest just when
// none of those leads out of it and the source (Picard and Queyranne, 1980).
type Ties { residual: Graph, source: Int, sink: Int }

fn find_ties(lattice: Lattice) -> Ties {
  source = lattice.rotations.size
  sink = source + 1
  var edges = List<(Int, Int)>(), capacities = List<u32>()
  for number, change in changes_in_total(lattice) {
    if change != 0 {
      edges.push(if change < 0 { (source, number) } else { (number, sink) })
      capacities.push(u32(change.abs()))
    }

    for required in lattice.rotations[number].requires {
      edges.push((number, required))
      capacities.push(uncuttable)
    }
  }

  network = Network.from_edges(sink + 1, edges) else panic("a network has at most 2^30 edges")
  var open_edges = List<(Int, Int)>()
  for edge, flow in network.max_flow(source, sink, capacities).edge_flows {
    (tail, head) = edges[edge]
    if flow < capacities[edge] { open_edges.push((tail, head)) }
    if flow > 0 { open_edges.push((head, tail)) }
  }

  residual = Graph.from_edges(sink + 1, open_edges) else panic("a graph has at most 2^30 edges")
  Ties { residual, source, sink }
}

// Returns the smallest of the cheapest sets in which nobody concedes a rank above the limit, if
// there's one. It has to make each rotation that rescues a learner, and none that takes a mentor
// too far.
fn Ties.fewest_within(self, lattice: Lattice, rank_limit: Int) -> List<Int>? {
  numbers = List.filled_by(lattice.rotations.size, number => number)
  needed = numbers.filter(number => lattice.rotations[number].moves.any(move => {
    lattice.rankings.mentor_standings[move.mentor][move.old_place] >= rank_limit
  }))

  // allow(slow-guard): it checks each start once, which costs less than the search does.
  is_chosen = @residual.reached(needed + [@source])
  if is_chosen[@sink] { return none }

  chosen = numbers.filter(number => is_chosen[number])
  goes_too_far =
    chosen.any(number => lattice.rotations[number].moves.any(move => move.new_place >= rank_limit))
  if goes_too_far { none } else { chosen }
}
