#!/bin/sh
# A program that asks for proofs of its own can be released with the package.
set -eu
. slow/support/caller.sh

cat > "$work/totals.stet" <<'END'
must only panic explicitly

import local/pairings { Pairing }

pub fn total(pairing: Pairing) -> Int { pairing.total_rank() }
END

cat > "$work/explicit.stet" <<'END'
import local/pairings { Market }
import ./totals { total }

fn main() { Console.print("{total(Market.new([[0]], [[0]]).lowest_total_rank())}") }
END

echo 2 > "$work/explicit.txt"
release_and_run "$work/explicit.stet" "$work/explicit.txt" "$work/totals.stet"

cat > "$work/claims.stet" <<'END'
import graph
import local/pairings { CapacityMarket, Market, Pair, Pairing }

fn lowest(market: Market) -> Pairing {
  claim market.is_stable(result)
  claim every learner, partner in result.mentor_of {
    if partner is some(mentor) { result.learner_of[mentor] == learner }
  }

  claim never panics except [
    graph.ResidualNetwork.of,
    graph.Network.edge_of_arc,
    graph.ResidualNetwork.push_flow,
    graph.ResidualNetwork.levels,
    graph.ResidualNetwork.push,
  ]

  market.lowest_total_rank()
}

fn apart(market: CapacityMarket, pair: Pair) -> Pairing {
  claim if succeeds { market.is_stable(result) and not result.has(pair) }
  claim never panics except [
    graph.ResidualNetwork.of,
    graph.Network.edge_of_arc,
    graph.ResidualNetwork.push_flow,
    graph.ResidualNetwork.levels,
    graph.ResidualNetwork.push,
    graph.Graph.strongly_connected_components,
    graph.Graph.checked,
    graph.Components.root_of,
    graph.components_of,
  ]

  market.lowest_keeping_apart([pair])
}

fn total(pairing: Pairing) -> Int {
  claim never panics

  pairing.total_rank()
}

fn main() {
  mentors: List<List<Int>> = [[0, 1], [1, 0]]
  learners: List<List<Int>> = [[1, 0], [0, 1]]
  first = lowest(Market.new(mentors, learners))
  second = apart(CapacityMarket.new(mentors, learners, [1, 1]), Pair { mentor: 0, learner: 0 })
  Console.print("{first.learners_by_mentor()} {second.learners_by_mentor()} {total(second)}")
}
END

echo "[[0], [1]] [[1], [0]] 6" > "$work/claims.txt"
release_and_run "$work/claims.stet" "$work/claims.txt"
