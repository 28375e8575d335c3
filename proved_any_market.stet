// Lets a law be stated once for both kinds of market. Each method just calls the market's own, so
// the law is about the very calls that a caller makes.

part of proved

pub type AnyMarket = plain(Market) | with_capacities(CapacityMarket)

fn AnyMarket.favorite_of(self, side: Side) -> Pairing {
  match self {
    :plain(market) => market.favorite_of(side)
    :with_capacities(market) => market.favorite_of(side)
  }
}

// The markets' other methods claim never to panic. These two get a head start from the graph
// library, whose own guards are only tested, so they claim it here, of all but the library's
// maximum flow.
fn AnyMarket.lowest_total_rank(self) -> Pairing {
  claim never panics except [
    graph.ResidualNetwork.of,
    graph.Network.edge_of_arc,
    graph.ResidualNetwork.push_flow,
    graph.ResidualNetwork.levels,
    graph.ResidualNetwork.push,
  ]

  match self {
    :plain(market) => market.lowest_total_rank()
    :with_capacities(market) => market.lowest_total_rank()
  }
}

// This one also has the library find the circles among its requirements.
fn AnyMarket.lowest_keeping_apart(self, pairs: [Pair]) -> Pairing fails BadSeparation {
  claim never panics except [
    graph.ResidualNetwork.of,
    graph.Network.edge_of_arc,
    graph.ResidualNetwork.push_flow,
    graph.ResidualNetwork.levels,
    graph.ResidualNetwork.push,
    graph.Graph.strongly_connected_components,
    graph.Graph.checked,
    graph.Components.root_of,
    graph.components_of,
  ]

  match self {
    :plain(market) => market.lowest_keeping_apart(pairs)
    :with_capacities(market) => market.lowest_keeping_apart(pairs)
  }
}

fn AnyMarket.pairings(self) -> Listing {
  match self {
    :plain(market) => market.pairings()
    :with_capacities(market) => market.pairings()
  }
}

fn AnyMarket.rotations(self) -> List<Rotation> {
  match self {
    :plain(market) => market.rotations()
    :with_capacities(market) => market.rotations()
  }
}

fn AnyMarket.after_rotations(self, numbers: [Int]) -> Pairing fails BadSelection {
  match self {
    :plain(market) => market.after_rotations(numbers)
    :with_capacities(market) => market.after_rotations(numbers)
  }
}

spec fn AnyMarket.is_stable(self, pairing: Pairing) -> Bool {
  match self {
    :plain(market) => market.is_stable(pairing)
    :with_capacities(market) => market.is_stable(pairing)
  }
}

spec fn AnyMarket.lattice(self) -> Lattice {
  match self {
    :plain(market) => market.lattice
    :with_capacities(market) => market.lattice
  }
}

spec fn AnyMarket.has_rankings(self, mentors: [List<Int>], learners: [List<Int>]) -> Bool {
  @lattice().rankings.mentors == mentors and @lattice().rankings.learners == learners
}
