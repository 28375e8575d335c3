// Helpers that the tests share. Unlike the model, these call the package.

import pairings { CapacityMarket, Market, Pair, Pairing }
import ./cohort { Cohort }
import ./model { Model }

pub fn market_of(model: Model) -> Market { Market.new(model.mentors, model.learners) }

pub fn capacity_market_of(cohort: Cohort) -> CapacityMarket {
  CapacityMarket.new(cohort.model.mentors, cohort.model.learners, cohort.capacities)
}

pub fn describe(pairing: Pairing) -> Text {
  totals = "{pairing.side_total(:mentors)} + {pairing.side_total(:learners)}"
  "{pairing.learners_by_mentor()} with {totals}"
}

pub fn describe_all(market: CapacityMarket) -> List<Text> {
  market.pairings().map(pairing => describe(pairing))
}

pub fn pairs_of(people: [(Int, Int)]) -> List<Pair> {
  people.map(((mentor, learner)) => Pair { mentor, learner })
}

// The rest are small markets whose answers were worked out by hand, for several subjects' tests.

pub fn scarce_market(capacities: [Int]) -> CapacityMarket {
  CapacityMarket.new([[2, 0, 1, 3], [0, 1, 2, 3]], [[0, 1], [0, 1], [0, 1], [0]], capacities)
}

pub fn trading_market() -> CapacityMarket {
  CapacityMarket.new([[0, 1, 2, 3], [2, 3, 0, 1]], [[1, 0], [1, 0], [0, 1], [0, 1]], [2, 2])
}

// This is README.md's example of capacities.
pub fn three_mentor_market() -> CapacityMarket {
  CapacityMarket.new(
    mentors: [[0, 1, 2, 3, 4], [0, 1, 4, 2, 3], [4, 3, 2, 0, 1]],
    learners: [[2, 1, 0], [2, 0, 1], [2, 1, 0], [1, 0, 2], [0, 1, 2]],
    capacities: [2, 2, 1],
  )
}

pub fn two_swaps() -> Market {
  Market.new([[0, 1], [1, 0], [2, 3], [3, 2]], [[1, 0], [0, 1], [3, 2], [2, 3]])
}
