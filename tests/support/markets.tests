// Helpers that the tests share. Unlike the model, these call the package.

import pairings { CapacityMarket, Market, Pair, Pairing }
import ./cohort { Cohort }
import ./model { Model }

pub fn market_of(model: Model) -> Market { Market.new(model.mentors, model.learners) }

pub fn capacity_market_of(cohort: Cohort) -> CapacityMarket {
  CapacityMarket.new(cohort.model.mentors, cohort.model.learners, cohort.capacities)
}

pub fn describe(pairing: Pairing) -> Text {
  totals = "{pairing.side_total(:mentors)} + {pairing.side_total(:learners)}"
  "{pairing.learners_by_mentor()} with {totals}"
}

pub fn pairs_of(people: [(Int, Int)]) -> List<Pair> {
  people.map(((mentor, learner)) => Pair { mentor, learner })
}

// This is README.md's way, given the two sides' favorites.
pub fn to_blame(apart: [Pair], first: Pairing, last: Pairing) -> List<Pair> {
  apart.filter(pair => first.has(pair) and last.has(pair))
}
