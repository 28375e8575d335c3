// Pairs four mentors with four learners, and shows the choices that the organizer has.

import pairings { Market, Pair, Pairing }

// The package knows people by their positions in lists like these.
const mentor_names: List<Text> = ["Ada", "Ben", "Cleo", "Dev"]
const learner_names: List<Text> = ["Wren", "Xia", "Yuri", "Zoe"]

fn names_of(pairs: [Pair]) -> Text {
  pairs.map(pair => "{mentor_names[pair.mentor]} & {learner_names[pair.learner]}").join(", ")
}

fn describe(pairing: Pairing) -> Text {
  totals = "mentors {pairing.side_total(:mentors)}, learners {pairing.side_total(:learners)}"
  "{names_of(pairing.pairs())} (ranks: {totals})"
}

fn main() {
  // Each ranking lists people of the other side, best first. Anyone left out is unacceptable.
  market = Market.new(mentors: [[0, 1, 3, 2], [1, 2, 0], [2, 0, 1], [0, 1]], learners: [
    [1, 2, 0, 3],
    [2, 0, 1, 3],
    [0, 1, 3, 2],
    [3],
  ])

  Console.print("Mentors' favorite:  {describe(market.favorite_of(:mentors))}")
  Console.print("Learners' favorite: {describe(market.favorite_of(:learners))}")
  Console.print("Lowest total rank:  {describe(market.lowest_total_rank())}")

  Console.print("\nEvery stable pairing:")
  for pairing in market.pairings() { Console.print("  {describe(pairing)}") }

  Console.print("\nRotations:")
  for number, rotation in market.rotations() {
    moves = rotation.exchanges.map(
      exchange => "{mentor_names[exchange.mentor]} to {learner_names[exchange.joins]}"
    )
    Console.print("  {number}: {moves.join(", ")} (requires {rotation.requires})")
  }

  Console.print("\nPossible partners:")
  for mentor, partners in market.possible_partners(:mentors) {
    names = if partners.is_empty() {
      "nobody"
    } else {
      partners.map(learner => learner_names[learner]).join(", ")
    }

    Console.print("  {mentor_names[mentor]}: {names}")
  }

  proposal = [
    Pair { mentor: 0, learner: 3 },
    Pair { mentor: 1, learner: 1 },
    Pair { mentor: 2, learner: 2 },
  ]
  Console.print("\nAudit of {names_of(proposal)}:")
  match market.audit(proposal) {
    :stable(pairing) => Console.print("  stable, with a total rank of {pairing.total_rank()}")
    :unstable(objections) => {
      Console.print("  didn't both rank each other: {names_of(objections.unranked)}")
      Console.print("  would rather have each other: {names_of(objections.blocking)}")
    }
  }
}
