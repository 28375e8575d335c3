// The rotations as callers see them, which name people and not places.

import ./choices { would_rather }
import ./cycle { displaces, is_cycle }
import ./lattice { Lattice }
import ./moves { Move, after, joined_by }
import ./pairing { Pairing }
import ./rankings { Rankings }
import ./route { place_by, route_ends, route_step }
import ./selection { BadSelection }
import ./stability { is_stable_in }

// A cycle of partner exchanges that leads from one stable pairing to another. Each mentor in it
// joins the learner whom the next one leaves. Its mentors all do worse, and its learners better.
pub data Rotation {
  exchanges: List<Exchange>,
  // Earlier rotations that must be made first, by their indexes in `rotations()`. Those may have
  // requirements of their own.
  requires: List<Int>,
}

pub data Exchange { mentor: Int, leaves: Int, joins: Int }

pub fn describe_rotations(lattice: Lattice) -> List<Rotation> {
  claim describes(lattice, result)

  lattice.rotations.map(rotation => Rotation {
    exchanges: rotation.moves.map(move => {
      ranking = lattice.rankings.mentors[move.mentor]
      Exchange {
        mentor: move.mentor,
        leaves: ranking[move.left_place],
        joins: ranking[move.new_cutoff],
      }
    }),
    requires: rotation.requires,
  })
}

// Whether these are the lattice's own rotations, in its order.
pub spec fn describes(lattice: Lattice, rotations: [Rotation]) -> Bool {
  rotations.size == lattice.rotations.size and every number, rotation in rotations {
    moves = lattice.rotations[number].moves
    rotation.requires == lattice.rotations[number].requires
      and rotation.exchanges.size == moves.size
      and every i, exchange in rotation.exchanges {
        stands_for(lattice.rankings, exchange, moves[i])
      }
  }
}

spec fn stands_for(rankings: Rankings, exchange: Exchange, move: Move) -> Bool {
  exchange.mentor == move.mentor
    and rankings.mentors.get(move.mentor) is some(ranking)
    and ranking.get(move.left_place) == exchange.leaves
    and ranking.get(move.new_cutoff) == exchange.joins
}

// Whether each mentor moves down their ranking to the learner whom the next one leaves, and that
// learner prefers them.
pub spec fn is_cycle_of_exchanges(rankings: Rankings, exchanges: [Exchange]) -> Bool {
  exchanges.size >= 2
    and exchanges.all_distinct(exchange => exchange.mentor)
    and every i, exchange in exchanges {
      next = exchanges[if i + 1 < exchanges.size { i + 1 } else { 0 }]
      exchange.joins == next.leaves
        and 0 <= exchange.mentor < rankings.mentors.size
        and 0 <= exchange.joins < rankings.learners.size
        and would_rather(rankings.mentors[exchange.mentor], exchange.leaves, exchange.joins)
        and would_rather(rankings.learners[exchange.joins], exchange.mentor, next.mentor)
    }
}

// Whether the numbers are those of rotations, and include all that they require.
pub spec fn is_selection(rotations: [Rotation], numbers: [Int]) -> Bool {
  every number in numbers {
    0 <= number < rotations.size
      and every required in rotations[number].requires { numbers.has(required) }
  }
}

pub spec fn is_selection_fault(bad: BadSelection, rotations: [Rotation], numbers: [Int]) -> Bool {
  match bad {
    :unknown(number) => numbers.has(number) and not 0 <= number < rotations.size
    :unmet(unmet) => numbers.has(unmet.rotation)
      and not numbers.has(unmet.requires)
      and rotations.get(unmet.rotation) is some(rotation)
      and rotation.requires.has(unmet.requires)
  }
}

// Whether a pairing is what `start` becomes when the selected rotations are made, in order.
pub spec fn leads_to(
  start: Pairing,
  rotations: [Rotation],
  numbers: [Int],
  pairing: Pairing,
) -> Bool {
  every learner, partner in start.mentor_of {
    pairing.mentor_of.get(learner)
      == some(partner_after(rotations, numbers, rotations.size, learner, partner))
  }
}

// Whom a learner has once the selected rotations among the first `count` have been made.
spec fn partner_after(
  rotations: [Rotation],
  numbers: [Int],
  count: Int,
  learner: Int,
  start: Int?,
) -> Int? {
  decreases count

  if not 0 < count <= rotations.size { return start }
  if numbers.has(count - 1)
      and rotations[count - 1].exchanges.first_where(exchange => exchange.joins == learner)
        is some(exchange) {
    return exchange.mentor
  }

  partner_after(rotations, numbers, count - 1, learner, start)
}

pub proof fn described_means_cycles(lattice: Lattice, rotations: [Rotation]) {
  require describes(lattice, rotations)
  claim every rotation in rotations { is_cycle_of_exchanges(lattice.rankings, rotation.exchanges) }

  prove every number, rotation in rotations {
    is_cycle_of_exchanges(lattice.rankings, rotation.exchanges)
  } by {
    cycle_in_people(lattice.rankings, rotation.exchanges, lattice.rotations[number].moves)
  }
}

proof fn cycle_in_people(rankings: Rankings, exchanges: [Exchange], moves: [Move]) {
  require is_cycle(rankings, moves), exchanges.size == moves.size
  require every i, exchange in exchanges { stands_for(rankings, exchange, moves[i]) }
  claim is_cycle_of_exchanges(rankings, exchanges)
}

pub proof fn made_rotations_lead_there(
  lattice: Lattice,
  rotations: [Rotation],
  numbers: [Int],
  pairing: Pairing,
) {
  require describes(lattice, rotations), is_stable_in(lattice.rankings, pairing)
  require every number in 0..rotations.size {
    lattice.has_made(pairing, number) == numbers.has(number)
  }

  claim leads_to(lattice.mentors_favorite, rotations, numbers, pairing)

  prove every learner, partner in lattice.mentors_favorite.mentor_of {
    pairing.mentor_of[learner]
      == partner_after(rotations, numbers, rotations.size, learner, partner)
  } by {
    follows_the_route(lattice, rotations, numbers, pairing, rotations.size, learner)
  }
}

proof fn follows_the_route(
  lattice: Lattice,
  rotations: [Rotation],
  numbers: [Int],
  pairing: Pairing,
  count: Int,
  learner: Int,
) {
  require describes(lattice, rotations), is_stable_in(lattice.rankings, pairing)
  require every number in 0..rotations.size {
    lattice.has_made(pairing, number) == numbers.has(number)
  }

  require 0 <= count <= rotations.size, 0 <= learner < lattice.rankings.learners.size
  decreases count
  claim partner_after(
    rotations,
    numbers,
    count,
    learner,
    lattice.mentors_favorite.mentor_of[learner],
  ) == lattice.rankings.learners[learner].get(place_by(lattice, pairing, count, learner))

  if count > 0 {
    follows_the_route(lattice, rotations, numbers, pairing, count - 1, learner)
    one_exchange(lattice, rotations, pairing, count - 1, learner)
  } else {
    route_ends(lattice, pairing)
  }
}

proof fn one_exchange(
  lattice: Lattice,
  rotations: [Rotation],
  pairing: Pairing,
  number: Int,
  learner: Int,
) {
  require describes(lattice, rotations), is_stable_in(lattice.rankings, pairing)
  require 0 <= number < rotations.size, 0 <= learner < lattice.rankings.learners.size

  spec reached = place_by(lattice, pairing, number + 1, learner)
  claim if lattice.has_made(pairing, number)
      and rotations[number].exchanges.first_where(exchange => exchange.joins == learner)
        is some(exchange) {
    lattice.rankings.learners[learner].get(reached) == exchange.mentor
  } else {
    reached == place_by(lattice, pairing, number, learner)
  }

  moves = lattice.rotations[number].moves
  route_step(lattice, pairing, number)
  prove every i, move in moves {
    rotations[number].exchanges[i].joins == joined_by(lattice.rankings, move)
      and lattice.rankings.learners[joined_by(lattice.rankings, move)].get(
        lattice.rankings.mentor_standings[move.mentor][move.new_cutoff]
      ) == rotations[number].exchanges[i].mentor
  } by {
    prove displaces(lattice.rankings, move, moves[after(moves, i)])
  }
}
