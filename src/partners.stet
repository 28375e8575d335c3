// The partners whom each person could have, read off the rotations without listing any pairings.

import ./choices { place, would_rather }
import ./cycle { rotated_means_reseated }
import ./lattice { Lattice, is_step }
import ./moves { Move, is_move, joined_by }
import ./pairing { Pair, Pairing }
import ./rankings { Rankings, Side }
import ./route { place_by, route_ends, route_step }
import ./stability { is_stable_in }

pub fn possible_partners(lattice: Lattice, side: Side) -> List<List<Int>> {
  claim are_possible_partners(lattice.rankings, side, result)
  claim are_best_first(lattice.rankings.of(side), result)

  pairs = stable_pairs(lattice)
  match side {
    :mentors => {
      var partners = List<List<Int>>.filled(lattice.rankings.mentors.size, [])
      for at, pair in pairs {
        invariant are_best_first(lattice.rankings.mentors, partners)
        invariant every mentor, list in partners {
          every learner: Int {
            list.has(learner) == pairs[..at].has(Pair { mentor, learner })
          }
        }

        prove every better in partners[pair.mentor] {
          would_rather(lattice.rankings.mentors[pair.mentor], better, pair.learner)
        } by {
          prove pairs[..at].has(Pair { mentor: pair.mentor, learner: better })
        }

        partners[pair.mentor].push(pair.learner)
      }

      partners
    }
    :learners => {
      var partners = List<List<Int>>.filled(lattice.rankings.learners.size, [])
      for at, pair in reverse pairs {
        invariant are_best_first(lattice.rankings.learners, partners)
        invariant every learner, list in partners {
          every mentor: Int {
            list.has(mentor) == pairs[at..].has(Pair { mentor, learner })
          }
        }

        prove every better in partners[pair.learner] {
          would_rather(lattice.rankings.learners[pair.learner], better, pair.mentor)
        } by {
          prove pairs[at + 1..].has(Pair { mentor: better, learner: pair.learner })
        }

        partners[pair.learner].push(pair.mentor)
      }

      partners
    }
  }
}

// Whether each person's list has exactly those whom some stable pairing gives them.
pub spec fn are_possible_partners(rankings: Rankings, side: Side, partners: [List<Int>]) -> Bool {
  match side {
    :mentors => partners.size == rankings.mentors.size and every mentor, list in partners {
      every learner: Int {
        list.has(learner) == is_stable_pair(rankings, Pair { mentor, learner })
      }
    }
    :learners => partners.size == rankings.learners.size and every learner, list in partners {
      every mentor: Int {
        list.has(mentor) == is_stable_pair(rankings, Pair { mentor, learner })
      }
    }
  }
}

// Whether each person would rather have each of their partners than any later one, so that none
// comes twice.
pub spec fn are_best_first(rankings: [List<Int>], partners: [List<Int>]) -> Bool {
  partners.size == rankings.size and every person, list in partners {
    every j in 0..list.size {
      every i in 0..j { would_rather(rankings[person], list[i], list[j]) }
    }
  }
}

spec fn is_stable_pair(rankings: Rankings, pair: Pair) -> Bool {
  any pairing: Pairing { is_stable_in(rankings, pairing) and pairing.has(pair) }
}

// Returns the pairs in the order that the rotations form them, which is best first for each mentor,
// and worst first for each learner.
fn stable_pairs(lattice: Lattice) -> List<Pair> {
  claim every pair: Pair { result.has(pair) == is_stable_pair(lattice.rankings, pair) }
  claim are_in_order(lattice.rankings, result)

  var pairs = lattice.mentors_favorite.pairs()
  proof own_pairs_are_in_order(lattice.rankings, lattice.mentors_favorite, pairs)
  for done, rotation in lattice.rotations {
    // Nobody has yet been given a partner beyond the one that the route has reached.
    invariant are_in_order(lattice.rankings, pairs)
      and are_formed_by(lattice.rankings, pairs, lattice.stations[done])
    invariant every pair in pairs { is_stable_pair(lattice.rankings, pair) }

    invariant every t in 0..done {
      every move in lattice.rotations[t].moves { pairs.has(formed_by(lattice.rankings, move)) }
    }

    formed = rotation.moves.map(move => formed_by(lattice.rankings, move))

    proof order_is_kept(
      lattice.rankings,
      pairs,
      formed,
      lattice.stations[done],
      lattice.stations[done + 1],
      rotation.moves,
    )
    pairs.append(formed)
  }

  prove every rival: Pairing {
    every pair: Pair {
      if is_stable_in(lattice.rankings, rival) and rival.has(pair) { pairs.has(pair) }
    }
  } by {
    formed_on_the_route(lattice, rival, pair, lattice.rotations.size)
  }

  pairs
}

proof fn formed_on_the_route(lattice: Lattice, pairing: Pairing, pair: Pair, count: Int) {
  require is_stable_in(lattice.rankings, pairing),
    pairing.has(pair),
    0 <= count <= lattice.rotations.size
  require place_by(lattice, pairing, count, pair.learner) == pairing.learner_places[pair.learner]
  decreases count
  claim lattice.mentors_favorite.has(pair) or any number in 0..count {
    any move in lattice.rotations[number].moves {
      move.mentor == pair.mentor and joined_by(lattice.rankings, move) == pair.learner
    }
  }

  if count == 0 {
    route_ends(lattice, pairing)
  } else if place_by(lattice, pairing, count - 1, pair.learner)
      == pairing.learner_places[pair.learner] {
    formed_on_the_route(lattice, pairing, pair, count - 1)
  } else {
    route_step(lattice, pairing, count - 1)
  }
}

fn formed_by(rankings: Rankings, move: Move) -> Pair {
  proved require is_move(rankings, move)

  Pair { mentor: move.mentor, learner: rankings.mentors[move.mentor][move.new_cutoff] }
}

spec fn are_in_order(rankings: Rankings, pairs: [Pair]) -> Bool {
  every j in 0..pairs.size {
    every i in 0..j { may_precede(rankings, pairs[i], pairs[j]) }
  }
}

spec fn may_precede(rankings: Rankings, a: Pair, b: Pair) -> Bool {
  (a.mentor != b.mentor or mentor_place(rankings, a) < mentor_place(rankings, b))
    and (a.learner != b.learner or learner_place(rankings, a) > learner_place(rankings, b))
}

// Whether each pair is one that a pairing has, or has left behind.
spec fn are_formed_by(rankings: Rankings, pairs: [Pair], pairing: Pairing) -> Bool {
  every pair in pairs {
    pairing.cutoffs.get(pair.mentor) is some(at)
      and mentor_place(rankings, pair) <= at
      and pairing.learner_places.get(pair.learner) is some(standing)
      and learner_place(rankings, pair) >= standing
  }
}

spec fn mentor_place(rankings: Rankings, pair: Pair) -> Int {
  if rankings.mentors.get(pair.mentor) is some(ranking) { place(ranking, pair.learner) } else { 0 }
}

spec fn learner_place(rankings: Rankings, pair: Pair) -> Int {
  if rankings.learners.get(pair.learner) is some(ranking) { place(ranking, pair.mentor) } else { 0 }
}

proof fn own_pairs_are_in_order(rankings: Rankings, pairing: Pairing, pairs: [Pair]) {
  require is_stable_in(rankings, pairing),
    (every j in 0..pairs.size {
      every i in 0..j { pairing.goes_before(pairs[i], pairs[j]) }
    }),
    every pair in pairs { pairing.has(pair) }
  claim are_in_order(rankings, pairs) and are_formed_by(rankings, pairs, pairing)
}

// Each pair that a rotation forms is its mentor's worst so far, and its learner's best.
proof fn order_is_kept(
  rankings: Rankings,
  pairs: [Pair],
  formed: [Pair],
  before: Pairing,
  reached: Pairing,
  moves: [Move],
) {
  require is_step(rankings, before, reached, moves), formed.size == moves.size
  require every i, move in moves {
    is_move(rankings, move)
      and formed[i].mentor == move.mentor
      and formed[i].learner == joined_by(rankings, move)
  }

  require are_in_order(rankings, pairs), are_formed_by(rankings, pairs, before)
  claim are_in_order(rankings, pairs + formed) and are_formed_by(rankings, pairs + formed, reached)

  unfold is_step(rankings, before, reached, moves)
  rotated_means_reseated(rankings, before, reached, moves)
  prove every learner, at in before.learner_places { at >= reached.learner_places[learner] }
}
