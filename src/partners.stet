// The partners whom each person could have, read off the rotations without listing any pairings.

import ./cycle { Move, is_move }
import ./lattice { Lattice }
import ./pairing { Pair, Pairing, is_stable_in }
import ./rankings { Rankings, Side }

pub fn possible_partners(lattice: Lattice, side: Side) -> List<List<Int>> {
  claim are_possible_partners(lattice.rankings, side, result)

  pairs = stable_pairs(lattice)
  match side {
    :mentors => {
      var partners = List<List<Int>>.filled(lattice.rankings.mentors.size, [])
      for at, pair in pairs {
        invariant every mentor, list in partners {
          every learner: Int {
            list.has(learner) == pairs[..at].has(Pair { mentor, learner })
          }
        }

        partners[pair.mentor].push(pair.learner)
      }

      partners
    }
    :learners => {
      var partners = List<List<Int>>.filled(lattice.rankings.learners.size, [])
      for at, pair in reverse pairs {
        invariant every learner, list in partners {
          every mentor: Int {
            list.has(mentor) == pairs[at..].has(Pair { mentor, learner })
          }
        }

        partners[pair.learner].push(pair.mentor)
      }

      partners
    }
  }
}

// Whether each person's list has exactly those whom some stable pairing gives them.
pub spec fn are_possible_partners(rankings: Rankings, side: Side, partners: [List<Int>]) -> Bool {
  match side {
    :mentors => partners.size == rankings.mentors.size and every mentor, list in partners {
      every learner: Int {
        list.has(learner) == is_stable_pair(rankings, Pair { mentor, learner })
      }
    }
    :learners => partners.size == rankings.learners.size and every learner, list in partners {
      every mentor: Int {
        list.has(mentor) == is_stable_pair(rankings, Pair { mentor, learner })
      }
    }
  }
}

spec fn is_stable_pair(rankings: Rankings, pair: Pair) -> Bool {
  any pairing: Pairing { is_stable_in(rankings, pairing) and pairing.has(pair) }
}

// Returns the pairs in the order that the rotations form them, which is best first for each mentor,
// and worst first for each learner.
fn stable_pairs(lattice: Lattice) -> List<Pair> {
  claim every pair: Pair { result.has(pair) == is_stable_pair(lattice.rankings, pair) }

  var pairs = lattice.mentors_favorite.pairs()
  for done, rotation in lattice.rotations {
    invariant every pair in pairs { is_stable_pair(lattice.rankings, pair) }

    invariant every t in 0..done {
      every move in lattice.rotations[t].moves { pairs.has(formed_by(lattice.rankings, move)) }
    }

    formed = rotation.moves.map(move => formed_by(lattice.rankings, move))

    pairs.append(formed)
  }

  pairs
}

fn formed_by(rankings: Rankings, move: Move) -> Pair {
  proved require is_move(rankings, move)

  Pair { mentor: move.mentor, learner: rankings.mentors[move.mentor][move.new_place] }
}
