// Turns the pairs that are to be kept apart into spans of rotations.
//
// Learners only do better as rotations are made, so two people are together for one span at most:
// from the rotation that joins them until the one that parts them.

import ./lattice { Lattice }
import ./pairing { Pair, Pairing }
import ./rankings { Rankings, Side }
import ./spans { Span, are_spans }

// It's `:impossible` if every stable pairing has at least one of the pairs.
pub type BadSeparation = unknown(UnknownPerson) | impossible
pub data UnknownPerson { side: Side, person: Int }

pub BadSeparation is Shown {
  fn text(self) -> Text {
    match self {
      :unknown(unknown) => "{unknown.side.noun} {unknown.person} doesn't exist"
      :impossible => "no stable pairing keeps all of those pairs apart"
    }
  }
}

pub fn first_unknown(rankings: Rankings, pairs: [Pair]) -> UnknownPerson? {
  for pair in pairs {
    if not 0 <= pair.mentor < rankings.mentors.size {
      return UnknownPerson { side: :mentors, person: pair.mentor }
    }

    if not 0 <= pair.learner < rankings.learners.size {
      return UnknownPerson { side: :learners, person: pair.learner }
    }
  }

  none
}

// Returns a span for each of the pairs that's in any stable pairing.
pub fn find_spans(lattice: Lattice, pairs: [Pair]) -> List<Span> {
  claim are_spans(result, lattice.rotations.size)

  apart = Set.of(pairs)
  var spans = List<Span>()
  var last_move = List<Int?>.filled(lattice.rankings.learners.size, none)
  for number, rotation in lattice.rotations {
    for move in rotation.moves {
      learner = lattice.rankings.mentors[move.mentor][move.left_place]
      if apart.has(Pair { mentor: move.mentor, learner }) {
        spans.push(Span { from: last_move[learner], until: number })
      }

      last_move[learner] = number
    }
  }

  // No rotation parts the pairs of the learners' favorite.
  for pair in apart {
    if lattice.learners_favorite.has(pair) {
      spans.push(Span { from: last_move[pair.learner], until: none })
    }
  }

  spans
}
