// Turns the pairs that are to be kept apart into spans of rotations.
//
// Learners only do better as rotations are made, so two people are together for one span at most:
// from the rotation that joins them until the one that parts them.

import ./cycle { displaces }
import ./lattice { Lattice, is_step }
import ./moves { left_by, previous }
import ./pairing { Pair, Pairing }
import ./rankings { Rankings, Side }
import ./route { route_ends, step_for_learners }
import ./seating { holds }
import ./spans { Span, are_spans, is_inside }
import ./stability { is_stable_in }
import ./totals { made_by }

// It's `:impossible` if every stable pairing has at least one of the pairs.
pub type BadSeparation = unknown(UnknownPerson) | impossible
pub data UnknownPerson { side: Side, person: Int }

pub BadSeparation is Shown {
  fn text(self) -> Text {
    match self {
      :unknown(unknown) => "{unknown.side.noun} {unknown.person} doesn't exist"
      :impossible => "no stable pairing keeps all of those pairs apart"
    }
  }
}

pub fn first_unknown(rankings: Rankings, pairs: [Pair]) -> UnknownPerson? {
  claim (result is none) == all_exist(rankings, pairs)
  claim if result is some(unknown) { is_first_unknown(unknown, rankings, pairs) }

  for pair in pairs {
    if not 0 <= pair.mentor < rankings.mentors.size {
      return UnknownPerson { side: :mentors, person: pair.mentor }
    }

    if not 0 <= pair.learner < rankings.learners.size {
      return UnknownPerson { side: :learners, person: pair.learner }
    }
  }

  none
}

// Returns a span for each of the pairs that's in any stable pairing.
pub fn find_spans(lattice: Lattice, pairs: [Pair]) -> List<Span> {
  claim are_spans(result, lattice.rotations.size)
  claim are_spans_of(lattice, pairs, result)

  apart = Set.of(pairs)
  var spans = List<Span>()
  var last_move = List<Int?>.filled(lattice.rankings.learners.size, none)
  spec var places: [Int] = lattice.mentors_favorite.learner_places
  prove every rival: Pairing {
    if is_stable_in(lattice.rankings, rival) {
      is_tracked(lattice, rival, pairs, spans, last_move, places)
    }
  } by {
    route_ends(lattice, rival)
  }

  for number, rotation in lattice.rotations {
    invariant places == lattice.stations[number].learner_places and last_move.size == places.size
    invariant are_spans(spans, lattice.rotations.size)
    invariant every last in last_move {
      if last is some(earlier) { 0 <= earlier < number }
    }

    invariant all_are_tracked(lattice, pairs, spans, last_move, places)

    spec before = lattice.stations[number]
    spec reached = lattice.stations[number + 1]
    proof step_for_learners(lattice.rankings, before, reached, rotation.moves, before)
    for done, move in rotation.moves {
      invariant places.size == last_move.size and last_move.size == lattice.rankings.learners.size
      invariant every learner, last in last_move {
        if any i in 0..done { left_by(lattice.rankings, rotation.moves[i]) == learner } {
          last == number and places[learner] == reached.learner_places[learner]
        } else {
          places[learner] == before.learner_places[learner]
            and if last is some(earlier) { 0 <= earlier < number } else { true }
        }
      }

      invariant are_spans(spans, lattice.rotations.size)
      invariant all_are_tracked(lattice, pairs, spans, last_move, places)

      proof move_is_tracked(lattice, pairs, spans, last_move, places, number, done)
      learner = lattice.rankings.mentors[move.mentor][move.left_place]
      if apart.has(Pair { mentor: move.mentor, learner }) {
        spans.push(Span { from: last_move[learner], until: number })
      }

      last_move[learner] = number
      spec places = places.with_item_at(learner, reached.learner_places[learner])
    }
  }

  // No rotation parts the pairs of the learners' favorite.
  lasting = apart.keys().filter(pair => lattice.learners_favorite.has(pair))
  endless = lasting.map(pair => Span { from: last_move[pair.learner], until: none })
  proof tracked_to_the_end(lattice, pairs, spans, last_move, lasting, endless)
  spans + endless
}

// This is in a `proved require`, so it mustn't call `Pairing.has`, which is ordinary code.
pub spec fn keeps_apart(pairing: Pairing, pairs: [Pair]) -> Bool {
  every pair in pairs { not holds(pairing.mentor_of, pair.mentor, pair.learner) }
}

pub spec fn can_keep_apart(rankings: Rankings, pairs: [Pair]) -> Bool {
  any pairing: Pairing {
    is_stable_in(rankings, pairing) and keeps_apart(pairing, pairs)
  }
}

pub spec fn all_exist(rankings: Rankings, pairs: [Pair]) -> Bool {
  every pair in pairs {
    0 <= pair.mentor < rankings.mentors.size and 0 <= pair.learner < rankings.learners.size
  }
}

pub spec fn is_separation_fault(bad: BadSeparation, rankings: Rankings, pairs: [Pair]) -> Bool {
  match bad {
    :unknown(unknown) => is_first_unknown(unknown, rankings, pairs)
    :impossible => all_exist(rankings, pairs) and not can_keep_apart(rankings, pairs)
  }
}

spec fn is_first_unknown(unknown: UnknownPerson, rankings: Rankings, pairs: [Pair]) -> Bool {
  not 0 <= unknown.person < rankings.of(unknown.side).size and any at, pair in pairs {
    all_exist(rankings, pairs[..at]) and match unknown.side {
      :mentors => unknown.person == pair.mentor
      :learners => unknown.person == pair.learner and 0 <= pair.mentor < rankings.mentors.size
    }
  }
}

// Whether a stable pairing keeps the pairs apart just when its rotations are outside all the spans.
pub spec fn are_spans_of(lattice: Lattice, pairs: [Pair], spans: [Span]) -> Bool {
  every rival: Pairing {
    if is_stable_in(lattice.rankings, rival) {
      keeps_apart(rival, pairs) == is_outside(lattice, rival, spans)
    }
  }
}

spec fn is_outside(lattice: Lattice, pairing: Pairing, spans: [Span]) -> Bool {
  every span in spans { not is_inside(span, made_by(lattice, pairing)) }
}

// The moves so far have brought the learners to `places`. A pairing has made a learner's last move
// just when they do that well in it, and is inside a span just when it has one of the pairs that
// those moves parted.
spec fn is_tracked(
  lattice: Lattice,
  pairing: Pairing,
  pairs: [Pair],
  spans: [Span],
  last_move: [Int?],
  places: [Int],
) -> Bool {
  places.size == pairing.learner_places.size
    and last_move.size == places.size
    and (every learner, last in last_move {
      (pairing.learner_places[learner] <= places[learner])
        == if last is some(number) { lattice.has_made(pairing, number) } else { true }
    })
    and is_outside(lattice, pairing, spans) == avoids_parted(pairing, pairs, places)
}

// Whether a pairing has none of the pairs that were parted in bringing the learners to `places`.
spec fn avoids_parted(pairing: Pairing, pairs: [Pair], places: [Int]) -> Bool {
  places.size == pairing.learner_places.size and every pair in pairs {
    not pairing.has(pair) or pairing.learner_places[pair.learner] <= places[pair.learner]
  }
}

spec fn all_are_tracked(
  lattice: Lattice,
  pairs: [Pair],
  spans: [Span],
  last_move: [Int?],
  places: [Int],
) -> Bool {
  opaque
  every rival: Pairing {
    if is_stable_in(lattice.rankings, rival) {
      is_tracked(lattice, rival, pairs, spans, last_move, places)
    }
  }
}

// No stable pairing has a learner part of the way through a move.
proof fn move_parts_a_pair(lattice: Lattice, pairing: Pairing, number: Int, at: Int) {
  require is_stable_in(lattice.rankings, pairing), 0 <= number < lattice.rotations.size
  require 0 <= at < lattice.rotations[number].moves.size

  spec move = lattice.rotations[number].moves[at]
  spec learner = left_by(lattice.rankings, move)
  spec left = lattice.stations[number].learner_places[learner]
  spec reached = lattice.stations[number + 1].learner_places[learner]
  claim reached < left
  claim (pairing.mentor_of[learner] == move.mentor) == (pairing.learner_places[learner] == left)
  claim if lattice.has_made(pairing, number) {
    pairing.learner_places[learner] <= reached
  } else {
    pairing.learner_places[learner] >= left
  }

  moves = lattice.rotations[number].moves
  unfold is_step(lattice.rankings, lattice.stations[number], lattice.stations[number + 1], moves)
  step_for_learners(
    lattice.rankings,
    lattice.stations[number],
    lattice.stations[number + 1],
    moves,
    pairing,
  )
  prove displaces(lattice.rankings, moves[previous(moves, at)], move)
}

proof fn move_is_tracked(
  lattice: Lattice,
  pairs: [Pair],
  spans: [Span],
  last_move: List<Int?>,
  places: [Int],
  number: Size,
  at: Int,
) {
  require 0 <= number < lattice.rotations.size, 0 <= at < lattice.rotations[number].moves.size
  require places.size == lattice.rankings.learners.size, last_move.size == places.size

  spec move = lattice.rotations[number].moves[at]
  spec learner = left_by(lattice.rankings, move)

  require places[learner] == lattice.stations[number].learner_places[learner]
  require all_are_tracked(lattice, pairs, spans, last_move, places)

  spec more = if pairs.has(Pair { mentor: move.mentor, learner }) {
    spans + [Span { from: last_move[learner], until: number }]
  } else {
    spans
  }

  spec moved = last_move.with_item_at(learner, some(number))
  spec reached = places.with_item_at(learner, lattice.stations[number + 1].learner_places[learner])
  claim all_are_tracked(lattice, pairs, more, moved, reached)

  prove every rival: Pairing {
    if is_stable_in(lattice.rankings, rival) {
      is_tracked(lattice, rival, pairs, more, moved, reached)
    }
  } by {
    prove is_tracked(lattice, rival, pairs, spans, last_move, places)
    move_parts_a_pair(lattice, rival, number, at)
  }
}

proof fn tracked_to_the_end(
  lattice: Lattice,
  pairs: [Pair],
  spans: [Span],
  last_move: [Int?],
  lasting: [Pair],
  endless: [Span],
) {
  spec last = lattice.learners_favorite

  require all_are_tracked(lattice, pairs, spans, last_move, last.learner_places)
  require every pair: Pair { lasting.has(pair) == (pairs.has(pair) and last.has(pair)) }
  require endless.size == lasting.size,
    every i, span in endless {
      last_move.get(lasting[i].learner) == some(span.from) and span.until is none
    }

  claim are_spans_of(lattice, pairs, spans + endless)

  prove every rival: Pairing {
    if is_stable_in(lattice.rankings, rival) {
      keeps_apart(rival, pairs) == is_outside(lattice, rival, spans + endless)
    }
  } by {
    prove is_tracked(lattice, rival, pairs, spans, last_move, last.learner_places)
    prove every i, span in endless {
      is_inside(span, made_by(lattice, rival)) == rival.has(lasting[i])
    }

    outside_means_apart(lattice, rival, lasting, endless)
    the_rest_are_lasting(lattice, rival, pairs, lasting)
    outside_both(lattice, rival, spans, endless)
  }
}

// The last three lemmas keep that search short. A caller's release has to repeat it without
// proofs/found/.
proof fn outside_means_apart(lattice: Lattice, pairing: Pairing, pairs: [Pair], spans: [Span]) {
  require spans.size == pairs.size
  require every i, span in spans {
    is_inside(span, made_by(lattice, pairing)) == pairing.has(pairs[i])
  }

  claim is_outside(lattice, pairing, spans) == keeps_apart(pairing, pairs)
}

// A pair that no move parts is one that the learners' favorite has.
proof fn the_rest_are_lasting(lattice: Lattice, pairing: Pairing, pairs: [Pair], lasting: [Pair]) {
  spec last = lattice.learners_favorite

  require is_stable_in(lattice.rankings, pairing)
  require every pair: Pair { lasting.has(pair) == (pairs.has(pair) and last.has(pair)) }

  claim keeps_apart(pairing, pairs)
    == (keeps_apart(pairing, lasting) and avoids_parted(pairing, pairs, last.learner_places))

  prove every pair in pairs {
    if pairing.has(pair) {
      lasting.has(pair)
        == (pairing.learner_places[pair.learner] <= last.learner_places[pair.learner])
    }
  }

  prove every pair in lasting { pairs.has(pair) } by { prove lasting.has(pair) }
}

proof fn outside_both(lattice: Lattice, pairing: Pairing, first: [Span], second: [Span]) {
  claim is_outside(lattice, pairing, first + second)
    == (is_outside(lattice, pairing, first) and is_outside(lattice, pairing, second))
}
