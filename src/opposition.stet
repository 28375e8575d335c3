// The two sides' interests are opposed: between two stable pairings, what one partner gains the
// other loses. This module has only proofs.

import ./pairing { Pairing, is_stable_in }
import ./rankings { Rankings }
import ./stability { blocks, is_stable, would_rather }

// Anyone who does better in `first` has a partner in `second` too, who does better in `second`.
pub proof fn partners_disagree(rankings: Rankings, first: Pairing, second: Pairing) {
  require is_stable_in(rankings, first), is_stable_in(rankings, second)
  claim every mentor in 0..rankings.mentors.size {
    if first.mentor_places[mentor] < second.mentor_places[mentor] {
      second.learner_of[mentor] is some(learner)
        and second.learner_places[learner] < first.learner_places[learner]
    }
  }

  claim every learner in 0..rankings.learners.size {
    if first.learner_places[learner] < second.learner_places[learner] {
      second.mentor_of[learner] is some(mentor)
        and second.mentor_places[mentor] < first.mentor_places[mentor]
    }
  }

  on_one_side(
    rankings.mentors, rankings.learners, first.learner_of, first.mentor_of, second.learner_of,
    second.mentor_of,
  )
  on_one_side(
    rankings.learners, rankings.mentors, first.mentor_of, first.learner_of, second.mentor_of,
    second.learner_of,
  )
}

// Take someone who prefers the first pairing. Their partner there prefers the second, or the two
// would block it, and likewise that partner's second partner prefers the first. This leads from
// each such person to a different one, so by counting it reaches them all.
proof fn on_one_side(
  rankings: [List<Int>],
  other_rankings: [List<Int>],
  first: [Int?],
  other_first: [Int?],
  second: [Int?],
  other_second: [Int?],
) {
  require is_stable(rankings, other_rankings, first, other_first)
  require is_stable(rankings, other_rankings, second, other_second)
  claim every person, ranking in rankings {
    if would_rather(ranking, first[person], second[person]) {
      second[person] is some(other)
        and would_rather(other_rankings[other], person, other_first[other])
    }
  }

  gainers = range_list(0, rankings.size)
    .filter(person => would_rather(rankings[person], first[person], second[person]))
  prove every person in gainers {
    first[person] is some(other)
      and would_rather(other_rankings[other], other_second[other], person)
      and other_second[other] is some(next)
      and would_rather(rankings[next], first[next], second[next])
  } by {
    if first[person] is some(other) {
      prove not blocks(rankings, other_rankings, second, other_second, person, other)
      if other_second[other] is some(next) {
        prove not blocks(rankings, other_rankings, first, other_first, next, other)
      }
    }
  }

  prove gainers.all_distinct(person => person)
  prove every person in 0..rankings.size {
    gainers.has(person) == would_rather(rankings[person], first[person], second[person])
  }

  prove every person in gainers { gainers.has(successor(first, other_second, person)) }
  prove every a in gainers {
    every b in gainers {
      if successor(first, other_second, a) == successor(first, other_second, b) { a == b }
    }
  }

  prove gainers.all_distinct(person => successor(first, other_second, person))
  pigeonhole(gainers, person => successor(first, other_second, person), gainers)
}

spec fn successor(first: [Int?], other_second: [Int?], person: Int) -> Int {
  if first.get(person) is some(some(other)) and other_second.get(other) is some(some(next)) {
    next
  } else {
    -1
  }
}
