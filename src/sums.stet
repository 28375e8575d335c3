// Ways to regroup a sum over people. This module has only proofs.

import ./cycle { Move }
import ./stability { are_returned }

pub proof fn only_movers_count(mentor_count: Int, moves: [Move], change: fn(Int) -> Int) {
  require moves.all_distinct(move => move.mentor),
    every move in moves { 0 <= move.mentor < mentor_count }
  require every mentor in 0..mentor_count {
    change(mentor) == 0 or any move in moves { move.mentor == mentor }
  }

  claim range_list(0, mentor_count).sum(change) == moves.sum(move => change(move.mentor))

  mentors = range_list(0, mentor_count)

  prove every move in moves {
    change(move.mentor)
      == mentors.sum(mentor => if move.mentor == mentor { change(mentor) } else { 0 })
  } by {
    one_term(mentors, move.mentor, mentor => if move.mentor == mentor { change(mentor) } else { 0 })
  }

  sum_by_rows_or_columns(
    mentors,
    moves,
    (mentor, move) => if move.mentor == mentor { change(mentor) } else { 0 },
    change,
    move => change(move.mentor),
  )
}

// Nobody has the number -1.
pub spec fn partner_or_nobody(partners: [Int?], person: Int) -> Int {
  if partners.get(person) is some(some(partner)) { partner } else { -1 }
}

// If the unmatched add nothing, a sum over one side is a sum over the other side's partners.
pub proof fn sum_by_partners(partners: [Int?], other_partners: [Int?], term: fn(Int) -> Int) {
  require are_returned(partners, other_partners), are_returned(other_partners, partners)
  require term(-1) == 0,
    every other, partner in other_partners { partner is not none or term(other) == 0 }
  claim range_list(0, partners.size).sum(person => term(partner_or_nobody(partners, person)))
    == range_list(0, other_partners.size).sum(term)

  people = range_list(0, partners.size)
  others = range_list(0, other_partners.size)
  prove every person in people {
    term(partner_or_nobody(partners, person))
      == others.sum(other => if partner_or_nobody(partners, person) == other {
        term(other)
      } else {
        0
      })
  } by {
    one_term(others, partners[person], other => if partner_or_nobody(partners, person) == other {
      term(other)
    } else {
      0
    })
  }

  prove every other in others {
    term(other) == people.sum(person => if partner_or_nobody(partners, person) == other {
      term(other)
    } else {
      0
    })
  } by {
    one_term(
      people,
      other_partners[other],
      person => if partner_or_nobody(partners, person) == other { term(other) } else { 0 },
    )
  }

  sum_by_rows_or_columns(
    people,
    others,
    (person, other) => if partner_or_nobody(partners, person) == other { term(other) } else { 0 },
    person => term(partner_or_nobody(partners, person)),
    term,
  )
}

// A sum in which only the term at one index, if any, isn't 0.
proof fn one_term<T: Exact>(items: [T], index: Int?, term: fn(T) -> Int) {
  require if index is some(at) { 0 <= at < items.size }
  require every at, item in items { index == at or term(item) == 0 }
  claim items.sum(term) == if index is some(at) { term(items[at]) } else { 0 }
}

pub proof fn sums_add(
  people: [Int],
  first: fn(Int) -> Int,
  second: fn(Int) -> Int,
  both: fn(Int) -> Int,
) {
  require every person in people { both(person) == first(person) + second(person) }
  claim people.sum(both) == people.sum(first) + people.sum(second)
}
