// Facts about how many learners the mentors have. This module has only proofs.

import ./capacities { own_bound }
import ./choices { max_choices, place }
import ./rankings { Rankings }
import ./seating { are_known, fits, holds, load, rank_received, sum_of_ranks_received }
import ./sums { count_of_subset, one_term }

pub proof fn load_of_subset(fewer: [Int?], more: [Int?], mentor: Int) {
  require fewer.size == more.size
  require every learner, partner in fewer {
    if partner == mentor { more[learner] == mentor }
  }

  claim load(fewer, mentor) <= load(more, mentor)
  claim if load(fewer, mentor) == load(more, mentor) {
    every learner, partner in more {
      if partner == mentor { fewer[learner] == mentor }
    }
  }

  count_of_subset(
    more.size,
    learner => holds(fewer, mentor, learner),
    learner => holds(more, mentor, learner),
  )
}

pub proof fn load_of_nobody(mentor_of: [Int?], mentor: Int) {
  claim (load(mentor_of, mentor) == 0) == every partner in mentor_of { partner != mentor }
}

pub proof fn loads_after_a_change(before: [Int?], mentor_of: [Int?], changed: Int) {
  require 0 <= changed < before.size, before.size == mentor_of.size
  require every learner, partner in mentor_of { learner == changed or partner == before[learner] }
  claim every mentor: Int {
    load(mentor_of, mentor) - Int(mentor_of[changed] == mentor)
      == load(before, mentor) - Int(before[changed] == mentor)
  } by {
    count_differs_at(
      range_list(0, before.size),
      changed,
      learner => holds(before, mentor, learner),
      learner => holds(mentor_of, mentor, learner),
    )
  }
}

pub proof fn load_after_a_swap(
  before: [Int?],
  mentor_of: [Int?],
  mentor: Int,
  lost: Int,
  won: Int,
) {
  require before.size == mentor_of.size,
    holds(before, mentor, lost),
    0 <= won < before.size,
    before[won] != mentor
  require every learner, partner in mentor_of {
    (partner == mentor) == (learner == won or learner != lost and before[learner] == mentor)
  }

  claim load(mentor_of, mentor) == load(before, mentor)

  learners = range_list(0, before.size)
  count_differs_at(
    learners,
    lost,
    learner => holds(before, mentor, learner),
    learner => learner != lost and holds(before, mentor, learner),
  )
  count_differs_at(
    learners,
    won,
    learner => holds(mentor_of, mentor, learner),
    learner => learner != lost and holds(before, mentor, learner),
  )
}

pub proof fn load_of_one(mentor_of: [Int?], mentor: Int, only: Int) {
  require holds(mentor_of, mentor, only)
  claim load(mentor_of, mentor) >= 1
  claim (load(mentor_of, mentor) == 1)
    == every learner, partner in mentor_of { partner != mentor or learner == only }

  count_differs_at(
    range_list(0, mentor_of.size),
    only,
    learner => holds(mentor_of, mentor, learner),
    learner => learner != only and holds(mentor_of, mentor, learner),
  )
  count_of_subset(
    mentor_of.size,
    _ => false,
    learner => learner != only and holds(mentor_of, mentor, learner),
  )
}

// How many of a mentor's learners come before a place in their ranking.
pub spec fn load_before(ranking: [Int], mentor_of: [Int?], mentor: Int, end: Int) -> Int {
  opaque
  range_list(0, mentor_of.size)
    .count(learner => holds(mentor_of, mentor, learner) and place(ranking, learner) < end)
}

pub proof fn load_down_a_ranking(rankings: Rankings, mentor_of: [Int?], mentor: Int) {
  require 0 <= mentor < rankings.mentors.size, mentor_of.size == rankings.learners.size

  spec ranking = rankings.mentors[mentor]
  claim load_before(ranking, mentor_of, mentor, 0) == 0
  claim every at, choice in ranking {
    load_before(ranking, mentor_of, mentor, at + 1)
      == load_before(ranking, mentor_of, mentor, at) + Int(mentor_of[choice] == mentor)
  } by {
    count_differs_at(
      range_list(0, mentor_of.size),
      choice,
      learner => holds(mentor_of, mentor, learner) and place(ranking, learner) < at,
      learner => holds(mentor_of, mentor, learner) and place(ranking, learner) < at + 1,
    )
  }
}

pub proof fn whole_load_before(ranking: [Int], mentor_of: [Int?], mentor: Int, end: Int) {
  claim load_before(ranking, mentor_of, mentor, end) <= load(mentor_of, mentor)
  claim (load_before(ranking, mentor_of, mentor, end) == load(mentor_of, mentor))
    == every learner, partner in mentor_of { partner != mentor or place(ranking, learner) < end }
}

// If the unmatched add nothing, a sum over the learners can be taken one mentor at a time.
pub proof fn sum_by_mentors(
  mentor_of: [Int?],
  mentor_count: Int,
  term: fn(Int) -> Int,
  share: fn(Int) -> Int,
) {
  require mentor_count >= 0, are_known(mentor_of, mentor_count)
  require every learner, partner in mentor_of { partner is not none or term(learner) == 0 }
  require every mentor in 0..mentor_count {
    share(mentor)
      == range_list(0, mentor_of.size)
        .sum(learner => if holds(mentor_of, mentor, learner) { term(learner) } else { 0 })
  }

  claim range_list(0, mentor_of.size).sum(term) == range_list(0, mentor_count).sum(share)

  mentors = range_list(0, mentor_count)
  learners = range_list(0, mentor_of.size)
  prove every learner in learners {
    term(learner)
      == mentors.sum(mentor => if holds(mentor_of, mentor, learner) { term(learner) } else { 0 })
  } by {
    one_term(mentors, mentor_of[learner], mentor => if holds(mentor_of, mentor, learner) {
      term(learner)
    } else {
      0
    })
  }

  sum_by_rows_or_columns(
    mentors,
    learners,
    (mentor, learner) => if holds(mentor_of, mentor, learner) { term(learner) } else { 0 },
    share,
    term,
  )
}

pub proof fn ranks_received_are_bounded(rankings: Rankings, mentor_of: [Int?]) {
  require mentor_of.size == rankings.learners.size, fits(rankings.capacities, mentor_of)
  claim sum_of_ranks_received(rankings.mentors, mentor_of) <= max_choices

  mentors = range_list(0, rankings.mentors.size)
  sum_by_mentors(
    mentor_of,
    rankings.mentors.size,
    learner => rank_received(rankings.mentors, mentor_of, learner),
    mentor => ranks_given(rankings, mentor_of, mentor),
  )
  prove every mentor in mentors {
    ranks_given(rankings, mentor_of, mentor)
      <= own_bound(rankings.mentors, rankings.capacities, mentor)
  } by {
    ranks_given_are_bounded(rankings, mentor_of, mentor)
  }

  sum_le(
    mentors,
    mentor => ranks_given(rankings, mentor_of, mentor),
    mentor => own_bound(rankings.mentors, rankings.capacities, mentor),
  )
}

spec fn ranks_given(rankings: Rankings, mentor_of: [Int?], mentor: Int) -> Int {
  range_list(0, mentor_of.size).sum(learner => if holds(mentor_of, mentor, learner) {
    rank_received(rankings.mentors, mentor_of, learner)
  } else {
    0
  })
}

proof fn ranks_given_are_bounded(rankings: Rankings, mentor_of: [Int?], mentor: Int) {
  require mentor_of.size == rankings.learners.size, 0 <= mentor < rankings.mentors.size
  require load(mentor_of, mentor) <= rankings.capacities[mentor]
  claim ranks_given(rankings, mentor_of, mentor)
    <= own_bound(rankings.mentors, rankings.capacities, mentor)

  ranking = rankings.mentors[mentor]
  whole_load_before(ranking, mentor_of, mentor, ranking.size)
  load_before_is_small(rankings, mentor_of, mentor, ranking.size)
  sum_by_count(
    range_list(0, mentor_of.size),
    ranking.size,
    learner => holds(mentor_of, mentor, learner) and place(ranking, learner) < ranking.size,
    learner => if holds(mentor_of, mentor, learner) {
      rank_received(rankings.mentors, mentor_of, learner)
    } else {
      0
    },
  )
}

proof fn load_before_is_small(rankings: Rankings, mentor_of: [Int?], mentor: Int, end: Int) {
  require mentor_of.size == rankings.learners.size,
    0 <= mentor < rankings.mentors.size,
    0 <= end <= rankings.mentors[mentor].size
  decreases end
  claim load_before(rankings.mentors[mentor], mentor_of, mentor, end) <= end

  load_down_a_ranking(rankings, mentor_of, mentor)
  if end > 0 { load_before_is_small(rankings, mentor_of, mentor, end - 1) }
}

proof fn sum_by_count(items: [Int], most: Int, counts: fn(Int) -> Bool, term: fn(Int) -> Int) {
  require every item in items {
    term(item) <= if counts(item) { most } else { 0 }
  }

  claim items.sum(term) <= most * items.count(counts)
}
