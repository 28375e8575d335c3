// The terms for who has whom: how full each mentor is, and what everyone's ranks add up to. None of
// them is compiled.
//
// `mentor_of` has an entry for each learner, which is none for someone unmatched. That's the whole
// of a pairing, since a mentor's seats aren't numbered.

import ./choices { place, rank }

pub spec fn holds(mentor_of: [Int?], mentor: Int, learner: Int) -> Bool {
  0 <= learner < mentor_of.size and mentor_of[learner] == mentor
}

// How many learners a mentor has.
pub spec fn load(mentor_of: [Int?], mentor: Int) -> Int {
  opaque

  claim 0 <= result <= mentor_of.size

  range_list(0, mentor_of.size).count(learner => holds(mentor_of, mentor, learner))
}

pub spec fn are_known(mentor_of: [Int?], mentor_count: Int) -> Bool {
  every partner in mentor_of {
    if partner is some(mentor) { 0 <= mentor < mentor_count }
  }
}

// Whether each learner's mentor exists, and no mentor is over capacity.
pub spec fn fits(capacities: [Int], mentor_of: [Int?]) -> Bool {
  are_known(mentor_of, capacities.size)
    and every mentor, capacity in capacities { load(mentor_of, mentor) <= capacity }
}

// Whether everyone is their partner's partner, so that no two of them share one.
pub spec fn are_returned(partners: [Int?], other_partners: [Int?]) -> Bool {
  every person, partner in partners {
    if partner is some(other) {
      0 <= other < other_partners.size and other_partners[other] == person
    }
  }
}

pub spec fn rank_given_to_partner(rankings: [List<Int>], partners: [Int?], person: Int) -> Int {
  if 0 <= person < rankings.size {
    rank(rankings[person], partners.get(person) else none)
  } else {
    0
  }
}

pub spec fn sum_of_ranks(rankings: [List<Int>], partners: [Int?]) -> Int {
  range_list(0, rankings.size).sum(person => rank(rankings[person], partners.get(person) else none))
}

// The rank that a learner's mentor gave them, or 0 if there's none.
pub spec fn rank_received(mentors: [List<Int>], mentor_of: [Int?], learner: Int) -> Int {
  if mentor_of.get(learner) is some(some(mentor))
      and 0 <= mentor < mentors.size
      and place(mentors[mentor], learner) < mentors[mentor].size {
    place(mentors[mentor], learner) + 1
  } else {
    0
  }
}

pub spec fn sum_of_ranks_received(mentors: [List<Int>], mentor_of: [Int?]) -> Int {
  range_list(0, mentor_of.size).sum(learner => rank_received(mentors, mentor_of, learner))
}
