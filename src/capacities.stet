// A mentor's capacity is the most learners that they take, and they have a *seat* for each.

import ./choices { choice_count, max_choices }

// `too_large` says that the mentors' ranks could add up to over 2^60, which takes rankings with
// over a billion choices. No capacity is too large by itself.
pub type BadCapacities = wrong_count(CapacityCount) | negative(NegativeCapacity) | too_large
pub data CapacityCount { capacities: Int, mentors: Int }
pub data NegativeCapacity { mentor: Int, capacity: Int }

pub BadCapacities is Shown {
  fn text(self) -> Text {
    match self {
      :wrong_count(count) => {
        given = count.capacities.with_noun("capacity", "capacities")
        "{given} for {count.mentors.with_noun("mentor", "mentors")}"
      }
      :negative(bad) => "mentor {bad.mentor} has a negative capacity, {bad.capacity}"
      :too_large => "the mentors' ranks could add up to over 2^60"
    }
  }
}

pub fn check_capacities(mentors: [List<Int>], capacities: [Int]) fails BadCapacities {
  claim succeeds == are_capacities(mentors, capacities)
  claim if fails BadCapacities(bad) { is_capacity_fault(bad, mentors, capacities) }

  if capacities.size != mentors.size {
    fail :wrong_count(CapacityCount { capacities: capacities.size, mentors: mentors.size })
  }

  if capacities.find_where(capacity => capacity < 0) is some(mentor) {
    fail :negative(NegativeCapacity { mentor, capacity: capacities[mentor] })
  }

  var total: i128 = 0
  for mentor, ranking in mentors {
    invariant total == total_bound(mentors, capacities, mentor) and 0 <= total <= max_choices

    proof bound_grows(mentors, capacities, mentor, mentors.size)
    total += i128(ranking.size) * min(capacities[mentor], ranking.size)
    if total > max_choices { fail :too_large }
  }
}

pub spec fn are_capacities(mentors: [List<Int>], capacities: [Int]) -> Bool {
  capacities.size == mentors.size
    and (every capacity in capacities { capacity >= 0 })
    and total_bound(mentors, capacities, mentors.size) <= max_choices
}

pub spec fn is_capacity_fault(bad: BadCapacities, mentors: [List<Int>], capacities: [Int]) -> Bool {
  match bad {
    :wrong_count(count) => capacities.size != mentors.size
      and count.capacities == capacities.size
      and count.mentors == mentors.size
    :negative(first) => capacities.size == mentors.size
      and capacities.find_where(capacity => capacity < 0) == first.mentor
      and capacities.get(first.mentor) == first.capacity
    :too_large => capacities.size == mentors.size
      and (every capacity in capacities { capacity >= 0 })
      and total_bound(mentors, capacities, mentors.size) > max_choices
  }
}

// The first `count` mentors' ranks can't add up to more than this, in any pairing.
pub spec fn total_bound(mentors: [List<Int>], capacities: [Int], count: Int) -> Int {
  opaque
  range_list(0, count).sum(mentor => own_bound(mentors, capacities, mentor))
}

pub spec fn own_bound(mentors: [List<Int>], capacities: [Int], mentor: Int) -> Int {
  claim result >= 0

  if not 0 <= mentor < min(mentors.size, capacities.size) or capacities[mentor] < 0 { return 0 }
  mentors[mentor].size * min(capacities[mentor], mentors[mentor].size)
}

proof fn bound_grows(mentors: [List<Int>], capacities: [Int], mentor: Int, count: Int) {
  require 0 <= mentor < count
  claim total_bound(mentors, capacities, mentor + 1)
    == total_bound(mentors, capacities, mentor) + own_bound(mentors, capacities, mentor)
  claim total_bound(mentors, capacities, mentor + 1) <= total_bound(mentors, capacities, count)
}

pub proof fn ones_are_capacities(mentors: [List<Int>], ones: [Int]) {
  require choice_count(mentors) <= max_choices,
    ones.size == mentors.size,
    every one in ones { one == 1 }
  claim are_capacities(mentors, ones)
}
