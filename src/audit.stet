// Judges a pairing that a caller proposes.
//
// Both kinds of market read and judge the pairs by the same code. They differ only in how they
// refuse a pair whose mentor is already full. To a `Market`, that mentor is repeated, which it says
// whoever the learner is. A `CapacityMarket` first refuses a learner who is unknown or repeated,
// and otherwise says that the mentor is over capacity.

import ./choices { place, would_rather }
import ./loads { loads_after_a_change }
import ./pairing { Pair, Pairing }
import ./rankings { Fault, Rankings, Side }
import ./seating { fits, holds, load }
import ./stability {
  blocks, is_blocking, is_stable, is_stable_in, places_show_stability, rank_each_other,
}
import ./sums { only_some_count }

pub type Audit = stable(Pairing) | unstable(Objections)

// At least one of the lists has something in it, and both are in order of their mentors.
pub data Objections {
  // The proposed pairs in which one or both left the other unranked. A mentor's go by learner
  // number.
  unranked: List<Pair>,
  // The mentors and learners who would both rather have each other. A mentor's follow their
  // ranking.
  blocking: List<Pair>,
}

// Says that some pairs aren't a pairing at all, because of `person`, who is on `side`.
pub data NotAPairing { side: Side, person: Int, reason: Fault }

pub NotAPairing is Shown {
  fn text(self) -> Text {
    match @reason {
      :unknown => "{@side.noun} {@person} doesn't exist"
      :repeated => "{@side.noun} {@person} is in more than one pair"
    }
  }
}

// Says that some pairs give a mentor more learners than their capacity.
pub data OverCapacity { mentor: Int, capacity: Int }

pub OverCapacity is Shown {
  fn text(self) -> Text { "mentor {@mentor} is over their capacity of {@capacity}" }
}

// Says that a pair's mentor had no seat left, and what else is wrong with that pair, if anything.
data FullMentor { mentor: Int, bad_learner: NotAPairing? }

pub fn audit_one_to_one(rankings: Rankings, pairs: [Pair]) -> Audit fails NotAPairing {
  proved require rankings.is_one_to_one()
  claim succeeds == is_pairing(rankings, pairs)
  claim if fails NotAPairing(bad) { is_pairing_fault(bad, rankings, pairs) }
  claim if succeeds { is_verdict_on(rankings, pairs, result) }

  proof one_seat_means_one_pair(rankings, pairs)
  judge(rankings, pairs) catch FullMentor(full) {
    fail NotAPairing { side: :mentors, person: full.mentor, reason: :repeated }
  }
}

pub fn audit_with_capacities(rankings: Rankings, pairs: [Pair]) -> Audit
    fails NotAPairing | OverCapacity {
  claim succeeds == is_within_capacities(rankings, pairs)
  claim if fails NotAPairing(bad) { is_shared_pairing_fault(bad, rankings, pairs) }
  claim if fails OverCapacity(bad) { is_over_capacity(bad, rankings, pairs) }
  claim if succeeds { is_verdict_on(rankings, pairs, result) }

  judge(rankings, pairs) catch FullMentor(full) {
    if full.bad_learner is some(bad) { fail bad }
    fail OverCapacity { mentor: full.mentor, capacity: rankings.capacities[full.mentor] }
  }
}

fn judge(rankings: Rankings, pairs: [Pair]) -> Audit fails NotAPairing | FullMentor {
  claim succeeds == is_within_capacities(rankings, pairs)
  claim if fails NotAPairing(bad) { is_shared_pairing_fault(bad, rankings, pairs) }
  claim if fails FullMentor(full) { full.is_fault_in(rankings, pairs) }
  claim if succeeds { is_verdict_on(rankings, pairs, result) }

  pairing = Pairing.new(rankings, read_pairs(rankings, pairs))
  unranked = find_unranked(rankings, pairing)
  blocking = find_blocking(rankings, pairing)
  proof places_show_stability(rankings, pairing)
  proof pairs_decide(rankings, pairing.mentor_of, pairs)
  if unranked.is_empty() and blocking.is_empty() { return :stable(pairing) }

  prove not is_stable_in(rankings, pairing) by {
    prove if unranked.size > 0 { unranked.has(unranked[0]) }
  }

  :unstable(Objections { unranked, blocking })
}

// Returns each learner's mentor.
fn read_pairs(rankings: Rankings, pairs: [Pair]) -> List<Int?> fails NotAPairing | FullMentor {
  claim succeeds == is_within_capacities(rankings, pairs)
  claim if fails NotAPairing(bad) { is_shared_pairing_fault(bad, rankings, pairs) }
  claim if fails FullMentor(full) { full.is_fault_in(rankings, pairs) }
  claim if succeeds { stands_for(rankings, result, pairs) }

  var room = copy rankings.capacities
  var mentor_of = List<Int?>.filled(rankings.learners.size, none)

  for at, pair in pairs {
    invariant every done in 0..at {
      0 <= pairs[done].mentor < room.size
        and holds(mentor_of, pairs[done].mentor, pairs[done].learner)
    }

    invariant every learner, partner in mentor_of {
      if partner is some(mentor) { pairs[..at].has(Pair { mentor, learner }) }
    }

    invariant every mentor, left in room {
      left >= 0
        and left + load(mentor_of, mentor) == rankings.capacities[mentor]
        and load(mentor_of, mentor) == times_named(pairs[..at], mentor)
    }

    Pair { mentor, learner } = pair
    if not 0 <= mentor < room.size {
      fail NotAPairing { side: :mentors, person: mentor, reason: :unknown }
    }

    if room[mentor] == 0 {
      fail FullMentor { mentor, bad_learner: learner_fault(mentor_of, learner) }
    }

    if learner_fault(mentor_of, learner) is some(bad) { fail bad }

    room[mentor] -= 1
    spec before = mentor_of
    mentor_of[learner] = mentor
    proof loads_after_a_change(before, mentor_of, learner)
  }

  mentor_of
}

fn learner_fault(mentor_of: [Int?], learner: Int) -> NotAPairing? {
  match mentor_of.get(learner) {
    none => NotAPairing { side: :learners, person: learner, reason: :unknown }
    some(some(_)) => NotAPairing { side: :learners, person: learner, reason: :repeated }
    some(none) => none
  }
}

fn find_unranked(rankings: Rankings, pairing: Pairing) -> List<Pair> {
  proved require pairing.is_ranked_by(rankings)
  claim every pair: Pair {
    result.has(pair)
      == (pairing.has(pair) and not rank_each_other(rankings, pair.mentor, pair.learner))
  }

  claim are_by_number(result)

  var unranked = List<Pair>()

  for learner, partner in pairing.mentor_of {
    invariant every j in 0..unranked.size {
      every i in 0..j { unranked[i].learner < unranked[j].learner }
    }

    invariant every pair: Pair {
      unranked.has(pair)
        == (pair.learner < learner
          and pairing.has(pair)
          and not rank_each_other(rankings, pair.mentor, pair.learner))
    }

    mentor = partner else continue
    if pairing.ranks_received[learner] == 0
        or pairing.learner_places[learner] == rankings.learners[learner].size {
      unranked.push(Pair { mentor, learner })
    }
  }

  unranked.sort_by(pair => (pair.mentor, pair.learner))
  unranked
}

fn find_blocking(rankings: Rankings, pairing: Pairing) -> List<Pair> {
  proved require pairing.is_ranked_by(rankings)
  claim every pair: Pair {
    result.has(pair) == is_blocking(rankings, pairing, pair.mentor, pair.learner)
  }

  claim are_by_ranking(rankings, result)

  var blocking = List<Pair>()
  for mentor, ranking in rankings.mentors {
    standings = rankings.mentor_standings[mentor]
    for at in 0..pairing.cutoffs[mentor] {
      invariant are_by_ranking(rankings, blocking)
      invariant every pair: Pair {
        blocking.has(pair)
          == (is_blocking(rankings, pairing, pair.mentor, pair.learner)
            and (pair.mentor < mentor
              or pair.mentor == mentor and place(ranking, pair.learner) < at))
      }

      learner = ranking[at]
      if standings[at] < pairing.learner_places[learner] { blocking.push(Pair { mentor, learner }) }
    }
  }

  blocking
}

// The rest is for claims.

// Whether the pairs name only people who exist, no learner twice, and no mentor too often.
pub spec fn is_within_capacities(rankings: Rankings, pairs: [Pair]) -> Bool {
  pairs.all_distinct(pair => pair.learner)
    and (every mentor, capacity in rankings.capacities { times_named(pairs, mentor) <= capacity })
    and every pair in pairs {
      0 <= pair.mentor < rankings.mentors.size and 0 <= pair.learner < rankings.learners.size
    }
}

// The same, where every capacity is 1.
pub spec fn is_pairing(rankings: Rankings, pairs: [Pair]) -> Bool {
  pairs.all_distinct(pair => pair.mentor)
    and pairs.all_distinct(pair => pair.learner)
    and every pair in pairs {
      0 <= pair.mentor < rankings.mentors.size and 0 <= pair.learner < rankings.learners.size
    }
}

proof fn one_seat_means_one_pair(rankings: Rankings, pairs: [Pair]) {
  require rankings.is_one_to_one()
  claim is_pairing(rankings, pairs) == is_within_capacities(rankings, pairs)

  prove every j in 0..pairs.size {
    every i in 0..j {
      if pairs[i].mentor == pairs[j].mentor { times_named(pairs, pairs[j].mentor) > 1 }
    }
  }
}

pub spec fn is_pairing_fault(bad: NotAPairing, rankings: Rankings, pairs: [Pair]) -> Bool {
  any at, pair in pairs {
    bad.is_in(pair) and match bad.reason {
      :unknown => not 0 <= bad.person < rankings.of(bad.side).size
      :repeated => any earlier in 0..at { bad.is_in(pairs[earlier]) }
    }
  }
}

// Where mentors can be shared, it's no fault that one is in several pairs.
pub spec fn is_shared_pairing_fault(bad: NotAPairing, rankings: Rankings, pairs: [Pair]) -> Bool {
  is_pairing_fault(bad, rankings, pairs) and (bad.side is :learners or bad.reason is :unknown)
}

pub spec fn is_over_capacity(bad: OverCapacity, rankings: Rankings, pairs: [Pair]) -> Bool {
  rankings.capacities.get(bad.mentor) == bad.capacity
    and times_named(pairs, bad.mentor) > bad.capacity
}

spec fn FullMentor.is_fault_in(self, rankings: Rankings, pairs: [Pair]) -> Bool {
  0 <= @mentor < rankings.capacities.size
    and times_named(pairs, @mentor) > rankings.capacities[@mentor]
    and if @bad_learner is some(bad) { is_shared_pairing_fault(bad, rankings, pairs) } else { true }
}

spec fn times_named(pairs: [Pair], mentor: Int) -> Int {
  pairs.count(pair => pair.mentor == mentor)
}

spec fn NotAPairing.is_in(self, pair: Pair) -> Bool {
  @person == if @side is :mentors { pair.mentor } else { pair.learner }
}

// Whether an audit is the right one for these pairs, with nothing left out and nothing made up.
pub spec fn is_verdict_on(rankings: Rankings, pairs: [Pair], verdict: Audit) -> Bool {
  mentor_of = mentors_in(pairs, rankings.learners.size)
  match verdict {
    :stable(pairing) => pairing.mentor_of == mentor_of and is_stable_in(rankings, pairing)
    :unstable(objections) => not is_stable(rankings, mentor_of)
      and not (objections.unranked.is_empty() and objections.blocking.is_empty())
      and are_by_number(objections.unranked)
      and are_by_ranking(rankings, objections.blocking)
      and every pair: Pair {
        objections.unranked.has(pair)
            == (pairs.has(pair) and not rank_each_other(rankings, pair.mentor, pair.learner))
          and objections.blocking.has(pair)
            == blocks(rankings, mentor_of, pair.mentor, pair.learner)
      }
  }
}

// Whether the pairs are in order of their mentors and then their learners, so that none comes
// twice.
spec fn are_by_number(pairs: [Pair]) -> Bool {
  every j in 0..pairs.size {
    every i in 0..j {
      pairs[i].mentor < pairs[j].mentor
        or pairs[i].mentor == pairs[j].mentor and pairs[i].learner < pairs[j].learner
    }
  }
}

// The same, except that each mentor's learners follow their ranking.
spec fn are_by_ranking(rankings: Rankings, pairs: [Pair]) -> Bool {
  every j in 0..pairs.size {
    every i in 0..j {
      pairs[i].mentor < pairs[j].mentor
        or pairs[i].mentor == pairs[j].mentor
          and rankings.mentors.get(pairs[j].mentor) is some(ranking)
          and place(ranking, pairs[i].learner) < place(ranking, pairs[j].learner)
    }
  }
}

// Whether `mentor_of` has just these pairs, and puts nobody over capacity.
spec fn stands_for(rankings: Rankings, mentor_of: [Int?], pairs: [Pair]) -> Bool {
  mentor_of.size == rankings.learners.size
    and fits(rankings.capacities, mentor_of)
    and every pair: Pair {
      holds(mentor_of, pair.mentor, pair.learner) == pairs.has(pair)
    }
}

spec fn mentors_in(pairs: [Pair], learner_count: Int) -> [Int?] {
  range_list(0, learner_count)
    .map(learner => pairs.first_where(pair => pair.learner == learner)?.mentor)
}

// What it means to block, in terms of the pairs themselves.
spec fn blocks_pairs(rankings: Rankings, pairs: [Pair], mentor: Int, learner: Int) -> Bool {
  rank_each_other(rankings, mentor, learner)
    and (every pair in pairs {
      if pair.learner == learner {
        would_rather(rankings.learners[learner], mentor, pair.mentor)
      }
    })
    and (times_named(pairs, mentor) < rankings.capacities[mentor] or any pair in pairs {
      pair.mentor == mentor and would_rather(rankings.mentors[mentor], learner, pair.learner)
    })
}

// If people ranked their partners, an audit only objects when two would rather have each other.
pub proof fn objections_show_a_harm(rankings: Rankings, pairs: [Pair], objections: Objections) {
  require pairs.all_distinct(pair => pair.learner),
    every pair in pairs { rank_each_other(rankings, pair.mentor, pair.learner) }
  require is_verdict_on(rankings, pairs, :unstable(objections))
  claim objections.blocking.size > 0
    and blocks_pairs(rankings, pairs, objections.blocking[0].mentor, objections.blocking[0].learner)

  prove if objections.unranked.size > 0 { objections.unranked.has(objections.unranked[0]) }

  first = objections.blocking[0]
  blocking_in_pairs(rankings, pairs, first.mentor, first.learner)
}

proof fn blocking_in_pairs(rankings: Rankings, pairs: [Pair], mentor: Int, learner: Int) {
  require pairs.all_distinct(pair => pair.learner),
    every pair in pairs { 0 <= pair.learner < rankings.learners.size }

  spec mentor_of = mentors_in(pairs, rankings.learners.size)
  claim if blocks(rankings, mentor_of, mentor, learner) {
    blocks_pairs(rankings, pairs, mentor, learner)
  }

  prove every pair in pairs { mentor_of[pair.learner] == pair.mentor }

  prove load(mentor_of, mentor) == times_named(pairs, mentor) by {
    only_some_count(
      mentor_of.size,
      pairs,
      pair => pair.learner,
      held => Int(holds(mentor_of, mentor, held)),
    )
  }
}

proof fn pairs_decide(rankings: Rankings, mentor_of: [Int?], pairs: [Pair]) {
  require stands_for(rankings, mentor_of, pairs)
  claim mentor_of == mentors_in(pairs, rankings.learners.size)

  prove every learner, partner in mentor_of {
    if partner is some(mentor) { pairs.has(Pair { mentor, learner }) }
  }
}
