// A pairing, and the methods that callers use to see how well each person does in it. Its parts
// build one and change one, and src/stability.stet says when one is stable.

part pairing/building, pairing/lemmas, pairing/reseating

import ./choices { max_choices, place, places_are_bounded, rank }
import ./cutoffs { are_best, are_cutoffs, are_received, is_best, is_cutoff, read_ranking }
import ./loads { load_after_a_swap, load_of_one, load_of_subset, ranks_received_are_bounded }
import ./moves { Move, after, is_move, previous }
import ./rankings { Rankings, Side }
import ./seating { are_known, are_returned, fits, holds, load, sum_of_ranks, sum_of_ranks_received }

pub data Pair { mentor: Int, learner: Int }

// `learner_of[m]` is mentor m's best learner, and `mentor_of[l]` is learner l's mentor. Either is
// none for someone who is unmatched.
pub type Pairing {
  pub readonly learner_of: List<Int?>,
  pub readonly mentor_of: List<Int?>,
  // Each mentor's cutoff, as src/cutoffs.stet defines it.
  internal readonly cutoffs: List<Int>,
  // The place that each learner's mentor has in their ranking.
  internal readonly learner_places: List<Int>,
  // The rank that each learner's mentor gave them, or 0 if there's none.
  internal readonly ranks_received: List<Int>,
}
  where cutoffs.size == learner_of.size,
    learner_places.size == mentor_of.size,
    ranks_received.size == mentor_of.size
  claim are_bounded(@ranks_received), are_bounded(@learner_places)
  claim sides_agree(@learner_of, @mentor_of)

// This compares the ranks and cutoffs too, so across markets the same pairs may be unequal.
pub Pairing is Equal

// Returns the pairs in order of their mentors, and each mentor's best learner first.
pub fn Pairing.pairs(self) -> List<Pair> {
  claim every pair: Pair { result.has(pair) == @has(pair) }
  claim every j in 0..result.size {
    every i in 0..j { @goes_before(result[i], result[j]) }
  }

  claim never panics

  count = @mentor_of.count(partner => partner is not none)
  var pairs = List<Pair>()
  pairs.reserve(count)
  for mentor, partner in @learner_of {
    invariant every pair in pairs { @has(pair) and pair.mentor < mentor }

    if partner is some(learner) { pairs.push(Pair { mentor, learner }) }
  }

  // If no mentor has a second learner, there's nothing to sort.
  proof as_many_means_all(self, pairs)
  if pairs.size == count { return pairs }
  @sorted_pairs()
}

fn Pairing.sorted_pairs(self) -> List<Pair> {
  claim every pair: Pair { result.has(pair) == @has(pair) }
  claim every j in 0..result.size {
    every i in 0..j { @goes_before(result[i], result[j]) }
  }

  var pairs = List<Pair>()
  for learner, partner in @mentor_of {
    invariant every pair: Pair { pairs.has(pair) == (@has(pair) and pair.learner < learner) }
    invariant pairs.all_distinct(pair => pair.learner)

    if partner is some(mentor) { pairs.push(Pair { mentor, learner }) }
  }

  pairs.sort_by(pair => (pair.mentor, @ranks_received[pair.learner]))
  pairs
}

pub fn Pairing.has(self, pair: Pair) -> Bool {
  claim never panics

  0 <= pair.learner < @mentor_of.size and @mentor_of[pair.learner] == pair.mentor
}

// Returns each mentor's learners, best first.
pub fn Pairing.learners_by_mentor(self) -> List<List<Int>> {
  claim @has_groups(result)
  claim never panics

  var groups = List<List<Int>>.filled(@learner_of.size, [])
  pairs = @pairs()
  prove are_known(@mentor_of, @learner_of.size)
  prove every pair in pairs { pairs.has(pair) and @has(pair) }
  for at, pair in pairs {
    invariant groups.size == @learner_of.size
    invariant every mentor, group in groups {
      every learner in group {
        any i in 0..at { pairs[i].mentor == mentor and pairs[i].learner == learner }
      }
    }

    invariant every i in 0..at { groups[pairs[i].mentor].has(pairs[i].learner) }
    invariant every group in groups { @is_best_first(group) }

    groups[pair.mentor].push(pair.learner)
  }

  prove every learner, partner in @mentor_of {
    if partner is some(mentor) { pairs.has(Pair { mentor, learner }) }
  }

  groups
}

// Returns the ranks that each mentor gave their learners, best first.
pub fn Pairing.ranks_by_mentor(self) -> List<List<Int>> {
  claim result.size == @learner_of.size and every mentor, group in @learners_by_mentor() {
    result[mentor].size == group.size
      and every at, learner in group { result[mentor][at] == @rank_received(learner) }
  }

  claim never panics

  @learners_by_mentor().map(group => group.map(learner => @ranks_received[learner]))
}

// Returns the rank that each person on a side gave their partner, which is 1 for a first choice,
// and none if they're unmatched. For a mentor with several learners, it's their best one's.
pub fn Pairing.ranks(self, side: Side) -> List<Int?> {
  claim every rankings: Rankings {
    if @is_ranked_by(rankings) { are_ranks(rankings.of(side), @partners_of(side), result) }
  }

  claim never panics

  match side {
    :mentors => @learner_of.map(best => best.map(learner => @ranks_received[learner]))
    :learners => List.filled_by(
      @mentor_of.size,
      learner => @mentor_of[learner].map(_ => @learner_places[learner] + 1),
    )
  }
}

// Adds up one side's ranks of all their partners. Unmatched people and free seats add nothing.
pub fn Pairing.side_total(self, side: Side) -> Int {
  claim every rankings: Rankings {
    if @is_ranked_by(rankings) {
      result == match side {
        :mentors => sum_of_ranks_received(rankings.mentors, @mentor_of)
        :learners => sum_of_ranks(rankings.learners, @mentor_of)
      }
    }
  }

  claim never panics
  claim 0 <= result <= 2 * max_choices

  prove every rankings: Rankings {
    if @is_ranked_by(rankings) {
      @ranks_received.sum() == sum_of_ranks_received(rankings.mentors, @mentor_of)
    }
  } by {
    received_add_up(rankings.mentors, @mentor_of, @ranks_received)
  }

  if side is :mentors { return @ranks_received.sum() }

  ranks = @ranks(side)
  proof ranks_are_bounded(ranks, @learner_places)
  ranks.sum(rank => rank else 0)
}

pub fn Pairing.total_rank(self) -> Int {
  claim every rankings: Rankings {
    if @is_ranked_by(rankings) { result == total_in(rankings, self) }
  }

  claim never panics

  @side_total(:mentors) + @side_total(:learners)
}

// The rest is for claims.

internal spec fn Pairing.goes_before(self, a: Pair, b: Pair) -> Bool {
  a.learner != b.learner
    and (a.mentor < b.mentor
      or a.mentor == b.mentor and @rank_received(a.learner) <= @rank_received(b.learner))
}

internal spec fn Pairing.rank_received(self, learner: Int) -> Int {
  @ranks_received.get(learner) else 0
}

// Whether each mentor's group has just their learners, best first.
internal spec fn Pairing.has_groups(self, groups: [List<Int>]) -> Bool {
  groups.size == @learner_of.size and every mentor, group in groups { @has_group(mentor, group) }
}

internal spec fn Pairing.has_group(self, mentor: Int, group: [Int]) -> Bool {
  (every learner in group { holds(@mentor_of, mentor, learner) })
    and (every learner, partner in @mentor_of { partner != mentor or group.has(learner) })
    and @is_best_first(group)
}

spec fn Pairing.is_best_first(self, group: [Int]) -> Bool {
  every j in 0..group.size {
    every i in 0..j {
      group[i] != group[j] and @rank_received(group[i]) <= @rank_received(group[j])
    }
  }
}

pub spec fn total_in(rankings: Rankings, pairing: Pairing) -> Int {
  sum_of_ranks_received(rankings.mentors, pairing.mentor_of)
    + sum_of_ranks(rankings.learners, pairing.mentor_of)
}

spec fn Pairing.partners_of(self, side: Side) -> [Int?] {
  match side {
    :mentors => @learner_of
    :learners => @mentor_of
  }
}

spec fn are_ranks(rankings: [List<Int>], partners: [Int?], ranks: [Int?]) -> Bool {
  ranks.size == rankings.size
    and partners.size == rankings.size
    and every person, partner in partners {
      if ranks[person] is some(given) {
        partner is not none and given == rank(rankings[person], partner)
      } else {
        partner is none
      }
    }
}

// Whether the other fields are what these rankings make of `mentor_of`.
internal spec fn Pairing.is_ranked_by(self, rankings: Rankings) -> Bool {
  are_cutoffs(rankings, @mentor_of, @cutoffs)
    and are_places(rankings.learners, @mentor_of, @learner_places)
    and are_best(rankings.mentors, @mentor_of, @learner_of)
    and are_received(rankings.mentors, @mentor_of, @ranks_received)
}

spec fn sides_agree(learner_of: [Int?], mentor_of: [Int?]) -> Bool {
  opaque
  are_returned(learner_of, mentor_of) and are_known(mentor_of, learner_of.size)
}

pub spec fn are_places(rankings: [List<Int>], partners: [Int?], places: [Int]) -> Bool {
  partners.size == rankings.size
    and places.size == rankings.size
    and every person, ranking in rankings { places[person] == place(ranking, partners[person]) }
}

spec fn are_bounded(places: [Int]) -> Bool {
  places.sum() <= max_choices and every at in places { 0 <= at <= max_choices }
}
