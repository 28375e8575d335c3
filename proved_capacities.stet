// The laws for markets with capacities, in terms of the caller's own lists and calls.

part of proved

pub proof fn nobody_is_over_capacity_or_unranked(
  market: CapacityMarket,
  mentors: [List<Int>],
  learners: [List<Int>],
  capacities: [Int],
  pairing: Pairing,
  mentor: Int,
) {
  require market.is_made_of(mentors, learners, capacities),
    market.is_stable(pairing),
    0 <= mentor < mentors.size
  claim if pairing.learners_by_mentor() returns taken {
    taken[mentor].size <= capacities[mentor]
      and (every learner, partner in pairing.mentor_of {
        taken[mentor].has(learner) == (partner == mentor)
      })
      and every learner in taken[mentor] {
        mentors[mentor].has(learner) and learners[learner].has(mentor)
      }
  }

  if pairing.learners_by_mentor() returns taken {
    group_follows_the_ranking(market.lattice.rankings, pairing, mentor, taken[mentor])
  }
}

// If two people ranked each other, the learner has a mentor who's at least as high on their list,
// or the mentor is full of learners who are higher on theirs.
pub proof fn no_two_would_rather_have_each_other_with_capacities(
  market: CapacityMarket,
  mentors: [List<Int>],
  learners: [List<Int>],
  capacities: [Int],
  pairing: Pairing,
  mentor: Int,
  learner: Int,
) {
  require market.is_made_of(mentors, learners, capacities), market.is_stable(pairing)
  require 0 <= mentor < mentors.size, 0 <= learner < learners.size
  claim if pairing.learners_by_mentor() returns taken
      and mentors[mentor].find(learner) is some(i)
      and learners[learner].find(mentor) is some(j) {
    (pairing.mentor_of[learner] is some(rival) and learners[learner][..j + 1].has(rival))
      or (taken[mentor].size == capacities[mentor]
        and every held in taken[mentor] { mentors[mentor][..i].has(held) })
  }

  if pairing.learners_by_mentor() returns taken {
    group_follows_the_ranking(market.lattice.rankings, pairing, mentor, taken[mentor])
    prove not is_blocking(market.lattice.rankings, pairing, mentor, learner)
  }
}

// The converse, so that a definition of stability that asked too much couldn't hide any pairings.
pub proof fn harmless_pairs_are_stable_with_capacities(
  market: CapacityMarket,
  mentors: [List<Int>],
  learners: [List<Int>],
  capacities: [Int],
  pairs: [Pair],
) {
  require market.is_made_of(mentors, learners, capacities), pairs.all_distinct(pair => pair.learner)
  require every mentor, capacity in capacities {
    pairs.count(pair => pair.mentor == mentor) <= capacity
  }

  require every pair in pairs {
    0 <= pair.mentor < mentors.size
      and 0 <= pair.learner < learners.size
      and mentors[pair.mentor].has(pair.learner)
      and learners[pair.learner].has(pair.mentor)
  }

  require every mentor in 0..mentors.size {
    every learner in 0..learners.size {
      if mentors[mentor].find(learner) is some(i) and learners[learner].find(mentor) is some(j) {
        (any pair in pairs {
          pair.learner == learner and learners[learner][..j + 1].has(pair.mentor)
        })
          or (pairs.count(pair => pair.mentor == mentor) == capacities[mentor]
            and every pair in pairs {
              pair.mentor != mentor or mentors[mentor][..i].has(pair.learner)
            })
      }
    }
  }

  claim market.audit(pairs) returns :stable(_)
  claim if market.audit(pairs) returns :stable(pairing) {
    market.is_stable(pairing) and every pair: Pair { pairing.has(pair) == pairs.has(pair) }
  }

  if market.audit(pairs) returns :unstable(objections) {
    prove every pair: Pair { not objections.unranked.has(pair) }
    prove every pair: Pair { not objections.blocking.has(pair) } by {
      blocking_in_pairs(market.lattice.rankings, pairs, pair.mentor, pair.learner)
    }

    prove if objections.unranked.size > 0 { objections.unranked.has(objections.unranked[0]) }
    prove if objections.blocking.size > 0 { objections.blocking.has(objections.blocking[0]) }
  }
}

// A mentor's ranks rise, counting down their ranking as far as each says leads to that learner, and
// the first is the one that stands for them all.
pub proof fn a_mentors_learners_come_best_first(
  market: CapacityMarket,
  mentors: [List<Int>],
  learners: [List<Int>],
  capacities: [Int],
  pairing: Pairing,
  mentor: Int,
) {
  require market.is_made_of(mentors, learners, capacities),
    market.is_stable(pairing),
    0 <= mentor < mentors.size
  claim if pairing.learners_by_mentor() returns taken and pairing.ranks_by_mentor() returns ranks {
    pairing.learner_of[mentor] == taken[mentor].first()
      and ranks[mentor].size == taken[mentor].size
      and (every at, given in ranks[mentor] { mentors[mentor][given - 1] == taken[mentor][at] })
      and every at in 1..ranks[mentor].size { ranks[mentor][at - 1] < ranks[mentor][at] }
  }

  if pairing.learners_by_mentor() returns taken {
    group_follows_the_ranking(market.lattice.rankings, pairing, mentor, taken[mentor])
  }
}

pub proof fn each_pair_adds_its_two_ranks(
  market: CapacityMarket,
  mentors: [List<Int>],
  learners: [List<Int>],
  capacities: [Int],
  pairing: Pairing,
) {
  require market.is_made_of(mentors, learners, capacities), market.is_stable(pairing)
  claim if pairing.pairs() returns pairs {
    pairing.side_total(:mentors) == pairs.sum(pair => rank_in(mentors, pair.mentor, pair.learner))
      and pairing.side_total(:learners)
        == pairs.sum(pair => rank_in(learners, pair.learner, pair.mentor))
  }

  claim pairing.total_rank() == pairing.side_total(:mentors) + pairing.side_total(:learners)

  if pairing.pairs() returns pairs {
    pairs_follow_the_rankings(market.lattice.rankings, pairing, pairs)
  }
}

pub proof fn a_mentor_always_has_as_many_learners(
  market: CapacityMarket,
  mentors: [List<Int>],
  learners: [List<Int>],
  capacities: [Int],
  first: Pairing,
  second: Pairing,
  mentor: Int,
) {
  require market.is_made_of(mentors, learners, capacities), 0 <= mentor < mentors.size
  require market.is_stable(first), market.is_stable(second)
  claim if first.learners_by_mentor() returns a and second.learners_by_mentor() returns b {
    a[mentor].size == b[mentor].size
      and (a[mentor].size >= capacities[mentor] or a[mentor] == b[mentor])
  }

  if first.learners_by_mentor() returns a and second.learners_by_mentor() returns b {
    free_place_fixes_the_group(market.lattice.rankings, first, second, mentor, a[mentor], b[mentor])
  }
}

pub proof fn the_mentors_favorite_is_best_in_each_position(
  market: CapacityMarket,
  mentors: [List<Int>],
  learners: [List<Int>],
  capacities: [Int],
  rival: Pairing,
  mentor: Int,
) {
  require market.is_made_of(mentors, learners, capacities),
    market.is_stable(rival),
    0 <= mentor < mentors.size
  claim if market.favorite_of(:mentors) returns favorite
      and favorite.learners_by_mentor() returns best
      and rival.learners_by_mentor() returns other {
    best[mentor].size == other[mentor].size and every at, learner in best[mentor] {
      rank_in(mentors, mentor, learner) <= rank_in(mentors, mentor, other[mentor][at])
    }
  }

  if market.favorite_of(:mentors) returns favorite
      and favorite.learners_by_mentor() returns best
      and rival.learners_by_mentor() returns other {
    earlier_cutoff_is_better(
      market.lattice.rankings,
      favorite,
      rival,
      mentor,
      best[mentor],
      other[mentor],
    )
  }
}

// The rest say the same as they do of a `Market`.

pub proof fn nothing_stable_beats_the_lowest_total_with_capacities(
  market: CapacityMarket,
  rival: Pairing,
) {
  require market.is_stable(rival)
  claim if market.lowest_total_rank() returns lowest {
    market.is_stable(lowest) and lowest.total_rank() <= rival.total_rank()
  }
}

pub proof fn people_are_kept_apart_whenever_they_can_be_with_capacities(
  market: CapacityMarket,
  pairs: [Pair],
  rival: Pairing,
) {
  require market.is_stable(rival)
  require every pair in pairs {
    0 <= pair.mentor < rival.learner_of.size
      and 0 <= pair.learner < rival.mentor_of.size
      and rival.mentor_of[pair.learner] != pair.mentor
  }

  claim not (market.lowest_keeping_apart(pairs) fails _)
  claim if market.lowest_keeping_apart(pairs) returns lowest {
    market.is_stable(lowest) and lowest.total_rank() <= rival.total_rank() and every pair in pairs {
      lowest.mentor_of[pair.learner] != pair.mentor
        and lowest.learner_of[pair.mentor] != pair.learner
    }
  }
}

pub proof fn keeping_nobody_apart_gives_the_lowest_total_with_capacities(market: CapacityMarket) {
  claim not (market.lowest_keeping_apart([]) fails _)
  claim if market.lowest_total_rank() returns lowest
      and market.lowest_keeping_apart([]) returns answer {
    answer == lowest
  }

  if market.lowest_total_rank() returns lowest and market.lowest_keeping_apart([]) returns answer {
    one_pairing_wins(market.lattice.rankings, lowest, [], answer, [])
  }
}

pub proof fn order_repeats_and_unranked_pairs_are_harmless_with_capacities(
  market: CapacityMarket,
  mentors: [List<Int>],
  learners: [List<Int>],
  capacities: [Int],
  a: [Pair],
  b: [Pair],
) {
  require market.is_made_of(mentors, learners, capacities)
  require every pair in b {
    0 <= pair.mentor < mentors.size and 0 <= pair.learner < learners.size
  }

  require every pair: Pair {
    if 0 <= pair.mentor < mentors.size
        and 0 <= pair.learner < learners.size
        and mentors[pair.mentor].has(pair.learner)
        and learners[pair.learner].has(pair.mentor) {
      a.has(pair) == b.has(pair)
    }
  }

  claim if market.lowest_keeping_apart(a) returns _ { not (market.lowest_keeping_apart(b) fails _) }
  claim if market.lowest_keeping_apart(a) returns first
      and market.lowest_keeping_apart(b) returns second {
    first == second
  }

  if market.lowest_keeping_apart(a) returns first {
    prove every pair in b { not first.has(pair) } by { prove b.has(pair) }
    people_are_kept_apart_whenever_they_can_be_with_capacities(market, b, first)
    if market.lowest_keeping_apart(b) returns second {
      prove every pair in a { not second.has(pair) } by { prove a.has(pair) }
      one_pairing_wins(market.lattice.rankings, first, a, second, b)
    }
  }
}

pub proof fn both_favorites_show_who_is_to_blame_with_capacities(
  market: CapacityMarket,
  pair: Pair,
  apart: [Pair],
) {
  spec is_to_blame =
    market.favorite_of(:mentors).has(pair) and market.favorite_of(:learners).has(pair)
  claim is_to_blame == every rival: Pairing { not market.is_stable(rival) or rival.has(pair) }
  claim if is_to_blame and apart.has(pair) { not (market.lowest_keeping_apart(apart) returns _) }
  claim if market.lowest_keeping_apart([pair]) fails :impossible { is_to_blame }

  favorites_fix_a_pair(market.lattice, pair)
}

pub proof fn some_selection_leads_to_each_stable_pairing_with_capacities(
  market: CapacityMarket,
  pairing: Pairing,
) {
  spec numbers = range_list(0, market.lattice.rotations.size)
    .filter(number => market.lattice.has_made(pairing, number))

  require market.is_stable(pairing)

  claim market.after_rotations(numbers) == pairing

  prove every number in numbers { market.lattice.is_ready(pairing, number) } by {
    made_means_ready(market.lattice, pairing, number)
  }

  prove every number: Int {
    numbers.has(number) == market.lattice.has_made(pairing, number)
  }

  rotations_decide(market.lattice, market.after_rotations(numbers), pairing)
}

pub proof fn a_ready_rotation_starts_from_the_partners_it_names_with_capacities(
  market: CapacityMarket,
  numbers: [Int],
  next: Int,
) {
  require 0 <= next < market.rotations().size, not numbers.has(next)
  require every required in market.rotations()[next].requires { numbers.has(required) }
  claim if market.after_rotations(numbers) returns pairing {
    every exchange in market.rotations()[next].exchanges {
      pairing.mentor_of[exchange.leaves] == exchange.mentor
    }
  }

  if market.after_rotations(numbers) returns reached {
    ready_means_exposed(market.lattice, reached, next)
  }
}

pub proof fn different_selections_lead_to_different_pairings_with_capacities(
  market: CapacityMarket,
  a: [Int],
  b: [Int],
) {
  claim if market.after_rotations(a) returns first
      and market.after_rotations(b) returns second
      and first == second {
    every number in a { b.has(number) }
  }
}

pub proof fn all_the_rotations_lead_to_the_learners_favorite_with_capacities(
  market: CapacityMarket,
  numbers: [Int],
) {
  require every number: Int {
    numbers.has(number) == (0 <= number < market.rotations().size)
  }

  claim market.after_rotations(numbers) == market.favorite_of(:learners)

  prove every number in numbers {
    market.lattice.has_made(market.lattice.learners_favorite, number)
  } by {
    last_has_made(market.lattice, number)
  }

  rotations_decide(
    market.lattice,
    market.after_rotations(numbers),
    market.lattice.learners_favorite,
  )
}

pub fn every_stable_pairing_is_listed_once_with_capacities(
  market: CapacityMarket,
) -> List<Pairing> {
  claim every pairing: Pairing { result.has(pairing) == market.is_stable(pairing) }
  claim result.all_distinct(pairing => pairing)
  claim result.first() == market.favorite_of(:mentors)
  claim result.last() == market.favorite_of(:learners)

  var listing = market.pairings()
  var listed = List<Pairing>()
  loop {
    invariant every pairing: Pairing {
      listed.has(pairing) == (market.is_stable(pairing) and not listing.has_yet_to_give(pairing))
    }

    invariant every pairing: Pairing {
      if listing.has_yet_to_give(pairing) { market.is_stable(pairing) }
    }

    invariant if listed.first() is some(first) {
      first == market.favorite_of(:mentors)
    } else {
      listing.gives_next(market.favorite_of(:mentors))
    }

    invariant listing.has_yet_to_give(market.favorite_of(:learners))
      or (listed.last() == market.favorite_of(:learners)
        and every pairing: Pairing { not listing.has_yet_to_give(pairing) })

    listed.push(listing.next() else return listed)
  }
}
