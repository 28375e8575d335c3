// Laws that cover several pairings or calls. This file is only here for its proofs.

part proved_capacities

import ./pairings { CapacityMarket, Market }
import ./src/audit { blocking_in_pairs }
import ./src/concessions { one_pairing_wins }
import ./src/groups {
  earlier_cutoff_is_better, free_place_fixes_the_group, group_follows_the_ranking,
  pairs_follow_the_rankings, rank_in,
}
import ./src/lattice { Lattice, ready_means_exposed }
import ./src/opposition { loads_are_fixed, partners_disagree }
import ./src/order { made_means_ready, rotations_decide }
import ./src/pairing {
  Pair, Pairing, best_ranks_add_up, is_blocking, is_stable_in, one_place_each,
  unmatched_means_no_load,
}
import ./src/rankings { Rankings, Side }
import ./src/route { last_has_made, route_ends }

// The next two say what must never happen in terms of the caller's own lists, so that they don't
// share a slip with the definition of stability.

pub proof fn nobody_has_an_unranked_or_shared_partner(
  market: Market,
  mentors: [List<Int>],
  learners: [List<Int>],
  pairing: Pairing,
  mentor: Int,
  learner: Int,
) {
  require market.has_rankings(mentors, learners), market.is_stable(pairing)
  require pairing.learner_of.get(mentor) == some(some(learner))
    or pairing.mentor_of.get(learner) == some(some(mentor))
  claim pairing.learner_of[mentor] == learner and pairing.mentor_of[learner] == mentor
  claim mentors[mentor].has(learner) and learners[learner].has(mentor)
}

// If two people ranked each other, one of them has a partner who's at least as high on their list.
pub proof fn no_two_would_rather_have_each_other(
  market: Market,
  mentors: [List<Int>],
  learners: [List<Int>],
  pairing: Pairing,
  mentor: Int,
  learner: Int,
) {
  require market.has_rankings(mentors, learners), market.is_stable(pairing)
  require 0 <= mentor < mentors.size, 0 <= learner < learners.size
  claim if mentors[mentor].find(learner) is some(i) and learners[learner].find(mentor) is some(j) {
    (pairing.learner_of[mentor] is some(partner) and mentors[mentor][..i + 1].has(partner))
      or (pairing.mentor_of[learner] is some(rival) and learners[learner][..j + 1].has(rival))
  }
}

// The converse, so that a definition of stability that asked too much couldn't hide any pairings.
// An audit passes any pairs of people who ranked each other, unless two would rather be together.
pub proof fn harmless_pairs_are_stable(
  market: Market,
  mentors: [List<Int>],
  learners: [List<Int>],
  pairs: [Pair],
) {
  require market.has_rankings(mentors, learners)
  require pairs.all_distinct(pair => pair.mentor), pairs.all_distinct(pair => pair.learner)
  require every pair in pairs {
    0 <= pair.mentor < mentors.size
      and 0 <= pair.learner < learners.size
      and mentors[pair.mentor].has(pair.learner)
      and learners[pair.learner].has(pair.mentor)
  }

  require every mentor in 0..mentors.size {
    every learner in 0..learners.size {
      if mentors[mentor].find(learner) is some(i) and learners[learner].find(mentor) is some(j) {
        any pair in pairs {
          (pair.mentor == mentor and mentors[mentor][..i + 1].has(pair.learner))
            or (pair.learner == learner and learners[learner][..j + 1].has(pair.mentor))
        }
      }
    }
  }

  claim market.audit(pairs) returns :stable(_)
  claim if market.audit(pairs) returns :stable(pairing) {
    market.is_stable(pairing) and every pair: Pair { pairing.has(pair) == pairs.has(pair) }
  }

  if market.audit(pairs) returns :unstable(objections) {
    prove every pair: Pair { not objections.unranked.has(pair) }
    prove every pair: Pair { not objections.blocking.has(pair) } by {
      blocking_in_pairs(market.lattice.rankings, pairs, pair.mentor, pair.learner)
    }

    prove if objections.unranked.size > 0 { objections.unranked.has(objections.unranked[0]) }
    prove if objections.blocking.size > 0 { objections.blocking.has(objections.blocking[0]) }
  }
}

pub proof fn pairs_come_one_for_each_mentor(market: Market, pairing: Pairing) {
  require market.is_stable(pairing)
  claim every pair: Pair {
    pairing.has(pair) == (pairing.learner_of.get(pair.mentor) == some(some(pair.learner)))
  }

  claim if pairing.pairs() returns pairs {
    every j in 0..pairs.size {
      every i in 0..j { pairs[i].mentor < pairs[j].mentor }
    }
  }
}

// This is README.md's way to compare pairings, which may come from any two markets.
pub proof fn sets_of_pairs_show_whether_anyone_moved(a: Pairing, b: Pairing) {
  claim (Set.of(a.pairs()) == Set.of(b.pairs())) == every pair: Pair { a.has(pair) == b.has(pair) }
}

// Counting down a ranking as far as the rank says leads to the partner.
pub proof fn ranks_lead_to_partners(
  market: Market,
  mentors: [List<Int>],
  learners: [List<Int>],
  pairing: Pairing,
) {
  require market.has_rankings(mentors, learners), market.is_stable(pairing)
  claim pairing.ranks(:mentors).size == mentors.size
  claim every mentor, rank in pairing.ranks(:mentors) {
    pairing.learner_of[mentor] == rank.map(given => mentors[mentor][given - 1])
  }

  claim pairing.ranks(:learners).size == learners.size
  claim every learner, rank in pairing.ranks(:learners) {
    pairing.mentor_of[learner] == rank.map(given => learners[learner][given - 1])
  }
}

pub proof fn totals_add_up_the_ranks(market: Market, pairing: Pairing, side: Side) {
  require market.is_stable(pairing)
  claim pairing.side_total(side) == pairing.ranks(side).sum(rank => rank else 0)
  claim pairing.total_rank() == pairing.side_total(:mentors) + pairing.side_total(:learners)

  best_ranks_add_up(market.lattice.rankings, pairing)
}

// This is by the totals that a caller would compare.
pub proof fn nothing_stable_beats_the_lowest_total(market: Market, rival: Pairing) {
  require market.is_stable(rival)
  claim if market.lowest_total_rank() returns lowest {
    market.is_stable(lowest) and lowest.total_rank() <= rival.total_rank()
  }
}

// If any stable pairing would do, a request that names nobody unknown is answered, and at no higher
// a total.
pub proof fn people_are_kept_apart_whenever_they_can_be(
  market: Market,
  pairs: [Pair],
  rival: Pairing,
) {
  require market.is_stable(rival)
  require every pair in pairs {
    0 <= pair.mentor < rival.learner_of.size
      and 0 <= pair.learner < rival.mentor_of.size
      and rival.mentor_of[pair.learner] != pair.mentor
  }

  claim not (market.lowest_keeping_apart(pairs) fails _)
  claim if market.lowest_keeping_apart(pairs) returns lowest {
    market.is_stable(lowest) and lowest.total_rank() <= rival.total_rank() and every pair in pairs {
      lowest.mentor_of[pair.learner] != pair.mentor
        and lowest.learner_of[pair.mentor] != pair.learner
    }
  }
}

pub proof fn keeping_nobody_apart_gives_the_lowest_total(market: Market) {
  claim not (market.lowest_keeping_apart([]) fails _)
  claim if market.lowest_total_rank() returns lowest
      and market.lowest_keeping_apart([]) returns answer {
    answer == lowest
  }

  if market.lowest_total_rank() returns lowest and market.lowest_keeping_apart([]) returns answer {
    one_pairing_wins(market.lattice.rankings, lowest, [], answer, [])
  }
}

// Two requests get the same pairing if they name the same pairs of people who ranked each other.
// If one is answered, so is the other, as long as it names nobody unknown.
pub proof fn order_repeats_and_unranked_pairs_are_harmless(
  market: Market,
  mentors: [List<Int>],
  learners: [List<Int>],
  a: [Pair],
  b: [Pair],
) {
  require market.has_rankings(mentors, learners)
  require every pair in b {
    0 <= pair.mentor < mentors.size and 0 <= pair.learner < learners.size
  }

  require every pair: Pair {
    if 0 <= pair.mentor < mentors.size
        and 0 <= pair.learner < learners.size
        and mentors[pair.mentor].has(pair.learner)
        and learners[pair.learner].has(pair.mentor) {
      a.has(pair) == b.has(pair)
    }
  }

  claim if market.lowest_keeping_apart(a) returns _ { not (market.lowest_keeping_apart(b) fails _) }
  claim if market.lowest_keeping_apart(a) returns first
      and market.lowest_keeping_apart(b) returns second {
    first == second
  }

  if market.lowest_keeping_apart(a) returns first {
    prove every pair in b { not first.has(pair) } by { prove b.has(pair) }
    people_are_kept_apart_whenever_they_can_be(market, b, first)
    if market.lowest_keeping_apart(b) returns second {
      prove every pair in a { not second.has(pair) } by { prove a.has(pair) }
      one_pairing_wins(market.lattice.rankings, first, a, second, b)
    }
  }
}

// So README.md's way names just the pairs that no stable pairing keeps apart.
pub proof fn both_favorites_show_who_is_to_blame(market: Market, pair: Pair, apart: [Pair]) {
  spec is_to_blame =
    market.favorite_of(:mentors).has(pair) and market.favorite_of(:learners).has(pair)
  claim is_to_blame == every rival: Pairing { not market.is_stable(rival) or rival.has(pair) }
  claim if is_to_blame and apart.has(pair) { not (market.lowest_keeping_apart(apart) returns _) }
  claim if market.lowest_keeping_apart([pair]) fails :impossible { is_to_blame }

  favorites_fix_a_pair(market.lattice, pair)
}

// A learner's mentors in the two favorites are their worst and their best.
proof fn favorites_fix_a_pair(lattice: Lattice, pair: Pair) {
  claim every rival: Pairing {
    if is_stable_in(lattice.rankings, rival)
        and lattice.mentors_favorite.has(pair)
        and lattice.learners_favorite.has(pair) {
      rival.has(pair)
    }
  } by {
    route_ends(lattice, rival)
  }
}

pub proof fn the_same_people_are_unmatched(rankings: Rankings, first: Pairing, second: Pairing) {
  require is_stable_in(rankings, first), is_stable_in(rankings, second)
  claim every mentor in 0..rankings.mentors.size {
    (first.learner_of[mentor] is none) == (second.learner_of[mentor] is none)
  }

  claim every learner in 0..rankings.learners.size {
    (first.mentor_of[learner] is none) == (second.mentor_of[learner] is none)
  }

  partners_disagree(rankings, first, second)
  partners_disagree(rankings, second, first)
  prove every mentor in 0..rankings.mentors.size {
    (first.learner_of[mentor] is none) == (second.learner_of[mentor] is none)
  } by {
    loads_are_fixed(rankings, first, second, mentor)
    unmatched_means_no_load(rankings, first, mentor)
    unmatched_means_no_load(rankings, second, mentor)
  }
}

// So no rotation requires one that it could be made without.
pub proof fn some_selection_leads_to_each_stable_pairing(market: Market, pairing: Pairing) {
  spec numbers = range_list(0, market.lattice.rotations.size)
    .filter(number => market.lattice.has_made(pairing, number))

  require market.is_stable(pairing)

  claim market.after_rotations(numbers) == pairing

  prove every number in numbers { market.lattice.is_ready(pairing, number) } by {
    made_means_ready(market.lattice, pairing, number)
  }

  prove every number: Int {
    numbers.has(number) == market.lattice.has_made(pairing, number)
  }

  rotations_decide(market.lattice, market.after_rotations(numbers), pairing)
}

// Once a rotation's requirements are met, each of its mentors has the partner whom they leave.
pub proof fn a_ready_rotation_starts_from_the_partners_it_names(
  market: Market,
  numbers: [Int],
  next: Int,
) {
  require 0 <= next < market.rotations().size, not numbers.has(next)
  require every required in market.rotations()[next].requires { numbers.has(required) }
  claim if market.after_rotations(numbers) returns pairing {
    every exchange in market.rotations()[next].exchanges {
      pairing.learner_of[exchange.mentor] == exchange.leaves
    }
  }

  if market.after_rotations(numbers) returns reached {
    ready_means_exposed(market.lattice, reached, next)
    one_place_each(market.lattice.rankings, reached)
  }
}

pub proof fn different_selections_lead_to_different_pairings(market: Market, a: [Int], b: [Int]) {
  claim if market.after_rotations(a) returns first
      and market.after_rotations(b) returns second
      and first == second {
    every number in a { b.has(number) }
  }
}

pub proof fn all_the_rotations_lead_to_the_learners_favorite(market: Market, numbers: [Int]) {
  require every number: Int {
    numbers.has(number) == (0 <= number < market.rotations().size)
  }

  claim market.after_rotations(numbers) == market.favorite_of(:learners)

  prove every number in numbers {
    market.lattice.has_made(market.lattice.learners_favorite, number)
  } by {
    last_has_made(market.lattice, number)
  }

  rotations_decide(
    market.lattice,
    market.after_rotations(numbers),
    market.lattice.learners_favorite,
  )
}

pub fn every_stable_pairing_is_listed_once(market: Market) -> List<Pairing> {
  claim every pairing: Pairing { result.has(pairing) == market.is_stable(pairing) }
  claim result.all_distinct(pairing => pairing)
  claim result.first() == market.favorite_of(:mentors)
  claim result.last() == market.favorite_of(:learners)

  var listing = market.pairings()
  var listed = List<Pairing>()
  loop {
    invariant every pairing: Pairing {
      listed.has(pairing) == (market.is_stable(pairing) and not listing.has_yet_to_give(pairing))
    }

    invariant every pairing: Pairing {
      if listing.has_yet_to_give(pairing) { market.is_stable(pairing) }
    }

    invariant if listed.first() is some(first) {
      first == market.favorite_of(:mentors)
    } else {
      listing.gives_next(market.favorite_of(:mentors))
    }

    invariant listing.has_yet_to_give(market.favorite_of(:learners))
      or (listed.last() == market.favorite_of(:learners)
        and every pairing: Pairing { not listing.has_yet_to_give(pairing) })

    listed.push(listing.next() else return listed)
  }
}
