// Laws that cover several pairings or calls. This module is only here for its proofs.
//
// Those in this file hold for both kinds of market. Where capacities change what a law says, it's
// in proved_one_to_one.stet for a `Market`, and in proved_capacities.stet for a `CapacityMarket`.

part proved_any_market, proved_capacities, proved_one_to_one

import graph
import ./pairings { BadSelection, BadSeparation, CapacityMarket, Listing, Market, Rotation }
import ./src/audit { objections_show_a_harm }
import ./src/choices { would_rather }
import ./src/concessions { one_pairing_wins }
import ./src/groups {
  best_ranks_add_up, earlier_cutoff_is_better, free_seat_fixes_the_group, group_follows_the_ranking,
  pairs_follow_the_rankings, rank_given, unmatched_means_no_load,
}
import ./src/lattice { Lattice, ready_means_exposed }
import ./src/opposition { loads_are_fixed, partners_disagree }
import ./src/order { made_means_ready, rotations_decide }
import ./src/pairing { Pair, Pairing }
import ./src/rankings { Rankings, Side }
import ./src/route { last_has_made, route_ends }
import ./src/stability { is_blocking, is_stable_in }

// This is README.md's way to compare pairings, which may come from any two markets.
pub proof fn sets_of_pairs_show_whether_anyone_moved(a: Pairing, b: Pairing) {
  claim (Set.of(a.pairs()) == Set.of(b.pairs())) == every pair: Pair { a.has(pair) == b.has(pair) }
}

// This is by the totals that a caller would compare.
pub proof fn nothing_stable_beats_the_lowest_total(market: AnyMarket, rival: Pairing) {
  require market.is_stable(rival)
  claim if market.lowest_total_rank() returns lowest {
    market.is_stable(lowest) and lowest.total_rank() <= rival.total_rank()
  }
}

// If any stable pairing would do, a request that names nobody unknown is answered, and at no higher
// a total.
pub proof fn people_are_kept_apart_whenever_they_can_be(
  market: AnyMarket,
  pairs: [Pair],
  rival: Pairing,
) {
  require market.is_stable(rival)
  require every pair in pairs {
    0 <= pair.mentor < rival.learner_of.size
      and 0 <= pair.learner < rival.mentor_of.size
      and rival.mentor_of[pair.learner] != pair.mentor
  }

  claim not (market.lowest_keeping_apart(pairs) fails _)
  claim if market.lowest_keeping_apart(pairs) returns lowest {
    market.is_stable(lowest) and lowest.total_rank() <= rival.total_rank() and every pair in pairs {
      lowest.mentor_of[pair.learner] != pair.mentor
        and lowest.learner_of[pair.mentor] != pair.learner
    }
  }
}

pub proof fn keeping_nobody_apart_gives_the_lowest_total(market: AnyMarket) {
  claim not (market.lowest_keeping_apart([]) fails _)
  claim if market.lowest_total_rank() returns lowest
      and market.lowest_keeping_apart([]) returns answer {
    answer == lowest
  }

  if market.lowest_total_rank() returns lowest and market.lowest_keeping_apart([]) returns answer {
    one_pairing_wins(market.lattice().rankings, lowest, [], answer, [])
  }
}

// Two requests get the same pairing if they name the same pairs of people who ranked each other.
// If one is answered, so is the other, as long as it names nobody unknown.
pub proof fn order_repeats_and_unranked_pairs_are_harmless(
  market: AnyMarket,
  mentors: [List<Int>],
  learners: [List<Int>],
  a: [Pair],
  b: [Pair],
) {
  require market.has_rankings(mentors, learners)
  require every pair in b {
    0 <= pair.mentor < mentors.size and 0 <= pair.learner < learners.size
  }

  require every pair: Pair {
    if 0 <= pair.mentor < mentors.size
        and 0 <= pair.learner < learners.size
        and mentors[pair.mentor].has(pair.learner)
        and learners[pair.learner].has(pair.mentor) {
      a.has(pair) == b.has(pair)
    }
  }

  claim if market.lowest_keeping_apart(a) returns _ { not (market.lowest_keeping_apart(b) fails _) }
  claim if market.lowest_keeping_apart(a) returns first
      and market.lowest_keeping_apart(b) returns second {
    first == second
  }

  if market.lowest_keeping_apart(a) returns first {
    prove every pair in b { not first.has(pair) } by { prove b.has(pair) }
    people_are_kept_apart_whenever_they_can_be(market, b, first)
    if market.lowest_keeping_apart(b) returns second {
      prove every pair in a { not second.has(pair) } by { prove a.has(pair) }
      one_pairing_wins(market.lattice().rankings, first, a, second, b)
    }
  }
}

// So README.md's way names just the pairs that no stable pairing keeps apart.
pub proof fn both_favorites_show_who_is_to_blame(market: AnyMarket, pair: Pair, apart: [Pair]) {
  spec is_to_blame =
    market.favorite_of(:mentors).has(pair) and market.favorite_of(:learners).has(pair)
  claim is_to_blame == every rival: Pairing { not market.is_stable(rival) or rival.has(pair) }
  claim if is_to_blame and apart.has(pair) { not (market.lowest_keeping_apart(apart) returns _) }
  claim if market.lowest_keeping_apart([pair]) fails :impossible { is_to_blame }

  favorites_fix_a_pair(market.lattice(), pair)
}

// A learner's mentors in the two favorites are their worst and their best.
proof fn favorites_fix_a_pair(lattice: Lattice, pair: Pair) {
  claim every rival: Pairing {
    if is_stable_in(lattice.rankings, rival)
        and lattice.mentors_favorite.has(pair)
        and lattice.learners_favorite.has(pair) {
      rival.has(pair)
    }
  } by {
    route_ends(lattice, rival)
  }
}

pub proof fn the_same_people_are_unmatched(rankings: Rankings, first: Pairing, second: Pairing) {
  require is_stable_in(rankings, first), is_stable_in(rankings, second)
  claim every mentor in 0..rankings.mentors.size {
    (first.learner_of[mentor] is none) == (second.learner_of[mentor] is none)
  }

  claim every learner in 0..rankings.learners.size {
    (first.mentor_of[learner] is none) == (second.mentor_of[learner] is none)
  }

  partners_disagree(rankings, first, second)
  partners_disagree(rankings, second, first)
  prove every mentor in 0..rankings.mentors.size {
    (first.learner_of[mentor] is none) == (second.learner_of[mentor] is none)
  } by {
    loads_are_fixed(rankings, first, second, mentor)
    unmatched_means_no_load(rankings, first, mentor)
    unmatched_means_no_load(rankings, second, mentor)
  }
}

// So no rotation requires one that it could be made without.
pub proof fn some_selection_leads_to_each_stable_pairing(market: AnyMarket, pairing: Pairing) {
  spec numbers = range_list(0, market.lattice().rotations.size)
    .filter(number => market.lattice().has_made(pairing, number))

  require market.is_stable(pairing)

  claim market.after_rotations(numbers) == pairing

  prove every number in numbers { market.lattice().is_ready(pairing, number) } by {
    made_means_ready(market.lattice(), pairing, number)
  }

  prove every number: Int {
    numbers.has(number) == market.lattice().has_made(pairing, number)
  }

  rotations_decide(market.lattice(), market.after_rotations(numbers), pairing)
}

// Once a rotation's requirements are met, each of its mentors has the partner whom they leave.
pub proof fn a_ready_rotation_starts_from_the_partners_it_names(
  market: AnyMarket,
  numbers: [Int],
  next: Int,
) {
  require 0 <= next < market.rotations().size, not numbers.has(next)
  require every required in market.rotations()[next].requires { numbers.has(required) }
  claim if market.after_rotations(numbers) returns pairing {
    every exchange in market.rotations()[next].exchanges {
      pairing.mentor_of[exchange.leaves] == exchange.mentor
    }
  }

  if market.after_rotations(numbers) returns reached {
    ready_means_exposed(market.lattice(), reached, next)
  }
}

pub proof fn different_selections_lead_to_different_pairings(
  market: AnyMarket,
  a: [Int],
  b: [Int],
) {
  claim if market.after_rotations(a) returns first
      and market.after_rotations(b) returns second
      and first == second {
    every number in a { b.has(number) }
  }
}

pub proof fn all_the_rotations_lead_to_the_learners_favorite(market: AnyMarket, numbers: [Int]) {
  require every number: Int {
    numbers.has(number) == (0 <= number < market.rotations().size)
  }

  claim market.after_rotations(numbers) == market.favorite_of(:learners)

  prove every number in numbers {
    market.lattice().has_made(market.lattice().learners_favorite, number)
  } by {
    last_has_made(market.lattice(), number)
  }

  rotations_decide(
    market.lattice(),
    market.after_rotations(numbers),
    market.lattice().learners_favorite,
  )
}

pub fn every_stable_pairing_is_listed_once(market: AnyMarket) -> List<Pairing> {
  claim every pairing: Pairing { result.has(pairing) == market.is_stable(pairing) }
  claim result.all_distinct(pairing => pairing)
  claim result.first() == market.favorite_of(:mentors)
  claim result.last() == market.favorite_of(:learners)

  var listing = market.pairings()
  var listed = List<Pairing>()
  loop {
    invariant every pairing: Pairing {
      listed.has(pairing) == (market.is_stable(pairing) and not listing.has_yet_to_give(pairing))
    }

    invariant every pairing: Pairing {
      if listing.has_yet_to_give(pairing) { market.is_stable(pairing) }
    }

    invariant if listed.first() is some(first) {
      first == market.favorite_of(:mentors)
    } else {
      listing.gives_next(market.favorite_of(:mentors))
    }

    invariant listing.has_yet_to_give(market.favorite_of(:learners))
      or (listed.last() == market.favorite_of(:learners)
        and every pairing: Pairing { not listing.has_yet_to_give(pairing) })

    listed.push(listing.next() else return listed)
  }
}
