// Finds the stable pairing with the lowest total rank.
//
// Each rotation changes the total by a fixed amount, so this is the cheapest set of rotations that
// meets its own requirements. That's a minimum cut (Irving, Leather and Gusfield, 1987), and the
// flow that shows it also describes every set that ties (Picard and Queyranne, 1980).

import ./closure { Link, includes, is_subset }
import ./concessions {
  all_are_within, concedes_at_most, is_within, rotations_show_concessions, suits_mentors, wins_ties,
}
import ./cut { Cut }
import ./flow { are_links }
import ./head_start { head_start_in_order }
import ./lattice { Lattice }
import ./order { made_means_ready, moved_by_a_rotation }
import ./pairing { Pair, Pairing, total_in }
import ./rankings { Rankings }
import ./selection { after_rotations }
import ./separation {
  BadSeparation, all_exist, are_spans_of, can_keep_apart, find_spans, first_unknown,
  is_separation_fault, keeps_apart,
}
import ./spans { Span, cut_outside, is_allowed, shows_cheapest, with_no_spans }
import ./stability { is_stable_in }
import ./totals { are_changes, changes_in_total, made_by }

pub fn lowest_total_rank(lattice: Lattice) -> Pairing {
  claim is_lowest(lattice.rankings, result, [])
  claim any worst: Size { wins_ties(lattice.rankings, result, worst, []) }

  changes = changes_in_total(lattice)
  links = list_requirements(lattice)
  amounts = head_start_in_order(changes, links)
  cut = Cut.new(changes, links, amounts)
  proof with_no_spans(cut.flow)
  proof cheapest_means_lowest(lattice, [], cut, cut.flow.costs, cut.flow.links, [])
  break_tie(lattice, proof_only([]), cut)
}

pub fn lowest_keeping_apart(lattice: Lattice, apart: [Pair]) -> Pairing fails BadSeparation {
  claim succeeds == (all_exist(lattice.rankings, apart) and can_keep_apart(lattice.rankings, apart))
  claim if fails BadSeparation(bad) { is_separation_fault(bad, lattice.rankings, apart) }
  claim if succeeds { is_lowest(lattice.rankings, result, apart) }
  claim if succeeds {
    any worst: Size { wins_ties(lattice.rankings, result, worst, apart) }
  }

  if first_unknown(lattice.rankings, apart) is some(unknown) { fail :unknown(unknown) }

  spans = find_spans(lattice, apart)
  changes = changes_in_total(lattice)
  links = list_requirements(lattice)
  spec requirements = links
  proof kept_apart_means_allowed(lattice, apart, changes, links, spans)
  cut = cut_outside(changes, links, spans) else fail :impossible

  // The sets outside the spans are just the rotations of the pairings that keep the pairs apart.
  proof cheapest_means_lowest(lattice, apart, cut, changes, requirements, spans)
  break_tie(lattice, proof_only(apart), cut)
}

// Someone *concedes* if another stable pairing would give them a better partner. Of the pairings
// that tie, this returns one in which the worst rank of anyone who concedes is lowest. Otherwise a
// tie would always go to the same side.
fn break_tie(lattice: Lattice, apart: ProofOnly<List<Pair>>, cut: Cut) -> Pairing {
  proved require shows_lowest(lattice, apart, cut)
  claim is_lowest(lattice.rankings, result, apart)
  claim any worst: Size { wins_ties(lattice.rankings, result, worst, apart) }

  var chosen = copy cut.smallest
  var low = 0, high = max(lattice.rankings.mentors.size, lattice.rankings.learners.size)
  proof all_are_within(lattice, chosen, high)
  while low < high {
    invariant 0 <= low <= high and is_fewest_within(lattice, cut, chosen, high)
    invariant low == 0 or is_none_within(lattice, cut, low - 1)

    middle = low + (high - low) / 2
    if fewest_within(lattice, cut, middle) is some(set) {
      chosen = set
      high = middle
    } else {
      low = middle + 1
    }
  }

  pairing = pairing_of(lattice, chosen)
  proof fewest_wins_ties(lattice, apart, cut, pairing, high)
  pairing
}

// Whether a pairing is stable and keeps the pairs apart, and no such pairing has a lower total.
pub spec fn is_lowest(rankings: Rankings, pairing: Pairing, apart: [Pair]) -> Bool {
  is_stable_in(rankings, pairing) and keeps_apart(pairing, apart) and every rival: Pairing {
    if is_stable_in(rankings, rival) and keeps_apart(rival, apart) {
      total_in(rankings, pairing) <= total_in(rankings, rival)
    }
  }
}

fn list_requirements(lattice: Lattice) -> List<Link> {
  claim are_requirements(lattice, result) and are_links(result, lattice.rotations.size)

  var links = List<Link>()
  for number, rotation in lattice.rotations {
    links.append(rotation.requires.map(required => Link { item: number, required }))
  }

  links
}

// Returns the smallest of the cheapest sets in which nobody concedes a rank above the limit, if
// there's one. It has to make each rotation that rescues a learner, and none that takes a mentor
// too far.
fn fewest_within(lattice: Lattice, cut: Cut, rank_limit: Int) -> List<Bool>? {
  proved require cut.smallest.size == lattice.rotations.size
  claim if result is some(set) {
    is_fewest_within(lattice, cut, set, rank_limit)
  } else {
    is_none_within(lattice, cut, rank_limit)
  }

  needed = lattice.rotations.map(rotation => rotation.moves.any(move => {
    lattice.rankings.mentor_standings[move.mentor][move.left_place] >= rank_limit
  }))

  chosen = try cut.smallest_with(needed)
  for number, rotation in lattice.rotations {
    if chosen[number] and rotation.moves.any(move => move.new_cutoff >= rank_limit) { return none }
  }

  chosen
}

fn pairing_of(lattice: Lattice, set: [Bool]) -> Pairing {
  proved require meets_requirements(lattice, set)
  claim is_stable_in(lattice.rankings, result) and made_by(lattice, result) == set

  numbers = List.filled_by(set.size, number => number).filter(number => set[number])
  prove every number: Int { numbers.has(number) == includes(set, number) }
  after_rotations(lattice, numbers) catch _ { never }
}

// Whether the links are just the rotations' requirements.
spec fn are_requirements(lattice: Lattice, links: [Link]) -> Bool {
  (every link in links {
    0 <= link.item < lattice.rotations.size
      and lattice.rotations[link.item].requires.has(link.required)
  })
    and every number in 0..lattice.rotations.size {
      every required in lattice.rotations[number].requires {
        any link in links { link.item == number and link.required == required }
      }
    }
}

spec fn meets_requirements(lattice: Lattice, set: [Bool]) -> Bool {
  set.size == lattice.rotations.size and every number, rotation in lattice.rotations {
    every required in rotation.requires { not set[number] or includes(set, required) }
  }
}

spec fn is_fewest_within(lattice: Lattice, cut: Cut, set: [Bool], rank_limit: Int) -> Bool {
  cut.flow.is_paid_by(set) and is_within(lattice, set, rank_limit) and every rival: List<Bool> {
    if cut.flow.is_paid_by(rival) and is_within(lattice, rival, rank_limit) {
      is_subset(set, rival)
    }
  }
}

spec fn is_none_within(lattice: Lattice, cut: Cut, rank_limit: Int) -> Bool {
  every set: List<Bool> {
    not (cut.flow.is_paid_by(set) and is_within(lattice, set, rank_limit))
  }
}

// Whether the sets that pay a cut are just the rotations of the pairings with the lowest total.
spec fn shows_lowest(lattice: Lattice, apart: [Pair], cut: Cut) -> Bool {
  cut.smallest.size == lattice.rotations.size
    and (every set: List<Bool> {
      if set.size == lattice.rotations.size and cut.flow.is_paid_by(set) {
        meets_requirements(lattice, set)
      }
    })
    and every pairing: Pairing {
      if is_stable_in(lattice.rankings, pairing)
          and cut.flow.is_paid_by(made_by(lattice, pairing)) {
        is_lowest(lattice.rankings, pairing, apart) and ties_are_paid(lattice, apart, cut, pairing)
      }
    }
}

spec fn ties_are_paid(lattice: Lattice, apart: [Pair], cut: Cut, pairing: Pairing) -> Bool {
  every rival: Pairing {
    if is_stable_in(lattice.rankings, rival)
        and keeps_apart(rival, apart)
        and total_in(lattice.rankings, rival) == total_in(lattice.rankings, pairing) {
      cut.flow.is_paid_by(made_by(lattice, rival))
    }
  }
}

proof fn kept_apart_means_allowed(
  lattice: Lattice,
  apart: [Pair],
  changes: [Int],
  links: [Link],
  spans: [Span],
) {
  require changes.size == lattice.rotations.size,
    are_requirements(lattice, links),
    are_spans_of(lattice, apart, spans)
  claim every rival: Pairing {
    if is_stable_in(lattice.rankings, rival) {
      keeps_apart(rival, apart) == is_allowed(changes, links, spans, made_by(lattice, rival))
    }
  } by {
    prove every link in links {
      not lattice.has_made(rival, link.item) or lattice.has_made(rival, link.required)
    } by {
      if lattice.has_made(rival, link.item) { made_means_ready(lattice, rival, link.item) }
    }
  }
}

proof fn cheapest_means_lowest(
  lattice: Lattice,
  apart: [Pair],
  cut: Cut,
  changes: [Int],
  links: [Link],
  spans: [Span],
) {
  require are_changes(lattice, changes),
    are_requirements(lattice, links),
    are_spans_of(lattice, apart, spans)
  require cut.smallest.size == changes.size, shows_cheapest(cut.flow, changes, links, spans)
  claim shows_lowest(lattice, apart, cut)

  kept_apart_means_allowed(lattice, apart, changes, links, spans)
}

proof fn fewest_wins_ties(lattice: Lattice, apart: [Pair], cut: Cut, pairing: Pairing, worst: Int) {
  require is_stable_in(lattice.rankings, pairing), ties_are_paid(lattice, apart, cut, pairing)
  require is_fewest_within(lattice, cut, made_by(lattice, pairing), worst),
    worst == 0 or is_none_within(lattice, cut, worst - 1)
  claim wins_ties(lattice.rankings, pairing, worst, apart)

  rankings = lattice.rankings
  rotations_show_concessions(lattice, pairing, worst)
  prove every rival: Pairing {
    if is_stable_in(rankings, rival)
        and keeps_apart(rival, apart)
        and total_in(rankings, rival) == total_in(rankings, pairing) {
      (worst == 0 or not concedes_at_most(rankings, rival, worst - 1))
        and (not concedes_at_most(rankings, rival, worst) or suits_mentors(pairing, rival))
    }
  } by {
    rotations_show_concessions(lattice, rival, worst - 1)
    rotations_show_concessions(lattice, rival, worst)
    moved_by_a_rotation(lattice, rival, pairing)
  }
}
