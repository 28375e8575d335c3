// Finds the stable pairing with the lowest total rank.
//
// Each rotation changes the total by a fixed amount, so this is the cheapest set of rotations that
// meets its own requirements. That's a minimum cut (Irving, Leather and Gusfield, 1987), and the
// flow that shows it also describes every set that ties (Picard and Queyranne, 1980).

import ./closure { Link, includes, is_closure, is_subset }
import ./concessions {
  all_are_within, concedes_at_most, is_within, rotations_show_concessions, suits_mentors, wins_ties,
}
import ./cut { Cut }
import ./flow { are_links, paid_means_cheapest }
import ./lattice { Lattice }
import ./order { made_means_ready, moved_by_a_rotation }
import ./pairing { Pair, Pairing, is_stable_in, total_in }
import ./rankings { Rankings }
import ./selection { after_rotations }
import ./separation { BadSeparation, find_spans, first_unknown }
import ./spans { cut_outside }
import ./totals { are_changes, changes_in_total, made_by }

pub fn lowest_total_rank(lattice: Lattice) -> Pairing {
  claim is_lowest(lattice.rankings, result)
  claim any worst: Size { wins_ties(lattice.rankings, result, worst) }

  break_tie(lattice, Cut.new(changes_in_total(lattice), list_requirements(lattice)))
}

pub fn lowest_keeping_apart(lattice: Lattice, apart: [Pair]) -> Pairing fails BadSeparation {
  if first_unknown(lattice.rankings, apart) is some(unknown) { fail :unknown(unknown) }

  spans = find_spans(lattice, apart)
  cut = cut_outside(changes_in_total(lattice), list_requirements(lattice), spans)
    else fail :impossible
  break_tie(lattice, cut)
}

// Someone *concedes* if another stable pairing would give them a better partner. Of the pairings
// that tie, this returns one in which the worst rank of anyone who concedes is lowest. Otherwise a
// tie would always go to the same side.
fn break_tie(lattice: Lattice, cut: Cut) -> Pairing {
  proved require cut.smallest.size == lattice.rotations.size

  var chosen = copy cut.smallest
  var low = 0, high = max(lattice.rankings.mentors.size, lattice.rankings.learners.size)
  proof all_are_within(lattice, chosen, high)
  while low < high {
    invariant 0 <= low <= high and is_fewest_within(lattice, cut, chosen, high)
    invariant low == 0 or is_none_within(lattice, cut, low - 1)

    middle = low + (high - low) / 2
    if fewest_within(lattice, cut, middle) is some(set) {
      chosen = set
      high = middle
    } else {
      low = middle + 1
    }
  }

  pairing = pairing_of(lattice, proof_only(cut.flow.links), chosen)
  proof lowest_means_paid(lattice, cut, pairing)
  proof fewest_wins_ties(lattice, cut, pairing, high)
  pairing
}

// Whether a pairing is stable, and no stable pairing has a lower total.
pub spec fn is_lowest(rankings: Rankings, pairing: Pairing) -> Bool {
  is_stable_in(rankings, pairing) and every rival: Pairing {
    if is_stable_in(rankings, rival) { total_in(rankings, pairing) <= total_in(rankings, rival) }
  }
}

fn list_requirements(lattice: Lattice) -> List<Link> {
  claim are_requirements(lattice, result) and are_links(result, lattice.rotations.size)

  var links = List<Link>()
  for number, rotation in lattice.rotations {
    links.append(rotation.requires.map(required => Link { item: number, required }))
  }

  links
}

// Returns the smallest of the cheapest sets in which nobody concedes a rank above the limit, if
// there's one. It has to make each rotation that rescues a learner, and none that takes a mentor
// too far.
fn fewest_within(lattice: Lattice, cut: Cut, rank_limit: Int) -> List<Bool>? {
  proved require cut.smallest.size == lattice.rotations.size
  claim if result is some(set) {
    is_fewest_within(lattice, cut, set, rank_limit)
  } else {
    is_none_within(lattice, cut, rank_limit)
  }

  needed = lattice.rotations.map(rotation => rotation.moves.any(move => {
    lattice.rankings.mentor_standings[move.mentor][move.left_place] >= rank_limit
  }))

  chosen = try cut.smallest_with(needed)
  for number, rotation in lattice.rotations {
    if chosen[number] and rotation.moves.any(move => move.new_place >= rank_limit) { return none }
  }

  chosen
}

fn pairing_of(lattice: Lattice, links: ProofOnly<List<Link>>, set: [Bool]) -> Pairing {
  proved require are_requirements(lattice, links),
    is_closure(links, set),
    set.size == lattice.rotations.size
  claim is_stable_in(lattice.rankings, result) and made_by(lattice, result) == set

  numbers = List.filled_by(set.size, number => number).filter(number => set[number])
  prove every number: Int { numbers.has(number) == includes(set, number) }
  after_rotations(lattice, numbers) catch _ { never }
}

// Whether the links are just the rotations' requirements.
spec fn are_requirements(lattice: Lattice, links: [Link]) -> Bool {
  (every link in links {
    0 <= link.item < lattice.rotations.size
      and lattice.rotations[link.item].requires.has(link.required)
  })
    and every number in 0..lattice.rotations.size {
      every required in lattice.rotations[number].requires {
        any link in links { link.item == number and link.required == required }
      }
    }
}

spec fn is_fewest_within(lattice: Lattice, cut: Cut, set: [Bool], rank_limit: Int) -> Bool {
  cut.flow.is_paid_by(set) and is_within(lattice, set, rank_limit) and every rival: List<Bool> {
    if cut.flow.is_paid_by(rival) and is_within(lattice, rival, rank_limit) {
      is_subset(set, rival)
    }
  }
}

spec fn is_none_within(lattice: Lattice, cut: Cut, rank_limit: Int) -> Bool {
  every set: List<Bool> {
    not (cut.flow.is_paid_by(set) and is_within(lattice, set, rank_limit))
  }
}

spec fn is_cut_of(lattice: Lattice, cut: Cut) -> Bool {
  are_changes(lattice, cut.flow.costs) and are_requirements(lattice, cut.flow.links)
}

// Once one pairing's rotations are a cheapest set, it has the lowest total, and so have just those
// others whose rotations are.
proof fn lowest_means_paid(lattice: Lattice, cut: Cut, pairing: Pairing) {
  require is_cut_of(lattice, cut),
    is_stable_in(lattice.rankings, pairing),
    cut.flow.is_paid_by(made_by(lattice, pairing))
  claim every rival: Pairing {
    if is_stable_in(lattice.rankings, rival) {
      total_in(lattice.rankings, pairing) <= total_in(lattice.rankings, rival)
        and (total_in(lattice.rankings, pairing) < total_in(lattice.rankings, rival)
          or cut.flow.is_paid_by(made_by(lattice, rival)))
    }
  } by {
    prove every link in cut.flow.links {
      not lattice.has_made(rival, link.item) or lattice.has_made(rival, link.required)
    } by {
      if lattice.has_made(rival, link.item) { made_means_ready(lattice, rival, link.item) }
    }

    paid_means_cheapest(cut.flow, made_by(lattice, pairing), made_by(lattice, rival))
  }
}

proof fn fewest_wins_ties(lattice: Lattice, cut: Cut, pairing: Pairing, worst: Int) {
  require is_cut_of(lattice, cut), is_stable_in(lattice.rankings, pairing)
  require is_fewest_within(lattice, cut, made_by(lattice, pairing), worst),
    worst == 0 or is_none_within(lattice, cut, worst - 1)
  claim wins_ties(lattice.rankings, pairing, worst)

  rankings = lattice.rankings
  lowest_means_paid(lattice, cut, pairing)
  rotations_show_concessions(lattice, pairing, worst)
  prove every rival: Pairing {
    if is_stable_in(rankings, rival) and total_in(rankings, rival) == total_in(rankings, pairing) {
      (worst == 0 or not concedes_at_most(rankings, rival, worst - 1))
        and (not concedes_at_most(rankings, rival, worst) or suits_mentors(pairing, rival))
    }
  } by {
    rotations_show_concessions(lattice, rival, worst - 1)
    rotations_show_concessions(lattice, rival, worst)
    moved_by_a_rotation(lattice, rival, pairing)
  }
}
