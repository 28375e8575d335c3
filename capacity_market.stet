// A market in which a mentor may take several learners.
//
// It answers all that a `Market` does, by the same code. It's a type of its own because its audit
// has one more way to fail, which callers of `Market.audit` would otherwise have to handle.

part of pairings

pub type CapacityMarket { internal readonly lattice: Lattice }

// The rankings are as for `Market.new`, and `capacities[m]` is the most learners that mentor m
// takes, from 0 up. A bad ranking is reported before bad capacities.
pub fn CapacityMarket.new(
  take mentors: List<List<Int>>,
  take learners: List<List<Int>>,
  capacities: [Int],
) -> CapacityMarket fails BadRanking | BadCapacities {
  spec are_rankings =
    are_strict(old mentors, old learners.size) and are_strict(old learners, old mentors.size)
  claim succeeds == (are_rankings and are_capacities(old mentors, capacities))
  claim if succeeds { result.is_made_of(old mentors, old learners, capacities) }
  claim if fails BadRanking(bad) { is_ranking_fault(bad, old mentors, old learners) }
  claim if fails BadCapacities(bad) {
    are_rankings and is_capacity_fault(bad, old mentors, capacities)
  }

  claim never panics except [too_many_choices]

  var rankings = Rankings.new(mentors, learners)
  rankings.set_capacities(capacities)
  CapacityMarket { lattice: Lattice.new(rankings) }
}

// Returns the stable pairing that a side likes best. Nobody on that side does better in any other.
// For a mentor, that goes for their best learner, their second best and so on.
pub fn CapacityMarket.favorite_of(self, side: Side) -> Pairing {
  claim is_favorite(@lattice.rankings, side, result)
  claim never panics

  match side {
    :mentors => @lattice.mentors_favorite
    :learners => @lattice.learners_favorite
  }
}

// Returns the stable pairing with the lowest total rank, without listing the others. A tie goes to
// the pairing with the lowest worst rank, among the people whose partners aren't those of their
// own side's favorite, and then to the one that the mentors prefer. A mentor counts their worst
// learner.
pub fn CapacityMarket.lowest_total_rank(self) -> Pairing {
  claim is_lowest(@lattice.rankings, result, [])
  claim any worst: Size { wins_ties(@lattice.rankings, result, worst, []) }

  lowest_total_rank(@lattice)
}

// Returns the stable pairing with the lowest total rank, among those that have none of these pairs.
// Ranks and ties are as for `lowest_total_rank`, and go by the whole market. The pairs may come in
// any order, and may repeat. It fails with the first person in them who's `:unknown`, or else with
// `:impossible` if every stable pairing has one of them.
pub fn CapacityMarket.lowest_keeping_apart(self, pairs: [Pair]) -> Pairing fails BadSeparation {
  claim succeeds
    == (all_exist(@lattice.rankings, pairs) and can_keep_apart(@lattice.rankings, pairs))
  claim if fails BadSeparation(bad) { is_separation_fault(bad, @lattice.rankings, pairs) }
  claim if succeeds {
    every pair in pairs { not result.has(pair) }
  }

  claim if succeeds { is_lowest(@lattice.rankings, result, pairs) }
  claim if succeeds {
    any worst: Size { wins_ties(@lattice.rankings, result, worst, pairs) }
  }

  lowest_keeping_apart(@lattice, pairs)
}

// Gives every stable pairing once, starting with the mentors' favorite and ending with the
// learners'. There can be exponentially many, so each is only made when it's asked for.
pub fn CapacityMarket.pairings(self) -> Listing {
  claim every pairing: Pairing { result.has_yet_to_give(pairing) == @is_stable(pairing) }
  claim result.gives_next(@favorite_of(:mentors)) and result.stops_at(@favorite_of(:learners))
  claim never panics

  list_pairings(@lattice)
}

// Returns every rotation, in an order that leads from the mentors' favorite to the learners'.
pub fn CapacityMarket.rotations(self) -> List<Rotation> {
  claim describes(@lattice, result)
  claim every rotation in result {
    is_cycle_of_exchanges(@lattice.rankings, rotation.exchanges)
  } by {
    described_means_cycles(@lattice, result)
  }

  claim every number, rotation in result {
    every required in rotation.requires { 0 <= required < number }
  }

  claim never panics

  describe_rotations(@lattice)
}

// Returns the stable pairing that some rotations lead to from the mentors' favorite. They're given
// by their indexes in `rotations()`, in any order, and must include all that they require.
pub fn CapacityMarket.after_rotations(self, numbers: [Int]) -> Pairing fails BadSelection {
  claim succeeds == is_selection(@rotations(), numbers)
  claim if fails BadSelection(bad) { is_selection_fault(bad, @rotations(), numbers) }
  claim if succeeds { @is_stable(result) }
  claim if succeeds {
    leads_to(@favorite_of(:mentors), @rotations(), numbers, result)
  } by {
    made_rotations_lead_there(@lattice, @rotations(), numbers, result)
  }

  claim never panics

  selection.after_rotations(@lattice, numbers)
}

// Lists, for each person on a side, everyone who is their partner in some stable pairing, best
// first. The list is empty for someone who is always unmatched.
pub fn CapacityMarket.possible_partners(self, side: Side) -> List<List<Int>> {
  claim are_possible_partners(@lattice.rankings, side, result)
  claim are_best_first(@lattice.rankings.of(side), result)
  claim never panics

  possible_partners(@lattice, side)
}

// Says whether some pairs are stable, and if they aren't, all that's wrong with them. They may come
// in any order. It fails if they name someone unknown or a learner twice, or a mentor too often.
pub fn CapacityMarket.audit(self, pairs: [Pair]) -> Audit fails NotAPairing | OverCapacity {
  claim succeeds == audit.is_within_capacities(@lattice.rankings, pairs)
  claim if succeeds { audit.is_verdict_on(@lattice.rankings, pairs, result) }
  claim if fails NotAPairing(bad) { audit.is_shared_pairing_fault(bad, @lattice.rankings, pairs) }
  claim if fails OverCapacity(bad) { audit.is_over_capacity(bad, @lattice.rankings, pairs) }
  claim never panics

  audit.audit_with_capacities(@lattice.rankings, pairs)
}

// The rest is for claims.

pub spec fn CapacityMarket.is_made_of(
  self,
  mentors: [List<Int>],
  learners: [List<Int>],
  capacities: [Int],
) -> Bool {
  @lattice.rankings.mentors == mentors
    and @lattice.rankings.learners == learners
    and @lattice.rankings.capacities == capacities
}

pub spec fn CapacityMarket.is_stable(self, pairing: Pairing) -> Bool {
  is_stable_in(@lattice.rankings, pairing)
}
