// Finds the stable pairings of mentors with learners, and helps to choose among them.
//
// People are numbered from 0 on each side, in the order that their rankings were given.
//
// `lowest_total_rank` and `lowest_keeping_apart` can only panic inside the graph library. That's
// claimed for both kinds of market at once, in proved_any_market.stet.

pub module

part capacity_market

must terminate
must only panic explicitly

import ./src/audit
import ./src/capacities { are_capacities, is_capacity_fault }
import ./src/choices { are_strict }
import ./src/concessions { wins_ties }
import ./src/exchanges {
  describe_rotations, described_means_cycles, describes, is_cycle_of_exchanges, is_selection,
  is_selection_fault, leads_to, made_rotations_lead_there,
}
import ./src/fairness { is_lowest, lowest_keeping_apart, lowest_total_rank }
import ./src/favorites { is_favorite }
import ./src/lattice { Lattice }
import ./src/listing { list_pairings }
import ./src/pairing
import ./src/partners { are_best_first, are_possible_partners, possible_partners }
import ./src/rankings { Rankings, is_ranking_fault, too_many_choices }
import ./src/selection
import ./src/separation { all_exist, can_keep_apart, is_separation_fault }
import ./src/stability { is_stable_in }

pub type Side = rankings.Side
pub type Pair = pairing.Pair
pub type Pairing = pairing.Pairing
pub type Listing = listing.Listing
pub type Rotation = exchanges.Rotation
pub type Exchange = exchanges.Exchange
pub type Audit = audit.Audit
pub type Objections = audit.Objections
pub type NotAPairing = audit.NotAPairing
pub type OverCapacity = audit.OverCapacity
pub type BadSelection = selection.BadSelection
pub type UnmetRequirement = selection.UnmetRequirement
pub type BadSeparation = separation.BadSeparation
pub type UnknownPerson = separation.UnknownPerson
pub type BadRanking = rankings.BadRanking
pub type Fault = rankings.Fault
pub type BadCapacities = capacities.BadCapacities
pub type CapacityCount = capacities.CapacityCount
pub type NegativeCapacity = capacities.NegativeCapacity

// Two sides with their rankings, and all of their stable pairings. Each mentor takes one learner at
// most. For more, see `CapacityMarket`.
pub type Market { internal readonly lattice: Lattice }
  claim @lattice.rankings.is_one_to_one()

// `mentors[m]` lists the learners whom mentor m would accept, best first, and `learners[l]` does
// the same for learner l. It fails if a ranking repeats someone, or names someone who doesn't
// exist.
pub fn Market.new(take mentors: List<List<Int>>, take learners: List<List<Int>>) -> Market
    fails BadRanking {
  claim succeeds
    == (are_strict(old mentors, old learners.size) and are_strict(old learners, old mentors.size))
  claim if succeeds { result.has_rankings(old mentors, old learners) }
  claim if fails BadRanking(bad) { is_ranking_fault(bad, old mentors, old learners) }
  claim never panics except [too_many_choices]

  Market { lattice: Lattice.new(Rankings.new(mentors, learners)) }
}

// Returns the stable pairing that a side likes best. Nobody on that side does better in any other.
pub fn Market.favorite_of(self, side: Side) -> Pairing {
  claim is_favorite(@lattice.rankings, side, result)
  claim never panics

  match side {
    :mentors => @lattice.mentors_favorite
    :learners => @lattice.learners_favorite
  }
}

// Returns the stable pairing with the lowest total rank, without listing the others. A tie goes to
// the pairing with the lowest worst rank, among the people who don't get their best possible
// partner, and then to the one that the mentors prefer.
pub fn Market.lowest_total_rank(self) -> Pairing {
  claim is_lowest(@lattice.rankings, result, [])
  claim any worst: Size { wins_ties(@lattice.rankings, result, worst, []) }

  lowest_total_rank(@lattice)
}

// Returns the stable pairing with the lowest total rank, among those that have none of these pairs.
// Ranks and ties are as for `lowest_total_rank`, and go by the whole market. The pairs may come in
// any order, and may repeat. It fails with the first person in them who's `:unknown`, or else with
// `:impossible` if every stable pairing has one of them.
pub fn Market.lowest_keeping_apart(self, pairs: [Pair]) -> Pairing fails BadSeparation {
  claim succeeds
    == (all_exist(@lattice.rankings, pairs) and can_keep_apart(@lattice.rankings, pairs))
  claim if fails BadSeparation(bad) { is_separation_fault(bad, @lattice.rankings, pairs) }
  claim if succeeds {
    every pair in pairs { not result.has(pair) }
  }

  claim if succeeds { is_lowest(@lattice.rankings, result, pairs) }
  claim if succeeds {
    any worst: Size { wins_ties(@lattice.rankings, result, worst, pairs) }
  }

  lowest_keeping_apart(@lattice, pairs)
}

// Gives every stable pairing once, starting with the mentors' favorite and ending with the
// learners'. There can be exponentially many, so each is only made when it's asked for.
pub fn Market.pairings(self) -> Listing {
  claim every pairing: Pairing { result.has_yet_to_give(pairing) == @is_stable(pairing) }
  claim result.gives_next(@favorite_of(:mentors)) and result.stops_at(@favorite_of(:learners))
  claim never panics

  list_pairings(@lattice)
}

// Returns every rotation, in an order that leads from the mentors' favorite to the learners'.
pub fn Market.rotations(self) -> List<Rotation> {
  claim describes(@lattice, result)
  claim every rotation in result {
    is_cycle_of_exchanges(@lattice.rankings, rotation.exchanges)
  } by {
    described_means_cycles(@lattice, result)
  }

  claim every number, rotation in result {
    every required in rotation.requires { 0 <= required < number }
  }

  claim never panics

  describe_rotations(@lattice)
}

// Returns the stable pairing that some rotations lead to from the mentors' favorite. They're given
// by their indexes in `rotations()`, in any order, and must include all that they require.
pub fn Market.after_rotations(self, numbers: [Int]) -> Pairing fails BadSelection {
  claim succeeds == is_selection(@rotations(), numbers)
  claim if fails BadSelection(bad) { is_selection_fault(bad, @rotations(), numbers) }
  claim if succeeds { @is_stable(result) }
  claim if succeeds {
    leads_to(@favorite_of(:mentors), @rotations(), numbers, result)
  } by {
    made_rotations_lead_there(@lattice, @rotations(), numbers, result)
  }

  claim never panics

  selection.after_rotations(@lattice, numbers)
}

// Lists, for each person on a side, everyone who is their partner in some stable pairing, best
// first. The list is empty for someone who is always unmatched.
pub fn Market.possible_partners(self, side: Side) -> List<List<Int>> {
  claim are_possible_partners(@lattice.rankings, side, result)
  claim are_best_first(@lattice.rankings.of(side), result)
  claim never panics

  possible_partners(@lattice, side)
}

// Says whether some pairs are stable, and if they aren't, all that's wrong with them. They may come
// in any order, and anyone who's in none of them is unmatched.
pub fn Market.audit(self, pairs: [Pair]) -> Audit fails NotAPairing {
  claim succeeds == audit.is_pairing(@lattice.rankings, pairs)
  claim if succeeds { audit.is_verdict_on(@lattice.rankings, pairs, result) }
  claim if fails NotAPairing(bad) { audit.is_pairing_fault(bad, @lattice.rankings, pairs) }
  claim never panics

  audit.audit_one_to_one(@lattice.rankings, pairs)
}

// The rest is for claims. src/stability.stet defines stability.

pub spec fn Market.has_rankings(self, mentors: [List<Int>], learners: [List<Int>]) -> Bool {
  @lattice.rankings.mentors == mentors and @lattice.rankings.learners == learners
}

pub spec fn Market.is_stable(self, pairing: Pairing) -> Bool {
  is_stable_in(@lattice.rankings, pairing)
}
