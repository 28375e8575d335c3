// A pairing, and how well each person does in it.

import ./rankings { Rankings, Side, are_in_reach, max_choices, places_are_bounded }
import ./stability { is_stable, place, rank, sum_of_ranks }

pub data Pair { mentor: Int, learner: Int }

// `learner_of[m]` is mentor m's partner, and `mentor_of[l]` is learner l's. Either is none for
// someone who is unmatched.
pub type Pairing {
  pub readonly learner_of: List<Int?>,
  pub readonly mentor_of: List<Int?>,
  internal readonly mentor_places: List<Int>,
  internal readonly learner_places: List<Int>,
} where mentor_places.size == learner_of.size, learner_places.size == mentor_of.size
  claim are_bounded(@mentor_places), are_bounded(@learner_places)

// This compares the places too, so across markets the same pairs may be unequal.
pub Pairing is Equal

internal fn Pairing.new(
  rankings: Rankings,
  take learner_of: List<Int?>,
  take mentor_of: List<Int?>,
) -> Pairing {
  proved require learner_of.size == rankings.mentors.size, mentor_of.size == rankings.learners.size
  claim result.learner_of == old learner_of and result.mentor_of == old mentor_of
  claim result.has_places_in(rankings)

  mentor_places = find_places(rankings.mentors, learner_of)
  learner_places = find_places(rankings.learners, mentor_of)
  proof places_are_bounded(rankings.mentors, mentor_places)
  proof places_are_bounded(rankings.learners, learner_places)
  Pairing { learner_of, mentor_of, mentor_places, learner_places }
}

fn find_places(rankings: [List<Int>], partners: [Int?]) -> List<Int> {
  proved require partners.size == rankings.size
  claim are_places(rankings, partners, result)

  List.filled_by(rankings.size, person => {
    partner = partners[person] else return rankings[person].size
    rankings[person].find(partner) else rankings[person].size
  })
}

// Pairs a mentor with their choice `at`. The pairing is whole again only when both of their former
// partners have been seated too.
internal fn Pairing.seat(edit self, rankings: Rankings, mentor: Int, at: Int) {
  proved require @fits(rankings),
    0 <= mentor < rankings.mentors.size,
    0 <= at < rankings.mentors[mentor].size
  claim @fits(rankings)

  learner = rankings.mentors[mentor][at]
  @learner_of[mentor] = learner
  @mentor_of[learner] = mentor
  @mentor_places[mentor] = at
  @learner_places[learner] = rankings.mentor_standings[mentor][at]
  proof places_are_bounded(rankings.mentors, @mentor_places)
  proof places_are_bounded(rankings.learners, @learner_places)
}

// Returns the pairs in order of their mentors.
pub fn Pairing.pairs(self) -> List<Pair> {
  claim every pair: Pair { result.has(pair) == @has(pair) }
  claim every j in 0..result.size {
    every i in 0..j { result[i].mentor < result[j].mentor }
  }

  claim never panics

  var pairs = List<Pair>()
  for mentor, partner in @learner_of {
    if partner is some(learner) { pairs.push(Pair { mentor, learner }) }
  }

  pairs
}

pub fn Pairing.has(self, pair: Pair) -> Bool {
  claim never panics

  0 <= pair.mentor < @learner_of.size and @learner_of[pair.mentor] == pair.learner
}

// Returns the rank that each person on a side gave their partner, which is 1 for a first choice,
// and none if they're unmatched.
pub fn Pairing.ranks(self, side: Side) -> List<Int?> {
  claim every rankings: Rankings {
    if @has_places_in(rankings) { are_ranks(rankings.of(side), @partners_of(side), result) }
  }

  claim never panics

  match side {
    :mentors => ranks_of(@learner_of, @mentor_places)
    :learners => ranks_of(@mentor_of, @learner_places)
  }
}

fn ranks_of(partners: [Int?], places: [Int]) -> List<Int?> {
  List.filled_by(partners.size, person => partners[person].map(_ => places[person] + 1))
}

// Adds up one side's ranks. Those who are unmatched add nothing.
pub fn Pairing.side_total(self, side: Side) -> Int {
  claim every rankings: Rankings {
    if @has_places_in(rankings) {
      result == sum_of_ranks(rankings.of(side), @partners_of(side))
    }
  }

  claim never panics
  claim 0 <= result <= 2 * max_choices

  ranks = @ranks(side)
  proof ranks_are_bounded(ranks, if side is :mentors { @mentor_places } else { @learner_places })
  ranks.sum(rank => rank else 0)
}

pub fn Pairing.total_rank(self) -> Int {
  claim every rankings: Rankings {
    if @has_places_in(rankings) { result == total_in(rankings, self) }
  }

  claim never panics

  @side_total(:mentors) + @side_total(:learners)
}

pub spec fn total_in(rankings: Rankings, pairing: Pairing) -> Int {
  sum_of_ranks(rankings.mentors, pairing.learner_of)
    + sum_of_ranks(rankings.learners, pairing.mentor_of)
}

spec fn Pairing.partners_of(self, side: Side) -> [Int?] {
  match side {
    :mentors => @learner_of
    :learners => @mentor_of
  }
}

spec fn are_ranks(rankings: [List<Int>], partners: [Int?], ranks: [Int?]) -> Bool {
  ranks.size == rankings.size
    and partners.size == rankings.size
    and every person, partner in partners {
      if ranks[person] is some(given) {
        partner is not none and given == rank(rankings[person], partner)
      } else {
        partner is none
      }
    }
}

// Whether a pairing is a stable one for these rankings, and has their ranks.
pub spec fn is_stable_in(rankings: Rankings, pairing: Pairing) -> Bool {
  pairing.has_places_in(rankings)
    and is_stable(rankings.mentors, rankings.learners, pairing.learner_of, pairing.mentor_of)
}

internal spec fn Pairing.has_places_in(self, rankings: Rankings) -> Bool {
  are_places(rankings.mentors, @learner_of, @mentor_places)
    and are_places(rankings.learners, @mentor_of, @learner_places)
}

spec fn are_places(rankings: [List<Int>], partners: [Int?], places: [Int]) -> Bool {
  partners.size == rankings.size
    and places.size == rankings.size
    and every person, ranking in rankings { places[person] == place(ranking, partners[person]) }
}

spec fn are_bounded(places: [Int]) -> Bool {
  places.sum() <= max_choices and every at in places { 0 <= at <= max_choices }
}

proof fn ranks_are_bounded(ranks: [Int?], places: [Int]) {
  require ranks.size == places.size,
    every person, given in ranks { 0 <= (given else 0) <= places[person] + 1 }
  claim 0 <= ranks.sum(given => given else 0) <= places.sum() + places.size
  claim every count in 0..=ranks.size {
    0 <= ranks[..count].sum(given => given else 0) <= ranks.sum(given => given else 0)
  }
}

// This much holds even while a pairing is being reseated.
internal spec fn Pairing.fits(self, rankings: Rankings) -> Bool {
  are_in_reach(rankings.mentors, @mentor_places)
    and are_in_reach(rankings.learners, @learner_places)
}
