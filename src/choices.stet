// The terms for one side's rankings.
//
// People are numbered from 0 on each side. A ranking lists people of the other side, best first.
// Someone's *place* in it is their index, and their *rank* counts from 1.

// Having nobody, or someone unranked, comes after every choice.
pub spec fn place(ranking: [Int], person: Int?) -> Int {
  claim 0 <= result <= ranking.size
  claim if result < ranking.size { person == ranking[result] }
  claim every at in 0..result { person != ranking[at] }

  ranking.find_where(choice => person == choice) else ranking.size
}

pub spec fn would_rather(ranking: [Int], other: Int?, partner: Int?) -> Bool {
  place(ranking, other) < place(ranking, partner)
}

// What a partner adds to a total: 1 for a first choice, and nothing for nobody.
pub spec fn rank(ranking: [Int], partner: Int?) -> Int {
  if partner is none { 0 } else { place(ranking, partner) + 1 }
}

// Whether a ranking names only people who exist, and none of them twice.
pub spec fn is_strict(ranking: [Int], other_count: Int) -> Bool {
  (every choice in ranking { 0 <= choice < other_count }) and ranking.all_distinct(choice => choice)
}

pub spec fn are_strict(rankings: [List<Int>], other_count: Int) -> Bool {
  every ranking in rankings { is_strict(ranking, other_count) }
}

// No total of ranks can overflow if each side makes at most this many choices. They would take 2^63
// bytes, so no machine can get near it, but a proof has to be told.
pub const max_choices = 1 << 60

pub spec fn choice_count(rankings: [List<Int>]) -> Int { rankings.sum(ranking => ranking.size) }

// Whether each person has a place in their ranking, or just past its end.
pub spec fn are_in_reach(rankings: [List<Int>], places: [Int]) -> Bool {
  places.size == rankings.size and every person, at in places { 0 <= at <= rankings[person].size }
}

pub proof fn places_are_bounded(rankings: [List<Int>], places: [Int]) {
  require are_in_reach(rankings, places)
  claim places.sum() <= choice_count(rankings)
}
