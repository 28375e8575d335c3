// What it means for a pairing to be stable. The package's claims are written in these terms, and
// none of them is compiled.
//
// A side's `partners` has an entry for each of its people, which is none for someone unmatched.
// Stability treats both sides alike, so either may come first.

// Someone's index in a ranking. Having nobody, or someone unranked, comes after every choice.
pub spec fn place(ranking: [Int], person: Int?) -> Int {
  claim 0 <= result <= ranking.size
  claim if result < ranking.size { person == ranking[result] }
  claim every at in 0..result { person != ranking[at] }

  ranking.find_where(choice => person == choice) else ranking.size
}

pub spec fn would_rather(ranking: [Int], other: Int?, partner: Int?) -> Bool {
  place(ranking, other) < place(ranking, partner)
}

// What a partner adds to a total: 1 for a first choice, and nothing for nobody.
pub spec fn rank(ranking: [Int], partner: Int?) -> Int {
  if partner is none { 0 } else { place(ranking, partner) + 1 }
}

pub spec fn sum_of_ranks(rankings: [List<Int>], partners: [Int?]) -> Int {
  range_list(0, rankings.size).sum(person => rank(rankings[person], partners.get(person) else none))
}

// Whether everyone is their partner's partner, so that no two of them share one.
pub spec fn are_returned(partners: [Int?], other_partners: [Int?]) -> Bool {
  every person, partner in partners {
    if partner is some(other) {
      0 <= other < other_partners.size and other_partners[other] == person
    }
  }
}

// Whether everyone who has a partner ranked them.
pub spec fn are_willing(rankings: [List<Int>], partners: [Int?]) -> Bool {
  partners.size == rankings.size and every person, partner in partners {
    if partner is not none { would_rather(rankings[person], partner, none) }
  }
}

// Whether two people would both rather have each other.
pub spec fn blocks(
  rankings: [List<Int>],
  other_rankings: [List<Int>],
  partners: [Int?],
  other_partners: [Int?],
  person: Int,
  other: Int,
) -> Bool {
  0 <= person < min(rankings.size, partners.size)
    and 0 <= other < min(other_rankings.size, other_partners.size)
    and would_rather(rankings[person], other, partners[person])
    and would_rather(other_rankings[other], person, other_partners[other])
}

pub spec fn is_stable(
  rankings: [List<Int>],
  other_rankings: [List<Int>],
  partners: [Int?],
  other_partners: [Int?],
) -> Bool {
  are_returned(partners, other_partners)
    and are_returned(other_partners, partners)
    and are_willing(rankings, partners)
    and are_willing(other_rankings, other_partners)
    and every person in 0..rankings.size {
      every other in 0..other_rankings.size {
        not blocks(rankings, other_rankings, partners, other_partners, person, other)
      }
    }
}
