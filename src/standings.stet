// Where each person stands with the people whom they rank. With this table, asking whether a choice
// would have you takes no search.

import ./choices { are_strict, place }

// Whether `standings[person][at]` is the place that person has in the ranking of their choice `at`.
pub spec fn are_standings(
  rankings: [List<Int>],
  other_rankings: [List<Int>],
  standings: [List<Int>],
) -> Bool {
  standings.size == rankings.size and every person, ranking in rankings {
    standings[person].size == ranking.size and every at, choice in ranking {
      0 <= choice < other_rankings.size
        and standings[person][at] == place(other_rankings[choice], person)
    }
  }
}

// Time and memory follow the rankings' total length, and not the product of the sides' sizes, so a
// large market with short rankings is cheap.
pub fn find_standings(rankings: [List<Int>], other_rankings: [List<Int>]) -> List<List<Int>> {
  proved require are_strict(rankings, other_rankings.size),
    are_strict(other_rankings, rankings.size)
  claim are_standings(rankings, other_rankings, result)

  mentions = find_mentions(other_rankings, rankings)
  var standings = List<List<Int>>()

  // This holds one person's places at a time. Between people, it has everyone unranked.
  var place_with = other_rankings.map(ranking => Int(ranking.size))
  for person, ranking in rankings {
    for at, mention in mentions[person] {
      invariant every other, given in place_with {
        given
          == if mentions[person][..at].any(each => each.by == other) {
            place(other_rankings[other], person)
          } else {
            other_rankings[other].size
          }
      }

      place_with[mention.by] = mention.place
    }

    standings.push(ranking.map(choice => place_with[choice]))
    for at, mention in mentions[person] {
      invariant every other, given in place_with {
        given == other_rankings[other].size or mentions[person][at..].any(each => each.by == other)
      }

      place_with[mention.by] = other_rankings[mention.by].size
    }
  }

  standings
}

data Mention { by: Int, place: Int }

// Lists, for each person who may be ranked, who ranks them and where.
fn find_mentions(rankings: [List<Int>], ranked: [List<Int>]) -> List<List<Mention>> {
  proved require are_strict(rankings, ranked.size)
  claim result.size == ranked.size and are_true(rankings, result)
  claim every by, ranking in rankings {
    every choice in ranking { result[choice].any(mention => mention.by == by) }
  }

  var mentions = List<List<Mention>>.filled(ranked.size, [])

  // People tend to be ranked by about as many as they rank.
  for person, own in ranked { mentions[person].reserve(own.size) }
  for by, ranking in rankings {
    for at, choice in ranking { mentions[choice].push(Mention { by, place: at }) }
  }

  mentions
}

spec fn are_true(rankings: [List<Int>], mentions: [List<Mention>]) -> Bool {
  every person, list in mentions {
    every mention in list {
      0 <= mention.by < rankings.size and mention.place == place(rankings[mention.by], person)
    }
  }
}
