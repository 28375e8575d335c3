// Deferred acceptance in which the mentors propose. Each offers their free places to their choices
// in turn, and each learner keeps the best offer so far.

import ./pairing { Pairing }
import ./proposals { is_favorite }
import ./rankings { Rankings }

// Each mentor has made offers to their first few choices, and has `room` for that many more
// learners.
type Offers { made: List<Int>, room: List<Int>, mentor_of: List<Int?>, place_to_beat: List<Int> }

pub fn mentors_propose(rankings: Rankings) -> Pairing {
  claim is_favorite(rankings, :mentors, result)

  var offers = Offers {
    made: List.filled(rankings.mentors.size, 0),
    room: rankings.capacities,
    mentor_of: List.filled(rankings.learners.size, none),
    place_to_beat: rankings.learners.map(ranking => Int(ranking.size)),
  }

  for newcomer in 0..rankings.mentors.size {
    while offers.room[newcomer] > 0 and offers.made[newcomer] < rankings.mentors[newcomer].size {
      offers.fill_a_place(rankings, newcomer)
    }
  }

  Pairing.new(rankings, offers.mentor_of)
}

// Offers one of a mentor's places. If its taker leaves another mentor, that one offers theirs next.
fn Offers.fill_a_place(edit self, rankings: Rankings, newcomer: Int) {
  var mentor = newcomer
  while @made[mentor] < rankings.mentors[mentor].size {
    mentor = @offer(rankings, mentor) else return
  }
}

// Makes a mentor's next offer, and returns who is left with a place to fill, if anyone is.
fn Offers.offer(edit self, rankings: Rankings, mentor: Int) -> Int? {
  at = @made[mentor]
  learner = rankings.mentors[mentor][at]
  standing = rankings.mentor_standings[mentor][at]
  @made[mentor] += 1
  if standing >= @place_to_beat[learner] { return mentor }

  @place_to_beat[learner] = standing
  @room[mentor] -= 1
  former = try replace(edit @mentor_of[learner], mentor)
  @room[former] += 1
  former
}
