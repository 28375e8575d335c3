// Deferred acceptance in which the mentors propose. Each offers their free seats to their choices
// in turn, and each learner keeps the best offer so far.

import ./choices { are_in_reach, choice_count, place }
import ./favorites { is_favorite }
import ./loads { load_of_one, load_of_subset, loads_after_a_change }
import ./opposition { partners_disagree }
import ./pairing { Pairing, are_places }
import ./rankings { Rankings }
import ./seating { load }
import ./stability { are_willing, is_stable_in }

// Each mentor has made offers to their first few choices, and has `room` for that many more
// learners.
type Offers { made: List<Int>, room: List<Int>, mentor_of: List<Int?>, place_to_beat: List<Int> }

pub fn mentors_propose(rankings: Rankings) -> Pairing {
  claim is_favorite(rankings, :mentors, result)

  var offers = Offers {
    made: List.filled(rankings.mentors.size, 0),
    room: rankings.capacities,
    mentor_of: List.filled(rankings.learners.size, none),
    place_to_beat: rankings.learners.map(ranking => Int(ranking.size)),
  }

  for newcomer in 0..rankings.mentors.size {
    invariant offers.are_sound(rankings) and offers.are_needed(rankings)

    while offers.room[newcomer] > 0 and offers.made[newcomer] < rankings.mentors[newcomer].size {
      decreases rankings.mentors[newcomer].size - offers.made[newcomer]

      offers.fill_a_seat(rankings, newcomer)
    }
  }

  spec ended = offers
  pairing = Pairing.new(rankings, offers.mentor_of)
  proof done_means_favorite(rankings, ended, pairing)
  pairing
}

// Offers one of a mentor's seats. If its taker leaves another mentor, that one offers theirs next.
fn Offers.fill_a_seat(edit self, rankings: Rankings, newcomer: Int) {
  proved require @are_sound(rankings),
    @are_needed(rankings),
    0 <= newcomer < rankings.mentors.size,
    not @is_done(rankings, newcomer)
  claim @are_sound(rankings) and @are_needed(rankings) and @made[newcomer] > old @made[newcomer]
  claim every other in 0..rankings.mentors.size {
    if (old self).is_done(rankings, other) { @is_done(rankings, other) }
  }

  var mentor = newcomer
  while @made[mentor] < rankings.mentors[mentor].size {
    decreases choice_count(rankings.mentors) - @made.sum()
    invariant 0 <= mentor < rankings.mentors.size and @room[mentor] > 0
    invariant every other in 0..rankings.mentors.size {
      if (old self).is_done(rankings, other) {
        @is_done(rankings, other) or other == mentor and @room[other] == 1
      }
    }

    mentor = @offer(rankings, mentor) else return
  }
}

// Makes a mentor's next offer, and returns who is left with a seat to fill, if anyone is.
fn Offers.offer(edit self, rankings: Rankings, mentor: Int) -> Int? {
  proved require @are_sound(rankings),
    @are_needed(rankings),
    0 <= mentor < rankings.mentors.size,
    not @is_done(rankings, mentor)
  claim @are_sound(rankings) by {
    loads_after_a_change(old @mentor_of, @mentor_of, rankings.mentors[mentor][old @made[mentor]])
  }

  claim @made == (old @made).with_item_at(mentor, old @made[mentor] + 1)
  claim @are_needed(rankings)
  claim @made.sum() <= choice_count(rankings.mentors)

  claim if result is some(next) { 0 <= next < rankings.mentors.size }
  claim every other, room in @room {
    room == old @room[other] - Int(other == mentor) + Int(result == other)
  }

  claim never panics

  proof next_offer_is_needed(rankings, self, mentor)
  at = @made[mentor]
  learner = rankings.mentors[mentor][at]
  standing = rankings.mentor_standings[mentor][at]
  @made[mentor] += 1
  if standing >= @place_to_beat[learner] { return mentor }

  @place_to_beat[learner] = standing
  @room[mentor] -= 1
  former = try replace(edit @mentor_of[learner], mentor)
  proof load_of_one(old @mentor_of, former, learner)
  @room[former] += 1
  former
}

// Whether each learner holds the best offer that they've had, and the counts are right.
spec fn Offers.are_sound(self, rankings: Rankings) -> Bool {
  are_in_reach(rankings.mentors, @made)
    and @room.size == rankings.mentors.size
    and are_places(rankings.learners, @mentor_of, @place_to_beat)
    and are_willing(rankings, @mentor_of)
    and (every learner, partner in @mentor_of {
      if partner is some(mentor) { place(rankings.mentors[mentor], learner) < @made[mentor] }
    })
    and (every mentor, room in @room {
      room >= 0 and room + load(@mentor_of, mentor) == rankings.capacities[mentor]
    })
    and every mentor, count in @made {
      every at in 0..count {
        @place_to_beat[rankings.mentors[mentor][at]] <= rankings.mentor_standings[mentor][at]
      }
    }
}

// Whether no mentor has gone past their cutoff in any stable pairing.
spec fn Offers.are_needed(self, rankings: Rankings) -> Bool {
  every rival: Pairing {
    if is_stable_in(rankings, rival) {
      every mentor, at in rival.cutoffs { @made[mentor] <= at + 1 }
    }
  }
}

spec fn Offers.is_done(self, rankings: Rankings, mentor: Int) -> Bool {
  @room[mentor] == 0 or @made[mentor] == rankings.mentors[mentor].size
}

// If a stable pairing filled a mentor's seats from their offers so far, they'd hold all of those
// learners now, and would have no room.
proof fn next_offer_is_needed(rankings: Rankings, offers: Offers, mentor: Int) {
  require offers.are_sound(rankings),
    offers.are_needed(rankings),
    0 <= mentor < rankings.mentors.size,
    not offers.is_done(rankings, mentor)
  claim every rival: Pairing {
    if is_stable_in(rankings, rival) { offers.made[mentor] <= rival.cutoffs[mentor] }
  } by {
    if rival.cutoffs[mentor] < offers.made[mentor] {
      load_of_subset(rival.mentor_of, offers.mentor_of, mentor)
    }
  }
}

proof fn done_means_favorite(rankings: Rankings, offers: Offers, pairing: Pairing) {
  require offers.are_sound(rankings), offers.are_needed(rankings)
  require every mentor in 0..rankings.mentors.size { offers.is_done(rankings, mentor) }
  require pairing.is_ranked_by(rankings), pairing.mentor_of == offers.mentor_of
  claim is_favorite(rankings, :mentors, pairing)

  prove every mentor, at in pairing.cutoffs {
    at < offers.made[mentor] or at == offers.made[mentor] and at == rankings.mentors[mentor].size
  }

  prove every rival: Pairing {
    if is_stable_in(rankings, rival) {
      every mentor, at in pairing.cutoffs { at <= rival.cutoffs[mentor] }
    }
  } by {
    partners_disagree(rankings, rival, pairing)
  }
}
