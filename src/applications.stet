// Deferred acceptance in which the learners propose. Each applies to their choices in turn, and
// each mentor keeps as many of the best applicants as they can take.

import ./choices { are_in_reach, choice_count, place }
import ./favorites { is_favorite }
import ./loads { load_of_one, load_of_subset, loads_after_a_change }
import ./pairing { Pairing }
import ./rankings { Rankings }
import ./seating { holds, load }
import ./stability { are_willing, is_stable_in, rank_each_other }
import ./standings { find_standings }

// The learners whom the mentors hold so far. Each mentor has `room` for that many more. Once
// they're full, `worst` has the learner at their cutoff, which saves a slow trip to their ranking.
type Intake { mentor_of: List<Int?>, room: List<Int>, cutoffs: List<Int>, worst: List<Int> }

pub fn learners_propose(rankings: Rankings) -> Pairing {
  claim is_favorite(rankings, :learners, result)

  standings = find_standings(rankings.learners, rankings.mentors)
  var refusals = List.filled(rankings.learners.size, 0)
  var intake = Intake.new(rankings)
  for newcomer in 0..rankings.learners.size {
    invariant intake.is_sound(rankings)
      and intake.has_refused(rankings, refusals)
      and is_unbeaten(rankings, refusals)
    invariant every other in 0..rankings.learners.size {
      if other < newcomer {
        intake.has_settled(rankings, refusals, other)
      } else {
        intake.mentor_of[other] is none
      }
    }

    var learner = newcomer
    while refusals[learner] < rankings.learners[learner].size {
      decreases choice_count(rankings.learners) - refusals.sum()
      invariant intake.is_sound(rankings)
        and intake.has_refused(rankings, refusals)
        and is_unbeaten(rankings, refusals)
      invariant 0 <= learner <= newcomer and intake.mentor_of[learner] is none
      invariant every other in 0..rankings.learners.size {
        if other <= newcomer and other != learner {
          intake.has_settled(rankings, refusals, other)
        } else {
          intake.mentor_of[other] is none
        }
      }

      at = refusals[learner]
      mentor = rankings.learners[learner][at]
      standing = standings[learner][at]
      if standing < intake.cutoffs[mentor] {
        // Whoever the mentor drops is refused now, and applies next.
        learner = intake.admit(rankings, mentor, learner, standing) else break
      }

      proof refusal_is_final(rankings, intake, refusals, mentor, learner)
      refusals[learner] += 1
    }
  }

  spec ended = intake
  pairing = Pairing.new(rankings, intake.mentor_of)
  proof settled_means_favorite(rankings, ended, refusals, pairing)
  pairing
}

fn Intake.new(rankings: Rankings) -> Intake {
  claim every partner in result.mentor_of { partner is none }
  claim result.is_sound(rankings)

  Intake {
    mentor_of: List.filled(rankings.learners.size, none),
    room: rankings.capacities,
    worst: List.filled(rankings.mentors.size, 0),
    cutoffs: List.filled_by(rankings.mentors.size, mentor => {
      if rankings.capacities[mentor] == 0 { -1 } else { rankings.mentors[mentor].size }
    }),
  }
}

// Gives a mentor the learner at `standing` in their ranking, and returns whoever they drop for it.
fn Intake.admit(edit self, rankings: Rankings, mentor: Int, learner: Int, standing: Int) -> Int? {
  proved require @is_sound(rankings),
    rank_each_other(rankings, mentor, learner),
    @mentor_of[learner] is none
  proved require standing == place(rankings.mentors[mentor], learner), standing < @cutoffs[mentor]
  claim @is_sound(rankings)
  claim every other, cutoff in @cutoffs { cutoff <= old @cutoffs[other] }
  claim every other, partner in @mentor_of {
    partner
      == if other == learner {
        some(mentor)
      } else if result == other {
        none
      } else {
        old @mentor_of[other]
      }
  }

  claim if result is some(other) {
    holds(old @mentor_of, mentor, other)
      and @cutoffs[mentor] < place(rankings.mentors[mentor], other)
  }

  var dropped: Int? = none
  if @room[mentor] > 0 {
    @room[mentor] -= 1
  } else {
    @mentor_of[@worst[mentor]] = none
    dropped = @worst[mentor]
  }

  spec between = @mentor_of
  proof loads_after_a_change(old @mentor_of, between, dropped else learner)
  @mentor_of[learner] = mentor
  proof loads_after_a_change(between, @mentor_of, learner)
  if @room[mentor] == 0 {
    at = worst_place(rankings, @mentor_of, mentor, standing, @cutoffs[mentor])
    @cutoffs[mentor] = at
    @worst[mentor] = if at == standing { learner } else { rankings.mentors[mentor][at] }
  }

  dropped
}

// Finds a mentor's worst learner, given the place of one and a place that they all come before.
// Cutoffs only move up, so all of these searches together read each ranking once.
fn worst_place(rankings: Rankings, mentor_of: [Int?], mentor: Int, known: Int, end: Int) -> Int {
  proved require 0 <= mentor < rankings.mentors.size, mentor_of.size == rankings.learners.size
  spec ranking = rankings.mentors[mentor]
  proved require 0 <= known < end <= ranking.size,
    mentor_of[ranking[known]] == mentor,
    load(mentor_of, mentor) == rankings.capacities[mentor]
  proved require every learner, partner in mentor_of {
    partner != mentor or place(ranking, learner) < end
  }

  claim 0 <= result < end and mentor_of[ranking[result]] == mentor
  claim every learner, partner in mentor_of {
    partner != mentor or place(ranking, learner) <= result
  }

  // The search would give the same answer. Skipping it for a mentor's only learner takes about a
  // sixth off the time to build a market with long rankings.
  proof load_of_one(mentor_of, mentor, ranking[known])
  if rankings.capacities[mentor] == 1 { return known }

  for at in reverse known + 1..end {
    if mentor_of[rankings.mentors[mentor][at]] == mentor { return at }
  }

  known
}

// Whether the room and the cutoffs are those of the learners who are held.
spec fn Intake.is_sound(self, rankings: Rankings) -> Bool {
  @mentor_of.size == rankings.learners.size
    and @room.size == rankings.mentors.size
    and @cutoffs.size == rankings.mentors.size
    and @worst.size == rankings.mentors.size
    and are_willing(rankings, @mentor_of)
    and (every learner, partner in @mentor_of {
      if partner is some(mentor) { place(rankings.mentors[mentor], learner) <= @cutoffs[mentor] }
    })
    and (every mentor, room in @room {
      room >= 0 and room + load(@mentor_of, mentor) == rankings.capacities[mentor]
    })
    and every mentor, cutoff in @cutoffs {
      ranking = rankings.mentors[mentor]
      if @room[mentor] > 0 {
        cutoff == ranking.size
      } else {
        cutoff == -1
          or 0 <= cutoff < ranking.size
            and @mentor_of[ranking[cutoff]] == mentor
            and @worst[mentor] == ranking[cutoff]
      }
    }
}

// Whether each learner is past the cutoffs of their first few choices, and only the next can hold
// them.
spec fn Intake.has_refused(self, rankings: Rankings, refusals: [Int]) -> Bool {
  are_in_reach(rankings.learners, refusals) and every learner, ranking in rankings.learners {
    (@mentor_of[learner] is none or refusals[learner] == place(ranking, @mentor_of[learner]))
      and every at in 0..refusals[learner] {
        @cutoffs[ranking[at]] <= place(rankings.mentors[ranking[at]], learner)
      }
  }
}

spec fn Intake.has_settled(self, rankings: Rankings, refusals: [Int], learner: Int) -> Bool {
  @mentor_of[learner] is not none or refusals[learner] == rankings.learners[learner].size
}

// Whether no stable pairing gives any learner a mentor who has refused them.
spec fn is_unbeaten(rankings: Rankings, refusals: [Int]) -> Bool {
  refusals.size == rankings.learners.size and every rival: Pairing {
    if is_stable_in(rankings, rival) {
      every learner, count in refusals { count <= rival.learner_places[learner] }
    }
  }
}

// A stable pairing that gave a mentor someone whom they refuse would have to give them all the
// better learners whom they hold too, and there's no room for that.
proof fn refusal_is_final(
  rankings: Rankings,
  intake: Intake,
  refusals: [Int],
  mentor: Int,
  learner: Int,
) {
  require intake.is_sound(rankings),
    intake.has_refused(rankings, refusals),
    is_unbeaten(rankings, refusals)
  require 0 <= learner < rankings.learners.size,
    intake.mentor_of[learner] is none,
    rankings.learners[learner].get(refusals[learner]) == mentor
  require intake.cutoffs[mentor] <= place(rankings.mentors[mentor], learner)
  claim every rival: Pairing {
    if is_stable_in(rankings, rival) { refusals[learner] < rival.learner_places[learner] }
  } by {
    if rival.mentor_of[learner] == mentor {
      load_of_subset(intake.mentor_of, rival.mentor_of, mentor)
    }
  }
}

proof fn settled_means_favorite(
  rankings: Rankings,
  intake: Intake,
  refusals: [Int],
  pairing: Pairing,
) {
  require intake.is_sound(rankings),
    intake.has_refused(rankings, refusals),
    is_unbeaten(rankings, refusals)
  require every learner in 0..rankings.learners.size {
    intake.has_settled(rankings, refusals, learner)
  }

  require pairing.is_ranked_by(rankings), pairing.mentor_of == intake.mentor_of
  claim is_favorite(rankings, :learners, pairing)

  prove every mentor, at in pairing.cutoffs { at <= intake.cutoffs[mentor] }
}
