// Deferred acceptance in which the learners propose. Each applies to their choices in turn, and
// each mentor keeps as many of the best applicants as they can take.

import ./pairing { Pairing }
import ./proposals { is_favorite }
import ./rankings { Rankings }
import ./standings { find_standings }

// The learners whom the mentors hold so far. Each mentor has `room` for that many more.
type Intake { mentor_of: List<Int?>, room: List<Int>, cutoffs: List<Int> }

pub fn learners_propose(rankings: Rankings) -> Pairing {
  claim is_favorite(rankings, :learners, result)

  standings = find_standings(rankings.learners, rankings.mentors)
  var refusals = List.filled(rankings.learners.size, 0)
  var intake = Intake.new(rankings)
  for newcomer in 0..rankings.learners.size {
    var learner = newcomer
    while refusals[learner] < rankings.learners[learner].size {
      at = refusals[learner]
      mentor = rankings.learners[learner][at]
      standing = standings[learner][at]
      if standing < intake.cutoffs[mentor] {
        // Whoever the mentor drops is refused now, and applies next.
        learner = intake.admit(rankings, mentor, learner, standing) else break
      }

      refusals[learner] += 1
    }
  }

  Pairing.new(rankings, intake.mentor_of)
}

fn Intake.new(rankings: Rankings) -> Intake {
  Intake {
    mentor_of: List.filled(rankings.learners.size, none),
    room: rankings.capacities,
    cutoffs: List.filled_by(rankings.mentors.size, mentor => {
      if rankings.capacities[mentor] == 0 { -1 } else { rankings.mentors[mentor].size }
    }),
  }
}

// Gives a mentor the learner at `standing` in their ranking, and returns whoever they drop for it.
fn Intake.admit(edit self, rankings: Rankings, mentor: Int, learner: Int, standing: Int) -> Int? {
  var dropped: Int? = none
  if @room[mentor] > 0 {
    @room[mentor] -= 1
  } else {
    worst = rankings.mentors[mentor][@cutoffs[mentor]]
    @mentor_of[worst] = none
    dropped = worst
  }

  @mentor_of[learner] = mentor
  if @room[mentor] == 0 {
    @cutoffs[mentor] = worst_place(rankings, @mentor_of, mentor, standing, @cutoffs[mentor])
  }

  dropped
}

// Finds a mentor's worst learner, given the place of one and a place that they all come before.
// Cutoffs only move up, so all of these searches together read each ranking once.
fn worst_place(rankings: Rankings, mentor_of: [Int?], mentor: Int, known: Int, end: Int) -> Int {
  if rankings.capacities[mentor] == 1 { return known }

  for at in reverse known + 1..end {
    if mentor_of[rankings.mentors[mentor][at]] == mentor { return at }
  }

  known
}
