// Finds the stable pairings of mentors with learners, and helps to choose among them.
//
// People are numbered from 0 on each side, in the order that their rankings were given.

pub module

import ./src/rankings { Rankings }

pub type Side = rankings.Side
pub type BadRanking = rankings.BadRanking
pub type RankingFault = rankings.RankingFault

// Two sides with their rankings.
pub type Market { rankings: Rankings }

// `mentors[m]` lists the learners whom mentor m would accept, best first, and `learners[l]` does
// the same for learner l. It fails if a ranking repeats someone, or names someone who doesn't
// exist.
pub fn Market.new(take mentors: List<List<Int>>, take learners: List<List<Int>>) -> Market
    fails rankings.BadRanking {
  Market { rankings: Rankings.new(mentors, learners) }
}
