// Both sides' rankings, checked once so that the rest of the package can rely on them.

import ./capacities {
  BadCapacities, are_capacities, check_capacities, is_capacity_fault, ones_are_capacities,
}
import ./choices { are_strict, choice_count, max_choices }
import ./standings { are_standings, find_standings }

pub table Side | noun: Str {
  mentors      | "mentor"
  learners     | "learner"
}

pub fn Side.other(self) -> Side {
  match self {
    :mentors => :learners
    :learners => :mentors
  }
}

// Says that `person`, who is on `side`, can't rank `choice` as they did.
pub data BadRanking { side: Side, person: Int, choice: Int, reason: Fault }
pub type Fault = unknown | repeated

pub BadRanking is Shown {
  fn text(self) -> Text {
    ranks = "{@side.noun} {@person} ranks {@side.other().noun} {@choice}"
    match @reason {
      :unknown => "{ranks}, who doesn't exist"
      :repeated => "{ranks} more than once"
    }
  }
}

pub type Rankings {
  pub readonly mentors: List<List<Int>>,
  pub readonly learners: List<List<Int>>,
  pub readonly mentor_standings: List<List<Int>>,
  pub readonly capacities: List<Int>,
}
  claim are_strict(@mentors, @learners.size), are_strict(@learners, @mentors.size)
  claim are_standings(@mentors, @learners, @mentor_standings)
  claim choice_count(@mentors) <= max_choices, choice_count(@learners) <= max_choices
  claim are_capacities(@mentors, @capacities)

// Each mentor starts with a capacity of 1.
pub fn Rankings.new(take mentors: List<List<Int>>, take learners: List<List<Int>>) -> Rankings {
  claim succeeds
    == (are_strict(old mentors, old learners.size) and are_strict(old learners, old mentors.size))
  claim if succeeds {
    result.mentors == old mentors and result.learners == old learners and result.is_one_to_one()
  }

  claim if fails BadRanking(bad) { is_ranking_fault(bad, old mentors, old learners) }

  check_side(:mentors, mentors, learners.size)
  check_side(:learners, learners, mentors.size)
  check_count(mentors)
  check_count(learners)
  mentor_standings = find_standings(mentors, learners)
  ones = List.filled(mentors.size, 1)
  proof ones_are_capacities(mentors, ones)
  Rankings { mentors, learners, mentor_standings, capacities: ones }
}

pub fn Rankings.set_capacities(edit self, given: [Int]) fails BadCapacities {
  claim succeeds == are_capacities(@mentors, given)
  claim @mentors == old @mentors and @learners == old @learners
  claim if succeeds { @capacities == given }
  claim if fails BadCapacities(bad) { is_capacity_fault(bad, @mentors, given) }

  check_capacities(@mentors, given)
  @capacities = given
}

pub spec fn Rankings.is_one_to_one(self) -> Bool {
  every capacity in @capacities { capacity == 1 }
}

pub spec fn Rankings.of(self, side: Side) -> [List<Int>] {
  match side {
    :mentors => @mentors
    :learners => @learners
  }
}

fn check_side(side: Side, rankings: [List<Int>], other_count: Size) {
  claim succeeds == are_strict(rankings, other_count)
  claim if fails BadRanking(bad) { bad.side == side and bad.is_fault_in(rankings, other_count) }

  var last_ranked_by = List<Int?>.filled(other_count, none)
  for person, ranking in rankings {
    invariant every ranker in last_ranked_by { (ranker else -1) < person }

    for at, choice in ranking {
      invariant every other, ranker in last_ranked_by {
        (ranker == person) == ranking[..at].has(other)
      }

      if not 0 <= choice < other_count {
        fail BadRanking { side, person, choice, reason: :unknown }
      }

      if last_ranked_by[choice] == person {
        fail BadRanking { side, person, choice, reason: :repeated }
      }

      last_ranked_by[choice] = person
    }
  }
}

fn check_count(rankings: [List<Int>]) {
  claim choice_count(rankings) <= max_choices

  var count = 0
  for done, ranking in rankings {
    invariant count == choice_count(rankings[..done]) and 0 <= count <= max_choices

    count += ranking.size
    if count > max_choices { too_many_choices() }
  }
}

pub fn too_many_choices() -> never { panic("a side makes at most 2^60 choices") }

pub spec fn is_ranking_fault(bad: BadRanking, mentors: [List<Int>], learners: [List<Int>]) -> Bool {
  match bad.side {
    :mentors => bad.is_fault_in(mentors, learners.size)
    :learners => bad.is_fault_in(learners, mentors.size)
  }
}

spec fn BadRanking.is_fault_in(self, rankings: [List<Int>], other_count: Int) -> Bool {
  ranking = rankings.get(@person) else return false
  match @reason {
    :unknown => ranking.has(@choice) and not 0 <= @choice < other_count
    :repeated => any at, choice in ranking { choice == @choice and ranking[..at].has(choice) }
  }
}
