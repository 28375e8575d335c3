// The plain model of a market with capacities. It calls nothing of the package's.

import pairings { Pair }
import random
import ./model { Model, mentor_in, prefers, random_model, rank }

pub data Cohort { model: Model, capacities: List<Int> }

pub fn one_each(model: Model) -> Cohort { Cohort { model, capacities: model.mentors.map(_ => 1) } }

// Makes a market of up to `most` people a side, with capacities of every kind.
pub fn random_cohort(seed: u64, most: Int) -> Cohort {
  var rng = random.new(~seed)
  model = random_model(seed, most)
  capacities = model.mentors.map(_ => [0, 1, 1, 2, 2, 3, Int.max_value()][rng.below(7)])
  Cohort { model, capacities }
}

// Has about as many seats as learners, and many stable pairings, since each learner tends to
// prefer the mentors who think least of them.
pub fn contrary_cohort(seed: u64, mentor_count: Int, learner_count: Int) -> Cohort {
  var rng = random.new(seed)
  var mentors = List.filled(mentor_count, List.filled_by(learner_count, learner => learner))
  for edit ranking in mentors { rng.shuffle(edit ranking) }

  noise = rng.between(1, 3)
  var learners = List.filled_by(learner_count, learner => {
    regard = mentors.map(ranking => rank(ranking, learner) + rng.below(noise))
    List.filled_by(mentor_count, mentor => mentor).sorted_by(mentor => -regard[mentor])
  })

  share = [1.0, 0.9][rng.below(2)]
  for edit ranking in mentors { ranking.retain(_ => rng.chance(share)) }
  for edit ranking in learners { ranking.retain(_ => rng.chance(share)) }

  var capacities = List.filled(mentor_count, 0)
  is_even = rng.chance(0.7)
  for seat in 0..learner_count + [0, 0, 0, -1, 1][rng.below(5)] {
    capacities[if is_even { seat % mentor_count } else { rng.below(mentor_count) }] += 1
  }

  Cohort { model: Model { mentors, learners }, capacities }
}

// Makes a cohort of either kind that's small enough to try every pairing of.
pub fn small_cohort(seed: u64) -> Cohort {
  if seed % 4 == 0 { random_cohort(seed, 4) } else { contrary_cohort(seed, 1 + Int(seed % 4), 6) }
}

// Makes a cohort that's too large for that, so that the listing has to stand in for the model.
pub fn larger_cohort(seed: u64) -> Cohort {
  if seed % 5 == 0 { random_cohort(seed, 20) } else { contrary_cohort(seed, 2 + Int(seed % 5), 12) }
}

// Lists every way to share out the learners within the capacities, whomever they ranked.
pub fn Cohort.all_pairings(self) -> List<List<Pair>> {
  var all: List<List<Pair>> = [[]]
  for learner in 0..@model.learners.size {
    var longer = List<List<Pair>>()
    for pairs in all {
      for mentor, capacity in @capacities {
        if learners_in(pairs, mentor).size < capacity {
          longer.push(pairs + [Pair { mentor, learner }])
        }
      }
    }

    all.append(longer)
  }

  all
}

pub fn Cohort.stable_pairings(self) -> List<List<Pair>> {
  @all_pairings().filter(pairs => @is_stable(pairs)).map(pairs => @best_first(pairs))
}

// Sorts pairs by their mentors, and then by those mentors' rankings.
pub fn Cohort.best_first(self, pairs: [Pair]) -> List<Pair> {
  pairs.sorted_by(pair => (pair.mentor, rank(@model.mentors[pair.mentor], pair.learner)))
}

pub fn learners_in(pairs: [Pair], mentor: Int) -> List<Int> {
  pairs.filter(pair => pair.mentor == mentor).map(pair => pair.learner)
}

pub fn Cohort.unranked(self, pairs: [Pair]) -> List<Pair> {
  @model.unranked(pairs).sorted_by(pair => (pair.mentor, pair.learner))
}

pub fn Cohort.blocking(self, pairs: [Pair]) -> List<Pair> {
  var blocking = List<Pair>()
  for mentor, ranking in @model.mentors {
    held = learners_in(pairs, mentor)
    for learner in ranking {
      if (held.size < @capacities[mentor] or held.any(other => prefers(ranking, learner, other)))
          and prefers(@model.learners[learner], mentor, mentor_in(pairs, learner)) {
        blocking.push(Pair { mentor, learner })
      }
    }
  }

  blocking
}

pub fn Cohort.is_stable(self, pairs: [Pair]) -> Bool {
  @model.unranked(pairs).is_empty() and @blocking(pairs).is_empty()
}

// Given all the stable pairings, picks the lowest total that has no pair to keep apart. A tie goes
// to the lowest worst rank, among those whose partners differ from their own side's favorite, and
// then to the mentors. The favorites are the usual two, whichever pairs they have.
pub fn Cohort.lowest_of(self, stable: [List<Pair>], apart: [Pair] = []) -> List<Pair>? {
  for_mentors = try stable.min_by(pairs => @model.mentor_total(pairs))
  for_learners = try stable.min_by(pairs => @model.learner_total(pairs))
  stable.filter(pairs => not pairs.any(pair => apart.has(pair))).min_by(pairs => {
    var worst = 0
    for pair in pairs {
      if learners_in(pairs, pair.mentor) != learners_in(for_mentors, pair.mentor) {
        worst = max(worst, rank(@model.mentors[pair.mentor], pair.learner))
      }

      if not for_learners.has(pair) {
        worst = max(worst, rank(@model.learners[pair.learner], pair.mentor))
      }
    }

    (@model.total(pairs), worst, @model.mentor_total(pairs))
  })
}
