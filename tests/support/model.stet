// A slow, plain reading of the spec, which tries every pairing. It calls nothing of the package's.
//
// This isn't a .tests file, because test/large.stet uses its markets too.

import pairings { Pair }
import random

pub data Model { mentors: List<List<Int>>, learners: List<List<Int>> }

// Makes a market of up to `most` people a side. Some have full rankings, and some have gaps.
pub fn random_model(seed: u64, most: Int) -> Model {
  var rng = random.new(seed)
  mentor_count = rng.between(0, most)
  learner_count = if rng.chance(0.5) { mentor_count } else { rng.between(0, most) }
  share = [1.0, 0.9, 0.6][rng.below(3)]
  Model {
    mentors: List.filled_by(mentor_count, _ => random_ranking(edit rng, learner_count, share)),
    learners: List.filled_by(learner_count, _ => random_ranking(edit rng, mentor_count, share)),
  }
}

// Random rankings seldom have more than two or three stable pairings. These have many, since each
// learner tends to prefer the mentors who think least of them.
pub fn contrary_model(seed: u64, size: Int) -> Model {
  var rng = random.new(seed)
  var model = if rng.chance(0.5) { ring_model(size) } else { crossed_model(size) }
  for _ in 0..rng.below(2 * size) {
    edit ranking = if rng.chance(0.5) {
      model.mentors[rng.below(size)]
    } else {
      model.learners[rng.below(size)]
    }

    if ranking.size < 2 { continue }
    at = rng.below(ranking.size - 1)
    if rng.chance(0.8) { ranking.swap(at, at + 1) } else { _ = ranking.remove(at) }
  }

  model
}

// Has `size` stable pairings. In the kth, each mentor has the learner k steps further round a ring.
pub fn ring_model(size: Int) -> Model {
  Model {
    mentors: List.filled_by(size, mentor => List.filled_by(size, at => (mentor + at) % size)),
    learners: List.filled_by(
      size,
      learner => List.filled_by(size, at => (learner + 1 + at) % size),
    ),
  }
}

// For a power of two, this is Irving and Leather's market, which has very many stable pairings.
pub fn crossed_model(size: Int) -> Model {
  everyone = List.filled_by(size, person => person)
  Model {
    mentors: everyone.map(mentor => everyone.sorted_by(learner => mentor ^ learner)),
    learners: everyone.map(learner => everyone.sorted_by(mentor => -(mentor ^ learner))),
  }
}

// Has a rotation for each cost, which swaps the partners of two mentors, changes the total by that
// much, and requires the given earlier ones. Rankings are padded with people who rank nobody.
pub fn planned_model(costs: [Int], requires: [List<Int>]) -> Model {
  var admirers = List<List<Int>>.filled(costs.size, [])
  for number, earlier in requires {
    for required in earlier { admirers[required].push(2 * number) }
  }

  var model = Model { mentors: [], learners: [] }, loner_count = 0
  for number, cost in costs {
    (a, b) = (2 * number, 2 * number + 1)
    padding = cost - requires[number].size + admirers[number].size
    loners = List.filled_by(padding.abs(), loner => 2 * costs.size + loner)
    loner_count = max(loner_count, loners.size)
    model.mentors.push([a] + requires[number].map(required => 2 * required) + [b])
    model.mentors.push(if padding > 0 { [b] + loners + [a] } else { [b, a] })
    model.learners.push([b] + admirers[number] + [a])
    model.learners.push(if padding < 0 { [a] + loners + [b] } else { [a, b] })
  }

  model.mentors.grow_by(loner_count, [])
  model.learners.grow_by(loner_count, [])
  model
}

// Has a chain of rotations, which change the total by these costs. In the kth, mentor 0 leaves
// learner k for learner k + 1. Rankings are padded with people who rank nobody.
pub fn relay_model(costs: [Int]) -> Model {
  count = costs.size + 1
  var model = Model { mentors: [List.filled_by(count, learner => learner)], learners: [[0]] }
  var loner_count = 0
  for number, cost in costs {
    next = number + 1
    loners = List.filled_by(cost.abs(), loner => count + loner)
    loner_count = max(loner_count, loners.size)
    model.mentors.push(if cost > 0 { [next] + loners + [number] } else { [next, number] })
    if cost < 0 {
      model.learners[number] = loners + copy model.learners[number]
    }

    model.learners[number].insert(0, next)
    model.learners.push([0, next])
  }

  model.mentors.grow_by(loner_count, [])
  model.learners.grow_by(loner_count, [])
  model
}

// The even rotations are a chain that costs nothing. The odd ones are a chain that depends on it,
// whose first half raises the total and whose second half lowers it.
pub fn two_chains_model(count: Int) -> Model {
  planned_model(
    List.filled_by(count, i => if i % 2 == 0 { 0 } else if i < count / 2 { 1 } else { -1 }),
    List.filled_by(count, i => {
      earlier: List<Int> = if i % 2 == 0 { [i - 2] } else { [i - 2, i - 3] }
      earlier.filter(required => required >= 0)
    }),
  )
}

// Adds a last mentor and learner to a `two_chains_model`, for one more swap at the start of the odd
// chain. Keeping (3, 3) apart then leaves neither chain deeper than the other.
pub fn with_extra_swap(take model: Model) -> Model {
  extra = model.mentors.size
  model.mentors.push([3, extra])
  model.learners.push([extra, 3])
  model.mentors[3].insert(0, extra)
  model.learners[3].push(extra)
  model
}

// Makes a market of either kind that's small enough to try every pairing of.
pub fn small_model(seed: u64) -> Model {
  if seed % 3 == 0 { random_model(seed, 5) } else { contrary_model(seed, 3 + Int(seed % 3)) }
}

// Makes a market that's too large for that, but that `search_stable_pairings` can manage.
pub fn medium_model(seed: u64) -> Model {
  if seed % 4 == 0 { random_model(seed, 9) } else { contrary_model(seed, 5 + Int(seed % 4)) }
}

fn random_ranking(edit rng: random.Rng, count: Int, share: F64) -> List<Int> {
  var ranking = List.filled_by(count, person => person).filter(_ => rng.chance(share))
  rng.shuffle(edit ranking)
  ranking
}

// Lists every way to pair people off, whomever they ranked. Each is in order of its mentors.
pub fn Model.all_pairings(self) -> List<List<Pair>> {
  var all: List<List<Pair>> = [[]]
  for mentor in 0..@mentors.size {
    var longer = List<List<Pair>>()
    for pairs in all {
      for learner in 0..@learners.size {
        if mentor_in(pairs, learner) is none { longer.push(pairs + [Pair { mentor, learner }]) }
      }
    }

    all.append(longer)
  }

  all
}

pub fn Model.stable_pairings(self) -> List<List<Pair>> {
  @all_pairings().filter(pairs => @is_stable(pairs))
}

// Finds the same pairings, but gives up on one as soon as two of its pairs clash. That's quick
// enough for about ten people a side.
pub fn Model.search_stable_pairings(self) -> List<List<Pair>> {
  var starts: List<List<Pair>> = [[]]
  for mentor, ranking in @mentors {
    var longer = List<List<Pair>>()
    for pairs in starts {
      if not pairs.any(pair => @would_steal(mentor, none, pair)) { longer.push(pairs) }
      for learner in ranking {
        added = Pair { mentor, learner }
        if not pairs.any(pair => @clash(pair, added)) and @learners[learner].has(mentor) {
          longer.push(pairs + [added])
        }
      }
    }

    starts = longer
  }

  starts.filter(pairs => @is_stable(pairs))
}

fn Model.clash(self, a: Pair, b: Pair) -> Bool {
  a.learner == b.learner
    or @would_steal(a.mentor, a.learner, b)
    or @would_steal(b.mentor, b.learner, a)
}

// Whether a mentor and the learner in a pair would both rather have each other.
fn Model.would_steal(self, mentor: Int, partner: Int?, pair: Pair) -> Bool {
  prefers(@mentors[mentor], pair.learner, partner)
    and prefers(@learners[pair.learner], mentor, pair.mentor)
}

pub fn learner_in(pairs: [Pair], mentor: Int) -> Int? {
  pairs.first_where(pair => pair.mentor == mentor)?.learner
}

pub fn mentor_in(pairs: [Pair], learner: Int) -> Int? {
  pairs.first_where(pair => pair.learner == learner)?.mentor
}

// Reads down a ranking, to see whether `other` comes up before the partner does.
pub fn prefers(ranking: [Int], other: Int?, partner: Int?) -> Bool {
  for choice in ranking {
    if partner == choice { return false }
    if other == choice { return true }
  }

  false
}

pub fn Model.unranked(self, pairs: [Pair]) -> List<Pair> {
  pairs.filter(pair => {
    not @mentors[pair.mentor].has(pair.learner) or not @learners[pair.learner].has(pair.mentor)
  })
}

pub fn Model.blocking(self, pairs: [Pair]) -> List<Pair> {
  var blocking = List<Pair>()
  for mentor, ranking in @mentors {
    for learner in ranking {
      if prefers(ranking, learner, learner_in(pairs, mentor))
          and prefers(@learners[learner], mentor, mentor_in(pairs, learner)) {
        blocking.push(Pair { mentor, learner })
      }
    }
  }

  blocking
}

pub fn Model.is_stable(self, pairs: [Pair]) -> Bool {
  @unranked(pairs).is_empty() and @blocking(pairs).is_empty()
}

pub fn Model.mentor_total(self, pairs: [Pair]) -> Int {
  pairs.sum(pair => rank(@mentors[pair.mentor], pair.learner))
}

pub fn Model.learner_total(self, pairs: [Pair]) -> Int {
  pairs.sum(pair => rank(@learners[pair.learner], pair.mentor))
}

pub fn Model.total(self, pairs: [Pair]) -> Int { @mentor_total(pairs) + @learner_total(pairs) }

// Returns the worst rank of anyone who would rather have their partner in one of the others.
pub fn Model.worst_concession(self, pairs: [Pair], others: [List<Pair>]) -> Int {
  var worst = 0
  for pair in pairs {
    ranking = @mentors[pair.mentor]
    if others.any(other => prefers(ranking, learner_in(other, pair.mentor), pair.learner)) {
      worst = max(worst, rank(ranking, pair.learner))
    }

    other_ranking = @learners[pair.learner]
    if others.any(other => prefers(other_ranking, mentor_in(other, pair.learner), pair.mentor)) {
      worst = max(worst, rank(other_ranking, pair.mentor))
    }
  }

  worst
}

pub fn rank(ranking: [Int], partner: Int) -> Int {
  1 + (ranking.find(partner) else panic("only a ranked partner has a rank"))
}

// Writes pairs briefly, as each mentor's learner.
pub fn paired(learners: [Int]) -> List<Pair> {
  List.filled_by(learners.size, mentor => Pair { mentor, learner: learners[mentor] })
}
