// Markets in which long chains of rotations depend on each other. Quadratic time would take these
// far past a test's limit on steps.

import pairings { Market, Pair }
import random
import ./support/markets { market_of }
import ./support/model { Model, planned_model }

// The even rotations are a chain that costs nothing. The odd ones are a chain that depends on it,
// whose first half raises the total and whose second half lowers it.
fn two_chains(count: Int) -> Model {
  planned_model(
    List.filled_by(count, i => if i % 2 == 0 { 0 } else if i < count / 2 { 1 } else { -1 }),
    List.filled_by(count, i => {
      earlier: List<Int> = if i % 2 == 0 { [i - 2] } else { [i - 2, i - 3] }
      earlier.filter(required => required >= 0)
    }),
  )
}

test "a chain that depends on another is weighed quickly" {
  model = two_chains(50_000)
  lowest = market_of(model).lowest_total_rank()
  expect lowest.learner_of == List.filled_by(100_003, mentor => match mentor {
    99_996 | 99_997 => some(mentor)
    0..=99_999 => some(mentor ^ 1)
    else => none
  })

  expect lowest.mentor_of[100_000..] == [none, none, none]
  expect lowest.side_total(:mentors) == 299_996 and lowest.side_total(:learners) == 100_003
}

test "so is one that keeping a pair apart makes no deeper than the other" {
  var model = two_chains(50_000)
  extra = 100_003
  model.mentors.push([3, extra])
  model.learners.push([extra, 3])
  model.mentors[3].insert(0, extra)
  model.learners[3].push(extra)

  market = market_of(model)
  lowest = market.lowest_keeping_apart([Pair { mentor: 3, learner: 3 }])
  expect lowest.learner_of == List.filled_by(100_004, mentor => match mentor {
    3 => some(extra)
    100_003 => some(3)
    0..=99_999 => some(mentor)
    else => none
  })

  expect lowest.side_total(:mentors) == 100_001 and lowest.side_total(:learners) == 300_002
}

// Has two to four chains, each of which depends on the one before at every step or at some. Each
// step may also have a rotation off to one side. One chain's costs have to travel half its length.
fn random_chains(edit rng: random.Rng, count: Int) -> Model {
  (chain_count, lag, share) = (rng.between(2, 4), rng.below(3), [1.0, 0.5][rng.below(2)])
  width = chain_count + rng.below(2)
  var weights = List.filled_by(width, _ => rng.between(-1, 2))
  weights[rng.below(chain_count)] = 1
  noise = rng.below(2)
  costs = List.filled_by(count, i => {
    rng.between(-noise, noise)
      + if i < count / 2 { weights[i % width] } else { -weights[i % width] }
  })

  planned_model(costs, List.filled_by(count, i => {
    var earlier = List<Int>()
    if i % width < chain_count { earlier.push(i - width) }
    if i % width > 0 and rng.chance(share) { earlier.push(i - 1 - lag * width) }
    earlier.filter(required => required >= 0)
  }))
}

fn renumber_mentors(edit rng: random.Rng, model: Model) -> Model {
  var numbers = List.filled_by(model.mentors.size, mentor => mentor)
  rng.shuffle(edit numbers)
  var mentors = copy model.mentors
  for mentor, number in numbers { mentors[number] = model.mentors[mentor] }
  Model { mentors, learners: model.learners.map(ranking => ranking.map(mentor => numbers[mentor])) }
}

test "any few chains are weighed quickly, however people are numbered and whichever side is which" {
  var rng = random.new(u64(each(0..24)))
  model = random_chains(edit rng, 60_000)
  market = market_of(model)
  lowest = market.lowest_total_rank()
  other = renumber_mentors(edit rng, model)
  expect Market.new(other.learners, other.mentors).lowest_total_rank().total_rank()
    == lowest.total_rank()

  // The first rotation's pair can always be kept apart, by making it or by not.
  pair = lowest.pairs()[0]
  apart = market.lowest_keeping_apart([pair])
  expect not apart.has(pair) and apart.total_rank() >= lowest.total_rank()
}
