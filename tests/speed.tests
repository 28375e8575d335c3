// Markets with long chains of rotations. Quadratic time would take these far past a test's limit on
// steps. test/large.stet times larger markets, in a built program.

import pairings { Market, Pair }
import random
import ./support/markets { market_of }
import ./support/model { Model, planned_model, relay_model, two_chains_model, with_extra_swap }

test "a long chain of rotations is weighed quickly" {
  count = 60_000
  model = planned_model(
    List.filled_by(count, number => if number == 0 { count - 2 } else { -1 }),
    List.filled_by(count, number => if number == 0 { [] } else { [number - 1] }),
  )

  // Only all of the others together make up for the first.
  market = market_of(model)
  expect market.lowest_total_rank() == market.favorite_of(:learners)
}

// Each rotation requires one or two of the few before it, which makes chains, trees and braids.
// The early ones tend to raise the total and the late ones to lower it.
test "a deep market of any shape is weighed quickly" (seed: u64) {
  var rng = random.new(seed)
  count = 60_000
  (reach, ties, noise) = (rng.between(1, 8), rng.between(1, 2), rng.below(4))
  turn = rng.between(count / 4, 3 * count / 4)
  costs =
    List.filled_by(count, number => rng.between(-noise, noise) + if number < turn { 1 } else { -1 })

  requires = List.filled_by(count, number => {
    List
      .filled_by(ties, tie => number - tie * reach - rng.between(1, reach))
      .filter(required => required >= 0)
  })

  market = market_of(planned_model(costs, requires))
  lowest = market.lowest_total_rank().total_rank()
  var total = market.favorite_of(:mentors).total_rank()
  for cost in costs {
    expect lowest <= total
    total += cost
  }

  expect lowest <= total and total == market.favorite_of(:learners).total_rank()
}

// Each pair ties two rotations together.
test "a long chain is weighed quickly, with few, many or all of its middle pairs kept apart" {
  count = 40_000
  (early_cost, gap) = (each(1, -1), each(40, 2, 1))
  costs = List.filled_by(count, number => if number < count / 2 { early_cost } else { -early_cost })
  market = market_of(relay_model(costs))

  var apart = List<Pair>(), total = market.favorite_of(:mentors).total_rank()
  var lowest = total
  for learner in 1..=count {
    total += costs[learner - 1]
    if learner % gap == 0 and learner < count {
      apart.push(Pair { mentor: 0, learner })
    } else {
      lowest = min(lowest, total)
    }
  }

  expect market.lowest_keeping_apart(apart).total_rank() == lowest
}

test "a chain that depends on another is weighed quickly" {
  lowest = market_of(two_chains_model(50_000)).lowest_total_rank()
  expect lowest.learner_of == List.filled_by(100_003, mentor => match mentor {
    99_996 | 99_997 => some(mentor)
    0..=99_999 => some(mentor ^ 1)
    else => none
  })

  expect lowest.mentor_of[100_000..] == [none, none, none]
  expect lowest.side_total(:mentors) == 299_996 and lowest.side_total(:learners) == 100_003
}

test "two chains are weighed quickly when keeping a pair apart leaves neither deeper" {
  market = market_of(with_extra_swap(two_chains_model(50_000)))
  lowest = market.lowest_keeping_apart([Pair { mentor: 3, learner: 3 }])
  expect lowest.learner_of == List.filled_by(100_004, mentor => match mentor {
    3 => some(100_003)
    100_003 => some(3)
    0..=99_999 => some(mentor)
    else => none
  })

  expect lowest.side_total(:mentors) == 100_001 and lowest.side_total(:learners) == 300_002
}

// Has two to four chains, each of which depends on the one before at every step or at some. Each
// step may also have a rotation off to one side. One chain's costs have to travel half its length.
fn random_chains(edit rng: random.Rng, count: Int) -> Model {
  (chain_count, lag, share) = (rng.between(2, 4), rng.below(3), [1.0, 0.5][rng.below(2)])
  width = chain_count + rng.below(2)
  var weights = List.filled_by(width, _ => rng.between(-1, 2))
  weights[rng.below(chain_count)] = 1
  noise = rng.below(2)
  costs = List.filled_by(count, i => {
    rng.between(-noise, noise)
      + if i < count / 2 { weights[i % width] } else { -weights[i % width] }
  })

  planned_model(costs, List.filled_by(count, i => {
    var earlier = List<Int>()
    if i % width < chain_count { earlier.push(i - width) }
    if i % width > 0 and rng.chance(share) { earlier.push(i - 1 - lag * width) }
    earlier.filter(required => required >= 0)
  }))
}

fn renumber_mentors(edit rng: random.Rng, model: Model) -> Model {
  var numbers = List.filled_by(model.mentors.size, mentor => mentor)
  rng.shuffle(edit numbers)
  var mentors = copy model.mentors
  for mentor, number in numbers { mentors[number] = model.mentors[mentor] }
  Model { mentors, learners: model.learners.map(ranking => ranking.map(mentor => numbers[mentor])) }
}

test "any few chains are weighed quickly, however people are numbered and whichever side is which" {
  var rng = random.new(u64(each(0..24)))
  model = random_chains(edit rng, 60_000)
  market = market_of(model)
  lowest = market.lowest_total_rank()
  other = renumber_mentors(edit rng, model)
  expect Market.new(other.learners, other.mentors).lowest_total_rank().total_rank()
    == lowest.total_rank()

  // The first rotation's pair can always be kept apart, by making it or by not.
  pair = lowest.pairs()[0]
  apart = market.lowest_keeping_apart([pair])
  expect not apart.has(pair) and apart.total_rank() >= lowest.total_rank()
}
