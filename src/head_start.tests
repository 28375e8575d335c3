// A poor head start would only make the answers slow, so the model's tests wouldn't notice one.

import random
import ./cut { Cut, Problem, random_problem }

fn cut_in_order(costs: [Int], links: [Link]) -> Cut {
  Cut.new(costs, links, head_start_in_order(costs, links))
}

fn cut_with_circles(costs: [Int], links: [Link]) -> Cut {
  Cut.new(costs, links, head_start_with_circles(costs, links))
}

// These have chains that are long enough for shortcuts of shortcuts.
fn deep_problem(edit rng: random.Rng) -> Problem {
  count = rng.between(1, 100)
  var links = List<Link>()
  for item in 1..count {
    for _ in 0..rng.between(1, 2) {
      links.push(Link { item, required: rng.between(max(item - 3, 0), item - 1) })
    }
  }

  Problem { costs: List.filled_by(count, _ => rng.between(-4, 4)), links }
}

// These have two long chains, one of which depends on the other.
fn two_chain_problem(edit rng: random.Rng) -> Problem {
  count = rng.between(100, 200)
  var links = List<Link>()
  for item in 3..count {
    links.push(Link { item, required: item - 2 })
    if item % 2 == 1 and rng.chance(0.8) { links.push(Link { item, required: item - 3 }) }
  }

  Problem { costs: List.filled_by(count, _ => rng.between(-4, 4)), links }
}

test "the library's flow leaves nothing to improve" (seed: u64) {
  var rng = random.new(seed)
  for problem in [random_problem(edit rng), deep_problem(edit rng), two_chain_problem(edit rng)] {
    expect cut_in_order(problem.costs, problem.links).flow.amounts
      == head_start_in_order(problem.costs, problem.links).map(amount => i128(amount))
  }
}

test "costs that are too large for the library's edges are still weighed exactly" {
  huge = Int(uncuttable) + 5
  links = [Link { item: 1, required: 0 }]
  expect cut_in_order([huge, -huge - 1], links).smallest == [true, true]
  expect cut_in_order([huge + 1, -huge], links).smallest == [false, false]
  expect cut_in_order([1, Int.min_value()], links).smallest == [true, true]
}

test "the flow by circles leaves nothing to improve" (seed: u64) {
  var rng = random.new(seed)
  count = rng.between(1, 60)
  costs = List.filled_by(count, _ => rng.between(-4, 4))
  var links = List<Link>()
  for _ in 0..rng.below(3 * count) {
    item = rng.below(count)
    required = rng.between(max(item - 4, 0), min(item + 3, count - 1))
    if item != required { links.push(Link { item, required }) }
  }

  cut = cut_with_circles(costs, links)
  expect cut.flow.amounts == head_start_with_circles(costs, links).map(amount => i128(amount))
  expect cut.smallest == cut_in_order(costs, links).smallest
}

test "a circle whose costs are too large for a head start is still weighed exactly" {
  links = List.filled_by(3, item => Link { item, required: (item + 1) % 3 })
  (most, least) = (Int.max_value(), Int.min_value())
  expect cut_with_circles([most, most, -5], links).smallest == [false, false, false]
  expect cut_with_circles([least, 5, least], links).smallest == [true, true, true]
}
