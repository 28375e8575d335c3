import random

data Problem { costs: List<Int>, links: List<Link> }

// The links may repeat, and may go round in circles.
fn random_problem(edit rng: random.Rng) -> Problem {
  count = rng.between(1, 7)
  costs = List.filled_by(count, _ => rng.between(-4, 4))
  links =
    List.filled_by(rng.below(12), _ => Link { item: rng.below(count), required: rng.below(count) })
  Problem { costs, links: links.filter(link => link.item != link.required) }
}

// These have chains that are long enough for shortcuts of shortcuts.
fn deep_problem(edit rng: random.Rng) -> Problem {
  count = rng.between(1, 100)
  var links = List<Link>()
  for item in 1..count {
    for _ in 0..rng.between(1, 2) {
      links.push(Link { item, required: rng.between(max(item - 3, 0), item - 1) })
    }
  }

  Problem { costs: List.filled_by(count, _ => rng.between(-4, 4)), links }
}

// These have two long chains, one of which depends on the other.
fn two_chain_problem(edit rng: random.Rng) -> Problem {
  count = rng.between(100, 200)
  var links = List<Link>()
  for item in 3..count {
    links.push(Link { item, required: item - 2 })
    if item % 2 == 1 and rng.chance(0.8) { links.push(Link { item, required: item - 3 }) }
  }

  Problem { costs: List.filled_by(count, _ => rng.between(-4, 4)), links }
}

fn Problem.cost(self, set: [Bool]) -> Int {
  List.filled_by(set.size, item => if set[item] { @costs[item] } else { 0 }).sum()
}

fn Problem.cheapest_sets(self) -> List<List<Bool>> {
  var sets: List<List<Bool>> = [[]]
  for _ in @costs {
    sets = sets.map(set => set + [false]) + sets.map(set => set + [true])
  }

  sets.retain(set => @links.all(link => set[link.required] or not set[link.item]))
  least = sets.map(set => @cost(set)).min()
  sets.filter(set => @cost(set) == least)
}

test "the cheapest sets are found from any head start, however wrong" (seed: u64) {
  var rng = random.new(seed)
  problem = random_problem(edit rng)
  wrong = List.filled_by(rng.between(0, problem.links.size), _ => u32(rng.below(9)))
  cheapest = problem.cheapest_sets()
  for cut in [
    Cut.new(problem.costs, problem.links),
    Cut.starting_from(problem.costs, problem.links, wrong),
  ] {
    expect cheapest.min_by(set => set.count(flag => flag)) == cut.smallest
    for item in 0..problem.costs.size {
      needed = List.filled_by(problem.costs.size, other => other == item)
      expect cut.smallest_with(needed)
        == cheapest.filter(set => set[item]).min_by(set => set.count(flag => flag))
    }
  }
}

// A poor head start would only make the answers slow, so no other test would notice one.
test "the library's flow leaves nothing to improve" (seed: u64) {
  var rng = random.new(seed)
  for problem in [random_problem(edit rng), deep_problem(edit rng), two_chain_problem(edit rng)] {
    expect Cut.new(problem.costs, problem.links).flow.amounts
      == propose_amounts(problem.costs, problem.links).map(amount => i128(amount))
  }
}

test "costs that are too large for the library's capacities are still weighed exactly" {
  huge = Int(uncuttable) + 5
  links = [Link { item: 1, required: 0 }]
  expect Cut.new([huge, -huge - 1], links).smallest == [true, true]
  expect Cut.new([huge + 1, -huge], links).smallest == [false, false]
  expect Cut.new([1, Int.min_value()], links).smallest == [true, true]
}
