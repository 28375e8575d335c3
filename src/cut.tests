import random
import ./head_start { head_start_in_order }

pub data Problem { costs: List<Int>, links: List<Link> }

// The links may repeat, and may go round in circles.
pub fn random_problem(edit rng: random.Rng) -> Problem {
  count = rng.between(1, 7)
  costs = List.filled_by(count, _ => rng.between(-4, 4))
  links =
    List.filled_by(rng.below(12), _ => Link { item: rng.below(count), required: rng.below(count) })
  Problem { costs, links: links.filter(link => link.item != link.required) }
}

fn Problem.cost(self, set: [Bool]) -> Int {
  List.filled_by(set.size, item => if set[item] { @costs[item] } else { 0 }).sum()
}

fn Problem.cheapest_sets(self) -> List<List<Bool>> {
  var sets: List<List<Bool>> = [[]]
  for _ in @costs {
    sets = sets.map(set => set + [false]) + sets.map(set => set + [true])
  }

  sets.retain(set => @links.all(link => set[link.required] or not set[link.item]))
  least = sets.map(set => @cost(set)).min()
  sets.filter(set => @cost(set) == least)
}

test "the cheapest sets are found from any head start, however wrong" (seed: u64) {
  var rng = random.new(seed)
  problem = random_problem(edit rng)
  wrong = List.filled_by(rng.between(0, problem.links.size), _ => u32(rng.below(9)))
  cheapest = problem.cheapest_sets()
  for amounts in [head_start_in_order(problem.costs, problem.links), wrong] {
    cut = Cut.new(problem.costs, problem.links, amounts)
    expect cheapest.min_by(set => set.count(flag => flag)) == cut.smallest
    for item in 0..problem.costs.size {
      needed = List.filled_by(problem.costs.size, other => other == item)
      expect cut.smallest_with(needed)
        == cheapest.filter(set => set[item]).min_by(set => set.count(flag => flag))
    }
  }
}
