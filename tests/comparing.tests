import pairings { CapacityMarket, Market, Pairing }
import ./support/cohort { random_cohort }
import ./support/markets { capacity_market_of, describe }

// This is README.md's way.
fn are_same(a: Pairing, b: Pairing) -> Bool { Set.of(a.pairs()) == Set.of(b.pairs()) }

fn lowest(ranking: [Int], learners: [List<Int>], capacity: Int) -> Pairing {
  CapacityMarket.new([ranking], learners, [capacity]).lowest_total_rank()
}

test "pairings are the same if nobody moved, whatever the ranks and whoever is unmatched" {
  (first, second) = (lowest([0, 1], [[0], [0]], 2), lowest([1, 0], [[0], [0]], 2))
  expect first.learners_by_mentor() == [[0, 1]] and second.learners_by_mentor() == [[1, 0]]
  expect are_same(first, second)
  expect are_same(first, lowest([1, 0], [[0], [0], []], 2))
  expect are_same(
    lowest([0, 1], [[0], [0]], 1),
    Market.new([[0], []], [[1, 0]]).lowest_total_rank(),
  )
}

test "pairings differ if somebody moved" {
  (first, second) = (lowest([0, 1], [[0], [0]], 1), lowest([1, 0], [[0], [0]], 1))
  expect first.learners_by_mentor() == [[0]] and second.learners_by_mentor() == [[1]]
  expect not are_same(first, second)
  expect not are_same(first, lowest([0, 1], [[0], [0]], 2))
}

fn lowest_alone(ranking: [Int], learners: [List<Int>]) -> Pairing {
  Market.new([ranking], learners).lowest_total_rank()
}

test "== sees partners' ranks and who is unmatched, and not the rest of a ranking" {
  (first, second) = (lowest_alone([0, 1], [[0], []]), lowest_alone([1, 0], [[0], []]))
  expect describe(first) == "[[0]] with 1 + 1" and describe(second) == "[[0]] with 2 + 1"
  expect first != second and are_same(first, second)
  expect lowest_alone([0], [[0], []]) == first
  expect lowest_alone([0], [[0]]) != first
}

test "a comparison shows if anyone moved after a ranking is reversed and people join" (seed: u64) {
  var cohort = random_cohort(seed, 5)
  before = capacity_market_of(cohort).lowest_total_rank()
  cohort.model.mentors.push([])
  cohort.capacities.push(1)
  cohort.model.learners.push([])
  cohort.model.mentors[0].reverse()
  after = capacity_market_of(cohort).lowest_total_rank()
  expect are_same(before, after) == (before.mentor_of + [none] == after.mentor_of)
}
