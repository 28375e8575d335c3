// Runs large markets of several shapes through the package, checks the answers, and prints the
// times. An argument multiplies their sizes.

import pairings { CapacityMarket, Market, Pair, Pairing }
import random
import ../tests/support/model { Model, crossed_model, two_chains_model, with_extra_swap }

data Shape { name: Text, model: Model }
data Wrong { shape: Text, what: Text }
data NotANumber {}

fn shuffled(size: Int, edit rng: random.Rng) -> List<Int> {
  var people = List.filled_by(size, person => person)
  rng.shuffle(edit people)
  people
}

fn dense(size: Int) -> Shape {
  var rng = random.new(1)
  mentors = List.filled_by(size, _ => shuffled(size, edit rng))
  learners = List.filled_by(size, _ => shuffled(size, edit rng))
  Shape { name: "{size} a side, in random order", model: Model { mentors, learners } }
}

// Each person on one side ranks ten others at random, and is ranked back. Returns that side's
// rankings, and then the others'.
fn ten_choices(seed: u64, count: Int, other_count: Int) -> (List<List<Int>>, List<List<Int>>) {
  var rng = random.new(seed)
  var rankings = List<List<Int>>.filled(count, []), others = List<List<Int>>.filled(other_count, [])
  for person in 0..count {
    while rankings[person].size < 10 {
      other = rng.below(other_count)
      if rankings[person].has(other) { continue }
      rankings[person].push(other)
      others[other].push(person)
    }
  }

  for edit ranking in others { rng.shuffle(edit ranking) }
  (rankings, others)
}

fn sparse(size: Int) -> Shape {
  (mentors, learners) = ten_choices(2, size, size)
  Shape { name: "{size} a side, with ten choices each", model: Model { mentors, learners } }
}

fn scarce(mentor_count: Int, learner_count: Int) -> Shape {
  (learners, mentors) = ten_choices(4, learner_count, mentor_count)
  name = "{learner_count} learners for {mentor_count} mentors"
  Shape { name, model: Model { mentors, learners } }
}

// Nearly every choice is in a rotation of two, which is the most rotations that a market can have.
// Some neighbors are swapped, so that the totals differ.
fn crossed(size: Int) -> Shape {
  var rng = random.new(3), model = crossed_model(size)
  for edit ranking in model.learners {
    for _ in 0..size / 20 {
      at = rng.below(size - 1)
      ranking.swap(at, at + 1)
    }
  }

  Shape { name: "{size} a side, crossed", model }
}

// Each couple's swap waits for the couple before. The early swaps raise the total and the late ones
// lower it, so the minimum cut has to weigh rotations that are far apart.
fn chain(couples: Int) -> Shape {
  var mentors = List<List<Int>>(), learners = List<List<Int>>()
  loner = 2 * couples
  for couple in 0..couples {
    (a, b) = (2 * couple, 2 * couple + 1)
    is_early = couple < couples / 2
    mentors.push(if couple == 0 { [a, b] } else { [a, a - 2, b] })
    mentors.push(if is_early { [b, loner, a] } else { [b, a] })
    learners.push(if couple == couples - 1 { [b, a] } else { [b, a + 2, a] })
    learners.push(if is_early { [a, b] } else { [a, loner, b] })
  }

  Shape {
    name: "a chain of {couples} rotations",
    model: Model { mentors: mentors + [[]], learners: learners + [[]] },
  }
}

// With `half` seats each, two mentors trade all their learners, one rotation at a time.
fn traded(half: Int) -> Shape {
  mentors =
    List.filled_by(2, mentor => List.filled_by(2 * half, at => (at + mentor * half) % (2 * half)))
  learners =
    List<List<Int>>.filled_by(2 * half, learner => if learner < half { [1, 0] } else { [0, 1] })
  Shape { name: "two mentors who trade {2 * half} learners", model: Model { mentors, learners } }
}

fn market_of(model: Model) -> Market { Market.new(model.mentors, model.learners) }

fn with_capacity(model: Model, capacity: Int) -> CapacityMarket {
  CapacityMarket.new(model.mentors, model.learners, model.mentors.map(_ => capacity))
}

// Returns the time that some work on a shape has taken, and fails if that's too long.
fn check_time(name: Str, started: MonotonicTime) -> Duration {
  taken = Clock.monotonic() - started
  if taken > 5s { fail Wrong { shape: name, what: "the time" } }
  taken
}

fn check_with_capacity(shape: Shape, capacity: Int) {
  started = Clock.monotonic()
  market = with_capacity(shape.model, capacity)
  lowest = market.lowest_total_rank()
  taken = check_time(shape.name, started)

  if market.audit(lowest.pairs()) != :stable(lowest) {
    fail Wrong { shape: shape.name, what: "the audit" }
  }

  all = List.filled_by(market.rotations().size, number => number)
  if market.after_rotations(all) != market.favorite_of(:learners) {
    fail Wrong { shape: shape.name, what: "the rotations" }
  }

  Console.print("{shape.name}, with capacity {capacity}: built and weighed in {taken}")
}

// Every two mentors can swap their learners, at no cost, and the first thousand couples have to.
fn check_swaps_apart(size: Int) {
  name = "{size} a side, in couples"
  started = Clock.monotonic()
  market = Market.new(List.filled_by(size, k => [k, k ^ 1]), List.filled_by(size, k => [k ^ 1, k]))
  lowest =
    market.lowest_keeping_apart(List.filled_by(1000, k => Pair { mentor: 2 * k, learner: 2 * k }))
  taken = check_time(name, started)

  if lowest.learner_of != List.filled_by(size, k => some(if k < 2000 { k ^ 1 } else { k }))
      or lowest.side_total(:mentors) != size + 2000
      or lowest.side_total(:learners) != 2 * size - 2000 {
    fail Wrong { shape: name, what: "the pairing" }
  }

  Console.print("{name}: built and kept 1000 pairs apart in {taken}")
}

// Weighs two chains, and then puts one more swap at the start of one, and keeps its pair apart.
fn check_two_chains(count: Int) {
  name = "two chains of {count} rotations in all"
  model = two_chains_model(count)
  started = Clock.monotonic()
  lowest = market_of(model).lowest_total_rank()
  first = check_time(name, started)

  restarted = Clock.monotonic()
  apart = market_of(with_extra_swap(model)).lowest_keeping_apart([Pair { mentor: 3, learner: 3 }])
  second = check_time(name, restarted)

  if lowest.total_rank() != 8 * count - 1 or apart.total_rank() != 8 * count + 3 {
    fail Wrong { shape: name, what: "the total" }
  }

  Console.print("{name}: built and weighed in {first}, and with a pair apart in {second}")
}

// Keeps 1,000 ranked pairs apart. The learners' favorite has none of them, so that can be done.
fn check_scarce_apart(shape: Shape, capacity: Int) {
  market = with_capacity(shape.model, capacity)
  favorite = market.favorite_of(:learners)
  ranked = List.filled_by(shape.model.learners.size, learner => Pair {
    mentor: shape.model.learners[learner][1],
    learner,
  })

  var apart = (market.favorite_of(:mentors).pairs() + ranked).filter(pair => not favorite.has(pair))
  apart.truncate(1000)

  started = Clock.monotonic()
  lowest = market.lowest_keeping_apart(apart)
  taken = check_time(shape.name, started)

  if market.audit(lowest.pairs()) != :stable(lowest)
      or apart.any(pair => lowest.has(pair))
      or lowest.total_rank() > favorite.total_rank() {
    fail Wrong { shape: shape.name, what: "the pairing" }
  }

  Console.print("{shape.name}, with capacity {capacity}: kept {apart.size} pairs apart in {taken}")
}

// Makes 40 requests of 1,000 ranked pairs, and finds the pairs to blame as README.md does.
fn check_blame(shape: Shape, capacity: Int) {
  var rng = random.new(5)
  market = with_capacity(shape.model, capacity)
  partners = market.possible_partners(:learners)
  started = Clock.monotonic()
  for _ in 0..40 {
    apart = List.filled_by(1000, _ => {
      learner = rng.below(shape.model.learners.size)
      Pair { mentor: shape.model.learners[learner][rng.below(10)], learner }
    })

    (first, last) = (market.favorite_of(:mentors), market.favorite_of(:learners))
    to_blame = apart.filter(pair => first.has(pair) and last.has(pair))
    if to_blame.is_empty()
        or to_blame != apart.filter(pair => partners[pair.learner] == [pair.mentor]) {
      fail Wrong { shape: shape.name, what: "the pairs to blame" }
    }
  }

  taken = check_time(shape.name, started)
  Console.print("{shape.name}, with capacity {capacity}: blamed pairs in 40 requests in {taken}")
}

fn check(shape: Shape) {
  started = Clock.monotonic()
  market = market_of(shape.model)
  built = Clock.monotonic()
  lowest = market.lowest_total_rank()
  chosen = Clock.monotonic()
  if find_fault(market, lowest) is some(what) { fail Wrong { shape: shape.name, what } }

  times = "built in {built - started}, lowest total in {chosen - built}"
  Console.print("{shape.name}: {times}, the rest in {Clock.monotonic() - chosen}")
}

fn find_fault(market: Market, lowest: Pairing) -> Text? {
  if market.audit(lowest.pairs()) != :stable(lowest) { return "the audit" }

  all = List.filled_by(market.rotations().size, number => number)
  if market.after_rotations(all) != market.favorite_of(:learners) { return "the rotations" }

  partners = market.possible_partners(:learners)
  if not lowest.pairs().all(pair => partners[pair.learner].has(pair.mentor)) {
    return "the possible partners"
  }

  var listing = market.pairings()
  for _ in 0..100 {
    pairing = listing.next() else break
    if pairing.total_rank() < lowest.total_rank() { return "the lowest total" }
  }

  none
}

// Irving and Leather's market of 16 a side has a published count, which is too many for a quick
// test.
fn check_count() {
  market = market_of(crossed_model(16))
  if market.pairings().count() != 195_472 { fail Wrong { shape: "16 a side", what: "the count" } }
}

fn main() {
  scale = if Env.args().first() is some(arg) { arg.to_int() else fail NotANumber {} } else { 1 }
  check_count()
  check(dense(1000 * scale))
  check(sparse(100_000 * scale))
  check(crossed(256 * scale))
  check(chain(10_000 * scale))
  for count in [50_000, 150_000] { check_two_chains(count * scale) }

  few_mentors = scarce(500 * scale, 50_000 * scale)
  for capacity in [100, Int.max_value()] {
    check_with_capacity(few_mentors, capacity)
    check_scarce_apart(few_mentors, capacity)
    check_blame(few_mentors, capacity)
  }

  check_with_capacity(traded(100_000 * scale), 100_000 * scale)
  check_swaps_apart(100_000 * scale)
}
