import pairings { BadSelection, Pair, UnmetRequirement }
import random
import ./support/cohort { small_cohort }
import ./support/markets { capacity_market_of, market_of }
import ./support/model { medium_model, paired, ring_model, small_model }

test "a selection may be empty, out of order or repetitive" {
  market = market_of(ring_model(4))
  expect market.after_rotations([]) == market.favorite_of(:mentors)
  expect market.after_rotations([1, 0, 1]).pairs() == paired([2, 3, 0, 1])
  expect market.after_rotations([2, 1, 0]) == market.favorite_of(:learners)
}

test "a selection needs rotations that exist, and all that they require" {
  market = market_of(ring_model(4))
  stranger = each(-1, 3)
  expect market.after_rotations([0, stranger]) fails :unknown(number) and number == stranger
  expect market.after_rotations([0, 2]) fails :unmet(UnmetRequirement { rotation: 2, requires: 1 })
}

test "of several faults, a refusal names the first unknown rotation before any requirement" {
  expect market_of(ring_model(4)).after_rotations([2, 9, 7]) fails :unknown(9)
}

test "of several unmet requirements, a refusal names the earliest rotation's" {
  market = market_of(ring_model(5))
  expect market.rotations().map(rotation => rotation.requires) == [[], [0], [1], [2]]
  expect market.after_rotations([3, 1]) fails BadSelection(bad)
    and "{bad}" == "rotation 1 can't be made without rotation 0"
  expect market.after_rotations([3, 1, 0]) fails BadSelection(bad)
    and "{bad}" == "rotation 3 can't be made without rotation 2"
}

test "a selection's refusal names the rotations" {
  expect "{BadSelection.unknown(3)}" == "rotation 3 doesn't exist"
  expect "{BadSelection.unmet(UnmetRequirement { rotation: 2, requires: 1 })}"
    == "rotation 2 can't be made without rotation 1"
}

test "the selections that are accepted lead to each stable pairing once" (seed: u64) {
  model = small_model(seed)
  market = market_of(model)
  var selections: List<List<Int>> = [[]]
  for number in 0..market.rotations().size {
    selections.append(selections.map(numbers => numbers + [number]))
  }

  var unseen = model.stable_pairings()
  for numbers in selections {
    pairing = market.after_rotations(numbers) catch _ { continue }
    _ = unseen.remove(unseen.find(pairing.pairs()) else panic("it's unstable, or came twice"))
  }

  expect unseen.is_empty()
}

test "a selection makes just the exchanges of its own rotations" (seed: u64) {
  market = market_of(medium_model(seed))
  var rng = random.new(seed), numbers = List<Int>()
  var learner_of = market.favorite_of(:mentors).learner_of
  for number, rotation in market.rotations() {
    if not rotation.requires.all(required => numbers.has(required)) or rng.chance(0.2) { continue }
    numbers.push(number)
    for exchange in rotation.exchanges {
      expect learner_of[exchange.mentor] == exchange.leaves
      learner_of[exchange.mentor] = exchange.joins
    }
  }

  rng.shuffle(edit numbers)
  expect market.after_rotations(numbers).learner_of == learner_of
}

test "with capacities, each stable pairing comes from one selection's exchanges" (seed: u64) {
  cohort = small_cohort(seed)
  market = capacity_market_of(cohort)
  var selections: List<(List<Int>, List<Pair>)> = [([], market.favorite_of(:mentors).pairs())]
  for number, rotation in market.rotations() {
    exchanges = rotation.exchanges
    expect Set.of(exchanges.map(exchange => exchange.mentor)).size == exchanges.size
    for (numbers, before) in copy selections {
      if not rotation.requires.all(required => numbers.has(required)) {
        expect market.after_rotations(numbers + [number]) fails :unmet(_)
        continue
      }

      var pairs = copy before
      for at, exchange in exchanges {
        expect exchange.joins == exchanges[(at + 1) % exchanges.size].leaves
        index = pairs.find(Pair { mentor: exchange.mentor, learner: exchange.leaves })
          else panic("a mentor can only leave a learner of theirs")
        pairs[index].learner = exchange.joins
      }

      selections.push((numbers + [number], cohort.best_first(pairs)))
    }
  }

  var unseen = cohort.stable_pairings()
  for (numbers, pairs) in selections {
    expect market.after_rotations(numbers).pairs() == pairs
    _ = unseen.remove(unseen.find(pairs) else panic("it's unstable, or came twice"))
  }

  expect unseen.is_empty()
}
