import pairings { CapacityMarket, Exchange, Market, Pair, UnmetRequirement }
import ./support/markets { describe, describe_all, market_of, trading_market }
import ./support/model { contrary_model, crossed_model, random_model, ring_model, small_model }

test "two mentors whom the learners would swap make one rotation" {
  [rotation] = Market.new([[0, 1], [1, 0]], [[1, 0], [0, 1]]).rotations() else panic("there's one")
  expect rotation.exchanges
    == [Exchange { mentor: 0, leaves: 0, joins: 1 }, Exchange { mentor: 1, leaves: 1, joins: 0 }]
}

test "there are no rotations when the sides agree" {
  expect Market.new([[0, 1], [1, 0]], [[0, 1], [1, 0]]).rotations().is_empty()
  expect Market.new([], []).rotations().is_empty()
}

test "a learner who is free and willing stops a swap" {
  expect Market.new([[0, 2, 1], [1, 0]], [[1, 0], [0, 1], [0]]).rotations().is_empty()
  expect Market.new([[0, 2, 1], [1, 0]], [[1, 0], [0, 1], []]).rotations().size == 1
}

test "known markets have the known number of rotations" {
  expect market_of(ring_model(9)).rotations().size == 8

  // Every mentor meets every learner, two mentors at a time, which is the most there can be.
  expect market_of(crossed_model(16)).rotations().size == 16 * 15 / 2
}

test "the rotations lead from one favorite to the other, by stable pairings" (seed: u64) {
  model = if seed % 2 == 0 { random_model(seed, 30) } else { contrary_model(seed, 8) }
  market = market_of(model)
  var pairs = market.favorite_of(:mentors).pairs()
  for rotation in market.rotations() {
    for at, exchange in rotation.exchanges {
      expect exchange.joins == rotation.exchanges[(at + 1) % rotation.exchanges.size].leaves
      index = pairs.find(Pair { mentor: exchange.mentor, learner: exchange.leaves })
        else panic("a mentor can only leave their partner")
      pairs[index].learner = exchange.joins
    }

    expect model.is_stable(pairs)
  }

  expect pairs == market.favorite_of(:learners).pairs()
}

test "a rotation waits for the one that last moved its mentors" {
  rotations = market_of(ring_model(4)).rotations()
  expect rotations.map(rotation => rotation.requires) == [[], [0], [1]]
}

// Mentors 0 and 1 can swap, and so can 2 and 3. But mentor 0 would pass over learner 2, who would
// have them until mentor 3 arrives.
test "a rotation waits for the one that satisfies a learner whom it passes over" {
  market = Market.new([[0, 2, 1], [1, 0], [2, 3], [3, 2]], [[1, 0], [0, 1], [3, 0, 2], [2, 3]])
  [first, second] = market.rotations() else panic("there are two")
  expect first.exchanges.map(exchange => exchange.mentor) == [2, 3] and first.requires == []
  expect second.exchanges.map(exchange => exchange.mentor) == [0, 1] and second.requires == [0]
}

test "there's a stable pairing for each set of rotations that meets its requirements" (seed: u64) {
  model = small_model(seed)
  var sets: List<List<Int>> = [[]]
  for number, rotation in market_of(model).rotations() {
    ready = sets.filter(set => rotation.requires.all(required => set.has(required)))
    sets.append(ready.map(set => set + [number]))
  }

  expect sets.size == model.stable_pairings().size
}

test "two mentors exchange their learners one at a time" {
  market = trading_market()
  expect describe_all(market) == [
    "[[0, 1], [2, 3]] with 6 + 8",
    "[[1, 2], [3, 0]] with 10 + 6",
    "[[2, 3], [0, 1]] with 14 + 4",
  ]
  expect market.rotations().map(rotation => rotation.exchanges) == [
    [Exchange { mentor: 0, leaves: 0, joins: 2 }, Exchange { mentor: 1, leaves: 2, joins: 0 }],
    [Exchange { mentor: 0, leaves: 1, joins: 3 }, Exchange { mentor: 1, leaves: 3, joins: 1 }],
  ]

  expect describe(market.after_rotations([0])) == "[[1, 2], [3, 0]] with 10 + 6"
  expect market.after_rotations([1]) fails :unmet(UnmetRequirement { rotation: 1, requires: 0 })
}

test "a mentor may leave a learner who is neither their best nor their worst" {
  market =
    CapacityMarket.new([[0, 1, 2, 3], [2, 3, 1, 0]], [[1, 0], [1, 0], [0, 1], [0, 1]], [3, 1])
  expect describe_all(market) == ["[[0, 1, 2], [3]] with 8 + 7", "[[0, 2, 3], [1]] with 11 + 5"]
  expect describe(market.lowest_total_rank()) == "[[0, 1, 2], [3]] with 8 + 7"
  expect market.rotations().map(rotation => rotation.exchanges)
    == [[Exchange { mentor: 0, leaves: 1, joins: 3 }, Exchange { mentor: 1, leaves: 3, joins: 1 }]]

  expect market.possible_partners(:mentors) == [[0, 1, 2, 3], [3, 1]]
  expect market.possible_partners(:learners) == [[0], [1, 0], [0], [0, 1]]
}
