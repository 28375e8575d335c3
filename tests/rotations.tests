import pairings { Exchange, Market, Pair }
import ./model { contrary_model, crossed_model, random_model, ring_model }

test "two mentors whom the learners would swap make one rotation" {
  [rotation] = Market.new([[0, 1], [1, 0]], [[1, 0], [0, 1]]).rotations() else panic("there's one")
  expect rotation.exchanges
    == [Exchange { mentor: 0, leaves: 0, joins: 1 }, Exchange { mentor: 1, leaves: 1, joins: 0 }]
}

test "there are no rotations when the sides agree" {
  expect Market.new([[0, 1], [1, 0]], [[0, 1], [1, 0]]).rotations().is_empty()
  expect Market.new([], []).rotations().is_empty()
}

test "a learner who is free and willing stops a swap" {
  expect Market.new([[0, 2, 1], [1, 0]], [[1, 0], [0, 1], [0]]).rotations().is_empty()
  expect Market.new([[0, 2, 1], [1, 0]], [[1, 0], [0, 1], []]).rotations().size == 1
}

test "known markets have the known number of rotations" {
  ring = ring_model(9)
  expect Market.new(ring.mentors, ring.learners).rotations().size == 8

  // Every mentor meets every learner, two mentors at a time, which is the most there can be.
  crossed = crossed_model(16)
  expect Market.new(crossed.mentors, crossed.learners).rotations().size == 16 * 15 / 2
}

test "the rotations lead from one favorite to the other, by stable pairings" (seed: u64) {
  model = if seed % 2 == 0 { random_model(seed, 30) } else { contrary_model(seed, 8) }
  market = Market.new(model.mentors, model.learners)
  var pairs = market.favorite_of(:mentors).pairs()
  for rotation in market.rotations() {
    for at, exchange in rotation.exchanges {
      expect exchange.joins == rotation.exchanges[(at + 1) % rotation.exchanges.size].leaves
      index = pairs.find(Pair { mentor: exchange.mentor, learner: exchange.leaves })
        else panic("a mentor can only leave their partner")
      pairs[index].learner = exchange.joins
    }

    expect model.is_stable(pairs)
  }

  expect pairs == market.favorite_of(:learners).pairs()
}
