import random

// A poor head start would only make the answers slow, so the model's tests wouldn't notice one.
test "the flow by groups leaves nothing to improve" (seed: u64) {
  var rng = random.new(seed)
  count = rng.between(1, 60)
  costs = List.filled_by(count, _ => rng.between(-4, 4))
  var links = List<Link>()
  for _ in 0..rng.below(3 * count) {
    item = rng.below(count)
    required = rng.between(max(item - 4, 0), min(item + 3, count - 1))
    if item != required { links.push(Link { item, required }) }
  }

  cut = cut_with_circles(costs, links)
  expect cut.flow.amounts == propose_by_groups(costs, links).map(amount => i128(amount))
  expect cut.smallest == Cut.new(costs, links).smallest
}

test "a group whose costs are too large for a head start is still weighed exactly" {
  links = List.filled_by(3, item => Link { item, required: (item + 1) % 3 })
  (most, least) = (Int.max_value(), Int.min_value())
  expect cut_with_circles([most, most, -5], links).smallest == [false, false, false]
  expect cut_with_circles([least, 5, least], links).smallest == [true, true, true]
}
