test "the model's search finds just what trying every pairing does" (seed: u64) {
  model = small_model(seed)
  found = model.search_stable_pairings()
  stable = model.stable_pairings()
  expect found.size == stable.size and stable.all(pairs => found.has(pairs))
}
