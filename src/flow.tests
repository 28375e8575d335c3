test "an item that takes over a cost has that much more to pay, until it gives some back" {
  var flow = Flow.new([5, -3], [Link { item: 1, required: 0 }])
  flow.shift(0, 3)
  expect flow.balances == [2, 0] and flow.amounts == [3]
  flow.shift(0, -1)
  expect flow.balances == [3, -1] and flow.amounts == [2]
}
