import ./closure { Link }

test "a search follows requirements, and goes back only where a cost was taken over" {
  var flow = Flow.new(
    [0, 0, 0, 0],
    [Link { item: 1, required: 0 }, Link { item: 2, required: 0 }, Link { item: 3, required: 2 }],
  )
  starts = [false, true, false, false]
  expect search(flow, starts).is_reached == [true, true, false, false]

  flow.shift(1, 1)
  expect search(flow, starts) == Search {
    is_reached: [true, true, true, false],
    steps: [Step { link: 0, from: 1, to: 0 }, Step { link: 1, from: 0, to: 2 }],
  }
}
