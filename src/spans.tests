test "a set that opens a span has to close it" {
  links = [Link { item: 1, required: 0 }]
  spans = [Span { from: 0, until: 1 }]
  expect cut_outside([-3, 2], links, [])?.smallest == [true, false]
  expect cut_outside([-3, 2], links, spans)?.smallest == [true, true]
  expect cut_outside([-3, 4], links, spans)?.smallest == [false, false]
}

test "a span with one end settles an item, whatever that costs" {
  links = [Link { item: 1, required: 0 }]
  (most, least) = (Int.max_value(), Int.min_value())
  expect cut_outside([most, most], links, [Span { from: none, until: 1 }])?.smallest == [true, true]
  expect cut_outside([least, least], links, [Span { from: 0, until: none }])?.smallest
    == [false, false]
}

test "a settled item is in no tie" {
  cut = cut_outside([0, 0], [], [Span { from: 0, until: none }]) else panic("it leaves two sets")
  expect cut.smallest_with([false, true]) == [false, true]
  expect cut.smallest_with([true, false]) is none
}

test "spans can rule out every set, alone or together" {
  expect cut_outside([], [], [Span { from: none, until: none }]) is none

  var spans: List<Span> = [
    Span { from: none, until: 0 },
    Span { from: 0, until: 1 },
    Span { from: 1, until: none },
  ]
  expect cut_outside([0, 0], [], spans) is none

  _ = spans.remove(each(0..3))
  expect cut_outside([0, 0], [], spans) is not none
}
