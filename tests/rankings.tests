import pairings { BadRanking, Market }

test "the sides may differ in size, and a ranking may leave anyone out" {
  _ = Market.new([], [])
  _ = Market.new([[], []], [])
  _ = Market.new([[2, 0], [0]], [[1], [0, 1], []])
}

test "a ranking can't name someone who doesn't exist" {
  stranger = each(-1, 1, Int.min_value(), Int.max_value())
  expect Market.new([[0], [0, stranger]], [[0]]) fails BadRanking {
    side: :mentors,
    person: 1,
    choice: stranger,
    reason: :unknown,
  }

  expect Market.new([[0]], [[stranger], []]) fails BadRanking {
    side: :learners,
    person: 0,
    choice: stranger,
    reason: :unknown,
  }
}

test "a ranking can't name anyone twice" {
  expect Market.new([[0, 1], [1, 0, 1]], [[], []]) fails BadRanking {
    side: :mentors,
    person: 1,
    choice: 1,
    reason: :repeated,
  }

  expect Market.new([[0]], [[0, 0]]) fails BadRanking {
    side: :learners,
    person: 0,
    choice: 0,
    reason: :repeated,
  }
}

test "of several faults, a refusal names the first, and reads the mentors before the learners" {
  expect Market.new([[0], [0, 0, 7], [8]], [[9]]) fails BadRanking {
    side: :mentors,
    person: 1,
    choice: 0,
    reason: :repeated,
  }
}

test "a refusal says whose ranking is wrong" {
  expect "{BadRanking { side: :mentors, person: 1, choice: 7, reason: :unknown }}"
    == "mentor 1 ranks learner 7, who doesn't exist"
  expect "{BadRanking { side: :learners, person: 0, choice: 2, reason: :repeated }}"
    == "learner 0 ranks mentor 2 more than once"
}
