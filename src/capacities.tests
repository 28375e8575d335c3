test "a capacity is anything from 0 to the largest integer" {
  check_capacities([[0, 1], [1]], [each(0, 1, 3, Int.max_value()), Int.max_value()])
  check_capacities([], [])
}

test "the wrong number of capacities is refused before a negative one" {
  expect check_capacities([[], []], [each(2, -1)]) fails :wrong_count(CapacityCount {
    capacities: 1,
    mentors: 2,
  })

  expect check_capacities([], [1]) fails :wrong_count(CapacityCount { capacities: 1, mentors: 0 })
}

test "the first negative capacity is refused" {
  expect check_capacities([[], [], []], [2, -1, Int.min_value()]) fails :negative(NegativeCapacity {
    mentor: 1,
    capacity: -1,
  })
}

test "a refusal gives both counts, or names the mentor" {
  expect "{BadCapacities.wrong_count(CapacityCount { capacities: 1, mentors: 2 })}"
    == "1 capacity for 2 mentors"
  expect "{BadCapacities.negative(NegativeCapacity { mentor: 1, capacity: -3 })}"
    == "mentor 1 has a negative capacity, -3"
}
