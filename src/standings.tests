test "someone who isn't ranked back stands after the last choice" {
  mentors: List<List<Int>> = [[1, 0], [0, 2], [2, 1]]
  learners: List<List<Int>> = [[1, 0], [0], []]
  expect find_standings(mentors, learners) == [[0, 1], [0, 0], [0, 1]]
  expect find_standings(learners, mentors) == [[0, 1], [0], []]
}
