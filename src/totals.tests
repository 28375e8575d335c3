test "a rotation's change counts both sides, and the choices that it passes over" {
  // Mentor 0 drops three places and mentor 1 one, while the learners gain two and one.
  rankings = Rankings.new([[0, 2, 3, 1], [1, 0], []], [[1, 2, 0], [0, 1], [], []])
  expect changes_in_total(Lattice.new(rankings)) == [1]
}
