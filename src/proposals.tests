test "each side's favorite fills the mentors' seats its own way" {
  var rankings = Rankings.new([[0, 1, 2, 3], [2, 3, 1, 0]], [[1, 0], [1, 0], [0, 1], [0, 1]])
  rankings.set_capacities([3, 1])
  expect favorite_of(rankings, :mentors).mentor_of == [0, 0, 0, 1]
  expect favorite_of(rankings, :learners).mentor_of == [0, 1, 0, 0]

  rankings.set_capacities([0, Int.max_value()])
  expect favorite_of(rankings, each(Side.all)).mentor_of == [1, 1, 1, 1]
}
