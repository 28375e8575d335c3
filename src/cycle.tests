import ./proposals { favorite_of }

test "a rotation moves its own people, and leaves the others alone" {
  rankings = Rankings.new([[0, 1], [1, 0], [2]], [[1, 0], [0, 1], [2]])
  var pairing = favorite_of(rankings, :mentors)
  expect pairing.learner_of == [0, 1, 2]

  moves = [0, 1].map(mentor => Move { mentor, old_place: 0, new_place: 1 })
  rotate(rankings, edit pairing, moves)
  expect pairing.learner_of == [1, 0, 2] and pairing == favorite_of(rankings, :learners)
}
