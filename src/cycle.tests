import ./proposals { favorite_of }

test "a rotation moves its own people, and leaves the others alone" {
  rankings = Rankings.new([[0, 1], [1, 0], [2]], [[1, 0], [0, 1], [2]])
  var pairing = favorite_of(rankings, :mentors)
  expect pairing.learner_of == [0, 1, 2]

  moves = [0, 1].map(mentor => Move { mentor, old_cutoff: 0, new_cutoff: 1, left_place: 0 })
  rotate(rankings, edit pairing, moves)
  expect pairing.learner_of == [1, 0, 2] and pairing == favorite_of(rankings, :learners)
}

test "a mentor can leave any of their learners, and take them back" {
  left = each(0..3)
  var rankings = Rankings.new([[0, 1, 2, 3], [3, left]], [[1, 0], [1, 0], [1, 0], [0, 1]])
  rankings.set_capacities([3, 1])
  before = Pairing.new(rankings, [0, 0, 0, 1])
  moves = [
    Move { mentor: 0, old_cutoff: 2, new_cutoff: 3, left_place: left },
    Move { mentor: 1, old_cutoff: 0, new_cutoff: 1, left_place: 0 },
  ]

  var pairing = copy before
  rotate(rankings, edit pairing, moves)
  expect pairing == Pairing.new(rankings, List.filled_by(4, learner => some(Int(learner == left))))

  unrotate(rankings, edit pairing, moves, proof_only(before))
  expect pairing == before
}
