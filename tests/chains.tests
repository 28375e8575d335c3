// Markets in which long chains of rotations depend on each other. Quadratic time would take these
// far past a test's limit on steps.

import pairings { Market, Pair }
import ./model { Model, planned_model }

// The even rotations are a chain that costs nothing. The odd ones are a chain that depends on it,
// whose first half raises the total and whose second half lowers it.
fn two_chains(count: Int) -> Model {
  planned_model(
    List.filled_by(count, i => if i % 2 == 0 { 0 } else if i < count / 2 { 1 } else { -1 }),
    List.filled_by(count, i => {
      earlier: List<Int> = if i % 2 == 0 { [i - 2] } else { [i - 2, i - 3] }
      earlier.filter(required => required >= 0)
    }),
  )
}

test "a chain that depends on another is weighed quickly" {
  model = two_chains(50_000)
  lowest = Market.new(model.mentors, model.learners).lowest_total_rank()
  expect lowest.learner_of == List.filled_by(100_003, mentor => match mentor {
    99_996 | 99_997 => some(mentor)
    0..=99_999 => some(mentor ^ 1)
    else => none
  })

  expect lowest.mentor_of[100_000..] == [none, none, none]
  expect lowest.side_total(:mentors) == 299_996 and lowest.side_total(:learners) == 100_003
}

test "so is one that keeping a pair apart makes no deeper than the other" {
  var model = two_chains(50_000)
  extra = 100_003
  model.mentors.push([3, extra])
  model.learners.push([extra, 3])
  model.mentors[3].insert(0, extra)
  model.learners[3].push(extra)

  market = Market.new(model.mentors, model.learners)
  lowest = market.lowest_keeping_apart([Pair { mentor: 3, learner: 3 }])
  expect lowest.learner_of == List.filled_by(100_004, mentor => match mentor {
    3 => some(extra)
    100_003 => some(3)
    0..=99_999 => some(mentor)
    else => none
  })

  expect lowest.side_total(:mentors) == 100_001 and lowest.side_total(:learners) == 300_002
}
