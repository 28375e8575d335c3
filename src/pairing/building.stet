// Works out all of a pairing from each learner's mentor.

part of pairing

internal fn Pairing.new(rankings: Rankings, take mentor_of: List<Int?>) -> Pairing {
  proved require mentor_of.size == rankings.learners.size, fits(rankings.capacities, mentor_of)
  claim result.mentor_of == old mentor_of and result.is_ranked_by(rankings)

  var learner_of = List<Int?>.filled(rankings.mentors.size, none)
  var cutoffs = List.filled(rankings.mentors.size, 0)
  var ranks_received = List.filled(mentor_of.size, 0)
  for mentor in 0..rankings.mentors.size {
    invariant every done in 0..mentor { is_cutoff(rankings, mentor_of, done, cutoffs[done]) }

    (best, cutoff) = read_ranking(rankings, mentor_of, mentor, edit ranks_received)
    learner_of[mentor] = best
    cutoffs[mentor] = cutoff
  }

  learner_places = find_places(rankings.learners, mentor_of)
  proof parts_are_sound(rankings, mentor_of, learner_of, learner_places, ranks_received)
  Pairing { learner_of, mentor_of, cutoffs, learner_places, ranks_received }
}

fn find_places(rankings: [List<Int>], partners: [Int?]) -> List<Int> {
  proved require partners.size == rankings.size
  claim are_places(rankings, partners, result)

  List.filled_by(rankings.size, person => {
    partner = partners[person] else return rankings[person].size
    rankings[person].find(partner) else rankings[person].size
  })
}
