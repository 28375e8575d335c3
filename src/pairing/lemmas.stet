// Facts about a pairing's fields and totals. This part has only proofs.

part of pairing

proof fn parts_are_sound(
  rankings: Rankings,
  mentor_of: [Int?],
  learner_of: [Int?],
  places: [Int],
  ranks: [Int],
) {
  require are_places(rankings.learners, mentor_of, places), fits(rankings.capacities, mentor_of)
  require are_best(rankings.mentors, mentor_of, learner_of),
    are_received(rankings.mentors, mentor_of, ranks)
  claim are_bounded(places), are_bounded(ranks), sides_agree(learner_of, mentor_of)

  places_are_bounded(rankings.learners, places)
  ranks_received_are_bounded(rankings, mentor_of)
  received_add_up(rankings.mentors, mentor_of, ranks)
}

pub proof fn learners_decide(rankings: Rankings, a: Pairing, b: Pairing) {
  require a.is_ranked_by(rankings), b.is_ranked_by(rankings), a.mentor_of == b.mentor_of
  claim a == b

  prove every mentor, at in a.cutoffs { at == b.cutoffs[mentor] }
}

proof fn as_many_means_all(pairing: Pairing, pairs: [Pair]) {
  require pairs.all_distinct(pair => pair.mentor), every pair in pairs { pairing.has(pair) }
  claim if pairs.size == pairing.mentor_of.count(partner => partner is not none) {
    every pair: Pair { pairs.has(pair) == pairing.has(pair) }
  }

  matched =
    range_list(0, pairing.mentor_of.size).filter(learner => pairing.mentor_of[learner] is not none)
  prove every learner, partner in pairing.mentor_of {
    matched.has(learner) == (partner is not none)
  }

  pigeonhole(pairs, pair => pair.learner, matched)
}

proof fn ranks_are_bounded(ranks: [Int?], places: [Int]) {
  require ranks.size == places.size,
    every person, given in ranks { 0 <= (given else 0) <= places[person] + 1 }
  claim 0 <= ranks.sum(given => given else 0) <= places.sum() + places.size
  claim every count in 0..=ranks.size {
    0 <= ranks[..count].sum(given => given else 0) <= ranks.sum(given => given else 0)
  }
}

proof fn received_add_up(mentors: [List<Int>], mentor_of: [Int?], ranks: [Int]) {
  require are_received(mentors, mentor_of, ranks)
  claim ranks.sum() == sum_of_ranks_received(mentors, mentor_of)
}

pub proof fn total_is_bounded(rankings: Rankings, pairing: Pairing) {
  require pairing.is_ranked_by(rankings)
  claim 0 <= total_in(rankings, pairing) <= 4 * max_choices

  received_add_up(rankings.mentors, pairing.mentor_of, pairing.ranks_received)
  places = pairing.learner_places
  prove 0
    <= sum_of_ranks(rankings.learners, pairing.mentor_of)
    <= range_list(0, places.size).sum(learner => places[learner] + 1)
}
