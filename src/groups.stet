// Laws about a mentor's *group*, which is their learners, best first. This module has only proofs.

import ./choices { place }
import ./cutoffs { are_best, are_received }
import ./loads { load_of_nobody, sum_by_mentors }
import ./opposition { loads_are_fixed, partners_disagree }
import ./pairing { Pair, Pairing }
import ./rankings { Rankings }
import ./seating {
  holds, load, rank_given_to_partner, rank_received, sum_of_ranks, sum_of_ranks_received,
}
import ./stability { is_stable_in }
import ./sums { one_term, only_some_count }

pub spec fn follows(ranking: [Int], group: [Int]) -> Bool {
  every j in 0..group.size {
    every i in 0..j { place(ranking, group[i]) < place(ranking, group[j]) }
  }
}

pub proof fn group_follows_the_ranking(
  rankings: Rankings,
  pairing: Pairing,
  mentor: Int,
  group: [Int],
) {
  require is_stable_in(rankings, pairing),
    0 <= mentor < rankings.mentors.size,
    pairing.has_group(mentor, group)

  spec ranking = rankings.mentors[mentor]
  claim group.size == load(pairing.mentor_of, mentor) by {
    only_some_count(
      pairing.mentor_of.size,
      group,
      learner => learner,
      learner => Int(holds(pairing.mentor_of, mentor, learner)),
    )
    sum_bounds(group, learner => Int(holds(pairing.mentor_of, mentor, learner)), 1, 1)
  }

  claim every learner in group {
    pairing.rank_received(learner) == place(ranking, learner) + 1 <= ranking.size
  }

  claim follows(ranking, group)
  claim pairing.learner_of[mentor] == group.first() by {
    unfold are_best(rankings.mentors, pairing.mentor_of, pairing.learner_of)
  }

  unfold are_received(rankings.mentors, pairing.mentor_of, pairing.ranks_received)
}

// A mentor who stops sooner in one pairing has there each of their learners from the other who is
// within that cutoff. So they do as well in every position.
pub proof fn earlier_cutoff_is_better(
  rankings: Rankings,
  first: Pairing,
  second: Pairing,
  mentor: Int,
  better: [Int],
  worse: [Int],
) {
  require is_stable_in(rankings, first),
    is_stable_in(rankings, second),
    0 <= mentor < rankings.mentors.size
  require first.has_group(mentor, better), second.has_group(mentor, worse)

  spec ranking = rankings.mentors[mentor]
  claim better.size == worse.size
  claim if first.cutoffs[mentor] <= second.cutoffs[mentor] {
    every at in 0..better.size { place(ranking, better[at]) <= place(ranking, worse[at]) }
  }

  group_follows_the_ranking(rankings, first, mentor, better)
  group_follows_the_ranking(rankings, second, mentor, worse)
  loads_are_fixed(rankings, first, second, mentor)
  cutoff = first.cutoffs[mentor]
  if cutoff <= second.cutoffs[mentor] {
    prove every learner in worse {
      if place(ranking, learner) <= cutoff { first.mentor_of[learner] == mentor }
    } by {
      partners_disagree(rankings, first, second)
    }

    prove every at in 0..better.size {
      place(ranking, better[at]) <= place(ranking, worse[at])
    } by {
      leads_at(ranking, cutoff, better, worse, at)
    }
  }
}

proof fn leads_at(ranking: [Int], cutoff: Int, better: [Int], worse: [Int], at: Int) {
  require 0 <= at < better.size,
    better.size == worse.size,
    follows(ranking, better),
    follows(ranking, worse)
  require every learner in better { place(ranking, learner) <= cutoff }
  require every learner in worse { place(ranking, learner) > cutoff or better.has(learner) }
  decreases at
  claim place(ranking, better[at]) <= place(ranking, worse[at])

  if at > 0 { leads_at(ranking, cutoff, better, worse, at - 1) }
}

pub proof fn free_seat_fixes_the_group(
  rankings: Rankings,
  first: Pairing,
  second: Pairing,
  mentor: Int,
  a: [Int],
  b: [Int],
) {
  require is_stable_in(rankings, first),
    is_stable_in(rankings, second),
    0 <= mentor < rankings.mentors.size
  require first.has_group(mentor, a), second.has_group(mentor, b)
  claim a.size == b.size
  claim if a.size < rankings.capacities[mentor] { a == b }

  group_follows_the_ranking(rankings, first, mentor, a)
  loads_are_fixed(rankings, first, second, mentor)
  earlier_cutoff_is_better(rankings, first, second, mentor, a, b)
  earlier_cutoff_is_better(rankings, second, first, mentor, b, a)
}

pub proof fn pairs_follow_the_rankings(rankings: Rankings, pairing: Pairing, pairs: [Pair]) {
  require is_stable_in(rankings, pairing), every pair: Pair { pairs.has(pair) == pairing.has(pair) }
  require every j in 0..pairs.size {
    every i in 0..j { pairing.goes_before(pairs[i], pairs[j]) }
  }

  spec mentors = rankings.mentors
  spec learners = rankings.learners
  claim every j in 0..pairs.size {
    every i in 0..j {
      pairs[i].mentor < pairs[j].mentor
        or pairs[i].mentor == pairs[j].mentor
          and rank_given(mentors, pairs[i].mentor, pairs[i].learner)
            < rank_given(mentors, pairs[j].mentor, pairs[j].learner)
    }
  }

  claim sum_of_ranks_received(mentors, pairing.mentor_of)
      == pairs.sum(pair => rank_given(mentors, pair.mentor, pair.learner)) by {
    only_some_count(
      learners.size,
      pairs,
      pair => pair.learner,
      learner => rank_received(mentors, pairing.mentor_of, learner),
    )
    sum_same(
      pairs,
      pair => rank_received(mentors, pairing.mentor_of, pair.learner),
      pair => rank_given(mentors, pair.mentor, pair.learner),
    )
  }

  claim sum_of_ranks(learners, pairing.mentor_of)
      == pairs.sum(pair => rank_given(learners, pair.learner, pair.mentor)) by {
    only_some_count(
      learners.size,
      pairs,
      pair => pair.learner,
      learner => rank_given_to_partner(learners, pairing.mentor_of, learner),
    )
    prove sum_of_ranks(learners, pairing.mentor_of) == range_list(0, learners.size)
      .sum(learner => rank_given_to_partner(learners, pairing.mentor_of, learner))
    sum_same(
      pairs,
      pair => rank_given_to_partner(learners, pairing.mentor_of, pair.learner),
      pair => rank_given(learners, pair.learner, pair.mentor),
    )
  }

  prove every pair in pairs { pairs.has(pair) and pairing.has(pair) }
  prove every learner, partner in pairing.mentor_of {
    if partner is some(mentor) { pairs.has(Pair { mentor, learner }) }
  }

  unfold are_received(mentors, pairing.mentor_of, pairing.ranks_received)
}

// The rank that a person gave someone, or 0 if they gave none.
pub spec fn rank_given(rankings: [List<Int>], person: Int, other: Int) -> Int {
  claim if 0 <= person < rankings.size and place(rankings[person], other) < rankings[person].size {
    result == place(rankings[person], other) + 1
  }

  if 0 <= person < rankings.size and rankings[person].find(other) is some(at) { at + 1 } else { 0 }
}

pub proof fn unmatched_means_no_load(rankings: Rankings, pairing: Pairing, mentor: Int) {
  require is_stable_in(rankings, pairing), 0 <= mentor < rankings.mentors.size
  claim (pairing.learner_of[mentor] is none) == (load(pairing.mentor_of, mentor) == 0)

  load_of_nobody(pairing.mentor_of, mentor)
}

pub proof fn best_ranks_add_up(rankings: Rankings, pairing: Pairing) {
  require rankings.is_one_to_one(), is_stable_in(rankings, pairing)
  claim pairing.side_total(:mentors) == pairing.ranks(:mentors).sum(rank => rank else 0)

  ranks = pairing.ranks(:mentors)
  learners = range_list(0, pairing.mentor_of.size)
  prove every mentor in 0..ranks.size {
    (ranks[mentor] else 0) == learners.sum(learner => if holds(pairing.mentor_of, mentor, learner) {
      pairing.rank_received(learner)
    } else {
      0
    })
  } by {
    one_term(
      learners,
      pairing.learner_of[mentor],
      learner => if holds(pairing.mentor_of, mentor, learner) {
        pairing.rank_received(learner)
      } else {
        0
      },
    )
  }

  sum_by_mentors(
    pairing.mentor_of,
    ranks.size,
    learner => pairing.rank_received(learner),
    mentor => (ranks.get(mentor) else none) else 0,
  )
  prove pairing.ranks_received.sum() == learners.sum(learner => pairing.rank_received(learner))
}
