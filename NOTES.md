# Notes

## Rules that must always hold
1. No returned pairing leaves two people who would both rather have each other. A mentor would
   rather have a learner whom they ranked if they have a free place, or hold someone whom they
   ranked lower or left unranked.
2. Nobody is paired with someone they left unranked, no learner has two mentors, and no mentor is
   over capacity. In a `Market`, every capacity is 1.
3. Every stable pairing is listed exactly once.
4. The same people are unmatched in every stable pairing. Each mentor has equally many learners in
   all of them, and a mentor with a free place has the very same learners.
5. Nobody on a side does better in any stable pairing than in that side's favorite. For a mentor,
   that goes for their best learner, their second best and so on. No stable pairing has a lower
   total rank than the one returned as lowest.
6. Someone is listed as a possible partner exactly when some stable pairing puts the two together.
7. An audit passes every stable pairing, and names all that's wrong with any other.
8. Each stable pairing comes from exactly one set of rotations that meets its own requirements, by
   making those rotations' exchanges in the mentors' favorite.
9. Every call ends, and no input that fits in memory makes one panic.
10. With every capacity 1, a `CapacityMarket` has a `Market`'s pairings and rotations, in its order.
11. A pairing that was asked to keep some pairs apart has none of them. No stable pairing without
    them has a lower total, and a tie is measured against the whole market's two favorites.
12. With no pairs to keep apart, the answer is `lowest_total_rank`'s.
13. Asking to keep pairs apart changes none of the market's other answers.
14. Stability comes first, so a request is refused if every stable pairing has one of its pairs. A
    pair is to blame by itself exactly when it's in every stable pairing.
15. A program that adds the package can be released, whichever calls it makes, and even if it says
    `must terminate`.
16. README.md's way to compare pairings says that two are the same exactly when they have the same
    pairs.

## Other rules
- Someone whom an audited proposal pairs with a person they left unranked would rather have anyone
  they did rank, so they can be in blocking pairs too.
- A refusal names only the first fault found. Mentors' rankings are read before learners', then the
  number of capacities, and then each capacity.
- An audit reads the pairs in the order given. Within a pair, a `CapacityMarket` looks for someone
  unknown, then for a learner who came before, and then for a mentor over capacity.
- An audit's objections come in order of their mentors. Within a mentor, blocking pairs follow that
  mentor's ranking, and unranked pairs go by learner number.
- A mentor whose capacity is 0 is in no blocking pair, but still counts in learners' ranks.
- An `:impossible` refusal names no pair itself. README.md's way to find the pairs to blame names one
  as often as the request does.
- A selection of rotations may repeat an index, which counts once.
- A rotation's `requires` may name one that another of its requirements already implies.
- `lowest_total_rank` and `lowest_keeping_apart` are far slower if their flow network has over 2^30
  edges, the most that the graph library holds. That takes hundreds of millions of ranked choices.
