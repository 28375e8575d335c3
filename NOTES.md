# Notes

## Open questions about the spec
- **What is "the most even-handed" pairing?** It's taken to be the one with the lowest total rank,
  the only measure that the spec names. It isn't the one whose two sides' totals are closest, which
  is NP-hard to find.
- **Who wins a tie for the lowest total?** The pairing with the lowest worst rank, among the people
  who don't get their best possible partner. If that ties too, the mentors do.
- **Does a rank count people who don't rank you back?** It does here. A rank is a position in the
  ranking as the caller gave it. Dropping those people first could change which total is lowest.
- **Should `==` compare pairings from different markets by their pairs alone?** It doesn't here. It
  also compares everyone's rank, and how many choices each unmatched person made. So the same pairs
  can be unequal after an edit to the rankings. Compare `pairs()` to see whether anyone moved.

## Rules that must always hold
1. No returned pairing leaves two people who would both rather have each other.
2. Nobody is paired with someone they left unranked, and nobody has two partners.
3. Every stable pairing is listed exactly once.
4. The same people are unmatched in every stable pairing.
5. Nobody on a side does better in any stable pairing than in that side's favorite, and no stable
   pairing has a lower total rank than the one returned as lowest.
6. Someone is listed as a possible partner exactly when some stable pairing puts the two together.
7. An audit passes every stable pairing, and names all that's wrong with any other.
8. Each stable pairing comes from exactly one set of rotations that meets its own requirements, by
   making those rotations' exchanges in the mentors' favorite.
9. Every call ends, and no input that fits in memory makes one panic.

## Other rules
- Someone whom an audited proposal pairs with a person they left unranked would rather have anyone
  they did rank, so they can be in blocking pairs too.
- A refusal names only the first fault found. Mentors' rankings are read before learners'.
- A selection of rotations may repeat an index, which counts once.
- A rotation's `requires` may name one that another of its requirements already implies.
- `lowest_total_rank` is far slower if its flow network has over 2^30 edges, the most that the graph
  library holds. That takes hundreds of millions of ranked choices.
