# Notes

## Rules that must always hold
1. No returned pairing leaves two people who would both rather have each other. A mentor would
   rather have a learner whom they ranked if they have a free seat, or hold someone whom they
   ranked lower or left unranked.
2. Nobody is paired with someone they left unranked, no learner has two mentors, and no mentor is
   over capacity.
3. Every stable pairing is listed exactly once. Each comes from exactly one set of rotations that
   meets its own requirements, by making those rotations' exchanges in the mentors' favorite.
4. The same people are unmatched in every stable pairing. Each mentor has equally many learners in
   all of them, and a mentor with a free seat has the very same learners.
5. Nobody on a side does better in any stable pairing than in that side's favorite. For a mentor,
   that goes for their best learner, their second best and so on.
6. The pairing that's returned as lowest has none of the pairs that were to be kept apart, and no
   stable pairing without them has a lower total. A tie is measured against the whole market's two
   favorites. `lowest_total_rank` gives the answer for no pairs.
7. Stability comes first, so a request to keep pairs apart is refused if every stable pairing has
   one of them. A pair is to blame by itself exactly when it's in every stable pairing.
8. Someone is listed as a possible partner exactly when some stable pairing puts the two together.
9. An audit passes every stable pairing, and names all that's wrong with any other.
10. In a `Market`, every capacity is 1. With those capacities, a `CapacityMarket` has the same
    pairings and rotations, in the same order.
11. README.md's way to compare pairings says that two are the same exactly when they have the same
    pairs.
12. Every call ends, and no input that fits in memory makes one panic.
13. A program that adds the package can be released, whichever calls it makes, and even if it says
    `must terminate` or `must only panic explicitly`.

## Other rules
- A refusal names only the first fault found.
  - Mentors' rankings are read before learners'.
  - An audit reads the pairs in the order given. Within a pair, a `Market` looks for a mentor who is
    unknown or came before, and then for such a learner. A `CapacityMarket` looks for an unknown
    mentor, then for a learner who is unknown or came before, and then for a mentor over capacity.
  - A selection is read in the order given for an unknown rotation, and then in the order of
    `rotations()` for one that lacks a requirement.
- Someone whom an audited proposal pairs with a person they left unranked would rather have anyone
  they did rank, so they can be in blocking pairs too.
- A mentor whose capacity is 0 is in no blocking pair, but still counts in learners' ranks.
- README.md's way to find the pairs to blame names one as often as the request does.
- A selection of rotations may repeat an index, which counts once.
- A rotation's `requires` may name one that another of its requirements already implies.
- A copy of a listing carries on from where it was copied, whatever the original does next.
- `lowest_total_rank` and `lowest_keeping_apart` are far slower if their flow network has over 2^30
  edges, the most that the graph library holds. That takes hundreds of millions of ranked choices.
