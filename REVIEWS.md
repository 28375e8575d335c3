# Reviews

## 2027-01-06, at 17bba67
Three bugs, and no wrong answer.

### Bugs, worst first
**1. A program that calls `lowest_keeping_apart` can't be released.**
- Input: a new project whose src/main.stet is README.md's example under "Keeping some people apart",
  unchanged. Run `stet add PATH/TO/pairings local/pairings`, and then `stet release`.
- Right answer: a release, since this is a package for other programs to import. README.md's other
  two examples are released that way, and so is a caller of the older methods.
- What happened: `release: FAILED: the claim at deps/local.pairings/src/circles.stet:19 isn't
  proved`, because "the step on separation.stet:273 isn't proved. The search reached its limit".
  Every caller that was tried failed so, with either kind of market. Trying again, running
  `stet prove deps` first and copying proofs/found/ into the caller didn't help. The caller's
  `stet run`, `stet build` and `stet prove deps` pass, and so does the package's own release.

**2. Keeping one pair apart can take minutes, where the lowest total takes under a second.** On a
nearly identical market, so can the lowest total. These markets were built for the purpose, though
no ranking has over five choices. No random market was slow.
- Input A: `planned_model(costs, requires)` of tests/model.tests, with n rotations. An even i costs
  0 and requires [i - 2]. An odd i costs 1 if i < n / 2, or else -1, and requires [i - 2, i - 3].
  Leave out negative requirements. Call `lowest_total_rank()`.
- Input B: add a mentor and a learner to A, both numbered x = 2n + 3. Mentor x ranks [3, x], and
  learner x ranks [x, 3]. Put x first in mentor 3's ranking, and last in learner 3's. Keep (3, 3)
  apart.
- Right answer: the same totals, in a few seconds at most. B with no pairs takes under a second, and
  so does A with i - 1 for i - 3. The ticket asks for a few seconds on its own market of 100,000 a
  side, and README.md said that long chains don't take quadratic time.
- What happened:

  | n | People a side | A | B, no pairs | B, one pair |
  |-|-|-|-|-|
  | 25,000 | 50,000 | | 0.05 s | 4.6 s |
  | 50,000 | 100,000 | 21 s | 0.1 s | 20 s |
  | 100,000 | 200,000 | | 0.2 s | 91 s |
  | 150,000 | 300,000 | 212 s | 0.4 s | 215 s |

**3. A program that says `must terminate` can't be released with the package.**
- Input: as in 1, but README.md's first example, with `must terminate` at its top.
- Right answer: a release. README.md says that every call is proved to end, and that the proofs rule
  out the loops that `stet add` counts.
- What happened: `may-not-terminate: Can't prove that this loop ends. This is in package
  local/pairings. Its author needs to fix it`, at applications.stet:34, cut.stet:91, lattice.stet:54
  and others. A caller of the older methods fails so at 3eadb59 too, before the last ticket. The
  package's own release passes, with `must terminate` in pairings.stet.

### For the owner to decide
- **A request of the ticket's size is usually refused as `:impossible`, and no pair is named.** This
  is NOTES.md's open question. With 50,000 learners who each rank ten of 500 mentors at random, and
  capacities of 100, that was the answer to 159 of 200 requests of 1,000 random pairs. When the pairs
  had ranked each other, it was the answer to 22 of 200 requests of one pair, 115 of ten, and all 200
  of 1,000. Refusing keeps the spec's rule of stability, but the organizer isn't told what to give up.
- **README.md's way to part them anyway can leave people unmatched, and it doesn't say so.** If both
  sides rank [[0,1], [1,0]], striking out (0,0) leaves mentor 0 and learner 0 with nobody.

### What else was tried
All of it went through a separate program that added the package with `stet add`.
- 6,000 markets of up to seven mentors and nine learners, against a brute force written from
  README.md. They had empty sides, one-sided choices, opposed rankings, and capacities from 0 to the
  largest integer. The listing, its two ends, the lowest total and the possible partners all agreed.
- 60,000 requests on those, with repeats, unranked pairs and unknown people at both ends of the
  integers. 1,681 had a tie and 19,516 were impossible. All agreed, as did an audit of each.
- Speed with 50,000 learners and 4 to 50,000 mentors, on random, opposed and local rankings, and on
  rings, grids and crossed markets. The lowest total took under a second, and so did 1,000 pairs
  where they were tried. A million learners for four mentors took under 5 s.
- README.md's three examples print what it says.
- Each thing that README.md calls proved was read against its claims, and none says too much.

## 2027-01-07, at 6614028
One small bug, and no wrong pairing. The code hasn't changed since the review above, so its three
bugs stand. They weren't tried again.

### Bug
**README.md's way to compare pairings says that two differ when they have the same pairs.** It says
"To compare pairings from different markets, compare their `pairs()`", which fails with capacities.
- Input: `a` is the lowest total of `CapacityMarket.new([[0, 1]], [[0], [0]], [2])`. `b` is the same,
  but the mentor ranks [1, 0]. Ask whether `a.pairs() == b.pairs()`.
- Right answer: true. The mentor has both learners in each, and README.md offers this as the
  comparison that doesn't see ranks.
- What happened: false, for (0,0), (0,1) against (0,1), (0,0). It's false too for README.md's own
  example of capacities, if mentor 1's ranking becomes [4, 1, 0, 2, 3]. So an organizer who runs a
  market again after such an edit is told that the pairing changed, though nobody moved.
  `a.mentor_of == b.mentor_of` is true in both cases.

### For the owner to decide
- **A module that says `must not panic` can't be released if it calls most of the package's
  methods,** and README.md's list of releases that fail leaves this out. One such module is just
  `pub fn total(p: Pairing) -> Int { p.total_rank() }`, which `stet release` rejects with
  "`total_rank` may panic". So it does for `pairs`, `learners_by_mentor`, `ranks`, `rotations`,
  `possible_partners`, `audit`, `after_rotations` and a listing's `next`, though they're proved not
  to. `has` and `favorite_of` pass. All of them are released if the caller writes
  `claim never panics` in place of that line, or `must only panic explicitly`.
- **A crossed market of 4,096 a side takes 109 s** for the lowest total, and as long again for each
  request to keep a pair apart. It was built in 3 s. README.md's "Speed" warns of that growth.

### What else was tried
Apart from the last item, it all went through separate programs that imported the package.
- 6,743 markets with capacities, of 4 to 12 active mentors and up to 62 learners, against a model in
  Python that uses no rotations. The listings agreed, and so did 209,033 requests to keep pairs
  apart, of which 3,198 had a tie and 77,614 were impossible.
- Known answers: one mentor with 100,001 possible learners, kept from none, half or all but one of
  them, and a ring of 1,500 a side with 2.2 million pairs kept apart. Each was right, in under 1 s.
- The package at 2ee7cce, before capacities, against today's, on 3,000 markets of up to 24 a side.
  The lowest totals, rotations, possible partners, first 200 listed pairings, audits and their
  refusals were the same, and in the same order.
- The times of every method on some 50 more large markets: chains with other costs, renumbered or
  with the sides swapped, trees, grids, rings, identical rankings, and capacities whose totals pass
  2^32. Apart from the crossed markets of 2,048 and 4,096 a side, no call took over about 4 s.
- The wording of refusals, a listing that's copied partway, and one market shared by four tasks.
- Releasing a caller of every method of a `CapacityMarket` but `lowest_keeping_apart`, and one whose
  own claims use `is_stable`. Both passed.
- The package's tests, built as JavaScript and as Wasm. All 106 passed in each.
