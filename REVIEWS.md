# Reviews

## 2027-01-06, at 17bba67
Three bugs, and no wrong answer.

### Bugs, worst first
**1. A program that calls `lowest_keeping_apart` can't be released.**
- Input: a new project whose src/main.stet is README.md's example under "Keeping some people apart",
  unchanged. Run `stet add PATH/TO/pairings local/pairings`, and then `stet release`.
- Right answer: a release, since this is a package for other programs to import. README.md's other
  two examples are released that way, and so is a caller of the older methods.
- What happened: `release: FAILED: the claim at deps/local.pairings/src/circles.stet:19 isn't
  proved`, because "the step on separation.stet:273 isn't proved. The search reached its limit".
  Every caller that was tried failed so, with either kind of market. Trying again, running
  `stet prove deps` first and copying proofs/found/ into the caller didn't help. The caller's
  `stet run`, `stet build` and `stet prove deps` pass, and so does the package's own release.

**2. Keeping one pair apart can take minutes, where the lowest total takes under a second.** On a
nearly identical market, so can the lowest total. These markets were built for the purpose, though
no ranking has over five choices. No random market was slow.
- Input A: `planned_model(costs, requires)` of tests/model.tests, with n rotations. An even i costs
  0 and requires [i - 2]. An odd i costs 1 if i < n / 2, or else -1, and requires [i - 2, i - 3].
  Leave out negative requirements. Call `lowest_total_rank()`.
- Input B: add a mentor and a learner to A, both numbered x = 2n + 3. Mentor x ranks [3, x], and
  learner x ranks [x, 3]. Put x first in mentor 3's ranking, and last in learner 3's. Keep (3, 3)
  apart.
- Right answer: the same totals, in a few seconds at most. B with no pairs takes under a second, and
  so does A with i - 1 for i - 3. The ticket asks for a few seconds on its own market of 100,000 a
  side, and README.md said that long chains don't take quadratic time.
- What happened:

  | n | People a side | A | B, no pairs | B, one pair |
  |-|-|-|-|-|
  | 25,000 | 50,000 | | 0.05 s | 4.6 s |
  | 50,000 | 100,000 | 21 s | 0.1 s | 20 s |
  | 100,000 | 200,000 | | 0.2 s | 91 s |
  | 150,000 | 300,000 | 212 s | 0.4 s | 215 s |

**3. A program that says `must terminate` can't be released with the package.**
- Input: as in 1, but README.md's first example, with `must terminate` at its top.
- Right answer: a release. README.md says that every call is proved to end, and that the proofs rule
  out the loops that `stet add` counts.
- What happened: `may-not-terminate: Can't prove that this loop ends. This is in package
  local/pairings. Its author needs to fix it`, at applications.stet:34, cut.stet:91, lattice.stet:54
  and others. A caller of the older methods fails so at 3eadb59 too, before the last ticket. The
  package's own release passes, with `must terminate` in pairings.stet.

### For the owner to decide
- **A request of the ticket's size is usually refused as `:impossible`, and no pair is named.** This
  is NOTES.md's open question. With 50,000 learners who each rank ten of 500 mentors at random, and
  capacities of 100, that was the answer to 159 of 200 requests of 1,000 random pairs. When the pairs
  had ranked each other, it was the answer to 22 of 200 requests of one pair, 115 of ten, and all 200
  of 1,000. Refusing keeps the spec's rule of stability, but the organizer isn't told what to give up.
- **README.md's way to part them anyway can leave people unmatched, and it doesn't say so.** If both
  sides rank [[0,1], [1,0]], striking out (0,0) leaves mentor 0 and learner 0 with nobody.

### What else was tried
All of it went through a separate program that added the package with `stet add`.
- 6,000 markets of up to seven mentors and nine learners, against a brute force written from
  README.md. They had empty sides, one-sided choices, opposed rankings, and capacities from 0 to the
  largest integer. The listing, its two ends, the lowest total and the possible partners all agreed.
- 60,000 requests on those, with repeats, unranked pairs and unknown people at both ends of the
  integers. 1,681 had a tie and 19,516 were impossible. All agreed, as did an audit of each.
- Speed with 50,000 learners and 4 to 50,000 mentors, on random, opposed and local rankings, and on
  rings, grids and crossed markets. The lowest total took under a second, and so did 1,000 pairs
  where they were tried. A million learners for four mentors took under 5 s.
- README.md's three examples print what it says.
- Each thing that README.md calls proved was read against its claims, and none says too much.
