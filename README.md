# pairings

A Stet package that pairs mentors with learners, so that no two people would both rather have each
other. There are often many such *stable* pairings, and the usual method, deferred acceptance,
gives the one that the proposing side likes best. This package finds them all, and helps you choose.

Add it to your project with `stet add PATH/TO/pairings local/pairings`.

```stet
import local/pairings { Market }

fn main() {
  // People are numbered from 0 on each side. Each ranks the other side, best first.
  market = Market.new(
    mentors: [[0, 1, 2], [1, 2, 0], [2, 0, 1]],
    learners: [[1, 2, 0], [2, 0, 1], [0, 1, 2]],
  )

  for pair in market.lowest_total_rank().pairs() {
    Console.print("mentor {pair.mentor} has learner {pair.learner}")
  }
}
```

Either side's favorite would give the other side its last choices. This gives everyone their second:

    mentor 0 has learner 1
    mentor 1 has learner 2
    mentor 2 has learner 0

The sides may differ in size, and a ranking may leave people out. `Market.new` fails with a
`BadRanking` if one repeats someone, or names someone who doesn't exist. demo/main.stet is a longer
example, with names.

| A `Market`'s | Gives |
|-|-|
| `favorite_of(side)` | The stable pairing that the `:mentors` or the `:learners` like best. |
| `lowest_total_rank()` | The most even-handed one, whose ranks add up to the least. |
| `pairings()` | Every stable pairing, one at a time. There can be exponentially many, so stop when you've seen enough. |
| `possible_partners(side)` | For each person, their partners across all the stable pairings, best first. |
| `rotations()` | The cycles of partner exchanges that lead from the mentors' favorite to the learners', each with the earlier ones that it requires. |
| `after_rotations(numbers)` | The stable pairing that some of those lead to. It fails with a `BadSelection` if one is unknown, or lacks a requirement. |
| `audit(pairs)` | `:stable(pairing)`, or `:unstable(objections)` with every unranked pair and every two people who would rather have each other. It fails with `NotAPairing` if someone is unknown, or in two pairs. |

A `Pairing` has `pairs()`, `has(pair)`, `ranks(side)`, `side_total(side)` and `total_rank()`, and
the lists `learner_of` and `mentor_of`, which have none for someone unmatched. A rank is a position
in the ranking as you gave it, from 1 for a first choice. Unmatched people add nothing to a total.
To compare pairings from different markets, compare their `pairs()`, since `==` sees ranks too.

If several pairings have the lowest total, you get the one with the lowest worst rank, among the
people who don't get their best possible partner. If that ties too, you get the mentors' choice.

## Speed
Building a market takes time and memory roughly in proportion to the rankings' total length. With
4,000 people a side who rank everyone, that was half a second and 1 GB, and with 800,000 a side and
ten choices each, about a second. On such random rankings, the lowest total takes milliseconds more.
With very many rotations, it can take time that grows faster than the rankings do. A chain of 80,000
rotations takes a tenth of a second, but a crossed market of 2,048 a side, which has two million,
takes about 20 s, and that grows with the cube of the side. test/large.stet makes those markets.
Each step of `pairings()` takes time in proportion to the people and the rotations' sizes, at worst.

## What's proved
These hold for all rankings.
- No returned pairing leaves two people who would both rather have each other, pairs someone with a
  person they left unranked, or gives anyone two partners.
- Any pairing that does none of those things counts as stable.
- `pairings()` gives every stable pairing exactly once, starting with the mentors' favorite and
  ending with the learners'.
- The same people are unmatched in every stable pairing.
- Nobody on a side does better in any stable pairing than in that side's favorite.
- No stable pairing has a lower total than `lowest_total_rank`, and a tie is broken as above.
- `ranks` gives each partner's position in your own rankings, and the totals add those up.
- Each rotation is a cycle of exchanges whose mentors all do worse and whose learners all do better,
  and it requires only earlier ones. Once those are made, its mentors have the partners whom it says
  they leave.
- `after_rotations` makes just the selected rotations' exchanges, starting from the mentors'
  favorite. Every stable pairing comes from exactly one set of rotations, and all of them together
  lead to the learners' favorite.
- `possible_partners` lists someone exactly when some stable pairing puts the two together, once
  each and best first.
- `audit` passes exactly the stable pairings, and otherwise names exactly the unranked pairs and
  the people who would rather have each other, once each and in order of their mentors.
- `Market.new`, `audit` and `after_rotations` refuse just the input that's described above, and the
  fault that a refusal names is really there.
- Every call ends, and no method of a market, a pairing or a listing panics, apart from the two
  cases below.

src/stability.stet defines stability and ranks, src/concessions.stet the tie-break, and proved.stet
has the laws that cover several pairings or calls.

### Where the proofs stop
- `lowest_total_rank` gets a head start from `max_flow` in Stet's graph library, and it's only
  tested that `max_flow` doesn't panic. If it gave a wrong flow, the answer would be slow but right.
- `Market.new` checks on every call that neither side makes over 2^60 choices, and panics if one
  does. No machine has room for that many. It's what shows that no total can overflow.
- They say nothing of how long a call takes, or of running out of memory.

`stet add` counts a few panics, guards and loops that it can't rule out by itself. The proofs rule
out all but those above, and `stet prove deps` runs them in your project.

## What's only tested
- The order of `pairings()` between the two favorites.
- Which fault a refusal names if there are several, and its wording.
- That `lowest_total_rank` is quick: the library's flow needs no improving, and long chains of
  rotations don't take quadratic time.

The tests compare the package with a plain model, which tries every pairing of up to five people a
side and searches those of up to nine, and with published counts for larger markets.
