# pairings

A Stet package that pairs mentors with learners, so that no two people would both rather have each
other. There are often many such *stable* pairings, and the usual method, deferred acceptance,
gives the one that the proposing side likes best. This package finds them all, and helps you choose.

Add it to your project with `stet add PATH/TO/pairings local/pairings`.

```stet
import local/pairings { Market }

fn main() {
  // People are numbered from 0 on each side. Each ranks the other side, best first.
  market = Market.new(
    mentors: [[0, 1, 2], [1, 2, 0], [2, 0, 1]],
    learners: [[1, 2, 0], [2, 0, 1], [0, 1, 2]],
  )

  for pair in market.lowest_total_rank().pairs() {
    Console.print("mentor {pair.mentor} has learner {pair.learner}")
  }
}
```

Either side's favorite would give the other side its last choices. This gives everyone their second:

    mentor 0 has learner 1
    mentor 1 has learner 2
    mentor 2 has learner 0

The sides may differ in size, and a ranking may leave people out. `Market.new` fails with a
`BadRanking` if one repeats someone, or names someone who doesn't exist. demo/main.stet is a longer
example, with names.

| A `Market`'s | Gives |
|-|-|
| `favorite_of(side)` | The stable pairing that the `:mentors` or the `:learners` like best. |
| `lowest_total_rank()` | The most even-handed one, whose ranks add up to the least. |
| `lowest_keeping_apart(pairs)` | The most even-handed one that has none of those pairs. It fails with a `BadSeparation` if someone is unknown, or there's no such pairing. |
| `pairings()` | Every stable pairing, one at a time. There can be exponentially many, so stop when you've seen enough. |
| `possible_partners(side)` | For each person, their partners across all the stable pairings, best first. |
| `rotations()` | The cycles of partner exchanges that lead from the mentors' favorite to the learners', each with the earlier ones that it requires. |
| `after_rotations(numbers)` | The stable pairing that some of those lead to. It fails with a `BadSelection` if one is unknown, or lacks a requirement. |
| `audit(pairs)` | `:stable(pairing)`, or `:unstable(objections)` with every unranked pair and every two people who would rather have each other. It fails with `NotAPairing` if someone is unknown, or in two pairs. |

A `Pairing` has `pairs()`, `has(pair)`, `ranks(side)`, `side_total(side)` and `total_rank()`, and
the lists `learner_of` and `mentor_of`, which have none for someone unmatched. A rank is a position
in the ranking as you gave it, from 1 for a first choice. Unmatched people add nothing to a total.

If several pairings have the lowest total, you get the one with the lowest worst rank, among the
people who don't get their best possible partner. If that ties too, you get the mentors' choice.

## Mentors who take several learners
A `CapacityMarket` also takes each mentor's capacity, which is the most learners that they take,
from 0 to the largest integer. A learner still has one mentor at most.

```stet
import local/pairings { CapacityMarket }

fn main() {
  market = CapacityMarket.new(
    mentors: [[0, 1, 2, 3, 4], [0, 1, 4, 2, 3], [4, 3, 2, 0, 1]],
    learners: [[2, 1, 0], [2, 0, 1], [2, 1, 0], [1, 0, 2], [0, 1, 2]],
    capacities: [2, 2, 1],
  )

  for mentor, learners in market.lowest_total_rank().learners_by_mentor() {
    Console.print("mentor {mentor} has learners {learners}")
  }
}
```

    mentor 0 has learners [1, 3]
    mentor 1 has learners [0, 4]
    mentor 2 has learners [2]

It has all of a `Market`'s methods, and returns the same types.
- A mentor would rather have a learner whom they ranked if they have a free seat, or hold someone
  whom they ranked lower or left unranked.
- A pairing's `learners_by_mentor()` and `ranks_by_mentor()` give each mentor's learners and their
  ranks, best first. `pairs()` goes by mentor and then in that order. `learner_of` and
  `ranks(:mentors)` show just each mentor's best.
- Each pair adds both people's ranks to the total, and a free seat adds nothing. In a tie, a mentor
  counts their worst learner, unless they have the same learners as in the mentors' favorite.
- In a rotation, each mentor leaves one learner, who needn't be their worst, and joins one.
- `CapacityMarket.new` fails with a `BadRanking`, or else with `BadCapacities` if there isn't one
  for each mentor (`:wrong_count`), or one is `:negative`.
- `audit` fails with `NotAPairing` if someone is unknown or a learner is in two pairs, and with
  `OverCapacity` if a mentor is in too many.

## Keeping some people apart
If a mentor and a learner shouldn't be together, ask either kind of market to keep them apart.

```stet
import local/pairings { Market, Pair }

fn main() {
  market = Market.new(
    mentors: [[0, 1], [1, 0], [2, 3], [3, 2]],
    learners: [[1, 0], [0, 1], [3, 2], [2, 3]],
  )

  pairing = market.lowest_keeping_apart([Pair { mentor: 2, learner: 2 }])
  Console.print("{pairing.learners_by_mentor()} with a total of {pairing.total_rank()}")
}
```

    [[0], [1], [3], [2]] with a total of 12

The answer is one of the market's own stable pairings: the one with the lowest total, of those that
have none of the pairs. Ranks are still positions in your rankings, and a tie is broken as above,
against the market's usual two favorites. The pairs may come in any order, may repeat, and may name
people who didn't rank each other. A request fails with a `BadSeparation`, which is one of these:
- `:unknown(UnknownPerson { side, person })` names the first person who doesn't exist, reading the
  pairs in order, mentor before learner. That's reported before anything else.
- `:impossible` says that every stable pairing has at least one of the pairs, as when two people are
  each other's first choices. To part them anyway, make a new market whose rankings leave those
  pairs out. Its pairings won't be stable by the rankings that you began with.

### What to give up
A pair is to blame by itself if it's in every stable pairing, which is just when both sides'
favorites have it. This finds those pairs in the order that you gave them, in either kind of market.

```stet
import local/pairings { Market, Pair }

fn main() {
  market = Market.new(mentors: [[0, 1], [1, 0], [2]], learners: [[1, 0], [0, 1], [2]])
  apart = [Pair { mentor: 0, learner: 0 }, Pair { mentor: 2, learner: 2 }]

  pairing = market.lowest_keeping_apart(apart) catch :impossible {
    // Each of these calls copies a pairing, so make them once, and not for each pair.
    (first, last) = (market.favorite_of(:mentors), market.favorite_of(:learners))
    to_blame = apart.filter(pair => first.has(pair) and last.has(pair))
    for pair in to_blame {
      Console.print("mentor {pair.mentor} and learner {pair.learner} can't be kept apart")
    }

    if to_blame.is_empty() { Console.print("no one pair is to blame") }
    return
  }

  Console.print("{pairing.learners_by_mentor()}")
}
```

    mentor 2 and learner 2 can't be kept apart

You have to give up every pair that's named. If none is, no one pair is to blame, and it takes
several together to rule out every stable pairing, as (0, 0) and (0, 1) would here. That can also be
so of the pairs that are left once you've given up the named ones.

## Comparing pairings
To ask whether two pairings have the same pairs, compare their `pairs()` as Sets. That works across
markets of either kind, whatever the ranks and however many people are unmatched. Comparing the
pairings themselves with `==` sees both of those, and the order of `pairs()` follows the ranks.

```stet
import local/pairings { CapacityMarket }

fn main() {
  // The mentor changes their mind, and a third learner joins, who ranks nobody.
  before = CapacityMarket.new([[0, 1]], [[0], [0]], [2]).lowest_total_rank()
  after = CapacityMarket.new([[1, 0]], [[0], [0], []], [2]).lowest_total_rank()

  is_same = Set.of(before.pairs()) == Set.of(after.pairs())
  Console.print(if is_same { "nobody moved" } else { "somebody moved" })
}
```

    nobody moved

## Speed
Building a market takes time and memory roughly in proportion to the rankings' total length. With
4,000 people a side who rank everyone, that was half a second and 1 GB, and with 800,000 a side and
ten choices each, about a second. On such random rankings, the lowest total takes milliseconds more.
With very many rotations, it can take time that grows faster than the rankings do. A chain of 80,000
rotations takes a tenth of a second, but a crossed market of 2,048 a side, which has two million,
takes about 20 s, and that grows with the cube of the side. test/large.stet makes those markets.
Each step of `pairings()` takes time in proportion to the people and the rotations' sizes, at worst.

Large capacities are cheap. With 50,000 learners who each rank ten of 500 mentors, building
the market and finding the lowest total take under a tenth of a second and 100 MB, whether every
capacity is 100 or the largest integer. With capacities, a step of `pairings()` may also read the
rankings of the mentors whom it moves, and `pairs()` and the `_by_mentor` methods sort on each call.

Keeping 1,000 pairs apart takes under a tenth of a second among those 50,000 learners, or among
100,000 people a side with two choices each. On most markets, a request takes about as long as the
lowest total does, plus time in proportion to its pairs. Finding which of 1,000 pairs are to blame
for a refusal takes under a millisecond among those 50,000 learners.

A few long chains of rotations that depend on each other are quick too. With two of them among
100,000 people a side, either call takes a tenth of a second, and with 300,000, under half a second.

Either call can still be slow if the rotations form very many chains that depend on each other, and
its time then grows faster than the market does. Crossed markets are one such kind. Grids of
rotations are another: one of 100 by 600, among 120,000 people a side, can take 4 s.

## What's proved
These hold for a `Market`, whatever the rankings.
- No returned pairing leaves two people who would both rather have each other, pairs someone with a
  person they left unranked, or gives anyone two partners.
- Any pairing that does none of those things counts as stable.
- `pairings()` gives every stable pairing exactly once, starting with the mentors' favorite and
  ending with the learners'. A loop over it ends.
- The same people are unmatched in every stable pairing.
- Nobody on a side does better in any stable pairing than in that side's favorite.
- No stable pairing has a lower total than `lowest_total_rank`, and a tie is broken as above.
- `ranks` gives each partner's position in your own rankings, and the totals add those up.
- Each rotation is a cycle of exchanges whose mentors all do worse and whose learners all do better,
  and it requires only earlier ones. Once those are made, its mentors have the partners whom it says
  they leave.
- `after_rotations` makes just the selected rotations' exchanges, starting from the mentors'
  favorite. Every stable pairing comes from exactly one set of rotations, and all of them together
  lead to the learners' favorite.
- `possible_partners` lists someone exactly when some stable pairing puts the two together, once
  each and best first.
- `audit` passes exactly the stable pairings, and otherwise names exactly the unranked pairs and
  the people who would rather have each other, once each and in order of their mentors.
- `Market.new`, `audit` and `after_rotations` refuse just the input that's described above, and the
  fault that a refusal names is really there.
- Every call ends, and no method of a market, a pairing or a listing panics, apart from the
  cases below.

All of that is proved of a `CapacityMarket` too, whatever the capacities, except that a mentor may
have several partners, and totals, ties and refusals are as its section says. So is this:
- No returned pairing puts a mentor over capacity.
- Each mentor has equally many learners in every stable pairing, and a mentor with a free seat has
  the very same learners in all of them.
- In the mentors' favorite, each mentor's best learner, second best and so on are as good as in any
  stable pairing.
- `learners_by_mentor` and `pairs` give just each mentor's learners, best first, `ranks_by_mentor`
  gives their positions in your rankings, and `learner_of` has the first of them.
- Each side's total adds up that side's ranks over all the pairs.
- Within a mentor, an audit's blocking pairs follow that mentor's ranking, and its unranked pairs go
  by learner number.
- A bad ranking is reported before the wrong number of capacities, and that before the first
  negative one.

These hold for `lowest_keeping_apart`, in either kind of market and whatever the pairs.
- Its pairing is stable, and has none of the pairs.
- No stable pairing without them has a lower total, and a tie is broken as above.
- It refuses just when someone is unknown or no stable pairing will do, and the refusal is the one
  that's described above.
- With no pairs, it gives `lowest_total_rank`'s pairing.
- The pairs' order, repeats, and pairs who didn't rank each other don't change the pairing, or
  whether there is one.
- Both favorites have a pair exactly when every stable pairing does. A request that has such a pair
  is never answered, and any other pair of people who exist can be kept apart by itself.

It only reads the market, as the compiler checks, so asking changes none of the other answers.

For any two pairings, the Sets of their `pairs()` are equal exactly when they have the same pairs.

src/stability.stet defines stability and ranks, and src/concessions.stet the tie-break. proved.stet
and proved_capacities.stet have the laws that cover several pairings or calls.

### Where the proofs stop
- `lowest_total_rank` and `lowest_keeping_apart` use Stet's graph library for speed, and it's only
  tested that the library doesn't panic. A wrong result from it would make them slow, but not wrong.
- `lowest_keeping_apart` has room for 2^32 - 1 different pairs.
- Building a market checks on every call that neither side makes over 2^60 choices, and panics if
  one does. No machine has room for that many. It's what shows that no total can overflow.
- For the same reason, `CapacityMarket.new` has one more refusal. It fails with `:too_large` if the
  mentors' ranks could add up to over 2^60, which takes rankings with over a billion choices.
- They say nothing of how long a call takes, or of running out of memory.

`stet add` counts a few panics, guards and loops that it can't rule out by itself. The proofs rule
out all but those above, and `stet prove deps` runs them in your project. Your own `stet release`
repeats the ones that it needs, which may take half a minute the first time. Your program may say
`must terminate`, and still loop over `pairings()`.

## What's only tested
- The order of `pairings()` between the two favorites.
- That with every capacity 1, a `CapacityMarket` has a `Market`'s order of pairings and its
  rotations. They run the same code.
- Which fault a refusal names if there are several, apart from the order above, and its wording.
- That a new project can release each example here, and a program that calls every method, with or
  without `must terminate`. The scripts for that are in slow/.
- That large capacities are quick. Their memory was only measured by hand.
- That `lowest_total_rank` and `lowest_keeping_apart` are quick on some large markets, such as random
  ones and a few long chains of rotations. They're slow on others, as "Speed" says.

The tests compare the package with a plain model, which tries every pairing of up to five people a
side and searches those of up to nine, and with published counts for larger markets. With
capacities, the model tries every pairing of up to four mentors and six learners.
