# pairings

This Stet package pairs mentors with learners, so that no two people would both rather have each
other. There are often many such *stable* pairings, and the usual method, deferred acceptance,
gives the one that the proposing side likes best. This package finds them all, and helps you choose.

Add it to your project with `stet add PATH/TO/pairings local/pairings`. Then put this in
src/main.stet, and run `stet run`.

```stet
import local/pairings { Market }

fn main() {
  // People are numbered from 0 on each side. Each ranks the other side, best first.
  market = Market.new(
    mentors: [[0, 1, 2], [1, 2, 0], [2, 0, 1]],
    learners: [[1, 2, 0], [2, 0, 1], [0, 1, 2]],
  )

  for pair in market.lowest_total_rank().pairs() {
    Console.print("mentor {pair.mentor} has learner {pair.learner}")
  }
}
```

Either side's favorite would give the other side its last choices. This gives everyone their second:

    mentor 0 has learner 1
    mentor 1 has learner 2
    mentor 2 has learner 0

demo/main.stet is a longer example, with names.

## Making a market
In a `Market`, each mentor takes one learner at most. A `CapacityMarket` also takes each mentor's
capacity, which is how many *seats* they have for learners, from 0 to the largest integer. Both
kinds have the same methods and return the same types, and in both a learner has one mentor at most.

```stet
import local/pairings { CapacityMarket }

fn main() {
  market = CapacityMarket.new(
    mentors: [[0, 1, 2, 3, 4], [0, 1, 4, 2, 3], [4, 3, 2, 0, 1]],
    learners: [[2, 1, 0], [2, 0, 1], [2, 1, 0], [1, 0, 2], [0, 1, 2]],
    capacities: [2, 2, 1],
  )

  for mentor, learners in market.lowest_total_rank().learners_by_mentor() {
    Console.print("mentor {mentor} has learners {learners}")
  }
}
```

    mentor 0 has learners [1, 3]
    mentor 1 has learners [0, 4]
    mentor 2 has learners [2]

The sides may differ in size, and a ranking may leave people out. `new` fails with a `BadRanking` if
one repeats someone, or names someone who doesn't exist. Otherwise `CapacityMarket.new` fails with
`BadCapacities` if there isn't one for each mentor (`:wrong_count`), or else with the first that's
`:negative`.

## Asking a market
| Method | What it gives |
|-|-|
| `favorite_of(side)` | The stable pairing that the `:mentors` or the `:learners` like best. |
| `lowest_total_rank()` | The most even-handed one, whose ranks add up to the least. |
| `lowest_keeping_apart(pairs)` | The most even-handed one that has none of those pairs, as "Keeping some people apart" explains. |
| `pairings()` | Every stable pairing, one at a time. There can be exponentially many, so stop when you've seen enough. |
| `possible_partners(side)` | For each person, their partners across all the stable pairings, best first. |
| `rotations()` | The cycles of partner exchanges that lead from the mentors' favorite to the learners', each with the earlier ones that it requires. |
| `after_rotations(numbers)` | The stable pairing that some of those lead to. It fails with a `BadSelection` if one is unknown, or lacks a requirement. |
| `audit(pairs)` | `:stable(pairing)`, or `:unstable(objections)` with every unranked pair and every two people who would rather have each other. |

**Stability.** A mentor would rather have a learner whom they ranked if they have a free seat, or
hold someone whom they ranked lower or left unranked. The same goes for a learner, with one seat.

**Ranks and totals.** A rank is a position in the ranking as you gave it, from 1 for a first choice.
Each pair adds both people's ranks to the total. Unmatched people and free seats add nothing.

**Ties.** If several pairings have the lowest total, you get the one with the lowest worst rank,
among the people whose partners aren't those of their own side's favorite. A mentor counts their
worst learner. If that ties too, you get the mentors' choice.

**Rotations.** Each mentor in a rotation leaves one learner, who needn't be their worst, and joins
another.

**Audits.** Objections come in order of their mentors. Within a mentor, blocking pairs follow that
mentor's ranking, and unranked pairs go by learner number. An audit fails with `NotAPairing` if
someone is unknown, or a learner is in two pairs. If a mentor is in too many, a `Market` fails with
`NotAPairing` too, and a `CapacityMarket` with `OverCapacity`.

## Reading a pairing
A `Pairing` has `pairs()`, `has(pair)`, `ranks(side)`, `side_total(side)` and `total_rank()`, and
the lists `learner_of` and `mentor_of`, which have none for someone unmatched. Its
`learners_by_mentor()` and `ranks_by_mentor()` give each mentor's learners and their ranks, best
first. `pairs()` goes by mentor and then in that order. `learner_of` and `ranks(:mentors)` show just
each mentor's best.

To ask whether two pairings have the same pairs, compare their `pairs()` as Sets. That works across
markets of either kind, whatever the ranks and however many people are unmatched. Comparing the
pairings themselves with `==` sees both of those, and the order of `pairs()` follows the ranks.

```stet
import local/pairings { CapacityMarket }

fn main() {
  // The mentor changes their mind, and a third learner joins, who ranks nobody.
  before = CapacityMarket.new([[0, 1]], [[0], [0]], [2]).lowest_total_rank()
  after = CapacityMarket.new([[1, 0]], [[0], [0], []], [2]).lowest_total_rank()

  is_same = Set.of(before.pairs()) == Set.of(after.pairs())
  Console.print(if is_same { "nobody moved" } else { "somebody moved" })
}
```

    nobody moved

## Keeping some people apart
If a mentor and a learner shouldn't be together, ask the market to keep them apart.

```stet
import local/pairings { Market, Pair }

fn main() {
  market = Market.new(
    mentors: [[0, 1], [1, 0], [2, 3], [3, 2]],
    learners: [[1, 0], [0, 1], [3, 2], [2, 3]],
  )

  pairing = market.lowest_keeping_apart([Pair { mentor: 2, learner: 2 }])
  Console.print("{pairing.learners_by_mentor()} with a total of {pairing.total_rank()}")
}
```

    [[0], [1], [3], [2]] with a total of 12

The answer is one of the market's own stable pairings: the one with the lowest total, of those that
have none of the pairs. Ranks are still positions in your rankings, and a tie is broken as above,
against the market's usual two favorites. The pairs may come in any order, may repeat, and may name
people who didn't rank each other. A request fails with a `BadSeparation`, which is one of these:
- `:unknown(UnknownPerson { side, person })` names the first person who doesn't exist, reading the
  pairs in order, mentor before learner. That's reported before anything else.
- `:impossible` says that every stable pairing has at least one of the pairs, as when two people are
  each other's first choices. To part them anyway, make a new market whose rankings leave those
  pairs out. Its pairings won't be stable by the rankings that you began with, and may leave people
  unmatched. If both sides rank [[0, 1], [1, 0]], striking out (0, 0) leaves those two with nobody.

### What to give up
A pair is to blame by itself if it's in every stable pairing, which is just when both sides'
favorites have it. This finds those pairs in the order that you gave them.

```stet
import local/pairings { Market, Pair }

fn main() {
  market = Market.new(mentors: [[0, 1], [1, 0], [2]], learners: [[1, 0], [0, 1], [2]])
  apart = [Pair { mentor: 0, learner: 0 }, Pair { mentor: 2, learner: 2 }]

  pairing = market.lowest_keeping_apart(apart) catch :impossible {
    // Each of these calls copies a pairing, so make them once, and not for each pair.
    (first, last) = (market.favorite_of(:mentors), market.favorite_of(:learners))
    to_blame = apart.filter(pair => first.has(pair) and last.has(pair))
    for pair in to_blame {
      Console.print("mentor {pair.mentor} and learner {pair.learner} can't be kept apart")
    }

    if to_blame.is_empty() { Console.print("no one pair is to blame") }
    return
  }

  Console.print("{pairing.learners_by_mentor()}")
}
```

    mentor 2 and learner 2 can't be kept apart

You have to give up every pair that's named. If none is, no one pair is to blame, and it takes
several together to rule out every stable pairing, as (0, 0) and (0, 1) would here. That can also be
so of the pairs that are left once you've given up the named ones.

## Speed
Building a market takes time and memory roughly in proportion to the rankings' total length, however
large the capacities are. On random rankings, the lowest total takes milliseconds more. Keeping
pairs apart usually takes about as long as the lowest total does, plus time in proportion to the
pairs. Here are some measured times. test/large.stet makes all of these markets but the grid.

| Market | Work | Time |
|-|-|-|
| 4,000 a side, who rank everyone | Building it | Half a second, and 1 GB |
| 800,000 a side, with ten choices each | Building it | About a second |
| 50,000 learners who each rank ten of 500 mentors, with capacities of 100 or the largest integer | Building it and finding the lowest total, or keeping 1,000 pairs apart | Under 0.1 s, and the first needs under 100 MB |
| The same | Finding which of 1,000 pairs are to blame | Under a millisecond |
| 100,000 a side, with two choices each | Keeping 1,000 pairs apart | Under 0.1 s |
| A chain of 80,000 rotations | The lowest total | 0.1 s |
| Two chains that depend on each other, among 100,000 or 300,000 a side | The lowest total, or keeping a pair apart | 0.1 s, or under 0.5 s |
| A grid of 100 by 600 rotations, among 120,000 a side | Either of those | Can take 4 s |
| A crossed market of 2,048 a side, with two million rotations | Either of those | About 20 s |

As the last two show, those two calls can be slow if the rotations form very many chains that depend
on each other. Their time then grows faster than the market does, and in a crossed market it grows
with the cube of the side.

Each step of `pairings()` takes time in proportion to the people and the rotations' sizes, at worst.
Where mentors have several seats, a step may also read the rankings of those whom it moves, and
`pairs()` and the `_by_mentor` methods sort on each call.

## Releasing your program
`stet add` counts a few panics, guards and loops that it can't rule out by itself. The proofs rule
out all but those under "Where the proofs stop", and `stet prove deps` runs them in your project.
Your own `stet release` repeats the ones that it needs, which may take half a minute the first time.

Your program may say `must terminate`, and still loop over `pairings()`. But a module that says
`must not panic` can't be released if it calls `total_rank` or most of the other methods. Write
`must only panic explicitly` there instead, which works.

## What's proved
These hold for both kinds of market, whatever the rankings, the capacities and the request.
- No returned pairing leaves two people who would both rather have each other, pairs someone with a
  person they left unranked, gives a learner two mentors, or puts a mentor over capacity. Any
  pairing that does none of those things counts as stable.
- The same people are unmatched in every stable pairing. Each mentor has equally many learners in
  all of them, and a mentor with a free seat has the very same learners.
- Nobody on a side does better in any stable pairing than in that side's favorite. For a mentor,
  that goes for their best learner, their second best and so on.
- `pairings()` gives every stable pairing exactly once, starting with the mentors' favorite and
  ending with the learners'.
- `lowest_keeping_apart` gives a stable pairing with none of the pairs. No stable pairing without
  them has a lower total, and a tie is broken as above. `lowest_total_rank` gives the pairing that
  a request with no pairs does.
- The pairs' order, repeats, and pairs who didn't rank each other don't change that pairing, or
  whether there is one.
- Both favorites have a pair exactly when every stable pairing does. A request that has such a pair
  is never answered, and any other pair of people who exist can be kept apart by itself.
- Each rotation is a cycle of exchanges whose mentors all do worse and whose learners all do better,
  and it requires only earlier ones. Once those are made, its mentors have the partners whom it says
  they leave.
- `after_rotations` makes just the selected rotations' exchanges, starting from the mentors'
  favorite. Every stable pairing comes from exactly one set of rotations, and all of them together
  lead to the learners' favorite.
- `possible_partners` lists someone exactly when some stable pairing puts the two together, once
  each and best first.
- `audit` passes exactly the stable pairings, and otherwise names exactly the unranked pairs and
  the people who would rather have each other, once each and in the order above.
- A pairing's lists and methods give just the partners, ranks and totals that are described above,
  in the order above.
- For any two pairings, the Sets of their `pairs()` are equal exactly when they have the same pairs.
- Each call refuses just the input that this page describes, and the fault that it names is really
  there. Where this page says which fault comes first, that's proved too.
- Every call ends, and so does a loop over `pairings()`. No method of a market, a pairing or a
  listing panics, apart from the cases below.

A market's methods only read it, as the compiler checks, so no request changes another's answer.

src/stability.stet defines stability, src/choices.stet and src/seating.stet ranks and totals, and
src/concessions.stet the tie-break. proved.stet and its parts have the laws that cover several
pairings or calls.

### Where the proofs stop
- `lowest_total_rank` and `lowest_keeping_apart` use Stet's graph library for speed, and it's only
  tested that the library doesn't panic. A wrong result from it would make them slow, but not wrong.
- `lowest_keeping_apart` has room for 2^32 - 1 different pairs.
- Building a market checks on every call that neither side makes over 2^60 choices, and panics if
  one does. No machine has room for that many. It's what shows that no total can overflow.
- For the same reason, `CapacityMarket.new` has one more refusal. It fails with `:too_large` if the
  mentors' ranks could add up to over 2^60, which takes rankings with over a billion choices.
- They say nothing of how long a call takes, or of running out of memory.

## What's only tested
The tests compare the package with a plain model, which tries every pairing of up to five people a
side and searches those of up to nine, and with published counts for larger markets. With
capacities, the model tries every pairing of up to four mentors and six learners. These things are
tested, and not proved:
- The order of `pairings()` between the two favorites.
- That with every capacity 1, a `CapacityMarket` has a `Market`'s order of pairings and its
  rotations. They run the same code.
- A refusal's wording, and which fault it names if there are several and this page doesn't say.
- That a new project can release each example here, and a program that calls every method, with or
  without `must terminate`. The scripts for that are in slow/, and one also releases a module that
  says `must only panic explicitly`.
- That some large markets are quick, such as random ones, those with large capacities and a few long
  chains of rotations. Memory was only measured by hand.
