#!/bin/sh
# A program can be released whichever of the package's calls it makes, on either kind of market, and
# whether or not it says `must terminate`.
set -eu
. slow/support/caller.sh

# Prints a function, named $1, that makes every call on a market of the type $2.
every_call() {
  cat <<END
fn $1(market: $2) {
  pair = Pair { mentor: 2, learner: 2 }
  apart = market.lowest_keeping_apart([pair])
  Console.print("{apart.learners_by_mentor()} with a total of {apart.total_rank()}")
  Console.print("{apart.has(pair)} {apart.pairs().size} {apart.ranks_by_mentor()}")
  Console.print("{apart.ranks(:learners).size} {apart.side_total(:mentors)}")
  Console.print("{market.lowest_total_rank() == market.favorite_of(:mentors)}")
  Console.print("{market.rotations().size} {market.after_rotations([1]) == apart}")
  Console.print("{market.possible_partners(:learners)}")
  Console.print("{market.audit(apart.pairs()) == :stable(apart)}")
  for pairing in market.pairings() { Console.print("{pairing.learners_by_mentor()}") }
  Console.print("{market.pairings().count()} {market.pairings().map(one => one.total_rank())}")
}
END
}

cat > "$work/caller.stet" <<END
import local/pairings { CapacityMarket, Market, Pair }

$(every_call ask Market)

$(every_call ask_with_capacities CapacityMarket)

fn main() {
  mentors: List<List<Int>> = [[0, 1], [1, 0], [2, 3], [3, 2]]
  learners: List<List<Int>> = [[1, 0], [0, 1], [3, 2], [2, 3]]
  ask(Market.new(mentors, learners))
  ask_with_capacities(CapacityMarket.new(mentors, learners, [1, 1, 1, 1]))
}
END

cat > "$work/answers" <<END
[[0], [1], [3], [2]] with a total of 12
false 4 [[1], [1], [2], [2]]
4 6
true
2 true
[[1, 0], [0, 1], [3, 2], [2, 3]]
true
[[0], [1], [2], [3]]
[[0], [1], [3], [2]]
[[1], [0], [2], [3]]
[[1], [0], [3], [2]]
4 [12, 12, 12, 12]
END
cat "$work/answers" "$work/answers" > "$work/twice"

# A method that's added later has to be called above too.
for method in $(sed -n 's/^pub fn [A-Za-z]*\.\([a-z_]*\)(.*/\1/p' *.stet src/pairing.stet); do
  grep -q "\.$method(" "$work/caller.stet" || { echo "Nothing calls $method"; exit 1; }
done

release_and_run "$work/caller.stet" "$work/twice"
release_and_run "$(with_must_terminate "$work/caller.stet")" "$work/twice"
