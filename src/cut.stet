// Finds the cheapest sets by a minimum cut: it passes costs along the links until nothing more can
// flow, and the flow then shows which sets are cheapest.
//
// That goes one unit at a time, so callers bring a head start from src/head_start.stet. Nothing
// here relies on it being right, but if it is, the rest takes one search.

import ./closure { Link, includes, is_subset }
import ./flow { Flow, are_links }
import ./search { Step, is_reached_by, is_trail, search }

pub type Cut { pub readonly flow: Flow, pub readonly smallest: List<Bool> }
  claim @smallest.size == @flow.costs.size and @flow.is_paid_by(@smallest)
  claim every set: List<Bool> {
    if @flow.is_paid_by(set) { is_subset(@smallest, set) }
  }

// The head start may be any amounts along the first few links, or none at all.
pub fn Cut.new(costs: [Int], take links: List<Link>, head_start: [u32]) -> Cut {
  proved require are_links(links, costs.size), head_start.size <= min(links.size, 1 << 30)
  claim result.flow.costs == costs and result.flow.links == old links

  var flow = Flow.new(costs, links)
  for number, amount in head_start {
    invariant every balance in flow.balances {
      max(balance, -balance) <= (1 << 63) + number * (1 << 32)
    }

    invariant every other, taken in flow.amounts {
      taken <= if other < number { 1 << 32 } else { 0 }
    }

    flow.shift(number, amount)
  }

  proof sum_bounds(flow.balances, balance => max(balance, 0), 0, 1 << 64)
  loop {
    decreases unpaid(flow.balances)

    // An amount only grows by as much as what's unpaid falls.
    invariant has_room(flow)

    starts = flow.balances.map(balance => balance < 0)
    found = search(flow, starts)
    payer = first_to_pay(flow, found.is_reached)
      else return Cut { flow, smallest: found.is_reached }
    relieve(edit flow, payer, found.steps, proof_only(starts), proof_only(found.is_reached))
  }
}

// Returns the smallest of the cheapest sets that have all the needed items, if any does.
pub fn Cut.smallest_with(self, needed: [Bool]) -> List<Bool>? {
  proved require needed.size == @smallest.size
  claim if result is some(set) {
    set.size == needed.size and @flow.is_paid_by(set) and is_subset(needed, set)
  }

  claim every rival: List<Bool> {
    if @flow.is_paid_by(rival) and is_subset(needed, rival) {
      result is some(set) and is_subset(set, rival)
    }
  }

  starts = List.filled_by(needed.size, item => needed[item] or @smallest[item])
  set = search(@flow, starts).is_reached
  if first_to_pay(@flow, set) is none { set } else { none }
}

fn first_to_pay(flow: Flow, set: [Bool]) -> Int? {
  proved require set.size == flow.balances.size
  claim if result is some(item) {
    includes(set, item) and flow.balances[item] > 0
  } else {
    every item, flag in set { not flag or flow.balances[item] <= 0 }
  }

  for item, flag in set {
    if flag and flow.balances[item] > 0 { return item }
  }

  none
}

// Passes one unit of an item's balance back along the steps, to one whose balance is negative.
fn relieve(
  edit flow: Flow,
  payer: Int,
  steps: [Step],
  starts: ProofOnly<List<Bool>>,
  is_reached: ProofOnly<List<Bool>>,
) {
  proved require has_room(flow),
    is_trail(flow, starts, is_reached, steps),
    includes(is_reached, payer)
  proved require starts.size == flow.balances.size,
    flow.balances[payer] > 0,
    every item, flag in starts { flag == (flow.balances[item] < 0) }
  claim flow.costs == old flow.costs and flow.links == old flow.links and has_room(flow)
  claim 0 <= unpaid(flow.balances) < unpaid(old flow.balances)

  spec before = flow
  var holder = payer
  for at, step in reverse steps {
    invariant is_reached_by(starts, steps, at, holder)
    invariant every item, balance in flow.balances {
      balance
        == before.balances[item]
          + (if item == holder { 1 } else { 0 })
          - (if item == payer { 1 } else { 0 })
    }

    invariant every number, amount in flow.amounts { amount <= before.amounts[number] + 1 }
    invariant every i in 0..at { flow.amounts[steps[i].link] == before.amounts[steps[i].link] }

    if step.to != holder { continue }
    flow.shift(step.link, if flow.links[step.link].item == step.from { 1 } else { -1 })
    holder = step.from
  }
}

spec fn unpaid(balances: [Int]) -> Int {
  claim result >= 0

  balances.sum(balance => max(balance, 0))
}

// Whether the numbers are too small to overflow, however many more units are passed along.
spec fn has_room(flow: Flow) -> Bool {
  (every balance in flow.balances { -(1 << 64) <= balance <= 1 << 64 })
    and every amount in flow.amounts { amount + unpaid(flow.balances) <= 1 << 113 }
}
