// Shares out the items' costs, which doesn't change what any set has to pay.
//
// An item may take over some of the cost of one that it requires, since no set can have it without
// the other. A set then pays its items' *balances*, and whatever an item outside it has taken over
// from one inside. So no set costs less than the negative balances add up to, and one that costs
// just that is among the cheapest.

import ./closure { Link, cost_of, includes, is_closure }

pub type Flow {
  pub readonly costs: ProofOnly<List<Int>>,
  pub readonly links: List<Link>,
  // For each item, the numbers of the links that it's at either end of.
  pub readonly links_at: List<List<Int>>,
  // For each link, how much its item has taken over.
  pub readonly amounts: List<i128>,
  pub readonly balances: List<i128>,
}
  claim @balances.size == @costs.size, @links_at.size == @costs.size, @amounts.size == @links.size
  claim are_links(@links, @costs.size), is_index(@links, @links_at)
  claim every amount in @amounts { amount >= 0 }
  claim keeps_costs(@costs, @links, @amounts, @balances)

pub fn Flow.new(costs: [Int], take links: List<Link>) -> Flow {
  proved require are_links(links, costs.size)
  claim result.costs == costs and result.links == old links
  claim every amount in result.amounts { amount == 0 }
  claim every item, balance in result.balances { balance == costs[item] }

  var links_at = List<List<Int>>.filled(costs.size, [])
  for number, link in links {
    links_at[link.item].push(number)
    links_at[link.required].push(number)
  }

  amounts = List<i128>.filled(links.size, 0)
  balances = costs.map(cost => i128(cost))
  Flow { costs: proof_only(costs), links, links_at, amounts, balances }
}

// Has a link's item take over more, or give some back.
pub fn Flow.shift(edit self, number: Int, amount: Int) {
  proved require 0 <= number < @links.size, @amounts[number] + amount >= 0
  proved require @amounts[number] <= 1 << 126,
    every balance in @balances { -(1 << 126) <= balance <= 1 << 126 }
  claim @costs == old @costs and @links == old @links and @links_at == old @links_at
  claim every other, taken in @amounts {
    taken == old @amounts[other] + if other == number { amount } else { 0 }
  }

  claim every item, balance in @balances {
    balance == old @balances[item] + share(@links[number], item, amount)
  }

  link = @links[number]
  @amounts[number] += amount
  @balances[link.item] += amount
  @balances[link.required] -= amount
  proof shift_keeps_costs(old self, number, amount, @amounts, @balances)
}

pub spec fn share(link: Link, item: Int, amount: Int) -> Int {
  (if item == link.item { amount } else { 0 }) - (if item == link.required { amount } else { 0 })
}

pub spec fn are_links(links: [Link], item_count: Int) -> Bool {
  every link in links {
    0 <= link.item < item_count and 0 <= link.required < item_count and link.item != link.required
  }
}

spec fn is_index(links: [Link], links_at: [List<Int>]) -> Bool {
  (every item, numbers in links_at {
    every number in numbers {
      0 <= number < links.size and (links[number].item == item or links[number].required == item)
    }
  })
    and every number, link in links {
      0 <= link.item < links_at.size
        and links_at[link.item].has(number)
        and 0 <= link.required < links_at.size
        and links_at[link.required].has(number)
    }
}

spec fn keeps_costs(costs: [Int], links: [Link], amounts: [Int], balances: [Int]) -> Bool {
  opaque
  every set: List<Bool> {
    cost_of(costs, set) == cost_of(balances, set) + tolls(links, amounts, set)
  }
}

// What items outside a set have taken over from it, less what it has taken over from them.
spec fn tolls(links: [Link], amounts: [Int], set: [Bool]) -> Int {
  range_list(0, links.size).sum(number => toll(links[number], amounts.get(number) else 0, set))
}

spec fn toll(link: Link, amount: Int, set: [Bool]) -> Int {
  (if includes(set, link.required) { amount } else { 0 })
    - (if includes(set, link.item) { amount } else { 0 })
}

// Whether a set meets its requirements, and pays the negative balances and nothing else.
pub spec fn Flow.is_paid_by(self, set: [Bool]) -> Bool {
  @is_sealed(set) and every item, balance in @balances {
    if includes(set, item) { balance <= 0 } else { balance >= 0 }
  }
}

// Whether a set meets its requirements, and no item outside it has taken anything over from it.
pub spec fn Flow.is_sealed(self, set: [Bool]) -> Bool {
  every number, link in @links {
    if includes(set, link.item) {
      includes(set, link.required)
    } else {
      not includes(set, link.required) or @amounts[number] == 0
    }
  }
}

// No set costs less than one that pays no more than it must, and any that ties does the same.
pub proof fn paid_means_cheapest(flow: Flow, set: List<Bool>, rival: List<Bool>) {
  require set.size == flow.costs.size, rival.size == flow.costs.size
  require flow.is_paid_by(set), is_closure(flow.links, rival)
  claim cost_of(flow.costs, set) <= cost_of(flow.costs, rival)
  claim (cost_of(flow.costs, set) == cost_of(flow.costs, rival)) == flow.is_paid_by(rival)

  // The first meets the bound that holds for both.
  lower_bound(flow, set)
  lower_bound(flow, rival)
}

spec fn savings(balances: [Int]) -> Int {
  range_list(0, balances.size).sum(item => min(balances[item], 0))
}

proof fn lower_bound(flow: Flow, set: List<Bool>) {
  require set.size == flow.balances.size
  claim if is_closure(flow.links, set) {
    cost_of(flow.costs, set) >= savings(flow.balances)
      and (cost_of(flow.costs, set) == savings(flow.balances)) == flow.is_paid_by(set)
  }

  unfold keeps_costs(flow.costs, flow.links, flow.amounts, flow.balances)
  if is_closure(flow.links, set) { tolls_bound(flow.links, flow.amounts, set) }
}

proof fn tolls_bound(links: [Link], amounts: [Int], set: [Bool]) {
  require amounts.size == links.size,
    every number, link in links { toll(link, amounts[number], set) >= 0 }
  claim tolls(links, amounts, set) >= 0
  claim (tolls(links, amounts, set) == 0)
    == every number, link in links { toll(link, amounts[number], set) == 0 }
}

proof fn shift_keeps_costs(flow: Flow, number: Int, amount: Int, amounts: [Int], balances: [Int]) {
  require 0 <= number < flow.links.size,
    amounts.size == flow.amounts.size,
    balances.size == flow.balances.size
  require every other, taken in amounts {
    taken == flow.amounts[other] + if other == number { amount } else { 0 }
  }

  require every item, balance in balances {
    balance == flow.balances[item] + share(flow.links[number], item, amount)
  }

  claim keeps_costs(flow.costs, flow.links, amounts, balances)

  link = flow.links[number]
  prove every set: List<Bool> {
    cost_of(flow.costs, set) == cost_of(balances, set) + tolls(flow.links, amounts, set)
  } by {
    halfway = balances.with_item_at(link.required, flow.balances[link.required])
    one_balance_differs(flow.balances, halfway, link.item, set)

    // The two balances change by just the opposite of what the toll does.
    one_balance_differs(halfway, balances, link.required, set)
    one_toll_differs(flow.links, flow.amounts, amounts, number, set)
  }
}

proof fn one_balance_differs(before: [Int], now: [Int], item: Int, set: [Bool]) {
  require before.size == now.size,
    0 <= item < now.size,
    every other, balance in now { other == item or balance == before[other] }
  claim cost_of(now, set)
    == cost_of(before, set) + if includes(set, item) { now[item] - before[item] } else { 0 }
}

proof fn one_toll_differs(links: [Link], before: [Int], now: [Int], number: Int, set: [Bool]) {
  require before.size == links.size, now.size == links.size, 0 <= number < now.size
  require every other, amount in now { other == number or amount == before[other] }
  claim tolls(links, now, set)
    == tolls(links, before, set) + toll(links[number], now[number] - before[number], set)
}
