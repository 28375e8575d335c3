// The problem that's behind the lowest total rank. Each of some numbered items has a cost, which
// may be negative, and may require other items. Which sets meet their own requirements at the least
// cost? A set has a flag for each item.

pub data Link { item: Int, required: Int }

pub fn reverse_links(links: [Link]) -> List<Link> {
  links.map(link => Link { item: link.required, required: link.item })
}

pub spec fn includes(set: [Bool], item: Int) -> Bool { 0 <= item < set.size and set[item] }

pub spec fn is_subset(set: [Bool], other: [Bool]) -> Bool {
  every item, flag in set { not flag or includes(other, item) }
}

pub spec fn is_closure(links: [Link], set: [Bool]) -> Bool {
  every link in links { not includes(set, link.item) or includes(set, link.required) }
}

pub spec fn cost_of(costs: [Int], set: [Bool]) -> Int {
  range_list(0, costs.size).sum(item => if includes(set, item) { costs[item] } else { 0 })
}
