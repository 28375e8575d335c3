// Gives a cut its head start when links go round in circles, as those for spans do.
//
// Shortcuts only follow links that lead to earlier items, so a long chain with circles in it would
// take quadratic time. But items that all require each other come and go together. So each such
// *group* is merged into one item while the flow is found, and then settles up within itself.
//
// Nothing relies on this being right. A number that's cut short only makes a poorer head start.

import graph { Components, Graph }
import ./closure { Link, reverse_links }
import ./cut { Cut, propose_amounts }
import ./flow { are_links }
import ./search { follow_links }

// The numbers of a `Flow`, without its guarantees.
data Draft { amounts: List<u32>, balances: List<Int> }

pub fn cut_with_circles(costs: [Int], take links: List<Link>) -> Cut {
  proved require are_links(links, costs.size)
  claim result.flow.costs == costs and result.flow.links == old links

  amounts = propose_by_groups(costs, links)
  Cut.starting_from(costs, links, amounts)
}

// Returns the flow along each link, or none of them if the graph is too large for the library.
fn propose_by_groups(costs: [Int], links: [Link]) -> List<u32> {
  proved require are_links(links, costs.size)
  claim result.size <= min(links.size, 1 << 30)

  whole = Graph.from_edges(costs.size, links.map(link => (link.item, link.required))) else return []
  groups = whole.strongly_connected_components()
  var draft = Draft { amounts: List.filled(links.size, u32(0)), balances: costs }
  draft.flow_between(groups, links)
  draft.settle_within(groups, links)
  draft.amounts
}

fn Draft.flow_between(edit self, groups: Components, links: [Link]) {
  proved require @is_for(links), groups.labels.size == @balances.size
  claim @amounts.size == old @amounts.size and @balances.size == old @balances.size

  var merged = List.filled(groups.count, 0)
  for item, group in groups.labels {
    merged[group] = merged[group].saturating_add(@balances[item])
  }

  var crossings = List<(Int, Link)>()
  for number, link in links {
    invariant every crossing in crossings {
      0 <= crossing.0 < links.size
        and 0 <= crossing.1.item < groups.count
        and 0 <= crossing.1.required < groups.count
        and crossing.1.item != crossing.1.required
    }

    (item, required) = (groups.labels[link.item], groups.labels[link.required])
    if item != required { crossings.push((number, Link { item, required })) }
  }

  // A group requires only earlier ones, so this is the order that shortcuts need.
  crossings.sort_by_int(crossing => crossing.1.item)
  for at, amount in propose_amounts(merged, crossings.map(crossing => crossing.1)) {
    @take_over(links, crossings[at].0, amount)
  }
}

// Moves all of a group's balances to its root, along two trees. Negative ones go the way of the
// links, and positive ones against them.
fn Draft.settle_within(edit self, groups: Components, links: [Link]) {
  proved require @is_for(links), groups.labels.size == @balances.size
  claim @amounts.size == old @amounts.size and @balances.size == old @balances.size

  numbers = List
    .filled_by(links.size, number => number)
    .filter(number => groups.labels[links[number].item] == groups.labels[links[number].required])
  inner = numbers.map(number => links[number])
  roots = List.filled_by(groups.labels.size, item => groups.root_of(item) == item)
  for step in reverse follow_links(reverse_links(inner), roots).steps {
    @take_over(links, numbers[step.link], -i128(@balances[step.to]))
  }

  for step in reverse follow_links(inner, roots).steps {
    @take_over(links, numbers[step.link], @balances[step.to])
  }
}

// Has a link's item take over what's wanted, if that's positive, and as far as it fits in a u32.
fn Draft.take_over(edit self, links: [Link], number: Int, wanted: i128) {
  proved require @is_for(links), 0 <= number < links.size
  claim @amounts.size == old @amounts.size and @balances.size == old @balances.size

  link = links[number]
  amount = u32(min(max(wanted, 0), u32.max_value() - @amounts[number]))
  @amounts[number] += amount
  @balances[link.item] = @balances[link.item].saturating_add(amount)
  @balances[link.required] = @balances[link.required].saturating_sub(amount)
}

spec fn Draft.is_for(self, links: [Link]) -> Bool {
  @amounts.size == links.size and are_links(links, @balances.size)
}
