// Proposes how much should flow along each link, so that a `Cut` has little or nothing left to do.
//
// This module and its parts only make the package quick. No answer rests on them, since `Cut.new`
// is proved for any head start. So they may use the graph library, which is only tested, and may
// cut a number short, or propose nothing if the network is too large for the library.
//
// There are two head starts, and either is safe for any links. Rotations only require earlier ones,
// which is all that `lowest_total_rank` has to weigh. Keeping pairs apart adds links that lead to
// later ones, and so makes circles. Finding those takes time and more of the library, so only that
// call does it.

part head_start/chains, head_start/circles, head_start/shortcuts

import graph { Components, Graph, Network }
import ./closure { Link, reverse_links }
import ./flow { are_links }
import ./search { follow_links }

const uncuttable: u32 = u32.max_value()

// This is quick if the links are in order of their items, and lead to earlier ones. It's a maximum
// flow: a source feeds each item whose cost is negative, each one whose cost is positive drains to
// a sink, and an edge too wide to cut follows each link and each shortcut.
pub fn head_start_in_order(costs: [Int], links: [Link]) -> List<u32> {
  proved require are_links(links, costs.size)
  claim result.size <= min(links.size, 1 << 30)

  source = costs.size
  sink = source + 1
  var edges = List<(Int, Int)>(), widths = List<u32>()
  for item, cost in costs {
    if cost == 0 { continue }
    edges.push(if cost < 0 { (source, item) } else { (item, sink) })
    widths.push(u32(cost.clamp(-Int(uncuttable), uncuttable).abs()))
  }

  first_link = edges.size
  shortcuts = find_shortcuts(links, costs.size)
  edges.append(links.map(link => (link.item, link.required)))
  edges.append(shortcuts.map(shortcut => (shortcut.link.item, shortcut.link.required)))
  widths.grow_by(edges.size - first_link, uncuttable)
  network = Network.from_edges(sink + 1, edges) else return []
  amounts = copy network.max_flow(source, sink, widths).edge_flows[first_link..]
  fold_into_links(amounts, shortcuts)
}

// This merges each circle into one item, which leaves links that are in order.
pub fn head_start_with_circles(costs: [Int], links: [Link]) -> List<u32> {
  proved require are_links(links, costs.size)
  claim result.size <= min(links.size, 1 << 30)

  whole = Graph.from_edges(costs.size, links.map(link => (link.item, link.required))) else return []
  circles = whole.strongly_connected_components()
  var draft = Draft { amounts: List.filled(links.size, u32(0)), balances: costs }
  draft.flow_between(circles, links)
  draft.settle_within(circles, links)
  draft.amounts
}
