fn links_along(items: [Int]) -> List<Link> {
  List.filled_by(items.size - 1, at => Link { item: items[at + 1], required: items[at] })
}

test "a chain keeps to its own links, though it depends on a deeper one or has side branches" {
  // Each step has an item of the lower chain, a side branch of the upper one's last, and its next.
  steps = 100
  lower = links_along(List.filled_by(steps, step => 3 * step))
  upper = links_along(List.filled_by(steps, step => 3 * step + 2))
  across = List.filled_by(steps - 1, step => Link { item: 3 * step + 5, required: 3 * step })
  branches = List.filled_by(steps - 1, step => Link { item: 3 * step + 4, required: 3 * step + 2 })
  links = (lower + upper + across + branches).sorted_by(link => link.item)
  picked = find_chain_links(links, 3 * steps).filter_map(number => number).map(at => links[at])
  expect lower.all(link => picked.has(link)) and upper[..steps - 2].all(link => picked.has(link))
}

test "an item whose requirements are all taken joins its longest chain" {
  links = links_along(List.filled_by(90, item => item))
    + [Link { item: 90, required: 5 }, Link { item: 90, required: 50 }]
  expect find_chain_links(links, 91)[90] == links.size - 1
}
