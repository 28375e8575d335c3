// Picks the link that each item's shortcuts run along.
//
// This takes links that are in order of their items and lead to earlier ones. Others just give
// shorter chains.

part of head_start

// Returns the number of a link for each item that has any.
fn find_chain_links(links: [Link], item_count: Size) -> List<Int?> {
  proved require are_links(links, item_count)
  claim result.size == item_count and are_link_numbers(result, links.size)

  // Each item starts with the link that begins its longest chain.
  var picked = List<Int?>.filled(item_count, none), depths = List.filled(item_count, 0)
  for number, link in links {
    if depths[link.required] < depths[link.item] { continue }
    depths[link.item] = depths[link.required] + 1
    picked[link.item] = number
  }

  // Separating the many short chains of a square grid or a crossed market only makes it slower.
  // Their depth is at most twice the square root of their items, and this asks for four times.
  depth = i128(depths.max() else 0)
  if depth * depth > 16 * item_count { separate_chains(edit picked, links) }
  picked
}

// If one chain depends on a deeper one all the way along, its items' longest chains all lead off it
// at once, and no shortcut would run along it. So where it can, each item instead continues the
// longest chain that no other item has continued.
fn separate_chains(edit picked: List<Int?>, links: [Link]) {
  proved require are_links(links, picked.size), are_link_numbers(picked, links.size)
  claim picked.size == old picked.size and are_link_numbers(picked, links.size)

  // An item's height is the most links in a row that lead to it.
  var heights = List.filled(picked.size, 0)
  for link in reverse links {
    heights[link.required] = max(heights[link.required], heights[link.item] + 1)
  }

  // The highest items pick first, so that a side branch can't cut a chain short.
  var turns = List.filled_by(links.size, number => (-heights[links[number].item], number))
  turns.sort_by_int(turn => turn.0)
  var lengths = List.filled(picked.size, 0), is_continued = List.filled(picked.size, false)
  for (_, number) in turns {
    // A caller's release doesn't find this by itself, and needs it to rule out a panic.
    invariant are_link_numbers(picked, links.size)

    link = links[number]
    if is_continued[link.required] or lengths[link.required] < lengths[link.item] { continue }
    if lengths[link.item] > 0 and picked[link.item] is some(former) {
      is_continued[links[former].required] = false
    }

    is_continued[link.required] = true
    lengths[link.item] = lengths[link.required] + 1
    picked[link.item] = number
  }
}

spec fn are_link_numbers(numbers: [Int?], link_count: Int) -> Bool {
  every entry in numbers {
    if entry is some(number) { 0 <= number < link_count }
  }
}
