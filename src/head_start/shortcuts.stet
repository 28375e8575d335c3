// Adds links that skip far along chains of requirements.
//
// The graph library's maximum flow searches the whole network once for each length of path that it
// uses, so a long chain takes quadratic time. A shortcut says nothing new, since an item requires
// whatever its requirements do, but it keeps the paths short. These are skew-binary jump pointers
// (Myers, 1983): an item has at most one, and gets anywhere on its chain in O(log n) steps.

part of head_start

// Does the work of three links in a row. Shortcuts are numbered on from the last link, and may be
// parts of later ones.
data Shortcut { link: Link, parts: [Int; 3] }

// An item's longest way along its chain: by the link or shortcut `number`, which leads to the item
// `to`, and stands for 2^height - 1 links.
data Jump { number: Int, to: Int, height: Int }

fn find_shortcuts(links: [Link], item_count: Size) -> List<Shortcut> {
  proved require are_links(links, item_count)
  claim are_shortcuts(result, links.size)

  var shortcuts = List<Shortcut>(), jumps = List<Jump?>.filled(item_count, none)
  for item, picked in find_chain_links(links, item_count) {
    invariant every jump in jumps {
      if jump is some(known) {
        0 <= known.to < item_count
          and 0 <= known.number < links.size + shortcuts.size
          and known.height <= item
      }
    }

    number = picked else continue
    required = links[number].required
    if jumps[required] is some(near) and jumps[near.to] is some(far) and near.height == far.height {
      jumps[item] = Jump { number: links.size + shortcuts.size, to: far.to, height: far.height + 1 }
      parts = [number, near.number, far.number]
      shortcuts.push(Shortcut { link: Link { item, required: far.to }, parts })
    } else {
      jumps[item] = Jump { number, to: required, height: 1 }
    }
  }

  shortcuts
}

// Given the flow along each link and then each shortcut, returns the same flow by the links alone.
// An amount that's too large for a u32 is cut short, which only makes it a poorer head start.
fn fold_into_links(take amounts: List<u32>, shortcuts: [Shortcut]) -> List<u32> {
  proved require shortcuts.size <= amounts.size,
    are_shortcuts(shortcuts, amounts.size - shortcuts.size)
  claim result.size == old amounts.size - shortcuts.size

  for shortcut in reverse shortcuts {
    amount = amounts.remove(amounts.size - 1)
    for part in shortcut.parts { amounts[part] = amounts[part].saturating_add(amount) }
  }

  amounts
}

// Whether each is made of links and earlier shortcuts.
spec fn are_shortcuts(shortcuts: [Shortcut], link_count: Int) -> Bool {
  every at, shortcut in shortcuts {
    every part in shortcut.parts { 0 <= part < link_count + at }
  }
}
