// Finds the smallest set that has some given items, meets its requirements, and has every item that
// took over part of its cost.

import ./closure { Link, includes, is_closure, is_subset }
import ./flow { Flow, are_links }

// The steps say how each item that wasn't a start came to be reached, in order.
pub data Search { is_reached: List<Bool>, steps: List<Step> }
pub data Step { link: Int, from: Int, to: Int }

pub fn search(flow: Flow, starts: [Bool]) -> Search {
  proved require starts.size == flow.balances.size
  claim is_trail(flow, starts, result.is_reached, result.steps)
    and flow.is_sealed(result.is_reached)
  claim every set: List<Bool> {
    if flow.is_sealed(set) and is_subset(starts, set) { is_subset(result.is_reached, set) }
  }

  var is_reached = copy starts, steps = List<Step>(), queue = List<Int>()
  for item, is_start in starts {
    invariant queue.size == starts[..item].count(flag => flag)

    if is_start { queue.push(item) }
  }

  // No item is queued twice, so this many turns are enough.
  for turn in 0..starts.size {
    invariant is_trail(flow, starts, is_reached, steps)
      and is_queue(queue, is_reached)
      and turn <= queue.size
    invariant every item in queue[..turn] {
      is_explored(flow, is_reached, item, flow.links_at[item].size)
    }

    from = queue.get(turn) else break
    for done, link in flow.links_at[from] {
      invariant is_trail(flow, starts, is_reached, steps) and is_queue(queue, is_reached)
      invariant queue.get(turn) == from and is_explored(flow, is_reached, from, done)

      to = follow(flow, link, from) else continue
      if is_reached[to] { continue }
      proof trail_grows(flow, starts, is_reached, steps, Step { link, from, to })
      is_reached[to] = true
      queue.push(to)
      steps.push(Step { link, from, to })
    }
  }

  prove every item, flag in is_reached {
    not flag or is_explored(flow, is_reached, item, flow.links_at[item].size)
  }

  Search { is_reached, steps }
}

// Searches by the requirements alone, with nothing taken over.
pub fn follow_links(take links: List<Link>, starts: [Bool]) -> Search {
  proved require are_links(links, starts.size)
  claim result.is_reached.size == starts.size and is_subset(starts, result.is_reached)
  claim is_closure(old links, result.is_reached)
  claim every set: List<Bool> {
    if is_closure(old links, set) and is_subset(starts, set) { is_subset(result.is_reached, set) }
  }

  claim every step in result.steps {
    0 <= step.link < old links.size and 0 <= step.to < starts.size
  }

  search(Flow.new(List.filled(starts.size, 0), links), starts)
}

// A link always leads to the item that's required, and leads back if anything was taken over.
fn follow(flow: Flow, number: Int, from: Int) -> Int? {
  proved require 0 <= number < flow.links.size

  link = flow.links[number]
  if link.item == from { return link.required }
  if flow.amounts[number] > 0 { link.item } else { none }
}

pub spec fn is_open(flow: Flow, step: Step) -> Bool {
  link = flow.links.get(step.link) else return false
  (link.item == step.from and link.required == step.to)
    or (link.item == step.to and link.required == step.from and flow.amounts[step.link] > 0)
}

// Whether the steps lead from the starts to just the items that are reached, each by its own link.
pub spec fn is_trail(flow: Flow, starts: [Bool], is_reached: [Bool], steps: [Step]) -> Bool {
  is_reached.size == starts.size
    and is_subset(starts, is_reached)
    and steps.all_distinct(step => step.link)
    and (every item, flag in is_reached {
      not flag or is_reached_by(starts, steps, steps.size, item)
    })
    and every i, step in steps {
      is_open(flow, step)
        and includes(is_reached, step.from)
        and includes(is_reached, step.to)
        and is_reached_by(starts, steps, i, step.from)
    }
}

pub spec fn is_reached_by(starts: [Bool], steps: [Step], count: Int, item: Int) -> Bool {
  includes(starts, item) or any i in 0..min(count, steps.size) { steps[i].to == item }
}

// Whether the queue has each item that's reached, once.
spec fn is_queue(queue: [Int], is_reached: [Bool]) -> Bool {
  queue.size == is_reached.count(flag => flag)
    and (every item in queue { includes(is_reached, item) })
    and every item, flag in is_reached { not flag or queue.has(item) }
}

// Whether an item's first few links lead only to items that are reached.
spec fn is_explored(flow: Flow, is_reached: [Bool], item: Int, count: Int) -> Bool {
  0 <= item < flow.links_at.size and every i in 0..min(count, flow.links_at[item].size) {
    number = flow.links_at[item][i]
    if flow.links[number].item == item {
      includes(is_reached, flow.links[number].required)
    } else {
      flow.amounts[number] == 0 or includes(is_reached, flow.links[number].item)
    }
  }
}

proof fn trail_grows(flow: Flow, starts: [Bool], is_reached: [Bool], steps: [Step], step: Step) {
  require is_trail(flow, starts, is_reached, steps), is_open(flow, step)
  require includes(is_reached, step.from), 0 <= step.to < is_reached.size, not is_reached[step.to]
  claim is_trail(flow, starts, is_reached.with_item_at(step.to, true), steps + [step])
}
