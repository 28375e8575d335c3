// Finds the cheapest sets among those that stay out of some spans.
//
// To stay out of a span, a set that has the item that opens it must have the one that closes it,
// which is just one more link. If an end is missing, the other is an item that every set needs, or
// that none may have. Those are settled first, so that no cost has to stand in for infinity.

import ./closure { Link, cost_of, includes, is_closure, is_subset, reverse_links }
import ./cut { Cut }
import ./flow { Flow, are_links, paid_means_cheapest }
import ./head_start { head_start_with_circles }
import ./search { follow_links }
import ./sums { sum_of_smaller }

// A set is *inside* a span if it has the item `from`, and lacks the item `until`. Every set passes
// the test of an end that's none.
pub data Span { from: Int?, until: Int? }

// Returns none if every set that meets its requirements is inside one of the spans.
pub fn cut_outside(costs: [Int], take links: List<Link>, spans: [Span]) -> Cut? {
  proved require are_links(links, costs.size), are_spans(spans, costs.size)
  claim if result is some(cut) {
    cut.smallest.size == costs.size and shows_cheapest(cut.flow, costs, old links, spans)
  } else {
    every set: List<Bool> { not is_allowed(costs, old links, spans, set) }
  }

  var wanted = List.filled(costs.size, false), unwanted = List.filled(costs.size, false)
  for done, span in spans {
    invariant are_links(links, costs.size)
    invariant every set: List<Bool> {
      is_allowed(costs, old links, spans[..done], set) == is_between(links, wanted, unwanted, set)
    }

    match (span.from, span.until) {
      (some(item), some(required)) => links.push(Link { item, required })
      (some(item), none) => unwanted[item] = true
      (none, some(item)) => wanted[item] = true
      (none, none) => return none
    }
  }

  cut_between(costs, links, wanted, unwanted)
}

// Keeps to the sets that have every wanted item and no unwanted one, if there are any.
fn cut_between(costs: [Int], take links: List<Link>, wanted: [Bool], unwanted: [Bool]) -> Cut? {
  proved require are_links(links, costs.size),
    wanted.size == costs.size,
    unwanted.size == costs.size
  claim if result is some(cut) {
    cut.smallest.size == costs.size and every set: List<Bool> {
      if set.size == costs.size and cut.flow.is_paid_by(set) {
        is_between(old links, wanted, unwanted, set) and every rival: List<Bool> {
          if is_between(old links, wanted, unwanted, rival) { beats(cut.flow, costs, set, rival) }
        }
      }
    }
  } else {
    every set: List<Bool> { not is_between(old links, wanted, unwanted, set) }
  }

  needed = follow_links(links, wanted).is_reached
  barred = with_dependents(links, unwanted)

  // Any set can take in the needed items and drop the barred ones, and still meet its requirements.
  // So the slightest reward makes all the cheapest sets do that.
  var steered = copy costs
  for item in 0..costs.size {
    if needed[item] and barred[item] { return none }
    if needed[item] { steered[item] = -1 }
    if barred[item] { steered[item] = 1 }
  }

  amounts = head_start_with_circles(steered, links)
  cut = Cut.new(steered, links, amounts)
  prove every set: List<Bool> {
    if set.size == costs.size and cut.flow.is_paid_by(set) {
      is_between(cut.flow.links, needed, barred, set) and every rival: List<Bool> {
        if is_between(cut.flow.links, needed, barred, rival) { beats(cut.flow, costs, set, rival) }
      }
    }
  } by {
    steering_works(cut.flow, costs, needed, barred, set)
  }

  cut
}

// Adds every item that requires one of these, directly or not.
fn with_dependents(links: [Link], items: [Bool]) -> List<Bool> {
  proved require are_links(links, items.size)
  claim result.size == items.size and is_subset(items, result) and has_dependents(links, result)
  claim every set: List<Bool> {
    if is_closure(links, set) and are_disjoint(items, set) { are_disjoint(result, set) }
  }

  found = follow_links(reverse_links(links), items).is_reached
  prove every set: List<Bool> {
    if is_closure(links, set) and are_disjoint(items, set) { are_disjoint(found, set) }
  } by {
    others = List.filled_by(items.size, item => not includes(set, item))
    prove is_closure(reverse_links(links), others) and is_subset(items, others)
  }

  found
}

pub spec fn is_inside(span: Span, set: [Bool]) -> Bool {
  (if span.from is some(item) { includes(set, item) } else { true })
    and if span.until is some(item) { not includes(set, item) } else { true }
}

// Whether a set meets its requirements, and is inside none of the spans.
pub spec fn is_allowed(costs: [Int], links: [Link], spans: [Span], set: [Bool]) -> Bool {
  set.size == costs.size
    and is_closure(links, set)
    and every span in spans { not is_inside(span, set) }
}

// Whether the sets that pay a flow are just the cheapest of those that are allowed.
pub spec fn shows_cheapest(flow: Flow, costs: [Int], links: [Link], spans: [Span]) -> Bool {
  every set: List<Bool> {
    if set.size == costs.size and flow.is_paid_by(set) {
      is_allowed(costs, links, spans, set) and every rival: List<Bool> {
        if is_allowed(costs, links, spans, rival) { beats(flow, costs, set, rival) }
      }
    }
  }
}

// Whether a rival costs more than a set does, or else ties with it and pays the flow too.
spec fn beats(flow: Flow, costs: [Int], set: [Bool], rival: [Bool]) -> Bool {
  cost_of(costs, set) < cost_of(costs, rival)
    or (cost_of(costs, set) == cost_of(costs, rival) and flow.is_paid_by(rival))
}

spec fn is_between(links: [Link], wanted: [Bool], unwanted: [Bool], set: [Bool]) -> Bool {
  set.size == wanted.size
    and is_closure(links, set)
    and is_subset(wanted, set)
    and are_disjoint(unwanted, set)
}

spec fn are_disjoint(set: [Bool], other: [Bool]) -> Bool {
  every item, flag in set { not flag or not includes(other, item) }
}

spec fn has_dependents(links: [Link], set: [Bool]) -> Bool {
  every link in links { not includes(set, link.required) or includes(set, link.item) }
}

pub spec fn are_spans(spans: [Span], item_count: Int) -> Bool {
  every span in spans {
    (if span.from is some(item) { 0 <= item < item_count and span.until != item } else { true })
      and if span.until is some(item) { 0 <= item < item_count } else { true }
  }
}

pub proof fn with_no_spans(flow: Flow) {
  claim shows_cheapest(flow, flow.costs, flow.links, [])

  prove every set: List<Bool> {
    every rival: List<Bool> {
      if set.size == flow.costs.size
          and flow.is_paid_by(set)
          and is_allowed(flow.costs, flow.links, [], rival) {
        beats(flow, flow.costs, set, rival)
      }
    }
  } by {
    paid_means_cheapest(flow, set, rival)
  }
}

proof fn steering_works(flow: Flow, costs: [Int], needed: [Bool], barred: [Bool], set: List<Bool>) {
  require flow.costs.size == costs.size, needed.size == costs.size, barred.size == costs.size
  require is_closure(flow.links, needed),
    has_dependents(flow.links, barred),
    are_disjoint(barred, needed)
  require every item, cost in flow.costs {
    cost == if needed[item] { -1 } else if barred[item] { 1 } else { costs[item] }
  }

  require set.size == costs.size, flow.is_paid_by(set)
  claim is_between(flow.links, needed, barred, set)
  claim every rival: List<Bool> {
    if is_between(flow.links, needed, barred, rival) { beats(flow, costs, set, rival) }
  } by {
    paid_means_cheapest(flow, set, rival)
    only_differences_count(costs, flow.costs, set, rival)
  }

  // If settling the set changed it at all, that would make it cheaper still.
  settled = List.filled_by(set.size, item => (set[item] or needed[item]) and not barred[item])
  paid_means_cheapest(flow, set, settled)
  sum_of_smaller(
    set.size,
    item => if includes(settled, item) { flow.costs.get(item) else 0 } else { 0 },
    item => if includes(set, item) { flow.costs.get(item) else 0 } else { 0 },
  )
}

proof fn only_differences_count(costs: [Int], steered: [Int], set: [Bool], rival: [Bool]) {
  require steered.size == costs.size
  require every item, cost in costs {
    cost == steered[item] or includes(set, item) == includes(rival, item)
  }

  claim cost_of(costs, set) - cost_of(costs, rival)
    == cost_of(steered, set) - cost_of(steered, rival)
}
