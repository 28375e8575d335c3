// Finds the cheapest sets among those that stay out of some spans.
//
// To stay out of a span, a set that has the item that opens it must have the one that closes it,
// which is just one more link. If an end is missing, the other is an item that every set needs, or
// that none may have. Those are settled first, so that no cost has to stand in for infinity.

import ./circles { cut_with_circles }
import ./closure { Link, cost_of, includes, is_closure, is_subset, reverse_links }
import ./cut { Cut }
import ./flow { are_links }
import ./search { follow_links }

// A set is *inside* a span if it has the item `from`, and lacks the item `until`. Every set passes
// the test of an end that's none.
pub data Span { from: Int?, until: Int? }

// Returns none if every set that meets its requirements is inside one of the spans.
pub fn cut_outside(costs: [Int], take links: List<Link>, spans: [Span]) -> Cut? {
  proved require are_links(links, costs.size), are_spans(spans, costs.size)

  var wanted = List.filled(costs.size, false), unwanted = List.filled(costs.size, false)
  for span in spans {
    match (span.from, span.until) {
      (some(item), some(required)) => links.push(Link { item, required })
      (some(item), none) => unwanted[item] = true
      (none, some(item)) => wanted[item] = true
      (none, none) => return none
    }
  }

  cut_between(costs, links, wanted, unwanted)
}

// Keeps to the sets that have every wanted item and no unwanted one, if there are any.
fn cut_between(costs: [Int], take links: List<Link>, wanted: [Bool], unwanted: [Bool]) -> Cut? {
  proved require are_links(links, costs.size),
    wanted.size == costs.size,
    unwanted.size == costs.size

  needed = follow_links(links, wanted).is_reached
  barred = follow_links(reverse_links(links), unwanted).is_reached

  // Any set can take in the needed items and drop the barred ones, and still meet its requirements.
  // So the slightest reward makes all the cheapest sets do that.
  var steered = copy costs
  for item in 0..costs.size {
    if needed[item] and barred[item] { return none }
    if needed[item] { steered[item] = -1 }
    if barred[item] { steered[item] = 1 }
  }

  cut_with_circles(steered, links)
}

pub spec fn are_spans(spans: [Span], item_count: Int) -> Bool {
  every span in spans {
    (if span.from is some(item) { 0 <= item < item_count and span.until != item } else { true })
      and if span.until is some(item) { 0 <= item < item_count } else { true }
  }
}
