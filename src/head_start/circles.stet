// Merges and settles the circles of links, which spans make.
//
// Shortcuts only follow links that lead to earlier items, so a long chain with circles in it would
// take quadratic time. But items that all require each other come and go together. So each such
// *circle* is merged into one item while the flow is found, and then settles up within itself. An
// item that's in none counts as a circle of one.

part of head_start

// The numbers of a `Flow`, without its guarantees.
data Draft { amounts: List<u32>, balances: List<Int> }

fn Draft.flow_between(edit self, circles: Components, links: [Link]) {
  proved require @is_for(links), circles.labels.size == @balances.size
  claim @amounts.size == old @amounts.size and @balances.size == old @balances.size

  var merged = List.filled(circles.count, 0)
  for item, circle in circles.labels {
    merged[circle] = merged[circle].saturating_add(@balances[item])
  }

  var crossings = List<(Int, Link)>()
  for number, link in links {
    invariant every crossing in crossings {
      0 <= crossing.0 < links.size
        and 0 <= crossing.1.item < circles.count
        and 0 <= crossing.1.required < circles.count
        and crossing.1.item != crossing.1.required
    }

    (item, required) = (circles.labels[link.item], circles.labels[link.required])
    if item != required { crossings.push((number, Link { item, required })) }
  }

  // A circle requires only earlier ones, so this is the order that shortcuts need.
  crossings.sort_by_int(crossing => crossing.1.item)
  for at, amount in head_start_in_order(merged, crossings.map(crossing => crossing.1)) {
    @take_over(links, crossings[at].0, amount)
  }
}

// Moves all of a circle's balances to its root, along two trees. Negative ones go the way of the
// links, and positive ones against them.
fn Draft.settle_within(edit self, circles: Components, links: [Link]) {
  proved require @is_for(links), circles.labels.size == @balances.size
  claim @amounts.size == old @amounts.size and @balances.size == old @balances.size

  numbers = List
    .filled_by(links.size, number => number)
    .filter(number => circles.labels[links[number].item] == circles.labels[links[number].required])
  inner = numbers.map(number => links[number])
  roots = List.filled_by(circles.labels.size, item => circles.root_of(item) == item)
  for step in reverse follow_links(reverse_links(inner), roots).steps {
    @take_over(links, numbers[step.link], -i128(@balances[step.to]))
  }

  for step in reverse follow_links(inner, roots).steps {
    @take_over(links, numbers[step.link], @balances[step.to])
  }
}

// Has a link's item take over what's wanted, if that's positive, and as far as it fits in a u32.
fn Draft.take_over(edit self, links: [Link], number: Int, wanted: i128) {
  proved require @is_for(links), 0 <= number < links.size
  claim @amounts.size == old @amounts.size and @balances.size == old @balances.size

  link = links[number]
  amount = u32(min(max(wanted, 0), u32.max_value() - @amounts[number]))
  @amounts[number] += amount
  @balances[link.item] = @balances[link.item].saturating_add(amount)
  @balances[link.required] = @balances[link.required].saturating_sub(amount)
}

spec fn Draft.is_for(self, links: [Link]) -> Bool {
  @amounts.size == links.size and are_links(links, @balances.size)
}
