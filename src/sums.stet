// Ways to regroup a sum over people. This module has only proofs.

// If only some people's terms aren't 0, it's enough to add up theirs.
pub proof fn only_some_count<T: Exact>(
  count: Int,
  items: [T],
  who: fn(T) -> Int,
  term: fn(Int) -> Int,
) {
  require count >= 0, items.all_distinct(who), every item in items { 0 <= who(item) < count }
  require every person in 0..count {
    term(person) == 0 or any item in items { who(item) == person }
  }

  claim range_list(0, count).sum(term) == items.sum(item => term(who(item)))

  first_few_count(count, items, items.size, who, term)
  sum_same(
    range_list(0, count),
    term,
    person => if items[..items.size].any(item => who(item) == person) { term(person) } else { 0 },
  )
}

proof fn first_few_count<T: Exact>(
  count: Int,
  items: [T],
  end: Int,
  who: fn(T) -> Int,
  term: fn(Int) -> Int,
) {
  require count >= 0,
    0 <= end <= items.size,
    items.all_distinct(who),
    every item in items { 0 <= who(item) < count }
  decreases end
  claim range_list(0, count)
      .sum(person => if items[..end].any(item => who(item) == person) { term(person) } else { 0 })
    == items[..end].sum(item => term(who(item)))

  if end > 0 {
    first_few_count(count, items, end - 1, who, term)
    sum_differs_at(
      range_list(0, count),
      who(items[end - 1]),
      person => if items[..end].any(item => who(item) == person) { term(person) } else { 0 },
      person => if items[..end - 1].any(item => who(item) == person) { term(person) } else { 0 },
    )
  }
}

// If only some people's terms change, the sum changes by theirs, in whatever order they're listed.
pub proof fn same_people_count(
  count: Int,
  first: [Int],
  second: [Int],
  before: fn(Int) -> Int,
  now: fn(Int) -> Int,
) {
  require count >= 0, first.all_distinct(person => person), second.all_distinct(person => person)
  require (every person in first { 0 <= person < count and second.has(person) }),
    every person in second { first.has(person) }
  require every person in 0..count { before(person) == now(person) or second.has(person) }
  claim range_list(0, count).sum(now) - range_list(0, count).sum(before)
    == second.sum(now) - first.sum(before)

  only_some_count(count, second, person => person, person => now(person) - before(person))
  only_some_count(
    count,
    first,
    person => person,
    person => if first.has(person) { before(person) } else { 0 },
  )
  only_some_count(
    count,
    second,
    person => person,
    person => if first.has(person) { before(person) } else { 0 },
  )
  sum_same(first, before, person => if first.has(person) { before(person) } else { 0 })
  sum_same(second, before, person => if first.has(person) { before(person) } else { 0 })
  sums_add(second, before, person => now(person) - before(person), now)
  sums_add(range_list(0, count), before, person => now(person) - before(person), now)
}

pub proof fn count_of_subset(count: Int, few: fn(Int) -> Bool, many: fn(Int) -> Bool) {
  require count >= 0, every person in 0..count { not few(person) or many(person) }
  decreases count
  claim range_list(0, count).count(few) <= range_list(0, count).count(many)
  claim (range_list(0, count).count(few) == range_list(0, count).count(many))
    == every person in 0..count { few(person) == many(person) }

  if count > 0 { count_of_subset(count - 1, few, many) }
}

pub proof fn sum_of_smaller(count: Int, low: fn(Int) -> Int, high: fn(Int) -> Int) {
  require count >= 0, every person in 0..count { low(person) <= high(person) }
  decreases count
  claim range_list(0, count).sum(low) <= range_list(0, count).sum(high)
  claim if range_list(0, count).sum(low) == range_list(0, count).sum(high) {
    every person in 0..count { low(person) == high(person) }
  }

  if count > 0 { sum_of_smaller(count - 1, low, high) }
}

// A sum in which only the term at one index, if any, isn't 0.
pub proof fn one_term<T: Exact>(items: [T], index: Int?, term: fn(T) -> Int) {
  require if index is some(at) { 0 <= at < items.size }
  require every at, item in items { index == at or term(item) == 0 }
  claim items.sum(term) == if index is some(at) { term(items[at]) } else { 0 }
}

pub proof fn sums_add(
  people: [Int],
  first: fn(Int) -> Int,
  second: fn(Int) -> Int,
  both: fn(Int) -> Int,
) {
  require every person in people { both(person) == first(person) + second(person) }
  claim people.sum(both) == people.sum(first) + people.sum(second)
}
