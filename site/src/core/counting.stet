// Facts about counting the items of any list. They're tools for the proofs, and promise nothing
// about a league.

internal proof fn same_counts<T: Exact>(
  items: [T],
  mixed: [T],
  one: fn(T) -> Bool,
  other: fn(T) -> Bool,
) {
  require is_permutation(items, mixed) and every item in items { one(item) == other(item) }
  claim items.count(one) == mixed.count(other)
}

// Each row stands for one of the items, in any order.
internal proof fn rows_count_as_their_items<R: Exact, T: Exact>(
  rows: [R],
  items: [T],
  item_of: fn(R) -> T,
  of_row: fn(R) -> Bool,
  of_item: fn(T) -> Bool,
) {
  require is_permutation(rows.map(item_of), items)
  require every row in rows { of_row(row) == of_item(item_of(row)) }
  claim rows.count(of_row) == items.count(of_item)

  prove rows.count(of_row) == rows.map(item_of).count(of_item)
}

internal proof fn counts_no_more<T: Exact>(items: [T], one: fn(T) -> Bool, other: fn(T) -> Bool) {
  require every item in items {
    if one(item) { other(item) }
  }

  decreases items.size
  claim items.count(one) <= items.count(other)

  if items.size > 0 { counts_no_more(items[..items.size - 1], one, other) }
}

internal proof fn counts_add_up<T: Exact>(
  items: [T],
  one: fn(T) -> Bool,
  other: fn(T) -> Bool,
  both: fn(T) -> Bool,
) {
  require every item in items { Int(one(item)) + Int(other(item)) == Int(both(item)) }
  claim items.count(one) + items.count(other) == items.count(both)
}

internal proof fn separate_counts_fit<T: Exact>(
  items: [T],
  one: fn(T) -> Bool,
  other: fn(T) -> Bool,
  both: fn(T) -> Bool,
) {
  require every item in items { Int(one(item)) + Int(other(item)) <= Int(both(item)) }
  claim items.count(one) + items.count(other) <= items.count(both)
}

internal proof fn count_of_a_part<T: Exact>(
  items: [T],
  is_in_part: fn(T) -> Bool,
  inside: fn(T) -> Bool,
  outside: fn(T) -> Bool,
  both: fn(T) -> Bool,
) {
  require every item in items {
    Int(is_in_part(item) and inside(item)) + Int(outside(item)) == Int(both(item))
  }

  claim items.filter(is_in_part).count(inside) + items.count(outside) == items.count(both)
}

internal proof fn filtering_adds_none<T: Exact>(
  items: [T],
  keeps: fn(T) -> Bool,
  counts: fn(T) -> Bool,
) {
  claim items.filter(keeps).count(counts) <= items.count(counts)
}

internal proof fn leaving_out_an_item<T: Exact>(items: [T], item: T, counts: fn(T) -> Bool) {
  claim 0
    <= items.count(counts) - items.filter(it => it != item).count(counts)
    <= items.count(it => it == item)
}

internal proof fn those_that_pass_come_first<T: Exact>(items: [T], passes: fn(T) -> Bool, at: Int) {
  require 0 <= at < items.size
  require every i in 1..items.size { passes(items[i - 1]) or not passes(items[i]) }
  claim passes(items[at]) == (at < items.count(passes))
}

internal proof fn lower_keys_come_first<T: Exact>(
  items: [T],
  key: fn(T) -> Int,
  keeps: fn(T) -> Bool,
  at: Int,
  last: Int,
) {
  require every i in 1..items.size { key(items[i - 1]) <= key(items[i]) }
  require 0 <= at < items.filter(keeps).size
  claim (key(items.filter(keeps)[at]) <= last)
    == (at < items.count(it => key(it) <= last and keeps(it)))
}

internal proof fn a_sorted_item_follows_the_lower_ones<T: Exact>(
  items: [T],
  key: fn(T) -> Int,
  at: Int,
  own: Int,
) {
  require 0 <= at < items.size and own == key(items[at])
  require every i in 1..items.size { key(items[i - 1]) <= key(items[i]) }

  spec lower = items.count(it => key(it) < own)
  claim lower <= at < lower + items.count(it => key(it) == own)

  // Every lower item is before this one, and every item up to it is lower or equal.
  count_join(items[..at], items[at..], it => key(it) < own)
  count_join(items[..at + 1], items[at + 1..], it => key(it) < own)
  counts_add_up(items[..at + 1], it => key(it) < own, it => key(it) == own, _ => true)
}
