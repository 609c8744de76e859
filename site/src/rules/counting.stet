// Facts about counts and sums, which the proofs about the window need.

pub proof fn counts_add<T: Exact>(
  items: [T],
  one: fn(T) -> Bool,
  other: fn(T) -> Bool,
  either: fn(T) -> Bool,
) {
  require every item in items { Int(one(item)) + Int(other(item)) == Int(either(item)) }
  claim items.count(one) + items.count(other) == items.count(either)

  if items.size > 0 { counts_add(items[1..], one, other, either) }
}

pub proof fn count_at_least<T: Exact>(items: [T], passes: fn(T) -> Bool, first: Int) {
  require 0 <= first <= items.size and every i in 0..first { passes(items[i]) }
  claim items.count(passes) >= first

  if first > 0 { count_at_least(items[1..], passes, first - 1) }
}

pub proof fn count_at_most<T: Exact>(items: [T], passes: fn(T) -> Bool, first: Int) {
  require 0 <= first <= items.size and every i in first..items.size { not passes(items[i]) }
  claim items.count(passes) <= first

  if first > 0 { count_at_most(items[1..], passes, first - 1) }
}

pub proof fn reordering_keeps_counts<T: Exact>(items: [T], others: [T], passes: fn(T) -> Bool) {
  require is_permutation(items, others)
  claim items.count(passes) == others.count(passes)
}

// If no number is over its bound, and their sum is the bounds', then each is at its bound.
pub proof fn none_falls_short(numbers: [Int], bounds: [Int]) {
  require numbers.size == bounds.size and numbers.sum() >= bounds.sum()
  require every i in 0..numbers.size { numbers[i] <= bounds[i] }
  claim numbers == bounds

  if numbers.size > 0 { none_falls_short(numbers[1..], bounds[1..]) }
}
