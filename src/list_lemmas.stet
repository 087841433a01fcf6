// What several proofs need to know about lists.

pub proof fn filter_keeps_order<T: Exact>(
  items: [T],
  keep: fn(T) -> Bool,
  before: fn(T, T) -> Bool,
) {
  require items.strictly_sorted(before)
  claim items.filter(keep).strictly_sorted(before)

  last = items.last() else return
  earlier = items[..items.size - 1]
  filter_keeps_order(earlier, keep, before)
  filter_join(earlier, [last], keep)
  filter_is(earlier, keep)
}
