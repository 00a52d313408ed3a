// What it means for items to be kept in order. Only claims use this.

// All of `wanted` is in `items`, in the same order, though perhaps with other items in between.
pub spec fn is_subsequence<T: Exact>(wanted: [T], items: [T]) -> Bool {
  decreases items.size

  if wanted.size == 0 { return true }
  if items.size == 0 { return false }

  earlier = items[..items.size - 1]
  is_subsequence(wanted, earlier)
    or (identical(wanted[wanted.size - 1], items[items.size - 1])
      and is_subsequence(wanted[..wanted.size - 1], earlier))
}

pub proof fn subsequence_filter<T: Exact>(items: [T], keeps: fn(T) -> Bool) {
  claim is_subsequence(items.filter(keeps), items)
}

pub proof fn subsequence_join<T: Exact>(a: [T], around_a: [T], b: [T], around_b: [T]) {
  require is_subsequence(a, around_a), is_subsequence(b, around_b)
  claim is_subsequence(a + b, around_a + around_b)
  decreases around_b.size

  if around_b.size > 0 {
    earlier = around_b[..around_b.size - 1]
    if is_subsequence(b, earlier) {
      subsequence_join(a, around_a, b, earlier)
    } else {
      subsequence_join(a, around_a, b[..b.size - 1], earlier)
    }
  }
}
