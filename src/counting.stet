// Lets a claim count things that may be repeated, in any order.

pub spec fn distinct<T: Exact>(items: [T]) -> [T] {
  claim result.all_distinct(item => item)
  claim are_same_set(result, items)

  last = items.last() else return []
  before = distinct(items[..items.size - 1])
  if before.count_of(last) > 0 { before } else { before + [last] }
}

pub spec fn are_same_set<T: Exact>(a: [T], b: [T]) -> Bool {
  (every item in a {
    any other in b { identical(item, other) }
  })
    and every item in b {
      any other in a { identical(item, other) }
    }
}

pub proof fn same_count<T: Exact>(a: [T], b: [T]) {
  require are_same_set(a, b)

  claim distinct(a).size == distinct(b).size

  pigeonhole(distinct(a), item => item, distinct(b))
  pigeonhole(distinct(b), item => item, distinct(a))
}

pub proof fn is_counted<T: Exact>(once: [T], items: [T]) {
  require once.all_distinct(item => item), are_same_set(once, items)

  claim once.size == distinct(items).size

  pigeonhole(once, item => item, distinct(items))
  pigeonhole(distinct(items), item => item, once)
}

pub proof fn permutation_filter_map<T: Exact, U: Exact>(a: [T], b: [T], f: fn(T) -> U?) {
  require is_permutation(a, b)

  claim is_permutation(a.filter_map(f), b.filter_map(f))

  prove every item in a.filter_map(f) + b.filter_map(f) {
    a.filter_map(f).count_of(item) == b.filter_map(f).count_of(item)
  } by {
    // On each side, an item's count is that of the answers that hold it.
    count_after_filter_map(a, f, item)
    count_after_filter_map(b, f, item)
  }
}

proof fn count_after_filter_map<T: Exact, U: Exact>(items: [T], f: fn(T) -> U?, item: U) {
  claim items.filter_map(f).count_of(item) == items.map(f).count_of(some(item))
}
