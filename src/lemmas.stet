// Facts about counting that the proofs use.

// Two lists without repeats give the same count, if the same items pass their tests.
pub proof fn same_count<T: Exact>(a: [T], b: [T], f: fn(T) -> Bool, g: fn(T) -> Bool) {
  require a.all_distinct(x => x), b.all_distinct(x => x)
  require every x in a {
    if f(x) { b.has(x) and g(x) }
  }

  require every x in b {
    if g(x) { a.has(x) and f(x) }
  }

  claim a.count(f) == b.count(g)

  pigeonhole(a.filter(f), x => x, b.filter(g))
  pigeonhole(b.filter(g), x => x, a.filter(f))
}

// If each item that passes is in one of the groups, they can be counted group by group.
pub proof fn count_by_groups<T: Exact, G: Exact>(
  items: [T],
  groups: [G],
  group_of: fn(T) -> G?,
  f: fn(T) -> Bool,
) {
  require groups.all_distinct(group => group)
  require every x in items {
    if f(x) { group_of(x) is some(group) and groups.has(group) }
  }

  claim groups.sum(group => items.count(x => f(x) and group_of(x) == some(group))) == items.count(f)

  last = items.last() else return
  count_by_groups(items[..items.size - 1], groups, group_of, f)
}
