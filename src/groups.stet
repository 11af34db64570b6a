// Sorts items into groups, as `group_by` does, with a proof that none is lost or repeated.

pub fn of<T: Copy, K: Key + Copy>(items: [T], key: fn(T) -> K) -> List<(K, List<T>)> {
  claim is_permutation(joined(result), items)

  // Each key has one group, which has all the items with that key.
  claim every group in result {
    every item in group.1 { key(item) == group.0 }
  }

  claim every j in 0..result.size {
    every i in 0..j { result[i].0 != result[j].0 }
  }

  var groups = Map<K, List<T>>()
  for at, item in items {
    invariant every it: T {
      groups.entry_list().sum(entry => entry.value.count_of(it)) == items[..at].count_of(it)
    }

    invariant every name, group in groups {
      every it in group { key(it) == name }
    }

    groups.get_or_insert(key(item), []).push(item)
  }

  spec entries = groups.entry_list()
  list = groups.into_list()
  prove every it in joined(list) + items { joined(list).count_of(it) == items.count_of(it) } by {
    count_in_parts(list, entries, it)
  }

  list
}

pub spec fn joined<T: Exact, K: Exact>(groups: [(K, List<T>)]) -> [T] {
  groups.flat_map(group => group.1)
}

proof fn count_in_parts<T, K: Key>(
  groups: [(K, List<T>)],
  entries: [MapEntry<K, List<T>>],
  item: T,
) {
  require groups.size == entries.size,
    every at, group in groups { identical(group.1, entries[at].value) }
  claim joined(groups).count_of(item) == entries.sum(entry => entry.value.count_of(item))

  if groups.size > 0 {
    count_in_parts(groups[..groups.size - 1], entries[..groups.size - 1], item)
  }
}

pub proof fn have_same_items<T, K>(groups: [(K, List<T>)], items: [T]) {
  require is_permutation(joined(groups), items)
  claim every item in items {
    any group in groups {
      any it in group.1 { identical(it, item) }
    }
  }

  claim every group in groups {
    every it in group.1 {
      any item in items { identical(it, item) }
    }
  }

  permutation_has_same_items(joined(groups), items)
}

pub proof fn order_is_ignored<T, K>(a: [(K, List<T>)], b: [(K, List<T>)]) {
  require is_permutation(a, b)
  claim is_permutation(joined(a), joined(b))

  prove every it in joined(a) + joined(b) { joined(a).count_of(it) == joined(b).count_of(it) } by {
    count_by_group(a, it)
  }
}

proof fn count_by_group<T, K>(groups: [(K, List<T>)], item: T) {
  claim joined(groups).count_of(item) == groups.sum(group => group.1.count_of(item))
}
