// Sorts items into groups, as `group_by` does, with a proof that none is lost or repeated.

pub fn of<T: Copy, K: Key + Copy>(items: [T], key: fn(T) -> K) -> List<(K, List<T>)> {
  claim is_permutation(joined(result), items)

  var groups = Map<K, List<T>>()
  for at, item in items {
    invariant every it: T {
      groups.entry_list().sum(entry => entry.value.count_of(it)) == items[..at].count_of(it)
    }

    groups.get_or_insert(key(item), []).push(item)
  }

  spec entries = groups.entry_list()
  list = groups.into_list()
  prove every it in joined(list) + items { joined(list).count_of(it) == items.count_of(it) } by {
    count_in_parts(list, entries, it)
  }

  list
}

pub spec fn joined<T: Exact, K: Exact>(groups: [(K, List<T>)]) -> [T] {
  groups.flat_map(group => group.1)
}

proof fn count_in_parts<T, K: Key>(
  groups: [(K, List<T>)],
  entries: [MapEntry<K, List<T>>],
  item: T,
) {
  require groups.size == entries.size,
    every at, group in groups { identical(group.1, entries[at].value) }
  claim joined(groups).count_of(item) == entries.sum(entry => entry.value.count_of(item))

  if groups.size > 0 {
    count_in_parts(groups[..groups.size - 1], entries[..groups.size - 1], item)
  }
}
