// Putting answers in the order of their keys.

part of forwardrefs

// Sorts some items that each have a different key.
fn sort_by_key<T, K: Key + Ordered>(edit items: [T], key_of: pure fn(T) -> read K) {
  proved require has_distinct_keys(items, key_of)
  claim is_permutation(items, old items) and items.strictly_sorted((a, b) => key_of(a) < key_of(b))

  proof can_sort_by_key(items, key_of)
  items.sort_with((a, b) => key_of(a) < key_of(b))
  proof sorted_keys_ascend(items, key_of)
}

fn sorted_map<K: Key + Ordered + Copy + Owned, V: Owned>(take entries: List<(K, V)>) -> Map<K, V> {
  // This is `has_distinct_keys`, but a clause can't have a closure that returns a `()` key.
  proved require every j in 0..entries.size {
    every i in 0..j { entries[i].0 != entries[j].0 }
  }

  claim every entry in old entries { identical(result.get(entry.0), some(entry.1)) }
  claim every key, _ in result {
    any entry in old entries { entry.0 == key }
  }

  claim is_ascending(result.keys()) and has_one_position_per_key(result)

  sort_by_key(edit entries, entry => entry.0)
  spec sorted = entries
  var map = Map<K, V>()
  for done, (key, value) in take entries {
    invariant map.size == done
    invariant every i in 0..done {
      map.key_at(i) == sorted[i].0 and identical(map.value_at(i), sorted[i].1)
    }

    map[key] = value
  }

  map
}

fn Table.sorted_keys(self, nodes: [Size]) -> List<K> {
  proved require every node in nodes { node < @slots.size }
  claim @are_keys_of(result, nodes)
  claim if completion.has_no_repeats(nodes) { is_ascending(result) }

  // For numbers and text, a plain sort is faster than `sort_by_key`.
  var keys: List<K> = nodes.map(node => copy @slots.key_at(node))
  proof keys_are_ordered<K>()
  keys.sort()

  // This keeps the proof quick for tuples with a list in them.
  prove every j in 0..keys.size {
    every i in 0..j { not keys[j] < keys[i] }
  }

  keys
}
