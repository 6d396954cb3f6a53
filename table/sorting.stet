// Putting answers in the order of their keys.

part of forwardrefs

fn sorted_map<K: Key + Ordered + Copy + Owned, V: Owned>(take entries: List<(K, V)>) -> Map<K, V> {
  proved require has_distinct_keys(entries, entry_key)
  claim every entry in old entries { identical(result.get(entry.0), some(entry.1)) }
  claim every key, _ in result {
    any entry in old entries { entry.0 == key }
  }

  claim is_ascending(result.keys()) and has_one_position_per_key(result)

  proof can_sort_by_key(entries, entry_key)
  entries.sort_with((a, b) => a.0 < b.0)
  proof sorted_keys_ascend(entries, entry_key)
  spec sorted = entries
  var map = Map<K, V>()
  for done, (key, value) in take entries {
    invariant map.size == done
    invariant every i in 0..done {
      map.key_at(i) == sorted[i].0 and identical(map.value_at(i), sorted[i].1)
    }

    map[key] = value
  }

  map
}

fn Table.sorted_keys(self, nodes: [Size]) -> List<K> {
  proved require every node in nodes { node < @slots.size }
  claim @are_keys_of(result, nodes)
  claim if completion.has_no_repeats(nodes) { is_ascending(result) }

  var keys: List<K> = nodes.map(node => copy @slots.key_at(node))
  proof keys_are_ordered<K>()
  keys.sort()

  // This keeps the proof quick for tuples with a list in them.
  prove every j in 0..keys.size {
    every i in 0..j { not keys[j] < keys[i] }
  }

  keys
}
