// What the tracker says of the nodes that it releases is true of the keys that are announced.

part of forwardrefs

// What the tracker says of its nodes' cycles is true of their keys.
proof fn cycles_of_keys<K: Key + Ordered + Copy + Owned, V: Owned, L: Ordered + Copy + Owned>(
  table: Table<K, V, L>,
  before: Table<K, V, L>,
  announced: [List<K>],
  groups: [List<Size>],
  tracker_before: Tracker,
) {
  require table.tracker.has_released_whole_cycles(groups, tracker_before)
  require announced.size == groups.size
  require every i, group in groups { table.are_keys_of(announced[i], group) }
  require tracker_before.size() == table.slots.size and every n in 0..table.slots.size {
    tracker_before.status(n) != :complete or before.is_complete(table.slots.key_at(n))
  }

  claim table.keeps_cycles_together(announced)
  claim table.puts_dependencies_first(announced, before)

  prove every j, group in announced {
    every a in group {
      every b: K {
        if table.leads_to(a, b) and not group.has(b) {
          not table.leads_to(b, a)
            and (before.is_complete(b) or any earlier in announced[..j] { earlier.has(b) })
        }
      }
    }
  } by {
    if table.slots.position(a) is some(from) and table.slots.position(b) is some(to) {
      prove groups[j].has(from) and not groups[j].has(to)
      prove completion.is_released(groups[..j], tracker_before, to)
    }
  }
}

// So is what it says of their order.
proof fn order_of_keys<K: Key + Ordered + Copy + Owned, V: Owned, L: Ordered + Copy + Owned>(
  table: Table<K, V, L>,
  announced: [List<K>],
  groups: [List<Size>],
  tracker_before: Tracker,
) {
  require table.tracker.has_released(groups, tracker_before) and announced.size == groups.size
  require every i, group in groups { table.are_keys_of(announced[i], group) }
  claim every j, later in announced {
    every earlier in announced[..j] {
      every a in earlier {
        every b in later { a != b and not table.refers_to(a, b) }
      }
    }
  }
}

// So is what it says of which nodes it has released.
proof fn released_keys<K: Key + Ordered + Copy + Owned, V: Owned, L: Ordered + Copy + Owned>(
  table: Table<K, V, L>,
  before: Table<K, V, L>,
  announced: [List<K>],
  groups: [List<Size>],
  tracker_before: Tracker,
) {
  require table.tracker.has_released(groups, tracker_before) and announced.size == groups.size
  require every i, group in groups { table.are_keys_of(announced[i], group) }
  require every n in 0..table.slots.size {
    (tracker_before.status(n) == :complete) == before.is_complete(table.slots.key_at(n))
  }

  claim every key: K {
    announced.any(group => group.has(key))
      == (table.is_complete(key) and not before.is_complete(key))
  }
}
