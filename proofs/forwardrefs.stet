// The lemmas that only the table's own proofs use.

part of forwardrefs

// What the tracker says of its nodes' cycles is true of their keys.
proof fn cycles_of_keys<K: Key + Ordered + Copy + Owned, V: Owned, L: Ordered + Copy + Owned>(
  table: Table<K, V, L>,
  before: Table<K, V, L>,
  announced: [List<K>],
  groups: [List<Size>],
  tracker_before: Tracker,
) {
  require table.tracker.has_released_whole_cycles(groups, tracker_before)
  require announced.size == groups.size
  require every i, group in groups { table.are_keys_of(announced[i], group) }
  require tracker_before.size() == table.slots.size and every n in 0..table.slots.size {
    tracker_before.status(n) != :complete or before.is_complete(table.slots.key_at(n))
  }

  claim table.keeps_cycles_together(announced)
  claim table.puts_dependencies_first(announced, before)

  prove every j, group in announced {
    every a in group {
      every b: K {
        if table.leads_to(a, b) and not group.has(b) {
          not table.leads_to(b, a)
            and (before.is_complete(b) or any earlier in announced[..j] { earlier.has(b) })
        }
      }
    }
  } by {
    if table.slots.position(a) is some(from) and table.slots.position(b) is some(to) {
      prove groups[j].has(from) and not groups[j].has(to)
      prove completion.is_released(groups[..j], tracker_before, to)
    }
  }
}

// Keys are in a total order, as a sort needs. For list keys, the prover only sees that when it's
// asked this by itself.
proof fn keys_are_ordered<K: Key + Ordered>() {
  claim every a: K {
    every b: K { not (a < b and b < a) and (a == b) == not (a < b or b < a) }
  }

  claim every a: K {
    every b: K {
      every c: K { not (a < c) or a < b or b < c }
    }
  }
}
