// The terms and lemmas that only the proof of announcing uses.

part of forwardrefs

// Whether a key was complete when the table's tracker was in an earlier state.
spec fn Table.is_complete_in(self, tracker: Tracker, key: K) -> Bool {
  @slots.position(key) is some(node) and node < tracker.size() and tracker.status(node) == :complete
}

// What the tracker says of the groups of nodes that it releases is true of their keys.
proof fn groups_carry_over<K: Key + Ordered + Copy + Owned, V: Owned, L: Ordered + Copy + Owned>(
  table: Table<K, V, L>,
  announced: [List<K>],
  groups: [List<Size>],
  unsettled: Tracker,
) {
  require table.tracker.has_released(groups, unsettled) and announced.size == groups.size
  require table.tracker.has_released_whole_cycles(groups, unsettled)
  require every i, group in groups {
    table.tracker.is_one_cycle(group)
      and table.are_keys_of(announced[i], group)
      and is_ascending(announced[i])
  }

  claim table.are_groups_in_order(announced)
  claim table.keeps_cycles_together(announced)
  claim table.leads_only_backward(announced)

  prove every j, group in announced {
    every a in group {
      every b: K {
        if table.leads_to(a, b) and not group.has(b) {
          not table.leads_to(b, a)
            and table.is_complete(b)
            and every later in announced[j..] { not later.has(b) }
        }
      }
    }
  } by {
    if table.slots.position(a) is some(from) and table.slots.position(b) is some(to) {
      prove groups[j].has(from) and not groups[j].has(to)
      prove completion.is_released(groups[..j], unsettled, to)
      prove every k in j..groups.size { not groups[k].has(to) }
    }
  }
}
