// The terms and lemmas that only the proof of announcing uses.

part of forwardrefs

// Whether a key was complete when the table's tracker was in an earlier state.
spec fn Table.is_complete_in(self, tracker: Tracker, key: K) -> Bool {
  @slots.position(key) is some(node) and node < tracker.size() and tracker.status(node) == :complete
}

// Whether `announced` has the keys of the groups that the tracker has just released.
spec fn Table.are_released_keys(
  self,
  announced: [List<K>],
  groups: [List<Size>],
  unsettled: Tracker,
) -> Bool {
  @tracker.has_released(groups, unsettled)
    and @tracker.has_released_whole_cycles(groups, unsettled)
    and announced.size == groups.size
    and every i, group in groups { @are_keys_of(announced[i], group) }
}

// What the tracker says of those groups is true of their keys. It's proved in small pieces, so that
// it's steady for whatever types an importer has.
proof fn Table.groups_carry_over(
  self,
  announced: [List<K>],
  groups: [List<Size>],
  unsettled: Tracker,
) {
  require @are_released_keys(announced, groups, unsettled)
  require every i, group in groups { @tracker.is_one_cycle(group) and is_ascending(announced[i]) }
  claim @are_groups_in_order(announced)
  claim @keeps_cycles_together(announced) and @leads_only_backward(announced)

  @order_carries_over(announced, groups, unsettled)
  @cycles_carry_over(announced, groups, unsettled)
}

proof fn Table.order_carries_over(
  self,
  announced: [List<K>],
  groups: [List<Size>],
  unsettled: Tracker,
) {
  require @are_released_keys(announced, groups, unsettled)
  claim every j in 0..announced.size {
    every i in 0..j {
      every a in announced[i] {
        every b in announced[j] { a != b and not @refers_to(a, b) and not @leads_to(a, b) }
      }
    }
  } by {
    if @slots.position(a) is some(from) and @slots.position(b) is some(to) {
      prove groups[i].has(from) and groups[j].has(to)
      prove from != to and not @tracker.graph[from].has(to)
      prove not groups[i].has(to) and not completion.is_released(groups[..i], unsettled, to)

      // What a group leads to is in it or was released before it, and `to` is neither.
      prove not paths.leads_to(@tracker.graph, from, to)
    }
  }
}

proof fn Table.cycles_carry_over(
  self,
  announced: [List<K>],
  groups: [List<Size>],
  unsettled: Tracker,
) {
  require @are_released_keys(announced, groups, unsettled)
  claim @keeps_cycles_together(announced)
  claim @leads_only_backward(announced)

  prove every j, group in announced {
    every a in group {
      every b: K {
        if @leads_to(a, b) and not group.has(b) {
          not @leads_to(b, a)
            and @is_complete(b)
            and every later in announced[j..] { not later.has(b) }
        }
      }
    }
  } by {
    if @slots.position(a) is some(from) and @slots.position(b) is some(to) {
      prove groups[j].has(from) and not groups[j].has(to)
      prove completion.is_released(groups[..j], unsettled, to)
      prove every k in j..groups.size { not groups[k].has(to) }
    }
  }
}
