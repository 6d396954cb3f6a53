// Announcing the entries that a definition or an addition has completed.

part of forwardrefs

// Returns the keys of the groups of nodes that the tracker has just released.
inline fn Table.announce(
  self,
  groups: [List<Size>],
  unsettled: ProofOnly<Tracker>,
) -> List<List<K>> {
  proved require @tracker.has_released(groups, unsettled)
  proved require @tracker.has_released_whole_cycles(groups, unsettled)
  proved require every group in groups { @tracker.is_one_cycle(group) }
  claim @is_announcement(result)
  claim every key: K {
    result.any(group => group.has(key))
      == (@is_complete(key) and not @is_complete_in(unsettled, key))
  }

  announced = groups.map(group => @sorted_keys(group))
  proof @groups_carry_over(announced, groups, unsettled)
  announced
}
