// Adding one table to another.

part of forwardrefs

// Where another table's slots have gone. Its node n is `nodes[n]` here, and that node's uses come
// after `earlier_uses[n]` of this table's own.
type Moved { nodes: List<Size> = [], earlier_uses: List<Size> = [] }

// Moves another table's definitions and uses into this one, and leaves that table empty. If both
// define a key, it fails and changes neither.
//
// It returns the keys of the entries that have just become complete, as `define` does. Those that
// the other table had already announced aren't among them.
pub fn Table.add_table(edit self, edit other: Table<K, V, L>) -> List<List<K>>
    fails Conflict<K, L> {
  claim never panics
  claim terminates

  // A key is only defined once.
  claim fails == any key: K {
    (old self).get(key) is not none and (old other).get(key) is not none
  }

  claim if fails Conflict(error) { (old self).has_duplicates(old other, error.duplicates) }
  claim if fails { identical(self, old self) and identical(other, old other) }

  // Every definition, use and reference moves, and nothing else is added or lost.
  claim if succeeds { @has_both(old self, old other) }
  claim if succeeds {
    every key: K { other.get(key) is none and other.uses(key).is_empty() }
  }

  // It announces just the entries that have become complete. Those that were complete in either
  // table stay so.
  claim if succeeds {
    every key: K {
      result.any(group => group.has(key))
        == (@is_complete(key)
          and not (old self).is_complete(key)
          and not (old other).is_complete(key))
    }
  }

  claim if succeeds {
    every key: K {
      if (old self).is_complete(key) or (old other).is_complete(key) { @is_complete(key) }
    }
  }

  claim if succeeds { @is_announcement(result) }

  duplicates = @duplicates_in(other)
  if not duplicates.is_empty() { fail Conflict { duplicates } }

  Table { slots, tracker, links } = replace(edit other, Table.new())
  moved = move_slots(edit @slots, slots)
  @tracker.grow_to(@slots.size)
  @links.grow_to(@slots.size)
  spec addition = Addition.new(old self, old other, @slots, @tracker, @links, moved)
  proof addition.has_room()

  // The links stand in for the mentions. Finding those by each use's `by` would hash a definition's
  // key once for each of its mentions, and it may be long and they may be many.
  pending = move_links(edit @links, links, moved)
  roots = @tracker.adopt(tracker, moved.nodes, pending)

  spec unsettled = @tracker
  groups = @tracker.settle(roots)
  proof {
    addition.restores_the_table(@links, unsettled, @tracker)
    addition.carries_over_to_keys(self, unsettled)
  }

  @announce(groups, proof_only(unsettled))
}

// Returns the keys that another table defines again, sorted. It only looks at that table's keys.
fn Table.duplicates_in(self, other: Table<K, V, L>) -> List<Duplicate<K, L>> {
  claim @has_duplicates(other, result)

  var duplicates = List<Duplicate<K, L>>()
  for key, slot in other.slots {
    invariant has_distinct_keys(duplicates, duplicate_key)
    invariant every found in duplicates { @is_duplicate(other, found) and not _rest.has(found.key) }
    invariant every both: K {
      if @get(both) is not none and other.get(both) is not none and not _rest.has(both) {
        any found in duplicates { found.key == both }
      }
    }

    if slot.definition is some(second) and @defined_at(key) is some(first) {
      duplicates.push(Duplicate { key, first, second: second.at })
    }
  }

  proof can_sort_by_key(duplicates, duplicate_key)
  duplicates.sort_with((a, b) => a.key < b.key)
  proof sorted_keys_ascend(duplicates, duplicate_key)
  duplicates
}

fn move_slots<K: Key + Copy + Owned, V: Owned, L: Owned>(
  edit slots: Map<K, Slot<K, V, L>>,
  take others: Map<K, Slot<K, V, L>>,
) -> Moved {
  claim have_moved(slots, old slots, old others, result)

  proof keys_have_one_position(others)
  var moved = Moved {}
  for done, (key, other) in take others.into_list() {
    invariant moved.nodes.size == done and have_moved_so_far(slots, old slots, old others, moved)

    proof keys_have_one_position(slots)
    Slot { definition, uses } = take other
    node = slots.position_or_insert(key, Slot {})
    edit slot = slots.value_at(node)
    moved.nodes.push(node)
    moved.earlier_uses.push(slot.uses.size)
    slot.uses.append(uses)
    if definition is not none { slot.definition = definition }
  }

  moved
}

// Renumbers another table's links and adds them. It returns the nodes that each node's links go to.
fn move_links(edit links: Links, others: Links, moved: Moved) -> List<List<Size>> {
  proved require can_move_links(links.outgoing(), others.outgoing(), moved)
  claim have_links_moved(
    links.outgoing(),
    (old links).outgoing(),
    others.outgoing(),
    moved,
    moved.nodes.size,
  )
  claim are_targets(result, others.outgoing(), moved) and result.size == moved.nodes.size

  var targets = List<List<Size>>()
  for n, node in moved.nodes {
    invariant have_links_moved(
      links.outgoing(),
      (old links).outgoing(),
      others.outgoing(),
      moved,
      n,
    )
    invariant are_targets(targets, others.outgoing(), moved) and targets.size == n

    outgoing = others.from(n)
    spec before = links.outgoing()
    for done, link in outgoing {
      invariant every m, kept in links.outgoing() { (m == node and done > 0) or kept == before[m] }
      invariant done == 0 or are_renumbered(links.outgoing()[node], outgoing[..done], moved)

      links.add(node, moved.nodes[link.to], moved.earlier_uses[link.to] + link.use_count)
    }

    targets.push(outgoing.map(link => moved.nodes[link.to]))
  }

  targets
}
