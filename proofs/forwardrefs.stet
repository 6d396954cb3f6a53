// The lemmas that only the table's own proofs use.

part of forwardrefs

// What the tracker says of its nodes' cycles is true of their keys.
proof fn cycles_of_keys<K: Key + Ordered + Copy + Owned, V: Owned, L: Ordered + Copy + Owned>(
  table: Table<K, V, L>,
  before: Table<K, V, L>,
  announced: [List<K>],
  groups: [List<Size>],
  tracker_before: Tracker,
) {
  require table.tracker.has_released_whole_cycles(groups, tracker_before)
  require announced.size == groups.size
  require every i, group in groups { table.are_keys_of(announced[i], group) }
  require tracker_before.size() == table.slots.size and every n in 0..table.slots.size {
    tracker_before.status(n) != :complete or before.is_complete(table.slots.key_at(n))
  }

  claim table.keeps_cycles_together(announced)
  claim table.puts_dependencies_first(announced, before)

  prove every j, group in announced {
    every a in group {
      every b: K {
        if table.leads_to(a, b) and not group.has(b) {
          not table.leads_to(b, a)
            and (before.is_complete(b) or any earlier in announced[..j] { earlier.has(b) })
        }
      }
    }
  } by {
    if table.slots.position(a) is some(from) and table.slots.position(b) is some(to) {
      prove groups[j].has(from) and not groups[j].has(to)
      prove completion.is_released(groups[..j], tracker_before, to)
    }
  }
}

// So is what it says of their order.
proof fn order_of_keys<K: Key + Ordered + Copy + Owned, V: Owned, L: Ordered + Copy + Owned>(
  table: Table<K, V, L>,
  announced: [List<K>],
  groups: [List<Size>],
  tracker_before: Tracker,
) {
  require table.tracker.has_released(groups, tracker_before) and announced.size == groups.size
  require every i, group in groups { table.are_keys_of(announced[i], group) }
  claim every j, later in announced {
    every earlier in announced[..j] {
      every a in earlier {
        every b in later { a != b and not table.refers_to(a, b) }
      }
    }
  }
}

// So is what it says of which nodes it has released.
proof fn released_keys<K: Key + Ordered + Copy + Owned, V: Owned, L: Ordered + Copy + Owned>(
  table: Table<K, V, L>,
  before: Table<K, V, L>,
  announced: [List<K>],
  groups: [List<Size>],
  tracker_before: Tracker,
) {
  require table.tracker.has_released(groups, tracker_before) and announced.size == groups.size
  require every i, group in groups { table.are_keys_of(announced[i], group) }
  require every n in 0..table.slots.size {
    (tracker_before.status(n) == :complete) == before.is_complete(table.slots.key_at(n))
  }

  claim every key: K {
    announced.any(group => group.has(key))
      == (table.is_complete(key) and not before.is_complete(key))
  }

  keys_have_one_position(table.slots)
  keys_have_one_position(before.slots)
}

// If only one node's mentions have changed, only its key's references have.
proof fn references_of_keys<K: Key + Ordered + Copy + Owned, V: Owned, L: Ordered + Copy + Owned>(
  table: Table<K, V, L>,
  before: Table<K, V, L>,
  node: Size,
) {
  require node < table.slots.size and before.slots.size <= table.slots.size
  require every n in 0..before.slots.size { table.slots.key_at(n) == before.slots.key_at(n) }
  require every n, mentions in table.tracker.graph {
    n == node
      or if n < before.slots.size {
        mentions == before.tracker.graph[n]
      } else {
        mentions.is_empty()
      }
  }

  claim every a: K {
    every b: K {
      a == table.slots.key_at(node) or table.refers_to(a, b) == before.refers_to(a, b)
    }
  }

  keys_have_one_position(table.slots)
  keys_have_one_position(before.slots)
}

// Keys are in a total order, as a sort needs. For list keys, the prover only sees that when it's
// asked this by itself.
proof fn keys_are_ordered<K: Key + Ordered>() {
  claim every a: K {
    every b: K { not (a < b and b < a) and (a == b) == not (a < b or b < a) }
  }

  claim every a: K {
    every b: K {
      every c: K { not (a < c) or a < b or b < c }
    }
  }
}

spec fn times_linked(links: [Link], to: Size) -> Int { links.count(link => link.to == to) }

// Whether the last few uses are all in the definition of a key.
spec fn ends_with_uses_by<K: Key + Owned, L>(uses: [Use<K, L>], count: Int, key: K) -> Bool {
  0 <= count <= uses.size
    and every i in uses.size - count..uses.size { uses[i].by is some(by) and by.value == key }
}

// Whether each link's `use_count` comes just after the uses that its own node made.
spec fn find_their_uses<K: Key + Owned, V, L>(
  outgoing: [List<Link>],
  slots: Map<K, Slot<K, V, L>>,
) -> Bool {
  opaque

  outgoing.size == slots.size and every n, links in outgoing {
    every link in links {
      link.to < slots.size
        and link.use_count <= slots.value_at(link.to).uses.size
        and ends_with_uses_by(
          slots.value_at(link.to).uses[..link.use_count],
          times_linked(links, link.to),
          slots.key_at(n),
        )
    }
  }
}

proof fn link_finds_its_uses<K: Key + Owned, V, L>(
  outgoing: [List<Link>],
  slots: Map<K, Slot<K, V, L>>,
  node: Size,
  link: Link,
) {
  require find_their_uses(outgoing, slots) and node < outgoing.size and outgoing[node].has(link)

  spec times = times_linked(outgoing[node], link.to)
  claim link.to < slots.size and 1 <= times <= link.use_count <= slots.value_at(link.to).uses.size
  claim every i in link.use_count - times..link.use_count {
    slots.value_at(link.to).uses[i].by is some(by) and by.value == slots.key_at(node)
  }
}

// More keys and more uses don't change that.
proof fn uses_last<K: Key + Owned, V, L>(
  outgoing: [List<Link>],
  slots: Map<K, Slot<K, V, L>>,
  more_outgoing: [List<Link>],
  more_slots: Map<K, Slot<K, V, L>>,
) {
  require find_their_uses(outgoing, slots) and outgoing.size == slots.size
  require more_outgoing.size == more_slots.size and slots.size <= more_slots.size
  require every n, links in more_outgoing {
    if n < slots.size { links == outgoing[n] } else { links.is_empty() }
  }

  require every n in 0..slots.size {
    more_slots.key_at(n) == slots.key_at(n)
      and slots.value_at(n).uses.size <= more_slots.value_at(n).uses.size
      and every i, use in slots.value_at(n).uses { identical(more_slots.value_at(n).uses[i], use) }
  }

  claim find_their_uses(more_outgoing, more_slots)
}

proof fn mentions_are_last<K: Key + Ordered + Copy + Owned, V: Owned, L: Ordered + Copy + Owned>(
  table: Table<K, V, L>,
  before: Table<K, V, L>,
  mentions: [Mention<K, L>],
  nodes: [Size],
  by: K,
  node: Size,
) {
  require node < table.slots.size and table.has_nodes(mentions, nodes)

  spec key = table.slots.key_at(node)

  require identical(table.uses(key), before.uses(key) + uses_among(mentions, key, by))

  claim ends_with_uses_by(table.slots.value_at(node).uses, nodes.count_of(node), by)
}

spec fn Table.is_before(self, key: K, node: Int) -> Bool {
  @slots.position(key) is some(n) and n < node
}

spec fn Table.is_route(self, node: Size, route: Route<K, L>) -> Bool {
  node < @slots.size
    and route.key.value == @slots.key_at(node)
    and @is_missing(route.ends_at.value)
    and @leads_to(route.key.value, route.ends_at.value)
    and if route.first_step is some(step) {
      @tracker.status(node) == :waiting and @has_chain(route.key.value, step, route.ends_at.value)
    } else {
      @tracker.status(node) == :undefined
    }
}

proof fn chain_begins<K: Key + Ordered + Copy + Owned, V: Owned, L: Ordered + Copy + Owned>(
  table: Table<K, V, L>,
  key: K,
  first: Mention<Frozen<K>, L>,
  end: K,
  left: paths.Steps,
) {
  require table.is_used_by(first.key.value, first.at, key) and left.count >= 0
  require table.is_next(key, first.key.value, left.count)
    and table.chain_ends_at(first.key.value, left.count, end)
  claim table.has_chain(key, first, end) and table.chain_ends_at(key, left.count + 1, end)
}

// This stands in for `all_distinct`, which the prover can't follow when the key is `()`.
spec fn has_distinct_keys<K: Key, V>(entries: [(K, V)]) -> Bool {
  every j in 0..entries.size {
    every i in 0..j { entries[i].0 != entries[j].0 }
  }
}
