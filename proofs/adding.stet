// The terms and lemmas that only the proof of adding a table uses.

part of forwardrefs

// Whether the first few of another table's slots have been joined to these, as `moved` says, and
// nothing else has changed.
spec fn have_moved_so_far<K: Key + Owned, V, L>(
  slots: Map<K, Slot<K, V, L>>,
  before: Map<K, Slot<K, V, L>>,
  others: Map<K, Slot<K, V, L>>,
  moved: Moved,
) -> Bool {
  moved.nodes.size <= others.size
    and moved.earlier_uses.size == moved.nodes.size
    and before.size <= slots.size
    and (every node in 0..before.size { slots.key_at(node) == before.key_at(node) })
    and (every n, node in moved.nodes {
      node < slots.size
        and slots.key_at(node) == others.key_at(n)
        and moved.earlier_uses[n]
          == (if node < before.size { before.value_at(node).uses.size } else { 0 })
        and if node < before.size {
          is_joined(slots.value_at(node), before.value_at(node), others.value_at(n))
        } else {
          identical(slots.value_at(node), others.value_at(n))
        }
    })
    and every node in 0..slots.size {
      moved.nodes.has(node)
        or (node < before.size and identical(slots.value_at(node), before.value_at(node)))
    }
}

spec fn have_moved<K: Key + Owned, V, L>(
  slots: Map<K, Slot<K, V, L>>,
  before: Map<K, Slot<K, V, L>>,
  others: Map<K, Slot<K, V, L>>,
  moved: Moved,
) -> Bool {
  moved.nodes.size == others.size and have_moved_so_far(slots, before, others, moved)
}

spec fn is_joined<K: Owned, V, L>(
  slot: Slot<K, V, L>,
  first: Slot<K, V, L>,
  second: Slot<K, V, L>,
) -> Bool {
  identical(slot.uses[..], first.uses + second.uses)
    and if second.definition is none {
      identical(slot.definition, first.definition)
    } else {
      identical(slot.definition, second.definition)
    }
}

spec fn can_move_links(outgoing: [List<Link>], others: [List<Link>], moved: Moved) -> Bool {
  moved.nodes.size == others.size
    and moved.earlier_uses.size == others.size
    and completion.has_no_repeats(moved.nodes)
    and (every n, node in moved.nodes {
      node < outgoing.size and (others[n].is_empty() or outgoing[node].is_empty())
    })
    and every links in others {
      every link in links {
        link.to < others.size and moved.earlier_uses[link.to] + link.use_count <= 1 << 56
      }
    }
}

spec fn are_renumbered(links: [Link], others: [Link], moved: Moved) -> Bool {
  links.size == others.size and every i, other in others {
    moved.nodes.get(other.to) == links[i].to
      and moved.earlier_uses.get(other.to) is some(earlier)
      and links[i].use_count == earlier + other.use_count
  }
}

// Whether the links of another table's first `count` nodes have been added, and no others.
spec fn have_links_moved(
  outgoing: [List<Link>],
  before: [List<Link>],
  others: [List<Link>],
  moved: Moved,
  count: Int,
) -> Bool {
  outgoing.size == before.size
    and count <= others.size
    and moved.nodes.size == others.size
    and (every n in 0..count {
      moved.nodes[n] < outgoing.size
        and (others[n].is_empty() or are_renumbered(outgoing[moved.nodes[n]], others[n], moved))
    })
    and every node, links in outgoing {
      links == before[node]
        or any n in 0..count { moved.nodes[n] == node and not others[n].is_empty() }
    }
}

spec fn are_targets(targets: [List<Size>], others: [List<Link>], moved: Moved) -> Bool {
  targets.size <= others.size and every n, nodes in targets {
    nodes.size == others[n].size
      and every i, link in others[n] { moved.nodes.get(link.to) == nodes[i] }
  }
}

// Whether the only change to some links is that there are more nodes.
spec fn only_grew(outgoing: [List<Link>], before: [List<Link>]) -> Bool {
  before.size <= outgoing.size and every n, links in outgoing {
    if n < before.size { links == before[n] } else { links.is_empty() }
  }
}

// Whether no key is defined in both tables.
spec fn Table.is_apart_from(self, other: Table<K, V, L>) -> Bool {
  every key: K { @get(key) is none or other.get(key) is none }
}

// An addition at the point where the second table's slots have moved, and the first's tracker and
// links have grown to have a node for every key.
spec data Addition<K: Key + Ordered + Copy + Owned, V: Owned, L: Ordered + Copy + Owned> {
  first: Table<K, V, L>,
  second: Table<K, V, L>,
  slots: Map<K, Slot<K, V, L>>,
  tracker: Tracker,
  links: Links,
  moved: Moved,
}

spec fn Addition.new(
  first: Table<K, V, L>,
  second: Table<K, V, L>,
  slots: Map<K, Slot<K, V, L>>,
  tracker: Tracker,
  links: Links,
  moved: Moved,
) -> Addition<K, V, L> {
  Addition { first, second, slots, tracker, links, moved }
}

spec fn Addition.is_valid(self) -> Bool {
  @first.is_apart_from(@second)
    and have_moved(@slots, @first.slots, @second.slots, @moved)
    and @tracker.size() == @slots.size
    and @tracker.only_grew_from(@first.tracker)
    and @links.outgoing().size == @slots.size
    and only_grew(@links.outgoing(), @first.links.outgoing())
}

// Whether `adopted` is that tracker with the second table's definitions, before it's settled.
spec fn Addition.gives_tracker(self, adopted: Tracker) -> Bool {
  @is_valid() and adopted.has_adopted(@tracker, @second.tracker, @moved.nodes)
}

// Whether `links` are those links with the second table's added.
spec fn Addition.gives_links(self, links: Links) -> Bool {
  @is_valid()
    and have_links_moved(
      links.outgoing(),
      @links.outgoing(),
      @second.links.outgoing(),
      @moved,
      @moved.nodes.size,
    )
}

// Whether a tracker has kept its mentions, and all that was complete.
spec fn settles_into(adopted: Tracker, settled: Tracker) -> Bool {
  settled.graph == adopted.graph and every node in 0..adopted.size() {
    adopted.status(node) != :complete or settled.status(node) == :complete
  }
}

// `add_table` cites the next three lemmas, in this order. The rest of the file serves them.

// What the second table defines goes to nodes that are free for it.
proof fn Addition.has_room(self) {
  require @is_valid()
  claim completion.has_no_repeats(@moved.nodes)
  claim @tracker.has_room_for(@second.tracker, @moved.nodes)
  claim can_move_links(@links.outgoing(), @second.links.outgoing(), @moved)

  prove every n, node in @moved.nodes {
    @second.tracker.status(n) == :undefined or @tracker.status(node) == :undefined
  } by {
    prove @first.get(@slots.key_at(node)) is none or @second.get(@slots.key_at(node)) is none
  }

  undefined_has_no_links(@links, @tracker)
  undefined_has_no_links(@second.links, @second.tracker)
}

// The table's own claims hold again once the links have moved, and the tracker has adopted the
// second table's definitions and then settled.
proof fn Addition.restores_the_table(self, links: Links, adopted: Tracker, settled: Tracker) {
  require @gives_tracker(adopted) and @gives_links(links) and settles_into(adopted, settled)
  claim every _, slot in @slots { slot.definition is not none or not slot.uses.is_empty() }
  claim every node in 0..@slots.size {
    (adopted.status(node) == :undefined) == (@slots.value_at(node).definition is none)
  }

  claim tracing.are_in_step(links, settled) and find_their_uses(links.outgoing(), @slots)

  @links_stay_in_step(links, adopted, settled)
  @links_find_their_uses(links)
}

// What's known of the finished table's nodes is true of its keys.
proof fn Addition.carries_over_to_keys(self, table: Table<K, V, L>, adopted: Tracker) {
  require @gives_tracker(adopted)
  require identical(table.slots, @slots) and table.tracker.graph == adopted.graph
  claim table.has_both(@first, @second)
  claim every key: K {
    table.is_complete_in(adopted, key) == (@first.is_complete(key) or @second.is_complete(key))
  }

  @keys_have_both(table, adopted)
  prove every node in 0..table.slots.size {
    (adopted.status(node) == :complete)
      == (@first.is_complete(table.slots.key_at(node))
        or @second.is_complete(table.slots.key_at(node)))
  }
}

// The prover applies this by itself, to what `move_links` returns.
proof fn links_are_pending(links: Links, tracker: Tracker, moved: Moved, pending: [List<Size>]) {
  about are_targets(pending, links.outgoing(), moved),
    completion.are_pending(pending, tracker, moved.nodes)

  require tracing.are_in_step(links, tracker) and are_targets(pending, links.outgoing(), moved)
  require pending.size == tracker.size() and moved.nodes.size == tracker.size()

  claim completion.are_pending(pending, tracker, moved.nodes)
}

proof fn undefined_has_no_links(links: Links, tracker: Tracker) {
  require tracing.are_in_step(links, tracker)
  claim every node, outgoing in links.outgoing() {
    tracker.status(node) != :undefined or outgoing.is_empty()
  }
}

proof fn Addition.links_stay_in_step(self, links: Links, adopted: Tracker, settled: Tracker) {
  require @gives_tracker(adopted) and @gives_links(links) and settles_into(adopted, settled)
  claim tracing.are_in_step(links, settled)

  @has_room()
  prove every n, node in @moved.nodes {
    @second.tracker.status(n) == :undefined
      or (are_renumbered(links.outgoing()[node], @second.links.outgoing()[n], @moved)
        and settled.graph[node] == completion.renumbered(@second.tracker.graph[n], @moved.nodes))
  } by {
    // A definition that has no links goes to a node that had none.
    if @second.tracker.status(n) != :undefined and @second.links.outgoing()[n].is_empty() {
      prove @tracker.status(node) == :undefined and @links.outgoing()[node].is_empty()
      prove links.outgoing()[node] == @links.outgoing()[node]
    }
  }

  prove every n, node in @moved.nodes {
    @second.tracker.status(n) == :undefined
      or tracing.is_in_step(links.outgoing()[node], settled, node)
  } by {
    if @second.tracker.status(n) != :undefined {
      moved_node_is_in_step(@second, links.outgoing()[node], @moved, settled, n)
    }
  }

  prove every node in 0..settled.size() {
    tracing.is_in_step(links.outgoing()[node], settled, node)
  } by {
    if not (any n in 0..@moved.nodes.size {
      @moved.nodes[n] == node and @second.tracker.status(n) != :undefined
    }) {
      @kept_node_is_in_step(links, adopted, settled, node)
    }
  }
}

proof fn Addition.kept_node_is_in_step(
  self,
  links: Links,
  adopted: Tracker,
  settled: Tracker,
  node: Size,
) {
  require @gives_tracker(adopted) and @gives_links(links) and settles_into(adopted, settled)
  require node < @slots.size and every n, moved_to in @moved.nodes {
    moved_to != node or @second.tracker.status(n) == :undefined
  }

  claim tracing.is_in_step(links.outgoing()[node], settled, node)

  @has_room()
  undefined_has_no_links(@second.links, @second.tracker)
  prove links.outgoing()[node] == @links.outgoing()[node]
  prove settled.graph[node] == @tracker.graph[node]
  prove every m in 0..@tracker.size() {
    @tracker.status(m) != :complete or settled.status(m) == :complete
  }

  prove tracing.is_in_step(@links.outgoing()[node], @tracker, node)
}

proof fn moved_node_is_in_step<K: Key + Ordered + Copy + Owned, V: Owned, L: Ordered + Copy + Owned>(
  second: Table<K, V, L>,
  links: [Link],
  moved: Moved,
  tracker: Tracker,
  n: Size,
) {
  require n < second.slots.size and moved.nodes.size == second.slots.size
  require every k, node in moved.nodes {
    node < tracker.size()
      and (second.tracker.status(k) != :complete or tracker.status(node) == :complete)
  }

  require are_renumbered(links, second.links.outgoing()[n], moved)
  require tracker.graph[moved.nodes[n]]
    == completion.renumbered(second.tracker.graph[n], moved.nodes)
  claim tracing.is_in_step(links, tracker, moved.nodes[n])
}

proof fn Addition.links_find_their_uses(self, links: Links) {
  require @gives_links(links)
  claim find_their_uses(links.outgoing(), @slots)

  // The first table's uses stay first, so its links still find them.
  growth_keeps_uses_found(@first.links.outgoing(), @first.slots, @links.outgoing(), @slots)
  prove every n, node in @moved.nodes {
    every i in 0..@second.links.outgoing()[n].size {
      finds_its_uses(links.outgoing()[node], @slots, node, links.outgoing()[node][i])
    }
  } by {
    moved_link_finds_its_uses(@first.slots, @second, @slots, links.outgoing()[node], @moved, n, i)
  }
}

proof fn moved_link_finds_its_uses<K: Key + Ordered + Copy + Owned, V: Owned, L: Ordered + Copy + Owned>(
  before: Map<K, Slot<K, V, L>>,
  second: Table<K, V, L>,
  slots: Map<K, Slot<K, V, L>>,
  links: [Link],
  moved: Moved,
  n: Size,
  i: Size,
) {
  require have_moved(slots, before, second.slots, moved) and n < second.slots.size
  require are_renumbered(links, second.links.outgoing()[n], moved) and i < links.size
  claim finds_its_uses(links, slots, moved.nodes[n], links[i])

  others = second.links.outgoing()[n]
  link_finds_its_uses(second.links.outgoing(), second.slots, n, others[i])
}

proof fn Addition.keys_have_both(self, table: Table<K, V, L>, adopted: Tracker) {
  require @gives_tracker(adopted) and identical(table.slots, @slots)
  require table.tracker.graph == adopted.graph
  claim table.has_both(@first, @second)

  slots_have_both(table, @first, @second, @moved)
  prove every a: K {
    every b: K {
      table.refers_to(a, b) == (@first.refers_to(a, b) or @second.refers_to(a, b))
    }
  } by {
    if @second.slots.position(a) is some(n) and @second.get(a) is not none {
      prove @first.get(a) is none and not @first.refers_to(a, b)
      moved_references(table, @second, @moved.nodes, n, b)
    } else {
      prove not @second.refers_to(a, b)
      if table.slots.position(a) is some(node) {
        prove table.tracker.graph[node] == @tracker.graph[node]
        kept_references(table, @first, @tracker, node, b)
      }
    }
  }
}

proof fn slots_have_both<K: Key + Ordered + Copy + Owned, V: Owned, L: Ordered + Copy + Owned>(
  table: Table<K, V, L>,
  first: Table<K, V, L>,
  second: Table<K, V, L>,
  moved: Moved,
) {
  require have_moved(table.slots, first.slots, second.slots, moved)
  claim every key: K {
    if second.get(key) is none {
      table.has_same_definition(first, key)
    } else {
      table.has_same_definition(second, key)
    }
  }

  claim every key: K {
    identical(table.uses(key), first.uses(key) + second.uses(key))
  }
}

proof fn moved_references<K: Key + Ordered + Copy + Owned, V: Owned, L: Ordered + Copy + Owned>(
  table: Table<K, V, L>,
  second: Table<K, V, L>,
  nodes: [Size],
  n: Size,
  key: K,
) {
  require nodes.size == second.slots.size and n < nodes.size
  require every k, node in nodes {
    node < table.slots.size and table.slots.key_at(node) == second.slots.key_at(k)
  }

  require table.tracker.graph[nodes[n]] == completion.renumbered(second.tracker.graph[n], nodes)
  claim table.refers_to(second.slots.key_at(n), key)
    == second.refers_to(second.slots.key_at(n), key)
}

proof fn kept_references<K: Key + Ordered + Copy + Owned, V: Owned, L: Ordered + Copy + Owned>(
  table: Table<K, V, L>,
  first: Table<K, V, L>,
  grown: Tracker,
  node: Size,
  key: K,
) {
  require node < table.slots.size
    and grown.size() == table.slots.size
    and grown.only_grew_from(first.tracker)
  require every n in 0..first.slots.size { table.slots.key_at(n) == first.slots.key_at(n) }
  require table.tracker.graph[node] == grown.graph[node]
  claim table.refers_to(table.slots.key_at(node), key)
    == first.refers_to(table.slots.key_at(node), key)
}
