// A link has no place of its own, so a chain's step reads it from the uses of the key that it goes
// to. These say that each link finds the right ones.

part of forwardrefs

spec fn times_linked(links: [Link], to: Size) -> Int { links.count(link => link.to == to) }

// Whether the last few uses are all in the definition of a key.
spec fn ends_with_uses_by<K: Key + Owned, L>(uses: [Use<K, L>], count: Int, key: K) -> Bool {
  0 <= count <= uses.size
    and every i in uses.size - count..uses.size { uses[i].by is some(by) and by.value == key }
}

// Whether the `use_count` of one of a node's links comes just after the uses that the node made.
spec fn finds_its_uses<K: Key + Owned, V, L>(
  links: [Link],
  slots: Map<K, Slot<K, V, L>>,
  node: Size,
  link: Link,
) -> Bool {
  node < slots.size
    and link.to < slots.size
    and link.use_count <= slots.value_at(link.to).uses.size
    and ends_with_uses_by(
      slots.value_at(link.to).uses[..link.use_count],
      times_linked(links, link.to),
      slots.key_at(node),
    )
}

spec fn find_their_uses<K: Key + Owned, V, L>(
  outgoing: [List<Link>],
  slots: Map<K, Slot<K, V, L>>,
) -> Bool {
  opaque

  outgoing.size == slots.size and every node, links in outgoing {
    every link in links { finds_its_uses(links, slots, node, link) }
  }
}

proof fn link_finds_its_uses<K: Key + Owned, V, L>(
  outgoing: [List<Link>],
  slots: Map<K, Slot<K, V, L>>,
  node: Size,
  link: Link,
) {
  require find_their_uses(outgoing, slots) and node < outgoing.size and outgoing[node].has(link)

  spec times = times_linked(outgoing[node], link.to)
  claim link.to < slots.size and 1 <= times <= link.use_count <= slots.value_at(link.to).uses.size
  claim every i in link.use_count - times..link.use_count {
    slots.value_at(link.to).uses[i].by is some(by) and by.value == slots.key_at(node)
  }
}

// Links still find their uses once there are more keys and more uses. The prover applies this by
// itself.
proof fn growth_keeps_uses_found<K: Key + Owned, V, L>(
  outgoing: [List<Link>],
  slots: Map<K, Slot<K, V, L>>,
  more_outgoing: [List<Link>],
  more_slots: Map<K, Slot<K, V, L>>,
) {
  about find_their_uses(outgoing, slots), find_their_uses(more_outgoing, more_slots)

  require find_their_uses(outgoing, slots) and outgoing.size == slots.size
  require more_outgoing.size == more_slots.size and slots.size <= more_slots.size
  require every n, links in more_outgoing {
    if n < slots.size { links == outgoing[n] } else { links.is_empty() }
  }

  require every n in 0..slots.size {
    more_slots.key_at(n) == slots.key_at(n)
      and slots.value_at(n).uses.size <= more_slots.value_at(n).uses.size
      and every i, use in slots.value_at(n).uses { identical(more_slots.value_at(n).uses[i], use) }
  }

  claim find_their_uses(more_outgoing, more_slots)
}
