// Recording uses and definitions.

part of forwardrefs

// Records a use of a key from outside any definition. The key needn't be defined yet. It returns
// the key's status, since one that's already complete won't be announced again.
pub fn Table.use(edit self, key: K, take at: L) -> ignorable Status {
  claim never panics
  claim terminates
  claim identical(@uses(key), (old self).uses(key) + [Use { at: old at }])
  claim every other: K {
    other == key or identical(@uses(other), (old self).uses(other))
  }

  claim every other: K { @has_same_definition(old self, other) }
  claim @has_same_graph(old self) and result == @status(key)

  node = @record(key, Use { at })
  @tracker.status(node)
}

// Gives a key its value, which refers to the keys in `mentions`. If the key already has a value, it
// fails and changes nothing.
//
// It returns the keys of the entries that have just become complete, in groups. The keys in a group
// all lead to each other, and are sorted. A group comes after all the others that it leads to.
pub fn Table.define(
  edit self,
  key: K,
  take value: V,
  take at: L,
  mentions: [Mention<K, L>] = [],
) -> List<List<K>> fails Duplicate<K, L> {
  claim never panics
  claim terminates

  // A key is only defined once.
  claim fails == ((old self).get(key) is not none)
  claim if (old self).defined_at(key) is some(first) {
    fails Duplicate(error)
      and error.key == key
      and identical(error.first, first)
      and identical(error.second, old at)
  }

  claim if fails { identical(self, old self) }
  claim if succeeds {
    identical(@get(key), some(old value)) and identical(@defined_at(key), some(old at))
  }

  claim every other: K { other == key or @has_same_definition(old self, other) }

  // Each mention is recorded as a use, and no other use is added or lost.
  claim if succeeds {
    every other: K {
      identical(@uses(other), (old self).uses(other) + uses_among(mentions, other, key))
    }
  }

  // The entry refers to just what it mentions, and no other entry's references change.
  claim if succeeds {
    every other: K {
      @refers_to(key, other) == mentions.any(mention => mention.key == other)
    }
  }

  claim every a: K {
    every b: K { a == key or @refers_to(a, b) == (old self).refers_to(a, b) }
  }

  // It announces just the entries that have become complete, and they stay complete.
  claim if succeeds {
    every other: K {
      result.any(group => group.has(other))
        == (@is_complete(other) and not (old self).is_complete(other))
    }
  }

  claim every other: K {
    if (old self).is_complete(other) { @is_complete(other) }
  }

  claim if succeeds { @is_announcement(result) }

  if @defined_at(key) is some(first) { fail Duplicate { key, first, second: at } }

  mentioned = @record_all(mentions, key)
  node = @slots.position_or_insert(key, Slot {})
  @tracker.grow_to(@slots.size)
  @links.grow_to(@slots.size)
  @slots.value_at(node).definition = Box.of(Definition { contents: value, at })
  link_all(edit @links, node, mentioned, @slots, @tracker)

  spec unsettled = @tracker
  groups = @tracker.define(node, mentioned)
  proof references_of_keys(self, old self, node)
  @announce(groups, proof_only(unsettled))
}

// Records the uses in a definition, and returns their nodes.
fn Table.record_all(edit self, mentions: [Mention<K, L>], by: K) -> List<Size> {
  claim @has_same_graph(old self) and every key: K { @has_same_definition(old self, key) }
  claim every key: K {
    identical(@uses(key), (old self).uses(key) + uses_among(mentions, key, by))
  }

  claim @has_nodes(mentions, result)
  claim every node in result {
    ends_with_uses_by(@slots.value_at(node).uses, result.count_of(node), by)
  }

  shared_key = Frozen.of(by)
  var nodes = List<Size>()
  nodes.reserve(mentions.size)
  for done, mention in mentions {
    invariant @has_same_graph(old self) and every key: K { @has_same_definition(old self, key) }
    invariant every key: K {
      identical(@uses(key), (old self).uses(key) + uses_among(mentions[..done], key, by))
    }

    invariant @has_nodes(mentions[..done], nodes)

    nodes.push(@record(mention.key, Use { at: mention.at, by: shared_key }))
  }

  prove every node in nodes {
    ends_with_uses_by(@slots.value_at(node).uses, nodes.count_of(node), by)
  } by {
    mentions_end_the_uses(self, old self, mentions, nodes, by, node)
  }

  nodes
}

// Adds to a key's uses, and returns its node.
fn Table.record(edit self, key: K, take use: Use<K, L>) -> Size {
  claim identical(@uses(key), (old self).uses(key) + [old use])
  claim every other: K {
    other == key or identical(@uses(other), (old self).uses(other))
  }

  claim every other: K { @has_same_definition(old self, other) }
  claim @has_same_graph(old self) and result < @slots.size and @slots.key_at(result) == key

  node = @slots.position_or_insert(key, Slot {})

  // Most uses are of a key that has a node, and the call alone would slow them by a tenth.
  if @tracker.size() < @slots.size {
    @tracker.grow_to(@slots.size)
    @links.grow_to(@slots.size)
  }

  @slots.value_at(node).uses.push(use)
  node
}

// Keeps the mentions that a node may wait on. A node that's complete stays so, and no question
// follows a mention of it.
fn link_all<K: Key + Owned, V, L>(
  edit links: Links,
  node: Size,
  mentioned: [Size],
  slots: Map<K, Slot<K, V, L>>,
  tracker: Tracker,
) {
  proved require links.outgoing().size == slots.size and tracker.size() == slots.size
  proved require node < slots.size and links.outgoing()[node].is_empty()
  proved require find_their_uses(links.outgoing(), slots)
  proved require every to in mentioned {
    to < slots.size
      and ends_with_uses_by(slots.value_at(to).uses, mentioned.count_of(to), slots.key_at(node))
  }

  claim links.outgoing().size == slots.size and find_their_uses(links.outgoing(), slots)
  claim every n, outgoing in links.outgoing() { n == node or outgoing == (old links).outgoing()[n] }
  claim every link in links.outgoing()[node] { mentioned.has(link.to) }
  claim every to in mentioned {
    tracker.status(to) == :complete or any link in links.outgoing()[node] { link.to == to }
  }

  for done, to in mentioned {
    invariant links.outgoing().size == slots.size
    invariant every n, outgoing in links.outgoing() {
      n == node or outgoing == (old links).outgoing()[n]
    }

    invariant every link in links.outgoing()[node] {
      mentioned.has(link.to) and link.use_count == slots.value_at(link.to).uses.size
    }

    invariant every n in 0..slots.size {
      times_linked(links.outgoing()[node], n) <= mentioned[..done].count_of(n)
    }

    invariant every n in mentioned[..done] {
      tracker.status(n) == :complete or any link in links.outgoing()[node] { link.to == n }
    }

    if tracker.status(to) != :complete { links.add(node, to, slots.value_at(to).uses.size) }
  }
}
