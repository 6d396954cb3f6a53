// The terms and lemmas that only the proofs of recording use.

part of forwardrefs

spec fn Table.has_nodes(self, mentions: [Mention<K, L>], nodes: [Size]) -> Bool {
  nodes.size == mentions.size and every i, node in nodes {
    node < @slots.size and @slots.key_at(node) == mentions[i].key
  }
}

// A definition's mentions of a key are that key's final uses.
proof fn mentions_end_the_uses<K: Key + Ordered + Copy + Owned, V: Owned, L: Ordered + Copy + Owned>(
  table: Table<K, V, L>,
  before: Table<K, V, L>,
  mentions: [Mention<K, L>],
  nodes: [Size],
  by: K,
  node: Size,
) {
  require node < table.slots.size and table.has_nodes(mentions, nodes)

  spec key = table.slots.key_at(node)

  require identical(table.uses(key), before.uses(key) + uses_among(mentions, key, by))

  claim ends_with_uses_by(table.slots.value_at(node).uses, nodes.count_of(node), by)
}

// If only one node's mentions have changed, only its key's references have.
proof fn references_of_keys<K: Key + Ordered + Copy + Owned, V: Owned, L: Ordered + Copy + Owned>(
  table: Table<K, V, L>,
  before: Table<K, V, L>,
  node: Size,
) {
  require node < table.slots.size and before.slots.size <= table.slots.size
  require every n in 0..before.slots.size { table.slots.key_at(n) == before.slots.key_at(n) }
  require every n, mentions in table.tracker.graph {
    n == node
      or if n < before.slots.size {
        mentions == before.tracker.graph[n]
      } else {
        mentions.is_empty()
      }
  }

  claim every a: K {
    every b: K {
      a == table.slots.key_at(node) or table.refers_to(a, b) == before.refers_to(a, b)
    }
  }
}
