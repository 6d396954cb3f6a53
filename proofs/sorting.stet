// The terms and lemmas that the proofs of sorting use.

part of forwardrefs

spec fn Table.are_keys_of(self, keys: [K], nodes: [Size]) -> Bool {
  keys.size == nodes.size
    and (every node in nodes { node < @slots.size and keys.has(@slots.key_at(node)) })
    and every key in keys { @slots.position(key) is some(node) and nodes.has(node) }
}

// Keys are in a total order, as a sort needs. For list keys, the prover only sees that when it's
// asked this by itself.
proof fn keys_are_ordered<K: Key + Ordered>() {
  claim every a: K {
    every b: K { not (a < b and b < a) and (a == b) == not (a < b or b < a) }
  }

  claim every a: K {
    every b: K {
      every c: K { not (a < c) or a < b or b < c }
    }
  }
}

// This stands in for `all_distinct`, which the prover can't follow when the key is `()`.
spec fn has_distinct_keys<K: Key, V>(entries: [(K, V)]) -> Bool {
  every j in 0..entries.size {
    every i in 0..j { entries[i].0 != entries[j].0 }
  }
}
