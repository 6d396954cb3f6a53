// The terms and lemmas that the proofs of sorting use.
//
// A sort by key has `can_sort_by_key` before it and `sorted_keys_ascend` after it. Those three
// lines aren't a helper, since it would make `finish_partial` short enough for an importer's proofs
// to look inside, and then some don't pass. slow/importer_empty_tuple.sh has one.

part of forwardrefs

spec fn Table.are_keys_of(self, keys: [K], nodes: [Size]) -> Bool {
  keys.size == nodes.size
    and (every node in nodes { node < @slots.size and keys.has(@slots.key_at(node)) })
    and every key in keys { @slots.position(key) is some(node) and nodes.has(node) }
}

// Keys are in a total order, as a sort needs. For list keys, the prover only sees that when it's
// asked this by itself.
proof fn keys_are_ordered<K: Key + Ordered>() {
  claim every a: K {
    every b: K { not (a < b and b < a) and (a == b) == not (a < b or b < a) }
  }

  claim every a: K {
    every b: K {
      every c: K { not (a < c) or a < b or b < c }
    }
  }
}

// So a sort can compare items by their keys. For tuples with a list in them, this too has to be
// asked by itself.
proof fn can_sort_by_key<T, K: Key + Ordered>(items: [T], key_of: pure fn(T) -> read K) {
  claim is_strict_weak_order(items, (a, b) => key_of(a) < key_of(b))
}

// Whether no two items have the same key.
spec fn has_distinct_keys<T, K: Key>(items: [T], key_of: pure fn(T) -> read K) -> Bool {
  every j in 0..items.size {
    every i in 0..j { key_of(items[i]) != key_of(items[j]) }
  }
}

// A sort only promises that no key is less than an earlier one. If none repeats, they ascend. For
// tuples with a list in them, the prover has to be shown those two facts separately.
proof fn sorted_keys_ascend<T, K: Key + Ordered>(items: [T], key_of: pure fn(T) -> read K) {
  require has_distinct_keys(items, key_of)
  require every j in 0..items.size {
    every i in 0..j { not key_of(items[j]) < key_of(items[i]) }
  }

  claim items.strictly_sorted((a, b) => key_of(a) < key_of(b))
}

// The keys that are sorted by. They have names since the prover can't follow a closure that's
// passed to a lemma and returns `()`, which a key may be.
fn duplicate_key<K, L>(duplicate: Duplicate<K, L>) -> read K { duplicate.key }

fn missing_key<K, L>(missing: Missing<K, L>) -> read K { missing.key }

fn held_key<K: Owned, V, L>(held: HeldBack<K, V, L>) -> read K { held.key }

fn entry_key<K, V>(entry: (K, V)) -> read K { entry.0 }
