// A key can stand in for any that's equal to it. The prover takes that for granted of most keys,
// but not of one that holds a `()`, and an importer's keys may.
//
// A proof about a Table needs no step for this, since the type claims it of its own slots. It only
// has to be said of a bare Map, and the sign is a proof that fails just for those keys. Then cite
// `keys_have_one_position`, as `move_slots` does, or claim it of a result, as `sorted_map` does.

part of forwardrefs

// Whether keys are equal exactly when they have the same position.
spec fn has_one_position_per_key<K: Key + Owned, T>(map: Map<K, T>) -> Bool {
  (every key: K {
    every n in 0..map.size { (key == map.key_at(n)) == (map.position(key) == n) }
  })
    and (every j in 0..map.size {
      every i in 0..j { map.key_at(i) != map.key_at(j) }
    })
    and every a: K {
      every b: K { a != b or map.position(a) == map.position(b) }
    }
}

// That's true of every Map. Its `about` restores the Table's claim after each change.
proof fn keys_have_one_position<K: Key + Owned, T>(map: Map<K, T>) {
  about has_one_position_per_key(map)

  claim has_one_position_per_key(map)
}

// The prover applies the rest by itself, wherever a proof has the calls that they're about.
proof fn Table.equal_keys_are_next(self, a: K, a_next: K, b: K, b_next: K, left: Int) {
  about @is_next(a, a_next, left), @is_next(b, b_next, left)

  require a == b and a_next == b_next

  claim @is_next(a, a_next, left) == @is_next(b, b_next, left)
}

proof fn Table.equal_keys_end_alike(self, a: K, a_end: K, b: K, b_end: K, steps: Int) {
  about @chain_ends_at(a, steps, a_end), @chain_ends_at(b, steps, b_end)

  require a == b and a_end == b_end
  decreases max(steps, 0)

  claim @chain_ends_at(a, steps, a_end) == @chain_ends_at(b, steps, b_end)

  if steps > 0 {
    prove every next, _ in @slots {
      @chain_ends_at(next, steps - 1, a_end) == @chain_ends_at(next, steps - 1, b_end)
    } by {
      @equal_keys_end_alike(next, a_end, next, b_end, steps - 1)
    }
  }
}

proof fn Table.equal_keys_have_chain(self, a: K, b: K, first: Mention<Frozen<K>, L>, end: K) {
  about @has_chain(a, first, end), @has_chain(b, first, end)

  require a == b

  claim @has_chain(a, first, end) == @has_chain(b, first, end)
}
