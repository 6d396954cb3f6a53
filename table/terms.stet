// The terms that the table's claims are written in. None of this is compiled. An importer's claims
// may use these too, so each has to keep its name and its meaning.

part of forwardrefs

pub spec fn Table.is_missing(self, key: K) -> Bool {
  @get(key) is none and not @uses(key).is_empty()
}

pub spec fn Table.has_same_definition(self, other: Table<K, V, L>, key: K) -> Bool {
  identical(@get(key), other.get(key)) and identical(@defined_at(key), other.defined_at(key))
}

// The uses of `key` in the definition of `by`.
pub spec fn uses_among<K: Equal + Copy + Owned, L: Copy>(
  mentions: [Mention<K, L>],
  key: K,
  by: K,
) -> [Use<K, L>] {
  mentions
    .filter(mention => mention.key == key)
    .map(mention => Use { at: mention.at, by: Frozen.of(by) })
}

// Whether the definition of `key` mentions `other`.
pub spec fn Table.refers_to(self, key: K, other: K) -> Bool {
  @slots.position(key) is some(from)
    and @slots.position(other) is some(to)
    and @tracker.graph[from].has(to)
}

// Whether a chain of such references, which may be empty, goes from `key` to `other`.
pub spec fn Table.leads_to(self, key: K, other: K) -> Bool {
  @slots.position(key) is some(from)
    and @slots.position(other) is some(to)
    and paths.leads_to(@tracker.graph, from, to)
}

pub spec fn Table.is_complete(self, key: K) -> Bool {
  @slots.position(key) is some(node) and @tracker.status(node) == :complete
}

pub spec fn Table.is_waiting(self, key: K) -> Bool {
  @get(key) is not none and not @is_complete(key)
}

// Whether this many references, or fewer, get from a key to one that's missing.
pub spec fn Table.waits_within(self, key: K, steps: Int) -> Bool {
  @slots.position(key) is some(node) and tracing.waits_within(@tracker, node, steps)
}

// Whether the definition of `by` asked for a key at this place.
pub spec fn Table.is_used_by(self, key: K, at: L, by: K) -> Bool {
  any use in @uses(key) {
    identical(use.at, at) and use.by is some(user) and user.value == by
  }
}

// Whether a shortest chain from `key` can go to `next`, with this many steps left, and can't go to
// a key that sorts before that one.
pub spec fn Table.is_next(self, key: K, next: K, left: Int) -> Bool {
  opaque

  @refers_to(key, next)
    and @waits_within(next, left)
    and not @waits_within(key, left)
    and every other: K {
      if @refers_to(key, other) and @waits_within(other, left) { not other < next }
    }
}

// Whether taking this many such steps from a key gets to `end`.
pub spec fn Table.chain_ends_at(self, key: K, steps: Int, end: K) -> Bool {
  decreases max(steps, 0)

  if steps <= 0 { return key == end }
  any next, _ in @slots {
    @is_next(key, next, steps - 1) and @chain_ends_at(next, steps - 1, end)
  }
}

// Whether a key's chain begins with this step, and ends at this key.
pub spec fn Table.has_chain(self, key: K, first: Mention<Frozen<K>, L>, end: K) -> Bool {
  opaque

  @is_used_by(first.key.value, first.at, key) and any left: paths.Steps {
    @is_next(key, first.key.value, left.count) and @chain_ends_at(first.key.value, left.count, end)
  }
}

// Whether all that's said of an entry that's held back is true.
pub spec fn Table.is_held_back(self, held: HeldBack<K, V, L>) -> Bool {
  @is_waiting(held.key)
    and identical(@get(held.key), some(held.value))
    and identical(@defined_at(held.key), some(held.at))
    and @has_chain(held.key, held.first_step, held.ends_at.value)
    and @is_missing(held.ends_at.value)
    and @leads_to(held.key, held.ends_at.value)
}

// Whether some groups follow all the rules for what `define` and `add_table` return.
pub spec fn Table.is_announcement(self, groups: [List<K>]) -> Bool {
  @are_groups_in_order(groups) and @keeps_cycles_together(groups) and @leads_only_backward(groups)
}

// Whether each group is sorted and its keys all lead to each other, and no key is in a later group
// than one that refers or leads to it, or in two groups.
pub spec fn Table.are_groups_in_order(self, groups: [List<K>]) -> Bool {
  (every group in groups {
    is_ascending(group) and not group.is_empty() and every a in group {
      every b in group { @leads_to(a, b) }
    }
  })
    and every j, later in groups {
      every earlier in groups[..j] {
        every a in earlier {
          every b in later { a != b and not @refers_to(a, b) and not @leads_to(a, b) }
        }
      }
    }
}

// Whether each group has every key that its own keys lead to and that leads back.
pub spec fn Table.keeps_cycles_together(self, groups: [List<K>]) -> Bool {
  opaque

  every group in groups {
    every a in group {
      every b: K {
        if @leads_to(a, b) and @leads_to(b, a) { group.has(b) }
      }
    }
  }
}

// Whether all else that a group leads to is complete, and is in an earlier group if it's in any.
pub spec fn Table.leads_only_backward(self, groups: [List<K>]) -> Bool {
  every j, group in groups {
    every a in group {
      every b: K {
        if @leads_to(a, b) and not group.has(b) {
          @is_complete(b)
            and ((any earlier in groups[..j] { earlier.has(b) })
              or not groups.any(other => other.has(b)))
        }
      }
    }
  }
}

// Whether all else that a group leads to is in an earlier group, or was already complete. That
// follows if the groups are an announcement of just what has become complete since `before`.
pub spec fn Table.puts_dependencies_first(self, groups: [List<K>], before: Table<K, V, L>) -> Bool {
  opaque

  every j, group in groups {
    every a in group {
      every b: K {
        if @leads_to(a, b) and not group.has(b) {
          before.is_complete(b) or any earlier in groups[..j] { earlier.has(b) }
        }
      }
    }
  }
}

// Whether a key is defined at just these places, in this table and then in the other.
pub spec fn Table.is_duplicate(self, other: Table<K, V, L>, duplicate: Duplicate<K, L>) -> Bool {
  identical(@defined_at(duplicate.key), some(duplicate.first))
    and identical(other.defined_at(duplicate.key), some(duplicate.second))
}

// Whether a list has just the keys that both tables define, sorted.
pub spec fn Table.has_duplicates(
  self,
  other: Table<K, V, L>,
  duplicates: [Duplicate<K, L>],
) -> Bool {
  (every duplicate in duplicates { @is_duplicate(other, duplicate) })
    and (every key: K {
      if @get(key) is not none and other.get(key) is not none {
        any duplicate in duplicates { duplicate.key == key }
      }
    })
    and duplicates.strictly_sorted((a, b) => a.key < b.key)
}

// Whether a table has just the definitions, uses and references of two others, with the first's
// uses first.
pub spec fn Table.has_both(self, first: Table<K, V, L>, second: Table<K, V, L>) -> Bool {
  (every key: K {
    if second.get(key) is none {
      @has_same_definition(first, key)
    } else {
      @has_same_definition(second, key)
    }
  })
    and (every key: K { identical(@uses(key), first.uses(key) + second.uses(key)) })
    and every a: K {
      every b: K {
        @refers_to(a, b) == (first.refers_to(a, b) or second.refers_to(a, b))
      }
    }
}

// Whether some keys are sorted, with no repeats. Of items that have keys, claims say the same by
// std's `strictly_sorted`.
pub spec fn is_ascending<K: Ordered>(keys: [K]) -> Bool {
  every j in 0..keys.size {
    every i in 0..j { keys[i] < keys[j] }
  }
}

// Whether the same keys are defined, with the same references and statuses. There may be more
// undefined keys, since a use adds no reference.
pub spec fn Table.has_same_graph(self, before: Table<K, V, L>) -> Bool {
  @tracker.only_grew_from(before.tracker)
    and every node in 0..before.slots.size { @slots.key_at(node) == before.slots.key_at(node) }
}
