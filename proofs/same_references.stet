// Two tables that have the same keys and references wait in the same ways, however their nodes are
// numbered. proved.stet uses this to show that the order of definitions doesn't matter.

part of forwardrefs

internal spec fn Table.has_same_references(self, other: Table<K, V, L>) -> Bool {
  (every key: K {
    (@get(key) is none) == (other.get(key) is none) and @is_missing(key) == other.is_missing(key)
  })
    and every a: K {
      every b: K { @refers_to(a, b) == other.refers_to(a, b) }
    }
}

internal proof fn Table.waits_as(self, other: Table<K, V, L>) {
  require @has_same_references(other)
  claim every a: K {
    every b: K { @leads_to(a, b) == other.leads_to(a, b) }
  } by {
    // A path in either table is a path in the other.
    if @leads_to(a, b) { @shares_path(other, a, b) }
    if other.leads_to(a, b) { other.shares_path(self, a, b) }
  }

  claim every key: K { @is_complete(key) == other.is_complete(key) } by {
    prove @is_complete(key) == (@status(key) == :complete)
    prove other.is_complete(key) == (other.status(key) == :complete)
  }
}

proof fn Table.shares_path(self, other: Table<K, V, L>, a: K, b: K) {
  require @has_same_references(other) and @leads_to(a, b)
  claim other.leads_to(a, b)

  marks = @slots.keys().map(key => other.leads_to(a, key))
  prove every n, mentions in @tracker.graph {
    every m in mentions {
      if marks[n] { marks[m] }
    }
  } by {
    prove @refers_to(@slots.key_at(n), @slots.key_at(m))
    if other.slots.position(a) is some(from)
        and other.slots.position(@slots.key_at(n)) is some(node)
        and other.slots.position(@slots.key_at(m)) is some(next) {
      paths.path_goes_on(other.tracker.graph, from, node, next)
    }
  }

  if @slots.position(a) is some(from) and @slots.position(b) is some(to) {
    prove @is_missing(a) or @get(a) is not none
    prove other.leads_to(a, a)
    paths.paths_stay_inside(@tracker.graph, marks, from, to)
  }
}

proof fn Table.shares_wait(self, other: Table<K, V, L>, key: K, steps: Int) {
  require @has_same_references(other) and @waits_within(key, steps)
  decreases max(steps + 1, 0)
  claim other.waits_within(key, steps)

  if @slots.position(key) is some(node)
      and @tracker.graph[node].first_where(next => tracing.waits_within(@tracker, next, steps - 1))
        is some(next) {
    prove @refers_to(key, @slots.key_at(next))
    @shares_wait(other, @slots.key_at(next), steps - 1)
  } else {
    prove @is_missing(key)
  }
}

proof fn Table.waits_longer(self, key: K, steps: Int, more: Int) {
  require @waits_within(key, steps) and steps <= more
  decreases max(steps + 1, 0)
  claim @waits_within(key, more)

  if @slots.position(key) is some(node)
      and @tracker.graph[node].first_where(next => tracing.waits_within(@tracker, next, steps - 1))
        is some(next) {
    @waits_longer(@slots.key_at(next), steps - 1, more - 1)
  }
}

// Only one key can be next in a chain.
internal proof fn Table.has_same_next(
  self,
  other: Table<K, V, L>,
  key: K,
  a: K,
  a_left: Int,
  b: K,
  b_left: Int,
) {
  require @has_same_references(other) and @is_next(key, a, a_left) and other.is_next(key, b, b_left)
  claim a == b and a_left == b_left

  @shares_wait(other, a, a_left)
  other.shares_wait(self, b, b_left)
  if a_left < b_left { other.waits_longer(a, a_left, b_left - 1) }
  if b_left < a_left { @waits_longer(b, b_left, a_left - 1) }
  prove a_left == b_left
  keys_are_ordered<K>()
}

proof fn Table.has_same_end(self, other: Table<K, V, L>, key: K, steps: Int, a: K, b: K) {
  require @has_same_references(other)
    and @chain_ends_at(key, steps, a)
    and other.chain_ends_at(key, steps, b)
  decreases max(steps, 0)
  claim a == b

  if steps > 0 {
    prove every next, _ in @slots {
      every other_next, _ in other.slots {
        if @is_next(key, next, steps - 1)
            and @chain_ends_at(next, steps - 1, a)
            and other.is_next(key, other_next, steps - 1)
            and other.chain_ends_at(other_next, steps - 1, b) {
          a == b
        }
      }
    } by {
      @has_same_next(other, key, next, steps - 1, other_next, steps - 1)
      @has_same_end(other, next, steps - 1, a, b)
    }
  }
}

internal proof fn Table.holds_back_as(
  self,
  other: Table<K, V, L>,
  a: HeldBack<K, V, L>,
  b: HeldBack<K, V, L>,
) {
  require @has_same_references(other)
    and @is_held_back(a)
    and other.is_held_back(b)
    and a.key == b.key

  spec a_next = a.first_step.key.value
  spec b_next = b.first_step.key.value
  claim a_next == b_next and a.ends_at.value == b.ends_at.value

  prove every m: paths.Steps {
    every n: paths.Steps {
      if @is_next(a.key, a_next, m.count)
          and @chain_ends_at(a_next, m.count, a.ends_at.value)
          and other.is_next(a.key, b_next, n.count)
          and other.chain_ends_at(b_next, n.count, b.ends_at.value) {
        a_next == b_next and a.ends_at.value == b.ends_at.value
      }
    }
  } by {
    @has_same_next(other, a.key, a_next, m.count, b_next, n.count)
    @has_same_end(other, a_next, m.count, a.ends_at.value, b.ends_at.value)
  }
}
