// The terms and lemmas that only the proof of the partial finish uses.

part of forwardrefs

spec fn Table.is_before(self, key: K, node: Int) -> Bool {
  @slots.position(key) is some(n) and n < node
}

spec fn Table.is_route(self, node: Size, route: Route<K, L>) -> Bool {
  node < @slots.size
    and route.key.value == @slots.key_at(node)
    and @is_missing(route.ends_at.value)
    and @leads_to(route.key.value, route.ends_at.value)
    and if route.first_step is some(step) {
      @tracker.status(node) == :waiting and @has_chain(route.key.value, step, route.ends_at.value)
    } else {
      @tracker.status(node) == :undefined
    }
}

proof fn chain_begins<K: Key + Ordered + Copy + Owned, V: Owned, L: Ordered + Copy + Owned>(
  table: Table<K, V, L>,
  key: K,
  first: Mention<Frozen<K>, L>,
  end: K,
  left: paths.Steps,
) {
  require table.is_used_by(first.key.value, first.at, key) and left.count >= 0
  require table.is_next(key, first.key.value, left.count)
    and table.chain_ends_at(first.key.value, left.count, end)
  claim table.has_chain(key, first, end) and table.chain_ends_at(key, left.count + 1, end)
}
