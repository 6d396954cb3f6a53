// The missing keys, and both ways to finish.

part of forwardrefs

// A node's chain, in brief. An undefined node's has no steps, and ends at its own key.
type Route<K: Owned, L> { key: Frozen<K>, first_step: Mention<Frozen<K>, L>?, ends_at: Frozen<K> }

// Returns the keys that have been asked for but aren't defined yet. The keys are sorted, and so are
// each one's places. It looks at every key.
pub fn Table.missing(self) -> List<Missing<K, L>> {
  claim never panics
  claim terminates
  claim every missing in result { @is_missing(missing.key) }
  claim every key: K {
    if @is_missing(key) {
      any missing in result { missing.key == key }
    }
  }

  claim every missing in result {
    identical(missing.places, @uses(missing.key).map(use => use.at).sorted())
  }

  claim result.strictly_sorted((a, b) => a.key < b.key)

  var missing = List<Missing<K, L>>()
  for key, slot in @slots {
    invariant every found in missing { @is_missing(found.key) and not _rest.has(found.key) }
    invariant every found in missing {
      identical(found.places, @uses(found.key).map(use => use.at).sorted())
    }

    invariant has_distinct_keys(missing, missing_key)
    invariant every other: K {
      if @is_missing(other) and not _rest.has(other) {
        any found in missing { found.key == other }
      }
    }

    if slot.definition is none {
      missing.push(Missing { key, places: slot.uses.map(use => use.at).sorted() })
    }
  }

  proof can_sort_by_key(missing, missing_key)
  missing.sort_with((a, b) => a.key < b.key)
  proof sorted_keys_ascend(missing, missing_key)
  missing
}

// Returns every key's value, sorted by key, or fails if any key is missing.
pub fn Table.finish(take self) -> Map<K, V> fails Unresolved<K, L> {
  claim never panics
  claim terminates
  claim fails == any key: K { (old self).is_missing(key) }
  claim if fails Unresolved(error) { identical(error.missing, (old self).missing()) }
  claim if succeeds {
    every key: K { identical(result.get(key), (old self).get(key)) }
  }

  // No entry in the map is still waiting to be announced.
  claim if succeeds {
    every key: K { result.has(key) == (old self).is_complete(key) }
  }

  claim if succeeds { is_ascending(result.keys()) }

  missing = @missing()
  if not missing.is_empty() { fail Unresolved { missing } }

  prove every key, slot in @slots { not @is_missing(key) and slot.definition is not none }
  prove every node in 0..@slots.size { @tracker.status(node) == :complete } by {
    completion.complete_means_all_defined(@tracker, node)
  }

  // The rest of the table is dropped first, to make room. The values leave their boxes before the
  // sort, which would scatter those reads.
  spec table = self
  Table { slots, .. } = take self
  var entries = List<(K, V)>()
  entries.reserve(slots.size)
  for done, (key, slot) in take slots.into_list() {
    invariant entries.size == done
    invariant every i, entry in entries {
      entry.0 == table.slots.key_at(i)
        and identical(some(entry.1), table.slots.value_at(i).definition?.contents)
    }

    definition = take slot.definition else panic("no key is missing")
    entries.push((key, take definition.contents))
  }

  sorted_map(entries)
}

// Returns the entries that are complete, those that are held back and the keys that are missing.
pub fn Table.finish_partial(take self) -> Partial<K, V, L> {
  claim never panics
  claim terminates
  claim identical(result.missing, (old self).missing())

  // The map has just the complete entries, and nothing in it refers to a key outside it.
  claim every key: K { result.complete.has(key) == (old self).is_complete(key) }
  claim every key: K {
    not result.complete.has(key) or identical(result.complete.get(key), (old self).get(key))
  }

  claim every a: K {
    every b: K {
      if result.complete.has(a) and (old self).refers_to(a, b) { result.complete.has(b) }
    }
  }

  // Every other definition is held back.
  claim every held in result.held_back { (old self).is_held_back(held) }
  claim every key: K {
    if (old self).is_waiting(key) {
      any held in result.held_back { held.key == key }
    }
  }

  claim is_ascending(result.complete.keys())
  claim result.held_back.strictly_sorted((a, b) => a.key < b.key)

  spec table = self
  missing = @missing()
  routes = @routes()
  var complete = List<(K, V)>(), held_back = List<HeldBack<K, V, L>>()
  for node, (key, slot) in take @slots.into_list() {
    invariant has_distinct_keys(complete, entry_key) and has_distinct_keys(held_back, held_key)
    invariant every entry in complete {
      table.is_before(entry.0, node)
        and table.is_complete(entry.0)
        and identical(some(entry.1), table.get(entry.0))
    }

    invariant every held in held_back {
      table.is_before(held.key, node) and table.is_held_back(held)
    }

    invariant every n in 0..node {
      table.tracker.status(n) != :complete
        or any entry in complete { entry.0 == table.slots.key_at(n) }
    }

    invariant every n in 0..node {
      table.tracker.status(n) != :waiting
        or any held in held_back { held.key == table.slots.key_at(n) }
    }

    Definition { contents: value, at } = take slot.definition else continue
    if routes[node] is some(Route { first_step: some(first_step), ends_at, .. }) {
      held_back.push(HeldBack { key, value, at, first_step, ends_at })
    } else {
      complete.push((key, value))
    }
  }

  proof can_sort_by_key(held_back, held_key)
  held_back.sort_with((a, b) => a.key < b.key)
  proof sorted_keys_ascend(held_back, held_key)
  Partial { complete: sorted_map(complete), held_back, missing }
}

// Returns each node's route, or none if it's complete. After its first step, a chain is the chain
// of the node that it has reached. So they're worked out nearest first, and no chain is walked.
fn Table.routes(self) -> List<Route<K, L>?> {
  claim never panics
  claim result.size == @slots.size
  claim every node, route in result {
    if route is some(found) { @is_route(node, found) } else { @tracker.status(node) == :complete }
  }

  nodes = List<Size>.filled_by(@slots.size, node => node)
  prove every node in nodes { node < @tracker.size() }
  undefined = nodes.filter(node => @tracker.status(node) == :undefined)
  prove tracing.has_all_undefined(undefined, @tracker)
  distances = tracing.distances_to(undefined, @links, @tracker)
  var routes = List<Route<K, L>?>.filled(@slots.size, none)
  for i in 0..distances.size {
    invariant routes.size == @slots.size
    invariant every j in 0..i { routes[distances.key_at(j)] is not none }
    invariant every node, route in routes {
      route is not some(found)
        or (@is_route(node, found)
          and @chain_ends_at(@slots.key_at(node), distances.get(node) else 0, found.ends_at.value))
    }

    node = distances.key_at(i)
    key = Frozen.of(copy @slots.key_at(node))
    if distances.value_at(i) == 0 {
      prove @is_missing(key.value)
      routes[node] = Route { key, first_step: none, ends_at: key }
      prove routes[node] is some(made) and @is_route(node, made)
    } else {
      Mention { key: next_node, at } = @first_step(node, distances)
      next = routes[next_node] else panic("a nearer node has its route")
      first_step = Mention { key: next.key, at }
      proof {
        paths.leads_to_mentions(@tracker.graph, node)
        if @slots.position(next.ends_at.value) is some(end) {
          paths.paths_join(@tracker.graph, node, next_node, end)
        }

        chain_begins(self, key.value, first_step, next.ends_at.value, paths.Steps {
          count: distances[next_node],
        })
      }

      prove @is_missing(next.ends_at.value)
      prove @has_chain(key.value, first_step, next.ends_at.value)
      routes[node] = Route { key, first_step, ends_at: next.ends_at }
      prove routes[node] is some(made) and @is_route(node, made)
    }
  }

  routes
}
