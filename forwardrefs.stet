// A write-once map whose keys can be used before they're defined, for importers and document
// builders that meet a reference before the thing that it names.
//
// An entry is complete once it and everything that it leads to are defined. `define` announces the
// entries that it completes, and `finish` gives the whole map or the keys that are missing.

pub module

part proofs/adding, proofs/equal_keys, proofs/forwardrefs, proofs/same_answers

import ./completion { Tracker }
import ./links { Link, Links }
import ./paths
import ./tracing

// A key is `:undefined`, or `:waiting` for something that it leads to, or `:complete`.
pub type Status = completion.Status

// A key that a value refers to, and where it does so.
pub data Mention<K, L> { key: K, at: L }

// A place that asked for a key. If it's in a definition, `by` is the key that was being defined.
// A definition's uses share one copy of that key, since it may be long and they may be many.
pub data Use<K: Owned, L> { at: L, by: Frozen<K>? = none }

// An attempt, at `second`, to define a key that was already defined at `first`.
pub data Duplicate<K, L> { key: K, first: L, second: L }

Duplicate<K: Shown, L: Shown> is Shown {
  fn text(self) -> Text { "{@key} is defined at {@first}, and again at {@second}" }
}

// Why one table couldn't be added to another: the keys that both define, sorted.
pub data Conflict<K, L> { duplicates: List<Duplicate<K, L>> }

Conflict<K: Shown, L: Shown> is Shown {
  fn text(self) -> Text { @duplicates.map(duplicate => "{duplicate}").join("; ") }
}

// A key that was asked for but isn't defined, with every place that asked for it.
pub data Missing<K, L> { key: K, places: List<L> }

// Why a table couldn't finish.
pub data Unresolved<K, L> { missing: List<Missing<K, L>> }

Unresolved<K: Shown, L: Shown> is Shown {
  fn text(self) -> Text {
    @missing
      .map(missing => {
        places = missing.places.map(place => "{place}").join(", ")
        "{missing.key} isn't defined, but is used at {places}"
      })
      .join("; ")
  }
}

// An entry that's still waiting, with the first step of its chain and the missing key that the
// chain ends at. Those two keys are shared, since they may be long and may hold back many entries.
pub data HeldBack<K: Owned, V, L> {
  key: K,
  value: V,
  at: L,
  first_step: Mention<Frozen<K>, L>,
  ends_at: Frozen<K>,
}

// What a partial finish gives. Each part is sorted by key.
pub data Partial<K: Key + Owned, V, L> {
  complete: Map<K, V>,
  held_back: List<HeldBack<K, V, L>>,
  missing: List<Missing<K, L>>,
}

// A node's chain, in brief. An undefined node's has no steps, and ends at its own key.
type Route<K: Owned, L> { key: Frozen<K>, first_step: Mention<Frozen<K>, L>?, ends_at: Frozen<K> }

// A field named `value` would clash with a Box's own.
type Definition<V, L> { contents: V, at: L }

// The definition is boxed so that a key without one takes no room for a value, which may be large.
type Slot<K: Owned, V, L> { definition: Box<Definition<V, L>>? = none, uses: List<Use<K, L>> = [] }

// Where another table's slots have gone. Its node n is `nodes[n]` here, and that node's uses come
// after `earlier_uses[n]` of this table's own.
type Moved { nodes: List<Size> = [], earlier_uses: List<Size> = [] }

// Maps keys of type K to values of type V. L is whatever stands for a location, such as a line
// number or a (file, line) pair.
pub type Table<K: Key + Ordered + Copy + Owned, V: Owned, L: Ordered + Copy + Owned> {
  // A key gets its slot when it's first used or defined. The slot's position is its tracker node.
  slots: Map<K, Slot<K, V, L>>,
  tracker: Tracker,
  links: Links,
}
  claim every _, slot in @slots { slot.definition is not none or not slot.uses.is_empty() }
  claim @tracker.size() == @slots.size and @tracker.is_settled()
  claim every node in 0..@slots.size {
    (@tracker.status(node) == :undefined) == (@slots.value_at(node).definition is none)
  }
  claim tracing.are_in_step(@links, @tracker) and find_their_uses(@links.outgoing, @slots)

pub fn Table.new() -> Table<K, V, L> {
  claim never panics
  claim terminates
  claim every key: K { result.get(key) is none and result.uses(key).is_empty() }

  Table { slots: Map(), tracker: Tracker.new(), links: Links.new() }
}

// Records a use of a key from outside any definition. The key needn't be defined yet. It returns
// the key's status, since one that's already complete won't be announced again.
pub fn Table.use(edit self, key: K, take at: L) -> ignorable Status {
  claim never panics
  claim terminates
  claim identical(@uses(key), (old self).uses(key) + [Use { at: old at }])
  claim every other: K {
    other == key or identical(@uses(other), (old self).uses(other))
  }

  claim every other: K { @has_same_definition(old self, other) }
  claim @has_same_graph(old self) and result == @status(key)

  node = @record(key, Use { at })
  @tracker.status(node)
}

// Gives a key its value, which refers to the keys in `mentions`. If the key already has a value, it
// fails and changes nothing.
//
// It returns the keys of the entries that have just become complete, in groups. The keys in a group
// all lead to each other, and are sorted. A group comes after all the others that it leads to.
pub fn Table.define(
  edit self,
  key: K,
  take value: V,
  take at: L,
  mentions: [Mention<K, L>] = [],
) -> List<List<K>> fails Duplicate<K, L> {
  claim never panics
  claim terminates

  // A key is only defined once.
  claim fails == ((old self).get(key) is not none)
  claim if (old self).defined_at(key) is some(first) {
    fails Duplicate(error)
      and error.key == key
      and identical(error.first, first)
      and identical(error.second, old at)
  }

  claim if fails { identical(self, old self) }
  claim if succeeds {
    identical(@get(key), some(old value)) and identical(@defined_at(key), some(old at))
  }

  claim every other: K { other == key or @has_same_definition(old self, other) }

  // Each mention is recorded as a use, and no other use is added or lost.
  claim if succeeds {
    every other: K {
      identical(@uses(other), (old self).uses(other) + uses_among(mentions, other, key))
    }
  }

  // The entry refers to just what it mentions, and no other entry's references change.
  claim if succeeds {
    every other: K {
      @refers_to(key, other) == mentions.any(mention => mention.key == other)
    }
  }

  claim every a: K {
    every b: K { a == key or @refers_to(a, b) == (old self).refers_to(a, b) }
  }

  // It announces just the entries that have become complete, and they stay complete.
  claim if succeeds {
    every other: K {
      result.any(group => group.has(other))
        == (@is_complete(other) and not (old self).is_complete(other))
    }
  }

  claim every other: K {
    if (old self).is_complete(other) { @is_complete(other) }
  }

  // No key is announced twice, or before one that it refers to.
  claim if succeeds {
    every group in result { is_ascending(group) }
  }

  claim if succeeds {
    every j, later in result {
      every earlier in result[..j] {
        every a in earlier {
          every b in later { a != b and not @refers_to(a, b) }
        }
      }
    }
  }

  // Entries are only announced together if they lead to each other.
  claim if succeeds {
    every group in result {
      not group.is_empty() and every a in group {
        every b in group { @leads_to(a, b) }
      }
    }
  }

  // Entries that lead to each other are always announced together, and after all else that they
  // lead to.
  claim if succeeds { @keeps_cycles_together(result) }
  claim if succeeds { @puts_dependencies_first(result, old self) }

  if @defined_at(key) is some(first) { fail Duplicate { key, first, second: at } }

  mentioned = @record_all(mentions, key)
  spec recorded = self
  node = @slots.position_or_insert(key, Slot {})
  @tracker.grow_to(@slots.size)
  @links.grow_to(@slots.size)
  @slots.value_at(node).definition = Box.of(Definition { contents: value, at })
  proof uses_last(recorded.links.outgoing, recorded.slots, @links.outgoing, @slots)
  prove every to in mentioned {
    ends_with_uses_by(@slots.value_at(to).uses, mentioned.count_of(to), key)
  } by {
    mentions_are_last(recorded, old self, mentions, mentioned, key, to)
  }

  link_all(edit @links, node, mentioned, @slots, @tracker)
  spec tracker_before = @tracker
  groups = @tracker.define(node, mentioned)
  announced = groups.map(group => @sorted_keys(group))

  // This is what carries each of the tracker's claims over from nodes to keys.
  prove every i, group in groups { @are_keys_of(announced[i], group) }

  // These are lemmas so that they're quick to prove again, for whatever types an importer has.
  proof {
    keys_have_one_position(@slots)
    keys_have_one_position(old @slots)
    references_of_keys(self, old self, node)
    released_keys(self, old self, announced, groups, tracker_before)
    order_of_keys(self, announced, groups, tracker_before)
    cycles_of_keys(self, old self, announced, groups, tracker_before)
  }

  announced
}

// Records the uses in a definition, and returns their nodes.
fn Table.record_all(edit self, mentions: [Mention<K, L>], by: K) -> List<Size> {
  claim @has_same_graph(old self) and every key: K { @has_same_definition(old self, key) }
  claim every key: K {
    identical(@uses(key), (old self).uses(key) + uses_among(mentions, key, by))
  }

  claim @has_nodes(mentions, result)

  shared_key = Frozen.of(by)
  var nodes = List<Size>()
  nodes.reserve(mentions.size)
  for done, mention in mentions {
    invariant @has_same_graph(old self) and every key: K { @has_same_definition(old self, key) }
    invariant every key: K {
      identical(@uses(key), (old self).uses(key) + uses_among(mentions[..done], key, by))
    }

    invariant @has_nodes(mentions[..done], nodes)

    nodes.push(@record(mention.key, Use { at: mention.at, by: shared_key }))
  }

  nodes
}

// Keeps the mentions that a node may wait on. A node that's complete stays so, and no question
// follows a mention of it.
fn link_all<K: Key + Owned, V, L>(
  edit links: Links,
  node: Size,
  mentioned: [Size],
  slots: Map<K, Slot<K, V, L>>,
  tracker: Tracker,
) {
  proved require links.outgoing.size == slots.size and tracker.size() == slots.size
  proved require node < slots.size and links.outgoing[node].is_empty()
  proved require find_their_uses(links.outgoing, slots)
  proved require every to in mentioned {
    to < slots.size
      and ends_with_uses_by(slots.value_at(to).uses, mentioned.count_of(to), slots.key_at(node))
  }

  claim links.outgoing.size == slots.size and find_their_uses(links.outgoing, slots)
  claim every n, outgoing in links.outgoing { n == node or outgoing == (old links).outgoing[n] }
  claim every link in links.outgoing[node] { mentioned.has(link.to) }
  claim every to in mentioned {
    tracker.status(to) == :complete or any link in links.outgoing[node] { link.to == to }
  }

  for done, to in mentioned {
    invariant links.outgoing.size == slots.size
    invariant every n, outgoing in links.outgoing {
      n == node or outgoing == (old links).outgoing[n]
    }

    invariant every link in links.outgoing[node] {
      mentioned.has(link.to) and link.use_count == slots.value_at(link.to).uses.size
    }

    invariant every n in 0..slots.size {
      times_linked(links.outgoing[node], n) <= mentioned[..done].count_of(n)
    }

    invariant every n in mentioned[..done] {
      tracker.status(n) == :complete or any link in links.outgoing[node] { link.to == n }
    }

    if tracker.status(to) != :complete { links.add(node, to, slots.value_at(to).uses.size) }
  }
}

// Adds to a key's uses, and returns its node.
fn Table.record(edit self, key: K, take use: Use<K, L>) -> Size {
  claim identical(@uses(key), (old self).uses(key) + [old use])
  claim every other: K {
    other == key or identical(@uses(other), (old self).uses(other))
  }

  claim every other: K { @has_same_definition(old self, other) }
  claim @has_same_graph(old self) and result < @slots.size and @slots.key_at(result) == key

  node = @slots.position_or_insert(key, Slot {})

  // Most uses are of a key that has a node, and the call alone would slow them by a tenth.
  if @tracker.size() < @slots.size {
    @tracker.grow_to(@slots.size)
    @links.grow_to(@slots.size)
  }

  @slots.value_at(node).uses.push(use)
  proof uses_last(old @links.outgoing, old @slots, @links.outgoing, @slots)
  node
}

// Moves another table's definitions and uses into this one, and leaves that table empty. If both
// define a key, it fails and changes neither.
//
// It returns the keys of the entries that have just become complete, as `define` does. Those that
// the other table had already announced aren't among them.
pub fn Table.add_table(edit self, edit other: Table<K, V, L>) -> List<List<K>>
    fails Conflict<K, L> {
  claim never panics
  claim terminates

  // A key is only defined once.
  claim fails == any key: K {
    (old self).get(key) is not none and (old other).get(key) is not none
  }

  claim if fails Conflict(error) { (old self).has_duplicates(old other, error.duplicates) }
  claim if fails { identical(self, old self) and identical(other, old other) }

  // Every definition, use and reference moves, and nothing else is added or lost.
  claim if succeeds { @has_both(old self, old other) }
  claim if succeeds {
    every key: K { other.get(key) is none and other.uses(key).is_empty() }
  }

  // It announces just the entries that have become complete. Those that were complete in either
  // table stay so.
  claim if succeeds {
    every key: K {
      result.any(group => group.has(key))
        == (@is_complete(key)
          and not (old self).is_complete(key)
          and not (old other).is_complete(key))
    }
  }

  claim if succeeds {
    every key: K {
      if (old self).is_complete(key) or (old other).is_complete(key) { @is_complete(key) }
    }
  }

  // The groups follow the same rules as a definition's.
  claim if succeeds {
    @are_groups_in_order(result) and @keeps_cycles_together(result)
  }

  duplicates = @duplicates_in(other)
  if not duplicates.is_empty() { fail Conflict { duplicates } }

  Table { slots, tracker, links } = replace(edit other, Table.new())
  moved = move_slots(edit @slots, slots)
  @tracker.grow_to(@slots.size)
  @links.grow_to(@slots.size)
  spec grown = @tracker
  spec linked = @links.outgoing
  proof {
    nodes_are_free(old self, old other, @slots, moved, grown)
    undefined_has_no_links(@links, grown)
    undefined_has_no_links(links, tracker)
    use_counts_fit(old @slots, old other, @slots, moved)
  }

  // The links stand in for the mentions. Finding those by each use's `by` would hash a definition's
  // key once for each of its mentions, and it may be long and they may be many.
  pending = move_links(edit @links, links, moved)
  proof links_are_pending(old other, moved, pending)
  roots = @tracker.adopt(tracker, moved.nodes, pending)
  spec tracker_before = @tracker
  groups = @tracker.settle(roots)
  proof {
    slots_stay_in_step(old self, old other, @slots, moved, grown, tracker_before)
    links_stay_in_step(old self, old other, linked, @links, moved, grown, tracker_before, @tracker)
    moved_links_find_their_uses(old self, old other, @slots, linked, @links.outgoing, moved)
  }

  announced = groups.map(group => @sorted_keys(group))

  // This is what carries each of the tracker's claims over from nodes to keys.
  prove every i, group in groups { @are_keys_of(announced[i], group) }
  proof {
    keys_have_both(self, old self, old other, moved, grown, tracker_before)
    added_keys(self, old self, old other, moved, grown, tracker_before, announced, groups)
    order_of_added_keys(self, announced, groups, tracker_before)
    cycles_of_keys(self, self, announced, groups, tracker_before)
  }

  announced
}

// Returns the keys that another table defines again, sorted. It only looks at that table's keys.
fn Table.duplicates_in(self, other: Table<K, V, L>) -> List<Duplicate<K, L>> {
  claim @has_duplicates(other, result)

  proof keys_have_one_position(@slots)
  proof keys_have_one_position(other.slots)
  var duplicates = List<Duplicate<K, L>>()
  for key, slot in other.slots {
    invariant duplicates.all_distinct(found => found.key)
    invariant every found in duplicates { @is_duplicate(other, found) and not _rest.has(found.key) }
    invariant every both: K {
      if @get(both) is not none and other.get(both) is not none and not _rest.has(both) {
        any found in duplicates { found.key == both }
      }
    }

    if slot.definition is some(second) and @defined_at(key) is some(first) {
      duplicates.push(Duplicate { key, first, second: second.at })
    }
  }

  proof keys_are_ordered<K>()
  duplicates.sort_with((a, b) => a.key < b.key)
  prove duplicates.all_distinct(found => found.key)
  prove every j in 0..duplicates.size {
    every i in 0..j { not duplicates[j].key < duplicates[i].key }
  }

  duplicates
}

fn move_slots<K: Key + Copy + Owned, V: Owned, L: Owned>(
  edit slots: Map<K, Slot<K, V, L>>,
  take others: Map<K, Slot<K, V, L>>,
) -> Moved {
  claim have_moved(slots, old slots, old others, result)

  proof keys_have_one_position(others)
  var moved = Moved {}
  for done, (key, other) in take others.into_list() {
    invariant moved.nodes.size == done and have_moved_so_far(slots, old slots, old others, moved)

    proof keys_have_one_position(slots)
    Slot { definition, uses } = take other
    node = slots.position_or_insert(key, Slot {})
    edit slot = slots.value_at(node)
    moved.nodes.push(node)
    moved.earlier_uses.push(slot.uses.size)
    slot.uses.append(uses)
    if definition is not none { slot.definition = definition }
  }

  moved
}

// Renumbers another table's links and adds them. It returns the nodes that each node's links go to.
fn move_links(edit links: Links, others: Links, moved: Moved) -> List<List<Size>> {
  proved require can_move_links(links.outgoing, others.outgoing, moved)
  claim have_links_moved(
    links.outgoing,
    old links.outgoing,
    others.outgoing,
    moved,
    moved.nodes.size,
  )
  claim are_targets(result, others.outgoing, moved) and result.size == moved.nodes.size

  var targets = List<List<Size>>()
  for n, node in moved.nodes {
    invariant have_links_moved(links.outgoing, old links.outgoing, others.outgoing, moved, n)
    invariant are_targets(targets, others.outgoing, moved) and targets.size == n

    outgoing = others.from(n)
    spec before = links.outgoing
    for done, link in outgoing {
      invariant every m, kept in links.outgoing { (m == node and done > 0) or kept == before[m] }
      invariant done == 0 or are_renumbered(links.outgoing[node], outgoing[..done], moved)

      links.add(node, moved.nodes[link.to], moved.earlier_uses[link.to] + link.use_count)
    }

    targets.push(outgoing.map(link => moved.nodes[link.to]))
  }

  targets
}

fn Table.sorted_keys(self, nodes: [Size]) -> List<K> {
  proved require every node in nodes { node < @slots.size }
  claim @are_keys_of(result, nodes)
  claim if completion.has_no_repeats(nodes) { is_ascending(result) }

  var keys: List<K> = nodes.map(node => copy @slots.key_at(node))
  proof keys_are_ordered<K>()
  proof keys_have_one_position(@slots)
  prove if completion.has_no_repeats(nodes) {
    every j in 0..keys.size {
      every i in 0..j { keys[i] != keys[j] }
    }
  }

  keys.sort()
  prove every j in 0..keys.size {
    every i in 0..j { not keys[j] < keys[i] }
  }

  prove if completion.has_no_repeats(nodes) {
    every j in 0..keys.size {
      every i in 0..j { keys[i] != keys[j] }
    }
  }

  keys
}

pub fn Table.status(self, key: K) -> Status {
  claim never panics
  claim terminates
  claim (result == :undefined) == (@get(key) is none)
  claim (result == :complete) == @is_complete(key)

  // All that a complete entry refers to is complete too, and so is defined.
  claim every other: K {
    if result == :complete and @refers_to(key, other) { @is_complete(other) }
  }

  // An entry is complete exactly when it and all that it leads to are defined.
  claim (result == :complete)
    == (@get(key) is not none
      and every other: K { not @leads_to(key, other) or @get(other) is not none })

  node = @slots.position(key) else return :undefined
  proof completion.complete_means_all_defined(@tracker, node)
  @tracker.status(node)
}

// Returns a key's value as soon as it's defined, even if what it mentions isn't.
pub fn Table.get(self, key: K) -> read V? {
  claim never panics
  claim terminates

  @slots.get(key)?.definition?.contents
}

pub fn Table.defined_at(self, key: K) -> read L? {
  claim never panics
  claim terminates

  @slots.get(key)?.definition?.at
}

// Returns every place that has asked for a key, in the order that they were recorded.
pub fn Table.uses(self, key: K) -> [Use<K, L>] {
  claim never panics
  claim terminates

  if @slots.get(key) is some(slot) { slot.uses } else { [] }
}

// Returns the keys that have been asked for but aren't defined yet. The keys are sorted, and so are
// each one's places. It looks at every key.
pub fn Table.missing(self) -> List<Missing<K, L>> {
  claim never panics
  claim terminates
  claim every missing in result { @is_missing(missing.key) }
  claim every key: K {
    if @is_missing(key) {
      any missing in result { missing.key == key }
    }
  }

  claim every missing in result {
    identical(missing.places, @uses(missing.key).map(use => use.at).sorted())
  }

  claim every j in 0..result.size {
    every i in 0..j { result[i].key < result[j].key }
  }

  proof keys_have_one_position(@slots)
  var missing = List<Missing<K, L>>()
  for key, slot in @slots {
    invariant every found in missing { @is_missing(found.key) and not _rest.has(found.key) }
    invariant every found in missing {
      identical(found.places, @uses(found.key).map(use => use.at).sorted())
    }

    invariant missing.all_distinct(found => found.key)
    invariant every other: K {
      if @is_missing(other) and not _rest.has(other) {
        any found in missing { found.key == other }
      }
    }

    if slot.definition is none {
      missing.push(Missing { key, places: slot.uses.map(use => use.at).sorted() })
    }
  }

  proof keys_are_ordered<K>()
  missing.sort_with((a, b) => a.key < b.key)
  prove missing.all_distinct(found => found.key)
  prove every j in 0..missing.size {
    every i in 0..j { not missing[j].key < missing[i].key }
  }

  missing
}

// Returns the undefined keys that an entry leads to, sorted. It's empty unless the key is waiting.
pub fn Table.waits_for(self, key: K) -> List<K> {
  claim never panics
  claim terminates
  claim is_ascending(result) and result.is_empty() == not @is_waiting(key)
  claim every other: K {
    result.has(other) == (@is_waiting(key) and @is_missing(other) and @leads_to(key, other))
  }

  node = @node_with(key, :waiting) else return []
  proof completion.complete_means_all_defined(@tracker, node)
  proof keys_have_one_position(@slots)
  @sorted_keys(tracing.awaited_by(node, @links, @tracker))
}

// Returns the defined entries that lead to a key, sorted. It's empty unless the key is undefined.
pub fn Table.holds_back(self, key: K) -> List<K> {
  claim never panics
  claim terminates
  claim is_ascending(result)
  claim every other: K {
    result.has(other) == (@get(key) is none and @get(other) is not none and @leads_to(other, key))
  }

  node = @node_with(key, :undefined) else return []
  distances = tracing.distances_to([node], @links, @tracker)
  holders = distances.keys().filter(other => other != node)
  proof tracing.undefined_leads_nowhere(@tracker, node)
  prove every n in 0..@slots.size { distances.has(n) == paths.leads_to(@tracker.graph, n, node) }
  prove every n in 0..@slots.size {
    holders.has(n) == (@tracker.status(n) != :undefined and paths.leads_to(@tracker.graph, n, node))
  }

  prove completion.has_no_repeats(holders)
  proof keys_have_one_position(@slots)
  @sorted_keys(holders)
}

// Returns a shortest chain of mentions from an entry to an undefined key. It's empty unless the key
// is waiting. Where there's a choice, each step takes the key and then the place that sort first.
pub fn Table.why_waiting(self, key: K) -> List<Mention<K, L>> {
  claim never panics
  claim terminates
  claim result.is_empty() == not @is_waiting(key)
  claim if result.last() is some(last) {
    @is_missing(last.key) and @leads_to(key, last.key) and not @waits_within(key, result.size - 1)
  }

  claim every i, step in result {
    from = if i == 0 { key } else { result[i - 1].key }
    @is_used_by(step.key, step.at, from) and @is_next(from, step.key, result.size - 1 - i)
  }

  var node = @node_with(key, :waiting) else return []
  distances = tracing.distances_from(node, @links, @tracker)
  var chain = List<Mention<K, L>>()
  proof keys_have_one_position(@slots)
  length = distances[node]
  spec start = node
  for done in 0..length {
    invariant chain.size == done and distances.get(node) == length - done
    invariant paths.leads_to(@tracker.graph, start, node)
    invariant @slots.key_at(node) == if done == 0 { key } else { chain[done - 1].key }
    invariant every i, step in chain {
      from = if i == 0 { key } else { chain[i - 1].key }
      @is_used_by(step.key, step.at, from) and @is_next(from, step.key, length - 1 - i)
    }

    step = @first_step(node, distances)
    proof paths.path_goes_on(@tracker.graph, start, node, step.key)
    node = step.key
    chain.push(Mention { key: @slots.key_at(node), at: step.at })
  }

  chain
}

// Returns the first step of a waiting node's chain, with a node in place of its key.
fn Table.first_step(self, node: Size, distances: Map<Size, Size>) -> Mention<Size, L> {
  proved require tracing.are_distances(distances, @tracker)
    and distances.has(node)
    and distances[node] > 0
  claim never panics
  claim result.key < @slots.size and distances.get(result.key) == distances[node] - 1
  claim @tracker.graph[node].has(result.key)
  claim @is_used_by(@slots.key_at(result.key), result.at, @slots.key_at(node))
  claim @is_next(@slots.key_at(node), @slots.key_at(result.key), distances[node] - 1)

  choices = tracing.first_links(node, distances, @links)
  proof keys_are_ordered<K>()
  prove every next in @tracker.graph[node] {
    if tracing.waits_within(@tracker, next, distances[node] - 1) {
      any choice in choices { choice.to == next }
    }
  } by {
    if @tracker.status(next) == :complete {
      tracing.complete_nodes_never_wait(@tracker, next, distances[node] - 1)
    }
  }

  var best = choices[0]
  for done, choice in choices {
    invariant choices.has(best)
    invariant every other in choices[..done] {
      not @slots.key_at(other.to) < @slots.key_at(best.to)
    }

    if choice.to != best.to and @slots.key_at(choice.to) < @slots.key_at(best.to) { best = choice }
  }

  times = choices.count(choice => choice.to == best.to)
  prove times == times_linked(@links.outgoing[node], best.to)
  Mention { key: best.to, at: @first_place(best, times, proof_only(node)) }
}

// Returns the first place, as they sort, where a definition mentions what it links to.
fn Table.first_place(self, link: Link, times: Size, node: ProofOnly<Size>) -> L {
  proved require node < @slots.size and @links.outgoing[node].has(link)
  proved require times == times_linked(@links.outgoing[node], link.to)
  claim never panics
  claim @is_used_by(@slots.key_at(link.to), result, @slots.key_at(node))

  proof link_finds_its_uses(@links.outgoing, @slots, node, link)
  uses = @slots.value_at(link.to).uses[link.use_count - times..link.use_count]
  uses.map(use => use.at).sorted()[0]
}

// Returns a key's node, if it has one and has this status.
fn Table.node_with(self, key: K, status: Status) -> Size? {
  node = try @slots.position(key)
  if @tracker.status(node) == status { node } else { none }
}

// Returns every key's value, sorted by key, or fails if any key is missing.
pub fn Table.finish(take self) -> Map<K, V> fails Unresolved<K, L> {
  claim never panics
  claim terminates
  claim fails == any key: K { (old self).is_missing(key) }
  claim if fails Unresolved(error) { identical(error.missing, (old self).missing()) }
  claim if succeeds {
    every key: K { identical(result.get(key), (old self).get(key)) }
  }

  // No entry in the map is still waiting to be announced.
  claim if succeeds {
    every key: K { result.has(key) == (old self).is_complete(key) }
  }

  claim if succeeds {
    every j in 0..result.size {
      every i in 0..j { result.key_at(i) < result.key_at(j) }
    }
  }

  missing = @missing()
  if not missing.is_empty() { fail Unresolved { missing } }

  proof keys_have_one_position(@slots)
  prove every key, slot in @slots { not @is_missing(key) and slot.definition is not none }
  prove every node in 0..@slots.size { @tracker.status(node) == :complete } by {
    completion.complete_means_all_defined(@tracker, node)
  }

  // The rest of the table is dropped first, to make room. The values leave their boxes before the
  // sort, which would scatter those reads.
  spec table = self
  Table { slots, .. } = take self
  var entries = List<(K, V)>()
  entries.reserve(slots.size)
  for done, (key, slot) in take slots.into_list() {
    invariant entries.size == done
    invariant every i, entry in entries {
      entry.0 == table.slots.key_at(i)
        and identical(some(entry.1), table.slots.value_at(i).definition?.contents)
    }

    definition = take slot.definition else panic("no key is missing")
    entries.push((key, take definition.contents))
  }

  sorted_map(entries)
}

// Returns the entries that are complete, those that are held back and the keys that are missing.
pub fn Table.finish_partial(take self) -> Partial<K, V, L> {
  claim never panics
  claim terminates
  claim identical(result.missing, (old self).missing())

  // The map has just the complete entries, and nothing in it refers to a key outside it.
  claim every key: K {
    result.complete.has(key) == (old self).is_complete(key)
      and (not result.complete.has(key) or identical(result.complete.get(key), (old self).get(key)))
  }

  claim every a: K {
    every b: K {
      if result.complete.has(a) and (old self).refers_to(a, b) { result.complete.has(b) }
    }
  }

  // Every other definition is held back.
  claim every held in result.held_back { (old self).is_held_back(held) }
  claim every key: K {
    if (old self).is_waiting(key) {
      any held in result.held_back { held.key == key }
    }
  }

  claim every j in 0..result.complete.size {
    every i in 0..j { result.complete.key_at(i) < result.complete.key_at(j) }
  }

  claim every j in 0..result.held_back.size {
    every i in 0..j { result.held_back[i].key < result.held_back[j].key }
  }

  spec table = self
  missing = @missing()
  routes = @routes()
  proof keys_have_one_position(@slots)
  var complete = List<(K, V)>(), held_back = List<HeldBack<K, V, L>>()
  for node, (key, slot) in take @slots.into_list() {
    invariant has_distinct_keys(complete) and held_back.all_distinct(held => held.key)
    invariant every entry in complete {
      table.is_before(entry.0, node)
        and table.is_complete(entry.0)
        and identical(some(entry.1), table.get(entry.0))
    }

    invariant every held in held_back {
      table.is_before(held.key, node) and table.is_held_back(held)
    }

    invariant every n in 0..node {
      table.tracker.status(n) != :complete
        or any entry in complete { entry.0 == table.slots.key_at(n) }
    }

    invariant every n in 0..node {
      table.tracker.status(n) != :waiting
        or any held in held_back { held.key == table.slots.key_at(n) }
    }

    Definition { contents: value, at } = take slot.definition else continue
    if routes[node] is some(Route { first_step: some(first_step), ends_at, .. }) {
      held_back.push(HeldBack { key, value, at, first_step, ends_at })
    } else {
      complete.push((key, value))
    }
  }

  proof keys_are_ordered<K>()
  held_back.sort_with((a, b) => a.key < b.key)
  prove held_back.all_distinct(found => found.key)
  prove every j in 0..held_back.size {
    every i in 0..j { not held_back[j].key < held_back[i].key }
  }

  Partial { complete: sorted_map(complete), held_back, missing }
}

fn sorted_map<K: Key + Ordered + Copy + Owned, V: Owned>(take entries: List<(K, V)>) -> Map<K, V> {
  proved require has_distinct_keys(entries)
  claim every entry in old entries { identical(result.get(entry.0), some(entry.1)) }
  claim every key, _ in result {
    any entry in old entries { entry.0 == key }
  }

  claim every j in 0..result.size {
    every i in 0..j { result.key_at(i) < result.key_at(j) }
  }

  proof keys_are_ordered<K>()
  entries.sort_with((a, b) => a.0 < b.0)
  spec sorted = entries
  prove every j in 0..sorted.size {
    every i in 0..j { sorted[i].0 < sorted[j].0 }
  }

  var map = Map<K, V>()
  for done, (key, value) in take entries {
    invariant map.size == done
    invariant every i in 0..done {
      map.key_at(i) == sorted[i].0 and identical(map.value_at(i), sorted[i].1)
    }

    map[key] = value
  }

  map
}

// Returns each node's route, or none if it's complete. After its first step, a chain is the chain
// of the node that it has reached. So they're worked out nearest first, and no chain is walked.
fn Table.routes(self) -> List<Route<K, L>?> {
  claim never panics
  claim result.size == @slots.size
  claim every node, route in result {
    if route is some(found) { @is_route(node, found) } else { @tracker.status(node) == :complete }
  }

  nodes = List<Size>.filled_by(@slots.size, node => node)
  prove every node in nodes { node < @tracker.size() }
  undefined = nodes.filter(node => @tracker.status(node) == :undefined)
  prove tracing.has_all_undefined(undefined, @tracker)
  distances = tracing.distances_to(undefined, @links, @tracker)
  var routes = List<Route<K, L>?>.filled(@slots.size, none)
  proof keys_have_one_position(@slots)
  for i in 0..distances.size {
    invariant routes.size == @slots.size
    invariant every j in 0..i { routes[distances.key_at(j)] is not none }
    invariant every node, route in routes {
      route is not some(found)
        or (@is_route(node, found)
          and @chain_ends_at(@slots.key_at(node), distances.get(node) else 0, found.ends_at.value))
    }

    node = distances.key_at(i)
    key = Frozen.of(copy @slots.key_at(node))
    if distances.value_at(i) == 0 {
      prove @is_missing(key.value)
      routes[node] = Route { key, first_step: none, ends_at: key }
      prove routes[node] is some(made) and @is_route(node, made)
    } else {
      Mention { key: next_node, at } = @first_step(node, distances)
      next = routes[next_node] else panic("a nearer node has its route")
      first_step = Mention { key: next.key, at }
      proof {
        paths.leads_to_mentions(@tracker.graph, node)
        if @slots.position(next.ends_at.value) is some(end) {
          paths.paths_join(@tracker.graph, node, next_node, end)
        }

        chain_begins(self, key.value, first_step, next.ends_at.value, paths.Steps {
          count: distances[next_node],
        })
      }

      prove @is_missing(next.ends_at.value)
      prove @has_chain(key.value, first_step, next.ends_at.value)
      routes[node] = Route { key, first_step, ends_at: next.ends_at }
      prove routes[node] is some(made) and @is_route(node, made)
    }
  }

  routes
}

// The claims above are written in terms of these definitions, which are never compiled.

pub spec fn Table.is_missing(self, key: K) -> Bool {
  @get(key) is none and not @uses(key).is_empty()
}

pub spec fn Table.has_same_definition(self, other: Table<K, V, L>, key: K) -> Bool {
  identical(@get(key), other.get(key)) and identical(@defined_at(key), other.defined_at(key))
}

// The uses of `key` in the definition of `by`.
pub spec fn uses_among<K: Equal + Copy + Owned, L: Copy>(
  mentions: [Mention<K, L>],
  key: K,
  by: K,
) -> [Use<K, L>] {
  mentions
    .filter(mention => mention.key == key)
    .map(mention => Use { at: mention.at, by: Frozen.of(by) })
}

// Whether the definition of `key` mentions `other`.
pub spec fn Table.refers_to(self, key: K, other: K) -> Bool {
  @slots.position(key) is some(from)
    and @slots.position(other) is some(to)
    and @tracker.graph[from].has(to)
}

// Whether a chain of such references, which may be empty, goes from `key` to `other`.
pub spec fn Table.leads_to(self, key: K, other: K) -> Bool {
  @slots.position(key) is some(from)
    and @slots.position(other) is some(to)
    and paths.leads_to(@tracker.graph, from, to)
}

pub spec fn Table.is_complete(self, key: K) -> Bool {
  @slots.position(key) is some(node) and @tracker.status(node) == :complete
}

pub spec fn Table.is_waiting(self, key: K) -> Bool {
  @get(key) is not none and not @is_complete(key)
}

// Whether this many references, or fewer, get from a key to one that's missing.
pub spec fn Table.waits_within(self, key: K, steps: Int) -> Bool {
  @slots.position(key) is some(node) and tracing.waits_within(@tracker, node, steps)
}

// Whether the definition of `by` asked for a key at this place.
pub spec fn Table.is_used_by(self, key: K, at: L, by: K) -> Bool {
  any use in @uses(key) {
    identical(use.at, at) and use.by is some(user) and user.value == by
  }
}

// Whether a shortest chain from `key` can go to `next`, with this many steps left, and can't go to
// a key that sorts before that one.
pub spec fn Table.is_next(self, key: K, next: K, left: Int) -> Bool {
  opaque

  @refers_to(key, next)
    and @waits_within(next, left)
    and not @waits_within(key, left)
    and every other: K {
      if @refers_to(key, other) and @waits_within(other, left) { not other < next }
    }
}

// Whether taking this many such steps from a key gets to `end`.
pub spec fn Table.chain_ends_at(self, key: K, steps: Int, end: K) -> Bool {
  decreases max(steps, 0)

  if steps <= 0 { return key == end }
  any next, _ in @slots {
    @is_next(key, next, steps - 1) and @chain_ends_at(next, steps - 1, end)
  }
}

// Whether a key's chain begins with this step, and ends at this key.
pub spec fn Table.has_chain(self, key: K, first: Mention<Frozen<K>, L>, end: K) -> Bool {
  opaque

  @is_used_by(first.key.value, first.at, key) and any left: paths.Steps {
    @is_next(key, first.key.value, left.count) and @chain_ends_at(first.key.value, left.count, end)
  }
}

// Whether all that's said of an entry that's held back is true.
pub spec fn Table.is_held_back(self, held: HeldBack<K, V, L>) -> Bool {
  @is_waiting(held.key)
    and identical(@get(held.key), some(held.value))
    and identical(@defined_at(held.key), some(held.at))
    and @has_chain(held.key, held.first_step, held.ends_at.value)
    and @is_missing(held.ends_at.value)
    and @leads_to(held.key, held.ends_at.value)
}

// Whether each group has every key that its own keys lead to and that leads back.
pub spec fn Table.keeps_cycles_together(self, groups: [List<K>]) -> Bool {
  opaque

  every group in groups {
    every a in group {
      every b: K {
        if @leads_to(a, b) and @leads_to(b, a) { group.has(b) }
      }
    }
  }
}

// Whether all else that a group leads to is in an earlier group, or was already complete.
pub spec fn Table.puts_dependencies_first(self, groups: [List<K>], before: Table<K, V, L>) -> Bool {
  opaque

  every j, group in groups {
    every a in group {
      every b: K {
        if @leads_to(a, b) and not group.has(b) {
          before.is_complete(b) or any earlier in groups[..j] { earlier.has(b) }
        }
      }
    }
  }
}

// Whether a key is defined at just these places, in this table and then in the other.
pub spec fn Table.is_duplicate(self, other: Table<K, V, L>, duplicate: Duplicate<K, L>) -> Bool {
  identical(@defined_at(duplicate.key), some(duplicate.first))
    and identical(other.defined_at(duplicate.key), some(duplicate.second))
}

// Whether a list has just the keys that both tables define, sorted.
pub spec fn Table.has_duplicates(
  self,
  other: Table<K, V, L>,
  duplicates: [Duplicate<K, L>],
) -> Bool {
  (every duplicate in duplicates { @is_duplicate(other, duplicate) })
    and (every key: K {
      if @get(key) is not none and other.get(key) is not none {
        any duplicate in duplicates { duplicate.key == key }
      }
    })
    and every j in 0..duplicates.size {
      every i in 0..j { duplicates[i].key < duplicates[j].key }
    }
}

// Whether a table has just the definitions, uses and references of two others, with the first's
// uses first.
pub spec fn Table.has_both(self, first: Table<K, V, L>, second: Table<K, V, L>) -> Bool {
  (every key: K {
    if second.get(key) is none {
      @has_same_definition(first, key)
    } else {
      @has_same_definition(second, key)
    }
  })
    and (every key: K { identical(@uses(key), first.uses(key) + second.uses(key)) })
    and every a: K {
      every b: K {
        @refers_to(a, b) == (first.refers_to(a, b) or second.refers_to(a, b))
      }
    }
}

// Whether each group is sorted and its keys all lead to each other, and no key is in a later group
// than one that leads to it, or in two groups.
pub spec fn Table.are_groups_in_order(self, groups: [List<K>]) -> Bool {
  (every group in groups {
    is_ascending(group) and not group.is_empty() and every a in group {
      every b in group { @leads_to(a, b) }
    }
  })
    and every j, later in groups {
      every earlier in groups[..j] {
        every a in earlier {
          every b in later { a != b and not @leads_to(a, b) }
        }
      }
    }
}

pub spec fn is_ascending<K: Ordered>(keys: [K]) -> Bool {
  every j in 0..keys.size {
    every i in 0..j { keys[i] < keys[j] }
  }
}

// Whether the only change to the tracker is that it has more undefined nodes.
pub spec fn Table.has_same_graph(self, before: Table<K, V, L>) -> Bool {
  @tracker.only_grew_from(before.tracker)
    and every node in 0..before.slots.size { @slots.key_at(node) == before.slots.key_at(node) }
}

spec fn Table.has_nodes(self, mentions: [Mention<K, L>], nodes: [Size]) -> Bool {
  nodes.size == mentions.size and every i, node in nodes {
    node < @slots.size and @slots.key_at(node) == mentions[i].key
  }
}

spec fn Table.are_keys_of(self, keys: [K], nodes: [Size]) -> Bool {
  keys.size == nodes.size
    and (every node in nodes { node < @slots.size and keys.has(@slots.key_at(node)) })
    and every key in keys { @slots.position(key) is some(node) and nodes.has(node) }
}
