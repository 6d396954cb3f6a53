// The three questions about why entries wait.

part of forwardrefs

// Returns the undefined keys that an entry leads to, sorted. It's empty unless the key is waiting.
pub fn Table.waits_for(self, key: K) -> List<K> {
  claim never panics
  claim terminates
  claim is_ascending(result) and result.is_empty() == not @is_waiting(key)
  claim every other: K {
    result.has(other) == (@is_waiting(key) and @is_missing(other) and @leads_to(key, other))
  }

  node = @node_with(key, :waiting) else return []
  proof completion.complete_means_all_defined(@tracker, node)
  @sorted_keys(tracing.awaited_by(node, @links, @tracker))
}

// Returns the defined entries that lead to a key, sorted. It's empty unless the key is undefined.
pub fn Table.holds_back(self, key: K) -> List<K> {
  claim never panics
  claim terminates
  claim is_ascending(result)
  claim every other: K {
    result.has(other) == (@get(key) is none and @get(other) is not none and @leads_to(other, key))
  }

  node = @node_with(key, :undefined) else return []
  distances = tracing.distances_to([node], @links, @tracker)
  holders = distances.keys().filter(other => other != node)
  proof tracing.undefined_leads_nowhere(@tracker, node)
  prove every n in 0..@slots.size { distances.has(n) == paths.leads_to(@tracker.graph, n, node) }
  prove every n in 0..@slots.size {
    holders.has(n) == (@tracker.status(n) != :undefined and paths.leads_to(@tracker.graph, n, node))
  }

  prove completion.has_no_repeats(holders)
  @sorted_keys(holders)
}

// Returns a shortest chain of mentions from an entry to an undefined key. It's empty unless the key
// is waiting. Where there's a choice, each step takes the key and then the place that sort first.
pub fn Table.why_waiting(self, key: K) -> List<Mention<K, L>> {
  claim never panics
  claim terminates
  claim result.is_empty() == not @is_waiting(key)
  claim if result.last() is some(last) {
    @is_missing(last.key) and @leads_to(key, last.key) and not @waits_within(key, result.size - 1)
  }

  claim every i, step in result {
    from = if i == 0 { key } else { result[i - 1].key }
    @is_used_by(step.key, step.at, from) and @is_next(from, step.key, result.size - 1 - i)
  }

  var node = @node_with(key, :waiting) else return []
  distances = tracing.distances_from(node, @links, @tracker)
  var chain = List<Mention<K, L>>()
  length = distances[node]
  spec start = node
  for done in 0..length {
    invariant chain.size == done and distances.get(node) == length - done
    invariant paths.leads_to(@tracker.graph, start, node)
    invariant @slots.key_at(node) == if done == 0 { key } else { chain[done - 1].key }
    invariant every i, step in chain {
      from = if i == 0 { key } else { chain[i - 1].key }
      @is_used_by(step.key, step.at, from) and @is_next(from, step.key, length - 1 - i)
    }

    step = @first_step(node, distances)
    proof paths.path_goes_on(@tracker.graph, start, node, step.key)
    node = step.key
    chain.push(Mention { key: @slots.key_at(node), at: step.at })
  }

  chain
}

// Returns a key's node, if it has one and has this status.
fn Table.node_with(self, key: K, status: Status) -> Size? {
  node = try @slots.position(key)
  if @tracker.status(node) == status { node } else { none }
}

// Returns the first step of a waiting node's chain, with a node in place of its key.
fn Table.first_step(self, node: Size, distances: Map<Size, Size>) -> Mention<Size, L> {
  proved require tracing.are_distances(distances, @tracker)
    and distances.has(node)
    and distances[node] > 0
  claim never panics
  claim result.key < @slots.size and distances.get(result.key) == distances[node] - 1
  claim @tracker.graph[node].has(result.key)
  claim @is_used_by(@slots.key_at(result.key), result.at, @slots.key_at(node))
  claim @is_next(@slots.key_at(node), @slots.key_at(result.key), distances[node] - 1)

  choices = tracing.first_links(node, distances, @links)
  proof keys_are_ordered<K>()
  prove every next in @tracker.graph[node] {
    if tracing.waits_within(@tracker, next, distances[node] - 1) {
      any choice in choices { choice.to == next }
    }
  } by {
    if @tracker.status(next) == :complete {
      tracing.complete_nodes_never_wait(@tracker, next, distances[node] - 1)
    }
  }

  var best = choices[0]
  for done, choice in choices {
    invariant choices.has(best)
    invariant every other in choices[..done] {
      not @slots.key_at(other.to) < @slots.key_at(best.to)
    }

    if choice.to != best.to and @slots.key_at(choice.to) < @slots.key_at(best.to) { best = choice }
  }

  times = choices.count(choice => choice.to == best.to)
  prove times == times_linked(@links.outgoing()[node], best.to)
  Mention { key: best.to, at: @first_place(best, times, proof_only(node)) }
}

// Returns the first place, as they sort, where a definition mentions what it links to.
fn Table.first_place(self, link: Link, times: Size, node: ProofOnly<Size>) -> L {
  proved require node < @slots.size and @links.outgoing()[node].has(link)
  proved require times == times_linked(@links.outgoing()[node], link.to)
  claim never panics
  claim @is_used_by(@slots.key_at(link.to), result, @slots.key_at(node))

  proof link_finds_its_uses(@links.outgoing(), @slots, node, link)
  uses = @slots.value_at(link.to).uses[link.use_count - times..link.use_count]
  uses.map(use => use.at).sorted()[0]
}
