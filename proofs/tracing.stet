// The terms and lemmas that only the searches' own proofs use.

part of tracing

spec fn incomplete_graph(tracker: Tracker) -> List<List<Size>> {
  opaque

  claim result.size == tracker.size()
  claim every node, mentions in result {
    every mention in mentions {
      tracker.graph[node].has(mention) and tracker.status(mention) != :complete
    }
  }

  claim every node, mentions in tracker.graph {
    every mention in mentions {
      tracker.status(mention) == :complete or result[node].has(mention)
    }
  }

  tracker.graph.map(
    mentions => mentions.filter(
      mention => mention < tracker.size() and tracker.status(mention) != :complete
    )
  )
}

spec fn goes_forward(search: Search, start: Size, tracker: Tracker) -> Bool {
  search.graph == incomplete_graph(tracker) and search.starts == [start]
}

// Searching forward.

// The start leads to each node that's found, by as many steps as its depth.
proof fn start_leads_to(search: Search, start: Size, tracker: Tracker, node: Size, steps: Int) {
  require goes_forward(search, start, tracker) and search.depths.has(node)
  decreases search.depths[node]
  claim leads_to(tracker.graph, start, node)
  claim if waits_within(tracker, node, steps) {
    waits_within(tracker, start, search.depths[node] + steps)
  }

  if search.depths[node] > 0 {
    parent = search.parent_of(node)
    start_leads_to(search, start, tracker, parent, steps + 1)
    paths.path_goes_on(tracker.graph, start, parent, node)
  }
}

proof fn finds_what_it_leads_to(search: Search, start: Size, tracker: Tracker) {
  require goes_forward(search, start, tracker) and search.done == search.depths.size
  claim every node, _ in search.depths { leads_to(tracker.graph, start, node) } by {
    start_leads_to(search, start, tracker, node, 0)
  }

  spec marks =
    range_list(0, tracker.size()).map(n => search.depths.has(n) or tracker.status(n) == :complete)
  claim every node in 0..tracker.size() {
    if leads_to(tracker.graph, start, node) {
      search.depths.has(node) or tracker.status(node) == :complete
    }
  } by {
    paths.paths_stay_inside(tracker.graph, marks, start, node)
  }
}

// Whether the nearest undefined node is at this depth, and the search has followed all that's
// nearer.
spec fn stops_at(search: Search, length: Size, tracker: Tracker) -> Bool {
  search.graph.size == tracker.size()
    and (any node, _ in search.depths { tracker.status(node) == :undefined })
    and (every node, depth in search.depths {
      depth <= length and (tracker.status(node) != :undefined or depth == length)
    })
    and every i in search.done..search.depths.size { search.depths.value_at(i) == length }
}

proof fn mention_is_found(
  search: Search,
  length: Size,
  start: Size,
  tracker: Tracker,
  node: Size,
  next: Size,
) {
  require goes_forward(search, start, tracker) and stops_at(search, length, tracker)
  require search.depths.has(node) and search.depths[node] < length
  require tracker.graph[node].has(next) and tracker.status(next) != :complete
  claim search.depths.get(next) is some(depth) and depth <= search.depths[node] + 1

  // The prover is slow to find these by itself.
  prove search.graph[node].has(next) and search.depths.position(node) is some(i) and i < search.done
}

proof fn no_shortcut(
  search: Search,
  length: Size,
  start: Size,
  tracker: Tracker,
  node: Size,
  steps: Int,
) {
  require goes_forward(search, start, tracker) and stops_at(search, length, tracker)
  require search.depths.has(node) and waits_within(tracker, node, steps)
  decreases max(steps + 1, 0)
  claim search.depths[node] + steps >= length

  if search.depths[node] < length
      and tracker.graph[node].first_where(next => waits_within(tracker, next, steps - 1))
        is some(next) {
    if tracker.status(next) == :complete { complete_nodes_never_wait(tracker, next, steps - 1) }
    mention_is_found(search, length, start, tracker, node, next)
    no_shortcut(search, length, start, tracker, next, steps - 1)
  }
}

// A mention that's on a shortest chain is found, one level deeper.
proof fn chains_go_deeper(
  search: Search,
  length: Size,
  start: Size,
  tracker: Tracker,
  node: Size,
  next: Size,
) {
  require goes_forward(search, start, tracker) and stops_at(search, length, tracker)
  require search.depths.has(node) and tracker.graph[node].has(next)
  require waits_within(tracker, next, length - search.depths[node] - 1)
  claim search.depths.get(next) == search.depths[node] + 1 and tracker.status(next) != :complete

  if tracker.status(next) == :complete {
    complete_nodes_never_wait(tracker, next, length - search.depths[node] - 1)
  }

  mention_is_found(search, length, start, tracker, node, next)
  no_shortcut(search, length, start, tracker, next, length - search.depths[node] - 1)
}

// Whether `distances` has just those nodes, from this position on, that are on a shortest chain.
spec fn has_chains_from(
  first: Int,
  distances: Map<Size, Size>,
  search: Search,
  length: Size,
  tracker: Tracker,
) -> Bool {
  first >= 0
    and (every node, distance in distances {
      search.depths.get(node) == length - distance and waits_within(tracker, node, distance)
    })
    and every i in first..search.depths.size {
      distances.has(search.depths.key_at(i))
        or not waits_within(tracker, search.depths.key_at(i), length - search.depths.value_at(i))
    }
}

proof fn next_level_is_done(
  i: Int,
  distances: Map<Size, Size>,
  search: Search,
  length: Size,
  start: Size,
  tracker: Tracker,
) {
  require goes_forward(search, start, tracker) and stops_at(search, length, tracker)
  require 0 <= i < search.depths.size and has_chains_from(i + 1, distances, search, length, tracker)

  spec left = length - search.depths.value_at(i)
  claim every next in tracker.graph[search.depths.key_at(i)] {
    if waits_within(tracker, next, left - 1) {
      distances.get(next) == left - 1 and tracker.status(next) != :complete
    }
  } by {
    chains_go_deeper(search, length, start, tracker, search.depths.key_at(i), next)
  }
}

proof fn chains_are_shortest(
  distances: Map<Size, Size>,
  search: Search,
  length: Size,
  start: Size,
  tracker: Tracker,
) {
  require goes_forward(search, start, tracker) and stops_at(search, length, tracker)
  require has_chains_from(0, distances, search, length, tracker)
  claim distances.has(start) and are_distances(distances, tracker)

  prove every node, _ in search.depths {
    if tracker.status(node) == :undefined { waits_within(tracker, start, length) }
  } by {
    start_leads_to(search, start, tracker, node, 0)
  }

  prove every node, distance in distances { not waits_within(tracker, node, distance - 1) } by {
    if waits_within(tracker, node, distance - 1) {
      no_shortcut(search, length, start, tracker, node, distance - 1)
    }
  }

  prove every node, distance in distances {
    every next in tracker.graph[node] {
      if waits_within(tracker, next, distance - 1) { distances.get(next) == distance - 1 }
    }
  } by {
    chains_go_deeper(search, length, start, tracker, node, next)
  }
}

// Searching backward.

// Whether a search has gone all the way back from some undefined nodes.
spec fn has_gone_back(search: Search, tracker: Tracker) -> Bool {
  search.graph.size == tracker.size()
    and search.done == search.depths.size
    and (every node in search.starts { tracker.status(node) == :undefined })
    and (every node, sources in search.graph {
      every source in sources { source < tracker.size() and tracker.graph[source].has(node) }
    })
    and every source, mentions in tracker.graph {
      every node in mentions {
        tracker.status(node) == :complete or search.graph[node].has(source)
      }
    }
}

proof fn went_back(search: Search, links: Links, tracker: Tracker) {
  require are_in_step(links, tracker)
    and search.graph == links.incoming()
    and search.done == search.depths.size
  require every node in search.starts { tracker.status(node) == :undefined }
  claim has_gone_back(search, tracker)
}

proof fn leads_to_a_start(search: Search, tracker: Tracker, node: Size) {
  require has_gone_back(search, tracker) and search.depths.has(node)
  decreases search.depths[node]
  claim any end in search.starts { leads_to(tracker.graph, node, end) }
  claim waits_within(tracker, node, search.depths[node]) and tracker.status(node) != :complete

  if search.depths[node] > 0 {
    parent = search.parent_of(node)
    leads_to_a_start(search, tracker, parent)
    paths.leads_to_mentions(tracker.graph, node)
    if search.starts.first_where(end => leads_to(tracker.graph, parent, end)) is some(end) {
      paths.paths_join(tracker.graph, node, parent, end)
    }
  } else {
    prove leads_to(tracker.graph, node, node)
  }
}

proof fn finds_what_leads_to_it(search: Search, tracker: Tracker) {
  require has_gone_back(search, tracker)
  claim every node in 0..tracker.size() {
    search.depths.has(node) == any end in search.starts { leads_to(tracker.graph, node, end) }
  }

  prove every node, _ in search.depths {
    tracker.status(node) != :complete
      and any end in search.starts { leads_to(tracker.graph, node, end) }
  } by {
    leads_to_a_start(search, tracker, node)
  }

  marks = range_list(0, tracker.size()).map(n => not search.depths.has(n))
  prove paths.is_closed(tracker.graph, marks)
  prove every node in 0..tracker.size() {
    every end in search.starts {
      if not search.depths.has(node) and leads_to(tracker.graph, node, end) { false }
    }
  } by {
    paths.paths_stay_inside(tracker.graph, marks, node, end)
  }
}

proof fn is_found_within(search: Search, tracker: Tracker, node: Size, steps: Int) {
  require has_gone_back(search, tracker) and has_all_undefined(search.starts, tracker)
  require waits_within(tracker, node, steps)
  decreases max(steps + 1, 0)
  claim search.depths.get(node) is some(depth) and depth <= steps

  if tracker.graph[node].first_where(next => waits_within(tracker, next, steps - 1)) is some(next) {
    if tracker.status(next) == :complete { complete_nodes_never_wait(tracker, next, steps - 1) }
    is_found_within(search, tracker, next, steps - 1)
  }
}

proof fn finds_all_distances(search: Search, tracker: Tracker) {
  require has_gone_back(search, tracker)
    and has_all_undefined(search.starts, tracker)
    and tracker.is_settled()
  claim are_distances(search.depths, tracker)
  claim every node in 0..tracker.size() {
    search.depths.has(node) == (tracker.status(node) != :complete)
  } by {
    finds_what_leads_to_it(search, tracker)
    completion.complete_means_all_defined(tracker, node)
  }

  prove every node, depth in search.depths {
    waits_within(tracker, node, depth)
      and tracker.status(node) != :complete
      and not waits_within(tracker, node, depth - 1)
  } by {
    leads_to_a_start(search, tracker, node)
    if waits_within(tracker, node, depth - 1) { is_found_within(search, tracker, node, depth - 1) }
  }

  prove every node, depth in search.depths {
    every next in tracker.graph[node] {
      if waits_within(tracker, next, depth - 1) { search.depths.get(next) == depth - 1 }
    }
  }
}
