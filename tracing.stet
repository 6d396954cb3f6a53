// Follows the links between nodes, to say why they wait.
//
// No search meets a node twice, so each loop has the number of nodes as its limit.

part proofs/tracing

import ./completion { Tracker, has_no_repeats }
import ./links { Link, Links }
import ./paths { leads_to }
import ./search { Search, is_nearest_first }

// Returns the undefined nodes that a waiting node leads to.
internal fn awaited_by(start: Size, links: Links, tracker: Tracker) -> List<Size> {
  proved require are_in_step(links, tracker) and start < tracker.size()
  claim has_no_repeats(result) and every node in result { node < tracker.size() }
  claim every node in 0..tracker.size() {
    result.has(node)
      == (tracker.status(node) == :undefined and leads_to(tracker.graph, start, node))
  }

  var search = Search.new([start], proof_only(incomplete_graph(tracker)))
  for pass in 0..tracker.size() {
    invariant search.done == pass and goes_forward(search, start, tracker)

    node = search.next() else break
    search.follow(incomplete_mentions(node, links, tracker))
  }

  proof finds_what_it_leads_to(search, start, tracker)
  search.depths.keys().filter(node => tracker.status(node) == :undefined)
}

// Returns some undefined nodes and all that lead to them, nearest first, each with the number of
// steps to the nearest of those.
internal fn distances_to(undefined: [Size], links: Links, tracker: Tracker) -> Map<Size, Size> {
  proved require are_in_step(links, tracker) and tracker.is_settled()
  proved require every node in undefined {
    node < tracker.size() and tracker.status(node) == :undefined
  }

  claim is_nearest_first(result) and every node, _ in result { node < tracker.size() }
  claim every node in 0..tracker.size() {
    result.has(node) == any end in undefined { leads_to(tracker.graph, node, end) }
  }

  claim if has_all_undefined(undefined, tracker) {
    are_distances(result, tracker) and every node in 0..tracker.size() {
      result.has(node) == (tracker.status(node) != :complete)
    }
  }

  var search = Search.new(undefined, proof_only(links.incoming()))
  for pass in 0..tracker.size() {
    invariant search.done == pass
      and search.graph == links.incoming()
      and search.starts == undefined

    node = search.next() else break
    search.follow(links.sources(node))
  }

  proof {
    went_back(search, links, tracker)
    finds_what_leads_to_it(search, tracker)
    if has_all_undefined(undefined, tracker) { finds_all_distances(search, tracker) }
  }

  search.depths
}

// Returns the nodes on a waiting node's shortest chains, each with the number of steps that are
// left.
internal fn distances_from(start: Size, links: Links, tracker: Tracker) -> Map<Size, Size> {
  proved require are_in_step(links, tracker) and tracker.is_settled()
  proved require start < tracker.size() and tracker.status(start) == :waiting
  claim result.has(start) and are_distances(result, tracker)

  (search, length) = search_to_nearest(start, links, tracker)
  var distances = Map<Size, Size>()
  for i in reverse 0..search.depths.size {
    invariant has_chains_from(i, distances, search, length, tracker)

    node = search.depths.key_at(i)
    left = length - search.depths.value_at(i)
    is_on_chain = if left == 0 {
      tracker.status(node) == :undefined
    } else {
      links.from(node).any(link => distances.get(link.to) == left - 1)
    }

    proof if left > 0 {
      next_level_is_done(i, distances, search, length, start, tracker)
    }

    prove is_on_chain == waits_within(tracker, node, left)
    if is_on_chain { distances[node] = left }
  }

  proof chains_are_shortest(distances, search, length, start, tracker)
  distances
}

// Searches from a waiting node only as deep as the nearest undefined one, since what's beyond that
// may be most of the table. It returns that depth too.
fn search_to_nearest(start: Size, links: Links, tracker: Tracker) -> (Search, Size) {
  proved require are_in_step(links, tracker) and tracker.is_settled()
  proved require start < tracker.size() and tracker.status(start) == :waiting
  claim goes_forward(result.0, start, tracker) and stops_at(result.0, result.1, tracker)

  var search = Search.new([start], proof_only(incomplete_graph(tracker))), length: Size? = none
  for pass in 0..tracker.size() {
    invariant search.done == pass and goes_forward(search, start, tracker)
    invariant every node, depth in search.depths {
      (tracker.status(node) != :undefined or length == depth) and (length else depth) >= depth
    }

    invariant length is none or any node, _ in search.depths { tracker.status(node) == :undefined }
    invariant if length is some(found) {
      pass > 0 and search.depths.value_at(pass - 1) == found - 1
    }

    node = search.next() else break
    depth = search.depths[node]
    if length == depth { break }

    mentions = incomplete_mentions(node, links, tracker)
    if mentions.any(mention => tracker.status(mention) == :undefined) { length = depth + 1 }
    search.follow(mentions)
  }

  proof if length is none {
    finds_what_it_leads_to(search, start, tracker)
    completion.complete_means_all_defined(tracker, start)
  }

  found = length else panic("a waiting node leads to an undefined one")
  (search, found)
}

// Returns a waiting node's links that begin a shortest chain.
internal fn first_links(node: Size, distances: Map<Size, Size>, links: Links) -> List<Link> {
  proved require node < links.outgoing().size and distances.has(node)
  claim result
    == links.outgoing()[node].filter(link => distances.get(link.to) == distances[node] - 1)

  left = distances[node] - 1
  links.from(node).filter(link => distances.get(link.to) == left)
}

fn incomplete_mentions(node: Size, links: Links, tracker: Tracker) -> List<Size> {
  proved require are_in_step(links, tracker) and node < tracker.size()
  claim every mention in result {
    mention < tracker.size() and incomplete_graph(tracker)[node].has(mention)
  }

  claim every mention in incomplete_graph(tracker)[node] { result.has(mention) }

  links.from(node).map(link => link.to).filter(to => tracker.status(to) != :complete)
}

// The claims above are written in terms of these definitions, which are never compiled.

// Whether a node's links are its mentions in the tracker, apart from some that are complete.
pub spec fn is_in_step(links: [Link], tracker: Tracker, node: Size) -> Bool {
  node < tracker.size()
    and (every link in links { tracker.graph[node].has(link.to) })
    and every mention in tracker.graph[node] {
      tracker.status(mention) == :complete or any link in links { link.to == mention }
    }
}

pub spec fn are_in_step(links: Links, tracker: Tracker) -> Bool {
  links.outgoing().size == tracker.size()
    and every node, outgoing in links.outgoing() { is_in_step(outgoing, tracker, node) }
}

// Whether this many mentions, or fewer, get from a node to an undefined one.
pub spec fn waits_within(tracker: Tracker, node: Size, steps: Int) -> Bool {
  decreases max(steps + 1, 0)

  steps >= 0
    and node < tracker.size()
    and (tracker.status(node) == :undefined
      or any mention in tracker.graph[node] { waits_within(tracker, mention, steps - 1) })
}

// Whether each node has the length of its shortest chains, and the next node of each is there too.
pub spec fn are_distances(distances: Map<Size, Size>, tracker: Tracker) -> Bool {
  every node, distance in distances {
    node < tracker.size()
      and waits_within(tracker, node, distance)
      and not waits_within(tracker, node, distance - 1)
      and every mention in tracker.graph[node] {
        not waits_within(tracker, mention, distance - 1) or distances.get(mention) == distance - 1
      }
  }
}

pub spec fn has_all_undefined(nodes: [Size], tracker: Tracker) -> Bool {
  every node in 0..tracker.size() { tracker.status(node) != :undefined or nodes.has(node) }
}

pub proof fn complete_nodes_never_wait(tracker: Tracker, node: Size, steps: Int) {
  require node < tracker.size() and tracker.status(node) == :complete
  decreases max(steps + 1, 0)
  claim not waits_within(tracker, node, steps)

  if steps >= 0
      and tracker.graph[node].first_where(next => waits_within(tracker, next, steps - 1))
        is some(next) {
    complete_nodes_never_wait(tracker, next, steps - 1)
  }
}

pub proof fn undefined_leads_nowhere(tracker: Tracker, end: Size) {
  claim every node in 0..tracker.size() {
    if tracker.status(node) == :undefined and leads_to(tracker.graph, node, end) { node == end }
  }
}
