// Follows the links between nodes, to say why they wait.
//
// No search meets a node twice, so each loop has the number of nodes as its limit.

import ./completion { Tracker }
import ./links { Link, Links, Unpacked }
import ./search { Search }

// Returns the undefined nodes that a waiting node leads to.
internal fn awaited_by(start: Size, links: Links, tracker: Tracker) -> List<Size> {
  var search = Search.new([start])
  for _ in 0..tracker.size() {
    node = search.next() else break
    search.follow(incomplete_mentions(node, links, tracker))
  }

  search.depths.keys().filter(node => tracker.status(node) == :undefined)
}

// Returns some undefined nodes and all that lead to them, nearest first, each with the number of
// steps to the nearest of those.
internal fn distances_to(undefined: [Size], links: Links, tracker: Tracker) -> Map<Size, Size> {
  var search = Search.new(undefined), unpacked = Unpacked.new()
  for _ in 0..tracker.size() {
    node = search.next() else break
    search.follow(links.sources(node, edit unpacked))
  }

  search.depths
}

// Returns the nodes on a waiting node's shortest chains, each with the number of steps that are
// left.
internal fn distances_from(start: Size, links: Links, tracker: Tracker) -> Map<Size, Size> {
  (depths, length) = search_to_nearest(start, links, tracker)
  var distances = Map<Size, Size>()
  for i in reverse 0..depths.size {
    node = depths.key_at(i)
    left = length - depths.value_at(i)
    is_on_chain = if left == 0 {
      tracker.status(node) == :undefined
    } else {
      links.from(node).any(link => distances.get(link.to) == left - 1)
    }

    if is_on_chain { distances[node] = left }
  }

  distances
}

// Searches from a waiting node only as deep as the nearest undefined one, since what's beyond that
// may be most of the table. It returns each node's depth, nearest first, and that one's.
fn search_to_nearest(start: Size, links: Links, tracker: Tracker) -> (Map<Size, Size>, Size) {
  var search = Search.new([start]), length: Size? = none
  for _ in 0..tracker.size() {
    node = search.next() else break
    depth = search.depths[node]
    if length == depth { break }

    mentions = incomplete_mentions(node, links, tracker)
    if mentions.any(mention => tracker.status(mention) == :undefined) { length = depth + 1 }
    search.follow(mentions)
  }

  (search.depths, length else panic("a waiting node leads to an undefined one"))
}

// Returns a waiting node's links that begin a shortest chain.
internal fn first_links(node: Size, distances: Map<Size, Size>, links: Links) -> List<Link> {
  left = distances[node] - 1
  links.from(node).filter(link => distances.get(link.to) == left)
}

fn incomplete_mentions(node: Size, links: Links, tracker: Tracker) -> List<Size> {
  links.from(node).map(link => link.to).filter(to => tracker.status(to) != :complete)
}

// The claims above are written in terms of these definitions, which are never compiled.

// Whether the links are the tracker's mentions, apart from some that are complete.
pub spec fn are_in_step(links: Links, tracker: Tracker) -> Bool {
  links.outgoing.size == tracker.size()
    and (every n, outgoing in links.outgoing {
      every link in outgoing { tracker.graph[n].has(link.to) }
    })
    and every n, outgoing in links.outgoing {
      every mention in tracker.graph[n] {
        tracker.status(mention) == :complete or any link in outgoing { link.to == mention }
      }
    }
}
