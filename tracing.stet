// Follows the links between nodes, to say why they wait.
//
// No search meets a node twice, so each loop has the number of nodes as its limit.

import ./completion { Tracker }
import ./links { Links, Unpacked }
import ./search { Search }

// Returns the undefined nodes that a waiting node leads to.
internal fn awaited_by(start: Size, links: Links, tracker: Tracker) -> List<Size> {
  var search = Search.new([start])
  for _ in 0..tracker.size() {
    node = search.next() else break
    search.follow(incomplete_mentions(node, links, tracker))
  }

  search.depths.keys().filter(node => tracker.status(node) == :undefined)
}

// Returns some undefined nodes and all that lead to them, nearest first, each with the number of
// steps to the nearest of those.
internal fn distances_to(undefined: [Size], links: Links, tracker: Tracker) -> Map<Size, Size> {
  var search = Search.new(undefined), unpacked = Unpacked.new()
  for _ in 0..tracker.size() {
    node = search.next() else break
    search.follow(links.sources(node, edit unpacked))
  }

  search.depths
}

fn incomplete_mentions(node: Size, links: Links, tracker: Tracker) -> List<Size> {
  links.from(node).map(link => link.to).filter(to => tracker.status(to) != :complete)
}
