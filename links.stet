// Keeps the mentions that entries wait on, so that they can be followed in either direction.
//
// Each direction has an encoding of its own, and this keeps the two in agreement. Both are packed
// into varints, since the rest of the table spends as little as 16 bytes on a mention.

import ./backlinks { Backlinks }
import ./completion { has_no_repeats }
import ./forward_links { ForwardLinks, Run }

pub type Link = forward_links.Link

// Where a node's links are in each encoding. If each encoding kept its own list of these, a new key
// would cost about a fiftieth more.
type Node { run: Run, last_backlink: Size? = none }

// Nodes are numbered as the tracker's are.
pub type Links { nodes: List<Node>, forward: ForwardLinks, backward: Backlinks }
  claim @outgoing().size == @nodes.size and @incoming().size == @nodes.size
  claim every n, node in @nodes {
    @forward.runs.get(n) == node.run
      and n < @backward.lasts.size
      and @backward.lasts[n] == node.last_backlink
  }

  // Each node's sources are just the nodes that link to it, once each.
  claim every source, links in @outgoing() {
    every link in links {
      link.to < @outgoing().size and @incoming()[link.to].has(source)
    }
  }
  claim every target, sources in @incoming() {
    every source in sources {
      source < @outgoing().size and any link in @outgoing()[source] { link.to == target }
    }
  }
  claim every sources in @incoming() { has_no_repeats(sources) }
  claim every sources in @incoming() { not sources.has(@latest()) or sources.last() == @latest() }

internal fn Links.new() -> Links {
  claim result.outgoing().is_empty()

  Links { nodes: [], forward: ForwardLinks.new(), backward: Backlinks.new() }
}

// Adds nodes that have no links, until there are at least `size`.
internal fn Links.grow_to(edit self, size: Size) {
  claim @outgoing().size == max(size, (old self).outgoing().size)
  claim every n, links in @outgoing() {
    if n < (old self).outgoing().size {
      links == (old self).outgoing()[n]
    } else {
      links.is_empty()
    }
  }

  for node in @nodes.size..size {
    invariant @nodes.size == node

    run = @forward.add_node()
    @backward.add_node()
    @nodes.push(Node { run })
  }
}

// Adds a link. All of a node's links have to be added before any of the next node's.
internal inline fn Links.add(edit self, source: Size, to: Size, use_count: Size) {
  proved require source < @outgoing().size and to < @outgoing().size
  proved require source == @latest() or @outgoing()[source].is_empty()
  claim @latest() == source and @outgoing().size == (old self).outgoing().size
  claim every n, links in @outgoing() { n == source or links == (old self).outgoing()[n] }
  claim @outgoing()[source] == (old self).outgoing()[source] + [Link { to, use_count }]

  @forward.add(source, edit @nodes[source].run, Link { to, use_count })
  @backward.add(source, edit @nodes[to].last_backlink, proof_only(to))
}

// Returns a node's links, in the order that they were added.
internal fn Links.from(self, source: Size) -> List<Link> {
  proved require source < @outgoing().size
  claim result == @outgoing()[source]

  @forward.from(source, @nodes[source].run)
}

// Returns the nodes that link to a node, once each and latest first. It only reads that node's
// backlinks.
internal fn Links.sources(self, target: Size) -> List<Size> {
  proved require target < @outgoing().size
  claim result == @incoming()[target].reversed() and has_no_repeats(result)

  @backward.sources(@nodes[target].last_backlink, proof_only(target))
}

// The claims above are written in terms of these definitions, which are never compiled.

// Each node's links.
pub spec fn Links.outgoing(self) -> [List<Link>] { @forward.outgoing }

// The nodes that link to each node, oldest first.
pub spec fn Links.incoming(self) -> [List<Size>] { @backward.incoming }

// The node whose links were added last.
pub spec fn Links.latest(self) -> Size { @forward.latest }
