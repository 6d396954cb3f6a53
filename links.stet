// Keeps the mentions that entries wait on, so that they can be followed in either direction.
//
// The table already spends as little as 16 bytes on a mention, and this may only add a quarter to
// that. So a link is three varints, each the difference from the link before, and there are no
// lists going backward. Instead a node knows the last node that linked to it, and each link names
// the one before.

part proofs/links

import leb128
import ./completion { has_no_repeats }

// A mention of the node `to`. That node had `use_count` uses once the whole definition had been
// recorded, so the definition's own are the last of those. `earlier` is the node that had last
// linked to it, or the link's own node if none had.
pub type Link { pub readonly to: Size, pub readonly use_count: Size, earlier: Size }

// A node has `count` links, which begin at `start` in the bytes.
type Node { start: Size = 0, count: Size = 0, last_source: Size? = none }

// Nodes are numbered as the tracker's are. `last` is the link at the end of the bytes.
pub type Links {
  nodes: List<Node>,
  bytes: List<u8>,
  last: Link,
  pub readonly outgoing: ProofOnly<List<List<Link>>>,  // Each node's links.
  pub readonly incoming: ProofOnly<List<List<Size>>>,  // The nodes that link to each, oldest first.
  pub readonly latest: ProofOnly<Size>,                // The node whose links were added last.
}
  claim @outgoing.size == @nodes.size and @incoming.size == @nodes.size

  // The bytes hold each node's links, and the latest node's are at the end.
  claim every n, node in @nodes {
    node.count == @outgoing[n].size and appears_at(@bytes, packed(n, @outgoing[n]), node.start)
  }
  claim if @latest < @nodes.size and @outgoing[@latest].last() is some(link) {
    link == @last
      and @nodes[@latest].start + packed(@latest, @outgoing[@latest]).size == @bytes.size
  }

  // Each node's sources are just the nodes that link to it, and each names the one before.
  claim every source, links in @outgoing {
    every link in links { link.to < @nodes.size and @incoming[link.to].has(source) }
  }
  claim every target, sources in @incoming {
    has_no_repeats(sources) and sources.last() == @nodes[target].last_source
  }
  claim every target, sources in @incoming {
    every i, source in sources {
      source < @nodes.size and earlier_of(@outgoing[source], target) == sources[max(i - 1, 0)]
    }
  }
  claim every sources in @incoming { not sources.has(@latest) or sources.last() == @latest }

internal fn Links.new() -> Links {
  claim result.outgoing.is_empty()

  Links {
    nodes: [],
    bytes: [],
    last: origin(0),
    outgoing: proof_only([]),
    incoming: proof_only([]),
    latest: proof_only(0),
  }
}

// Adds nodes that have no links, until there are at least `size`.
internal fn Links.grow_to(edit self, size: Size) {
  claim @outgoing.size == max(size, old @outgoing.size)
  claim every n, links in @outgoing {
    if n < old @outgoing.size { links == (old @outgoing)[n] } else { links.is_empty() }
  }

  for node in @nodes.size..size {
    invariant @outgoing.size == node
    invariant every n, links in @outgoing {
      if n < old @outgoing.size { links == (old @outgoing)[n] } else { links.is_empty() }
    }

    @outgoing = proof_only(@outgoing + [[]])
    @incoming = proof_only(@incoming + [[]])
    @nodes.push(Node {})
  }
}

// Adds a link. All of a node's links have to be added before any of the next node's.
internal inline fn Links.add(edit self, source: Size, to: Size, use_count: Size) {
  proved require source < @outgoing.size and to < @outgoing.size
  proved require source == @latest or @outgoing[source].is_empty()
  claim @latest == source and @outgoing.size == old @outgoing.size
  claim every n, links in @outgoing { n == source or links == (old @outgoing)[n] }
  claim @outgoing[source].last() is some(link)
    and link.to == to
    and link.use_count == use_count
    and @outgoing[source] == (old @outgoing)[source] + [link]

  if @nodes[source].count == 0 {
    @nodes[source].start = @bytes.size
    @last = origin(source)
  }

  link = Link { to, use_count, earlier: @nodes[to].last_source else source }
  write(edit @bytes, link, @last)
  @last = link
  @latest = proof_only(source)
  @outgoing = proof_only(@outgoing.with_item_at(source, @outgoing[source] + [link]))
  @incoming = proof_only(
    if @nodes[to].last_source == source {
      @incoming
    } else {
      @incoming.with_item_at(to, @incoming[to] + [source])
    }
  )
  @nodes[source].count += 1
  @nodes[to].last_source = source
}

// Returns a node's links, in the order that they were added.
internal fn Links.from(self, source: Size) -> List<Link> {
  proved require source < @outgoing.size
  claim result == @outgoing[source]

  spec all = @outgoing[source]
  var links = List<Link>(), link = origin(source), at: Int = @nodes[source].start
  for done in 0..@nodes[source].count {
    invariant links == all[..done] and link == last_of(source, links)
    invariant at == @nodes[source].start + packed(source, links).size

    proof link_is_packed(@bytes, @nodes[source].start, source, all, done)
    link = read_link(@bytes, edit at, link, proof_only(all[done]))
    links.push(link)
  }

  links
}

// What a search has unpacked so far, so that it unpacks each node once, however many of that node's
// links it follows. It has the `earlier` of each source and target.
pub type Unpacked { earlier: Map<(Size, Size), Size> }

internal fn Unpacked.new() -> Unpacked {
  claim result.is_empty()

  Unpacked { earlier: Map() }
}

// Returns the nodes that link to a node, latest first.
internal fn Links.sources(self, target: Size, edit unpacked: Unpacked) -> List<Size> {
  proved require target < @outgoing.size and unpacked.is_from(self)
  claim result == @incoming[target].reversed() and unpacked.is_from(self)

  spec all = @incoming[target]
  proof pigeonhole_in_range(all, node => node, 0, @nodes.size)
  var sources = List<Size>(), source = @nodes[target].last_source else return []

  // No node is listed twice.
  for done in 0..@nodes.size {
    invariant done < all.size and source == all[all.size - 1 - done]
    invariant sources == all.reversed()[..done] and unpacked.is_from(self)

    sources.push(source)
    earlier = @earlier(source, target, edit unpacked)
    if earlier == source { break }
    source = earlier
  }

  sources
}

// Returns the `earlier` of a node's first link to a target.
fn Links.earlier(self, source: Size, target: Size, edit unpacked: Unpacked) -> Size {
  proved require source < @outgoing.size and unpacked.is_from(self)
  proved require earlier_of(@outgoing[source], target) is not none
  claim earlier_of(@outgoing[source], target) == result and unpacked.is_from(self)

  if not unpacked.earlier.has((source, target)) {
    links = @from(source)
    for done, link in links {
      invariant unpacked.is_from(self)
      invariant every before in links[..done] { unpacked.earlier.has((source, before.to)) }

      _ = unpacked.earlier.position_or_insert((source, link.to), link.earlier)
    }
  }

  unpacked.earlier[(source, target)]
}

// What a node's first link is written as the difference from.
fn origin(source: Size) -> Link { Link { to: source, use_count: 0, earlier: source } }

inline fn write(edit bytes: List<u8>, link: Link, before: Link) {
  claim bytes == old bytes + packed_link(link, before)

  leb128.put_zigzag(edit bytes, link.to - before.to)
  leb128.put_zigzag(edit bytes, link.use_count - before.use_count)
  leb128.put_zigzag(edit bytes, link.earlier - before.earlier)
}

fn read_link(bytes: [u8], edit at: Int, before: Link, link: ProofOnly<Link>) -> Link {
  proved require appears_at(bytes, packed_link(link, before), at)
  claim result == link and at == old at + packed_link(link, before).size

  to = read_number(bytes, edit at, before.to, proof_only(link.to))
  use_count = read_number(bytes, edit at, before.use_count, proof_only(link.use_count))
  earlier = read_number(bytes, edit at, before.earlier, proof_only(link.earlier))
  Link { to, use_count, earlier }
}

fn read_number(bytes: [u8], edit at: Int, before: Size, number: ProofOnly<Size>) -> Size {
  proved require appears_at(bytes, packed_number(number, before), at)
  claim result == number and at == old at + packed_number(number, before).size

  before + leb128.from_zigzag(leb128.read(bytes, edit at) else panic("a link was written here"))
}

// The claims above are written in terms of these definitions, which are never compiled.

pub spec fn Unpacked.is_empty(self) -> Bool { @earlier.is_empty() }

pub spec fn Unpacked.is_from(self, links: Links) -> Bool {
  every pair, earlier in @earlier {
    pair.0 < links.outgoing.size and earlier_of(links.outgoing[pair.0], pair.1) == earlier
  }
}
