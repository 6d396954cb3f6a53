// Keeps the mentions that entries wait on, so that they can be followed in either direction.
//
// The table already spends as little as 16 bytes on a mention, and this may only add about a
// quarter to that. So a link is two varints, each the difference from the link before.
//
// Going backward mustn't read a source's other links, which may be very many. So each link also has
// a backlink, which can be read by itself. A node knows where its last backlink is, and each says
// how far back the one before is.

part proofs/links

import leb128

// The backlinks that begin in the same block of this many bytes share a usual source.
const block_size = 128

// A mention of the node `to`. That node had `use_count` uses once the whole definition had been
// recorded, so the definition's own are the last of those.
pub type Link { pub readonly to: Size, pub readonly use_count: Size }

// A link, as its target sees it. It's `gap` bytes after that target's previous backlink, or the gap
// is 0 if there's none.
type Backlink { source: Size, gap: Size }

// A node has `count` links, which begin at `start` in the bytes.
type Node { start: Size = 0, count: Size = 0, last_backlink: Size? = none }

// Nodes are numbered as the tracker's are. `last` is the link at the end of the bytes.
pub type Links {
  nodes: List<Node>,
  bytes: List<u8>,
  last: Link,
  backlinks: List<u8>,
  usual_sources: List<Size>,                           // The source of each block's first backlink.
  pub readonly outgoing: ProofOnly<List<List<Link>>>,  // Each node's links.
  pub readonly incoming: ProofOnly<List<List<Size>>>,  // The source of each link to each node.
  positions: ProofOnly<List<List<Size>>>,              // Where the backlinks of those begin.
  pub readonly latest: ProofOnly<Size>,                // The node whose links were added last.
}
  claim @outgoing.size == @nodes.size and @incoming.size == @nodes.size
  claim @positions.size == @nodes.size

  // The bytes hold each node's links, and the latest node's are at the end.
  claim every n, node in @nodes {
    node.count == @outgoing[n].size and appears_at(@bytes, packed(n, @outgoing[n]), node.start)
  }
  claim if @latest < @nodes.size and @outgoing[@latest].last() is some(link) {
    link == @last
      and @nodes[@latest].start + packed(@latest, @outgoing[@latest]).size == @bytes.size
  }

  // Each node's sources are just the nodes that link to it.
  claim every source, links in @outgoing {
    every link in links { link.to < @nodes.size and @incoming[link.to].has(source) }
  }
  claim every target, sources in @incoming {
    every source in sources {
      source < @nodes.size and any link in @outgoing[source] { link.to == target }
    }
  }

  // Each node's backlinks list them.
  claim @backlinks.size < (@usual_sources.size + 1) * block_size
  claim every target, node in @nodes {
    node.last_backlink == @positions[target].last()
      and are_listed(@incoming[target], @positions[target], @backlinks, @usual_sources)
  }

internal fn Links.new() -> Links {
  claim result.outgoing.is_empty()

  Links {
    nodes: [],
    bytes: [],
    last: origin(0),
    backlinks: [],
    usual_sources: [],
    outgoing: proof_only([]),
    incoming: proof_only([]),
    positions: proof_only([]),
    latest: proof_only(0),
  }
}

// Adds nodes that have no links, until there are at least `size`.
internal fn Links.grow_to(edit self, size: Size) {
  claim @outgoing.size == max(size, old @outgoing.size)
  claim every n, links in @outgoing {
    if n < old @outgoing.size { links == (old @outgoing)[n] } else { links.is_empty() }
  }

  for node in @nodes.size..size {
    invariant @outgoing.size == node

    @outgoing = proof_only(@outgoing + [[]])
    @incoming = proof_only(@incoming + [[]])
    @positions = proof_only(@positions + [[]])
    @nodes.push(Node {})
  }
}

// Adds a link. All of a node's links have to be added before any of the next node's.
internal inline fn Links.add(edit self, source: Size, to: Size, use_count: Size) {
  proved require source < @outgoing.size and to < @outgoing.size
  proved require source == @latest or @outgoing[source].is_empty()
  claim @latest == source and @outgoing.size == old @outgoing.size
  claim every n, links in @outgoing { n == source or links == (old @outgoing)[n] }
  claim @outgoing[source].last() is some(link)
    and link.to == to
    and link.use_count == use_count
    and @outgoing[source] == (old @outgoing)[source] + [link]

  edit node = @nodes[source]
  if node.count == 0 {
    node.start = @bytes.size
    @last = origin(source)
  }

  node.count += 1
  link = Link { to, use_count }
  write(edit @bytes, link, @last)
  @last = link
  @latest = proof_only(source)
  @outgoing = proof_only(@outgoing.with_item_at(source, @outgoing[source] + [link]))

  at = @backlinks.size
  earlier = replace(edit @nodes[to].last_backlink, at) else at
  if @usual_sources.size <= at / block_size { @usual_sources.push(source) }
  write_backlink(
    edit @backlinks,
    Backlink { source, gap: at - earlier },
    @usual_sources[at / block_size],
  )
  @incoming = proof_only(@incoming.with_item_at(to, @incoming[to] + [source]))
  @positions = proof_only(@positions.with_item_at(to, @positions[to] + [at]))
}

// Returns a node's links, in the order that they were added.
internal fn Links.from(self, source: Size) -> List<Link> {
  proved require source < @outgoing.size
  claim result == @outgoing[source]

  spec all = @outgoing[source]
  var links = List<Link>(), link = origin(source), at: Int = @nodes[source].start
  for done in 0..@nodes[source].count {
    invariant links == all[..done] and link == last_of(source, links)
    invariant at == @nodes[source].start + packed(source, links).size

    proof link_is_packed(@bytes, @nodes[source].start, source, all, done)
    link = read_link(@bytes, edit at, link, proof_only(all[done]))
    links.push(link)
  }

  links
}

// Returns the nodes that link to a node, latest first. It only reads that node's backlinks.
internal fn Links.sources(self, target: Size) -> List<Size> {
  proved require target < @outgoing.size
  claim every source in result { @incoming[target].has(source) }
  claim every source in @incoming[target] { result.has(source) }

  spec all = @incoming[target]
  spec positions = @positions[target]
  var sources = List<Size>(), at = @nodes[target].last_backlink else return []
  spec var i = all.size - 1
  loop {
    decreases at
    invariant 0 <= i < all.size and at == positions[i]
    invariant every j in i + 1..all.size { sources.has(all[j]) }

    Backlink { source, gap } = read_backlink(
      @backlinks,
      at,
      @usual_sources[at / block_size],
      proof_only(backlink_of(all, positions, i)),
    )

    // A source's links are added together, so its repeats are next to each other.
    if sources.last() != source { sources.push(source) }
    if gap == 0 { return sources }
    at -= gap
    spec i -= 1
  }
}

// What a node's first link is written as the difference from.
fn origin(source: Size) -> Link { Link { to: source, use_count: 0 } }

inline fn write(edit bytes: List<u8>, link: Link, before: Link) {
  claim bytes == old bytes + packed_link(link, before)

  leb128.put_zigzag(edit bytes, link.to - before.to)
  leb128.put_zigzag(edit bytes, link.use_count - before.use_count)
}

fn read_link(bytes: [u8], edit at: Int, before: Link, link: ProofOnly<Link>) -> Link {
  proved require appears_at(bytes, packed_link(link, before), at)
  claim result == link and at == old at + packed_link(link, before).size

  to = read_number(bytes, edit at, before.to, proof_only(link.to))
  use_count = read_number(bytes, edit at, before.use_count, proof_only(link.use_count))
  Link { to, use_count }
}

fn read_number(bytes: [u8], edit at: Int, before: Size, number: ProofOnly<Size>) -> Size {
  proved require appears_at(bytes, packed_number(number, before), at)
  claim result == number and at == old at + packed_number(number, before).size

  before + leb128.from_zigzag(leb128.read(bytes, edit at) else panic("a link was written here"))
}

// The first varint is twice the gap, plus one if the source is unusual and so has to follow. That
// leaves the source out of nearly all of a long definition's backlinks.
inline fn write_backlink(edit bytes: List<u8>, backlink: Backlink, usual_source: Size) {
  claim bytes == old bytes + packed_backlink(backlink, usual_source)

  if backlink.source == usual_source {
    leb128.put(edit bytes, 2 * u64(backlink.gap))
  } else {
    leb128.put(edit bytes, 2 * u64(backlink.gap) + 1)
    leb128.put_zigzag(edit bytes, backlink.source - usual_source)
  }
}

fn read_backlink(
  bytes: [u8],
  start: Size,
  usual_source: Size,
  backlink: ProofOnly<Backlink>,
) -> Backlink {
  proved require appears_at(bytes, packed_backlink(backlink, usual_source), start)
  claim result == backlink

  var at: Int = start
  first = Int(leb128.read(bytes, edit at) else panic("a backlink was written here"))
  source = if first % 2 == 0 {
    usual_source
  } else {
    read_number(bytes, edit at, usual_source, proof_only(backlink.source))
  }

  Backlink { source, gap: first / 2 }
}
