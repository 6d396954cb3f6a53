// Keeps the mentions that entries wait on, so that they can be followed in either direction.
//
// The table already spends as little as 16 bytes on a mention, and this may only add a quarter to
// that. So a link is three varints, each the difference from the link before, and there are no
// lists going backward. Instead a node knows the last node that linked to it, and each link names
// the one before.

import leb128

// A mention of the node `to`. That node had `use_count` uses once the whole definition had been
// recorded, so the definition's own are the last of those. `earlier` is the node that had last
// linked to it, or the link's own node if none had.
pub type Link { pub readonly to: Size, pub readonly use_count: Size, earlier: Size }

// A node has `count` links, which begin at `start` in the bytes.
type Node { start: Size = 0, count: Size = 0, last_source: Size? = none }

// Nodes are numbered as the tracker's are. `last` is the link at the end of the bytes.
pub type Links { nodes: List<Node>, bytes: List<u8>, last: Link }

internal fn Links.new() -> Links { Links { nodes: [], bytes: [], last: origin(0) } }

// Adds nodes that have no links, until there are at least `size`.
internal fn Links.grow_to(edit self, size: Size) { @nodes.grow_to(size, Node {}) }

// Adds a link. All of a node's links have to be added before any of the next node's.
internal inline fn Links.add(edit self, source: Size, to: Size, use_count: Size) {
  if @nodes[source].count == 0 {
    @nodes[source].start = @bytes.size
    @last = origin(source)
  }

  link = Link { to, use_count, earlier: @nodes[to].last_source else source }
  write(edit @bytes, link, @last)
  @last = link
  @nodes[source].count += 1
  @nodes[to].last_source = source
}

// Returns a node's links, in the order that they were added.
internal fn Links.from(self, source: Size) -> List<Link> {
  var links = List<Link>(), link = origin(source), at: Int = @nodes[source].start
  for _ in 0..@nodes[source].count {
    link = read_link(@bytes, edit at, link)
    links.push(link)
  }

  links
}

// What a search has unpacked so far, so that it unpacks each node once, however many of that node's
// links it follows. It has the `earlier` of each source and target.
pub type Unpacked { earlier: Map<(Size, Size), Size> }

internal fn Unpacked.new() -> Unpacked { Unpacked { earlier: Map() } }

// Returns the nodes that link to a node, latest first.
internal fn Links.sources(self, target: Size, edit unpacked: Unpacked) -> List<Size> {
  var sources = List<Size>(), source = @nodes[target].last_source else return []

  // No node is listed twice.
  for _ in 0..@nodes.size {
    sources.push(source)
    earlier = @earlier(source, target, edit unpacked)
    if earlier == source { break }
    source = earlier
  }

  sources
}

// Returns the `earlier` of a node's first link to a target.
fn Links.earlier(self, source: Size, target: Size, edit unpacked: Unpacked) -> Size {
  if not unpacked.earlier.has((source, target)) {
    for link in reverse @from(source) { unpacked.earlier[(source, link.to)] = link.earlier }
  }

  unpacked.earlier[(source, target)]
}

// What a node's first link is written as the difference from.
fn origin(source: Size) -> Link { Link { to: source, use_count: 0, earlier: source } }

inline fn write(edit bytes: List<u8>, link: Link, before: Link) {
  leb128.put_zigzag(edit bytes, link.to - before.to)
  leb128.put_zigzag(edit bytes, link.use_count - before.use_count)
  leb128.put_zigzag(edit bytes, link.earlier - before.earlier)
}

fn read_link(bytes: [u8], edit at: Int, before: Link) -> Link {
  to = read_number(bytes, edit at, before.to)
  use_count = read_number(bytes, edit at, before.use_count)
  Link { to, use_count, earlier: read_number(bytes, edit at, before.earlier) }
}

fn read_number(bytes: [u8], edit at: Int, before: Size) -> Size {
  before + leb128.from_zigzag(leb128.read(bytes, edit at) else panic("a link was written here"))
}
