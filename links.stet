// Keeps the mentions that entries wait on, so that they can be followed in either direction.
//
// The table already spends as little as 16 bytes on a mention, and this may only add a quarter to
// that. So a link is three varints, each the difference from the link before, and there are no
// lists going backward. Instead a node knows the last node that linked to it, and each link names
// the one before.

import leb128

// A mention of the node `to`. That node had `use_count` uses once the whole definition had been
// recorded, so the definition's own are the last of those.
pub data Link { to: Size, use_count: Size }

// `earlier` is the node that had last linked to `to`, or the link's own node if none had.
data StoredLink { to: Size, use_count: Size, earlier: Size }

// A node has `count` links, which begin at `start` in the bytes.
type Node { start: Size = 0, count: Size = 0, last_source: Size? = none }

// Nodes are numbered as the tracker's are.
pub type Links { nodes: List<Node>, bytes: List<u8> }

internal fn Links.new() -> Links { Links { nodes: [], bytes: [] } }

// Adds nodes that have no links, until there are at least `size`.
internal fn Links.grow_to(edit self, size: Size) { @nodes.grow_to(size, Node {}) }

// Gives a node its links. `link_to` returns the link for a mention, or none if it needn't be kept.
internal fn Links.add(edit self, source: Size, mentions: [Size], link_to: pure fn(Size) -> Link?) {
  @nodes[source].start = @bytes.size
  var before = origin(source)
  for mention in mentions {
    Link { to, use_count } = link_to(mention) else continue
    link = StoredLink { to, use_count, earlier: @nodes[to].last_source else source }
    write(edit @bytes, link, before)
    before = link
    @nodes[source].count += 1
    @nodes[to].last_source = source
  }
}

// Returns a node's links, in the order of its mentions.
internal fn Links.from(self, source: Size) -> List<Link> {
  @unpack(source).map(link => Link { to: link.to, use_count: link.use_count })
}

// What a search has unpacked so far, so that it unpacks each node once, however many of that node's
// links it follows. It has the `earlier` of each source and target.
pub type Unpacked { earlier: Map<(Size, Size), Size> }

internal fn Unpacked.new() -> Unpacked { Unpacked { earlier: Map() } }

// Returns the nodes that link to a node, latest first.
internal fn Links.sources(self, target: Size, edit unpacked: Unpacked) -> List<Size> {
  var sources = List<Size>(), source = @nodes[target].last_source else return []

  // No node is listed twice.
  for _ in 0..@nodes.size {
    sources.push(source)
    if not unpacked.earlier.has((source, target)) {
      for link in @unpack(source) {
        _ = unpacked.earlier.get_or_insert((source, link.to), link.earlier)
      }
    }

    earlier = unpacked.earlier[(source, target)]
    if earlier == source { break }
    source = earlier
  }

  sources
}

fn Links.unpack(self, source: Size) -> List<StoredLink> {
  var links = List<StoredLink>(), link = origin(source), at: Int = @nodes[source].start
  for _ in 0..@nodes[source].count {
    to = read_after(@bytes, edit at, link.to)
    use_count = read_after(@bytes, edit at, link.use_count)
    link = StoredLink { to, use_count, earlier: read_after(@bytes, edit at, link.earlier) }
    links.push(link)
  }

  links
}

// What a node's first link is written as the difference from.
fn origin(source: Size) -> StoredLink { StoredLink { to: source, use_count: 0, earlier: source } }

inline fn write(edit bytes: List<u8>, link: StoredLink, before: StoredLink) {
  leb128.put_zigzag(edit bytes, link.to - before.to)
  leb128.put_zigzag(edit bytes, link.use_count - before.use_count)
  leb128.put_zigzag(edit bytes, link.earlier - before.earlier)
}

fn read_after(bytes: [u8], edit at: Int, before: Size) -> Size {
  before + leb128.from_zigzag(leb128.read(bytes, edit at) else panic("a link was written here"))
}
