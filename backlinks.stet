// The nodes that link to each node.
//
// Going backward mustn't read a source's other links, which may be very many. So each link has a
// backlink, which can be read by itself. A node knows where its last backlink is, and each says how
// far back the one before is.

part proofs/backlinks

import leb128
import ./packing { packed_number, read_number, write_number }

// The backlinks that begin in the same block of this many bytes share a usual source.
const block_size = 128

// A link, as its target sees it. It's `gap` bytes after that target's previous backlink, or the gap
// is 0 if there's none.
type Backlink { source: Size, gap: Size }

// The caller keeps each node's item of `lasts`.
pub type Backlinks {
  bytes: List<u8>,
  usual_sources: List<Size>,                           // The source of each block's first backlink.
  pub readonly incoming: ProofOnly<List<List<Size>>>,  // Each node's sources, oldest first.
  pub readonly lasts: ProofOnly<List<Size?>>,          // Where each node's last backlink begins.
  written: ProofOnly<List<List<Written>>>,             // Each node's backlinks, oldest first.
}
  claim @incoming.size == @lasts.size and @written.size == @lasts.size
  claim @bytes.size < (@usual_sources.size + 1) * block_size
  claim every target, written in @written {
    @lasts[target] == written.last()?.at and are_listed(written, @bytes, @usual_sources)
  }
  claim every target, written in @written { name_in_turn(written, @incoming[target]) }

internal fn Backlinks.new() -> Backlinks {
  claim result.incoming.is_empty()

  Backlinks {
    bytes: [],
    usual_sources: [],
    incoming: proof_only([]),
    lasts: proof_only([]),
    written: proof_only([]),
  }
}

// Adds a node that has no backlinks.
internal inline fn Backlinks.add_node(edit self) {
  claim @incoming == old @incoming + [[]] and @lasts == old @lasts + [none]

  @incoming = proof_only(@incoming + [[]])
  @lasts = proof_only(@lasts + [none])
  @written = proof_only(@written + [[]])
}

// Adds a backlink. If the target's latest source is the same, it's still only listed once.
internal inline fn Backlinks.add(
  edit self,
  source: Size,
  edit last: Size?,
  target: ProofOnly<Size>,
) {
  proved require target < @lasts.size and last == @lasts[target]
  claim @lasts == (old @lasts).with_item_at(target, last)
  claim @incoming
    == (old @incoming).with_item_at(target, with_latest((old @incoming)[target], source))

  at = @bytes.size
  earlier = replace(edit last, at) else at
  if @usual_sources.size <= at / block_size { @usual_sources.push(source) }
  write_backlink(
    edit @bytes,
    Backlink { source, gap: at - earlier },
    @usual_sources[at / block_size],
  )

  spec sources = with_latest(@incoming[target], source)
  spec backlink = Written { at, source, turn: sources.size - 1 }
  @incoming = proof_only(@incoming.with_item_at(target, sources))
  @lasts = proof_only(@lasts.with_item_at(target, last))
  @written = proof_only(@written.with_item_at(target, @written[target] + [backlink]))
}

internal fn Backlinks.sources(self, last: Size?, target: ProofOnly<Size>) -> List<Size> {
  proved require target < @lasts.size and last == @lasts[target]
  claim result == @incoming[target].reversed()

  spec all = @incoming[target]
  spec written = @written[target]
  var sources = List<Size>(), at = last else return []
  spec var i = written.size - 1
  loop {
    decreases at
    invariant 0 <= i < written.size and at == written[i].at
    invariant sources.size == if i == written.size - 1 { 0 } else { all.size - written[i + 1].turn }
    invariant every j, source in sources { source == all[all.size - 1 - j] }

    Backlink { source, gap } = read_backlink(
      @bytes,
      at,
      @usual_sources[at / block_size],
      proof_only(backlink_of(written, i)),
    )

    if sources.last() != source { sources.push(source) }
    if gap == 0 { return sources }
    at -= gap
    spec i -= 1
  }
}

// The first varint is twice the gap, plus one if the source is unusual and so has to follow. That
// leaves the source out of nearly all of a long definition's backlinks.
inline fn write_backlink(edit bytes: List<u8>, backlink: Backlink, usual_source: Size) {
  claim bytes == old bytes + packed_backlink(backlink, usual_source)

  if backlink.source == usual_source {
    leb128.put(edit bytes, 2 * u64(backlink.gap))
  } else {
    leb128.put(edit bytes, 2 * u64(backlink.gap) + 1)
    write_number(edit bytes, backlink.source, usual_source)
  }
}

fn read_backlink(
  bytes: [u8],
  start: Size,
  usual_source: Size,
  backlink: ProofOnly<Backlink>,
) -> Backlink {
  proved require appears_at(bytes, packed_backlink(backlink, usual_source), start)
  claim result == backlink

  var at: Int = start
  first = Int(leb128.read(bytes, edit at) else panic("a backlink was written here"))
  source = if first % 2 == 0 {
    usual_source
  } else {
    read_number(bytes, edit at, usual_source, proof_only(backlink.source))
  }

  Backlink { source, gap: first / 2 }
}

// Some sources with one more at the end, unless it's there already.
pub spec fn with_latest(sources: [Size], source: Size) -> [Size] {
  if sources.last() == source { sources } else { sources + [source] }
}
