// The terms and lemmas that only the links' own proofs use.

part of links

spec fn packed_number(number: Size, before: Size) -> [u8] {
  leb128.encoding(Int(leb128.zigzag(number - before)))
}

spec fn packed_link(link: Link, before: Link) -> [u8] {
  opaque

  claim result.size >= 1

  packed_number(link.to, before.to) + packed_number(link.use_count, before.use_count)
}

spec fn last_of(source: Size, links: [Link]) -> Link { links.last() else origin(source) }

spec fn packed(source: Size, links: [Link]) -> [u8] {
  claim result.size >= links.size

  last = links.last() else return []
  rest = links[..links.size - 1]
  packed(source, rest) + packed_link(last, last_of(source, rest))
}

proof fn link_is_packed(bytes: [u8], start: Int, source: Size, links: [Link], i: Int) {
  require appears_at(bytes, packed(source, links), start) and 0 <= i < links.size
  decreases links.size

  spec link = packed_link(links[i], last_of(source, links[..i]))
  claim appears_at(bytes, link, start + packed(source, links[..i]).size)
  claim packed(source, links[..i + 1]).size == packed(source, links[..i]).size + link.size

  rest = links[..links.size - 1]
  if i < rest.size { link_is_packed(bytes, start, source, rest, i) }
}

spec fn packed_backlink(backlink: Backlink, usual_source: Size) -> [u8] {
  opaque

  claim 1 <= result.size <= 2 * leb128.max_size

  if backlink.source == usual_source {
    leb128.encoding(2 * backlink.gap)
  } else {
    leb128.encoding(2 * backlink.gap + 1) + packed_number(backlink.source, usual_source)
  }
}

spec fn backlink_of(sources: [Size], positions: [Size], i: Int) -> Backlink {
  require 0 <= i < sources.size and positions.size == sources.size
  require i == 0 or positions[i - 1] < positions[i]

  Backlink { source: sources[i], gap: if i == 0 { 0 } else { positions[i] - positions[i - 1] } }
}

// Whether the backlinks at these positions name these sources, and each leads to the one before.
spec fn are_listed(sources: [Size], positions: [Size], bytes: [u8], usual_sources: [Size]) -> Bool {
  sources.size == positions.size and every i, at in positions {
    (i == 0 or positions[i - 1] < at)
      and at / block_size < usual_sources.size
      and appears_at(
        bytes,
        packed_backlink(backlink_of(sources, positions, i), usual_sources[at / block_size]),
        at,
      )
  }
}
