// The terms and lemmas that only the forward links' own proofs use.

part of forward_links

spec fn packed_link(link: Link, before: Link) -> [u8] {
  opaque

  claim result.size >= 1

  packed_number(link.to, before.to) + packed_number(link.use_count, before.use_count)
}

spec fn last_of(source: Size, links: [Link]) -> Link { links.last() else origin(source) }

spec fn packed(source: Size, links: [Link]) -> [u8] {
  claim result.size >= links.size

  last = links.last() else return []
  rest = links[..links.size - 1]
  packed(source, rest) + packed_link(last, last_of(source, rest))
}

proof fn link_is_packed(bytes: [u8], start: Int, source: Size, links: [Link], i: Int) {
  require appears_at(bytes, packed(source, links), start) and 0 <= i < links.size
  decreases links.size

  spec link = packed_link(links[i], last_of(source, links[..i]))
  claim appears_at(bytes, link, start + packed(source, links[..i]).size)
  claim packed(source, links[..i + 1]).size == packed(source, links[..i]).size + link.size

  rest = links[..links.size - 1]
  if i < rest.size { link_is_packed(bytes, start, source, rest, i) }
}
