// Each node's links, in the order that they were added. A link is two varints, each the difference
// from the link before.

part proofs/forward_links

import ./packing { packed_number, read_number, write_number }

// A mention of the node `to`. That node had `use_count` uses once the whole definition had been
// recorded, so the definition's own are the last of those.
pub data Link { to: Size, use_count: Size }

// A node has `count` links, which begin at `start` in the bytes. The caller keeps each node's run.
pub type Run { start: Size = 0, count: Size = 0 }

// `last` is the link at the end of the bytes.
pub type ForwardLinks {
  bytes: List<u8>,
  last: Link,
  pub readonly outgoing: ProofOnly<List<List<Link>>>,  // Each node's links.
  pub readonly runs: ProofOnly<List<Run>>,
  pub readonly latest: ProofOnly<Size>,  // The node whose links were added last.
}
  claim @outgoing.size == @runs.size <= Size.largest()

  // The bytes hold each node's links, and the latest node's are at the end.
  claim every n, run in @runs {
    run.count == @outgoing[n].size and appears_at(@bytes, packed(n, @outgoing[n]), run.start)
  }
  claim if @latest < @runs.size and @outgoing[@latest].last() is some(link) {
    link == @last and @runs[@latest].start + packed(@latest, @outgoing[@latest]).size == @bytes.size
  }

internal fn ForwardLinks.new() -> ForwardLinks {
  claim result.outgoing.is_empty()

  ForwardLinks {
    bytes: [],
    last: origin(0),
    outgoing: proof_only([]),
    runs: proof_only([]),
    latest: proof_only(0),
  }
}

// Adds a node that has no links, and returns its run.
internal inline fn ForwardLinks.add_node(edit self) -> Run {
  proved require @runs.size < Size.largest()
  claim @outgoing == old @outgoing + [[]] and @runs == old @runs + [result]
  claim @latest == old @latest

  @outgoing = proof_only(@outgoing + [[]])
  @runs = proof_only(@runs + [Run {}])
  Run {}
}

// Adds a link to the end of its source's run.
internal inline fn ForwardLinks.add(edit self, source: Size, edit run: Run, link: Link) {
  proved require @runs.get(source) == run and (source == @latest or @outgoing[source].is_empty())
  claim @latest == source and @runs == (old @runs).with_item_at(source, run)
  claim @outgoing == (old @outgoing).with_item_at(source, (old @outgoing)[source] + [link])

  if run.count == 0 {
    run.start = @bytes.size
    @last = origin(source)
  }

  run.count += 1
  write_link(edit @bytes, link, @last)
  @last = link
  @latest = proof_only(source)
  @runs = proof_only(@runs.with_item_at(source, run))
  @outgoing = proof_only(@outgoing.with_item_at(source, @outgoing[source] + [link]))
}

internal fn ForwardLinks.from(self, source: Size, run: Run) -> List<Link> {
  proved require @runs.get(source) == run
  claim result == @outgoing[source]

  spec all = @outgoing[source]
  var links = List<Link>(), link = origin(source), at: Int = run.start
  for done in 0..run.count {
    invariant links == all[..done] and link == last_of(source, links)
    invariant at == run.start + packed(source, links).size

    proof link_is_packed(@bytes, run.start, source, all, done)
    link = read_link(@bytes, edit at, link, proof_only(all[done]))
    links.push(link)
  }

  links
}

// What a node's first link is written as the difference from.
fn origin(source: Size) -> Link { Link { to: source, use_count: 0 } }

inline fn write_link(edit bytes: List<u8>, link: Link, before: Link) {
  claim bytes == old bytes + packed_link(link, before)

  write_number(edit bytes, link.to, before.to)
  write_number(edit bytes, link.use_count, before.use_count)
}

fn read_link(bytes: [u8], edit at: Int, before: Link, link: ProofOnly<Link>) -> Link {
  proved require appears_at(bytes, packed_link(link, before), at)
  claim result == link and at == old at + packed_link(link, before).size

  to = read_number(bytes, edit at, before.to, proof_only(link.to))
  use_count = read_number(bytes, edit at, before.use_count, proof_only(link.use_count))
  Link { to, use_count }
}
