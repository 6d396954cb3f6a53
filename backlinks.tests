// Links each source in turn to the same 1,000 nodes. It also returns each node's last backlink.
fn linked_from(sources: [Size]) -> (Backlinks, List<Size?>) {
  var backlinks = Backlinks.new(), lasts = List<Size?>.filled(1000, none)
  for _ in lasts { backlinks.add_node() }
  for source in sources {
    for target, edit last in lasts { backlinks.add(source, edit last, proof_only(target)) }
  }

  (backlinks, lasts)
}

test "a node's first backlink takes one byte, if its source is the usual one" {
  expect linked_from([0]).0.bytes.size == 1000
}

test "long definitions that link to the same nodes only take two bytes for most backlinks" {
  sources: List<Size> = [99_999, 2000, 50_000]
  (backlinks, lasts) = linked_from(sources)

  // A source is only written out until the next block begins.
  expect backlinks.bytes.size <= 1000 + 2 * (2 * 1000 + block_size)
  for target, last in lasts {
    expect backlinks.sources(last, proof_only(target)) == sources.reversed()
  }
}
