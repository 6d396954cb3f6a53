import random

type NodeCount = Int where 1 <= it <= 300

// The counts of uses may be any size, so that their differences take any number of bytes.
test "links read back as they were added, in both directions" (
  seed: u32,
  size: NodeCount,
  use_counts: [Size; 3],
) {
  var rng = random.new(seed), order = List<Size>.filled_by(size, node => node)
  rng.shuffle(edit order)
  var links = Links.new(), expected = List.filled(size, List<Link>())
  links.grow_to(size)
  for source in order {
    mentions = List<Size>.filled_by(rng.below(6), _ => rng.below(size))
    kept = mentions.filter(to => to % 4 != 3)
    expected[source] = kept.map(to => Link { to, use_count: use_counts[to % 4] })
    links.add(source, mentions, to => Link { to, use_count: try use_counts.get(to % 4) })
  }

  var unpacked = Unpacked.new()
  for node in 0..size {
    expect links.from(node) == expected[node]
    expect links.sources(node, edit unpacked)
      == order.reversed().filter(source => expected[source].any(link => link.to == node))
  }
}

test "a link that's like the one before takes three bytes, however large its numbers" {
  var links = Links.new()
  links.grow_to(100_000)
  mentions = List<Size>.filled_by(1000, n => 50_000 + n)
  links.add(0, mentions, to => Link { to, use_count: 1_000_000 })
  expect links.bytes.size == 3 * 1000 + 4
}
