import random

type NodeCount = Int where 1 <= it <= 300

// The counts of uses may be any size, so that their differences take any number of bytes.
test "links read back as they were added, in both directions" (
  seed: u32,
  size: NodeCount,
  use_counts: [Size; 3],
) {
  var rng = random.new(seed), order = List<Size>.filled_by(size, node => node)
  rng.shuffle(edit order)
  var links = Links.new(), expected = List.filled(size, List<(Size, Size)>())
  links.grow_to(size)
  for source in order {
    for _ in 0..rng.below(6) {
      (to, use_count) = (rng.below(size), use_counts[rng.below(3)])
      expected[source].push((to, use_count))
      links.add(source, to, use_count)
    }
  }

  for node in 0..size {
    expect links.from(node).map(link => (link.to, link.use_count)) == expected[node]
    expect links.sources(node)
      == order.reversed().filter(source => expected[source].any(link => link.0 == node))
  }
}

test "a link that's like the one before takes three bytes, however large its numbers" {
  var links = Links.new()
  links.grow_to(100_000)
  for to in 50_000..51_000 { links.add(0, to, 1_000_000) }
  expect links.bytes.size == 2 * 1000 + 4 and links.backlinks.size == 1000
}

test "long definitions that link to the same nodes only take two bytes for most backlinks" {
  var links = Links.new()
  links.grow_to(100_000)
  sources: List<Size> = [99_999, 2000, 50_000]
  for source in sources {
    for to in 0..1000 { links.add(source, to, 1) }
  }

  // A source is only written out until the next block begins.
  expect links.backlinks.size <= 1000 + 2 * (2 * 1000 + block_size)
  for to in 0..1000 { expect links.sources(to) == sources.reversed() }
}
