import random

type NodeCount = Int where 1 <= it <= 300

// The counts of uses may be any size, so that their differences take any number of bytes.
test "links read back as they were added, in both directions" (
  seed: u32,
  size: NodeCount,
  use_counts: [Size; 3],
) {
  var rng = random.new(seed), order = List<Size>.filled_by(size, node => node)
  rng.shuffle(edit order)
  var links = Links.new(), expected = List.filled(size, List<(Size, Size)>())
  links.grow_to(size)
  for source in order {
    for _ in 0..rng.below(6) {
      (to, use_count) = (rng.below(size), use_counts[rng.below(3)])
      expected[source].push((to, use_count))
      links.add(source, to, use_count)
    }
  }

  for node in 0..size {
    expect links.from(node).map(link => (link.to, link.use_count)) == expected[node]
    expect links.sources(node)
      == order.reversed().filter(source => expected[source].any(link => link.0 == node))
  }
}
