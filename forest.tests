import random

fn forest_of(size: Size) -> Forest {
  var forest = Forest.new()
  for _ in 0..size { forest.add() }
  forest
}

fn plain_root(parents: [Size?], node: Size) -> Size {
  var root = node
  while parents[root] is some(parent) { root = parent }
  root
}

test "the forest finds the same roots as following each node's parent" (
  seed: u32,
  extra_nodes: u8,
) {
  size = 1 + Int(extra_nodes)
  var rng = random.new(seed), forest = forest_of(size), parents = List<Size?>.filled(size, none)
  for _ in 0..10 * size {
    node = rng.below(size)
    other = rng.below(size)
    if parents[node] is none and plain_root(parents, other) != node {
      forest.link(node, other)
      parents[node] = other
    } else if parents[node] is not none and rng.below(8) == 0 {
      // Cuts are rare, so that the trees grow deep.
      forest.cut(node)
      parents[node] = none
    } else {
      expect forest.root(node) == plain_root(parents, node)
    }
  }

  for node in 0..size { expect forest.root(node) == plain_root(parents, node) }
}

test "cutting a long path in the middle gives its lower half a new root" {
  var forest = forest_of(10_000)
  for node in 1..10_000 { forest.link(node, node - 1) }
  forest.cut(5000)
  for node in 0..10_000 {
    expect forest.root(node) == if node < 5000 { 0 } else { 5000 }
  }
}
