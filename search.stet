// A breadth-first search, whose caller says where each node leads. It only holds the nodes that it
// has found, so its cost doesn't depend on the size of the graph.

// `depths` has the nodes that have been found, nearest first, with the number of steps to each. The
// first `done` of them have been followed.
pub type Search { pub readonly depths: Map<Size, Size>, done: Size }

internal fn Search.new(starts: [Size]) -> Search {
  Search { depths: Map.of(starts, start => (start, Size(0))), done: 0 }
}

// Returns the nearest node that hasn't been followed yet.
internal fn Search.next(self) -> Size? {
  if @done < @depths.size { @depths.key_at(@done) } else { none }
}

// Follows that node to its neighbors.
internal fn Search.follow(edit self, neighbors: [Size]) {
  depth = @depths.value_at(@done) + 1
  for neighbor in neighbors { _ = @depths.position_or_insert(neighbor, depth) }
  @done += 1
}
