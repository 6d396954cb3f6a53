// A breadth-first search, whose caller says where each node leads. It only holds the nodes that it
// has found, so its cost doesn't depend on the size of the graph.

// `depths` has the nodes that have been found, nearest first, with the number of steps to each. The
// first `done` of them have been followed.
pub type Search {
  pub readonly depths: Map<Size, Size>,
  pub readonly done: Size,
  pub readonly graph: ProofOnly<List<List<Size>>>,  // Each node's neighbors.
  pub readonly starts: ProofOnly<List<Size>>,
}
  claim @done <= @depths.size <= @graph.size
  claim every start in @starts { @depths.get(start) == 0 }
  claim every node, depth in @depths { node < @graph.size and (depth > 0 or @starts.has(node)) }
  claim is_nearest_first(@depths)
  claim every i in 0..@depths.size {
    @depths.value_at(i) <= @done
      and (@done == @depths.size or @depths.value_at(i) <= @depths.value_at(@done) + 1)
  }

  // Each node but a start was found from one that's a step nearer.
  claim every node, depth in @depths {
    depth == 0 or any i in 0..@done {
      @depths.value_at(i) == depth - 1 and @graph[@depths.key_at(i)].has(node)
    }
  }

  // A followed node's neighbors are all found, and are at most a step farther.
  claim every i in 0..@done {
    every neighbor in @graph[@depths.key_at(i)] {
      @depths.get(neighbor) is some(depth) and depth <= @depths.value_at(i) + 1
    }
  }

internal fn Search.new(starts: [Size], graph: ProofOnly<List<List<Size>>>) -> Search {
  proved require every start in starts { start < graph.size }
  claim result.done == 0 and result.graph == graph and result.starts == starts
  claim every _, depth in result.depths { depth == 0 }

  depths = Map.of(starts, start => (start, Size(0)))
  proof pigeonhole_in_range(depths.keys(), node => node, 0, graph.size)
  Search { depths, done: 0, graph, starts: proof_only(starts) }
}

// Returns the nearest node that hasn't been followed yet.
internal fn Search.next(self) -> Size? {
  if @done < @depths.size { @depths.key_at(@done) } else { none }
}

// Follows that node to its neighbors.
internal fn Search.follow(edit self, neighbors: [Size]) {
  proved require @next() is some(node)
    and (every n in neighbors { n < @graph.size and @graph[node].has(n) })
    and every n in @graph[node] { neighbors.has(n) }

  claim @done == old @done + 1 and @graph == old @graph and @starts == old @starts
  claim adds_at_depth(old @depths, @depths, neighbors, (old @depths).value_at(old @done) + 1)

  depth = @depths.value_at(@done) + 1
  for i, neighbor in neighbors {
    invariant adds_at_depth(old @depths, @depths, neighbors[..i], depth)

    _ = @depths.position_or_insert(neighbor, depth)
  }

  proof pigeonhole_in_range(@depths.keys(), node => node, 0, @graph.size)
  @done += 1
}

// The claims above are written in terms of these definitions, which are never compiled.

pub spec fn is_nearest_first(depths: Map<Size, Size>) -> Bool {
  every j in 0..depths.size {
    every i in 0..j { depths.value_at(i) <= depths.value_at(j) }
  }
}

// Whether the only change is that those of the nodes that weren't there are now at the end.
pub spec fn adds_at_depth(
  before: Map<Size, Size>,
  after: Map<Size, Size>,
  nodes: [Size],
  depth: Int,
) -> Bool {
  before.size <= after.size
    and (every i in 0..before.size {
      after.key_at(i) == before.key_at(i) and after.value_at(i) == before.value_at(i)
    })
    and (every i in before.size..after.size {
      nodes.has(after.key_at(i)) and after.value_at(i) == depth
    })
    and every node in nodes { after.has(node) }
}

// The node that another was found from.
pub spec fn Search.parent_of(self, node: Size) -> Size {
  require @depths.has(node) and @depths[node] > 0
  claim @depths.get(result) == @depths[node] - 1 and @graph[result].has(node)

  @depths.keys().first_where(
    parent => @depths.get(parent) == @depths[node] - 1
      and parent < @graph.size
      and @graph[parent].has(node)
  ) else node
}
