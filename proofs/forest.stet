// Why the splay trees stand for the forest's trees.

part of forest

// The part of a path that's in a node's splay subtree: its two ends, and how many nodes it has.
spec data Span { first: Size, last: Size, count: Int }

spec fn is_top(nodes: [Node], n: Size) -> Bool {
  not (nodes.get(n)?.up is some(up)
    and nodes.get(up) is some(above)
    and (above.left == n or above.right == n))
}

spec fn is_in_range(nodes: [Node], spans: [Span], n: Size) -> Bool {
  require n < nodes.size and spans.size == nodes.size

  (nodes[n].left else n) < nodes.size
    and (nodes[n].right else n) < nodes.size
    and (nodes[n].up else n) < nodes.size
    and spans[n].first < nodes.size
    and spans[n].last < nodes.size
    and spans[n].count > 0
}

// A node's span, as worked out from its children's.
spec fn span_of(node: Node, spans: [Span], n: Size) -> Span {
  alone = Span { first: n, last: n, count: 0 }
  left = if node.left is some(child) and child < spans.size { spans[child] } else { alone }
  right = if node.right is some(child) and child < spans.size { spans[child] } else { alone }
  Span { first: left.first, last: right.last, count: left.count + 1 + right.count }
}

spec fn refreshed(nodes: [Node], spans: [Span], n: Size) -> [Span] {
  require n < nodes.size and n < spans.size

  spans.with_item_at(n, span_of(nodes[n], spans, n))
}

// In a splay tree's order, each node comes just after its parent in the trees.
spec fn agrees_with_trees(nodes: [Node], spans: [Span], trees: Trees, n: Size) -> Bool {
  require n < nodes.size and spans.size == nodes.size and trees.parents.size == nodes.size
  require every i in 0..nodes.size { is_in_range(nodes, spans, i) }

  node = nodes[n]
  spans[n] == span_of(node, spans, n)
    and (node.left is none or node.left != node.right)
    and (node.left is not some(left)
      or (nodes[left].up == n and trees.parents[n] == spans[left].last))
    and (node.right is not some(right)
      or (nodes[right].up == n and trees.parents[spans[right].first] == n))
    and (not is_top(nodes, n) or node.up == trees.parents[spans[n].first])
}

// Whether each splay tree has the same top as before, unless `node` has taken its place.
spec fn Forest.kept_tops(self, before: Forest, node: Size) -> Bool {
  @nodes.size == before.nodes.size and node < @nodes.size and every n in 0..@nodes.size {
    not is_top(before.nodes, n)
      or (is_top(@nodes, n) and @spans[n].first == before.spans[n].first)
      or (is_top(@nodes, node) and @spans[node].first == before.spans[n].first)
  }
}

// What a rotation does to the tops of the splay trees, and to the links around it.
spec fn Forest.has_lifted(self, before: Forest, node: Size, parent: Size) -> Bool {
  @nodes.size == before.nodes.size
    and node < @nodes.size
    and parent < @nodes.size
    and is_top(@nodes, node) == is_top(before.nodes, parent)
    and @spans[node] == before.spans[parent]
    and @nodes[node].up == before.nodes[parent].up
    and (@nodes[node].left == before.nodes[node].left and before.nodes[parent].left == node
      or @nodes[node].right == before.nodes[node].right and before.nodes[parent].right == node)
    and every n in 0..@nodes.size {
      n == node
        or n == parent
        or (is_top(@nodes, n) == is_top(before.nodes, n) and @spans[n] == before.spans[n])
    }
}

// The root's whole tree is given higher ranks than its new parent.
spec fn Trees.linked(self, root: Size, parent: Size) -> Trees {
  require @is_acyclic()
    and root < @parents.size
    and parent < @parents.size <= Size.max_items()
    and @parents[root] is none
    and @root_of(parent) != root
  claim result.is_acyclic()

  Trees {
    parents: @parents.with_item_at(root, some(parent)),
    ranks: range_list(0, @ranks.size)
      .map(n => @ranks[n] + if @root_of(n) == root { @ranks[parent] + 1 } else { 0 }),
  }
}

spec fn Forest.is_on_its_path(self, n: Size) -> Bool {
  require n < @nodes.size

  Span { first, last, .. } = @spans[n]
  @trees.root_of(first) == @trees.root_of(n)
    and @trees.root_of(last) == @trees.root_of(n)
    and @trees.ranks[first] <= @trees.ranks[n] <= @trees.ranks[last]
    and (first == n or not is_top(@nodes, first))
}

proof fn span_is_a_path(forest: Forest, n: Size) {
  require n < forest.nodes.size
  decreases forest.spans[n].count
  claim forest.is_on_its_path(n)

  if forest.nodes[n].left is some(left) { span_is_a_path(forest, left) }
  if forest.nodes[n].right is some(right) { span_is_a_path(forest, right) }
}

proof fn spans_are_paths(forest: Forest) {
  claim every n in 0..forest.nodes.size { forest.is_on_its_path(n) } by {
    span_is_a_path(forest, n)
  }
}

// Each pass of a loop lowers one of the next three counts, which is why it never reaches its limit.

spec fn smaller_spans(spans: [Span], n: Size) -> Int {
  require n < spans.size
  claim 0 <= result < spans.size

  spans.count(span => span.count < spans[n].count)
}

spec fn larger_spans(spans: [Span], n: Size) -> Int {
  require n < spans.size
  claim 0 <= result < spans.size

  spans.count(span => span.count > spans[n].count)
}

spec fn Trees.lower_ranks(self, n: Size) -> Int {
  require n < @ranks.size
  claim 0 <= result < @ranks.size

  @ranks.count(rank => rank < @ranks[n])
}

proof fn fewer_are_smaller(spans: [Span], from: Size, to: Size) {
  require from < spans.size and to < spans.size and spans[to].count < spans[from].count
  claim smaller_spans(spans, to) < smaller_spans(spans, from)
}

proof fn fewer_are_lower(trees: Trees, from: Size, to: Size) {
  require from < trees.ranks.size and to < trees.ranks.size and trees.ranks[to] < trees.ranks[from]
  claim trees.lower_ranks(to) < trees.lower_ranks(from)
}

proof fn fewer_are_larger(before: [Span], after: [Span], node: Size, parent: Size) {
  require before.size == after.size and node < before.size and parent < before.size
  require every n in 0..before.size {
    after[n].count <= after[node].count or before[n].count > before[node].count
  }

  require before[parent].count > before[node].count and after[parent].count <= after[node].count
  claim larger_spans(after, node) < larger_spans(before, node)
}
