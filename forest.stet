// Rooted trees that can be joined and split, and that find any node's root in O(log n) amortized
// time, however deep it is. These are Sleator and Tarjan's link-cut trees.
//
// Each tree is divided into paths that run away from its root. Each path is kept as a splay tree,
// with the nodes that are nearer the root on the left.
//
// No walk meets a node twice, so each loop is written with the number of nodes as its limit, and is
// proved to finish before that. An importer's check can't see why a `while` loop here would end.

part proofs/forest

// `up` is the node's parent in its splay tree. At the top of a splay tree it's the node that the
// whole path hangs from, which has no link back, or none if the path begins at a root.
type Node { left: Size? = none, right: Size? = none, up: Size? = none }

// Nodes are numbered from 0, in the order that they're added. Only `nodes` exists at run time.
pub type Forest {
  nodes: List<Node>,
  pub readonly trees: ProofOnly<Trees>,
  spans: ProofOnly<List<Span>>,
}
  claim @trees.parents.size == @nodes.size and @spans.size == @nodes.size and @trees.is_acyclic()
  claim every n in 0..@nodes.size { is_in_range(@nodes, @spans, n) }
  claim every n in 0..@nodes.size { agrees_with_trees(@nodes, @spans, @trees, n) }

// The trees that the splay trees stand for. A node's rank is more than its parent's, which shows
// that there are no loops.
pub spec data Trees { parents: List<Size?>, ranks: List<Int> }

pub spec fn Trees.is_acyclic(self) -> Bool {
  @ranks.size == @parents.size and every n, parent in @parents {
    @ranks[n] >= 0
      and if parent is some(p) { p < @parents.size and @ranks[p] < @ranks[n] } else { true }
  }
}

pub spec fn Trees.root_of(self, node: Size) -> Size {
  require @is_acyclic() and node < @parents.size
  decreases @ranks[node]
  claim result < @parents.size and @parents[result] is none

  if @parents[node] is some(parent) { @root_of(parent) } else { node }
}

internal fn Forest.new() -> Forest {
  claim result.trees.parents.is_empty()

  Forest { nodes: [], trees: proof_only(Trees { parents: [], ranks: [] }), spans: proof_only([]) }
}

// Adds a node that's a tree by itself.
internal fn Forest.add(edit self) {
  claim @trees.parents == old @trees.parents + [none]

  @trees = proof_only(Trees { parents: @trees.parents + [none], ranks: @trees.ranks + [0] })
  @spans = proof_only(@spans + [Span { first: @nodes.size, last: @nodes.size, count: 1 }])
  @nodes.push(Node {})
}

// Makes a root the child of a node in another tree.
internal fn Forest.link(edit self, root: Size, parent: Size) {
  proved require root < @nodes.size and parent < @nodes.size
  proved require @trees.parents[root] is none and @trees.root_of(parent) != root
  claim @trees.parents == (old @trees).parents.with_item_at(root, some(parent))

  @expose(parent)
  @expose(root)
  proof spans_are_paths(self)
  @nodes[root].up = parent
  @trees = proof_only(@trees.linked(root, parent))
}

// Takes a node away from its parent, so that it becomes a root.
internal fn Forest.cut(edit self, child: Size) {
  proved require child < @nodes.size and @trees.parents[child] is not none
  claim @trees.parents == (old @trees).parents.with_item_at(child, none)

  @expose(child)
  proof spans_are_paths(self)
  ancestors = @nodes[child].left.take() else panic("only a node that has a parent is cut")
  @nodes[ancestors].up = none
  @trees = proof_only(Trees { ..@trees, parents: @trees.parents.with_item_at(child, none) })
  @spans = proof_only(refreshed(@nodes, @spans, child))
}

internal fn Forest.root(edit self, node: Size) -> Size {
  proved require node < @nodes.size
  claim @trees == old @trees and result == @trees.root_of(node)

  @expose(node)
  proof spans_are_paths(self)
  var root = node
  for pass in 0..@nodes.size {
    invariant root < @nodes.size and @spans[root].first == @spans[node].first
    invariant pass + smaller_spans(@spans, root) < @nodes.size

    left = @nodes[root].left else break
    proof fewer_are_smaller(@spans, root, left)
    root = left
  }

  // This pays for the walk, by making the next one shorter.
  @splay(root)
  root
}

// Puts a node at the top of a splay tree that holds just the path from its root to it.
fn Forest.expose(edit self, node: Size) {
  proved require node < @nodes.size
  claim @trees == old @trees and @nodes[node].up is none

  @splay(node)
  @nodes[node].right = none
  @spans = proof_only(refreshed(@nodes, @spans, node))
  for pass in 0..@nodes.size {
    invariant @trees == old @trees and is_top(@nodes, node)
    invariant pass + @trees.lower_ranks(@spans[node].first) < @nodes.size

    above = @nodes[node].up else break
    spec first = @spans[node].first
    prove @trees.parents[@spans[node].first] == above
    @splay(above)
    proof span_is_a_path(self, above)
    prove is_top(@nodes, node) and @trees.parents[@spans[node].first] == above
    @nodes[above].right = node
    @spans = proof_only(refreshed(@nodes, @spans, above))
    @rotate(node, above)
    proof fewer_are_lower(@trees, first, @spans[node].first)
  }
}

// Moves a node to the top of its splay tree.
fn Forest.splay(edit self, node: Size) {
  proved require node < @nodes.size
  claim @trees == old @trees and is_top(@nodes, node) and @kept_tops(old self, node)

  for pass in 0..@nodes.size {
    invariant @trees == old @trees and @kept_tops(old self, node)
    invariant pass + larger_spans(@spans, node) < @nodes.size

    parent = @splay_parent(node) else break
    spec before = @spans
    if @splay_parent(parent) is not some(grandparent) {
      @rotate(node, parent)
    } else if (@nodes[parent].left == node) == (@nodes[grandparent].left == parent) {
      @rotate(parent, grandparent)
      @rotate(node, parent)
    } else {
      @rotate(node, parent)
      @rotate(node, grandparent)
    }

    proof fewer_are_larger(before, @spans, node, parent)
  }
}

fn Forest.splay_parent(self, node: Size) -> Size? {
  require node < @nodes.size

  up = try @nodes[node].up
  if @nodes[up].left == node or @nodes[up].right == node { up } else { none }
}

// Lifts a node above its parent in their splay tree, keeping the order of the path.
fn Forest.rotate(edit self, node: Size, parent: Size) {
  proved require node < @nodes.size and parent < @nodes.size
  proved require @nodes[parent].left == node or @nodes[parent].right == node
  claim @trees == old @trees and @has_lifted(old self, node, parent)
  claim (old @spans)[node].count < @spans[node].count and @spans[parent].count < @spans[node].count

  up = @nodes[parent].up
  if up is some(above) {
    if @nodes[above].left == parent { @nodes[above].left = node }
    if @nodes[above].right == parent { @nodes[above].right = node }
  }

  is_left = @nodes[parent].left == node
  between = if is_left { @nodes[node].right } else { @nodes[node].left }
  if between is some(moved) { @nodes[moved].up = parent }
  if is_left {
    @nodes[parent].left = between
    @nodes[node].right = parent
  } else {
    @nodes[parent].right = between
    @nodes[node].left = parent
  }

  @nodes[parent].up = node
  @nodes[node].up = up
  @spans = proof_only(refreshed(@nodes, refreshed(@nodes, @spans, parent), node))

  // The rest is proof. It restores the harder conditions of `agrees_with_trees` one at a time.
  prove @spans[node] == (old @spans)[parent]
  prove every n in 0..@nodes.size {
    n == node or n == parent or is_top(@nodes, n) == is_top(old @nodes, n)
  }

  prove is_top(@nodes, node) == is_top(old @nodes, parent)
  prove every n in 0..@nodes.size { n == node or n == parent or @spans[n] == (old @spans)[n] }
  prove agrees_with_trees(@nodes, @spans, @trees, parent)
  prove agrees_with_trees(@nodes, @spans, @trees, node)
  prove every n in 0..@nodes.size { @nodes[n].left is not some(left) or @nodes[left].up == n }
  prove every n in 0..@nodes.size { @nodes[n].right is not some(right) or @nodes[right].up == n }
  prove every n in 0..@nodes.size { @nodes[n].left is none or @nodes[n].left != @nodes[n].right }

  prove every n in 0..@nodes.size {
    not is_top(@nodes, n) or @nodes[n].up == @trees.parents[@spans[n].first]
  }
}
