// Rooted trees that can be joined and split, and that find any node's root in O(log n) amortized
// time, however deep it is. These are Sleator and Tarjan's link-cut trees.
//
// Each tree is divided into paths that run away from its root. Each path is kept as a splay tree,
// with the nodes that are nearer the root on the left.

// `up` is the node's parent in its splay tree. At the top of a splay tree it's the node that the
// whole path hangs from, which has no link back, or none if the path begins at a root.
type Links { left: Size? = none, right: Size? = none, up: Size? = none }

// Nodes are numbered from 0, in the order that they're added.
pub type Forest { nodes: List<Links> = [] }

pub fn Forest.new() -> Forest { Forest {} }

// Adds a node that's a tree by itself.
pub fn Forest.add(edit self) { @nodes.push(Links {}) }

// Makes a root the child of a node in another tree.
pub fn Forest.link(edit self, root: Size, parent: Size) {
  @expose(root)
  @expose(parent)
  @nodes[root].up = parent
}

// Takes a node away from its parent, so that it becomes a root.
pub fn Forest.cut(edit self, child: Size) {
  @expose(child)
  ancestors = @nodes[child].left.take() else panic("only a node that has a parent is cut")
  @nodes[ancestors].up = none
}

pub fn Forest.root(edit self, node: Size) -> Size {
  @expose(node)
  var root = node
  while @nodes[root].left is some(left) { root = left }

  // This pays for the walk, by making the next one shorter.
  @splay(root)
  root
}

// Puts a node at the top of a splay tree that holds just the path from its root to it.
fn Forest.expose(edit self, node: Size) {
  @splay(node)
  @nodes[node].right = none
  while @nodes[node].up is some(above) {
    @splay(above)
    @nodes[above].right = node
    @rotate(node, above)
  }
}

// Moves a node to the top of its splay tree.
fn Forest.splay(edit self, node: Size) {
  while @splay_parent(node) is some(parent) {
    if @splay_parent(parent) is not some(grandparent) {
      @rotate(node, parent)
    } else if (@nodes[parent].left == node) == (@nodes[grandparent].left == parent) {
      @rotate(parent, grandparent)
      @rotate(node, parent)
    } else {
      @rotate(node, parent)
      @rotate(node, grandparent)
    }
  }
}

fn Forest.splay_parent(self, node: Size) -> Size? {
  up = try @nodes[node].up
  if @nodes[up].left == node or @nodes[up].right == node { up } else { none }
}

// Lifts a node above its parent in their splay tree, keeping the order of the path.
fn Forest.rotate(edit self, node: Size, parent: Size) {
  up = @nodes[parent].up
  if up is some(above) {
    if @nodes[above].left == parent { @nodes[above].left = node }
    if @nodes[above].right == parent { @nodes[above].right = node }
  }

  is_left = @nodes[parent].left == node
  between = if is_left { @nodes[node].right } else { @nodes[node].left }
  if between is some(moved) { @nodes[moved].up = parent }
  if is_left {
    @nodes[parent].left = between
    @nodes[node].right = parent
  } else {
    @nodes[parent].right = between
    @nodes[node].left = parent
  }

  @nodes[parent].up = node
  @nodes[node].up = up
}
