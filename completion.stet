// Works out which nodes of a graph each definition completes. A node is complete once it and all
// that it leads to are defined.
//
// Searching the graph at each definition would take quadratic time on something as ordinary as a
// long chain. So nodes that are known to lead to each other form a group, and each incomplete group
// waits on just one of its mentions at a time. Those waits form a forest whose roots are undefined
// nodes, and a group is only looked at again when the node that it waits on is complete. A wait
// that would close a loop has found a cycle, and the groups on the cycle merge instead.
//
// In all, n nodes and mentions take O(n log n) time. The idea is from Stanford and Veanes,
// "Incremental Dead State Detection in Logarithmic Time".
import ./forest { Forest }

pub type Status = undefined | waiting | complete

// `waiters` are the node's children in the forest. Each stands for its whole group.
type Node { status: Status = :undefined, group: Size, waiters: List<Size> = [] }

// `pending` has the members' mentions that may still hold the group back. It waits on the last.
type Group { members: List<Size> = [], pending: List<Size> = [] }

// Nodes are numbered from 0, in the order that they're added. Each begins in the group that has its
// own number.
pub type Tracker { nodes: List<Node>, groups: List<Group>, waits: Forest }

pub fn Tracker.new() -> Tracker { Tracker { nodes: [], groups: [], waits: Forest.new() } }

pub fn Tracker.size(self) -> Size { @nodes.size }

pub fn Tracker.status(self, node: Size) -> Status { @nodes[node].status }

// Adds undefined nodes until there are at least `size`.
pub fn Tracker.grow_to(edit self, size: Size) {
  for node in @nodes.size..size {
    @nodes.push(Node { group: node })
    @groups.push(Group {})
    @waits.add()
  }
}

// Defines a node, and returns the groups that this completes, each after those that it leads to.
pub fn Tracker.define(edit self, node: Size, take mentions: List<Size>) -> List<List<Size>> {
  require @status(node) == :undefined

  @nodes[node].status = :waiting
  @groups[node] = Group { members: [node], pending: mentions }

  // These are the roots of the forest that are defined, and so have to wait or be released.
  var roots: List<Size> = [node], released = List<List<Size>>()
  while roots.pop() is some(root) {
    if @next_obstacle(root) is some(obstacle) {
      @waits.link(root, obstacle)
      @nodes[obstacle].waiters.push(root)
    } else {
      members = @release(@nodes[root].group)
      @wake_waiters(members, edit roots)
      released.push(members)
    }
  }

  released
}

// Returns an incomplete node in another tree that a root's group mentions, if there is one.
fn Tracker.next_obstacle(edit self, root: Size) -> Size? {
  while @groups[@nodes[root].group].pending.last() is some(mention) {
    group = @nodes[root].group
    if @nodes[mention].status == :complete or @nodes[mention].group == group {
      _ = @groups[group].pending.pop()
    } else if @waits.root(mention) == root {
      @merge_cycle(root, mention)
    } else {
      return mention
    }
  }

  none
}

// Merges the groups on the chain of waits that leads from `start` back to the root.
fn Tracker.merge_cycle(edit self, root: Size, start: Size) {
  var node = start
  while @nodes[node].group != @nodes[root].group {
    group = @nodes[node].group
    node = @groups[group].pending.last() else panic("a group below a root is waiting on something")
    @merge(group, @nodes[root].group)
  }
}

// Always moving the shorter list means that no item moves more than log n times.
fn Tracker.merge(edit self, a: Size, b: Size) {
  (small, large) = if @groups[a].members.size < @groups[b].members.size { (a, b) } else { (b, a) }
  var absorbed = replace(edit @groups[small], Group {})
  for member in absorbed.members { @nodes[member].group = large }

  edit kept = @groups[large]
  kept.members.extend(absorbed.members)
  if kept.pending.size < absorbed.pending.size { swap(edit kept.pending, edit absorbed.pending) }
  kept.pending.extend(absorbed.pending)
}

// Marks a group's members as complete, and returns them.
fn Tracker.release(edit self, group: Size) -> List<Size> {
  Group { members, .. } = replace(edit @groups[group], Group {})
  for member in members { @nodes[member].status = :complete }
  members
}

// Makes a root of each group that was waiting on these nodes.
fn Tracker.wake_waiters(edit self, members: [Size], edit roots: List<Size>) {
  for member in members {
    for waiter in replace(edit @nodes[member].waiters, []) {
      // A waiter that has since joined the member's group was released with it.
      if @nodes[waiter].status == :complete { continue }
      @waits.cut(waiter)
      roots.push(waiter)
    }
  }
}
