// The terms and lemmas that only the tracker's own proofs use.

part of completion

// Whether the same nodes are defined, with the same mentions.
spec fn Tracker.has_same_definitions(self, other: Tracker) -> Bool {
  @graph == other.graph and every n in 0..@size() {
    (@status(n) == :undefined) == (other.status(n) == :undefined)
  }
}

spec fn Tracker.has_same_statuses(self, other: Tracker) -> Bool {
  @has_same_definitions(other) and every n in 0..@size() { @status(n) == other.status(n) }
}

spec fn Tracker.has_same_waits(self, other: Tracker) -> Bool {
  @has_same_statuses(other)
    and @waits.trees == other.waits.trees
    and every n in 0..@size() { @nodes[n].waiters == other.nodes[n].waiters }
}

spec fn Tracker.root_of(self, node: Size) -> Size {
  require node < @size()

  @waits.trees.root_of(node)
}

// Whether a node is incomplete but isn't waiting on anything.
spec fn Tracker.is_root(self, node: Size) -> Bool {
  node < @size() and @status(node) == :waiting and @waits.trees.parents[node] is none
}

spec fn Tracker.are_the_roots(self, roots: [Size]) -> Bool {
  has_no_repeats(roots)
    and (every n in roots { @is_root(n) })
    and every n in 0..@size() { not @is_root(n) or roots.has(n) }
}

spec fn Tracker.has_woken_all_but(self, members: [Size]) -> Bool {
  every n, node in @nodes {
    node.status != :complete or node.waiters.is_empty() or members.has(n)
  }
}

spec fn Tracker.can_wait(self, root: Size, obstacle: Size) -> Bool {
  root < @size()
    and obstacle < @size()
    and @status(obstacle) != :complete
    and @root_of(obstacle) != root
    and @groups[@nodes[root].group].pending.has(obstacle)
}

// Each release lowers this, and each merge lowers the next, which is why `define` ends.
spec fn Tracker.waiting_count(self) -> Int { @nodes.count(node => node.status == :waiting) }

spec fn Tracker.group_count(self) -> Int { @groups.count(group => not group.members.is_empty()) }

proof fn fewer_are_waiting(before: Tracker, after: Tracker, node: Size) {
  require before.size() == after.size() and node < before.size()
  require every n in 0..before.size() {
    after.status(n) != :waiting or before.status(n) == :waiting
  }

  require before.status(node) == :waiting and after.status(node) != :waiting
  claim after.waiting_count() < before.waiting_count()
}

// Following the waits from a member leads to its group's head.
proof fn head_is_above(tracker: Tracker, node: Size) {
  require node < tracker.size() and tracker.status(node) == :waiting
  decreases tracker.waits.trees.ranks[node]

  spec head = tracker.heads[tracker.nodes[node].group]
  claim head < tracker.size() and tracker.status(head) == :waiting
  claim tracker.nodes[head].group == tracker.nodes[node].group
  claim tracker.root_of(head) == tracker.root_of(node)
  claim tracker.waits.trees.ranks[head] <= tracker.waits.trees.ranks[node]

  if node != head and tracker.waits.trees.parents[node] is some(parent) {
    head_is_above(tracker, parent)
  }
}

proof fn leads_to_its_root(tracker: Tracker, node: Size) {
  require node < tracker.size()
    and tracker.status(node) != :complete
    and tracker.has_woken_all_but([])
  decreases tracker.waits.trees.ranks[node]
  claim leads_to(tracker.graph, node, tracker.root_of(node))
  claim tracker.status(tracker.root_of(node)) != :complete

  if tracker.waits.trees.parents[node] is some(parent) {
    leads_to_its_root(tracker, parent)
    paths.paths_join(tracker.graph, node, parent, tracker.root_of(node))
  }
}

// If one member of a group leads to another group, they all lead to all that's in it or pending.
proof fn groups_lead_across(tracker: Tracker, from: Size, to: Size) {
  require from < tracker.size() and tracker.status(from) == :waiting
  require to < tracker.size() and tracker.status(to) == :waiting
  require leads_to(tracker.graph, from, to)

  spec members = tracker.groups[tracker.nodes[from].group].members
  spec target = tracker.groups[tracker.nodes[to].group]
  claim every a in members {
    every b in target.members { leads_to(tracker.graph, a, b) }
  } by {
    paths.paths_join(tracker.graph, a, from, to)
  }

  claim every a in members {
    every b in target.pending { leads_to(tracker.graph, a, b) }
  }
}

// Whether the only change to the graph is at nodes that weren't complete.
spec fn Tracker.kept_complete_nodes(self, before: Tracker) -> Bool {
  @size() == before.size() and every n in 0..@size() {
    before.status(n) != :complete or @graph[n] == before.graph[n]
  }
}

// What had been released after the first few groups only leads to more of the same.
proof fn released_nodes_stay_inside(
  tracker: Tracker,
  groups: [List<Size>],
  before: Tracker,
  count: Int,
  from: Size,
  to: Size,
) {
  require tracker.has_released(groups, before) and tracker.kept_complete_nodes(before)
  require 0 <= count <= groups.size
  require is_released(groups[..count], before, from) and leads_to(tracker.graph, from, to)
  claim is_released(groups[..count], before, to)

  marks = range_list(0, tracker.size()).map(n => is_released(groups[..count], before, n))
  paths.paths_stay_inside(tracker.graph, marks, from, to)
}

proof fn cycles_are_released_whole(tracker: Tracker, groups: [List<Size>], before: Tracker) {
  require tracker.has_released(groups, before) and tracker.kept_complete_nodes(before)
  claim tracker.has_released_whole_cycles(groups, before)

  prove every j, group in groups {
    every a in group {
      every b in 0..tracker.size() {
        if leads_to(tracker.graph, a, b) and not group.has(b) {
          not leads_to(tracker.graph, b, a) and is_released(groups[..j], before, b)
        }
      }
    }
  } by {
    released_nodes_stay_inside(tracker, groups, before, j + 1, a, b)

    // So b was released before a, and can't lead back to it.
    prove is_released(groups[..j], before, b) and not is_released(groups[..j], before, a)
    if leads_to(tracker.graph, b, a) {
      released_nodes_stay_inside(tracker, groups, before, j, b, a)
    }
  }
}
