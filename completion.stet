// Works out which nodes of a graph each definition completes. A node is complete once it and all
// that it leads to are defined.
//
// Searching the graph at each definition would take quadratic time on something as ordinary as a
// long chain. So nodes that are known to lead to each other form a group, and each incomplete group
// waits on just one of its mentions at a time. Those waits form a forest whose roots are undefined
// nodes, and a group is only looked at again when the node that it waits on is complete. A wait
// that would close a loop has found a cycle, and the groups on the cycle merge instead.
//
// In all, n nodes and mentions take O(n log n) time. The idea is from Stanford and Veanes,
// "Incremental Dead State Detection in Logarithmic Time".
//
// The functions here and in the forest are `internal` and not `pub`. A `proved require` on a `pub`
// function would have to be proved again by each importer, for their own types of key and location.
// test/importer.sh fails if that happens.

part proofs/completion

import ./forest { Forest }
import ./paths { leads_to }

pub type Status = undefined | waiting | complete

// `waiters` are the node's children in the forest. Each stands for its whole group.
type Node { status: Status = :undefined, group: Size, waiters: List<Size> = [] }

// `pending` has the members' mentions that may still hold the group back. `awaited` is the last of
// those that it has waited on.
type Group { members: List<Size> = [], pending: List<Size> = [], awaited: Size? = none }

// Nodes are numbered from 0, in the order that they're added. Each begins in the group that has its
// own number.
pub type Tracker {
  nodes: List<Node>,
  groups: List<Group>,
  waits: Forest,
  pub readonly graph: ProofOnly<List<List<Size>>>,  // Each node's mentions.
  heads: ProofOnly<List<Size>>,  // For each group, the member that waits on behalf of them all.
}
  claim @groups.size == @nodes.size and @heads.size == @nodes.size and @graph.size == @nodes.size
  claim @waits.trees.parents.size == @nodes.size
  claim every node in @nodes { node.group < @nodes.size }
  claim every mentions in @graph {
    every mention in mentions { mention < @nodes.size }
  }
  claim every group in @groups {
    every mention in group.pending { mention < @nodes.size }
  }

  // An undefined node's group is kept free for it.
  claim every n, node in @nodes {
    if node.status == :undefined {
      node.group == n
        and @groups[n].pending.is_empty()
        and @graph[n].is_empty()
        and @waits.trees.parents[n] is none
    } else {
      @nodes[node.group].status != :undefined
    }
  }

  // The groups list the waiting nodes, once each.
  claim every g, group in @groups {
    every member in group.members {
      member < @nodes.size and @nodes[member].status == :waiting and @nodes[member].group == g
    }
  }
  claim every group in @groups { has_no_repeats(group.members) }
  claim every n, node in @nodes {
    if node.status == :waiting { @groups[node.group].members.has(n) }
  }

  // A mention only stops being pending when it's complete, or is in the same group.
  claim every n, node in @nodes {
    every mention in @graph[n] {
      @nodes[mention].status == :complete
        or (node.status == :waiting
          and (@nodes[mention].group == node.group or @groups[node.group].pending.has(mention)))
    }
  }

  // The lists of waiters agree with the forest.
  claim every n, node in @nodes {
    has_no_repeats(node.waiters) and every waiter in node.waiters {
      waiter < @nodes.size and @waits.trees.parents[waiter] == n
    }
  }
  claim every n, node in @nodes {
    if node.status == :waiting and @waits.trees.parents[n] is some(parent) {
      @nodes[parent].waiters.has(n)
    }
  }

  // A group's head waits on its `awaited`, if anything, and each other member waits on a member.
  claim every n, node in @nodes {
    if node.status == :waiting and n == @heads[node.group] {
      @waits.trees.parents[n] is none or @waits.trees.parents[n] == @groups[node.group].awaited
    }
  }
  claim every n, node in @nodes {
    if node.status == :waiting and n != @heads[node.group] {
      @waits.trees.parents[n] is some(parent)
        and @nodes[parent].status == :waiting
        and @nodes[parent].group == node.group
    }
  }

  // A group's members lead to each other, to what's pending and to what they wait on.
  claim every group in @groups {
    every a in group.members {
      every b in group.members { leads_to(@graph, a, b) }
    }
  }
  claim every group in @groups {
    every member in group.members {
      every mention in group.pending { leads_to(@graph, member, mention) }
    }
  }
  claim every n, node in @nodes {
    if node.status == :waiting and @waits.trees.parents[n] is some(parent) {
      leads_to(@graph, n, parent)
    }
  }

internal fn Tracker.new() -> Tracker {
  claim result.size() == 0 and result.is_settled()

  Tracker {
    nodes: [],
    groups: [],
    waits: Forest.new(),
    graph: proof_only([]),
    heads: proof_only([]),
  }
}

internal fn Tracker.size(self) -> Size { @nodes.size }

internal fn Tracker.status(self, node: Size) -> Status {
  require node < @size()

  @nodes[node].status
}

// Adds undefined nodes until there are at least `size`.
internal fn Tracker.grow_to(edit self, size: Size) {
  claim @size() == max(size, (old self).size()) and @only_grew_from(old self)
  claim if (old self).is_settled() { @is_settled() }

  for node in @nodes.size..size {
    invariant @size() == node and @only_grew_from(old self)

    proof paths.growth_keeps_paths(@graph, @graph + [[]])
    @graph = proof_only(@graph + [[]])
    @heads = proof_only(@heads + [node])
    @nodes.push(Node { group: node })
    @groups.push(Group {})
    @waits.add()
  }
}

// Defines a node, and returns the groups that this completes, each after those that it leads to.
internal fn Tracker.define(edit self, node: Size, take mentions: List<Size>) -> List<List<Size>> {
  require node < @size() and @status(node) == :undefined
  proved require every mention in mentions { mention < @size() }
  proved require @is_settled()

  claim @size() == (old self).size() and @is_settled()
  claim @graph == (old @graph).with_item_at(node, old mentions)
  claim every n in 0..@size() {
    (@status(n) == :undefined) == (n != node and (old self).status(n) == :undefined)
  }

  claim @has_released(result, old self)
  claim every group in result { @is_one_cycle(group) }
  claim @has_released_whole_cycles(result, old self)

  @start_waiting(node, mentions)
  released = @settle([node])
  released
}

// Defines the nodes that another tracker has defined, and returns the roots that are left to
// settle. Its node n is `nodes[n]` here, and `pending[n]` has the mentions that may still hold that
// back.
//
// What it has completed is just marked as complete, so that it isn't released a second time.
internal fn Tracker.adopt(
  edit self,
  other: Tracker,
  nodes: [Size],
  take pending: List<List<Size>>,
) -> List<Size> {
  proved require @is_settled() and has_no_repeats(nodes) and @has_room_for(other, nodes)
  proved require are_pending(pending, other, nodes)
  claim @are_the_roots(result) and @has_woken_all_but([])
  claim @has_adopted(old self, other, nodes)

  var roots = List<Size>()
  spec var graph = @graph
  for n, mentions in take pending {
    invariant @size() == (old self).size() and graph.size == @size()
    invariant @are_the_roots(roots) and @has_woken_all_but([])
    invariant every k in 0..n {
      other.status(k) == :undefined
        or (@status(nodes[k]) == other.status(k)
          and graph[nodes[k]] == renumbered(other.graph[k], nodes))
    }

    invariant every k in 0..n {
      other.status(k) != :waiting or @graph[nodes[k]] == (old pending)[k]
    }

    invariant every m in 0..@size() {
      (@status(m) == (old self).status(m) and graph[m] == (old @graph)[m] and @graph[m] == graph[m])
        or any k in 0..n { nodes[k] == m and other.status(k) != :undefined }
    }

    node = nodes[n]
    match other.status(n) {
      :undefined => {}
      :waiting => {
        @start_waiting(node, mentions)
        roots.push(node)
      }
      :complete => {
        @nodes[node].status = :complete
        @wake_waiters([node], edit roots)
      }
    }

    spec graph = if other.status(n) == :undefined {
      graph
    } else {
      graph.with_item_at(node, renumbered(other.graph[n], nodes))
    }
  }

  // The mentions that weren't pending are all complete now, so the graph can have those too.
  prove every k, node in nodes {
    other.status(k) == :undefined
      or every mention in graph[node] { @status(mention) == :complete or @graph[node].has(mention) }
  } by {
    prove every m in other.graph[k] {
      other.status(k) == :undefined or @status(nodes[m]) == :complete or @graph[node].has(nodes[m])
    }
  }

  prove every node, mentions in graph {
    every mention in mentions { @status(mention) == :complete or @graph[node].has(mention) }
  }

  proof paths.growth_keeps_paths(@graph, graph)
  @graph = proof_only(graph)
  roots
}

// Defines a node, and leaves it as a root, in a group of its own.
inline fn Tracker.start_waiting(edit self, node: Size, take mentions: List<Size>) {
  proved require node < @size() and @status(node) == :undefined
  proved require every mention in mentions { mention < @size() }
  claim @graph == (old @graph).with_item_at(node, old mentions) and @waits.trees == old @waits.trees
  claim every n in 0..@size() {
    @status(n) == (if n == node { :waiting } else { (old self).status(n) })
      and @nodes[n].waiters == (old @nodes)[n].waiters
  }

  @nodes[node].status = :waiting
  @graph = proof_only(@graph.with_item_at(node, mentions))
  proof {
    paths.growth_keeps_paths(old @graph, @graph)
    paths.leads_to_mentions(@graph, node)
  }

  @heads = proof_only(@heads.with_item_at(node, node))
  @groups[node] = Group { members: [node], pending: mentions }
}

// Takes the roots of the forest that are defined, and so have to wait or be released. It returns
// the groups that this completes, each after those that it leads to.
internal inline fn Tracker.settle(edit self, take roots: List<Size>) -> List<List<Size>> {
  proved require @are_the_roots(roots) and @has_woken_all_but([])
  claim @has_same_definitions(old self) and @is_settled()
  claim @has_released(result, old self)
  claim every group in result { @is_one_cycle(group) }
  claim @has_released_whole_cycles(result, old self)

  var released = List<List<Size>>()

  // Each pass completes at least one node.
  for pass in 0..@nodes.size {
    // The list has every group that isn't waiting on anything, so none is left behind.
    invariant @are_the_roots(roots) and @has_woken_all_but([])
    invariant @has_released(released, old self)
    invariant pass + @waiting_count() <= @size()

    spec before = self
    root = @next_ready(edit roots) else break
    members = @release(@nodes[root].group)
    @wake_waiters(members, edit roots)
    proof fewer_are_waiting(before, self, root)
    released.push(members)
  }

  proof cycles_are_released_whole(self, released, old self)
  released
}

// Takes roots off the list and makes each wait, until it finds one that has nothing to wait for.
fn Tracker.next_ready(edit self, edit roots: List<Size>) -> Size? {
  proved require @are_the_roots(roots) and @has_woken_all_but([])
  claim @has_same_statuses(old self) and @has_woken_all_but([])
  claim if result is some(root) {
    @are_the_roots(roots + [root])
      and @is_root(root)
      and @groups[@nodes[root].group].pending.is_empty()
  } else {
    roots.is_empty() and @are_the_roots(roots)
  }

  while roots.pop() is some(root) {
    invariant @has_same_statuses(old self) and @are_the_roots(roots) and @has_woken_all_but([])

    obstacle = @next_obstacle(root) else return root
    @wait(root, obstacle)
  }

  none
}

// Returns an incomplete node in another tree that a root's group mentions, if there is one.
fn Tracker.next_obstacle(edit self, root: Size) -> Size? {
  proved require @is_root(root) and @has_woken_all_but([])
  claim @has_same_waits(old self)
  claim if result is some(obstacle) { @can_wait(root, obstacle) }
  claim if result is none { @groups[@nodes[root].group].pending.is_empty() }

  // Each pass merges two groups, and there are never more groups than nodes.
  for pass in 0..@nodes.size {
    invariant @has_same_waits(old self) and pass + @group_count() <= @size()

    mention = @last_pending(@nodes[root].group) else break
    if @waits.root(mention) != root { return mention }

    // The waits from this mention lead back here. They're merged one at a time, from that end.
    @merge_with_awaited(mention)
  }

  none
}

// Returns a group's last mention that's incomplete and outside it, and drops those after that one.
fn Tracker.last_pending(edit self, group: Size) -> Size? {
  proved require group < @size()
  claim @has_same_waits(old self)
    and @nodes == old @nodes
    and @group_count() == (old self).group_count()
  claim result == @groups[group].pending.last()
  claim if result is some(mention) {
    @status(mention) != :complete and @nodes[mention].group != group
  }

  while @groups[group].pending.last() is some(mention) {
    decreases @groups[group].pending.size

    if @nodes[mention].status != :complete and @nodes[mention].group != group { return mention }
    _ = @groups[group].pending.pop()
  }

  none
}

fn Tracker.wait(edit self, root: Size, obstacle: Size) {
  proved require @is_root(root) and @can_wait(root, obstacle) and @has_woken_all_but([])
  claim @has_same_statuses(old self) and @has_woken_all_but([])
  claim every n in 0..@size() { @is_root(n) == (n != root and (old self).is_root(n)) }

  @waits.link(root, obstacle)
  @nodes[obstacle].waiters.push(root)
  @groups[@nodes[root].group].awaited = obstacle
}

// Merges the group of `start` with the one that it's waiting on.
fn Tracker.merge_with_awaited(edit self, start: Size) {
  proved require start < @size() and @status(start) == :waiting and @has_woken_all_but([])
  proved require @is_root(@root_of(start)) and @nodes[@root_of(start)].group != @nodes[start].group
  proved require leads_to(@graph, @root_of(start), start)
  claim @has_same_waits(old self)
  claim @group_count() < (old self).group_count()

  proof head_is_above(self, start)
  lower = @nodes[start].group
  awaited = @groups[lower].awaited else panic("a group below a root is waiting on something")
  upper = @nodes[awaited].group
  prove @waits.trees.parents[@heads[lower]] == awaited and @root_of(awaited) == @root_of(start)
  prove @status(awaited) == :waiting
  proof head_is_above(self, awaited)
  prove lower != upper
  proof {
    leads_to_its_root(self, awaited)
    paths.paths_join(@graph, awaited, @root_of(start), start)
    paths.paths_join(@graph, start, @heads[lower], awaited)
    groups_lead_across(self, start, awaited)
    groups_lead_across(self, awaited, start)
  }

  @groups[lower].awaited = @groups[upper].awaited

  // Always moving the shorter list means that no item moves more than log n times.
  is_lower_smaller = @groups[lower].members.size < @groups[upper].members.size
  (small, large) = if is_lower_smaller { (lower, upper) } else { (upper, lower) }
  @heads = proof_only(@heads.with_item_at(large, @heads[upper]))
  var absorbed = replace(edit @groups[small], Group {})
  for done, member in absorbed.members {
    invariant @nodes.size == old @nodes.size
    invariant every n, node in @nodes {
      identical(node, Node {
        ..(old @nodes)[n],
        group: if absorbed.members[..done].has(n) { large } else { (old @nodes)[n].group },
      })
    }

    @nodes[member].group = large
  }

  edit kept = @groups[large]
  kept.members.extend(absorbed.members)
  if kept.pending.size < absorbed.pending.size { swap(edit kept.pending, edit absorbed.pending) }
  kept.pending.extend(absorbed.pending)
}

// Marks a group's members as complete, and returns them.
fn Tracker.release(edit self, group: Size) -> List<Size> {
  proved require group < @size() and @groups[group].pending.is_empty() and @has_woken_all_but([])
  claim @has_same_definitions(old self) and has_no_repeats(result)
  claim every n in result { n < @size() }
  claim result == (old @groups)[group].members
  claim every n in 0..@size() {
    result.has(n) == ((old self).status(n) == :waiting and (old @nodes)[n].group == group)
  }

  claim @has_woken_all_but(result) and @waits.trees == old @waits.trees
  claim every n in 0..@size() {
    @status(n) == if result.has(n) { :complete } else { (old self).status(n) }
  }

  Group { members, .. } = replace(edit @groups[group], Group {})
  for done, member in members {
    invariant @nodes.size == old @nodes.size
    invariant every n, node in @nodes {
      identical(node, Node {
        ..(old @nodes)[n],
        status: if members[..done].has(n) { :complete } else { (old @nodes)[n].status },
      })
    }

    @nodes[member].status = :complete
  }

  members
}

// Makes a root of each group that was waiting on these nodes.
fn Tracker.wake_waiters(edit self, members: [Size], edit roots: List<Size>) {
  proved require @are_the_roots(roots) and @has_woken_all_but(members)
  proved require every n in members { n < @size() and @status(n) == :complete }
  claim @has_same_statuses(old self) and @are_the_roots(roots) and @has_woken_all_but([])

  for done, member in members {
    invariant @has_same_statuses(old self) and @are_the_roots(roots)
    invariant @has_woken_all_but(members[done..])

    while @nodes[member].waiters.pop() is some(waiter) {
      // A waiter that has since joined the member's group was released with it.
      if @nodes[waiter].status == :complete { continue }
      @waits.cut(waiter)
      roots.push(waiter)
    }
  }
}

// The claims above are written in terms of these definitions, which are never compiled.

pub spec fn Tracker.only_grew_from(self, before: Tracker) -> Bool {
  @size() >= before.size() and every n in 0..@size() {
    if n < before.size() {
      @status(n) == before.status(n) and @graph[n] == before.graph[n]
    } else {
      @status(n) == :undefined and @graph[n].is_empty()
    }
  }
}

pub spec fn renumbered(mentions: [Size], nodes: [Size]) -> [Size] {
  mentions.map(mention => nodes.get(mention) else 0)
}

// Whether each list is a node's mentions, renumbered, apart from some that are complete.
pub spec fn are_pending(pending: [List<Size>], tracker: Tracker, nodes: [Size]) -> Bool {
  pending.size == tracker.size()
    and nodes.size == tracker.size()
    and (every n, mentions in pending {
      every mention in mentions { renumbered(tracker.graph[n], nodes).has(mention) }
    })
    and every n, mentions in pending {
      every k in tracker.graph[n] { tracker.status(k) == :complete or mentions.has(nodes[k]) }
    }
}

// Whether the nodes that `other` has defined are undefined here.
pub spec fn Tracker.has_room_for(self, other: Tracker, nodes: [Size]) -> Bool {
  nodes.size == other.size() and every n, node in nodes {
    node < @size() and (other.status(n) == :undefined or @status(node) == :undefined)
  }
}

// Whether the nodes that `other` has defined are as they were there, and the rest haven't changed.
pub spec fn Tracker.has_adopted(self, before: Tracker, other: Tracker, nodes: [Size]) -> Bool {
  @size() == before.size()
    and nodes.size == other.size()
    and (every n, node in nodes {
      node < @size()
        and (other.status(n) == :undefined
          or (@status(node) == other.status(n)
            and @graph[node] == renumbered(other.graph[n], nodes)))
    })
    and every node in 0..@size() {
      (@status(node) == before.status(node) and @graph[node] == before.graph[node])
        or any n in 0..nodes.size { nodes[n] == node and other.status(n) != :undefined }
    }
}

// Whether `groups` lists just the nodes that have become complete, once each, with no node before
// anything that it mentions.
pub spec fn Tracker.has_released(self, groups: [List<Size>], before: Tracker) -> Bool {
  @size() == before.size()
    and (every group in groups {
      has_no_repeats(group) and every n in group { n < @size() and before.status(n) != :complete }
    })
    and (every n in 0..@size() {
      (@status(n) == :complete)
        == (before.status(n) == :complete or any group in groups { group.has(n) })
    })
    and (every j, later in groups {
      every i in 0..j {
        every n in groups[i] { not later.has(n) }
      }
    })
    and (every j, later in groups {
      every i in 0..j {
        every n in groups[i] {
          every m in @graph[n] { not later.has(m) }
        }
      }
    })
}

// Whether all that leads back to a group is in it, and all else that it leads to was released
// first.
pub spec fn Tracker.has_released_whole_cycles(self, groups: [List<Size>], before: Tracker) -> Bool {
  opaque

  every j, group in groups {
    every a in group {
      every b in 0..@size() {
        if leads_to(@graph, a, b) and not group.has(b) {
          not leads_to(@graph, b, a) and is_released(groups[..j], before, b)
        }
      }
    }
  }
}

pub spec fn is_released(groups: [List<Size>], before: Tracker, node: Size) -> Bool {
  node < before.size()
    and (before.status(node) == :complete or any group in groups { group.has(node) })
}

pub spec fn has_no_repeats(nodes: [Size]) -> Bool {
  every j in 0..nodes.size {
    every i in 0..j { nodes[i] != nodes[j] }
  }
}

// Whether every incomplete group is waiting on an incomplete node, as it is between definitions.
pub spec fn Tracker.is_settled(self) -> Bool { @are_the_roots([]) and @has_woken_all_but([]) }

// Whether a group has some nodes, and they all lead to each other.
pub spec fn Tracker.is_one_cycle(self, group: [Size]) -> Bool {
  not group.is_empty() and every a in group {
    every b in group { leads_to(@graph, a, b) }
  }
}

// Between definitions, a node is complete exactly when all that it leads to is defined.
pub proof fn complete_means_all_defined(tracker: Tracker, node: Size) {
  require tracker.is_settled() and node < tracker.size()
  claim (tracker.status(node) == :complete) == every other in 0..tracker.size() {
    not leads_to(tracker.graph, node, other) or tracker.status(other) != :undefined
  }

  if tracker.status(node) == :complete {
    marks = tracker.nodes.map(each => each.status == :complete)
    prove every other in 0..tracker.size() {
      if leads_to(tracker.graph, node, other) { tracker.status(other) == :complete }
    } by {
      paths.paths_stay_inside(tracker.graph, marks, node, other)
    }
  } else {
    leads_to_its_root(tracker, node)
  }
}
