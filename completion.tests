import random

// The model is written from the spec's words, and searches the whole graph after each definition.
// It has each node's mentions, or none if the node is undefined.
type Model { mentions: List<List<Size>?> }

// Returns a node and everything that it leads to.
fn Model.reached(self, start: Size) -> Set<Size> {
  var reached = Set.of([start]), queue: List<Size> = [start]
  while queue.pop() is some(node) {
    for mention in @mentions[node] else [] {
      if reached.add(mention) { queue.push(mention) }
    }
  }

  reached
}

// Defines each node in the given order, and compares every answer with the model's.
fn expect_agreement(graph: [List<Size>], order: [Size]) {
  var tracker = Tracker.new(), model = Model { mentions: List.filled(graph.size, none) }
  var announced = Set<Size>()
  tracker.grow_to(graph.size)
  for defined in order {
    model.mentions[defined] = graph[defined]
    reached = List.filled_by(graph.size, node => model.reached(node))
    for group in tracker.define(defined, graph[defined]) {
      for member in group { expect announced.add(member) }

      first = group[0]
      expect Set.of(group) == reached[first].filter(other => reached[other].has(first))
      expect announced.has_all(reached[first])
    }

    for node in 0..graph.size {
      is_complete = reached[node].all(other => model.mentions[other] is not none)
      expect announced.has(node) == is_complete
      expect (tracker.status(node) == :complete) == is_complete
      expect (tracker.status(node) == :undefined) == (model.mentions[node] is none)
    }
  }
}

// Renumbering a graph gives another of these graphs, so one order of definitions covers them all.
test "the tracker agrees with the model on every graph of four nodes" {
  for edges in 0..1 << 16 {
    graph = List.filled_by(4, from => {
      List<Size>.filled_by(4, to => to).filter(to => ((edges >> (4 * from + to)) & 1) == 1)
    })

    expect_agreement(graph, [0, 1, 2, 3])
  }
}

type NodeCount = Int where 1 <= it <= 40
type MostMentions = Int where 1 <= it <= 5

// Mentioning only near neighbors makes long chains of small cycles.
test "the tracker agrees with the model on larger graphs" (
  seed: u32,
  size: NodeCount,
  most: MostMentions,
  is_local: Bool,
) {
  var rng = random.new(seed), order = List<Size>.filled_by(size, node => node)
  rng.shuffle(edit order)
  graph = List.filled_by(size, node => {
    List<Size>.filled_by(rng.below(most + 1), _ => {
      if is_local { (node - 2 + rng.below(6)).floor_mod(size) } else { rng.below(size) }
    })
  })

  expect_agreement(graph, order)
}
