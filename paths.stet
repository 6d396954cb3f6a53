// What claims mean by "leads to". A graph is a list of each node's mentions. None of this is
// compiled.

pub spec data Steps { count: Int }

spec fn leads_within(graph: [List<Size>], from: Size, to: Size, steps: Int) -> Bool {
  decreases max(steps, 0)

  from == to
    or (steps > 0
      and from < graph.size
      and any next in graph[from] { leads_within(graph, next, to, steps - 1) })
}

// Whether following some number of mentions, which may be zero, gets from one node to the other.
pub spec fn leads_to(graph: [List<Size>], from: Size, to: Size) -> Bool {
  opaque

  any steps: Steps {
    steps.count >= 0 and leads_within(graph, from, to, steps.count)
  }
}

proof fn found_path(graph: [List<Size>], from: Size, to: Size, steps: Steps) {
  require steps.count >= 0 and leads_within(graph, from, to, steps.count)
  claim leads_to(graph, from, to)
}

pub proof fn leads_to_mentions(graph: [List<Size>], node: Size) {
  require node < graph.size
  claim every mention in graph[node] { leads_to(graph, node, mention) } by {
    found_path(graph, node, mention, Steps { count: 1 })
  }
}

proof fn steps_add_up(graph: [List<Size>], a: Size, b: Size, c: Size, first: Int, second: Int) {
  require first >= 0 and second >= 0
  require leads_within(graph, a, b, first) and leads_within(graph, b, c, second)
  decreases first
  claim leads_within(graph, a, c, first + second)

  if a == b {
    spare_steps(graph, graph, b, c, second, first + second)
  } else if graph[a].first_where(next => leads_within(graph, next, b, first - 1)) is some(next) {
    steps_add_up(graph, next, b, c, first - 1, second)
  }
}

pub spec fn is_part_of(graph: [List<Size>], larger: [List<Size>]) -> Bool {
  graph.size <= larger.size and every n, mentions in graph {
    every mention in mentions { larger[n].has(mention) }
  }
}

proof fn spare_steps(
  graph: [List<Size>],
  larger: [List<Size>],
  from: Size,
  to: Size,
  steps: Int,
  more: Int,
) {
  require is_part_of(graph, larger) and steps <= more and leads_within(graph, from, to, steps)
  decreases max(steps, 0)
  claim leads_within(larger, from, to, more)

  if from != to
      and graph[from].first_where(next => leads_within(graph, next, to, steps - 1)) is some(next) {
    spare_steps(graph, larger, next, to, steps - 1, more - 1)
  }
}

pub proof fn paths_join(graph: [List<Size>], a: Size, b: Size, c: Size) {
  require leads_to(graph, a, b) and leads_to(graph, b, c)
  claim leads_to(graph, a, c)

  prove every first: Steps {
    every second: Steps {
      if first.count >= 0
          and second.count >= 0
          and leads_within(graph, a, b, first.count)
          and leads_within(graph, b, c, second.count) {
        leads_to(graph, a, c)
      }
    }
  } by {
    steps_add_up(graph, a, b, c, first.count, second.count)
  }
}

pub proof fn path_goes_on(graph: [List<Size>], from: Size, node: Size, next: Size) {
  require leads_to(graph, from, node) and node < graph.size and graph[node].has(next)
  claim leads_to(graph, from, next)

  leads_to_mentions(graph, node)
  paths_join(graph, from, node, next)
}

proof fn growth_keeps_path(graph: [List<Size>], larger: [List<Size>], from: Size, to: Size) {
  require is_part_of(graph, larger) and leads_to(graph, from, to)
  claim leads_to(larger, from, to)

  prove every steps: Steps {
    if steps.count >= 0 and leads_within(graph, from, to, steps.count) {
      leads_to(larger, from, to)
    }
  } by {
    spare_steps(graph, larger, from, to, steps.count, steps.count)
  }
}

pub proof fn growth_keeps_paths(graph: [List<Size>], larger: [List<Size>]) {
  require is_part_of(graph, larger)
  claim every from: Size {
    every to: Size {
      if leads_to(graph, from, to) { leads_to(larger, from, to) }
    }
  } by {
    growth_keeps_path(graph, larger, from, to)
  }
}

// Whether the marked nodes only mention marked nodes.
pub spec fn is_closed(graph: [List<Size>], marks: [Bool]) -> Bool {
  marks.size == graph.size and every n, mentions in graph {
    every mention in mentions { not marks[n] or (mention < marks.size and marks[mention]) }
  }
}

proof fn steps_stay_inside(graph: [List<Size>], marks: [Bool], from: Size, to: Size, steps: Int) {
  require is_closed(graph, marks)
    and from < marks.size
    and marks[from]
    and leads_within(graph, from, to, steps)
  decreases max(steps, 0)
  claim to < marks.size and marks[to]

  if from != to
      and graph[from].first_where(next => leads_within(graph, next, to, steps - 1)) is some(next) {
    steps_stay_inside(graph, marks, next, to, steps - 1)
  }
}

pub proof fn paths_stay_inside(graph: [List<Size>], marks: [Bool], from: Size, to: Size) {
  require is_closed(graph, marks)
    and from < marks.size
    and marks[from]
    and leads_to(graph, from, to)
  claim to < marks.size and marks[to]

  prove every steps: Steps {
    if leads_within(graph, from, to, steps.count) { to < marks.size and marks[to] }
  } by {
    steps_stay_inside(graph, marks, from, to, steps.count)
  }
}
