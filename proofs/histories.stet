// The terms and lemmas that only the proofs of the rules about histories use.

part of proved

spec fn mentions(step: Step, key: Text) -> Bool {
  step is :define(definition) and definition.mentions.any(mention => mention.key == key)
}

spec fn places(table: Names, key: Text) -> [Int] { table.uses(key).map(use => use.at) }

spec fn times_in(groups: [List<Text>], key: Text) -> Int {
  groups.sum(group => group.count(each => each == key))
}

spec fn times_asked(step: Step, key: Text, at: Int) -> Int {
  match step {
    :use(mention) => if mention.key == key and mention.at == at { 1 } else { 0 }
    :define(definition) =>
      definition.mentions.count(mention => mention.key == key and mention.at == at)
  }
}

// Whether a table holds just what some steps gave it. None of this depends on their order.
spec fn has_recorded(table: Names, steps: [Step]) -> Bool {
  (every step in steps {
    step is not :define(definition) or table.get(definition.key) == definition.value
  })
    and (every key: Text {
      table.get(key) is none or any step in steps { defines(step, key) }
    })
    and every key: Text {
      every at: Int {
        places(table, key).count_of(at) == steps.sum(step => times_asked(step, key, at))
      }
    }
}

// Whether a table has just the references in some steps, and knows where each key was defined.
spec fn has_linked(table: Names, steps: [Step]) -> Bool {
  (every step in steps {
    step is not :define(definition) or table.defined_at(definition.key) == definition.at
  })
    and every a: Text {
      every b: Text {
        table.refers_to(a, b) == any step in steps { defines(step, a) and mentions(step, b) }
      }
    }
}

spec fn have_same_contents(a: Names, b: Names) -> Bool {
  a.has_same_references(b) and every key: Text {
    a.get(key) == b.get(key)
      and a.defined_at(key) == b.defined_at(key)
      and places(a, key).sorted() == places(b, key).sorted()
  }
}

proof fn same_contents(a: Names, b: Names, steps: [Step], reordered: [Step]) {
  require is_permutation(steps, reordered) and has_recorded(a, steps) and has_recorded(b, reordered)
  require has_linked(a, steps) and has_linked(b, reordered)
  claim have_same_contents(a, b)

  prove every key: Text {
    a.get(key) == b.get(key)
      and a.is_missing(key) == b.is_missing(key)
      and places(a, key).sorted() == places(b, key).sorted()
  } by {
    same_records(a, b, steps, reordered, key)
  }
}

proof fn parts_define_once(first: [Step], second: [Step]) {
  require defines_each_once(first + second)
  claim defines_each_once(first) and defines_each_once(second)
  claim every key: Text {
    not (first.any(step => defines(step, key)) and second.any(step => defines(step, key)))
  }
}

proof fn has_steps_of_both(table: Names, a: Names, b: Names, a_steps: [Step], b_steps: [Step]) {
  require table.has_both(a, b) and every key: Text { a.get(key) is none or b.get(key) is none }
  require has_recorded(a, a_steps) and has_linked(a, a_steps)
  require has_recorded(b, b_steps) and has_linked(b, b_steps)
  claim has_recorded(table, a_steps + b_steps)
  claim has_linked(table, a_steps + b_steps)
}

proof fn same_records(a: Names, b: Names, steps: [Step], reordered: [Step], key: Text) {
  require is_permutation(steps, reordered) and has_recorded(a, steps) and has_recorded(b, reordered)
  claim a.get(key) == b.get(key)
  claim is_permutation(places(a, key), places(b, key))
}

proof fn is_first_definition(steps: [Step], at: Size, key: Text) {
  require at < steps.size and defines(steps[at], key) and defines_each_once(steps)
  claim every step in steps[..at] { not defines(step, key) }

  prove steps.count(step => defines(step, key))
    == steps[..at].count(step => defines(step, key)) + steps[at..].count(step => defines(step, key))
}

proof fn counts_once(groups: [List<Text>], key: Text) {
  require every group in groups { forwardrefs.is_ascending(group) }
  require every j, later in groups {
    every earlier in groups[..j] { not (earlier.has(key) and later.has(key)) }
  }

  claim times_in(groups, key) == Int(groups.any(group => group.has(key)))
}
