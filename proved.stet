// The rules that are about a whole history of calls. The package's users can't import this.
//
// They're proved for `Names`, and so is each function of the table that they call.

part proofs/histories

// This has a different job, which is to get the table proved for other types.
part proofs/other_types

import ./forwardrefs { Duplicate, Mention, Table }

pub data Definition { key: Text, value: Int, at: Int, mentions: List<Mention<Text, Int>> }
pub type Step = use(Mention<Text, Int>) | define(Definition)
pub type Names = Table<Text, Int, Int>

// Any way to make a table, by taking steps and adding tables that were made in the same way.
pub type Plan = empty | then(Plan, Step) | added(Plan, Plan)

// Whether two orders of the same steps give tables that are alike.
pub fn order_is_ignored(steps: [Step], reordered: [Step], key: Text) -> Bool {
  proved require is_permutation(steps, reordered) and defines_each_once(steps)
  claim succeeds and result

  (first, second) = (table_after(steps), table_after(reordered))
  proof same_contents(first, second, steps, reordered)
  are_alike(first, second, key)
}

// Whether tables that are added to each other, in any way, are like one table that's given the same
// steps in any order.
pub fn adding_is_as_recording(plan: Plan, steps: [Step], key: Text) -> Bool {
  proved require is_permutation(steps_of(plan), steps) and defines_each_once(steps)
  claim succeeds and result

  (first, second) = (table_from(plan), table_after(steps))
  proof same_contents(first, second, steps_of(plan), steps)
  are_alike(first, second, key)
}

// Whether any steps, even with refused definitions among them, announce a key once if they complete
// it and otherwise never. If the table can then finish, its map has just the keys that were
// announced.
pub fn is_announced_once(steps: [Step], key: Text) -> Bool {
  claim succeeds and result

  var table = Names.new(), times = 0
  for step in steps {
    invariant times == Int(table.is_complete(key))

    groups = apply(edit table, step) catch _ { continue }
    times += groups.sum(group => group.count(each => each == key))
  }

  if times != Int(table.status(key) == :complete) { return false }
  values = table.finish() catch _ { return true }
  times == Int(values.has(key))
}

// Whether adding a table leaves a key announced once if it's complete, and otherwise never, given
// that each table had announced its own complete keys.
pub fn adding_announces_once(take first: Names, take second: Names, key: Text) -> Bool {
  claim result

  before = Int(first.status(key) == :complete) + Int(second.status(key) == :complete)
  groups = first.add_table(edit second) catch _ { return true }
  proof counts_once(groups, key)
  before + groups.sum(group => group.count(each => each == key))
    == Int(first.status(key) == :complete)
}

// Whether any steps leave a defined key with the same value and location, and lose none of its
// uses.
pub fn first_definition_stands(before: Names, steps: [Step], key: Text) -> Bool {
  claim succeeds and result

  if before.get(key) is none { return true }

  var table = copy before
  for step in steps {
    invariant table.has_same_definition(before, key)
      and table.uses(key).starts_with(before.uses(key))

    _ = apply(edit table, step) catch _ { continue }
  }

  table.get(key) == before.get(key)
    and table.defined_at(key) == before.defined_at(key)
    and table.uses(key).starts_with(before.uses(key))
}

// Whether a key has a chain exactly when it's waiting, and the questions agree on where that ends.
pub fn questions_agree(table: Names, key: Text) -> Bool {
  claim result

  chain = table.why_waiting(key)
  last = chain.last() else return table.status(key) != :waiting and table.waits_for(key).is_empty()
  table.status(key) == :waiting
    and table.waits_for(key).has(last.key)
    and table.holds_back(last.key).has(key)
}

// Whether a partial finish gives back a definition once, and in the map only if it's complete.
pub fn is_given_back_once(table: Names, key: Text) -> Bool {
  claim result

  partial = (copy table).finish_partial()
  is_held = partial.held_back.any(held => held.key == key)
  match table.status(key) {
    :undefined => not partial.complete.has(key) and not is_held
    :waiting => not partial.complete.has(key) and is_held
    :complete => partial.complete.get(key) == table.get(key) and not is_held
  }
}

fn are_alike(first: Names, second: Names, key: Text) -> Bool {
  proved require have_same_contents(first, second)
  claim succeeds and result

  answer_alike(first, second, key)
    and finish_partly_alike(first, second)
    and finish_alike(first, second)
}

// Whether they give the same answers to the three questions, apart from the places in a chain.
fn answer_alike(first: Names, second: Names, key: Text) -> Bool {
  proved require have_same_contents(first, second)
  claim result

  proof first.waits_as(second)
  awaited = (first.waits_for(key), second.waits_for(key))
  proof same_members_sorted(awaited.0, awaited.1, (a, b) => a < b)
  held = (first.holds_back(key), second.holds_back(key))
  proof same_members_sorted(held.0, held.1, (a, b) => a < b)
  if awaited.0 != awaited.1 or held.0 != held.1 { return false }

  (a, b) = (first.why_waiting(key), second.why_waiting(key))
  proof if not a.is_empty() {
    first.has_same_next(second, key, a[0].key, a.size - 1, b[0].key, b.size - 1)
  }

  if a.size != b.size { return false }
  for i in 0..a.size {
    spec from = if i == 0 { key } else { a[i - 1].key }
    proof first.has_same_next(second, from, a[i].key, a.size - 1 - i, b[i].key, a.size - 1 - i)
    if a[i].key != b[i].key { return false }
  }

  true
}

// Whether they leave the same keys missing, or else finish with the same map, in the same order.
fn finish_alike(take first: Names, take second: Names) -> Bool {
  proved require have_same_contents(first, second)
  claim succeeds and result

  first_missing = first.missing()
  second_missing = second.missing()
  proof same_members_sorted(first_missing, second_missing, (a, b) => a.key < b.key)
  first_map = first.finish() catch first_error {
    _ = second.finish() catch second_error { return first_error == second_error }
    return false
  }

  second_map = second.finish() catch _ { return false }
  proof same_members_sorted(first_map.keys(), second_map.keys(), (a, b) => a < b)
  first_map.into_list() == second_map.into_list()
}

// Whether they give the same partial finish, apart from the places of the first steps.
fn finish_partly_alike(first: Names, second: Names) -> Bool {
  proved require have_same_contents(first, second)
  claim result

  proof first.waits_as(second)
  missing = (first.missing(), second.missing())
  proof same_members_sorted(missing.0, missing.1, (x, y) => x.key < y.key)
  a = (copy first).finish_partial()
  b = (copy second).finish_partial()
  proof same_members_sorted(a.complete.keys(), b.complete.keys(), (x, y) => x < y)
  if a.missing != b.missing or a.complete.entry_list() != b.complete.entry_list() { return false }

  held = (a.held_back.map(entry => copy entry.key), b.held_back.map(entry => copy entry.key))
  proof same_members_sorted(held.0, held.1, (x, y) => x < y)
  if held.0 != held.1 { return false }
  for i, x in a.held_back {
    y = b.held_back[i]
    proof first.holds_back_as(second, x, y)
    if x.value != y.value or x.at != y.at { return false }
    if x.first_step.key.value != y.first_step.key.value or x.ends_at.value != y.ends_at.value {
      return false
    }
  }

  true
}

fn table_after(steps: [Step]) -> Names {
  proved require defines_each_once(steps)
  claim succeeds and has_recorded(result, steps) and has_linked(result, steps)

  var table = Names.new()
  for done, step in steps {
    invariant has_recorded(table, steps[..done])
    invariant has_linked(table, steps[..done])

    proof if step is :define(definition) { is_first_definition(steps, done, definition.key) }
    _ = apply(edit table, step)
  }

  table
}

fn table_from(plan: Plan) -> Names {
  proved require defines_each_once(steps_of(plan))
  claim succeeds and has_recorded(result, steps_of(plan)) and has_linked(result, steps_of(plan))

  match plan {
    :empty => Names.new()
    :then(earlier, step) => {
      proof parts_define_once(steps_of(earlier), [step])
      var table = table_from(earlier)
      _ = apply(edit table, step)
      table
    }
    :added(first, second) => {
      proof parts_define_once(steps_of(first), steps_of(second))
      var table = table_from(first), other = table_from(second)
      spec before = (table, other)
      _ = table.add_table(edit other)
      proof has_steps_of_both(table, before.0, before.1, steps_of(first), steps_of(second))
      table
    }
  }
}

fn apply(edit table: Names, step: Step) -> List<List<Text>> fails Duplicate<Text, Int> {
  claim fails == (step is :define(definition) and (old table).get(definition.key) is not none)
  claim every key: Text {
    fails
      or table.get(key)
        == if step is :define(definition) and definition.key == key {
          some(definition.value)
        } else {
          (old table).get(key)
        }
  }

  claim every key: Text {
    every at: Int {
      fails
        or places(table, key).count_of(at)
          == places(old table, key).count_of(at) + times_asked(step, key, at)
    }
  }

  claim every a: Text {
    every b: Text {
      fails
        or table.refers_to(a, b)
          == if defines(step, a) { mentions(step, b) } else { (old table).refers_to(a, b) }
    }
  }

  claim if succeeds and step is :define(definition) {
    table.defined_at(definition.key) == definition.at
  }

  claim if fails { identical(table, old table) }
  claim if succeeds { table.puts_dependencies_first(result, old table) }
  claim every key: Text {
    table.uses(key).starts_with((old table).uses(key))
      and ((old table).get(key) is none or table.has_same_definition(old table, key))
  }

  claim if succeeds {
    every key: Text {
      times_in(result, key) == Int(table.is_complete(key)) - Int((old table).is_complete(key))
    }
  }

  match step {
    :use(mention) => {
      table.use(mention.key, mention.at)
      []
    }
    :define(definition) => {
      groups = table.define(definition.key, definition.value, definition.at, definition.mentions)
      prove every key: Text {
        times_in(groups, key) == Int(groups.any(group => group.has(key)))
      } by {
        counts_once(groups, key)
      }

      groups
    }
  }
}

// The rules above are written in terms of these definitions, which are never compiled.

pub spec fn defines(step: Step, key: Text) -> Bool {
  step is :define(definition) and definition.key == key
}

// Otherwise the order would decide which definition is refused.
pub spec fn defines_each_once(steps: [Step]) -> Bool {
  every key: Text { steps.count(step => defines(step, key)) <= 1 }
}

pub spec fn steps_of(plan: Plan) -> [Step] {
  match plan {
    :empty => []
    :then(earlier, step) => steps_of(earlier) + [step]
    :added(first, second) => steps_of(first) + steps_of(second)
  }
}
