// Runs generated histories through the public interface, and compares it with a plain log of what
// was accepted.
import forwardrefs { Missing, Table }
import random
import ./model { Action, DrawnStep, Logged, Step, TableIndex, act, apply, converted }

type Names = Table<Int, u8, Int>

const all_names: List<Int> = [0, 1, 2, 3, 4, 5]

fn with_numbers(step: DrawnStep) -> Step<Int, u8, Int> {
  converted(step, key => key, value => value, at => at)
}

fn expect_agreement(logged: Logged<Int, u8>) {
  Logged { table, history, announced } = logged
  expect announced.sorted() == history.complete_keys()

  var missing = List<Missing<Int, Int>>(), values = List<(Int, u8)>()
  for key in all_names {
    uses = history.uses(key)
    expect table.uses(key) == uses
    expect (table.status(key) == :complete) == announced.has(key)
    expect table.waits_for(key) == history.waits_for(key)
    expect table.holds_back(key) == history.holds_back(key)
    expect table.why_waiting(key) == history.why_waiting(key)
    if history.definition(key) is some(definition) {
      values.push((key, definition.value))
    } else if not uses.is_empty() {
      missing.push(Missing { key, places: uses.map(use => use.at).sorted() })
    }
  }

  expect outcome(table) == if missing.is_empty() { :map(values) } else { :missing(missing) }

  partial = (copy table).finish_partial()
  expect partial.held_back == history.held_back() and partial.missing == missing
  expect partial.complete.into_list() == values.filter(((key, _)) => announced.has(key))
}

test "every answer follows from the steps that were accepted" (steps: List<DrawnStep>) {
  var logged = Logged<Int, u8>.new(all_names)
  for step in steps {
    logged.apply(with_numbers(step))
    expect_agreement(logged)
  }
}

test "tables that are added to each other answer as one would" (
  actions: List<(TableIndex, Action)>,
) {
  var tables = List.filled(3, Logged<Int, u8>.new(all_names))
  for (index, action) in actions {
    act(edit tables, index, action, with_numbers)
    for logged in tables { expect_agreement(logged) }
  }
}

// A map is compared as a list, so that its order counts too.
type Outcome = map(List<(Int, u8)>) | missing(List<Missing<Int, Int>>)

fn outcome(take table: Names) -> Outcome {
  map = table.finish() catch unresolved { return :missing(unresolved.missing) }
  :map(map.into_list())
}

// Returns the outcome, and all the groups that were announced, sorted.
fn run(steps: [DrawnStep]) -> (Outcome, List<List<Int>>) {
  var table = Names.new(), groups = List<List<Int>>()
  for step in steps { groups.append(apply(edit table, with_numbers(step))) }
  (outcome(table), groups.sorted())
}

test "the order of the steps changes neither the outcome nor the groups" (
  steps: List<DrawnStep>,
  seed: u32,
) {
  var defined = Set<Int>(), rng = random.new(seed)
  accepted = steps.filter(step => step is not :define(definition) or defined.add(definition.key))
  var shuffled = copy accepted
  rng.shuffle(edit shuffled)
  expect run(shuffled) == run(accepted)
}
