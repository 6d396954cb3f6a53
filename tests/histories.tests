// Runs generated histories through the public interface, and compares it with a plain log of what
// was accepted.
import forwardrefs { Conflict, Duplicate, HeldBack, Mention, Missing, Table, Use }
import random

// With so few keys and lines, steps often share them.
type Name = Int where 0 <= it <= 5
type Line = Int where 0 <= it <= 3
data Definition { key: Name, value: u8, at: Line, mentions: List<(Name, Line)> }
type Step = use(Name, Line) | define(Definition)
type Names = Table<Int, u8, Int>

fn apply(edit table: Names, step: Step) -> List<List<Int>> {
  match step {
    :use(key, at) => {
      table.use(key, at)
      []
    }
    :define(definition) => {
      mentions = definition.mentions.map(((key, at)) => Mention<Int, Int> { key, at })
      table.define(definition.key, definition.value, definition.at, mentions)
    }
  }
}

type History { steps: List<Step> = [] }

fn History.definition(self, key: Int) -> Definition? {
  for step in @steps {
    if step is :define(definition) and definition.key == key { return definition }
  }

  none
}

fn History.uses(self, key: Int) -> List<Use<Int, Int>> {
  var uses = List<Use<Int, Int>>()
  for step in @steps {
    match step {
      :use(used, at) => if used == key { uses.push(Use { at }) }
      :define(definition) => for (used, at) in definition.mentions {
        if used == key { uses.push(Use { at, by: Frozen.of(Int(definition.key)) }) }
      }
    }
  }

  uses
}

// Starts from the defined keys, and drops any that mentions a key that isn't left.
fn History.complete_keys(self) -> List<Int> {
  var keys = all_names().filter(key => @definition(key) is not none)
  for _ in all_names() {
    keys = keys.filter(key => {
      @definition(key) is some(found) and found.mentions.all(((other, _)) => keys.has(other))
    })
  }

  keys
}

// The keys that an entry leads to, by one mention or more.
fn History.reached(self, key: Int) -> List<Int> {
  var keys = List<Int>()
  for _ in all_names() {
    keys = all_names().filter(other => {
      @uses(other).any(use => use.by is some(by) and (by.value == key or keys.has(by.value)))
    })
  }

  keys
}

fn History.waits_for(self, key: Int) -> List<Int> {
  @reached(key).filter(other => @definition(other) is none)
}

fn History.holds_back(self, key: Int) -> List<Int> {
  all_names().filter(other => @waits_for(other).has(key))
}

// Every chain from a key to an undefined one that has just this many steps.
fn History.chains(self, key: Int, length: Int) -> List<List<(Int, Int)>> {
  definition = @definition(key) else return if length == 0 { [[]] } else { [] }
  var chains = List<List<(Int, Int)>>()
  if length == 0 { return chains }
  for (other, at) in Set.of(definition.mentions) {
    first: List<(Int, Int)> = [(other, at)]
    for rest in @chains(other, length - 1) { chains.push(first + rest) }
  }

  chains
}

fn History.why_waiting(self, key: Int) -> List<Mention<Int, Int>> {
  if @waits_for(key).is_empty() { return [] }
  for length in 1..all_names().size {
    chains = @chains(key, length)
    best =
      chains.min_by(chain => (chain.map(step => step.0), chain.map(step => step.1))) else continue
    return best.map(((other, at)) => Mention { key: other, at })
  }

  panic("a waiting key has no chain")
}

fn History.held_back(self) -> List<HeldBack<Int, u8, Int>> {
  all_names().filter_map(key => {
    Definition { value, at, .. } = try @definition(key)
    chain = @why_waiting(key)
    (first, last) = (try chain.first(), try chain.last())
    first_step = Mention<Frozen<Int>, Int> { key: Frozen.of(first.key), at: first.at }
    HeldBack<Int, u8, Int> { key, value, at, first_step, ends_at: Frozen.of(last.key) }
  })
}

fn all_names() -> List<Int> { [0, 1, 2, 3, 4, 5] }

// A table, with the steps that it has accepted and the keys that it has announced.
type Logged { table: Names = Names.new(), history: History = History {}, announced: List<Int> = [] }

fn Logged.apply(edit self, step: Step) {
  if step is :define(second) and @history.definition(second.key) is some(first) {
    duplicate = Duplicate<Int, Int> { key: second.key, first: first.at, second: second.at }
    expect apply(edit @table, step) fails duplicate
  } else {
    for group in apply(edit @table, step) { @announced.extend(group) }
    @history.steps.push(step)
  }
}

// The model takes the other table's steps after its own, as if there had only been one table.
fn Logged.add_table(edit self, edit other: Logged) {
  duplicates = all_names().filter_map(key => {
    (first, second) = (try @history.definition(key), try other.history.definition(key))
    Duplicate<Int, Int> { key, first: first.at, second: second.at }
  })

  if not duplicates.is_empty() {
    expect @table.add_table(edit other.table) fails Conflict { duplicates }
  } else {
    @announced.append(replace(edit other.announced, []))
    for group in @table.add_table(edit other.table) { @announced.extend(group) }
    @history.steps.append(replace(edit other.history.steps, []))
  }
}

fn Logged.expect_agreement(self) {
  Logged { table, history, announced } = self
  expect announced.sorted() == history.complete_keys()

  var missing = List<Missing<Int, Int>>(), values = List<(Int, u8)>()
  for key in all_names() {
    uses = history.uses(key)
    expect table.uses(key) == uses
    expect (table.status(key) == :complete) == announced.has(key)
    expect table.waits_for(key) == history.waits_for(key)
    expect table.holds_back(key) == history.holds_back(key)
    expect table.why_waiting(key) == history.why_waiting(key)
    if history.definition(key) is some(definition) {
      values.push((key, definition.value))
    } else if not uses.is_empty() {
      missing.push(Missing { key, places: uses.map(use => use.at).sorted() })
    }
  }

  expect outcome(table) == if missing.is_empty() { :map(values) } else { :missing(missing) }

  partial = (copy table).finish_partial()
  expect partial.held_back == history.held_back() and partial.missing == missing
  expect partial.complete.into_list() == values.filter(((key, _)) => announced.has(key))
}

test "every answer follows from the steps that were accepted" (steps: List<Step>) {
  var logged = Logged {}
  for step in steps {
    logged.apply(step)
    logged.expect_agreement()
  }
}

type TableIndex = Int where 0 <= it <= 2
type Action = step(Step) | add_next | add_previous

test "tables that are added to each other answer as one would" (
  actions: List<(TableIndex, Action)>,
) {
  var tables = List.filled(3, Logged {})
  for (index, action) in actions {
    match action {
      :step(step) => tables[index].apply(step)
      :add_next => tables.edit_two(index, (index + 1) % 3, (a, b) => a.add_table(edit b))
      :add_previous => tables.edit_two(index, (index + 2) % 3, (a, b) => a.add_table(edit b))
    }

    for logged in tables { logged.expect_agreement() }
  }
}

// A map is compared as a list, so that its order counts too.
type Outcome = map(List<(Int, u8)>) | missing(List<Missing<Int, Int>>)

fn outcome(take table: Names) -> Outcome {
  map = table.finish() catch unresolved { return :missing(unresolved.missing) }
  :map(map.into_list())
}

// Returns the outcome, and all the groups that were announced, sorted.
fn run(steps: [Step]) -> (Outcome, List<List<Int>>) {
  var table = Names.new(), groups = List<List<Int>>()
  for step in steps { groups.append(apply(edit table, step)) }
  (outcome(table), groups.sorted())
}

test "the order of the steps changes neither the outcome nor the groups" (
  steps: List<Step>,
  seed: u32,
) {
  var defined = Set<Int>(), rng = random.new(seed)
  accepted = steps.filter(step => step is not :define(definition) or defined.add(definition.key))
  var shuffled = copy accepted
  rng.shuffle(edit shuffled)
  expect run(shuffled) == run(accepted)
}
