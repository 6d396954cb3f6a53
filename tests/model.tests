// Generated histories, and a plain log to compare a table with. The log is written from the spec's
// words, and shares no code with the table.
import forwardrefs { Conflict, Duplicate, HeldBack, Mention, Table, Use }

pub data Definition<K, V, L> { key: K, value: V, at: L, mentions: List<(K, L)> }
pub type Step<K, V, L> = use(K, L) | define(Definition<K, V, L>)

// With so few keys and lines, steps often share them, and tables often can't be added.
pub type Name = Int where 0 <= it <= 5
pub type Line = Int where 0 <= it <= 3
pub type DrawnStep = Step<Name, u8, Line>

// An action is taken in one of three tables, which may add one of the others.
pub type TableIndex = Int where 0 <= it <= 2
pub type Action = step(DrawnStep) | add_next | add_previous

// Gives a generated step the types of the table that a test uses.
pub fn converted<K, V>(
  step: DrawnStep,
  key_of: fn(Int) -> K,
  value_of: fn(u8) -> V,
  place_of: fn(Int) -> Int,
) -> Step<K, V, Int> {
  match step {
    :use(key, at) => :use(key_of(key), place_of(at))
    :define(Definition { key, value, at, mentions }) => :define(Definition {
      key: key_of(key),
      value: value_of(value),
      at: place_of(at),
      mentions: mentions.map(((other, line)) => (key_of(other), place_of(line))),
    })
  }
}

pub fn apply<K: Key + Ordered + Copy + Owned, V: Copy + Owned>(
  edit table: Table<K, V, Int>,
  step: Step<K, V, Int>,
) -> List<List<K>> {
  match step {
    :use(key, at) => {
      table.use(key, at)
      []
    }
    :define(definition) => {
      mentions = definition.mentions.map(((key, at)) => Mention<K, Int> { key, at })
      table.define(definition.key, definition.value, definition.at, mentions)
    }
  }
}

// A table, with the steps that it has accepted and the keys that it has announced.
pub data Logged<K: Key + Ordered + Copy + Owned, V: Copy + Owned> {
  table: Table<K, V, Int>,
  history: History<K, V>,
  announced: List<K>,
}

// `keys` has every key that a step may have, sorted.
pub fn Logged.new(keys: [K]) -> Logged<K, V> {
  Logged { table: Table.new(), history: History { keys, steps: [] }, announced: [] }
}

pub fn Logged.apply(edit self, step: Step<K, V, Int>) {
  if step is :define(second) and @history.definition(second.key) is some(first) {
    duplicate = Duplicate<K, Int> { key: second.key, first: first.at, second: second.at }
    expect apply(edit @table, step) fails duplicate
  } else {
    for group in apply(edit @table, step) { @announced.extend(group) }
    @history.steps.push(step)
  }
}

// The log takes the other table's steps after its own, as if there had only been one table.
fn Logged.add_table(edit self, edit other: Logged<K, V>) {
  duplicates = @history.keys.filter_map(key => {
    (first, second) = (try @history.definition(key), try other.history.definition(key))
    Duplicate<K, Int> { key, first: first.at, second: second.at }
  })

  if not duplicates.is_empty() {
    expect @table.add_table(edit other.table) fails Conflict { duplicates }
  } else {
    @announced.append(replace(edit other.announced, []))
    for group in @table.add_table(edit other.table) { @announced.extend(group) }
    @history.steps.append(replace(edit other.history.steps, []))
  }
}

pub fn act<K: Key + Ordered + Copy + Owned, V: Copy + Owned>(
  edit tables: [Logged<K, V>],
  index: TableIndex,
  action: Action,
  convert: fn(DrawnStep) -> Step<K, V, Int>,
) {
  match action {
    :step(step) => tables[index].apply(convert(step))
    :add_next => tables.edit_two(index, (index + 1) % 3, (a, b) => a.add_table(edit b))
    :add_previous => tables.edit_two(index, (index + 2) % 3, (a, b) => a.add_table(edit b))
  }
}

pub data History<K: Key + Ordered + Copy + Owned, V: Copy + Owned> {
  keys: List<K>,
  steps: List<Step<K, V, Int>>,
}

pub fn History.definition(self, key: K) -> Definition<K, V, Int>? {
  for step in @steps {
    if step is :define(definition) and definition.key == key { return definition }
  }

  none
}

pub fn History.uses(self, key: K) -> List<Use<K, Int>> {
  var uses = List<Use<K, Int>>()
  for step in @steps {
    match step {
      :use(used, at) => if used == key { uses.push(Use { at }) }
      :define(definition) => for (used, at) in definition.mentions {
        if used == key { uses.push(Use { at, by: Frozen.of(copy definition.key) }) }
      }
    }
  }

  uses
}

// Starts from the defined keys, and drops any that mentions a key that isn't left.
pub fn History.complete_keys(self) -> List<K> {
  var keys = @keys.filter(key => @definition(key) is not none)
  for _ in @keys {
    keys = keys.filter(key => {
      @definition(key) is some(found) and found.mentions.all(((other, _)) => keys.has(other))
    })
  }

  keys
}

// The keys that an entry leads to, by one mention or more.
fn History.reached(self, key: K) -> List<K> {
  var keys = List<K>()
  for _ in @keys {
    keys = @keys.filter(other => {
      @uses(other).any(use => use.by is some(by) and (by.value == key or keys.has(by.value)))
    })
  }

  keys
}

pub fn History.waits_for(self, key: K) -> List<K> {
  @reached(key).filter(other => @definition(other) is none)
}

pub fn History.holds_back(self, key: K) -> List<K> {
  @keys.filter(other => @waits_for(other).has(key))
}

// Every chain from a key to an undefined one that has just this many steps.
fn History.chains(self, key: K, length: Int) -> List<List<(K, Int)>> {
  definition = @definition(key) else return if length == 0 { [[]] } else { [] }
  var chains = List<List<(K, Int)>>()
  if length == 0 { return chains }
  for (other, at) in Set.of(definition.mentions) {
    first: List<(K, Int)> = [(other, at)]
    for rest in @chains(other, length - 1) { chains.push(first + rest) }
  }

  chains
}

pub fn History.why_waiting(self, key: K) -> List<Mention<K, Int>> {
  if @waits_for(key).is_empty() { return [] }
  for length in 1..@keys.size {
    chains = @chains(key, length)
    best =
      chains.min_by(chain => (chain.map(step => step.0), chain.map(step => step.1))) else continue
    return best.map(((other, at)) => Mention { key: other, at })
  }

  panic("a waiting key has no chain")
}

pub fn History.held_back(self) -> List<HeldBack<K, V, Int>> {
  @keys.filter_map(key => {
    Definition { value, at, .. } = try @definition(key)
    chain = @why_waiting(key)
    (first, last) = (try chain.first(), try chain.last())
    first_step = Mention<Frozen<K>, Int> { key: Frozen.of(first.key), at: first.at }
    HeldBack<K, V, Int> { key, value, at, first_step, ends_at: Frozen.of(last.key) }
  })
}
