// The generated histories have too few keys for long chains that tie. This builds larger graphs, in
// a random order, and compares every answer with a model that doesn't know that order.
import forwardrefs { Mention, Table }
import random

type Step = Mention<Int, Int>

// Each key's mentions, or none if it's undefined.
type Model { mentions: List<List<Step>?> }

// Improves each key's chain until none gets better. It's none if the key leads to no undefined one.
fn Model.chains(self) -> List<List<Step>?> {
  var chains = @mentions.map(mentions => if mentions is none { some(List<Step>()) } else { none })
  for _ in @mentions {
    for key, defined in @mentions {
      mentions = defined else continue
      choices = mentions.filter_map(mention => List.filled(1, mention) + try chains[mention.key])
      if choices.min_by(rank) is some(best) { chains[key] = best }
    }
  }

  chains
}

fn rank(chain: List<Step>) -> (Int, List<Int>, List<Int>) {
  (chain.size, chain.map(step => step.key), chain.map(step => step.at))
}

// The keys that an entry leads to, by one mention or more.
fn Model.reached(self, key: Int) -> Set<Int> {
  var reached = Set<Int>(), queue: List<Int> = [key]
  while queue.pop() is some(next) {
    for mention in @mentions[next] else [] {
      if reached.add(mention.key) { queue.push(mention.key) }
    }
  }

  reached
}

fn Model.waits_for(self, key: Int) -> List<Int> {
  @reached(key).keys().filter(other => @mentions[other] is none).sorted()
}

fn Model.complete_keys(self) -> Set<Int> {
  keys = List.filled_by(@mentions.size, key => Int(key))
  Set.of(keys.filter(key => @mentions[key] is not none and @waits_for(key).is_empty()))
}

fn expect_agreement(table: Table<Int, Int, Int>, model: Model) {
  keys = List.filled_by(model.mentions.size, key => Int(key))
  chains = model.chains().map(chain => chain else [])
  awaited = keys.map(key => model.waits_for(key))
  for key in keys {
    expect table.waits_for(key) == awaited[key]
    expect table.holds_back(key) == keys.filter(other => awaited[other].has(key))
    expect table.why_waiting(key) == chains[key]
    expect (table.status(key) == :waiting) == not chains[key].is_empty()
  }

  partial = (copy table).finish_partial()
  expect partial.complete.keys() == keys.filter(key => table.status(key) == :complete)
  expect partial.held_back.map(held => held.key) == keys.filter(key => not chains[key].is_empty())
  for held in partial.held_back {
    chain = chains[held.key]
    expect Step { key: held.first_step.key.value, at: held.first_step.at } == chain[0]
    expect held.ends_at.value == chain[chain.size - 1].key
  }
}

type KeyCount = Int where 1 <= it <= 30

// Mentioning only near neighbors makes the chains long.
fn random_mentions(
  key: Int,
  size: Int,
  count: Int,
  is_local: Bool,
  edit rng: random.Rng,
) -> List<Step> {
  List.filled_by(count, _ => {
    other = if is_local { (key - 2 + rng.below(6)).floor_mod(size) } else { rng.below(size) }
    Step { key: other, at: rng.below(9) }
  })
}

test "on a random graph, every answer agrees with the model after each definition" (
  seed: u32,
  size: KeyCount,
  is_local: Bool,
) {
  var rng = random.new(seed), order = List.filled_by(size, key => Int(key))
  rng.shuffle(edit order)
  var table = Table<Int, Int, Int>.new(), model = Model { mentions: List.filled(size, none) }
  for key in order {
    mentions = random_mentions(key, size, rng.below(5), is_local, edit rng)
    table.use(rng.below(size), rng.below(9))
    _ = table.define(key, 0, 0, mentions)
    model.mentions[key] = mentions
    expect_agreement(table, model)
  }
}

type File { table: Table<Int, Int, Int>, model: Model }

// Adds a file, and checks each group that's announced and then every answer.
fn File.add(edit self, edit other: File) {
  var announced = @model.complete_keys().union(other.model.complete_keys())
  for key, edit mentions in other.model.mentions {
    if mentions is not none { @model.mentions[key] = mentions.take() }
  }

  for group in @table.add_table(edit other.table) {
    for key in group { expect announced.add(key) }

    first = group[0]
    reached = @model.reached(first).union(Set.of([first]))
    expect group
      == reached.keys().filter(key => key == first or @model.reached(key).has(first)).sorted()
    expect announced.has_all(reached)
  }

  expect announced == @model.complete_keys()
  expect_agreement(@table, @model)
}

type MostMentions = Int where 1 <= it <= 4

test "on a random graph, the answers and the groups agree with the model after each addition" (
  seed: u32,
  size: KeyCount,
  most: MostMentions,
  is_local: Bool,
) {
  var rng = random.new(seed), order = List.filled_by(size, key => Int(key))
  rng.shuffle(edit order)
  empty = File { table: Table.new(), model: Model { mentions: List.filled(size, none) } }
  var files = List.filled(3, empty)
  for key in order {
    mentions = random_mentions(key, size, rng.below(most + 1), is_local, edit rng)
    index = rng.below(3)
    files[index].table.use(rng.below(size), rng.below(9))
    _ = files[index].table.define(key, 0, 0, mentions)
    files[index].model.mentions[key] = mentions
    if rng.below(5) == 0 {
      files.edit_two(index, (index + 1 + rng.below(2)) % 3, (a, b) => a.add(edit b))
    }
  }

  for index in 1..3 { files.edit_two(0, index, (a, b) => a.add(edit b)) }
  expect files[0].table.finish().size == size
}
