// The generated histories have too few keys for long chains that tie. This builds larger graphs, in
// a random order, and compares every answer with a model that doesn't know that order.
import forwardrefs { Mention, Table }
import random

type Step = Mention<Int, Int>

// Each key's mentions, or none if it's undefined.
type Model { mentions: List<List<Step>?> }

// Improves each key's chain until none gets better. It's none if the key leads to no undefined one.
fn Model.chains(self) -> List<List<Step>?> {
  var chains = @mentions.map(mentions => if mentions is none { some(List<Step>()) } else { none })
  for _ in @mentions {
    for key, defined in @mentions {
      mentions = defined else continue
      choices = mentions.filter_map(mention => List.filled(1, mention) + try chains[mention.key])
      if choices.min_by(rank) is some(best) { chains[key] = best }
    }
  }

  chains
}

fn rank(chain: List<Step>) -> (Int, List<Int>, List<Int>) {
  (chain.size, chain.map(step => step.key), chain.map(step => step.at))
}

fn Model.waits_for(self, key: Int) -> List<Int> {
  var reached = Set<Int>(), queue: List<Int> = [key]
  while queue.pop() is some(next) {
    for mention in @mentions[next] else [] {
      if reached.add(mention.key) { queue.push(mention.key) }
    }
  }

  reached.keys().filter(other => @mentions[other] is none).sorted()
}

fn expect_agreement(table: Table<Int, Int, Int>, model: Model) {
  keys = List.filled_by(model.mentions.size, key => Int(key))
  chains = model.chains().map(chain => chain else [])
  awaited = keys.map(key => model.waits_for(key))
  for key in keys {
    expect table.waits_for(key) == awaited[key]
    expect table.holds_back(key) == keys.filter(other => awaited[other].has(key))
    expect table.why_waiting(key) == chains[key]
    expect (table.status(key) == :waiting) == not chains[key].is_empty()
  }

  partial = (copy table).finish_partial()
  expect partial.complete.keys() == keys.filter(key => table.status(key) == :complete)
  expect partial.held_back.map(held => held.key) == keys.filter(key => not chains[key].is_empty())
  for held in partial.held_back {
    chain = chains[held.key]
    expect Step { key: held.first_step.key.value, at: held.first_step.at } == chain[0]
    expect held.ends_at.value == chain[chain.size - 1].key
  }
}

type KeyCount = Int where 1 <= it <= 30

// Mentioning only near neighbors makes the chains long.
test "every answer agrees with the model, after each definition" (
  seed: u32,
  size: KeyCount,
  is_local: Bool,
) {
  var rng = random.new(seed), order = List.filled_by(size, key => Int(key))
  rng.shuffle(edit order)
  var table = Table<Int, Int, Int>.new(), model = Model { mentions: List.filled(size, none) }
  for key in order {
    mentions = List.filled_by(rng.below(5), _ => {
      other = if is_local { (key - 2 + rng.below(6)).floor_mod(size) } else { rng.below(size) }
      Step { key: other, at: rng.below(9) }
    })

    table.use(rng.below(size), rng.below(9))
    _ = table.define(key, 0, 0, mentions)
    model.mentions[key] = mentions
    expect_agreement(table, model)
  }
}
