// Asks why entries wait, and finishes partially, in tables of up to a million keys.
//
// It fails if a key costs much more in a large table than in a small one of the same shape, or if a
// long name makes a partial finish take much more memory.
import forwardrefs { Mention, Table }
import random
import unix
import ./growth { check_growth }

type Numbers = Table<Int, Int, Int>

fn define(edit table: Numbers, key: Int, others: [Int]) {
  _ = table.define(key, key, key, others.map(other => Mention { key: other, at: key }))
}

// Each entry mentions the next, and the last mentions an undefined key.
fn check_long_chain(size: Int, name: Str) {
  var table = Table<Text, Int, Int>.new()
  for n in 0..size {
    next: Text = if n == size - 1 { name } else { "{n + 1}" }
    _ = table.define("{n}", n, n, [Mention { key: next, at: n }])
  }

  chain = table.why_waiting("0")
  if chain.size != size or chain[size - 1].key != name { panic("the chain is wrong") }
  if table.waits_for("0") != [name] { panic("it waits for the wrong keys") }
  if table.holds_back(name).size != size { panic("the wrong number of entries are held back") }

  partial = table.finish_partial()
  if partial.held_back.size != size or not partial.complete.is_empty() { panic("an entry is lost") }

  // Reading all of the name for each entry would take longer than the rest.
  if partial.held_back.any(
    held => held.ends_at.value.size != name.size or held.ends_at.value[0] != name[0]
  ) {
    panic("a chain ends at the wrong key")
  }
}

// Each entry mentions the same undefined key.
fn check_star(size: Int, name: Str) {
  var table = Table<Text, Int, Int>.new()
  mentions: List<Mention<Text, Int>> = [Mention { key: name, at: 0 }]
  for n in 0..size { _ = table.define("{n}", n, n, mentions) }
  if table.finish_partial().held_back.count(held => held.first_step.key.value == name) != size {
    panic("a first step is wrong")
  }
}

// Each entry mentions an undefined key of its own, and whatever else `others` returns.
fn check_own_faults(edit table: Numbers, size: Int, others: fn(Int) -> List<Int>) {
  for key in 1..=size { define(edit table, key, others(key) + [-key]) }
  for key in 1..=size {
    if table.why_waiting(key) != [Mention { key: -key, at: key }] { panic("a chain is wrong") }
  }
}

fn check_small_faults(size: Int) {
  var table = Numbers.new()
  check_own_faults(edit table, size, _ => [])
  for key in 1..=size {
    if table.waits_for(key) != [-key] or table.holds_back(-key) != [key] {
      panic("a wait is wrong")
    }

    if not table.holds_back(key).is_empty() { panic("a defined key holds something back") }
    if not table.waits_for(-key).is_empty() or not table.why_waiting(-key).is_empty() {
      panic("an undefined key waits")
    }
  }

  if table.finish_partial().held_back.count(held => held.ends_at.value == -held.key) != size {
    panic("a chain ends at the wrong key")
  }
}

// Each entry also mentions the one before, and a waiting entry that has very many mentions. Its
// chain is one step, so the question has no need to pass through either.
fn check_short_chains(size: Int) {
  var table = Numbers.new()
  define(edit table, 0, List.filled_by(size, n => size + 1 + n))
  check_own_faults(edit table, size, key => [0, key - 1])
}

// Much of the table is next to the answers, but isn't part of them: a long chain that's complete,
// other entries' mentions of the same key, and uses from outside any definition.
fn check_crowded(size: Int) {
  (popular, rare, lonely) = (-1, -2, -3)
  var table = Numbers.new()
  for key in 1..=size { define(edit table, size + key, [size + key + 1]) }
  for key in 1..=size { define(edit table, key, [size + 1, popular]) }
  define(edit table, 2 * size + 1, [])
  for at in 0..size {
    if at == size / 2 { define(edit table, lonely, [rare]) }
    table.use(rare, at)
    table.use(lonely, at)
  }

  for key in 1..=size {
    if table.waits_for(key) != [popular] or table.holds_back(rare) != [lonely] {
      panic("a wait is wrong")
    }

    if table.why_waiting(key) != [Mention { key: popular, at: key }] { panic("a chain is wrong") }
  }
}

// One entry, whose key is as long as its mentions are many, is reached again by each of them.
fn check_long_key(size: Int) {
  var table = Table<Text, Int, Int>.new()
  key = "k".repeat(size)
  mentions = List.filled_by(size, n => Mention<Text, Int> { key: "{n / 2}", at: size - n })
  _ = table.define(key, 0, 0, mentions)
  for n in 0..size / 2 { _ = table.define("{n}", 0, 0, [Mention { key: "z", at: 0 }]) }
  if table.holds_back("z").size != size / 2 + 1 { panic("the wrong number are held back") }
  if table.why_waiting(key)[0] != mentions[1] { panic("the chain is wrong") }
  if table.finish_partial().held_back.size != size / 2 + 1 { panic("an entry is lost") }
}

// An index mentions every undefined page, and home mentions the index.
fn check_broken_links(size: Int, is_index_added: Bool) {
  var table = Table<Text, Int, Int>.new(), other = Table<Text, Int, Int>.new()
  pages = List.filled_by(size, n => "page {n}")
  edit with_index = if is_index_added { other } else { table }
  _ = with_index.define("index", 0, 0, pages.map(page => Mention { key: page, at: 0 }))
  _ = table.define("home", 0, 0, [Mention { key: "index", at: 0 }])
  if is_index_added { _ = table.add_table(edit other) }
  if pages.any(page => table.holds_back(page) != ["home", "index"]) {
    panic("a page holds back the wrong entries")
  }

  if table.define(pages[0], 0, 0) != [[pages[0]]] { panic("the wrong keys were announced") }
  if not table.holds_back(pages[0]).is_empty() { panic("a defined key holds something back") }
  if pages[1..].any(page => table.holds_back(page) != ["home", "index"]) {
    panic("a page no longer holds back the right entries")
  }
}

// Draws a graph of eight keys, and records it in two tables that are then added. Each entry also
// has `padding` mentions, mixed in with its own, that don't lead to any of the eight. They're of
// undefined, waiting and complete keys, and some repeat.
fn padded_graph(seed: u32, padding: Int) -> Numbers {
  var rng = random.new(seed), padding_rng = random.new(seed)
  var tables = List.filled(2, Numbers.new())
  for key in 0..8 {
    if rng.below(3) == 0 { continue }
    var others = List.filled_by(1 + rng.below(4), _ => Int(rng.below(8)))
    for n in 1..=padding { others.push(-1 - padding_rng.below(n)) }
    padding_rng.shuffle(edit others)
    define(edit tables[rng.below(2)], key, others)
  }

  for n in 1..=padding {
    edit table = tables[padding_rng.below(2)]
    match padding_rng.below(3) {
      0 => define(edit table, -n, [])
      1 => define(edit table, -n, [-n - 1])
      else => table.use(n % 8, n)
    }
  }

  _ = tables[0].add_table(edit tables[1])
  tables.remove(0)
}

// The padding grows with the number of questions, so they mustn't spend any time on it.
fn check_unrelated_mentions(size: Int, seed: u32) {
  (plain, padded) = (padded_graph(seed, 0), padded_graph(seed, size))
  for n in 0..size {
    if padded.holds_back(n % 8) != plain.holds_back(n % 8) { panic("padding changed an answer") }
  }
}

fn peak_megabytes() -> Int {
  :ok(_, _, bytes) = unix.Process.resource_usage() else panic("the peak can't be read")
  bytes >> 20
}

// The peak never falls, so this has to come before any check that needs more memory.
fn check_long_name<E>(shape: Str, size: Int, check: fn(Int, Str) fails E) fails E {
  check(size, "x")
  short_peak = peak_megabytes()
  check(size, "x".repeat(40_000))
  long_peak = peak_megabytes()
  Console.print("{shape} of {size}: {short_peak} MB, and {long_peak} MB with a long name")
  if long_peak > short_peak + short_peak / 5 + 5 { panic("a long name took much more memory") }
}

fn main() {
  // If the name were copied for each entry, the small sizes would fail before memory ran out.
  {
    check_long_name("a star", 20_000, check_star)
    check_long_name("a chain", 20_000, check_long_chain)
    check_long_name("a chain", 1_000_000, check_long_chain)
  } catch _ {
    panic("a definition failed")
  }

  check_growth("a long chain", 1_000_000, size => check_long_chain(size, "x".repeat(40_000)))
  check_growth("small faults", 500_000, check_small_faults)
  check_growth("short chains", 250_000, check_short_chains)
  check_growth("a crowded table", 250_000, check_crowded)
  check_growth("a long key", 500_000, check_long_key)
  for seed in 0..10 {
    check_growth(
      "unrelated mentions, graph {seed}",
      100_000,
      size => check_unrelated_mentions(size, u32(seed)),
    )
  }

  check_growth("broken links", 100_000, size => check_broken_links(size, false))
  check_growth("broken links in an added table", 100_000, size => check_broken_links(size, true))
}
