// Checks that a table's memory follows the size of what it's given.
import forwardrefs { Mention, Table }
import tasks

test "a long key isn't stored again for each of its definition's mentions" {
  // A document of 60 KB could say this. A copy of the key for each mention would take 400 MB.
  count = tasks.isolated(limits: tasks.Limits { memory: 16 << 20 }, () => {
    var table = Table<Text, Int, Int>.new()
    mentions = List.filled_by(20_000, at => Mention<Text, Int> { key: "a", at })
    _ = table.define("k".repeat(20_000), 0, 0, mentions)
    table.uses("a").size
  })

  expect count == 20_000
}

// Finishes a table both ways, and returns how many things those listed.
fn listed_by_finishes<K: Key + Ordered + Copy + Owned, V: Copy + Owned, L: Ordered + Copy + Owned>(
  take table: Table<K, V, L>,
) -> Int {
  held_back = (copy table).finish_partial().held_back.size
  values = table.finish() catch unresolved { return held_back + unresolved.missing.size }
  held_back + values.size
}

// The caller, the table and an answer may each hold a copy of the bytes, in lists that have room to
// grow.
fn limits_for(bytes: Int) -> tasks.Limits { tasks.Limits { memory: (1 << 20) + 6 * bytes } }

type Length = short | long
type Count = few | many

// With so few names, steps often repeat a definition or close a cycle.
type Letter = Int where 0 <= it <= 3
data Word { letter: Letter, length: Length }

// `key` is defined, and it mentions `other`, which is also used from outside.
data Step { key: Word, value: Word, at: Word, other: Word, other_at: Word, count: Count }
type Steps = List<Step> where it.size <= 4

fn Word.text(self) -> Text {
  "{@letter}".repeat(if @length == :long { 10_000 } else { 1 })
}

fn Step.mention_count(self) -> Size {
  if @count == :many { 500 } else { 1 }
}

// The bytes that a step passes to the table, with 100 more for each mention and use.
fn Step.bytes(self) -> Int {
  definition = @key.text().size + @value.text().size + @at.text().size
  definition + (@mention_count() + 1) * (@other.text().size + @other_at.text().size + 100)
}

// Takes the steps, and asks for every kind of answer. It returns how many things those listed.
fn run(steps: [Step]) -> Int {
  var table = Table<Text, Text, Text>.new(), listed = 0
  for step in steps {
    mention = Mention { key: step.other.text(), at: step.other_at.text() }
    mentions = List.filled(step.mention_count(), mention)
    table.use(mention.key, mention.at)
    groups = table.define(step.key.text(), step.value.text(), step.at.text(), mentions) catch _ {
      continue
    }

    listed += groups.size + table.uses(mention.key).size + table.missing().size
    listed += table.waits_for(step.key.text()).size + table.why_waiting(step.key.text()).size
    listed += table.holds_back(mention.key).size
  }

  listed + listed_by_finishes(table)
}

test "memory is in proportion to the bytes that are passed, whichever are long" (steps: Steps) {
  limits = limits_for(steps.sum(step => step.bytes()))
  expect tasks.isolated(limits: limits, () => run(steps)) >= min(steps.size, 1)
}

test "adding a table doesn't store a long key again for each of its mentions" {
  count = tasks.isolated(limits: tasks.Limits { memory: 16 << 20 }, () => {
    var table = Table<Text, Int, Int>.new(), other = Table<Text, Int, Int>.new()
    mentions = List.filled_by(20_000, at => Mention<Text, Int> { key: "a", at })
    _ = other.define("k".repeat(20_000), 0, 0, mentions)
    _ = table.add_table(edit other)
    table.uses("a").size
  })

  expect count == 20_000
}

type Page = [u8; 16_384]
type Pages = Table<Int, Page, Int>

fn pages_used(count: Int) -> Pages {
  var table = Pages.new()
  for key in 0..count { table.use(key, key) }
  table
}

// Room for a value for each of these keys would take 1,600 MB.
const hundred_megabytes = tasks.Limits { memory: 100_000_000 }

test "a key that's only used takes no room for a value" {
  expect tasks.isolated(limits: hundred_megabytes, () => pages_used(100_000).missing().size)
    == 100_000
}

test "a key that's only used takes no room for a value when it's added and finished partly" {
  count = tasks.isolated(limits: hundred_megabytes, () => {
    var table = Pages.new(), other = pages_used(100_000)
    _ = table.add_table(edit other)
    table.finish_partial().missing.size
  })

  expect count == 100_000
}

test "a key that's only mentioned takes no room for a value" {
  (missing, held_back) = tasks.isolated(limits: hundred_megabytes, () => {
    var table = Pages.new()
    _ = table.define(-1, [7; 16_384], 0, List.filled_by(100_000, key => Mention<Int, Int> {
      key,
      at: key,
    }))

    partial = table.finish_partial()
    (
      partial.missing.size,
      partial.held_back.map(held => (held.key, held.value.count(byte => byte == 7))),
    )
  })

  expect missing == 100_000 and held_back == [(-1, 16_384)]
}

// A step uses or mentions up to 255 keys, which are twice as far apart as the step before's. So
// some are new and some aren't.
type PageStep = use(u8) | define(Letter, u8) | start_table | add_table
type PageSteps = List<PageStep> where it.size <= 8

// A value counts in full, and each use or mention as 200 bytes.
fn PageStep.bytes(self) -> Int {
  match self {
    :use(count) => 200 * Int(count)
    :define(_, count) => 16_384 + 200 * Int(count)
    :start_table | :add_table => 0
  }
}

// Takes each step in the latest table. It returns how many things all the answers listed.
fn run_pages(steps: [PageStep]) -> Int {
  var table = Pages.new(), earlier = List<Pages>(), listed = 0
  for n, step in steps {
    match step {
      :use(count) => for at in 0..Int(count) { table.use(at << n, at) }
      :define(key, count) => {
        mentions = List.filled_by(count, at => Mention<Int, Int> { key: at << n, at })
        listed += (table.define(key, [0; 16_384], 0, mentions) catch _ { continue }).size
      }
      :start_table => earlier.push(replace(edit table, Pages.new()))
      :add_table => if earlier.pop() is some(popped) {
        var other = popped
        listed += (table.add_table(edit other) catch _ { continue }).size
      }
    }

    for key in 0..4 {
      listed += table.waits_for(key).size + table.holds_back(key).size + table.why_waiting(key).size
    }
  }

  listed + listed_by_finishes(table)
}

test "memory follows the values that are passed, and not the size of their type" (
  steps: PageSteps,
) {
  limits = limits_for(steps.sum(step => step.bytes()))
  _ = tasks.isolated(limits: limits, () => run_pages(steps))
}
