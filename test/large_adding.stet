// Adds many small tables to a large one, and large tables to each other.
//
// It fails if a key costs much more in a large table than in a small one of the same shape.
import forwardrefs { Mention, Table }
import random
import ./growth { check_growth }

type Names = Table<Text, Int, Int>

fn table_of(key: Str, others: [Text]) -> Names {
  var table = Names.new()
  _ = table.define(key, 0, 0, others.map(other => Mention { key: other, at: 0 }))
  table
}

// Each table has one entry, which mentions the next table's, and the last mentions `end`.
fn check_many_files(size: Int) {
  var table = Names.new()
  for n in 0..size {
    var file = table_of("{n}", [if n == size - 1 { "end" } else { "{n + 1}" }])
    if not table.add_table(edit file).is_empty() { panic("a key was announced early") }
  }

  groups = table.define("end", 0, 0)
  if groups.size != size + 1 or groups[0] != ["end"] { panic("the wrong keys were announced") }
  for n in 0..size {
    if groups[size - n] != ["{n}"] { panic("an entry wasn't announced alone, in its turn") }
  }
}

// Every table uses the same missing key, and the same complete one. Each is refused once first.
fn check_popular_keys(size: Int) {
  var table = table_of("complete", [])
  for n in 0..size {
    var refused = table_of("complete", ["missing"]), file = table_of("{n}", ["missing", "complete"])
    _ = table.add_table(edit refused) catch _ { [] }
    if refused.get("complete") is none { panic("a second definition was accepted") }
    if not table.add_table(edit file).is_empty() { panic("a key was announced early") }
  }

  if table.uses("missing").size != size { panic("a use was lost") }

  var last = table_of("missing", [])
  if table.add_table(edit last).size != size { panic("the wrong keys were announced") }
}

// One entry's key is as long as its mentions are many.
fn check_long_key(size: Int) {
  var table = table_of("0", [])
  var file = table_of("k".repeat(10 * size), List.filled_by(size, n => "{n / 2}"))
  _ = table.add_table(edit file)
  if table.missing().size != size / 2 - 1 { panic("the wrong keys are missing") }
}

type Shape = chain | ring | tangle

// The even keys are in one table, and the odd keys in the other.
fn check_halves(shape: Shape, size: Int) {
  var halves = List.filled(2, Table<Int, Int, Int>.new()), rng = random.new(1), announced = 0
  for key in 0..size {
    others: List<Int> = match shape {
      :chain => if key == size - 1 { [] } else { [key + 1] }
      :ring => [(key + 1) % size]
      :tangle => List.filled_by(3, _ => rng.below(size))
    }

    mentions = others.map(other => Mention { key: other, at: key })
    announced += halves[key % 2].define(key, -key, key, mentions).sum(group => group.size)
  }

  announced += halves[0].add_table(edit halves[1]).sum(group => group.size)
  if announced != size { panic("the wrong number of keys were announced") }

  values = halves.remove(0).finish()
  if values.size != size or values.any((key, value) => value != -key) { panic("the map is wrong") }
}

fn main() {
  check_growth("many files", 200_000, check_many_files)
  check_growth("popular keys", 500_000, check_popular_keys)
  check_growth("a long key", 500_000, check_long_key)
  for shape in Shape.all {
    check_growth("two halves of a {shape.name}", 500_000, size => check_halves(shape, size))
  }
}
