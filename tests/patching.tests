// Patches places in the way that README.md gives. "b@3" is a mention of b at place 3.
import ./helpers { Names, define }
import ./model { Action, Logged, TableIndex, act, converted }

// Returns each key and place that's patched, sorted. `defined` has every key that was passed to
// `define`, in any table.
fn patches(table: Names, defined: Set<Text>) -> List<(Text, Int)> {
  var patched = List<(Text, Int)>()
  for key in defined {
    if table.status(key) != :complete { continue }
    for use in table.uses(key) { patched.push((key, use.at)) }
  }

  patched.sorted()
}

test "a place is patched though its key was announced by another table" {
  var first = Names.new(), second = Names.new()
  first.use("nest", 1)
  define(edit first, "straw", 2)
  second.use("straw", 11)
  define(edit second, "nest", 12)
  if each(false, true) { swap(edit first, edit second) }
  expect first.add_table(edit second).is_empty()
  expect patches(first, Set.of(["straw", "nest"])) == [("nest", 1), ("straw", 11)]
}

test "a place is patched though its key was announced earlier, but only if the key is complete" {
  var table = Names.new()
  table.use("straw", 1)
  define(edit table, "straw", 2)
  define(edit table, "nest", 3, "straw@3")
  table.use("nest", 4)
  table.use("fox", 5)
  define(edit table, "barn", 6, "fox@6")
  table.use("barn", 7)
  expect patches(table, Set.of(["straw", "nest", "barn"]))
    == [("nest", 4), ("straw", 1), ("straw", 3)]
}

const all_names: List<Text> = ["a", "b", "c", "d", "e", "f"]

test "each place of a complete key is patched once, and no other, after any history" (
  actions: List<(TableIndex, Action)>,
) {
  var tables = List.filled(3, Logged<Text, Text>.new(all_names)), defined = Set<Text>()
  for n, (index, action) in actions {
    if action is :step(:define(definition)) { defined.add(all_names[definition.key]) }

    // No two steps share a place, so one that's patched twice can't hide one that's missed.
    act(edit tables, index, action, step => {
      converted(step, key => copy all_names[key], value => "{value}", line => 10 * n + line)
    })
  }

  for logged in tables {
    places = logged.history.complete_keys()
      .flat_map(key => { logged.history.uses(key).map(use => (copy key, use.at)) })

    expect patches(logged.table, defined) == places.sorted()
  }
}
