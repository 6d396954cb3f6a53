// Gets the table proved for the types that are hardest on its claims. An importer that has claims
// of its own proves the table's again for its types, and can't mend one that fails.
//
// A generic function is only proved for the types that it's called with, so each type below is put
// through every function of the table. test/proved_types.sh checks that none is left out.

part of proved

// A float may not equal itself, and the prover needs help to see that lists are in a total order.
pub fn lists_and_floats(sample: Sample<List<Text>, F64, F64>) -> Bool {
  claim succeeds and result

  sample.passes_every_call()
}

// The order of these keys is the hardest for the prover.
pub fn tuples_with_a_list(sample: Sample<(List<Text>, ()), F64, F64>) -> Bool {
  claim succeeds and result

  sample.passes_every_call()
}

// The prover needs help to see that one of these keys can stand in for another that's equal to it.
pub fn tuples_with_an_empty_tuple(sample: Sample<(Text, ()), Int, Int>) -> Bool {
  claim succeeds and result

  sample.passes_every_call()
}

// The prover can't follow some closures that return this key.
pub fn the_empty_tuple(sample: Sample<(), Int, Int>) -> Bool {
  claim succeeds and result

  sample.passes_every_call()
}

// Any definition, and any table.
pub data Sample<K: Key + Ordered + Copy + Owned, V: Copy + Owned, L: Ordered + Copy + Owned> {
  key: K,
  value: V,
  at: L,
  mentions: List<Mention<K, L>>,
  table: Table<K, V, L>,
}

fn Sample.passes_every_call(self) -> Bool {
  claim succeeds and result

  takes_definition(@key, @value, @at, @mentions) and is_taken_in(@table, @key)
}

// Whether a new table accepts a definition, and its answers about that key agree.
fn takes_definition<K: Key + Ordered + Copy + Owned, V: Copy + Owned, L: Ordered + Copy + Owned>(
  key: K,
  value: V,
  at: L,
  mentions: [Mention<K, L>],
) -> Bool {
  claim succeeds and result

  var table = Table<K, V, L>.new()
  _ = define(edit table, key, value, at, mentions)
  table.use(key, at)
  if table.status(key) == :undefined or table.uses(key).is_empty() { return false }
  if table.get(key) is none or table.defined_at(key) is none { return false }
  if table.waits_for(key).is_empty() != table.why_waiting(key).is_empty() { return false }
  if not table.holds_back(key).is_empty() { return false }
  if (copy table).finish_partial().complete.has(key) != (table.status(key) == :complete) {
    return false
  }

  values = table.finish() catch _ { return true }
  values.has(key)
}

// Whether a new table takes in another, and announces nothing again.
fn is_taken_in<K: Key + Ordered + Copy + Owned, V: Owned, L: Ordered + Copy + Owned>(
  take other: Table<K, V, L>,
  key: K,
) -> Bool {
  claim succeeds and result

  var table = Table<K, V, L>.new()
  (was_defined, was_complete) = (other.get(key) is not none, other.status(key) == :complete)
  groups = table.add_table(edit other)
  (table.get(key) is not none) == was_defined
    and not (was_complete and groups.any(group => group.has(key)))
}

// `define` doesn't claim this itself, but an importer can rely on its following from what it does.
fn define<K: Key + Ordered + Copy + Owned, V: Owned, L: Ordered + Copy + Owned>(
  edit table: Table<K, V, L>,
  key: K,
  take value: V,
  at: L,
  mentions: [Mention<K, L>],
) -> List<List<K>> {
  claim if succeeds { table.puts_dependencies_first(result, old table) }

  table.define(key, value, at, mentions)
}
