// Patches places in the way that README.md gives. "b@3" is a mention of b at place 3.
import ./helpers { Names, define }

// Returns each key and place that's patched, sorted. `defined` has every key that was passed to
// `define`, in any table.
fn patches(table: Names, defined: Set<Text>) -> List<(Text, Int)> {
  var patched = List<(Text, Int)>()
  for key in defined {
    if table.status(key) != :complete { continue }
    for use in table.uses(key) { patched.push((key, use.at)) }
  }

  patched.sorted()
}

test "a place is patched though its key was announced by another table" {
  var first = Names.new(), second = Names.new()
  first.use("nest", 1)
  define(edit first, "straw", 2)
  second.use("straw", 11)
  define(edit second, "nest", 12)
  if each(false, true) { swap(edit first, edit second) }
  expect first.add_table(edit second).is_empty()
  expect patches(first, Set.of(["straw", "nest"])) == [("nest", 1), ("straw", 11)]
}

test "a place is patched though its key was announced earlier, but only if the key is complete" {
  var table = Names.new()
  table.use("straw", 1)
  define(edit table, "straw", 2)
  define(edit table, "nest", 3, "straw@3")
  table.use("nest", 4)
  table.use("fox", 5)
  define(edit table, "barn", 6, "fox@6")
  table.use("barn", 7)
  expect patches(table, Set.of(["straw", "nest", "barn"]))
    == [("nest", 4), ("straw", 1), ("straw", 3)]
}

// With so few keys, steps often repeat a definition, and tables often can't be added.
type Name = a | b | c | d | e
type Step = use(Name) | define(Name, List<Name>) | add_next | add_previous
type FileIndex = Int where 0 <= it <= 2

// A table, beside a plain log of what it has accepted.
type File {
  table: Names = Names.new(),
  places: List<(Text, Int)> = [],
  definitions: List<(Text, List<Text>)> = [],
}

fn File.use(edit self, key: Str, at: Int) {
  @table.use(key, at)
  @places.push((key, at))
}

fn File.define(edit self, key: Str, at: Int, others: List<Text>) {
  define(edit @table, key, at, others.map(other => "{other}@{at}").join(" ")) catch _ { return }
  for other in others { @places.push((other, at)) }
  @definitions.push((key, others))
}

fn File.add(edit self, edit other: File) {
  _ = @table.add_table(edit other.table) catch _ { return }
  @places.append(replace(edit other.places, []))
  @definitions.append(replace(edit other.definitions, []))
}

// Starts from the definitions, and drops any that mentions a key that isn't left.
fn File.complete_keys(self) -> List<Text> {
  var left = copy @definitions
  for _ in @definitions {
    left = left.filter(((_, others)) => others.all(other => left.any(((key, _)) => key == other)))
  }

  left.map(((key, _)) => copy key)
}

test "each place of a complete key is patched once, and no other, after any history" (
  steps: List<(FileIndex, Step)>,
) {
  var files = List.filled(3, File {}), defined = Set<Text>()
  for at, (index, step) in steps {
    match step {
      :use(key) => files[index].use(key.name, at)
      :define(key, others) => {
        defined.add(key.name)
        files[index].define(key.name, at, others.map(other => Text(other.name)))
      }
      :add_next => files.edit_two(index, (index + 1) % 3, (a, b) => a.add(edit b))
      :add_previous => files.edit_two(index, (index + 2) % 3, (a, b) => a.add(edit b))
    }
  }

  for file in files {
    complete = file.complete_keys()
    expect patches(file.table, defined)
      == file.places.filter(((key, _)) => complete.has(key)).sorted()
  }
}
