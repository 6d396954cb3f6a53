// Patches places in the way that README.md gives. "b@3" is a mention of b at place 3.
import ./examples { Names, define }

// A table, with the keys and places that have been patched.
type Importer { table: Names = Names.new(), patched: List<(Text, Int)> = [] }

fn Importer.patch(edit self, groups: [List<Text>]) {
  for group in groups {
    for key in group {
      for use in @table.uses(key) { @patched.push((key, use.at)) }
    }
  }
}

fn Importer.use(edit self, key: Str, at: Int) {
  if @table.use(key, at) == :complete { @patched.push((key, at)) }
}

fn Importer.define(edit self, key: Str, at: Int, mentioned: Str = "") {
  @patch(define(edit @table, key, at, mentioned))
}

fn Importer.add(edit self, edit other: Importer) -> ignorable List<List<Text>> {
  groups = @table.add_table(edit other.table)
  @patched.append(replace(edit other.patched, []))
  @patch(groups)
  groups
}

// Returns each key and place that's patched, sorted.
fn Importer.patches(self) -> List<(Text, Int)> { @patched.sorted() }

test "a place is patched though its key was announced by another table" {
  var first = Importer {}, second = Importer {}
  first.use("nest", 1)
  first.define("straw", 2)
  second.use("straw", 11)
  second.define("nest", 12)
  if each(false, true) { swap(edit first, edit second) }
  expect first.add(edit second).is_empty()
  expect first.patches() == [("nest", 1), ("straw", 11)]
}

test "a place is patched though its key was announced earlier, but only if the key is complete" {
  var importer = Importer {}
  importer.use("straw", 1)
  importer.define("straw", 2)
  importer.define("nest", 3, "straw@3")
  importer.use("nest", 4)
  importer.use("fox", 5)
  importer.define("barn", 6, "fox@6")
  importer.use("barn", 7)
  expect importer.patches() == [("nest", 4), ("straw", 1), ("straw", 3)]
}

// With so few keys, steps often repeat a definition, and tables often can't be added.
type Name = a | b | c | d | e
type Step = use(Name) | define(Name, List<Name>) | add_next | add_previous
type FileIndex = Int where 0 <= it <= 2

// An importer, beside a plain log of what its table has accepted.
type File {
  importer: Importer = Importer {},
  places: List<(Text, Int)> = [],
  definitions: List<(Text, List<Text>)> = [],
}

fn File.use(edit self, key: Str, at: Int) {
  @importer.use(key, at)
  @places.push((key, at))
}

fn File.define(edit self, key: Str, at: Int, others: List<Text>) {
  @importer.define(key, at, others.map(other => "{other}@{at}").join(" ")) catch _ { return }
  for other in others { @places.push((other, at)) }
  @definitions.push((key, others))
}

fn File.add(edit self, edit other: File) {
  @importer.add(edit other.importer) catch _ { return }
  @places.append(replace(edit other.places, []))
  @definitions.append(replace(edit other.definitions, []))
}

// Starts from the definitions, and drops any that mentions a key that isn't left.
fn File.complete_keys(self) -> List<Text> {
  var left = copy @definitions
  for _ in @definitions {
    left = left.filter(((_, others)) => others.all(other => left.any(((key, _)) => key == other)))
  }

  left.map(((key, _)) => copy key)
}

test "each place of a complete key is patched once, and no other, after any history" (
  steps: List<(FileIndex, Step)>,
) {
  var files = List.filled(3, File {})
  for at, (index, step) in steps {
    match step {
      :use(key) => files[index].use(key.name, at)
      :define(key, others) => files[index].define(key.name, at, others.map(n => Text(n.name)))
      :add_next => files.edit_two(index, (index + 1) % 3, (a, b) => a.add(edit b))
      :add_previous => files.edit_two(index, (index + 2) % 3, (a, b) => a.add(edit b))
    }
  }

  for file in files {
    complete = file.complete_keys()
    expect file.importer.patches() == file.places.filter(((key, _)) => complete.has(key)).sorted()
  }
}
