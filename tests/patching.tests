// Patches places in the way that README.md gives. "b@3" is a mention of b at place 3.
import ./examples { Names, define }

// A table, with the keys and places that have been patched.
type Importer { table: Names = Names.new(), patched: List<(Text, Int)> = [] }

fn Importer.patch(edit self, groups: [List<Text>]) {
  for group in groups {
    for key in group {
      for use in @table.uses(key) { @patched.push((key, use.at)) }
    }
  }
}

fn Importer.use(edit self, key: Str, at: Int) {
  if @table.use(key, at) == :complete { @patched.push((key, at)) }
}

fn Importer.define(edit self, key: Str, at: Int, mentioned: Str = "") {
  @patch(define(edit @table, key, at, mentioned))
}

fn Importer.add(edit self, edit other: Importer) -> ignorable List<List<Text>> {
  groups = @table.add_table(edit other.table)
  @patched.append(replace(edit other.patched, []))
  @patch(groups)
  groups
}

// Returns each key and place that's patched, sorted.
fn Importer.patches(self) -> List<(Text, Int)> { @patched.sorted() }

test "a place is patched though its key was announced by another table" {
  var first = Importer {}, second = Importer {}
  first.use("nest", 1)
  first.define("straw", 2)
  second.use("straw", 11)
  second.define("nest", 12)
  if each(false, true) { swap(edit first, edit second) }
  expect first.add(edit second).is_empty()
  expect first.patches() == [("nest", 1), ("straw", 11)]
}

test "a place is patched though its key was announced earlier, but only if the key is complete" {
  var importer = Importer {}
  importer.use("straw", 1)
  importer.define("straw", 2)
  importer.define("nest", 3, "straw@3")
  importer.use("nest", 4)
  importer.use("fox", 5)
  importer.define("barn", 6, "fox@6")
  importer.use("barn", 7)
  expect importer.patches() == [("nest", 4), ("straw", 1), ("straw", 3)]
}
