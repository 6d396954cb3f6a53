// Examples of why entries wait. A place is a number, and "b@3" is a mention of b at place 3.
import forwardrefs { Mention, Table }
import ./helpers { Deed, Names, define, lines, mentions }

fn expect_no_answers(table: Names, key: Str) {
  expect table.waits_for(key).is_empty()
  expect table.holds_back(key).is_empty()
  expect table.why_waiting(key).is_empty()
}

fn farm<V: Owned>(value_of: fn(Str) -> V) -> Table<Text, V, Int> {
  var table = Table<Text, V, Int>.new()
  _ = table.define("straw", value_of("straw"), 1)
  _ = table.define("nest", value_of("nest"), 2, mentions("straw@2"))
  _ = table.define("barn", value_of("barn"), 3, mentions("cow@3"))
  _ = table.define("cow", value_of("cow"), 4, mentions("hay@4 straw@4"))
  table.use("fox", 5)
  table
}

test "a missing key holds back all that leads to it, and nothing else" {
  table = farm(key => "the {key}")
  expect table.waits_for("barn") == ["hay"]
  expect table.why_waiting("barn") == mentions("cow@3 hay@4")
  expect table.holds_back("hay") == ["barn", "cow"]
  expect table.holds_back("fox").is_empty() and table.holds_back("cow").is_empty()
  expect_no_answers(table, "nest")
  expect lines(table.finish_partial()) == [
    "nest: the nest",
    "straw: the straw",
    "barn@3: the barn, by cow@3 to hay",
    "cow@4: the cow, by hay@4 to hay",
    "no fox at [5]",
    "no hay at [4]",
  ]
}

test "an empty table's partial finish is empty" {
  expect lines(Names.new().finish_partial()).is_empty()
}

test "a partial finish gives back values that can't be copied" {
  partial = farm(key => Deed { name: key }).finish_partial()
  expect partial.complete.map((_, deed) => copy deed.name) == ["nest", "straw"]
  expect partial.held_back.map(held => copy held.value.name) == ["barn", "cow"]
}

test "the answers follow the table as it grows" {
  var table = Names.new()
  define(edit table, "a", 1, "b@1 z@2")
  define(edit table, "b", 3, "c@3")
  expect table.waits_for("a") == ["c", "z"] and table.why_waiting("a") == mentions("z@2")
  expect table.holds_back("c") == ["a", "b"] and table.holds_back("z") == ["a"]

  expect define(edit table, "z", 4) == [["z"]]
  expect table.waits_for("a") == ["c"] and table.why_waiting("a") == mentions("b@1 c@3")
  expect table.holds_back("z").is_empty()
}

test "ties go to the key and then the place that sort first, in any order of definitions" {
  var table = Names.new()
  for key in each("abc", "acb", "bac", "bca", "cab", "cba").chars {
    match key {
      'a' => define(edit table, "a", 1, "c@2 b@9 b@7")
      'b' => define(edit table, "b", 3, "y@3")
      else => define(edit table, "c", 4, "x@4")
    }
  }

  expect table.waits_for("a") == ["x", "y"] and table.why_waiting("a") == mentions("b@7 y@3")
  expect lines(table.finish_partial()) == [
    "a@1: the a, by b@7 to y",
    "b@3: the b, by y@3 to y",
    "c@4: the c, by x@4 to x",
    "no x at [4]",
    "no y at [3]",
  ]
}

test "a cycle waits for what's outside it" {
  var table = Names.new()
  define(edit table, "hen", 1, "hen@1 egg@2")
  define(edit table, "egg", 3, "hen@3 nest@4")
  expect table.waits_for("hen") == ["nest"] and table.waits_for("egg") == ["nest"]
  expect table.why_waiting("hen") == mentions("egg@2 nest@4")
  expect table.why_waiting("egg") == mentions("nest@4")
  expect table.holds_back("nest") == ["egg", "hen"]

  expect define(edit table, "nest", 5) == [["nest"], ["egg", "hen"]]
  for key in ["egg", "hen", "nest"] { expect_no_answers(table, key) }
  expect lines(table.finish_partial()) == ["egg: the egg", "hen: the hen", "nest: the nest"]
}

test "a refused definition leaves nothing to wait for" {
  var table = Names.new()
  _ = table.define("a", "first", 1, mentions("b@1"))
  expect table.define("a", "second", 2, mentions("c@2")) fails _
  expect table.waits_for("a") == ["b"]
  expect_no_answers(table, "c")
  expect lines(table.finish_partial()) == ["a@1: first, by b@1 to b", "no b at [1]"]
}

test "a step's place is in its own definition, whoever else asked for the key" {
  var table = Names.new()
  table.use("z", 1)
  define(edit table, "a", 2, "z@3")
  define(edit table, "b", 7, "z@9 a@4 z@8 z@10")
  define(edit table, "c", 5, "z@5")
  table.use("z", 6)
  expect table.why_waiting("b") == mentions("z@8")
}

test "the empty text is a key like any other" {
  var table = Names.new()
  define(edit table, "a", 1, "a@1 z@2 @3")
  expect table.waits_for("a") == ["", "z"]
  expect table.why_waiting("a") == [Mention { key: "", at: 3 }]
  expect define(edit table, "", 4) == [[""]]
  expect table.why_waiting("a") == mentions("z@2")
}
