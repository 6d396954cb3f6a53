// Examples of adding one table to another. "b@3" is a mention of b at place 3.
import forwardrefs { Conflict, Duplicate, Missing, Table, Use }
import ./helpers { Deed, Names, define, lines, mentions, refusal }

fn farm_and_nest<V: Owned>(value_of: fn(Str) -> V) -> (Table<Text, V, Int>, Table<Text, V, Int>) {
  var first = Table<Text, V, Int>.new(), second = Table<Text, V, Int>.new()
  _ = first.define("straw", value_of("straw"), 1)
  _ = first.define("farm", value_of("farm"), 2, mentions("nest@2"))
  _ = second.define("nest", value_of("nest"), 11, mentions("straw@11"))
  (first, second)
}

test "each table's definitions complete the other's entries" {
  var (first, second) = farm_and_nest(key => "the {key}")
  expect first.add_table(edit second) == [["nest"], ["farm"]]
  expect first.defined_at("nest") == 11
  expect first.uses("straw") == [Use { at: 11, by: Frozen.of(Text("nest")) }]
  expect first.finish().into_list()
    == [("farm", "the farm"), ("nest", "the nest"), ("straw", "the straw")]
  expect lines(second.finish_partial()).is_empty()
}

test "adding a table moves values that can't be copied" {
  var (first, second) = farm_and_nest(key => Deed { name: key })
  expect first.add_table(edit second) == [["nest"], ["farm"]]
  expect first.finish().map((_, deed) => copy deed.name) == ["farm", "nest", "straw"]
}

test "a cycle across two tables is announced together, whichever is added" {
  var first = Names.new(), second = Names.new()
  define(edit first, "hen", 1, "egg@1")
  define(edit second, "egg", 11, "hen@11")
  if each(false, true) { swap(edit first, edit second) }
  expect first.add_table(edit second) == [["egg", "hen"]]
  expect first.finish().keys() == ["egg", "hen"]
}

fn barn() -> Names {
  var table = Names.new()
  define(edit table, "barn", 1, "cow@1")
  table.use("hay", 2)
  table
}

fn cow() -> Names {
  var table = Names.new()
  define(edit table, "cow", 11, "hay@11 hay@12")
  table.use("fox", 13)
  table
}

test "what neither table defines is still waited for" {
  var table = barn(), second = cow()
  expect table.add_table(edit second).is_empty()
  expect table.missing()
    == [Missing { key: "fox", places: [13] }, Missing { key: "hay", places: [2, 11, 12] }]
  expect table.uses("hay")[0] == Use { at: 2 }
  expect table.why_waiting("barn") == mentions("cow@1 hay@11")
  expect table.holds_back("hay") == ["barn", "cow"]

  expect define(edit table, "hay", 20) == [["hay"], ["cow"], ["barn"]]
  expect lines(table.finish_partial())
    == ["barn: the barn", "cow: the cow", "hay: the hay", "no fox at [13]"]
}

fn expect_same_answers(table: Names, expected: Names) {
  for key in ["barn", "cow", "fox", "hay"] {
    expect table.status(key) == expected.status(key) and table.uses(key) == expected.uses(key)
    expect table.waits_for(key) == expected.waits_for(key)
    expect table.holds_back(key) == expected.holds_back(key)
    expect table.why_waiting(key) == expected.why_waiting(key)
  }

  expect (copy table).finish_partial() == (copy expected).finish_partial()
}

test "adding an empty table changes no answer" {
  var table = barn(), empty = Names.new()
  expect table.add_table(edit empty).is_empty()
  expect_same_answers(table, barn())
}

test "an empty table takes on the answers of one that's added to it" {
  var table = Names.new(), second = cow()
  expect table.add_table(edit second).is_empty()
  expect table.waits_for("cow") == ["hay"]
  expect table.missing()
    == [Missing { key: "fox", places: [13] }, Missing { key: "hay", places: [11, 12] }]
  expect_same_answers(table, cow())
}

test "what the second table has announced isn't announced again" {
  var table = barn(), second = cow()
  expect define(edit second, "hay", 14, "cow@14") == [["cow", "hay"]]
  expect table.add_table(edit second) == [["barn"]]
  expect table.status("cow") == :complete and table.status("hay") == :complete
}

test "keys that both tables define are reported with both locations, and neither table changes" {
  var table = barn(), second = cow()
  define(edit table, "cow", 3)
  define(edit second, "barn", 14)
  (table_before, second_before) = (copy table, copy second)
  duplicates: List<Duplicate<Text, Int>> = [
    Duplicate { key: "barn", first: 1, second: 14 },
    Duplicate { key: "cow", first: 3, second: 11 },
  ]

  expect table.add_table(edit second) fails Conflict { duplicates }
  expect_same_answers(table, table_before)
  expect_same_answers(second, second_before)
  expect "{Conflict { duplicates }}"
    == "barn is defined at 1, and again at 14; cow is defined at 3, and again at 11"
}

test "a refused addition loses no value that can't be copied" {
  var (first, second) = farm_and_nest(key => Deed { name: key })
  _ = second.define("straw", Deed { name: "other straw" }, 12)
  expect first.add_table(edit second) fails _
  expect first.get("straw")?.name == "straw" and first.get("nest") is none
  expect second.finish().map((_, deed) => copy deed.name) == ["nest", "other straw"]
}

test "a cycle through three tables is announced by the addition that closes it" {
  var first = Names.new(), second = Names.new(), third = Names.new()
  define(edit first, "hen", 1, "egg@1")
  define(edit second, "egg", 11, "chick@11")
  define(edit third, "chick", 21, "hen@21")
  expect second.add_table(edit third).is_empty()
  expect second.holds_back("hen") == ["chick", "egg"]
  expect first.add_table(edit second) == [["chick", "egg", "hen"]]
}

test "a table that an addition has emptied can be used again" {
  var first = Names.new(), second = Names.new()
  define(edit first, "a", 1, "b@1")
  define(edit second, "b", 11)
  expect first.add_table(edit second) == [["a"]]
  expect define(edit second, "b", 12) == [["b"]]
  expect refusal(() => first.add_table(edit second)) == "b is defined at 11, and again at 12"
  expect first.finish().keys() == ["a", "b"] and second.finish().keys() == ["b"]
}

test "a copy of a table goes its own way, and can't be added to the original" {
  var original = Names.new()
  define(edit original, "a", 1, "b@1")
  var copied = copy original
  expect define(edit copied, "b", 2) == [["b"], ["a"]]
  expect original.status("a") == :waiting
  expect original.missing() == [Missing { key: "b", places: [1] }]
  expect refusal(() => original.add_table(edit copied)) == "a is defined at 1, and again at 1"
  expect define(edit original, "b", 3) == [["b"], ["a"]]
}
