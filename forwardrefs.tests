// In these tests a location is a line number.
type Names = Table<Text, Text, Int>

fn mention(key: Str, at: Int) -> Mention<Text, Int> { Mention { key, at } }

test "a key can be used before it's defined" {
  var table = Names.new()
  table.use("intro", 1)
  expect table.get("intro") is none and table.defined_at("intro") is none

  _ = table.define("intro", "Hello", 2)
  expect table.get("intro") == "Hello" and table.defined_at("intro") == 2
}

test "a key's uses say where they were, and in which definition" {
  var table = Names.new()
  table.use("logo", 9)
  _ = table.define("page", "Home", 2, [mention("logo", 3), mention("logo", 3)])
  _ = table.define("logo", "A heron", 4)
  table.use("logo", 5)
  by = Frozen.of(Text("page"))
  expect table.uses("logo") == [Use { at: 9 }, Use { at: 3, by }, Use { at: 3, by }, Use { at: 5 }]
  expect table.uses("logo")[1].by is some(key) and table.get(key) == "Home" and key.value == "page"

  expect table.uses("page").is_empty() and table.uses("unheard of").is_empty()
}

test "a second definition reports both locations, and changes nothing" {
  var table = Names.new()
  _ = table.define("intro", "Hello", 1)
  before = copy table
  expect table.define("intro", each("Hello", "Goodbye"), 7, [mention("logo", 8)]) fails Duplicate {
    key: "intro",
    first: 1,
    second: 7,
  }

  expect table.slots == before.slots and table.tracker.size() == before.tracker.size()
  expect table.status("intro") == :complete
}

expect "{Duplicate { key: "intro", first: 1, second: 7 }}"
  == "intro is defined at 1, and again at 7"

test "an empty table finishes with an empty map" { expect Names.new().finish().is_empty() }

test "finishing gives every definition, sorted by key" {
  var table = Names.new()
  table.use("page", 1)
  _ = table.define("page", "Home", 2, [mention("logo", 3)])
  _ = table.define("unused", "Spare", 4)
  _ = table.define("logo", "A heron", 5)
  expect table.finish().into_list() == [("logo", "A heron"), ("page", "Home"), ("unused", "Spare")]
}

test "finishing early gives each missing key, with every place that asked for it" {
  var table = Names.new()
  table.use("title", 9)
  _ = table.define("page", "Home", 1, [mention("title", 2), mention("logo", 3), mention("page", 4)])
  _ = table.define("cover", "Front", 2, [mention("title", 2)])
  table.use("title", 2)
  missing: List<Missing<Text, Int>> = [
    Missing { key: "logo", places: [3] },
    Missing { key: "title", places: [2, 2, 2, 9] },
  ]

  expect table.missing() == missing
  _ = table.finish() catch unresolved {
    expect unresolved.missing == missing
    expect "{unresolved}"
      == "logo isn't defined, but is used at 3; title isn't defined, but is used at 2, 2, 2, 9"
    return
  }

  panic("it finished")
}

// Defines a key that mentions some others, and returns what's announced.
fn define(edit table: Names, key: Str, others: [Str]) -> List<List<Text>> {
  table.define(key, "", 0, others.map(other => mention(other, 0)))
}

test "an entry that mentions nothing, or only itself, is announced at once" {
  var table = Names.new()
  expect define(edit table, "leaf", []) == [["leaf"]]
  expect define(edit table, "list", ["list", "leaf"]) == [["list"]]
}

test "the definition at the end of a chain announces all of it, from that end" {
  var table = Names.new()
  expect define(edit table, "book", ["page"]).is_empty()
  expect define(edit table, "page", ["logo"]).is_empty()
  expect table.status("book") == :waiting and table.status("logo") == :undefined
  expect define(edit table, "logo", []) == [["logo"], ["page"], ["book"]]
  expect table.status("book") == :complete and table.status("unheard of") == :undefined
}

test "entries that refer to each other are announced together, once nothing holds them back" {
  var table = Names.new()
  expect define(edit table, "hen", ["nest", "egg"]).is_empty()
  expect define(edit table, "farm", ["hen"]).is_empty()
  expect define(edit table, "egg", ["hen"]).is_empty()
  expect define(edit table, "nest", []) == [["nest"], ["egg", "hen"], ["farm"]]
}

test "a use says whether there's an announcement still to wait for" {
  var table = Names.new()
  expect table.use("page", 1) == :undefined
  _ = define(edit table, "page", ["logo"])
  expect table.use("page", 2) == :waiting
  _ = define(edit table, "logo", [])
  expect table.use("page", 3) == :complete
}
