// In these tests a location is a line number.
type Names = Table<Text, Text, Int>

fn mention(key: Str, at: Int) -> Mention<Text, Int> { Mention { key, at } }

test "a key can be used before it's defined" {
  var table = Names.new()
  table.use("intro", 1)
  expect table.get("intro") is none and table.defined_at("intro") is none

  table.define("intro", "Hello", 2)
  expect table.get("intro") == "Hello" and table.defined_at("intro") == 2
}

test "a key's uses say where they were, and in which definition" {
  var table = Names.new()
  table.use("logo", 9)
  table.define("page", "Home", 2, [mention("logo", 3), mention("logo", 3)])
  table.define("logo", "A heron", 4)
  table.use("logo", 5)
  expect table.uses("logo")
    == [Use { at: 9 }, Use { at: 3, by: "page" }, Use { at: 3, by: "page" }, Use { at: 5 }]

  expect table.uses("page").is_empty() and table.uses("unheard of").is_empty()
}

test "a second definition reports both locations, and changes nothing" {
  var table = Names.new()
  table.define("intro", "Hello", 1)
  before = copy table
  expect table.define("intro", each("Hello", "Goodbye"), 7, [mention("logo", 8)]) fails Duplicate {
    key: "intro",
    first: 1,
    second: 7,
  }

  expect table == before
}

expect "{Duplicate { key: "intro", first: 1, second: 7 }}"
  == "intro is defined at 1, and again at 7"

test "an empty table finishes with an empty map" { expect Names.new().finish().is_empty() }

test "finishing gives every definition, sorted by key" {
  var table = Names.new()
  table.use("page", 1)
  table.define("page", "Home", 2, [mention("logo", 3)])
  table.define("unused", "Spare", 4)
  table.define("logo", "A heron", 5)
  expect table.finish().into_list() == [("logo", "A heron"), ("page", "Home"), ("unused", "Spare")]
}

test "finishing early gives each missing key, with every place that asked for it" {
  var table = Names.new()
  table.use("title", 9)
  table.define("page", "Home", 1, [mention("title", 2), mention("logo", 3), mention("page", 4)])
  table.define("cover", "Front", 2, [mention("title", 2)])
  table.use("title", 2)
  missing: List<Missing<Text, Int>> = [
    Missing { key: "logo", places: [3] },
    Missing { key: "title", places: [2, 2, 2, 9] },
  ]

  expect table.missing() == missing
  _ = table.finish() catch unresolved {
    expect unresolved.missing == missing
    expect "{unresolved}"
      == "logo isn't defined, but is used at 3; title isn't defined, but is used at 2, 2, 2, 9"
    return
  }

  panic("it finished")
}
