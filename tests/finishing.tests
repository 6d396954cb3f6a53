// Examples of finishing. "b@3" is a mention of b at place 3.
import forwardrefs { Missing, Table }
import ./helpers { Names, mentions }

test "an empty table finishes with an empty map" { expect Names.new().finish().is_empty() }

test "finishing gives every definition, sorted by key" {
  var table = Names.new()
  table.use("page", 1)
  _ = table.define("page", "Home", 2, mentions("logo@3"))
  _ = table.define("unused", "Spare", 4)
  _ = table.define("logo", "A heron", 5)
  expect table.finish().into_list() == [("logo", "A heron"), ("page", "Home"), ("unused", "Spare")]
}

test "finishing early gives each missing key, with every place that asked for it" {
  var table = Names.new()
  table.use("title", 9)
  _ = table.define("page", "Home", 1, mentions("title@2 logo@3 page@4"))
  _ = table.define("cover", "Front", 2, mentions("title@2"))
  table.use("title", 2)
  missing: List<Missing<Text, Int>> = [
    Missing { key: "logo", places: [3] },
    Missing { key: "title", places: [2, 2, 2, 9] },
  ]

  expect table.missing() == missing
  _ = table.finish() catch unresolved {
    expect unresolved.missing == missing
    expect "{unresolved}"
      == "logo isn't defined, but is used at 3; title isn't defined, but is used at 2, 2, 2, 9"
    return
  }

  panic("it finished")
}

fn numbers(has_broken_entry: Bool) -> Table<Text, Int, Int> {
  var table = Table<Text, Int, Int>.new()
  _ = table.define("b", 2, 1, mentions("a@1"))
  _ = table.define("a", 1, 2)
  if has_broken_entry { _ = table.define("c", 3, 3, mentions("x@3")) }
  table
}

const finished = numbers(false).finish()
const partly_finished = numbers(true).finish_partial().complete

test "the map from either finish can be a constant" {
  expect finished.map((key, value) => "{key} is {value}") == ["a is 1", "b is 2"]
  expect partly_finished.map((key, value) => "{key} is {value}") == ["a is 1", "b is 2"]
}
