// This looks inside the table. The tests that see it as an importer does are in tests/.

test "a second definition reports both locations, and changes nothing" {
  var table = Table<Text, Text, Int>.new()
  _ = table.define("intro", "Hello", 1)
  before = copy table
  logo = Mention<Text, Int> { key: "logo", at: 8 }
  expect table.define("intro", each("Hello", "Goodbye"), 7, [logo]) fails Duplicate {
    key: "intro",
    first: 1,
    second: 7,
  }

  expect table.slots == before.slots and table.tracker.size() == before.tracker.size()
  expect table.status("intro") == :complete
}
