// Checks that a table's memory follows the size of what it's given.
import forwardrefs { Mention, Table }
import tasks

test "a long key isn't stored again for each of its definition's mentions" {
  // A document of 60 KB could say this. A copy of the key for each mention would take 400 MB.
  count = tasks.isolated(limits: tasks.Limits { memory: 16 << 20 }, () => {
    var table = Table<Text, Int, Int>.new()
    mentions = List.filled_by(20_000, at => Mention<Text, Int> { key: "a", at })
    _ = table.define("k".repeat(20_000), 0, 0, mentions)
    table.uses("a").size
  })

  expect count == 20_000
}
