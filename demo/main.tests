import system { FakeLog, FakeStdout }

test "the glossary is imported, and the draft says why it left each term out" {
  var stdout = FakeStdout.new()
  with Console = edit stdout, Log = FakeLog.new() { main() }
  expect stdout.out.utf8_lossy().lines() == [
    "line 5 completes straw",
    "line 5 completes nest",
    "line 5 completes egg and hen",
    "line 5 completes farm",
    "imported 5 terms",
    "error: barn is defined at 1, and again at 3",
    "line 4 completes pond",
    "error: hay isn't defined, but is used at 1, 2",
    "left out barn: line 1 mentions hay, which isn't defined",
    "left out cow: line 2 mentions hay, which isn't defined",
    "left out milk: line 5 mentions cow, which leads to hay, which isn't defined",
    "imported 1 term of the draft",
  ]
}
