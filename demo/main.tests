import system { FakeLog, FakeStdout }

test "the glossary is imported, and the draft's mistakes are reported" {
  var stdout = FakeStdout.new()
  with Console = edit stdout, Log = FakeLog.new() { main() }
  expect stdout.out.utf8_lossy().lines() == [
    "line 5 completes straw",
    "line 5 completes nest",
    "line 5 completes egg and hen",
    "line 5 completes farm",
    "imported 5 terms",
    "error: barn is defined at 1, and again at 3",
    "error: hay isn't defined, but is used at 1, 2",
  ]
}
