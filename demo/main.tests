import system { FakeStdout }

test "the villager replans when her rod breaks, and learns what she can't have" {
  var stdout = FakeStdout.new()
  _ = with Console = edit stdout { main() }
  lines = stdout.out.utf8_lossy().lines().map(line => copy line)
  expect lines.size == 10
  expect lines[1].starts_with("  For a cost of 18:")
  expect lines[4].starts_with("  For a cost of 28:") and lines[4].contains("buy(rod)")
  expect lines[6] == "  She has to choose among [has(supper), has(pie)]."
  expect lines[9] == "  Nothing she can do gives her [has(pie)]."
}
