import system { FakeLog, FakeStdout }

test "the demo finds that any expression divided by itself goes wrong" {
  var stdout = FakeStdout.new()
  code = with Console = edit stdout, Log = FakeLog.new() { main() }
  expect code == 0
  lines = stdout.out.utf8_lossy().lines().map(line => "{line}")
  expect lines[1] == "add(?a, div(?b, ?b)) where ?a is any expression, ?b is any expression"
  expect lines.has("  add(2, div(sub(6, 2), sub(5, 2))) passes: each ?b must be the same")
  expect lines.last_items(2) == ["Not shown to matter:", "  the root must be add(_, _)"]
}
