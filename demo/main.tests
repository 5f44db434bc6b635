import system { FakeLog, FakeStdout }

test "declared faults cost the drone only optional work, and a storm costs it outputs" {
  var stdout = FakeStdout.new()
  code = with Console = edit stdout, Log = FakeLog.new() { main() }
  expect code == 0

  printed = stdout.out.utf8_lossy()
  [_, calm, declared, storm] = printed.split_text("\n\n").list() else panic("three flights")
  expect calm.contains("1800 finished, 0 dropped") and calm.contains("corrections    0\n")
  expect declared.contains("15600 released, 15600 published")
  expect declared.contains("corrections    218\n") and declared.ends_with("wrong commands 0")
  expect declared.contains("1759 finished, 41 dropped")
  expect storm.contains("withheld       642 with no match")
}
