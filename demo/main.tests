import system { FakeLog, FakeStdout }

test "everyone gets pizza, and Dan is caught twice" {
  var stdout = FakeStdout.new()
  code = with Console = edit stdout, Log = FakeLog.new() { main() }
  expect code == 0

  printed = stdout.out.utf8_lossy()
  for name in ["Ann", "Bob", "Cat"] {
    expect printed.contains("{name} delivers Ann's #1: at seven")
    expect printed.contains("{name} delivers Dan's #0: pizza")
  }

  expect printed.contains("Cat notes that Dan proposed 'sushi' here and 'pizza' elsewhere")
  expect printed.contains("Ann notes that Dan said 'pizza' and then 'sushi'")
}
