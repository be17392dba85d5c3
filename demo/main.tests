import system { FakeStdout }

test "the pasted loop ends up inside the function, and stays there" {
  var stdout = FakeStdout.new()
  code = with Console = edit stdout { main() }
  expect code == 0
  expect stdout.out.utf8_lossy().lines() == [
    "def greet(names):",
    "--->print(\"Hello\")",
    "--->for name in names:",
    "--->--->print(name,",
    "--->--->      end=\" \")",
    "",
    "Can't move the loop: the line at index 2 would change its parent",
  ]
}
