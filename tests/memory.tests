// Checks that a call's memory grows only with its text and its result. A test fails if the work
// inside `tasks.isolated` goes over its limit.

import indentation
import tasks

test "a blank line's tabs aren't written out as spaces" {
  text = "a\n" + "\t".repeat(10_000) + "\nb\n"
  limits = tasks.Limits { memory: 8 << 20 }
  expect tasks.isolated(limits, () => indentation.convert(text, :spaces, 16_384)) == text
}
