// Examples of finding each line's parent.

import indentation { parents }

test "a parent is the nearest earlier line that's indented less" {
  expect parents("a\n  b\n    c\n  d\ne", 4) == [none, some(0), some(1), some(0), none]
  expect parents("  a\n      b\n    c\n d", 4) == [none, some(0), some(0), none]
}

test "a blank line neither has a parent nor is one" {
  expect parents("a\n \n      \n  b\n", 4) == [none, none, none, some(0), none]
}

test "the tab width decides how tabs nest with spaces" {
  expect parents("    a\n\tb", 4) == [none, none]
  expect parents("    a\n\tb", 8) == [none, some(0)]
}

test "parents are found across every kind of ending, and after a byte order mark" {
  expect parents("\u{feff}a\r\tb\r\n  c\n", 4) == [none, some(0), some(0), none]
}
