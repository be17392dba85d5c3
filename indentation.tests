test "converting keeps each line's column" {
  expect convert("a\n\tb\n\t  c\n", :spaces, 4) == "a\n    b\n      c\n"
  expect convert("a\n    b\n      c\n", :tabs, 4) == "a\n\tb\n\t  c\n"
  expect convert("  \ta\n \t \tb", :tabs, 8) == "\ta\n\t\tb"
  expect convert("   a", :tabs, 1) == "\t\t\ta"
}

test "converting leaves all but the indentation alone" {
  expect convert("\ta\tb\t\r\n\t\n\té\r\tc", :spaces, 2) == "  a\tb\t\r\n\t\n  é\r  c"
  expect convert("", :tabs, 4) == ""
}

test "a parent is the nearest earlier line that's indented less" {
  expect parents("a\n  b\n    c\n  d\ne", 4) == [none, some(0), some(1), some(0), none]
  expect parents("  a\n      b\n    c\n d", 4) == [none, some(0), some(0), none]
}

test "a blank line neither has a parent nor is one" {
  expect parents("a\n \n      \n  b\n", 4) == [none, none, none, some(0), none]
}

test "the tab width decides how tabs nest with spaces" {
  expect parents("    a\n\tb", 4) == [none, none]
  expect parents("    a\n\tb", 8) == [none, some(0)]
}
