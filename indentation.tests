test "converting keeps each line's column" {
  expect convert("a\n\tb\n\t  c\n", :spaces, 4) == "a\n    b\n      c\n"
  expect convert("a\n    b\n      c\n", :tabs, 4) == "a\n\tb\n\t  c\n"
  expect convert("  \ta\n \t \tb", :tabs, 8) == "\ta\n\t\tb"
  expect convert("   a", :tabs, 1) == "\t\t\ta"
}

test "converting leaves all but the indentation alone" {
  expect convert("\ta\tb\t\r\n\t\n\té\r\tc", :spaces, 2) == "  a\tb\t\r\n\t\n  é\r  c"
  expect convert("", :tabs, 4) == ""
}

test "a parent is the nearest earlier line that's indented less" {
  expect parents("a\n  b\n    c\n  d\ne", 4) == [none, some(0), some(1), some(0), none]
  expect parents("  a\n      b\n    c\n d", 4) == [none, some(0), some(0), none]
}

test "a blank line neither has a parent nor is one" {
  expect parents("a\n \n      \n  b\n", 4) == [none, none, none, some(0), none]
}

test "the tab width decides how tabs nest with spaces" {
  expect parents("    a\n\tb", 4) == [none, none]
  expect parents("    a\n\tb", 8) == [none, some(0)]
}

test "the margin is that of the least indented line, wherever it is" {
  expect margin("      a\n \n    b\n", 4) == 4
  expect strip_margin("      a\r\n    b\r\n     c", 4) == "  a\r\nb\r\n c"
}

test "blank lines don't count toward the margin, and keep their whitespace" {
  expect strip_margin("\n    a\n \n      \n    b\n", 4) == "\na\n \n      \nb\n"
  expect margin("  \n\t", 4) == 0
  expect strip_margin("  \n\t", 4) == "  \n\t"
  expect strip_margin(" a\r \n b", 4) == "a\r \nb"
}

test "a margin is measured in columns, however it's written" {
  expect strip_margin("\ta\n    b\n  \t  c", 4) == "a\nb\n  c"
}

test "what's left of the indentation keeps its tabs and spaces" {
  expect strip_margin("\ta\n\t\tb(\n\t\t      c)", 4) == "a\n\tb(\n\t      c)"
  expect strip_margin("a\n \tb", 4) == "a\n \tb"
}

test "a margin that ends between tab stops leaves tabs padded with spaces" {
  expect strip_margin("  a\n\tb\n\t\tc", 4) == "a\n  b\n\t  c"

  // Just deleting the two spaces that all three share would put c to the left of b, its parent.
  expect strip_margin("  a\n  \tb\n     c", 4) == "a\n  b\n   c"
}

test "stripping can't turn content into a byte order mark" {
  expect strip_margin("  \u{feff}  a\n  b", 4) == "  \u{feff}a\nb"
}
