// Examples of measuring a margin and stripping it.

import indentation { margin, strip_margin }

test "the margin is that of the least indented line, wherever it is" {
  expect margin("      a\n \n    b\n", 4) == 4
  expect strip_margin("      a\r\n    b\r\n     c", 4) == "  a\r\nb\r\n c"
}

test "blank lines don't count toward the margin" {
  expect strip_margin("\n    a\n \n      \n    b\n", 4) == "\na\n\n\nb\n"
  expect margin("  \n\t", 4) == 0
}

test "stripping empties a blank line, however wide it is and however it ends" {
  expect strip_margin("    a\n    \n      b\n", 4) == "a\n\n  b\n"
  expect strip_margin("\ta\r\n\t\t \r\n \r\n\tb\r\n\t", 4) == "a\r\n\r\n\r\nb\r\n"
  expect strip_margin(" /* a\r  \r  */", 4) == "/* a\r\r */"
}

test "stripping empties blank lines even if there's no margin" {
  expect strip_margin("a\n  \n  b\n", 4) == "a\n\n  b\n"
  expect strip_margin(" \t\n  ", 4) == "\n"
  expect strip_margin("  \n\t", 4) == "\n"
  expect strip_margin(" \t", 4) == ""
}

test "stripping keeps whitespace after content, and a byte order mark with what's before it" {
  expect strip_margin("\u{feff}  \n  a  \n", 4) == "\u{feff}\na  \n"
  expect strip_margin(" \t\u{feff}  \n  a", 4) == " \t\u{feff}\na"
  expect strip_margin("  \n\u{feff} \n \u{a0} \n \u{c}", 4) == "\n\u{feff} \n \u{a0} \n \u{c}"
}

test "stripping doesn't join a CR and an LF into one line ending" {
  expect strip_margin(" a\r \n b", 4) == "a\r \nb"
  expect strip_margin(" a\r  \r\t \n  \n b", 4) == "a\r\r\t \n\nb"

  // No other pair of endings can join.
  expect strip_margin(" a\r \r\n \n \r \r ", 4) == "a\r\r\n\n\r\r"
}

test "a margin is measured in columns, however it's written" {
  expect strip_margin("\ta\n    b\n  \t  c", 4) == "a\nb\n  c"
}

test "what's left of the indentation keeps its tabs and spaces" {
  expect strip_margin("\ta\n\t\tb(\n\t\t      c)", 4) == "a\n\tb(\n\t      c)"
  expect strip_margin("a\n \tb", 4) == "a\n \tb"
}

test "a margin that ends between tab stops leaves tabs padded with spaces" {
  expect strip_margin("  a\n\tb\n\t\tc", 4) == "a\n  b\n\t  c"

  // Just deleting the two spaces that all three share would put c to the left of b, its parent.
  expect strip_margin("  a\n  \tb\n     c", 4) == "a\n  b\n   c"
}

test "a margin that ends between tab stops rewrites only the lines that need it" {
  expect strip_margin("  a\n          b\n  \t      c", 4) == "a\n        b\n\t\tc"
}

test "an example that's lifted from a comment keeps its tabs" {
  expect strip_margin(" if a \{\n \tif b \{\n \t\tc\n \t}\n }\n", 4)
    == "if a \{\n\tif b \{\n\t\tc\n\t}\n}\n"
  expect strip_margin(" if a \{\n \tif b \{\n \t\tc\n \n \t}\n }\n", 4)
    == "if a \{\n\tif b \{\n\t\tc\n\n\t}\n}\n"
}

test "a line can move left by less than the margin that's reported" {
  text = "  a:\r\n  \tb\r\n  \t  c"
  expect strip_margin(text, 4) == "a:\r\n\tb\r\n\t  c"
  expect margin(text, 4) == 2
}

test "a prefix can have both tabs and spaces" {
  text = "\t a\n\t \tb\n\t \t  c\n"
  expect margin(text, 4) == 5
  expect strip_margin(text, 4) == "a\n\tb\n\t  c\n"
}

test "a margin is stripped by columns if any line lacks its characters, or has a space after them" {
  expect strip_margin("  a\n  \tb\n     c\n", 4) == "a\n  b\n   c\n"
  expect strip_margin("  a\n\tb\n", 4) == "a\n  b\n"
  expect strip_margin("\t a\n\t \tb\n     c\n", 4) == "a\n   b\nc\n"
}

test "stripping can't turn content into a byte order mark" {
  expect strip_margin("  \u{feff}  a\n  b", 4) == "  \u{feff}a\nb"
}
