// Examples of converting between tabs and spaces.

import indentation { convert }

test "converting keeps each line's column" {
  expect convert("a\n\tb\n\t  c\n", :spaces, 4) == "a\n    b\n      c\n"
  expect convert("a\n    b\n      c\n", :tabs, 4) == "a\n\tb\n\t  c\n"
  expect convert("  \ta\n \t \tb", :tabs, 8) == "\ta\n\t\tb"
  expect convert("   a", :tabs, 1) == "\t\t\ta"
}

test "converting leaves all but the indentation alone" {
  expect convert("\ta\tb\t\r\n\t\n\té\r\tc", :spaces, 2) == "  a\tb\t\r\n\t\n  é\r  c"
  expect convert("", :tabs, 4) == ""
}

test "converting leaves blank lines as they are" {
  expect convert("a\n    \n    b\n", :tabs, 4) == "a\n    \n\tb\n"
}

test "converting rewrites the whitespace after a byte order mark, and not what's before it" {
  text = " \u{feff}\t a\r      b"
  expect convert(text, :tabs, 4) == " \u{feff}\t a\r\t  b"
  expect convert(text, :spaces, 4) == " \u{feff}     a\r      b"
}
