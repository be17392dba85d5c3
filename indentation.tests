test "converting keeps each line's column" {
  expect convert("a\n\tb\n\t  c\n", :spaces, 4) == "a\n    b\n      c\n"
  expect convert("a\n    b\n      c\n", :tabs, 4) == "a\n\tb\n\t  c\n"
  expect convert("  \ta\n \t \tb", :tabs, 8) == "\ta\n\t\tb"
  expect convert("   a", :tabs, 1) == "\t\t\ta"
}

test "converting leaves all but the indentation alone" {
  expect convert("\ta\tb\t\r\n\t\n\té\r\tc", :spaces, 2) == "  a\tb\t\r\n\t\n  é\r  c"
  expect convert("", :tabs, 4) == ""
}

test "a parent is the nearest earlier line that's indented less" {
  expect parents("a\n  b\n    c\n  d\ne", 4) == [none, some(0), some(1), some(0), none]
  expect parents("  a\n      b\n    c\n d", 4) == [none, some(0), some(0), none]
}

test "a blank line neither has a parent nor is one" {
  expect parents("a\n \n      \n  b\n", 4) == [none, none, none, some(0), none]
}

test "the tab width decides how tabs nest with spaces" {
  expect parents("    a\n\tb", 4) == [none, none]
  expect parents("    a\n\tb", 8) == [none, some(0)]
}

test "the margin is that of the least indented line, wherever it is" {
  expect margin("      a\n \n    b\n", 4) == 4
  expect strip_margin("      a\r\n    b\r\n     c", 4) == "  a\r\nb\r\n c"
}

test "blank lines don't count toward the margin" {
  expect strip_margin("\n    a\n \n      \n    b\n", 4) == "\na\n\n\nb\n"
  expect margin("  \n\t", 4) == 0
}

test "stripping empties a blank line, however wide it is and however it ends" {
  expect strip_margin("    a\n    \n      b\n", 4) == "a\n\n  b\n"
  expect strip_margin("\ta\r\n\t\t \r\n \r\n\tb\r\n\t", 4) == "a\r\n\r\n\r\nb\r\n"
  expect strip_margin(" /* a\r  \r  */", 4) == "/* a\r\r */"
}

test "stripping empties blank lines even if there's no margin" {
  expect strip_margin("a\n  \n  b\n", 4) == "a\n\n  b\n"
  expect strip_margin(" \t\n  ", 4) == "\n"
  expect strip_margin("  \n\t", 4) == "\n"
  expect strip_margin(" \t", 4) == ""
}

test "stripping keeps whitespace after content, and a byte order mark with what's before it" {
  expect strip_margin("\u{feff}  \n  a  \n", 4) == "\u{feff}\na  \n"
  expect strip_margin(" \t\u{feff}  \n  a", 4) == " \t\u{feff}\na"
  expect strip_margin("  \n\u{feff} \n \u{a0} \n \u{c}", 4) == "\n\u{feff} \n \u{a0} \n \u{c}"
}

test "stripping doesn't join a CR and an LF into one line ending" {
  expect strip_margin(" a\r \n b", 4) == "a\r \nb"
  expect strip_margin(" a\r  \r\t \n  \n b", 4) == "a\r\r\t \n\nb"

  // No other pair of endings can join.
  expect strip_margin(" a\r \r\n \n \r \r ", 4) == "a\r\r\n\n\r\r"
}

test "converting and shifting leave blank lines as they are" {
  expect convert("a\n    \n    b\n", :tabs, 4) == "a\n    \n\tb\n"
  expect shift("a\n    \n    b\n", :all, 2, :spaces, 4) == "  a\n    \n      b\n"
}

test "a margin is measured in columns, however it's written" {
  expect strip_margin("\ta\n    b\n  \t  c", 4) == "a\nb\n  c"
}

test "what's left of the indentation keeps its tabs and spaces" {
  expect strip_margin("\ta\n\t\tb(\n\t\t      c)", 4) == "a\n\tb(\n\t      c)"
  expect strip_margin("a\n \tb", 4) == "a\n \tb"
}

test "a margin that ends between tab stops leaves tabs padded with spaces" {
  expect strip_margin("  a\n\tb\n\t\tc", 4) == "a\n  b\n\t  c"

  // Just deleting the two spaces that all three share would put c to the left of b, its parent.
  expect strip_margin("  a\n  \tb\n     c", 4) == "a\n  b\n   c"
}

test "a margin that ends between tab stops rewrites only the lines that need it" {
  expect strip_margin("  a\n          b\n  \t      c", 4) == "a\n        b\n\t\tc"
}

test "an example that's lifted from a comment keeps its tabs" {
  expect strip_margin(" if a \{\n \tif b \{\n \t\tc\n \t}\n }\n", 4)
    == "if a \{\n\tif b \{\n\t\tc\n\t}\n}\n"
  expect strip_margin(" if a \{\n \tif b \{\n \t\tc\n \n \t}\n }\n", 4)
    == "if a \{\n\tif b \{\n\t\tc\n\n\t}\n}\n"
}

test "a line can move left by less than the margin that's reported" {
  text = "  a:\r\n  \tb\r\n  \t  c"
  expect strip_margin(text, 4) == "a:\r\n\tb\r\n\t  c"
  expect margin(text, 4) == 2
}

test "a margin is stripped by columns if any line lacks its characters, or has a space after them" {
  expect strip_margin("  a\n  \tb\n     c\n", 4) == "a\n  b\n   c\n"
  expect strip_margin("  a\n\tb\n", 4) == "a\n  b\n"
  expect strip_margin("\t a\n\t \tb\n     c\n", 4) == "a\n   b\nc\n"
}

test "stripping can't turn content into a byte order mark" {
  expect strip_margin("  \u{feff}  a\n  b", 4) == "  \u{feff}a\nb"
}

test "a shift moves the block's non-blank lines, and no others" {
  expect shift("a\r\n\r\n  b\r\n", :all, 2, :spaces, 4) == "  a\r\n\r\n    b\r\n"
  expect shift("a\n\tb\n\tc\nd\n\te", :lines(1, 3), -2, :spaces, 4) == "a\n  b\n  c\nd\n\te"
  expect shift("\u{feff}a", :all, 1, :spaces, 4) == "\u{feff} a"
}

test "a comment in column 0 ends a block, so a shift moves only the lines before it" {
  expect shift(
    "def f(a):\n    if a:\n        g()\n# note\n        return 1\n",
    :body_of(0),
    4,
    :spaces,
    4,
  ) == "def f(a):\n        if a:\n            g()\n# note\n        return 1\n"
}

test "a line with only a form feed or a no-break space ends a block, and hides a margin" {
  unseen = each("\u{c}", "\u{a0}")
  expect shift("a\n  b\n{unseen}\n  c", :body_of(0), 2, :spaces, 4) == "a\n    b\n{unseen}\n  c"
  expect strip_margin("  a\n{unseen}\n  b", 4) == "  a\n{unseen}\n  b"
}

test "lines that move are written in the style that's asked for" {
  expect shift("a\n  b", :all, 6, :tabs, 4) == "\t  a\n\t\tb"
  expect shift("a\n  b", :all, 0, :tabs, 2) == "a\n  b"
}

test "a shift may reach the left edge, but not pass it" {
  expect shift("   a\n  b\n", :all, -2, :spaces, 4) == " a\nb\n"
  expect shift("   a\n  b\n", :all, -3, :spaces, 4) fails :past_left_edge(1)
  expect shift("\ta", :all, Int.min_value(), :tabs, 4) fails :past_left_edge(0)
  expect shift(" \n", :all, -9, :spaces, 4) == " \n"
}

test "a line can't leave its parent, or move under its sibling" {
  expect shift("a\n  b", :lines(1, 2), -2, :spaces, 4) fails :changes_parent(1)
  expect shift("a\n  b\n  c", :lines(2, 3), 2, :spaces, 4) fails :changes_parent(2)
}

test "a line outside the block can't be orphaned or adopted" {
  expect shift("a\n  b", :lines(0, 1), 2, :spaces, 4) fails :changes_parent(1)
  expect shift("a\n    b\n\n    c", :lines(1, 2), -2, :spaces, 4) fails :changes_parent(3)
}

test "a refusal names the first line at fault, and the edge comes before a parent" {
  expect shift("  a\n b\nc", :all, -2, :spaces, 4) fails :past_left_edge(1)
  expect shift("a\n  b\n  c", :body_of(0), -2, :spaces, 4) fails :changes_parent(1)

  // Line 1 would leave its parent, and line 2 would pass the edge.
  expect shift("a\n  b\n c", :body_of(0), -2, :spaces, 4) fails :past_left_edge(2)
  expect shift("a\n  b\n c", :lines(1, 4), -2, :spaces, 4) fails :no_such_block
}

test "siblings needn't stay lined up" {
  expect shift("a\n  b\n  c", :lines(1, 2), 2, :spaces, 4) == "a\n    b\n  c"
}

test "a range of lines has to be in the text" {
  block: Block = each(:lines(-1, 1), :lines(0, 3), :lines(1, 0), :lines(3, 3))
  expect shift("a\n", block, 1, :spaces, 4) fails :no_such_block
  expect shift("a\n", :lines(2, 2), 1, :spaces, 4) == "a\n"
}

test "a refusal says what's wrong" {
  expect "{Refusal.no_such_block}" == "the block isn't in the text"
  expect "{Refusal.past_left_edge(2)}" == "the line at index 2 would pass the left edge"
  expect "{Refusal.changes_parent(0)}" == "the line at index 0 would change its parent"
}

test "a line's body reaches past blank lines, up to the next line that isn't nested under it" {
  text = "a\n  b\n    c\n\n    d\n  e\nf\n  g"
  expect shift(text, :body_of(1), 1, :spaces, 4) == "a\n  b\n     c\n\n     d\n  e\nf\n  g"
  expect shift(text, :body_of(0), -1, :spaces, 4) == "a\n b\n   c\n\n   d\n e\nf\n  g"
  expect shift(text, :body_of(6), 1, :spaces, 4) == "a\n  b\n    c\n\n    d\n  e\nf\n   g"
  expect shift(text, :headed_by(1), 1, :spaces, 4) == "a\n   b\n     c\n\n     d\n  e\nf\n  g"
  expect shift(text, :headed_by(5), 1, :spaces, 4) fails :changes_parent(5)
}

test "nothing is nested under a blank line or a leaf" {
  expect shift("\n  a", each(Block.headed_by(0), :body_of(0), :body_of(1)), 2, :spaces, 4)
    == "\n  a"
}

test "a block's head has to be in the text" {
  line = each(-1, 2, Int.max_value())
  expect shift("a\n", :headed_by(line), 1, :spaces, 4) fails :no_such_block
  expect shift("a\n", :body_of(line), 1, :spaces, 4) fails :no_such_block
}

test "a text that keeps to one unit has a clear guess" {
  unit: Unit = each(:tab, :spaces(1), :spaces(2), :spaces(3), :spaces(4), :spaces(8))
  margin_levels = each(0, 2)
  level = if unit is :spaces(count) { " ".repeat(count) } else { "\t" }
  text =
    [0, 1, 2, 3, 1, 0, 1].map(depth => level.repeat(margin_levels + depth) + "x").join("\n \t\n")
  expect detect(text, each(4, 8)) == :clear(unit)
}

test "evidence is missing if nothing is indented, or spaces only make a margin" {
  expect detect(each("", "a\nb\n", "a\n    \n\t\nb", "        a\n        b"), 4) == :missing
  expect detect("\t\ta\n\t\tb", 4) == :clear(:tab)
}

test "a clear guess takes three quarters of the lines" {
  expect detect("a\n  b\n  c\n  d\ne\n    f", 4) == :clear(:spaces(2))
  expect detect("a\n  b\n  c\ne\n    f", 4) == :mixed(:spaces(2))
  expect detect("a\n" + "  b\n".repeat(74) + "c\n" + "   d\n".repeat(26), 4) == :mixed(:spaces(2))
}

test "a guess of more than 8 spaces is mixed, with the same unit" {
  count = each(9, 24, 73)
  expect detect("Title\n" + " ".repeat(count) + "x\n", 4) == :mixed(:spaces(count))
  expect detect("Title\n" + " ".repeat(8) + "x\n", 4) == :clear(:spaces(8))
  expect detect("a\n\tb\n", each(16, 16_384)) == :clear(:tab)
}

test "a wide step votes like any other" {
  wide = " ".repeat(16) + "e\n"
  expect detect("a\n    b\n    c\n    d\n" + wide, 4) == :clear(:spaces(4))
  expect detect("a\n    b\n    d\n" + wide, 4) == :mixed(:spaces(4))
  expect detect("a\n" + wide + "    b\n", 4) == :mixed(:spaces(16))
  expect detect("a\n    b\nc\n" + wide.repeat(3), 4) == :mixed(:spaces(16))
}

test "a tie goes to the unit that comes first" {
  expect detect("a\n    b\nc\n  d", 4) == :mixed(:spaces(4))
  expect detect("a\n  b\nc\n\td", 4) == :mixed(:spaces(2))

  // The unit that comes first wins, even if another gets to its total sooner.
  expect detect("a\n b\nc\n   d\ne\n  f\n  g\nh\n   i", 4) == :mixed(:spaces(3))
}

test "one line in the other style makes the evidence mixed" {
  expect detect("a\n" + "\tb\n".repeat(99) + "    c", 4) == :mixed(:tab)
  expect detect("a\n" + "    b\n".repeat(99) + "\tc", 4) == :mixed(:spaces(4))
  expect detect("    a\n\tb", 4) == :mixed(:tab)
  expect detect("a\n  \tb", 4) == :mixed(:tab)
}

test "spaces that follow tabs are a vote, and not another style" {
  expect detect("a\n\tb\n\tc\n\td =\n\t    e", 4) == :clear(:tab)
  expect detect("\ta\n\t  b\n\t  c", 4) == :mixed(:spaces(2))
}

test "lines that are lined up in a comment or after a bracket aren't evidence" {
  expect detect("/**\n * a\n */\nb\n\tc", 4) == :clear(:tab)
  expect detect("/* a\n   b\n   c */\nd\n  e", 4) == :clear(:spaces(2))
  expect detect("total = [a,\n         b]", 4) == :missing
  expect detect("def f(a,\n      b):\n    c", 4) == :clear(:spaces(4))
}

test "a closed comment or a bracket that ends its line can still have a body" {
  expect detect("/* a */ if b\n  c", 4) == :clear(:spaces(2))
  expect detect("foo(\n    a)", 4) == :clear(:spaces(4))
}

test "a line opens a comment only if it begins with one, and has no end of one anywhere" {
  expect detect(each("/*", "/* a * /", "/* a /* b") + "\n * c", 4) == :missing
  expect detect(each("x; /* a", "/* a */ /* b", "/*/ a") + "\n * c", 4) == :clear(:spaces(1))
  expect detect("for f in src/*; do\n  echo\ndone", 4) == :clear(:spaces(2))
}

test "the guess has its limits around comments" {
  expect detect("x; /* a\n * c\n */\n", 4) == :clear(:spaces(1))
  expect detect("def f():\n    x\nif (a) \{ // x\n\tb\n}\n", 8) == :clear(:spaces(4))
}

test "a line that's ignored doesn't mix the styles" {
  expect detect("a\n\tb\nf(c,\n  d)", 4) == :clear(:tab)
  expect detect("a\n  b\n/* c\n\td */", 4) == :clear(:spaces(2))
}

test "a body is evidence even if it starts just after a bracket that's been closed" {
  expect detect("if (a) \{\n    c;\n    d;\n}\n", 4) == :clear(:spaces(4))
  expect detect("if (a) \{\n\tc;\n}\n", each(4, 8)) == :clear(:tab)
  expect detect("f() \{\n  echo\n}\n", 4) == :clear(:spaces(2))
}

test "such a body can make the evidence mixed, by its votes or by its style" {
  expect detect("def f():\n  x\nif (a):\n    b\n    c\n", 4) == :mixed(:spaces(4))
  expect detect("def f():\n    if (a):\n\tb\n", 8) == :mixed(:spaces(4))
  expect detect("a\n" + "    b\n".repeat(99) + "if (c):\n\td\n", 4) == :mixed(:spaces(4))
}

test "nothing is lined up under a line that ends with an opening bracket" {
  expect detect("run(function () \{ \n    go()\n})\n", 4) == :clear(:spaces(4))
  expect detect("foo(" + each(" ", "\t", " \t ") + "\r\n    a)", 4) == :clear(:spaces(4))
}

test "a line is lined up after any bracket that's still open" {
  expect detect("sum(f(a), b,\n    c)\n", 4) == :missing
  expect detect("f(a, g(b,\n       c),\n  d)\n", 4) == :missing
}

test "a closing bracket closes the latest open one, of any kind and even in quotes" {
  expect detect(each("f(a]", "f(\")\",", "f(a // )") + "\n  b", 4) == :clear(:spaces(2))
  expect detect(each(")(a", "f([a)", "\"(\" +") + "\n  b", 4) == :missing
}

test "only tabs and spaces are skipped at the end of a heading" {
  expect detect("f(" + each("\u{c}", "\u{a0}", " // a") + "\n  b", 4) == :missing
}

test "a letter before a bracket is one column, accented or not" {
  expect detect(each("größe", "groxe") + " = f(a,\n          b)\n", 4) == :missing
  expect detect(each("é", "e") + "(x,\n   y)\n", 4) == :clear(:spaces(3))
  expect detect(each("é", "e") + "(a,\n  b)", 4) == :missing
}

test "a tab before a bracket goes to the next tab stop, counted from the start of the line" {
  expect detect("x\tf(a,\n      b)\n", 4) == :missing
  expect detect("x\tf(a,\n      b)\n", 8) == :clear(:spaces(6))
  expect detect("if a:\n  xy\tf(a,\n          b)\n", 4) == :clear(:spaces(2))
}

test "a wide or combining character is one column too" {
  expect detect("名前(x,\n   y)\n", 4) == :missing
  expect detect("名前(x,\n     y)\n", 4) == :clear(:spaces(5))
  expect detect("e\u{301}(x,\n   y)\n", 4) == :missing
}

test "a byte order mark takes up a column only where it's content" {
  expect detect(each("", "  ") + "\u{feff}x\tf(a,\n      b)\n", 4) == :missing
  expect detect("a\n\u{feff}f(a,\n   b)\n", 4) == :missing
}

test "a body that starts where its condition goes on is taken to be lined up" {
  expect detect("if (a &&\n    b) \{\n    c;\n}\n", 4) == :missing
}

test "a unit gives the style and the distance of a shift by one level" {
  expect Unit.tab.style() == :tabs and Unit.tab.width(8) == 8
  expect Unit.spaces(2).style() == :spaces and Unit.spaces(2).width(8) == 2
}

// This would run out of time if any operation went over a line once for each of its children.
test "a very long line can have very many children" {
  text = "/*" + "*".repeat(2_000_000) + "\n" + "\ta\n".repeat(200_000)
  expect detect(text, 4) == :missing
  shifted = shift(text, :body_of(0), 4, :spaces, 4)
  expect convert(shifted, :tabs, 8) == text
  expect strip_margin(text, 4) == text
}

test "a very long line's brackets are read once, however many children follow them" {
  children = " a\n".repeat(200_000)
  brackets = "(".repeat(1_000_000)
  expect detect(brackets + "a\n" + children, 4) == :missing
  expect detect(brackets + ")".repeat(1_000_000) + "\n" + children, 4) == :clear(:spaces(1))
  expect detect(brackets + " ".repeat(1_000_000) + "\n" + children, 4) == :clear(:spaces(1))
}

// With the widest tab, a short line can start millions of columns into its parent. This would run
// out of time if they were counted again for each child, or for each column that one starts in.
test "a very long line's columns are counted once, however far along it its children start" {
  var children = ""
  for tabs in reverse 100..200 {
    for spaces in reverse 0..200 { children += "\t".repeat(tabs) + " ".repeat(spaces) + "a\n" }
  }

  expect detect("é".repeat(4_000_000) + "\n" + children, 16_384) == :clear(:tab)
  expect detect("(".repeat(4_000_000) + "a\n" + children, 16_384) == :missing
}

// These would run out of time if a search went back over the lines or the marks before it.
test "long runs of blank lines, siblings and byte order marks are read once" {
  blanks = "a\n" + "\n".repeat(200_000) + " b\n".repeat(200_000)
  expect parents(blanks, 4)[400_000] == some(0)
  expect shift(blanks, :lines(400_000, 400_001), 1, :spaces, 4) fails :changes_parent(400_000)

  marks = " \u{feff}".repeat(500_000)
  expect strip_margin(marks + "  a\r".repeat(200_000), 4) == marks + "a\r".repeat(200_000)
}

test "a number from outside can be checked before it's passed" {
  expect TabWidth.of(each(-1, 0, 16_385)) is none
  expect TabWidth.of(each(1, 16_384)) is not none
  expect Distance.of((1 << 48) + 1) is none
  expect Distance.of(each(Int.min_value(), 1 << 48)) is not none
}

// With `--thorough`, some damaged copies of this text can be shifted, and stet notes that the
// result wouldn't fit in memory. README.md leaves that limit to the caller.
test "the farthest shift is refused before anything is written" {
  expect shift("a\nb", :lines(1, 2), 1 << 48, :spaces, 4) fails :changes_parent(1)
}

test "the widest tab works like any other" {
  expect margin("\t\t a", 16_384) == 32_769
  expect shift("\ta", :all, 16_385, :tabs, 16_384) == "\t\t a"
}
