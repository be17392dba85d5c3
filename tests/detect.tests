// Examples of guessing a text's unit.

import indentation { Unit, detect }

test "a text that keeps to one unit has a clear guess" {
  unit: Unit = each(:tab, :spaces(1), :spaces(2), :spaces(3), :spaces(4), :spaces(8))
  margin_levels = each(0, 2)
  level = if unit is :spaces(count) { " ".repeat(count) } else { "\t" }
  text =
    [0, 1, 2, 3, 1, 0, 1].map(depth => level.repeat(margin_levels + depth) + "x").join("\n \t\n")
  expect detect(text, each(4, 8)) == :clear(unit)
}

test "evidence is missing if nothing is indented, or spaces only make a margin" {
  expect detect(each("", "a\nb\n", "a\n    \n\t\nb", "        a\n        b"), 4) == :missing
  expect detect("\t\ta\n\t\tb", 4) == :clear(:tab)
}

test "a clear guess takes three quarters of the lines" {
  expect detect("a\n  b\n  c\n  d\ne\n    f", 4) == :clear(:spaces(2))
  expect detect("a\n  b\n  c\ne\n    f", 4) == :mixed(:spaces(2))
  expect detect("a\n" + "  b\n".repeat(74) + "c\n" + "   d\n".repeat(26), 4) == :mixed(:spaces(2))
}

test "a guess of more than 8 spaces is mixed, with the same unit" {
  count = each(9, 24, 73)
  expect detect("Title\n" + " ".repeat(count) + "x\n", 4) == :mixed(:spaces(count))
  expect detect("Title\n" + " ".repeat(8) + "x\n", 4) == :clear(:spaces(8))
  expect detect("a\n\tb\n", each(16, 16_384)) == :clear(:tab)
}

test "a wide step votes like any other" {
  wide = " ".repeat(16) + "e\n"
  expect detect("a\n    b\n    c\n    d\n" + wide, 4) == :clear(:spaces(4))
  expect detect("a\n    b\n    d\n" + wide, 4) == :mixed(:spaces(4))
  expect detect("a\n" + wide + "    b\n", 4) == :mixed(:spaces(16))
  expect detect("a\n    b\nc\n" + wide.repeat(3), 4) == :mixed(:spaces(16))
}

test "a tie goes to the unit that comes first" {
  expect detect("a\n    b\nc\n  d", 4) == :mixed(:spaces(4))
  expect detect("a\n  b\nc\n\td", 4) == :mixed(:spaces(2))

  // The unit that comes first wins, even if another gets to its total sooner.
  expect detect("a\n b\nc\n   d\ne\n  f\n  g\nh\n   i", 4) == :mixed(:spaces(3))
}

test "one line in the other style makes the evidence mixed" {
  expect detect("a\n" + "\tb\n".repeat(99) + "    c", 4) == :mixed(:tab)
  expect detect("a\n" + "    b\n".repeat(99) + "\tc", 4) == :mixed(:spaces(4))
  expect detect("    a\n\tb", 4) == :mixed(:tab)
  expect detect("a\n  \tb", 4) == :mixed(:tab)
}

test "spaces that follow tabs are a vote, and not another style" {
  expect detect("a\n\tb\n\tc\n\td =\n\t    e", 4) == :clear(:tab)
  expect detect("\ta\n\t  b\n\t  c", 4) == :mixed(:spaces(2))
}

test "lines that are lined up in a comment or after a bracket aren't evidence" {
  expect detect("/**\n * a\n */\nb\n\tc", 4) == :clear(:tab)
  expect detect("/* a\n   b\n   c */\nd\n  e", 4) == :clear(:spaces(2))
  expect detect("total = [a,\n         b]", 4) == :missing
  expect detect("def f(a,\n      b):\n    c", 4) == :clear(:spaces(4))
}

test "a closed comment or a bracket that ends its line can still have a body" {
  expect detect("/* a */ if b\n  c", 4) == :clear(:spaces(2))
  expect detect("foo(\n    a)", 4) == :clear(:spaces(4))
}

test "a line opens a comment only if it begins with one, and has no end of one anywhere" {
  expect detect(each("/*", "/* a * /", "/* a /* b") + "\n * c", 4) == :missing
  expect detect(each("x; /* a", "/* a */ /* b", "/*/ a") + "\n * c", 4) == :clear(:spaces(1))
  expect detect("for f in src/*; do\n  echo\ndone", 4) == :clear(:spaces(2))
}

test "the guess has its limits around comments" {
  expect detect("x; /* a\n * c\n */\n", 4) == :clear(:spaces(1))
  expect detect("def f():\n    x\nif (a) \{ // x\n\tb\n}\n", 8) == :clear(:spaces(4))
}

test "a line that's ignored doesn't mix the styles" {
  expect detect("a\n\tb\nf(c,\n  d)", 4) == :clear(:tab)
  expect detect("a\n  b\n/* c\n\td */", 4) == :clear(:spaces(2))
}

test "a body is evidence even if it starts just after a bracket that's been closed" {
  expect detect("if (a) \{\n    c;\n    d;\n}\n", 4) == :clear(:spaces(4))
  expect detect("if (a) \{\n\tc;\n}\n", each(4, 8)) == :clear(:tab)
  expect detect("f() \{\n  echo\n}\n", 4) == :clear(:spaces(2))
}

test "such a body can make the evidence mixed, by its votes or by its style" {
  expect detect("def f():\n  x\nif (a):\n    b\n    c\n", 4) == :mixed(:spaces(4))
  expect detect("def f():\n    if (a):\n\tb\n", 8) == :mixed(:spaces(4))
  expect detect("a\n" + "    b\n".repeat(99) + "if (c):\n\td\n", 4) == :mixed(:spaces(4))
}

test "nothing is lined up under a line that ends with an opening bracket" {
  expect detect("run(function () \{ \n    go()\n})\n", 4) == :clear(:spaces(4))
  expect detect("foo(" + each(" ", "\t", " \t ") + "\r\n    a)", 4) == :clear(:spaces(4))
}

test "a line is lined up after any bracket that's still open" {
  expect detect("sum(f(a), b,\n    c)\n", 4) == :missing
  expect detect("f(a, g(b,\n       c),\n  d)\n", 4) == :missing
}

test "a closing bracket closes the latest open one, of any kind and even in quotes" {
  expect detect(each("f(a]", "f(\")\",", "f(a // )") + "\n  b", 4) == :clear(:spaces(2))
  expect detect(each(")(a", "f([a)", "\"(\" +") + "\n  b", 4) == :missing
}

test "only tabs and spaces are skipped at the end of a heading" {
  expect detect("f(" + each("\u{c}", "\u{a0}", " // a") + "\n  b", 4) == :missing
}

test "a letter before a bracket is one column, accented or not" {
  expect detect(each("größe", "groxe") + " = f(a,\n          b)\n", 4) == :missing
  expect detect(each("é", "e") + "(x,\n   y)\n", 4) == :clear(:spaces(3))
  expect detect(each("é", "e") + "(a,\n  b)", 4) == :missing
}

test "a tab before a bracket goes to the next tab stop, counted from the start of the line" {
  expect detect("x\tf(a,\n      b)\n", 4) == :missing
  expect detect("x\tf(a,\n      b)\n", 8) == :clear(:spaces(6))
  expect detect("if a:\n  xy\tf(a,\n          b)\n", 4) == :clear(:spaces(2))
}

test "a wide or combining character is one column too" {
  expect detect("名前(x,\n   y)\n", 4) == :missing
  expect detect("名前(x,\n     y)\n", 4) == :clear(:spaces(5))
  expect detect("e\u{301}(x,\n   y)\n", 4) == :missing
}

test "a byte order mark takes up a column only where it's content" {
  expect detect(each("", "  ") + "\u{feff}x\tf(a,\n      b)\n", 4) == :missing
  expect detect("a\n\u{feff}f(a,\n   b)\n", 4) == :missing
}

test "a body that starts where its condition goes on is taken to be lined up" {
  expect detect("if (a &&\n    b) \{\n    c;\n}\n", 4) == :missing
}
