// Examples of fitting a text to another unit.

import indentation { FitRefusal, fit }

test "each level becomes the new unit, and the least indented lines start at the target" {
  expect fit("    if a:\r\n      b\r\n  \r\n      if c:\r\n        d", :spaces(4), 8, 4)
    == "        if a:\r\n            b\r\n\r\n            if c:\r\n                d"
}

test "a line with no parent has its step counted from the margin" {
  expect fit("\u{feff}\t\tb\n\tc\n\t\td\n", :spaces(2), 0, 4) == "\u{feff}  b\nc\n  d\n"
  expect fit("     a\n    b\n c", :tab, 4, 4, :spaces(2)) == "\t\t\ta\n\t   b\n\tc"
}

test "a text with only blank lines keeps just its line endings" {
  expect fit("", :spaces(2), 4, 4) == ""
  expect fit(" \t\n", :spaces(2), 4, 4) == "\n"
}

test "a fit empties blank lines, in a comment or a multi-line string too" {
  expect fit("f() \{\n  /* a\n   \n   */\n  \n}\n", :tab, 4, 4)
    == "\tf() \{\n\t\t/* a\n\n\t\t */\n\n\t}\n"
  expect fit("s = '''\n  \n'''", :spaces(4), 2, 4) == "  s = '''\n\n  '''"
}

test "a fit empties the first and last lines, even if no other line moves" {
  expect fit(" \u{feff}\t\na \n  b\t\n  ", :spaces(2), 0, 4) == " \u{feff}\na \n  b\t\n"
}

test "a fit doesn't join a CR and an LF into one line ending" {
  expect fit("a\r \r\t \n \n  b\r \r\n", :tab, 4, 4) == "\ta\r\r\t \n\n\t\tb\r\r\n"
}

test "a level is written as a tab only if no space comes before it" {
  expect fit("a\n  b\n", :tab, 6, 4) == "\t  a\n\t      b\n"
  expect fit("a\n  b\n     c\n       d\n  e", :tab, 0, 4, :spaces(2))
    == "a\n\tb\n\t   c\n\t       d\n\te"
}

test "a step that isn't made of levels is spaces, even if it's as wide as a tab" {
  expect fit("a\n" + each("    ", " \t") + "b", :tab, 0, 4, :spaces(3)) == "a\n    b"
}

test "a line of tabs keeps them, if its new column is a tab stop" {
  text = "if (a &&\n\tb) \{\n\tc;\n}\n"
  expect fit(text, :tab, 0, 4) == text
  expect fit(text, :tab, 4, 4) == "\tif (a &&\n\t\tb) \{\n\t\tc;\n\t}\n"
  expect fit(text, :tab, 2, 4) == "  if (a &&\n      b) \{\n      c;\n  }\n"
}

test "a line of tabs keeps them in a comment, and if its step isn't made of levels" {
  expect fit("/* a\n\tb\n\t\tc */", :tab, 0, 4, :tab) == "/* a\n\tb\n\t\tc */"
  expect fit("a\n\tb", :tab, 0, 4, :spaces(3)) == "a\n\tb"
}

test "a build file's commands keep their tabs after a continued line" {
  text = "all: a \\\n     b\n\ttrue\n\t\tmore\n"
  expect fit(text, :tab, 0, 8, :tab) == text
}

test "the children of a line that keeps its tabs are written from those tabs" {
  expect fit("a\n b\n\tc\n        d\n          e", :tab, 0, 4, :tab) == "a\n b\n\tc\n\t\td\n\t\t  e"
}

test "spaces that line up an argument stay spaces, even if they reach a tab stop" {
  expect fit("foo(a,\n    b)\n", :tab, 4, 4) == "\tfoo(a,\n\t    b)\n"
}

test "a lined-up condition keeps its spaces beside a body in tabs, even if it's fitted again" {
  fitted = "if (a &&\n    b) \{\n\tc;\n}\n"
  expect fit("if (a &&\n    b) \{\n  c;\n}\n", :tab, 0, 4) == fitted
  expect fit(fitted, :tab, 0, 4) == fitted
}

test "a mixed guess is refused with its unit, and a unit that's given is used" {
  text = "def f(\n        a):\n    return a +\n           b\n"
  expect fit(text, :spaces(2), 0, 4) fails :mixed_guess(:spaces(8))
  expect fit(text, :spaces(2), 0, 4, :spaces(4)) == "def f(\n    a):\n  return a +\n         b\n"
}

test "a text in both styles is fitted only if its old unit is given" {
  text = "a\n\tb\n\tc\nd\n    e\n"
  expect fit(text, :spaces(2), 0, 4) fails :mixed_guess(:tab)
  expect fit(text, :spaces(2), 0, 4, :tab) == "a\n  b\n  c\nd\n  e\n"
}

test "a text with an oddly indented comment is fitted once three quarters of its votes agree" {
  end = "  # x\r\n \r\n    c"
  expect fit("a:\r\n" + "    b\r\n".repeat(6) + end, :tab, 0, 4)
    == "a:\r\n" + "\tb\r\n".repeat(6) + "  # x\r\n\r\n\tc"
  expect fit("a:\r\n" + "    b\r\n".repeat(5) + end, :tab, 0, 4) fails :mixed_guess(:spaces(4))
}

test "a unit that's given is used even if the guess is clear" {
  expect fit("a\n    b", :spaces(3), 0, 4) == "a\n   b"
  expect fit("a\n    b", :spaces(3), 0, 4, :spaces(2)) == "a\n      b"
  expect fit("a\n    b", :spaces(3), 0, 2, :tab) == "a\n      b"
}

test "a mixed guess can carry a unit that's too wide to fit from" {
  expect fit("a\n" + " ".repeat(20_000) + "b", :tab, 0, 4) fails :mixed_guess(:spaces(20_000))
}

test "with a missing guess, every line keeps its step" {
  expect fit("      a\n  b", :tab, 4, 4) == "\t    a\n\tb"
}

test "a fit is refused for the first line whose parent would change" {
  expect fit("a\n   b\n  c\nd\n   e\n  f", :spaces(4), 0, 4, :spaces(2)) fails :changes_parent(2)
  expect fit("   a\n\n  b\nc", :spaces(4), 0, 4, :spaces(2)) fails :changes_parent(2)

  // Siblings may end up in the same column.
  expect fit("a\n   b\n  c", :spaces(3), 0, 4, :spaces(2)) == "a\n   b\n   c"
}

test "a fit's refusal says what's wrong" {
  expect "{FitRefusal.mixed_guess(:tab)}" == "the text's unit is unclear, and may be a tab"
  expect "{FitRefusal.mixed_guess(:spaces(1))}" == "the text's unit is unclear, and may be 1 space"
  expect "{FitRefusal.mixed_guess(:spaces(8))}" == "the text's unit is unclear, and may be 8 spaces"
  expect "{FitRefusal.changes_parent(2)}" == "the line at index 2 would change its parent"
}

test "spaces that line up a comment or an argument stay spaces" {
  expect fit("f() \{\n  /* a\n   * b\n   */\n  call(x,\n       y);\n}\n", :tab, 4, 4)
    == "\tf() \{\n\t\t/* a\n\t\t * b\n\t\t */\n\t\tcall(x,\n\t\t     y);\n\t}\n"
}

test "a line under the start of a comment keeps its step, but its own children needn't" {
  expect fit("/* a\n  b */\n", :spaces(4), 0, 4, :spaces(2)) == "/* a\n  b */\n"
  expect fit("/* a\n    b\n        c */", :tab, 0, 4, :tab) == "/* a\n    b\n        c */"
  expect fit("/* a\n  b\n    c */", :spaces(4), 0, 4, :spaces(2)) == "/* a\n  b\n      c */"

  // Not even a bracket moves it.
  expect fit("/*\t(a\n     b", :spaces(2), 2, 4) == "  /*\t(a\n       b"
}

test "a lined-up line whose step is one old unit is taken for a level" {
  text = "if (a and\n    b):\n    c\n"
  expect fit(text, :spaces(2), 0, 4, :spaces(4)) == "if (a and\n  b):\n  c\n"
  expect fit(text, :spaces(2), 0, 4) == text
}

test "a lined-up line whose step is several old units stays after its bracket" {
  expect fit("print(a,\n      b)\n", :spaces(4), 0, 4, :spaces(2)) == "print(a,\n      b)\n"
  expect fit("f(a, g(b,\n       c),\n  d)", :tab, 4, 4, :spaces(1))
    == "\tf(a, g(b,\n\t       c),\n\t  d)"
}

test "a body can't pass a lined-up line before it" {
  text = "if (a &&\n    b) \{\n  c;\n}\n"
  expect fit(text, :spaces(4), 0, 4) == "if (a &&\n    b) \{\n    c;\n}\n"
  expect fit(text, :spaces(8), 0, 4) fails :changes_parent(2)
}

test "a bracket after a tab moves as that tab's stop does" {
  text = "x\tf(a,\n      b)\n"
  expect fit(text, :spaces(4), 2, 4) == "  x\tf(a,\n      b)\n"
  expect fit(text, :spaces(4), 3, 4) == "   x\tf(a,\n          b)\n"

  // The first bracket comes just before the tab, so it moves as its line does.
  expect fit("é(\tg(\th(a,\n          b),\n      c),\n  d)", :spaces(4), 2, 4)
    == "  é(\tg(\th(a,\n              b),\n          c),\n    d)"
}

test "lines that were level stay level across an oddly indented one, or the fit is refused" {
  text = "def f(a):\n    if a:\n        g()\n  # note\n    return 1\n"
  expect fit(text, :spaces(2), 0, 4, :spaces(4)) fails :changes_parent(4)
  expect fit(text, :spaces(8), 0, 4, :spaces(4))
    == "def f(a):\n        if a:\n                g()\n  # note\n        return 1\n"
}

test "a line is written as its twin is, and its children are written from that" {
  expect fit("def f():\n    '''a\n   '''\n    if b:\n        c\n", :tab, 4, 4, :spaces(4))
    == "\tdef f():\n\t\t'''a\n\t   '''\n\t\tif b:\n\t\t\tc\n"
}

test "whether a line is even is counted from the margin, and not from its parent" {
  expect fit(" a:\n   b:\n     c\n  # x\n    # y\n     d\n", :spaces(4), 0, 4, :spaces(2))
    == "a:\n    b:\n        c\n # x\n     # y\n        d\n"
}

test "a line has no twin beyond a less indented even line" {
  expect fit("a:\n    b\nif c and\n   d:\n    e\n    f\n", :spaces(2), 0, 4, :spaces(4))
    == "a:\n  b\nif c and\n   d:\n    e\n    f\n"
}

test "twins have their limits, after a multi-line string and at the start of a block" {
  expect fit("f:\n    s = '''\na\n  b'''\n    t\n", :spaces(8), 0, 4, :spaces(4))
    == "f:\n        s = '''\na\n  b'''\n    t\n"
  expect fit("a:\n    b:\n  # x\n        c\n", :spaces(8), 0, 4, :spaces(4))
    == "a:\n        b:\n  # x\n        c\n"
}

test "a line that's lined up, or under the start of a comment, doesn't follow its twin" {
  expect fit("a\n    b\n  f(x,\n    y)\n", :spaces(8), 0, 4, :spaces(4))
    == "a\n        b\n  f(x,\n    y)\n"
  expect fit("a\n    b\n  /* x\n    y */\n", :spaces(8), 0, 4, :spaces(4))
    == "a\n        b\n  /* x\n    y */\n"
}

test "a line under a list item's dash isn't lined up" {
  expect fit("a:\n  - b: 1\n    c: 2\n", :spaces(4), 0, 4) == "a:\n    - b: 1\n        c: 2\n"
}

test "lines inside a multi-line string move like any others" {
  expect fit("s = '''\n  a\n'''", :spaces(4), 2, 4) == "  s = '''\n      a\n  '''"
}
