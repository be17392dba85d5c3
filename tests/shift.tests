// Examples of shifting a block, and of the shifts that are refused.

import indentation { Block, Refusal, Unit, shift, strip_margin }

test "a shift moves the block's non-blank lines, and no others" {
  expect shift("a\r\n\r\n  b\r\n", :all, 2, :spaces, 4) == "  a\r\n\r\n    b\r\n"
  expect shift("a\n\tb\n\tc\nd\n\te", :lines(1, 3), -2, :spaces, 4) == "a\n  b\n  c\nd\n\te"
  expect shift("\u{feff}a", :all, 1, :spaces, 4) == "\u{feff} a"
}

test "shifting leaves blank lines as they are" {
  expect shift("a\n    \n    b\n", :all, 2, :spaces, 4) == "  a\n    \n      b\n"
}

test "a comment in column 0 ends a block, so a shift moves only the lines before it" {
  expect shift(
    "def f(a):\n    if a:\n        g()\n# note\n        return 1\n",
    :body_of(0),
    4,
    :spaces,
    4,
  ) == "def f(a):\n        if a:\n            g()\n# note\n        return 1\n"
}

test "a line with only a form feed or a no-break space ends a block, and hides a margin" {
  unseen = each("\u{c}", "\u{a0}")
  expect shift("a\n  b\n{unseen}\n  c", :body_of(0), 2, :spaces, 4) == "a\n    b\n{unseen}\n  c"
  expect strip_margin("  a\n{unseen}\n  b", 4) == "  a\n{unseen}\n  b"
}

test "lines that move are written in the style that's asked for" {
  expect shift("a\n  b", :all, 6, :tabs, 4) == "\t  a\n\t\tb"
  expect shift("a\n  b", :all, 0, :tabs, 2) == "a\n  b"
}

test "a shift may reach the left edge, but not pass it" {
  expect shift("   a\n  b\n", :all, -2, :spaces, 4) == " a\nb\n"
  expect shift("   a\n  b\n", :all, -3, :spaces, 4) fails :past_left_edge(1)
  expect shift("\ta", :all, Int.min_value(), :tabs, 4) fails :past_left_edge(0)
  expect shift(" \n", :all, -9, :spaces, 4) == " \n"
}

test "a line can't leave its parent, or move under its sibling" {
  expect shift("a\n  b", :lines(1, 2), -2, :spaces, 4) fails :changes_parent(1)
  expect shift("a\n  b\n  c", :lines(2, 3), 2, :spaces, 4) fails :changes_parent(2)
}

test "a line outside the block can't be orphaned or adopted" {
  expect shift("a\n  b", :lines(0, 1), 2, :spaces, 4) fails :changes_parent(1)
  expect shift("a\n    b\n\n    c", :lines(1, 2), -2, :spaces, 4) fails :changes_parent(3)
}

test "a refusal names the first line at fault, and the edge comes before a parent" {
  expect shift("  a\n b\nc", :all, -2, :spaces, 4) fails :past_left_edge(1)
  expect shift("a\n  b\n  c", :body_of(0), -2, :spaces, 4) fails :changes_parent(1)

  // Line 1 would leave its parent, and line 2 would pass the edge.
  expect shift("a\n  b\n c", :body_of(0), -2, :spaces, 4) fails :past_left_edge(2)
  expect shift("a\n  b\n c", :lines(1, 4), -2, :spaces, 4) fails :no_such_block
}

test "a block can move left until it would adopt a later line, or pass the edge" {
  text = "a\n\t\tb\n\t\t\tc\n \n\td\n"
  expect shift(text, :headed_by(1), -2, :tabs, 4) == "a\n\t  b\n\t\t  c\n \n\td\n"
  expect shift(text, :headed_by(1), -5, :tabs, 4) fails :changes_parent(4)
  expect shift(text, :headed_by(1), -9, :tabs, 4) fails :past_left_edge(1)
}

test "siblings needn't stay lined up" {
  expect shift("a\n  b\n  c", :lines(1, 2), 2, :spaces, 4) == "a\n    b\n  c"
}

test "a range of lines has to be in the text" {
  block: Block = each(:lines(-1, 1), :lines(0, 3), :lines(1, 0), :lines(3, 3))
  expect shift("a\n", block, 1, :spaces, 4) fails :no_such_block
  expect shift("a\n", :lines(2, 2), 1, :spaces, 4) == "a\n"
}

test "a refusal says what's wrong" {
  expect "{Refusal.no_such_block}" == "the block isn't in the text"
  expect "{Refusal.past_left_edge(2)}" == "the line at index 2 would pass the left edge"
  expect "{Refusal.changes_parent(0)}" == "the line at index 0 would change its parent"
}

test "a line's body reaches past blank lines, up to the next line that isn't nested under it" {
  text = "a\n  b\n    c\n\n    d\n  e\nf\n  g"
  expect shift(text, :body_of(1), 1, :spaces, 4) == "a\n  b\n     c\n\n     d\n  e\nf\n  g"
  expect shift(text, :body_of(0), -1, :spaces, 4) == "a\n b\n   c\n\n   d\n e\nf\n  g"
  expect shift(text, :body_of(6), 1, :spaces, 4) == "a\n  b\n    c\n\n    d\n  e\nf\n   g"
  expect shift(text, :headed_by(1), 1, :spaces, 4) == "a\n   b\n     c\n\n     d\n  e\nf\n  g"
  expect shift(text, :headed_by(5), 1, :spaces, 4) fails :changes_parent(5)
}

test "nothing is nested under a blank line or a leaf" {
  expect shift("\n  a", each(Block.headed_by(0), :body_of(0), :body_of(1)), 2, :spaces, 4)
    == "\n  a"
}

test "a block's head has to be in the text" {
  line = each(-1, 2, Int.max_value())
  expect shift("a\n", :headed_by(line), 1, :spaces, 4) fails :no_such_block
  expect shift("a\n", :body_of(line), 1, :spaces, 4) fails :no_such_block
}

test "a unit gives the style and the distance of a shift by one level" {
  expect Unit.tab.style() == :tabs and Unit.tab.width(8) == 8
  expect Unit.spaces(2).style() == :spaces and Unit.spaces(2).width(8) == 2
}
