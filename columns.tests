test "a tab goes to the next tab stop" {
  expect width("", 4) == 0
  expect width("   ", 4) == 3
  expect width("\t\t ", 4) == 9
  expect width("  \t", 4) == 4
  expect width("    \t", 4) == 8
  expect width(" \t \t", 1) == 4
}

test "spaces pad out what tabs can't reach" {
  expect spelled(10, :tabs, 4) == "\t\t  "
  expect spelled(8, :tabs, 4) == "\t\t"
  expect spelled(3, :tabs, 4) == "   "
  expect spelled(5, :spaces, 4) == "     "
}

test "indentation reaches the column that it was written for" (
  column: u16,
  style: Style,
  tab_width: TabWidth,
) {
  expect width(spelled(column, style, tab_width), tab_width) == column
}

test "each character before the first tab is a column" {
  expect width_before_tab("é名 a\tb\tc") == 4
  expect width_before_tab("é(") == 2
}
