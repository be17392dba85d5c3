// Checks that a call's time grows only with its text and its result. Each text is long enough that
// going over it again and again would run out of time.

import indentation { convert, detect, fit, parents, shift, strip_margin }

// This would run out of time if any operation went over a line once for each of its children.
test "a very long line can have very many children" {
  text = "/*" + "*".repeat(2_000_000) + "\n" + "\ta\n".repeat(200_000)
  expect detect(text, 4) == :missing
  shifted = shift(text, :body_of(0), 4, :spaces, 4)
  expect convert(shifted, :tabs, 8) == text
  expect strip_margin(text, 4) == text
}

test "a very long line's brackets are read once, however many children follow them" {
  children = " a\n".repeat(200_000)
  brackets = "(".repeat(1_000_000)
  expect detect(brackets + "a\n" + children, 4) == :missing
  expect detect(brackets + ")".repeat(1_000_000) + "\n" + children, 4) == :clear(:spaces(1))
  expect detect(brackets + " ".repeat(1_000_000) + "\n" + children, 4) == :clear(:spaces(1))
}

// With the widest tab, a short line can start millions of columns into its parent. This would run
// out of time if they were counted again for each child, or for each column that one starts in.
test "a very long line's columns are counted once, however far along it its children start" {
  var children = ""
  for tabs in reverse 100..200 {
    for spaces in reverse 0..200 { children += "\t".repeat(tabs) + " ".repeat(spaces) + "a\n" }
  }

  expect detect("é".repeat(4_000_000) + "\n" + children, 16_384) == :clear(:tab)
  expect detect("(".repeat(4_000_000) + "a\n" + children, 16_384) == :missing
}

// These would run out of time if a search went back over the lines or the marks before it.
test "long runs of blank lines, siblings and byte order marks are read once" {
  blanks = "a\n" + "\n".repeat(200_000) + " b\n".repeat(200_000)
  expect parents(blanks, 4)[400_000] == some(0)
  expect shift(blanks, :lines(400_000, 400_001), 1, :spaces, 4) fails :changes_parent(400_000)

  marks = " \u{feff}".repeat(500_000)
  expect strip_margin(marks + "  a\r".repeat(200_000), 4) == marks + "a\r".repeat(200_000)
}

// This would run out of time if a fit went over a line once for each of its children.
test "a very long line can have very many children to fit" {
  head = each("/*", "(") + "(".repeat(1_000_000) + "\ta\n"
  text = head + "  a\n".repeat(100_000)
  expect fit(text, :spaces(4), 0, 4, :spaces(1)) == text
}

// This would run out of time if a bracket's old or new column were counted again for each child.
test "a fit counts a very long line's columns once, however far along it its children start" {
  // The last line would end up under the one before it, which is only found once all are placed.
  var text = "a\t" + "(".repeat(4_000_000) + "a\n"
  for tabs in reverse 100..200 {
    for spaces in reverse 0..200 { text += "\t".repeat(tabs) + " ".repeat(spaces) + "a\n" }
  }

  expect fit(
    text + " ".repeat(1_000) + "a",
    :spaces(16_384),
    1,
    16_384,
    :spaces(1),
  ) fails :changes_parent(20_001)
}

// This would run out of time if each search for a twin went back over the blank lines.
test "the lines before a twin are read once" {
  // The refusal comes once all the lines are placed, and saves writing them.
  var text = "a\n   b\n  c" + "\n".repeat(500_000)
  for tabs in reverse 1..200 {
    for spaces in reverse 0..200 { text += "\t".repeat(tabs) + " ".repeat(spaces) + "a\n" }
  }

  expect fit(text, :spaces(4), 0, 16_384, :spaces(2)) fails :changes_parent(2)
}

test "a long run of twins stays level" {
  expect fit("a" + "\n  b\n # c".repeat(100_000), :spaces(4), 0, 4, :spaces(2))
    == "a" + "\n    b\n # c".repeat(100_000)
}

test "deep nesting is fitted a line at a time" {
  narrow = List.filled_by(2_000, depth => " ".repeat(depth) + "a\n").join("")
  expect fit(narrow, :tab, 0, 4) == narrow.replace(" ", "\t")
}
