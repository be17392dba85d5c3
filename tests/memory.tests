// Checks that a call's memory grows only with its text and its result. A test fails if the work
// inside `tasks.isolated` goes over its limit.

import indentation { FitUnit, Style }
import tasks

type Count = Int where 0 <= it <= 200
type Reach = Int where -10_000_000 <= it <= 10_000_000

// A wider unit could turn a run of the widest tabs into gigabytes.
type Level = FitUnit where not (it is :spaces(count) and count > 4)

table Piece | written: Str {
  tab       | "\t"
  space     | " "
  letter    | "a"
  bracket   | "("
  ending    | "\n"
}

// A text is some runs, each of which repeats one piece.
type Runs = List<(Piece, Count)> where it.size <= 8

type Call =
  | detect
  | parents
  | margin
  | strip_margin
  | convert(Style)
  | shift(Reach, Style)
  | fit(Level, Count, Level?)

// Makes the call, and returns the size of the text that it wrote, if any.
fn size_written(call: Call, text: Str, tab_width: indentation.TabWidth) -> Int {
  match call {
    :detect => _ = indentation.detect(text, tab_width)
    :parents => _ = indentation.parents(text, tab_width)
    :margin => _ = indentation.margin(text, tab_width)
    :strip_margin => return indentation.strip_margin(text, tab_width).size
    :convert(style) => return indentation.convert(text, style, tab_width).size
    :shift(distance, style) => {
      moved = indentation.shift(text, :headed_by(1), distance, style, tab_width) catch _ { "" }
      return moved.size
    }
    :fit(new_unit, target, old_unit) => {
      fitted = indentation.fit(text, new_unit, target, tab_width, old_unit) catch _ { "" }
      return fitted.size
    }
  }

  0
}

test "no call needs much more memory than its text and its result" (runs: Runs, call: Call) {
  text = runs.map(((piece, count)) => piece.written.repeat(count)).join("")
  for tab_width in [1, 4, 16_384] {
    size = size_written(call, text, tab_width)

    // Each byte of the text may be a line, and a line takes over 100 bytes to keep track of.
    limits = tasks.Limits { memory: (256 << 10) + 256 * text.size + 8 * size }
    expect tasks.isolated(limits, () => size_written(call, text, tab_width)) == size
  }
}

test "a blank line's tabs aren't written out as spaces" {
  text = "a\n" + "\t".repeat(10_000) + "\nb\n"
  limits = tasks.Limits { memory: 8 << 20 }
  expect tasks.isolated(limits, () => indentation.convert(text, :spaces, 16_384)) == text
}

test "a fit writes nothing for blank lines, or before it's refused" {
  tasks.isolated(tasks.Limits { memory: 8 << 20 }, () => {
    expect indentation.fit(" \t\n", :spaces(2), 1 << 48, 4) == "\n"
    expect indentation.fit(
      "a\n   b\n  c",
      :spaces(4),
      1 << 48,
      4,
      :spaces(2),
    ) fails :changes_parent(2)
  })
}

test "a line that keeps its tabs isn't first written in spaces" {
  text = "/* a\n" + "\t".repeat(10_000) + "b\n"
  limits = tasks.Limits { memory: 8 << 20 }
  expect tasks.isolated(limits, () => indentation.fit(text, :tab, 0, 16_384)) == text
}

test "a fit to tabs doesn't write its columns out as spaces" {
  text = List.filled_by(200, depth => " ".repeat(depth) + "a").join("\n")
  limits = tasks.Limits { memory: 8 << 20 }
  expect tasks.isolated(limits, () => indentation.fit(text, :tab, 1 << 20, 16_384))
    == List.filled_by(200, depth => "\t".repeat(64 + depth) + "a").join("\n")
}
