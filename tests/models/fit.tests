// Compares `fit` with a plain model of "How a text is fitted" in README.md, and checks that a text
// fits its own margin and unit. The model takes the guess from `detect`, which has one of its own.

import indentation { FitRefusal, Unit }
import ./lines {
  Row, Written, column_of, content_of, emptied, end_of, first_with_new_parent, margin_of,
  opens_comment, parent_of, text_of, through_bracket,
}

type Width = Int where 1 <= it <= 5
type Tabs = Int where 0 <= it <= 2
type Spaces = Int where 0 <= it <= 9
type Level = Unit where it is :tab or (it is :spaces(count) and 1 <= count <= 5)

// There are fewer pieces than for the guess, so that more lines open a comment or have a tab before
// a bracket.
table Piece     | written: Str {
  letter        | "a"
  accented      | "é"
  space         | " "
  tab           | "\t"
  opening       | "("
  closing       | "]"
  comment_start | "/*"
  comment_end   | "*/"
}

Piece is Written {
  fn text(self) -> Text { @written }
}

type Sketch = (Tabs, Spaces, List<Piece>)

data Request { old_unit: Level?, new_unit: Level, target: Spaces, tab_width: Width }

fn rows_of(sketches: [Sketch]) -> List<Row> {
  sketches.map(((tabs, spaces, pieces)) => Row {
    indent: "\t".repeat(tabs) + " ".repeat(spaces),
    content: content_of(pieces),
  })
}

fn width_of(unit: Unit, tab_width: Int) -> Int {
  if unit is :spaces(count) { count } else { tab_width }
}

fn twin_of(rows: [Row], line: Int, margin: Int, old_width: Int?, tab_width: Int) -> Int? {
  width = try old_width
  column = column_of(rows[line], tab_width)
  if (column - margin) % width != 0 { return none }
  nearest = try rows[..line].find_last_where(row => {
    start = column_of(row, tab_width)
    row.content != "" and (start - margin) % width == 0 and start <= column
  })

  if column_of(rows[nearest], tab_width) == column { nearest } else { none }
}

fn fitted(rows: [Row], request: Request) -> Text {
  Request { old_unit, new_unit, target, tab_width } = request
  old_width: Int? = match (old_unit, indentation.detect(text_of(rows), tab_width)) {
    (some(unit), _) => width_of(unit, tab_width)
    (none, :clear(unit)) => width_of(unit, tab_width)
    (none, :mixed(unit)) => fail FitRefusal.mixed_guess(unit)
    (none, :missing) => none
  }

  margin = margin_of(rows, tab_width)
  var after = emptied(rows)
  for line, row in rows {
    if row.content == "" { continue }
    column = column_of(row, tab_width)
    var step = column - margin, base = " ".repeat(target)
    var is_in_comment = false, bracket: Text? = none
    if new_unit is :tab { base = base.replace(" ".repeat(tab_width), "\t") }
    if parent_of(rows, line, tab_width) is some(parent) {
      step = column - column_of(rows[parent], tab_width)
      base = after[parent].indent
      is_in_comment = opens_comment(rows[parent])
      bracket = through_bracket(rows[parent], column, tab_width)
    }

    level = if new_unit is :tab and not base.has(' ') {
      "\t"
    } else {
      " ".repeat(width_of(new_unit, tab_width))
    }

    after[line].indent = if is_in_comment {
      base + " ".repeat(step)
    } else if old_width == step {
      base + level
    } else if bracket is some(part) {
      base + " ".repeat(end_of(base + part, tab_width) - end_of(base, tab_width))
    } else if old_width is some(width) and step % width == 0 {
      base + level.repeat(step / width)
    } else if twin_of(rows, line, margin, old_width, tab_width) is some(twin) {
      after[twin].indent
    } else {
      base + " ".repeat(step)
    }

    new_column = column_of(after[line], tab_width)
    if new_unit is :tab and row.indent.replace("\t", "") == "" and new_column % tab_width == 0 {
      after[line].indent = "\t".repeat(new_column / tab_width)
    }
  }

  if first_with_new_parent(rows, after, tab_width) is some(line) {
    fail FitRefusal.changes_parent(line)
  }

  text_of(after)
}

fn expect_same_fit(rows: [Row], request: Request) {
  Request { old_unit, new_unit, target, tab_width } = request
  expected = fitted(rows, request) catch refusal { "refused: {refusal}" }
  actual = indentation.fit(text_of(rows), new_unit, target, tab_width, old_unit) catch refusal {
    "refused: {refusal}"
  }

  expect actual == expected
}

test "fitting agrees with the model" (sketches: List<Sketch>, request: Request) {
  // A long text is usually refused, so its beginnings are tried too.
  rows = rows_of(sketches)
  expect_same_fit(rows, request)
  for end in 0..min(rows.size, 8) { expect_same_fit(rows[..end], request) }
}

test "lines at every column under one heading are fitted as in the model" (
  margin: Spaces,
  pieces: List<Piece>,
  request: Request,
) {
  head = Row { indent: " ".repeat(margin), content: content_of(pieces.first_items(12)) + "(a" }

  // Each new line is left of those before it, so they're all children of the heading.
  var rows: List<Row> = [Row { indent: "", content: "a" }, head]
  for column in reverse margin + 1..=end_of(head.indent + head.content, request.tab_width) {
    child = Row { indent: " ".repeat(column), content: "b" }
    rows.push(child)
    expect_same_fit([head, child], request)
    expect_same_fit(rows, request)
  }
}

test "every fit of three lines in six columns agrees with the model" {
  content = each("a", "/*", "((\t(a")
  new_unit: Level = each(:tab, :spaces(1), :spaces(4))
  for shape in 0..6.pow(3) {
    rows = List.filled_by(3, line => Row { indent: " ".repeat(shape / 6.pow(line) % 6), content })
    for target in 0..3 {
      expect_same_fit(rows, Request { old_unit: none, new_unit, target, tab_width: 3 })
      expect_same_fit(rows, Request { old_unit: :spaces(2), new_unit, target, tab_width: 3 })
    }
  }
}

// A line's twin only makes a difference in a text of four lines or more.
test "every fit of five lines in five columns agrees with the model" {
  content = each("a", "(a")
  new_unit: Level = each(:tab, :spaces(1), :spaces(3))
  for shape in 0..5.pow(5) {
    rows = List.filled_by(5, line => Row { indent: " ".repeat(shape / 5.pow(line) % 5), content })
    expect_same_fit(rows, Request { old_unit: :spaces(2), new_unit, target: 0, tab_width: 3 })
  }
}

test "every fit to a tab of four lines in tabs and spaces agrees with the model" {
  content = each("a", "/*", "((a")
  old_unit: Level? = each(none, some(:tab), some(:spaces(3)))
  indents = ["", " ", "  ", "\t", "\t ", "\t\t"]
  for shape in 0..6.pow(4) {
    rows = List.filled_by(4, line => Row { indent: indents[shape / 6.pow(line) % 6], content })
    for target in 0..3 {
      expect_same_fit(rows, Request { old_unit, new_unit: :tab, target, tab_width: 2 })
    }
  }
}

test "fitting a text to its own margin and unit moves no line" (
  sketches: List<Sketch>,
  unit: Level,
  tab_width: Width,
) {
  rows = rows_of(sketches)
  text = text_of(rows)
  same = indentation.fit(text, unit, indentation.margin(text, tab_width), tab_width, unit)
  expect indentation.convert(same, :spaces, tab_width)
    == indentation.convert(text_of(emptied(rows)), :spaces, tab_width)
}
