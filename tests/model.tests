// Compares the package with a plain model that's written from SPEC.md and NOTES.md, and shares no
// code with it. Each text is built from rows, so the model knows its lines without parsing it.

import indentation { Block, Refusal, Style }
import sim

type Gap = space | tab
type Width = Int where 1 <= it <= 8
type Small = Int where -9 <= it <= 9

table Content | written: Str {
  blank       | ""
  word        | "a"
  spaced      | "é \t b "
  wide_space  | "\u{a0} c"
}

table Ending | written: Str {
  lf         | "\n"
  crlf       | "\r\n"
  cr         | "\r"
}

data Sketch { gaps: List<Gap>, content: Content, ending: Ending }
data Row { indent: Text, content: Text, ending: Text }

fn rows_of(sketches: [Sketch]) -> List<Row> {
  var rows = List<Row>()
  for sketch in sketches {
    var indent = sketch.gaps.map(gap => if gap is :tab { "\t" } else { " " }).join("")

    // An empty line between a CR and an LF wouldn't be a line at all.
    if rows.last()?.ending == "\r" and sketch.content is :blank and sketch.ending is :lf {
      indent += " "
    }

    rows.push(Row { indent, content: sketch.content.written, ending: sketch.ending.written })
  }

  if edit rows.last() is some(last) {
    last.ending = ""
  } else {
    rows.push(Row { indent: "", content: "", ending: "" })
  }

  rows
}

fn text_of(rows: [Row]) -> Text {
  rows.map(row => row.indent + row.content + row.ending).join("")
}

fn column_of(row: Row, tab_width: Int) -> Int {
  var column = 0
  for byte in row.indent.bytes {
    column += 1
    while byte == '\t' and column % tab_width != 0 { column += 1 }
  }

  column
}

fn moved_to(row: Row, column: Int, style: Style, tab_width: Int) -> Row {
  if row.content == "" { return row }
  spaces = " ".repeat(column)
  Row {
    ..row,
    indent: if style is :tabs { spaces.replace(" ".repeat(tab_width), "\t") } else { spaces },
  }
}

// Takes the margin off a byte at a time, and rewrites the line only if that misses its column.
fn without_margin(row: Row, margin: Int, tab_width: Int) -> Row {
  if row.content == "" { return row }
  var taken = Row { ..row, indent: "" }
  while column_of(taken, tab_width) < margin { taken.indent = row.indent[..taken.indent.size + 1] }

  left = Row { ..row, indent: row.indent[taken.indent.size..] }
  column = column_of(row, tab_width) - margin
  if column_of(left, tab_width) == column { left } else { moved_to(row, column, :tabs, tab_width) }
}

// Each line loses the characters of a least indented one, if all can. Otherwise it's none.
fn without_prefix(rows: [Row], tab_width: Int) -> List<Row>? {
  filled = rows.filter(row => row.content != "")
  least = try filled.min_by(row => column_of(row, tab_width))
  for row in filled {
    if not row.indent.starts_with(least.indent) or row.indent.starts_with(least.indent + " ") {
      return none
    }
  }

  rows.map(row => if row.content == "" {
    row
  } else {
    Row { ..row, indent: row.indent[least.indent.size..] }
  })
}

// A blank line loses its whitespace, unless that would leave a CR just before its LF.
fn emptied(rows: [Row]) -> List<Row> {
  var after = List<Row>()
  for row in rows {
    would_join = text_of(after).ends_with("\r") and row.ending.starts_with("\n")
    after.push(if row.content == "" and not would_join { Row { ..row, indent: "" } } else { row })
  }

  after
}

fn parent_of(rows: [Row], line: Int, tab_width: Int) -> Int? {
  if rows[line].content == "" { return none }
  column = column_of(rows[line], tab_width)
  rows[..line].find_last_where(row => row.content != "" and column_of(row, tab_width) < column)
}

fn parents_of(rows: [Row], tab_width: Int) -> List<Int?> {
  List.filled_by(rows.size, line => parent_of(rows, line, tab_width))
}

fn descends_from(rows: [Row], line: Int, head: Int, tab_width: Int) -> Bool {
  parent = parent_of(rows, line, tab_width) else return false
  parent == head or descends_from(rows, parent, head, tab_width)
}

fn shifted(rows: [Row], block: Block, distance: Int, style: Style, tab_width: Int) -> Text {
  var after = copy rows
  for line, row in rows {
    is_picked = match block {
      :all => true
      :lines(start, end) => start <= line < end
      :headed_by(head) => line == head or descends_from(rows, line, head, tab_width)
      :body_of(head) => descends_from(rows, line, head, tab_width)
    }

    if not is_picked or row.content == "" or distance == 0 { continue }
    column = column_of(row, tab_width) + distance
    if column < 0 { fail Refusal.past_left_edge(line) }
    after[line] = moved_to(row, column, style, tab_width)
  }

  for line in 0..rows.size {
    if parent_of(after, line, tab_width) != parent_of(rows, line, tab_width) {
      fail Refusal.changes_parent(line)
    }
  }

  text_of(after)
}

fn expect_same_shift(rows: [Row], block: Block, distance: Small, style: Style, tab_width: Width) {
  text = text_of(rows)
  expected = shifted(rows, block, distance, style, tab_width) catch refusal { "refused: {refusal}" }
  actual = indentation.shift(text, block, distance, style, tab_width) catch refusal {
    "refused: {refusal}"
  }

  expect actual == expected
}

test "parents agree with the model" (sketches: List<Sketch>, tab_width: Width) {
  rows = rows_of(sketches)
  expect indentation.parents(text_of(rows), tab_width) == parents_of(rows, tab_width)
}

test "converting agrees with the model" (sketches: List<Sketch>, style: Style, tab_width: Width) {
  rows = rows_of(sketches)
  expected = rows.map(row => moved_to(row, column_of(row, tab_width), style, tab_width))
  expect indentation.convert(text_of(rows), style, tab_width) == text_of(expected)
}

fn expect_same_strip(rows: [Row], tab_width: Width) {
  margin = rows.filter(row => row.content != "").map(row => column_of(row, tab_width)).min() else 0
  expect indentation.margin(text_of(rows), tab_width) == margin

  stripped = indentation.strip_margin(text_of(rows), tab_width)
  if without_prefix(rows, tab_width) is some(expected) {
    expect stripped == text_of(emptied(expected))
  } else {
    expect stripped == text_of(emptied(rows).map(row => without_margin(row, margin, tab_width)))

    expected =
      rows.map(row => moved_to(row, column_of(row, tab_width) - margin, :spaces, tab_width))
    expect indentation.convert(stripped, :spaces, tab_width) == text_of(emptied(expected))
  }

  expect indentation.parents(stripped, tab_width) == parents_of(rows, tab_width)
  expect indentation.strip_margin(stripped, tab_width) == stripped
}

test "stripping agrees with the model" (
  sketches: List<Sketch>,
  shared_gaps: List<Gap>,
  tab_width: Width,
) {
  rows = rows_of(sketches.map(sketch => Sketch { ..sketch, gaps: shared_gaps + sketch.gaps }))
  expect_same_strip(rows, tab_width)
}

test "every strip of three lines with up to three tabs and spaces agrees with the model" {
  tab_width: Width = each(1, 2, 3, 4)
  var indents: List<Text> = [""]
  for shorter in 0..7 { indents += [indents[shorter] + " ", indents[shorter] + "\t"] }

  for shape in 0..indents.size.pow(3) {
    rows = List.filled_by(3, line => {
      indent = indents[shape / indents.size.pow(line) % indents.size]
      Row { indent, content: "a", ending: if line < 2 { "\n" } else { "" } }
    })

    expect_same_strip(rows, tab_width)
  }
}

test "shifting agrees with the model" (
  sketches: List<Sketch>,
  distance: Small,
  style: Style,
  tab_width: Width,
) {
  rows = rows_of(sketches)
  line = Sim.below(rows.size)
  end = line + Sim.below(rows.size - line + 1)
  for block in [Block.all, :lines(line, end), :headed_by(line), :body_of(line)] {
    expect_same_shift(rows, block, distance, style, tab_width)
  }
}

test "every shift of four lines in three columns agrees with the model" {
  for shape in 0..256 {
    // Each digit in base 4 is a line's column, and 3 makes it blank.
    rows = rows_of(List.filled_by(4, line => {
      digit = shape / 4.pow(line) % 4
      content: Content = if digit == 3 { :blank } else { :word }
      Sketch { gaps: List.filled(digit, Gap.space), content, ending: :lf }
    }))

    for distance in -2..=2 {
      for line in 0..4 {
        expect_same_shift(rows, :headed_by(line), distance, :spaces, 2)
        expect_same_shift(rows, :body_of(line), distance, :spaces, 2)
        for end in line..=4 {
          expect_same_shift(rows, :lines(line, end), distance, :tabs, 2)
        }
      }
    }
  }
}
