// Compares `margin` and `strip_margin` with a plain model of "How a margin is stripped" in
// README.md.

import indentation
import ./lines { Row, column_of, emptied, margin_of, parents_of, text_of }
import ./sketches { Gap, Sketch, Width, moved_to, rows_of }

// Takes the margin off a byte at a time, and rewrites the line only if that misses its column.
fn without_margin(row: Row, margin: Int, tab_width: Int) -> Row {
  if row.content == "" { return row }
  var taken = Row { ..row, indent: "" }
  while column_of(taken, tab_width) < margin { taken.indent = row.indent[..taken.indent.size + 1] }

  left = Row { ..row, indent: row.indent[taken.indent.size..] }
  column = column_of(row, tab_width) - margin
  if column_of(left, tab_width) == column { left } else { moved_to(row, column, :tabs, tab_width) }
}

// Each line loses the characters of a least indented one, if all can. Otherwise it's none.
fn without_prefix(rows: [Row], tab_width: Int) -> List<Row>? {
  filled = rows.filter(row => row.content != "")
  least = try filled.min_by(row => column_of(row, tab_width))
  for row in filled {
    if not row.indent.starts_with(least.indent) or row.indent.starts_with(least.indent + " ") {
      return none
    }
  }

  rows.map(row => if row.content == "" {
    row
  } else {
    Row { ..row, indent: row.indent[least.indent.size..] }
  })
}

fn expect_same_strip(rows: [Row], tab_width: Width) {
  margin = margin_of(rows, tab_width)
  expect indentation.margin(text_of(rows), tab_width) == margin

  stripped = indentation.strip_margin(text_of(rows), tab_width)
  if without_prefix(rows, tab_width) is some(expected) {
    expect stripped == text_of(emptied(expected))
  } else {
    expect stripped == text_of(emptied(rows).map(row => without_margin(row, margin, tab_width)))

    expected =
      rows.map(row => moved_to(row, column_of(row, tab_width) - margin, :spaces, tab_width))
    expect indentation.convert(stripped, :spaces, tab_width) == text_of(emptied(expected))
  }

  expect indentation.parents(stripped, tab_width) == parents_of(rows, tab_width)
  expect indentation.strip_margin(stripped, tab_width) == stripped
}

test "stripping agrees with the model" (
  sketches: List<Sketch>,
  shared_gaps: List<Gap>,
  tab_width: Width,
) {
  rows = rows_of(sketches.map(sketch => Sketch { ..sketch, gaps: shared_gaps + sketch.gaps }))
  expect_same_strip(rows, tab_width)
}

test "every strip of three lines with up to three tabs and spaces agrees with the model" {
  tab_width: Width = each(1, 2, 3, 4)
  var indents: List<Text> = [""]
  for shorter in 0..7 { indents += [indents[shorter] + " ", indents[shorter] + "\t"] }

  for shape in 0..indents.size.pow(3) {
    rows = List.filled_by(3, line => {
      indent = indents[shape / indents.size.pow(line) % indents.size]
      Row { indent, content: "a" }
    })

    expect_same_strip(rows, tab_width)
  }
}
