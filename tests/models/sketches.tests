// Draws and re-indents the rows for the models of parents, converting, stripping and shifting.
// Those calls never read a line's content, so it's the indentation and the endings that vary most.

import indentation { Style }
import ./lines { Row }

pub type Gap = space | tab
pub type Width = Int where 1 <= it <= 8

pub table Content | written: Str {
  blank           | ""
  word            | "a"
  spaced          | "é \t b "
  wide_space      | "\u{a0} c"
}

pub table Ending | written: Str {
  lf             | "\n"
  crlf           | "\r\n"
  cr             | "\r"
}

pub data Sketch { gaps: List<Gap>, content: Content, ending: Ending }

pub fn rows_of(sketches: [Sketch]) -> List<Row> {
  var rows = List<Row>()
  for sketch in sketches {
    var indent = sketch.gaps.map(gap => if gap is :tab { "\t" } else { " " }).join("")

    // An empty line between a CR and an LF wouldn't be a line at all.
    if rows.last()?.ending == "\r" and sketch.content is :blank and sketch.ending is :lf {
      indent += " "
    }

    rows.push(Row { indent, content: sketch.content.written, ending: sketch.ending.written })
  }

  // Even an empty text has a line.
  if rows.is_empty() { rows.push(Row { indent: "", content: "" }) }
  rows
}

pub fn moved_to(row: Row, column: Int, style: Style, tab_width: Int) -> Row {
  if row.content == "" { return row }
  spaces = " ".repeat(column)
  Row {
    ..row,
    indent: if style is :tabs { spaces.replace(" ".repeat(tab_width), "\t") } else { spaces },
  }
}
