// Draws the texts for the models of parents, converting, stripping and shifting. Each is built from
// rows, so a model knows its lines without parsing it. None of this comes from the package.

import indentation { Style }

pub type Gap = space | tab
pub type Width = Int where 1 <= it <= 8

pub table Content | written: Str {
  blank           | ""
  word            | "a"
  spaced          | "é \t b "
  wide_space      | "\u{a0} c"
}

pub table Ending | written: Str {
  lf             | "\n"
  crlf           | "\r\n"
  cr             | "\r"
}

pub data Sketch { gaps: List<Gap>, content: Content, ending: Ending }
pub data Row { indent: Text, content: Text, ending: Text }

pub fn rows_of(sketches: [Sketch]) -> List<Row> {
  var rows = List<Row>()
  for sketch in sketches {
    var indent = sketch.gaps.map(gap => if gap is :tab { "\t" } else { " " }).join("")

    // An empty line between a CR and an LF wouldn't be a line at all.
    if rows.last()?.ending == "\r" and sketch.content is :blank and sketch.ending is :lf {
      indent += " "
    }

    rows.push(Row { indent, content: sketch.content.written, ending: sketch.ending.written })
  }

  if edit rows.last() is some(last) {
    last.ending = ""
  } else {
    rows.push(Row { indent: "", content: "", ending: "" })
  }

  rows
}

pub fn text_of(rows: [Row]) -> Text {
  rows.map(row => row.indent + row.content + row.ending).join("")
}

pub fn column_of(row: Row, tab_width: Int) -> Int {
  var column = 0
  for byte in row.indent.bytes {
    column += 1
    while byte == '\t' and column % tab_width != 0 { column += 1 }
  }

  column
}

pub fn moved_to(row: Row, column: Int, style: Style, tab_width: Int) -> Row {
  if row.content == "" { return row }
  spaces = " ".repeat(column)
  Row {
    ..row,
    indent: if style is :tabs { spaces.replace(" ".repeat(tab_width), "\t") } else { spaces },
  }
}

pub fn parent_of(rows: [Row], line: Int, tab_width: Int) -> Int? {
  if rows[line].content == "" { return none }
  column = column_of(rows[line], tab_width)
  rows[..line].find_last_where(row => row.content != "" and column_of(row, tab_width) < column)
}

pub fn parents_of(rows: [Row], tab_width: Int) -> List<Int?> {
  List.filled_by(rows.size, line => parent_of(rows, line, tab_width))
}
