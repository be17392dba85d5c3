// What the models share: a text's lines, and how README.md reads them. A model builds its text from
// rows, so it knows the lines without parsing. Nothing here may call the package, or a slip there
// would change both sides of a comparison.

// The content has no whitespace in front, and is empty if the line is blank.
pub data Row { indent: Text, content: Text, ending: Text = "\n" }

// A part of a line's content. Each model draws the parts that matter to its own call.
pub trait Written { text(self) -> Text }

pub fn content_of<Piece: Written>(pieces: [Piece]) -> Text {
  pieces.map(piece => piece.text()).join("").trim_start()
}

// A text's last line has no ending, whatever its row says.
fn ending_of(rows: [Row], line: Int) -> Text {
  if line == rows.size - 1 { "" } else { rows[line].ending }
}

pub fn text_of(rows: [Row]) -> Text {
  var text = ""
  for line, row in rows { text += row.indent + row.content + ending_of(rows, line) }

  text
}

// A blank line loses its whitespace, unless that would leave a CR just before its LF.
pub fn emptied(rows: [Row]) -> List<Row> {
  var after = List<Row>()
  for line, row in rows {
    would_join = after.last()?.ending == "\r" and ending_of(rows, line).starts_with("\n")
    after.push(if row.content == "" and not would_join { Row { ..row, indent: "" } } else { row })
  }

  after
}

// The column that's reached by `part`, which begins a line.
pub fn end_of(part: Str, tab_width: Int) -> Int {
  var column = 0
  for character in part.chars {
    column += 1
    while character == '\t' and column % tab_width != 0 { column += 1 }
  }

  column
}

pub fn column_of(row: Row, tab_width: Int) -> Int { end_of(row.indent, tab_width) }

pub fn margin_of(rows: [Row], tab_width: Int) -> Int {
  rows.filter(row => row.content != "").map(row => column_of(row, tab_width)).min() else 0
}

pub fn parent_of(rows: [Row], line: Int, tab_width: Int) -> Int? {
  if rows[line].content == "" { return none }
  column = column_of(rows[line], tab_width)
  rows[..line].find_last_where(row => row.content != "" and column_of(row, tab_width) < column)
}

pub fn parents_of(rows: [Row], tab_width: Int) -> List<Int?> {
  List.filled_by(rows.size, line => parent_of(rows, line, tab_width))
}

pub fn first_with_new_parent(before: [Row], after: [Row], tab_width: Int) -> Int? {
  for line in 0..before.size {
    if parent_of(after, line, tab_width) != parent_of(before, line, tab_width) { return line }
  }

  none
}

pub fn opens_comment(head: Row) -> Bool {
  head.content.starts_with("/*") and not head.content.contains("*/")
}

// The content up to and including each bracket that's still open at its end.
pub fn open_brackets(content: Str) -> List<Text> {
  var open = List<Text>()
  for at, byte in content.bytes {
    if byte is '(' | '[' | '{' { open.push(content[..at + 1]) }
    if byte is ')' | ']' | '}' { _ = open.pop() }
  }

  open
}

// The content up to and including the bracket that a line in `column` is lined up after, if it is.
pub fn through_bracket(head: Row, column: Int, tab_width: Int) -> Text? {
  if head.content.trim_end().bytes.last() is some('(' | '[' | '{') { return none }
  open_brackets(head.content).first_where(part => end_of(head.indent + part, tab_width) == column)
}
