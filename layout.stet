// Takes a text apart into lines, and puts it back together with other indentation. No other module
// writes a text, so this is where everything but the indentation is kept safe.

import ./columns { TabWidth, is_indent }
import ./rows { Row, rows_of }

const whitespace = ascii_set(" \t")
const line_breaks = ascii_set("\r\n")
const byte_order_mark = "\u{feff}"

// The ending is LF, CR LF or CR. It's empty on the last line, and only there.
pub type Line { pub readonly indent: Str, pub readonly content: Str, ending: Str }
  claim is_indent(@indent)

pub fn Line.is_blank(self) -> Bool { @content.is_empty() }

// The preamble is the text's byte order mark, if it has one. That has to stay in front of the first
// line's indentation.
pub type Layout { pub readonly source: Str, preamble: Str, pub readonly lines: List<Line> }
  claim @preamble == rows.preamble_of(@source)
  claim are_read_as(@lines, rows_of(@source))

pub spec fn Line.row(self) -> Row {
  Row { indent: @indent.bytes, content: @content.bytes, ending: @ending.bytes }
}

pub spec fn are_read_as(lines: [Line], expected: [Row]) -> Bool {
  lines.size == expected.size and every at in 0..lines.size { lines[at].row() == expected[at] }
}

pub fn Layout.of(text: Str) -> Layout {
  claim result.source == text

  start = preamble_size(text)
  var lines = List<Line>(), rest = text[start..]
  loop {
    invariant lines.map(line => line.row()) + rows.split(rest) == rows_of(text)
    decreases rest.size

    line = first_line(rest)
    lines.push(line)
    if line.ending.is_empty() {
      return Layout { source: text, preamble: text[..start], lines }
    }

    rest = rest[line.indent.size + line.content.size + line.ending.size..]
  }
}

// A mark that follows whitespace counts too. Otherwise, taking that whitespace away would turn the
// first line's content into a preamble.
fn preamble_size(text: Str) -> Int {
  claim result == rows.preamble_size(text) and text.is_boundary(result)

  var size = 0
  loop {
    invariant size + rows.preamble_size(text.bytes[size..]) == rows.preamble_size(text)
    decreases text.size - size

    next = text.bytes.skip(size, whitespace)
    prove next == size + rows.indent_size(text.bytes[size..])
    if not text.bytes[next..].starts_with(byte_order_mark) { return size }
    proof utf8_match(text, byte_order_mark, next)
    size = next + byte_order_mark.size
  }
}

fn first_line(text: Str) -> Line {
  claim result.row() == rows.first_row(text)

  start = text.bytes.skip(0, whitespace)
  end = text.bytes.find_in(line_breaks) else text.size
  next = if text.bytes[end..].starts_with("\r\n") { end + 2 } else { min(end + 1, text.size) }
  Line { indent: text[..start], content: text[start..end], ending: text[end..next] }
}

// Returns the column that each line starts in, or none for a blank line.
pub fn Layout.columns(self, tab_width: TabWidth) -> List<Int?> {
  claim result == rows.starts_of(@source, tab_width)
  claim every start in result {
    if start is some(column) { 0 <= column <= columns.max_column }
  }

  @lines.map(line => if line.is_blank() { none } else { columns.width(line.indent, tab_width) })
}

// What becomes of the whitespace on blank lines.
pub type Blanks = keep | empty

// Returns the text with one of `indents` on each non-blank line.
pub fn Layout.with_indents(self, indents: [Text], blanks: Blanks) -> Text {
  require indents.size == @lines.size
  proved require every indent in indents { is_indent(indent) }
  claim rows.differ_only_in_indents(@source, result)
  claim every at, row in rows_of(@source) {
    if row.content.size > 0 { rows_of(result)[at].indent == indents[at].bytes }
  }

  claim match blanks {
    :keep => rows.keeps_blanks(rows_of(@source), rows_of(result))
    :empty => rows.empties_blanks(rows_of(@source), rows_of(result))
  }

  spec written = range_list(0, @lines.size).map(at => {
    row = rows_of(@source)[at]
    if row.content.size > 0 {
      Row { ..row, indent: indents[at].bytes }
    } else if blanks is :empty {
      Row { ..row, indent: rows.emptied_indent(rows_of(@source), at) }
    } else {
      row
    }
  })

  var text: Text = @preamble
  for at, line in @lines {
    invariant text.bytes == @preamble.bytes + rows.joined(written[..at])

    if not line.is_blank() {
      text.add(indents[at])
    } else if blanks is :keep or @is_between_cr_and_lf(at) {
      text.add(line.indent)
    }

    text.add(line.content)
    text.add(line.ending)
  }

  proof rows.reindented_reads_back(@source, written)
  text
}

// Emptying such a line would join its ending and the one before it into one CR LF, and lose a line.
fn Layout.is_between_cr_and_lf(self, at: Int) -> Bool {
  proved require 0 <= at < @lines.size

  at > 0 and @lines[at - 1].ending == "\r" and @lines[at].ending == "\n"
}
