// Says what a text's lines are, in the terms that claims use. None of this is ever run.

part proofs/rows

import ./columns { TabWidth, column_after, is_indent, is_whitespace }

pub spec data Row { indent: List<u8>, content: List<u8>, ending: List<u8> }

pub spec fn is_line_break(byte: u8) -> Bool { byte == '\r' or byte == '\n' }

pub spec fn indent_size(text: [u8]) -> Int {
  claim 0 <= result <= text.size
  claim every at in 0..result { is_whitespace(text[at]) }
  claim result == text.size or not is_whitespace(text[result])

  text.find_where(byte => not is_whitespace(byte)) else text.size
}

pub spec fn content_end(text: [u8]) -> Int {
  claim 0 <= result <= text.size
  claim every at in 0..result { not is_line_break(text[at]) }
  claim result == text.size or is_line_break(text[result])

  text.find_where(byte => is_line_break(byte)) else text.size
}

pub spec fn row_size(text: [u8]) -> Int {
  end = content_end(text)
  if end + 1 < text.size and text[end] == '\r' and text[end + 1] == '\n' {
    end + 2
  } else {
    min(end + 1, text.size)
  }
}

pub spec fn first_row(text: [u8]) -> Row {
  start = indent_size(text)
  end = content_end(text)
  Row { indent: text[..start], content: text[start..end], ending: text[end..row_size(text)] }
}

// The lines of a text that has no preamble. The last one has no ending, and may be empty.
pub spec fn split(text: [u8]) -> [Row] {
  decreases text.size
  claim result.size > 0 and result[0] == first_row(text)
  claim every row in result { row.indent.size <= text.size }

  if content_end(text) == text.size { return [first_row(text)] }
  [first_row(text)] + split(text[row_size(text)..])
}

pub spec fn bytes_of(row: Row) -> List<u8> { row.indent + row.content + row.ending }

pub spec fn joined(rows: [Row]) -> [u8] { rows.flat_map(row => bytes_of(row)) }

pub spec fn has_mark_at(text: [u8], at: Int) -> Bool {
  0 <= at
    and at + 3 <= text.size
    and text[at] == 0xef
    and text[at + 1] == 0xbb
    and text[at + 2] == 0xbf
}

// The size of the byte order marks that begin a text, with any whitespace in front of them.
pub spec fn preamble_size(text: [u8]) -> Int {
  decreases text.size
  claim 0 <= result <= text.size

  start = indent_size(text)
  if has_mark_at(text, start) { start + 3 + preamble_size(text[start + 3..]) } else { 0 }
}

pub spec fn preamble_of(text: [u8]) -> [u8] { text[..preamble_size(text)] }

pub spec fn rows_of(text: [u8]) -> [Row] { split(text[preamble_size(text)..]) }

// The column that each line starts in, or none for a blank line.
pub spec fn starts_of(text: [u8], tab_width: TabWidth) -> [Int?] {
  rows_of(text).map(row => if row.content.size == 0 {
    none
  } else {
    some(column_after(row.indent, tab_width))
  })
}

// Holds if all that differs between two texts is the whitespace at the start of their lines.
pub spec fn differ_only_in_indents(one: [u8], other: [u8]) -> Bool {
  preamble_of(one) == preamble_of(other) and rows_match(rows_of(one), rows_of(other))
}

pub spec fn rows_match(one: [Row], other: [Row]) -> Bool {
  one.size == other.size and every at in 0..one.size {
    one[at].content == other[at].content and one[at].ending == other[at].ending
  }
}

// Holds if each blank line of `before` is the same in `after`.
pub spec fn keeps_blanks(before: [Row], after: [Row]) -> Bool {
  before.size == after.size
    and every at, row in before { row.content.size > 0 or after[at].indent == row.indent }
}

// Holds if each blank line of `before` is empty in `after`, but for one between a CR and an LF,
// which is the same.
pub spec fn empties_blanks(before: [Row], after: [Row]) -> Bool {
  before.size == after.size and every at, row in before {
    row.content.size > 0 or after[at].indent == emptied_indent(before, at)
  }
}

pub spec fn emptied_indent(rows: [Row], at: Int) -> [u8] {
  require 0 <= at < rows.size

  if at > 0 and rows[at - 1].ending == ['\r'] and rows[at].ending == ['\n'] {
    rows[at].indent
  } else {
    []
  }
}
