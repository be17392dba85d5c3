// Converts between a run of tabs and spaces and the column that it reaches, and counts the columns
// in the rest of a line.

part proofs/columns

// A text has at most 2^48 bytes, so with this limit every column fits in an Int.
pub type TabWidth = Int where 1 <= it <= 16_384

pub const max_column = 1 << 62

// How indentation is written. With `tabs`, spaces pad out whatever is left after the last tab stop.
pub type Style = tabs | spaces

pub spec fn is_whitespace(byte: u8) -> Bool { byte == ' ' or byte == '\t' }

pub spec fn is_indent(bytes: [u8]) -> Bool {
  every byte in bytes { is_whitespace(byte) }
}

// The column that `indent` reaches. A tab goes to the next tab stop, and a space goes one column.
pub spec fn column_after(indent: [u8], tab_width: TabWidth) -> Int {
  claim indent.size <= result <= indent.size * tab_width

  last = indent.last() else return 0
  before = column_after(indent[..indent.size - 1], tab_width)
  if last == '\t' { (before / tab_width + 1) * tab_width } else { before + 1 }
}

// Holds of every byte of a UTF-8 character but the first.
pub spec fn is_continuation(byte: u8) -> Bool { 0x80 <= byte < 0xc0 }

// The column that `content` reaches if it begins in column `start`. A tab goes to the next tab
// stop, and any other code point goes one column.
pub spec fn column_reached(start: Int, content: [u8], tab_width: TabWidth) -> Int {
  claim result >= start

  last = content.last() else return start
  before = column_reached(start, content[..content.size - 1], tab_width)
  if last == '\t' {
    (before / tab_width + 1) * tab_width
  } else if is_continuation(last) {
    before
  } else {
    before + 1
  }
}

pub spec fn stop_after(column: Int, tab_width: TabWidth) -> Int {
  (column / tab_width + 1) * tab_width
}

pub spec fn characters_in(bytes: [u8]) -> Int { bytes.count(byte => not is_continuation(byte)) }

// Where the first tab in `content` is, or its size if it has none.
pub spec fn first_tab(content: [u8]) -> Int {
  claim 0 <= result <= content.size
  claim every at in 0..result { content[at] != '\t' }
  claim result == content.size or content[result] == '\t'

  content.find_where(byte => byte == '\t') else content.size
}

pub fn width(indent: Str, tab_width: TabWidth) -> Int {
  claim result == column_after(indent, tab_width)
  claim result <= max_column

  var column = 0
  for byte in indent.bytes { column = advance(column, byte, tab_width) }

  column
}

// Returns the column after a tab or a space in `column`.
pub fn advance(column: Int, byte: u8, tab_width: TabWidth) -> Int {
  proved require 0 <= column <= max_column

  if byte == '\t' { next_stop(column, tab_width) } else { column + 1 }
}

// Like `advance`, for a byte that may be part of any character.
pub fn advance_in_content(column: Int, byte: u8, tab_width: TabWidth) -> Int {
  proved require 0 <= column <= max_column

  if byte is 0x80..=0xbf { column } else { advance(column, byte, tab_width) }
}

// Returns how many columns `content` takes up before its first tab, or in all if it has none.
pub fn width_before_tab(content: Str) -> Int {
  claim result == characters_in(content.bytes[..first_tab(content)])
  claim 0 <= result <= content.size

  content.bytes[..content.bytes.find_or_end('\t')].count(byte => byte is not 0x80..=0xbf)
}

// Returns the column that a tab in `column` goes to.
pub fn next_stop(column: Int, tab_width: TabWidth) -> Int {
  proved require 0 <= column <= max_column + (1 << 48)
  claim result == stop_after(column, tab_width)
  claim column < result <= column + tab_width

  (column / tab_width + 1) * tab_width
}

// Returns the indentation that reaches `column`.
pub fn spelled(column: Int, style: Style, tab_width: TabWidth) -> Text {
  require column >= 0
  claim column_after(result, tab_width) == column
  claim is_indent(result) and is_written_in(result, style, tab_width)

  tabs = match style {
    :tabs => column / tab_width
    :spaces => 0
  }

  indent = "\t".repeat(tabs) + " ".repeat(column - tabs * tab_width)
  proof tabs_then_spaces(indent, tabs, tab_width)
  indent
}

// With `tabs`, that means as many tabs as fit, and then fewer spaces than a tab is wide.
pub spec fn is_written_in(indent: [u8], style: Style, tab_width: TabWidth) -> Bool {
  tabs = if style is :tabs { column_after(indent, tab_width) / tab_width } else { 0 }
  every at, byte in indent {
    byte == if at < tabs { '\t' } else { ' ' }
  }
}
