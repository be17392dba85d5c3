// Shows that splitting a text into rows and joining them undo each other.

part of rows

pub spec fn is_row(row: Row) -> Bool {
  is_indent(row.indent)
    and (row.content.size == 0 or not is_whitespace(row.content[0]))
    and (every byte in row.content { not is_line_break(byte) })
    and (row.ending.size == 0
      or row.ending == ['\n']
      or row.ending == ['\r']
      or row.ending == ['\r', '\n'])
}

// A CR followed by an empty line's LF would be read as one line ending.
pub spec fn can_precede(row: Row, next: Row) -> Bool {
  row.ending.size > 0
    and not (row.ending == ['\r']
      and next.indent.size == 0
      and next.content.size == 0
      and next.ending == ['\n'])
}

pub spec fn is_well_formed(rows: [Row]) -> Bool {
  rows.size > 0
    and rows[rows.size - 1].ending.size == 0
    and (every row in rows { is_row(row) })
    and (every at in 1..rows.size { can_precede(rows[at - 1], rows[at]) })
}

pub proof fn joined_starts_with(rows: [Row]) {
  require rows.size > 0
  claim joined(rows) == bytes_of(rows[0]) + joined(rows[1..])
}

pub proof fn split_loses_nothing(text: [u8]) {
  decreases text.size
  claim joined(split(text)) == text

  if content_end(text) < text.size { split_loses_nothing(text[row_size(text)..]) }
}

pub proof fn split_is_well_formed(text: [u8]) {
  decreases text.size
  claim is_well_formed(split(text))

  if content_end(text) < text.size {
    rest = text[row_size(text)..]
    split_is_well_formed(rest)
  }
}

// `rows_of` is recursive, so a proof needs this to know that an indentation is all tabs and spaces.
pub proof fn every_row_is_well_formed(text: [u8]) {
  claim every row in rows_of(text) { is_row(row) }

  split_is_well_formed(text[preamble_size(text)..])
}

pub proof fn first_row_reads_back(row: Row, rest: [u8]) {
  require is_row(row)
  require row.ending.size > 0 or rest.size == 0
  require not (row.ending == ['\r'] and rest.size > 0 and rest[0] == '\n')

  spec text = bytes_of(row) + rest
  claim indent_size(text) == row.indent.size
  claim content_end(text) == row.indent.size + row.content.size
  claim row_size(text) == bytes_of(row).size
  claim first_row(text) == row
}

pub proof fn joined_reads_back(rows: [Row]) {
  require is_well_formed(rows)
  decreases rows.size
  claim split(joined(rows)) == rows

  joined_starts_with(rows)
  if rows.size > 1 {
    rest = rows[1..]
    joined_reads_back(rest)
    first_row_reads_back(rows[0], joined(rest))
  }
}

pub proof fn preamble_is_whole(text: [u8]) {
  decreases text.size
  claim preamble_size(text[preamble_size(text)..]) == 0

  start = indent_size(text)
  if has_mark_at(text, start) {
    rest = text[start + 3..]
    preamble_is_whole(rest)
  }
}

pub proof fn preamble_reads_back(text: [u8], body: [u8]) {
  require preamble_size(body) == 0
  decreases text.size
  claim preamble_size(preamble_of(text) + body) == preamble_size(text)

  start = indent_size(text)
  if has_mark_at(text, start) {
    rest = text[start + 3..]
    preamble_reads_back(rest, body)
  }
}

pub proof fn mark_is_in_content(text: [u8]) {
  claim (preamble_size(text) > 0) == has_mark_at(first_row(text).content, 0)
}

// A text that's written with new indentation is read back as just the lines that were written.
pub proof fn reindented_reads_back(text: [u8], rows: [Row]) {
  require rows_match(rows_of(text), rows)
  require keeps_blanks(rows_of(text), rows) or empties_blanks(rows_of(text), rows)
  require every row in rows { is_indent(row.indent) }
  claim preamble_of(preamble_of(text) + joined(rows)) == preamble_of(text)
  claim rows_of(preamble_of(text) + joined(rows)) == rows

  body = text[preamble_size(text)..]
  split_is_well_formed(body)
  prove every at in 0..rows.size { is_row(rows_of(text)[at]) and is_row(rows[at]) }

  joined_reads_back(rows)
  preamble_is_whole(text)

  // The first line's content didn't begin with a mark.
  mark_is_in_content(body)

  // So no indentation can give it a new preamble.
  mark_is_in_content(joined(rows))
  preamble_reads_back(text, joined(rows))
}

pub proof fn rows_decide_text(one: [u8], other: [u8]) {
  claim if preamble_of(one) == preamble_of(other) and rows_of(one) == rows_of(other) {
    one == other
  }

  // Each text is its preamble followed by its rows.
  split_loses_nothing(one[preamble_size(one)..])
  split_loses_nothing(other[preamble_size(other)..])
}
