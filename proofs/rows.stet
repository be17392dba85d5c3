// Shows that splitting a text into rows and joining them undo each other.

part of rows

pub spec fn is_row(row: Row) -> Bool {
  is_indent(row.indent)
    and (row.content.size == 0 or not is_whitespace(row.content[0]))
    and (every byte in row.content { not is_line_break(byte) })
    and (row.ending.size == 0
      or row.ending == ['\n']
      or row.ending == ['\r']
      or row.ending == ['\r', '\n'])
}

// A CR followed by an empty line's LF would be read as one line ending.
pub spec fn can_precede(row: Row, next: Row) -> Bool {
  row.ending.size > 0
    and not (row.ending == ['\r']
      and next.indent.size == 0
      and next.content.size == 0
      and next.ending == ['\n'])
}

pub spec fn is_well_formed(rows: [Row]) -> Bool {
  rows.size > 0
    and rows[rows.size - 1].ending.size == 0
    and (every row in rows { is_row(row) })
    and (every at in 1..rows.size { can_precede(rows[at - 1], rows[at]) })
}

pub proof fn joined_starts_with(rows: [Row]) {
  require rows.size > 0
  claim joined(rows) == bytes_of(rows[0]) + joined(rows[1..])

  prove rows == [rows[0]] + rows[1..]

  flat_map_join([rows[0]], rows[1..], row => bytes_of(row))
}

proof fn first_row_is_row(text: [u8]) {
  claim is_row(first_row(text))
  claim bytes_of(first_row(text)) == text[..row_size(text)]
}

pub proof fn split_loses_nothing(text: [u8]) {
  decreases text.size
  claim joined(split(text)) == text

  first_row_is_row(text)
  joined_starts_with(split(text))
  if content_end(text) < text.size { split_loses_nothing(text[row_size(text)..]) }
}

pub proof fn split_is_well_formed(text: [u8]) {
  decreases text.size
  claim is_well_formed(split(text))

  first_row_is_row(text)
  if content_end(text) < text.size {
    rest = text[row_size(text)..]
    split_is_well_formed(rest)
    prove can_precede(first_row(text), first_row(rest))
  }
}

pub proof fn first_row_reads_back(row: Row, rest: [u8]) {
  require is_row(row)
  require row.ending.size > 0 or rest.size == 0
  require not (row.ending == ['\r'] and rest.size > 0 and rest[0] == '\n')

  spec text = bytes_of(row) + rest
  claim indent_size(text) == row.indent.size
  claim content_end(text) == row.indent.size + row.content.size
  claim row_size(text) == bytes_of(row).size
  claim first_row(text) == row
}

pub proof fn joined_reads_back(rows: [Row]) {
  require is_well_formed(rows)
  decreases rows.size
  claim split(joined(rows)) == rows

  joined_starts_with(rows)
  if rows.size == 1 {
    first_row_reads_back(rows[0], [])
  } else {
    rest = rows[1..]
    prove is_well_formed(rest)
    joined_reads_back(rest)
    prove can_precede(rows[0], first_row(joined(rest)))
    first_row_reads_back(rows[0], joined(rest))
    prove joined(rows)[row_size(joined(rows))..] == joined(rest)
  }
}

pub proof fn preamble_is_whole(text: [u8]) {
  decreases text.size
  claim preamble_size(text[preamble_size(text)..]) == 0

  start = indent_size(text)
  if has_mark_at(text, start) {
    rest = text[start + 3..]
    preamble_is_whole(rest)
    prove text[preamble_size(text)..] == rest[preamble_size(rest)..]
  }
}

pub proof fn preamble_reads_back(text: [u8], body: [u8]) {
  require preamble_size(body) == 0
  decreases text.size
  claim preamble_size(preamble_of(text) + body) == preamble_size(text)

  start = indent_size(text)
  if has_mark_at(text, start) {
    rest = text[start + 3..]
    whole = preamble_of(text) + body
    preamble_reads_back(rest, body)
    prove every at in 0..start + 3 { whole[at] == text[at] }
    prove indent_size(whole) == start
    prove whole[start + 3..] == preamble_of(rest) + body
  }
}

pub proof fn mark_is_in_content(text: [u8]) {
  claim (preamble_size(text) > 0) == has_mark_at(first_row(text).content, 0)
}

// A text that's written with new indentation is read back as just the lines that were written.
pub proof fn reindented_reads_back(text: [u8], rows: [Row]) {
  require rows_match(rows_of(text), rows)
  require every row in rows { is_indent(row.indent) }
  claim preamble_of(preamble_of(text) + joined(rows)) == preamble_of(text)
  claim rows_of(preamble_of(text) + joined(rows)) == rows

  body = text[preamble_size(text)..]
  split_is_well_formed(body)
  prove every at in 0..rows.size { is_row(rows_of(text)[at]) and is_row(rows[at]) }
  prove every at in 1..rows.size {
    can_precede(rows_of(text)[at - 1], rows_of(text)[at]) and can_precede(rows[at - 1], rows[at])
  }

  joined_reads_back(rows)
  preamble_is_whole(text)
  mark_is_in_content(body)
  mark_is_in_content(joined(rows))
  preamble_reads_back(text, joined(rows))
  prove (preamble_of(text) + joined(rows))[preamble_size(text)..] == joined(rows)
}

pub proof fn rows_decide_text(one: [u8], other: [u8]) {
  claim if preamble_of(one) == preamble_of(other) and rows_of(one) == rows_of(other) {
    one == other
  }

  split_loses_nothing(one[preamble_size(one)..])
  split_loses_nothing(other[preamble_size(other)..])
  prove one == preamble_of(one) + joined(rows_of(one))
  prove other == preamble_of(other) + joined(rows_of(other))
}
