// Ties the list of votes, and the count of a line's tabs, back to the lines that they come from.

part of evidence

pub proof fn vote_is_counted(text: Str, line: Int, tab_width: TabWidth) {
  claim if vote_of(text, line, tab_width) is some(vote) { votes_of(text, tab_width).has(vote) }

  if 0 <= line < rows_of(text).size { prove range_list(0, rows_of(text).size)[line] == line }
}

// Returns a line that voted for `unit`.
pub spec fn voter_for(text: Str, unit: Unit, tab_width: TabWidth) -> Int {
  require votes_of(text, tab_width).has(unit)
  claim 0 <= result < rows_of(text).size and vote_of(text, result, tab_width) == some(unit)

  range_list(0, rows_of(text).size).find_where(line => vote_of(text, line, tab_width) == some(unit))
    else 0
}

pub proof fn tabs_are_counted(row: Row) { claim (tabs_in(row) > 0) == row.indent.has('\t') }

pub proof fn one_byte_is_counted(bytes: [u8], byte: u8) {
  decreases bytes.size
  claim bytes.count_occurrences([byte]) == bytes.count_of(byte)

  if bytes.find_bytes([byte]) is some(at) { one_byte_is_counted(bytes[at + 1..], byte) }
}

pub proof fn only_tabs(indent: [u8], tab_width: TabWidth) {
  require every byte in indent { byte == '\t' }
  decreases indent.size
  claim column_after(indent, tab_width) == indent.count_of('\t') * tab_width

  if indent.size > 0 { only_tabs(indent[..indent.size - 1], tab_width) }
}
