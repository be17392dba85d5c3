// Says what a text shows of its unit, in the terms that claims use. None of this is ever run.

part proofs/evidence

import ./brackets { is_anchor }
import ./columns { TabWidth, column_after, column_reached, max_column }
import ./guessing { Unit }
import ./nesting { parent_of }
import ./rows { Row, rows_of, starts_of }

pub spec fn opens_comment(content: [u8]) -> Bool {
  content.starts_with("/*") and not content.contains("*/")
}

pub spec fn tabs_in(row: Row) -> Int { row.indent.count_of('\t') }

// How many columns `row` is indented beyond `head`.
pub spec fn step_from(head: Row, row: Row, tab_width: TabWidth) -> Int {
  column_after(row.indent, tab_width) - column_after(head.indent, tab_width)
}

// The row of the line's parent, if it has one.
pub spec fn head_of(text: Str, line: Int, tab_width: TabWidth) -> Row? {
  require 0 <= line < rows_of(text).size
  claim if result is some(head) {
    rows_of(text)[line].content.size > 0 and step_from(head, rows_of(text)[line], tab_width) > 0
  }

  at = parent_of(starts_of(text, tab_width), line) else return none
  rows_of(text)[at]
}

// Holds if `column` is the next one after an anchor's, in `content` that begins in column `start`.
pub spec fn follows_anchor(column: Int, start: Int, content: [u8], tab_width: TabWidth) -> Bool {
  any at in 0..content.size {
    is_anchor(content, at) and column == column_reached(start, content[..at], tab_width) + 1
  }
}

// The guess ignores a line that's blank, is under the start of a comment, or is lined up.
pub spec fn is_evidence(text: Str, line: Int, tab_width: TabWidth) -> Bool {
  row = rows_of(text).get(line) else return false
  head = head_of(text, line, tab_width) else return row.content.size > 0
  column = column_after(row.indent, tab_width)
  start = column_after(head.indent, tab_width)
  not opens_comment(head.content) and not follows_anchor(column, start, head.content, tab_width)
}

pub spec fn vote_of(text: Str, line: Int, tab_width: TabWidth) -> Unit? {
  if not is_evidence(text, line, tab_width) { return none }
  row = rows_of(text)[line]
  match head_of(text, line, tab_width) {
    some(head) => if tabs_in(row) > tabs_in(head) {
      :tab
    } else {
      // Only a proof's texts are long enough to pass this limit, which makes the step fit a Unit.
      :spaces(min(step_from(head, row, tab_width), max_column))
    }
    none => if tabs_in(row) > 0 { :tab } else { none }
  }
}

pub spec fn votes_of(text: Str, tab_width: TabWidth) -> [Unit] {
  range_list(0, rows_of(text).size).filter_map(line => vote_of(text, line, tab_width))
}

pub spec fn mixes_styles(text: Str, tab_width: TabWidth) -> Bool {
  (any line, row in rows_of(text) { is_evidence(text, line, tab_width) and tabs_in(row) > 0 })
    and any line, row in rows_of(text) {
      is_evidence(text, line, tab_width) and row.indent.starts_with(" ")
    }
}
