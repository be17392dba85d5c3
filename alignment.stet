// Says whether a line is just lined up with its parent, inside a comment or after an open bracket.

import ./brackets
import ./columns { TabWidth, column_reached }
import ./evidence
import ./layout { Line }
import ./rows { Row }

// What a line's children need to know. It's worked out once, since a long line can have many
// children. Few lines need their anchors, so those aren't found until a child asks.
pub type Shape {
  pub readonly column: Int,
  pub readonly tabs: Int,
  pub readonly content: Str,
  pub readonly opens_comment: Bool,
  pub readonly anchors: Box<List<Bool>>?,
  pub readonly cursor: Cursor,
}
  claim if @anchors is some(found) { brackets.are_anchors(@content, found) }

// How far a line's columns have been counted: the first `at` bytes of its content reach `column`.
pub data Cursor { at: Int, column: Int }

pub spec fn Shape.has_counted(self, tab_width: TabWidth) -> Bool {
  0 <= @cursor.at <= @content.size
    and @cursor.column == column_reached(@column, @content.bytes[..@cursor.at], tab_width)
}

pub spec fn Shape.describes(self, row: Row, tab_width: TabWidth) -> Bool {
  @column == columns.column_after(row.indent, tab_width)
    and @tabs == evidence.tabs_in(row)
    and @content.bytes == row.content
    and @opens_comment == evidence.opens_comment(row.content)
    and @has_counted(tab_width)
}

// Holds if the two differ only in how much of the line has been read.
pub spec fn Shape.is_same_line(self, other: Shape) -> Bool {
  identical(self, Shape { ..other, anchors: @anchors, cursor: @cursor })
}

pub fn shape_of(line: Line, tab_width: TabWidth) -> Shape {
  claim result.cursor.column == result.column
  claim result.describes(line.row(), tab_width) by {
    evidence.one_byte_is_counted(line.indent, '\t')
  }

  column = columns.width(line.indent, tab_width)
  Shape {
    column,
    tabs: line.indent.count("\t"),
    content: line.content,
    opens_comment: line.content.starts_with("/*") and not line.content.contains("*/"),
    anchors: none,
    cursor: Cursor { at: 0, column },
  }
}

// Says whether a child of `head` that starts in `column` is just lined up with it, inside a comment
// or after an open bracket. Counting those makes most C headers look indented by 3.
pub fn is_alignment(edit head: Shape, column: Int, tab_width: TabWidth) -> Bool {
  proved require head.has_counted(tab_width)
  proved require 0 <= head.column and head.cursor.column < column <= columns.max_column
  claim if brackets.heads_a_block(head.content) and not head.opens_comment { not result }
  claim result
    == (head.opens_comment or evidence.follows_anchor(column, head.column, head.content, tab_width))
  claim identical(head, Shape { ..old head, anchors: head.anchors, cursor: head.cursor })
  claim head.has_counted(tab_width) and head.cursor.column < column

  if head.opens_comment { return true }
  proof columns.reach_only_grows(head.column, head.content, tab_width)
  at = head.seek(column, tab_width) else return false
  if not brackets.is_opening(head.content[at]) { return false }

  if head.anchors is none { head.anchors = Box.of(brackets.anchors(head.content)) }
  head.anchors is some(anchors) and anchors[at]
}

// Moves the cursor to the character just before `column`, and returns where that is in the content.
// It's none if the line ends sooner.
fn Shape.seek(edit self, column: Int, tab_width: TabWidth) -> Int? {
  proved require @has_counted(tab_width)
  proved require 0 <= @column and @cursor.column < column <= columns.max_column
  claim identical(self, Shape { ..old self, cursor: @cursor })
  claim @has_counted(tab_width) and @cursor.column < column
  claim match result {
    some(at) => at == @cursor.at
      and at < @content.size
      and column_reached(@column, @content.bytes[..at + 1], tab_width) >= column
    none => @cursor.at == @content.size
  }

  while @cursor.at < @content.size {
    decreases @content.size - @cursor.at

    next = columns.advance_in_content(@cursor.column, @content[@cursor.at], tab_width)
    if next >= column { return @cursor.at }
    @cursor = Cursor { at: @cursor.at + 1, column: next }
  }

  none
}
