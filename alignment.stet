// Finds the lines that are just lined up with their parents, inside a comment or after an open
// bracket. Taking those for levels makes most C headers look indented by 3.

import ./brackets
import ./columns { TabWidth, column_after, column_reached, max_column }
import ./evidence { follows_anchor }
import ./layout { Layout }
import ./nesting { parent_of }
import ./rows { Row, rows_of, starts_of }

// Why a line is lined up. After a bracket, it comes with its parent's lead, which is how many
// columns of content that line has before its first tab.
pub type Alignment = in_comment | after_bracket(Int)

pub spec fn lead_of(content: [u8]) -> Int {
  columns.characters_in(content[..columns.first_tab(content)])
}

// Holds if `found` is right for a line in `column`, under `content` that begins in column `start`.
pub spec fn is_alignment_under(
  found: Alignment?,
  content: [u8],
  start: Int,
  column: Int,
  tab_width: TabWidth,
) -> Bool {
  if evidence.opens_comment(content) { return found is some(:in_comment) }
  if not follows_anchor(column, start, content, tab_width) { return found is none }
  found is some(:after_bracket(lead)) and lead == lead_of(content) and 0 <= lead <= 1 << 48
}

pub spec fn is_alignment_of(found: Alignment?, text: Str, line: Int, tab_width: TabWidth) -> Bool {
  require 0 <= line < rows_of(text).size

  head = evidence.head_of(text, line, tab_width) else return found is none
  column = column_after(rows_of(text)[line].indent, tab_width)
  is_alignment_under(found, head.content, column_after(head.indent, tab_width), column, tab_width)
}

// Returns why each line is lined up with its parent, or none if it isn't.
pub fn alignments(
  layout: Layout,
  starts: [Int?],
  parents: [Int?],
  tab_width: TabWidth,
) -> List<Alignment?> {
  spec text = layout.source
  proved require starts == starts_of(text, tab_width) and parents.size == starts.size
  proved require every line, parent in parents { parent == parent_of(starts, line) }
  proved require every start in starts {
    if start is some(column) { 0 <= column <= max_column }
  }

  claim result.size == starts.size
  claim every line, alignment in result { is_alignment_of(alignment, text, line, tab_width) }

  // A line has a shape only from when the walk meets its last child until it reaches the line.
  var shapes = List<Box<Shape>?>.filled_by(starts.size, _ => none)
  var found = List<Alignment?>.filled(starts.size, none)

  // The order matters. A line never starts right of an earlier sibling. So going up from the last
  // line, a parent's cursor only has to move right, and its columns are counted once for all its
  // children.
  for at, parent in reverse parents {
    invariant every line, kept in shapes {
      if kept is some(shape) { shape.describes(rows_of(text)[line], tab_width) }
    }

    invariant every child in 0..at {
      if parents[child] is some(above)
          and shapes[above] is some(shape)
          and starts[child] is some(column) {
        shape.cursor.column < column
      }
    }

    // The lines from `at` on have their answers.
    invariant every done in at..found.size { is_alignment_of(found[done], text, done, tab_width) }

    // The others are still to do.
    invariant every left in 0..at { found[left] is none }

    shapes[at] = none
    if parent is some(above) and starts[above] is some(start) and starts[at] is some(column) {
      if shapes[above] is none {
        shapes[above] = Box.of(shape_of(layout.lines[above].content, start))
      }

      if edit shapes[above] is some(head) { found[at] = head.alignment_at(column, tab_width) }
    }
  }

  found
}

// What a line's children need to know. It's worked out once, since a long line can have many
// children. Few lines need their anchors, so those aren't found until a child asks.
type Shape { column: Int, content: Str, opens_comment: Bool, anchors: Anchors?, cursor: Cursor }
  claim @opens_comment == evidence.opens_comment(@content)
  claim if @anchors is some(found) {
    brackets.are_anchors(@content, found.flags) and found.lead == lead_of(@content)
  }

// Which bytes of a line's content are anchors, and the line's lead.
data Anchors { flags: List<Bool>, lead: Int }

// How far a line's columns have been counted: the first `at` bytes of its content reach `column`.
data Cursor { at: Int, column: Int }

spec fn Shape.has_counted(self, tab_width: TabWidth) -> Bool {
  0 <= @cursor.at <= @content.size
    and @cursor.column == column_reached(@column, @content.bytes[..@cursor.at], tab_width)
}

spec fn Shape.describes(self, row: Row, tab_width: TabWidth) -> Bool {
  @column == column_after(row.indent, tab_width)
    and @content.bytes == row.content
    and @has_counted(tab_width)
}

// Holds if the two differ only in how much of the line has been read.
spec fn Shape.is_same_line(self, other: Shape) -> Bool {
  identical(self, Shape { ..other, anchors: @anchors, cursor: @cursor })
}

fn shape_of(content: Str, column: Int) -> Shape {
  Shape {
    column,
    content,
    opens_comment: content.starts_with("/*") and not content.contains("*/"),
    anchors: none,
    cursor: Cursor { at: 0, column },
  }
}

// Says why a child that starts in `column` is lined up, if it is. The cursor never moves back, so a
// line's children have to ask in order, from left to right.
fn Shape.alignment_at(edit self, column: Int, tab_width: TabWidth) -> Alignment? {
  proved require @has_counted(tab_width)
  proved require 0 <= @column and @cursor.column < column <= max_column
  claim is_alignment_under(result, @content, @column, column, tab_width)
  claim @is_same_line(old self)
  claim @has_counted(tab_width) and @cursor.column < column

  if @opens_comment { return :in_comment }
  proof columns.reach_only_grows(@column, @content, tab_width)
  at = try @seek(column, tab_width)
  if not brackets.is_opening(@content[at]) { return none }

  if @anchors is none {
    @anchors = Anchors {
      flags: brackets.anchors(@content),
      lead: columns.width_before_tab(@content),
    }
  }

  if @anchors is some(anchors) and anchors.flags[at] { :after_bracket(anchors.lead) } else { none }
}

// Moves the cursor to the character just before `column`, and returns where that is in the content.
// It's none if the line ends sooner.
fn Shape.seek(edit self, column: Int, tab_width: TabWidth) -> Int? {
  proved require @has_counted(tab_width)
  proved require 0 <= @column and @cursor.column < column <= max_column
  claim identical(self, Shape { ..old self, cursor: @cursor })
  claim @has_counted(tab_width) and @cursor.column < column
  claim match result {
    some(at) => at == @cursor.at
      and at < @content.size
      and column_reached(@column, @content.bytes[..at + 1], tab_width) >= column
    none => @cursor.at == @content.size
  }

  while @cursor.at < @content.size {
    decreases @content.size - @cursor.at

    next = columns.advance_in_content(@cursor.column, @content[@cursor.at], tab_width)
    if next >= column { return @cursor.at }
    @cursor = Cursor { at: @cursor.at + 1, column: next }
  }

  none
}
