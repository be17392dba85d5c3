// Guesses a text's indent unit. Each indented line votes for a unit, and the votes are counted.

import ./brackets
import ./columns { Style, TabWidth, column_reached }
import ./evidence { is_evidence, tabs_in, vote_of }
import ./layout { Layout, Line }
import ./nesting
import ./rows { Row, rows_of }

// A wider step is more likely a centered title or a continued line than a level of indentation.
const max_clear_spaces = 8

pub type Unit = tab | spaces(Int)

pub fn Unit.style(self) -> Style {
  match self {
    :tab => :tabs
    :spaces(_) => :spaces
  }
}

// Returns how many columns wide one level of indentation is.
pub fn Unit.width(self, tab_width: TabWidth) -> Int {
  match self {
    :tab => tab_width
    :spaces(count) => count
  }
}

pub type Guess = clear(Unit) | mixed(Unit) | missing

// What a vote needs to know of a line. It's worked out once, since a long line can have many
// children. Few lines need their anchors, so those aren't found until a child asks.
type Shape {
  column: Int,
  tabs: Int,
  content: Str,
  opens_comment: Bool,
  anchors: Box<List<Bool>>?,
  cursor: Cursor,
}
  claim if @anchors is some(found) { brackets.are_anchors(@content, found) }

// How far a line's columns have been counted: the first `at` bytes of its content reach `column`.
type Cursor { at: Int, column: Int }

spec fn Shape.has_counted(self, tab_width: TabWidth) -> Bool {
  0 <= @cursor.at <= @content.size
    and @cursor.column == column_reached(@column, @content.bytes[..@cursor.at], tab_width)
}

spec fn Shape.describes(self, row: Row, tab_width: TabWidth) -> Bool {
  @column == columns.column_after(row.indent, tab_width)
    and @tabs == tabs_in(row)
    and @content.bytes == row.content
    and @opens_comment == evidence.opens_comment(row.content)
    and @has_counted(tab_width)
}

fn shape_of(line: Line, tab_width: TabWidth) -> Shape {
  claim result.cursor.column == result.column
  claim result.describes(line.row(), tab_width) by {
    evidence.one_byte_is_counted(line.indent, '\t')
  }

  column = columns.width(line.indent, tab_width)
  Shape {
    column,
    tabs: line.indent.count("\t"),
    content: line.content,
    opens_comment: line.content.starts_with("/*") and not line.content.contains("*/"),
    anchors: none,
    cursor: Cursor { at: 0, column },
  }
}

pub fn guess(layout: Layout, tab_width: TabWidth) -> Guess {
  spec text = layout.source
  claim is_verdict(
    result,
    evidence.votes_of(text, tab_width),
    evidence.mixes_styles(text, tab_width),
  )

  var shapes = layout.lines.map(line => shape_of(line, tab_width))
  var votes = List<Unit>(), any_begins_with_space = false, any_has_tab = false

  // A line never starts right of an earlier sibling. So going up from the last line, a parent's
  // cursor only has to move right, and its columns are counted once for all its children.
  parents = nesting.parents(layout.columns(tab_width))
  for at, parent in reverse parents {
    invariant shapes.size == rows_of(text).size
    invariant every i, shape in shapes { shape.describes(rows_of(text)[i], tab_width) }
    invariant every child in 0..at {
      if parents[child] is some(above) { shapes[above].cursor.column < shapes[child].column }
    }

    invariant votes.reversed()
      == range_list(at, shapes.size).filter_map(done => vote_of(text, done, tab_width))
    invariant any_has_tab == any done in at..shapes.size {
      is_evidence(text, done, tab_width) and tabs_in(rows_of(text)[done]) > 0
    }

    invariant any_begins_with_space == any done in at..shapes.size {
      is_evidence(text, done, tab_width) and rows_of(text)[done].indent.starts_with(" ")
    }

    // This line's vote goes in front of the later ones.
    prove range_list(at, shapes.size) == [at] + range_list(at + 1, shapes.size)
    line = layout.lines[at]
    if line.is_blank() { continue }

    Shape { column, tabs, .. } = shapes[at]
    if parent is some(above) {
      edit head = shapes[above]
      if is_alignment(edit head, column, tab_width) { continue }
      votes.push(if tabs > head.tabs { :tab } else { :spaces(column - head.column) })
    } else if tabs > 0 {
      // A margin of spaces has no vote, since it may be any number of units wide.
      votes.push(:tab)
    }

    if tabs > 0 { any_has_tab = true }
    if line.indent.starts_with(" ") { any_begins_with_space = true }
  }

  votes.reverse()
  verdict(votes, any_has_tab and any_begins_with_space)
}

// Says whether a child of `head` that starts in `column` is just lined up with it, inside a comment
// or after an open bracket. Counting those makes most C headers look indented by 3.
fn is_alignment(edit head: Shape, column: Int, tab_width: TabWidth) -> Bool {
  proved require head.has_counted(tab_width)
  proved require 0 <= head.column and head.cursor.column < column <= columns.max_column
  claim if brackets.heads_a_block(head.content) and not head.opens_comment { not result }
  claim result
    == (head.opens_comment or evidence.follows_anchor(column, head.column, head.content, tab_width))
  claim identical(head, Shape { ..old head, anchors: head.anchors, cursor: head.cursor })
  claim head.has_counted(tab_width) and head.cursor.column < column

  if head.opens_comment { return true }
  proof columns.reach_only_grows(head.column, head.content, tab_width)
  at = head.seek(column, tab_width) else return false
  if not brackets.is_opening(head.content[at]) { return false }

  if head.anchors is none { head.anchors = Box.of(brackets.anchors(head.content)) }
  head.anchors is some(anchors) and anchors[at]
}

// Moves the cursor to the character just before `column`, and returns where that is in the content.
// It's none if the line ends sooner.
fn Shape.seek(edit self, column: Int, tab_width: TabWidth) -> Int? {
  proved require @has_counted(tab_width)
  proved require 0 <= @column and @cursor.column < column <= columns.max_column
  claim identical(self, Shape { ..old self, cursor: @cursor })
  claim @has_counted(tab_width) and @cursor.column < column
  claim match result {
    some(at) => at == @cursor.at
      and at < @content.size
      and column_reached(@column, @content.bytes[..at + 1], tab_width) >= column
    none => @cursor.at == @content.size
  }

  while @cursor.at < @content.size {
    decreases @content.size - @cursor.at

    next = columns.advance_in_content(@cursor.column, @content[@cursor.at], tab_width)
    if next >= column { return @cursor.at }
    @cursor = Cursor { at: @cursor.at + 1, column: next }
  }

  none
}

// The unit with the most votes wins, and of several that tie, the one that was seen first.
pub spec fn is_winner(unit: Unit, votes: [Unit]) -> Bool {
  first = votes.find(unit) else return false
  (every other in votes { votes.count_of(other) <= votes.count_of(unit) })
    and every earlier in votes[..first] { votes.count_of(earlier) < votes.count_of(unit) }
}

pub spec fn is_verdict(answer: Guess, votes: [Unit], mixes_styles: Bool) -> Bool {
  match answer {
    :missing => votes.size == 0
    :clear(unit) | :mixed(unit) => is_winner(unit, votes)
      and (answer is :clear(_))
        == (not mixes_styles
          and 4 * votes.count_of(unit) >= 3 * votes.size
          and not (unit is :spaces(count) and count > 8))
  }
}

fn verdict(votes: [Unit], mixes_styles: Bool) -> Guess {
  claim is_verdict(result, votes, mixes_styles)

  var counts = Map<Unit, Int>()
  for at, vote in votes {
    invariant every unit: Unit { (counts.get(unit) else 0) == votes[..at].count_of(unit) }

    counts.increment(vote)
  }

  winner = votes.max_by(vote => counts.get(vote) else 0) else return :missing
  is_agreed = 4 * (counts.get(winner) else 0) >= 3 * votes.size
  is_too_wide = winner is :spaces(count) and count > max_clear_spaces
  if is_agreed and not mixes_styles and not is_too_wide { :clear(winner) } else { :mixed(winner) }
}
