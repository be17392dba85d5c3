// Decides where a shift puts each line, or why it's refused. It only looks at the lines' columns.

import ./nesting

// Columns to the right, or to the left if it's negative. No text could hold more than 2^48 spaces.
pub type Distance = Int where it <= 1 << 48

pub type Block = all | lines(Int, Int) | headed_by(Int) | body_of(Int)

pub type Refusal = no_such_block | past_left_edge(Int) | changes_parent(Int)

Refusal is Shown {
  fn text(self) -> Text {
    match self {
      :no_such_block => "the block isn't in the text"
      :past_left_edge(line) => "the line at index {line} would pass the left edge"
      :changes_parent(line) => "the line at index {line} would change its parent"
    }
  }
}

// The lines from `start` up to, but not including, `end`.
pub data Span { start: Int, end: Int }

pub fn Span.has(self, line: Int) -> Bool { @start <= line < @end }

// Returns the lines that `block` picks out, or none if it names lines that aren't there.
pub fn span_of(block: Block, starts: [Int?]) -> Span? {
  match block {
    :all => Span { start: 0, end: starts.size }
    :lines(start, end) => if 0 <= start <= end <= starts.size { Span { start, end } } else { none }
    :headed_by(head) | :body_of(head) => {
      if not (0 <= head < starts.size) { return none }
      start = if block is :body_of(_) { head + 1 } else { head }
      Span { start, end: nesting.body_end(starts, head) }
    }
  }
}

// Returns every line's column after the shift. A refusal names the first line that's at fault.
pub fn shifted(starts: [Int?], span: Span, distance: Distance) -> List<Int?> fails Refusal {
  var moved = List<Int?>()
  for line, start in starts {
    if span.has(line) and start is some(column) {
      if column + distance < 0 { fail :past_left_edge(line) }
      moved.push(column + distance)
    } else {
      moved.push(start)
    }
  }

  // Lines after the span are compared too, since a line that moves can gain or lose them.
  before = nesting.parents(starts)
  after = nesting.parents(moved)
  for line, parent in before {
    if after[line] != parent { fail :changes_parent(line) }
  }

  moved
}
