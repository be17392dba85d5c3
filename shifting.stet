// Decides where a shift puts each line, or why it's refused. It only looks at the lines' columns.

import ./columns { max_column }
import ./nesting { is_under, nest_alike, parent_of }

// Columns to the right, or to the left if it's negative. No text could hold more than 2^48 spaces.
pub type Distance = Int where it <= 1 << 48

pub type Block = all | lines(Int, Int) | headed_by(Int) | body_of(Int)

pub type Refusal = no_such_block | past_left_edge(Int) | changes_parent(Int)

Refusal is Shown {
  fn text(self) -> Text {
    match self {
      :no_such_block => "the block isn't in the text"
      :past_left_edge(line) => "the line at index {line} would pass the left edge"
      :changes_parent(line) => "the line at index {line} would change its parent"
    }
  }
}

pub spec fn is_in_text(block: Block, starts: [Int?]) -> Bool {
  match block {
    :all => true
    :lines(start, end) => 0 <= start <= end <= starts.size
    :headed_by(head) | :body_of(head) => 0 <= head < starts.size
  }
}

pub spec fn picks(block: Block, starts: [Int?], line: Int) -> Bool {
  match block {
    :all => true
    :lines(start, end) => start <= line < end
    :headed_by(head) => line == head or is_under(starts, head, line)
    :body_of(head) => is_under(starts, head, line)
  }
}

// The columns that a shift asks for, whether or not they're allowed.
pub spec fn moved_by(starts: [Int?], block: Block, distance: Int) -> [Int?] {
  range_list(0, starts.size).map(line => {
    if picks(block, starts, line) and starts[line] is some(column) {
      some(column + distance)
    } else {
      starts[line]
    }
  })
}

pub spec fn is_off_edge(start: Int?) -> Bool { start is some(column) and column < 0 }

pub spec fn is_allowed(starts: [Int?], block: Block, distance: Int) -> Bool {
  wanted = moved_by(starts, block, distance)
  is_in_text(block, starts)
    and nest_alike(starts, wanted)
    and every start in wanted { not is_off_edge(start) }
}

// A refusal names the first line at fault, and it's only for a parent if no line passes the edge.
// So just one refusal fits a shift that isn't allowed.
pub spec fn is_reason(refusal: Refusal, starts: [Int?], block: Block, distance: Int) -> Bool {
  wanted = moved_by(starts, block, distance)
  match refusal {
    :no_such_block => not is_in_text(block, starts)
    :past_left_edge(line) => is_in_text(block, starts)
      and 0 <= line < starts.size
      and is_off_edge(wanted[line])
      and every earlier in 0..line { not is_off_edge(wanted[earlier]) }
    :changes_parent(line) => is_in_text(block, starts)
      and (every start in wanted { not is_off_edge(start) })
      and 0 <= line < starts.size
      and parent_of(wanted, line) != parent_of(starts, line)
      and every earlier in 0..line { parent_of(wanted, earlier) == parent_of(starts, earlier) }
  }
}

// Returns every line's column after the shift. A refusal names the first line that's at fault.
pub fn shifted(starts: [Int?], block: Block, distance: Distance) -> List<Int?> fails Refusal {
  proved require every start in starts {
    if start is some(column) { 0 <= column <= max_column }
  }

  spec wanted = moved_by(starts, block, distance)
  claim succeeds == is_allowed(starts, block, distance)
  claim if succeeds { result == wanted }
  claim if fails refusal { is_reason(refusal, starts, block, distance) }

  span = span_of(block, starts) else fail :no_such_block
  var moved = List<Int?>()
  for line, start in starts {
    invariant moved == wanted[..line]
    invariant every done in moved { not is_off_edge(done) }

    if span.has(line) and start is some(column) {
      if column + distance < 0 { fail :past_left_edge(line) }
      moved.push(column + distance)
    } else {
      moved.push(start)
    }
  }

  // Lines after the span are compared too, since a line that moves can gain or lose them.
  before = nesting.parents(starts)
  after = nesting.parents(moved)
  for line, parent in before {
    if after[line] != parent { fail :changes_parent(line) }
  }

  moved
}

// The lines from `start` up to, but not including, `end`.
data Span { start: Int, end: Int }

fn Span.has(self, line: Int) -> Bool { @start <= line < @end }

// Returns the lines that `block` picks out, or none if it names lines that aren't there.
fn span_of(block: Block, starts: [Int?]) -> Span? {
  claim (result is not none) == is_in_text(block, starts)
  claim if result is some(span) {
    every line in 0..starts.size { span.has(line) == picks(block, starts, line) }
  }

  match block {
    :all => Span { start: 0, end: starts.size }
    :lines(start, end) => if 0 <= start <= end <= starts.size { Span { start, end } } else { none }
    :headed_by(head) | :body_of(head) => {
      if not (0 <= head < starts.size) { return none }
      start = if block is :body_of(_) { head + 1 } else { head }
      Span { start, end: nesting.body_end(starts, head) }
    }
  }
}
