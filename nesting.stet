// Works out how lines nest from the columns that they start in. A blank line's column is none.

// A non-blank line's parent is the nearest earlier non-blank line that's indented less.
pub spec fn is_parent(starts: [Int?], line: Int, parent: Int?) -> Bool {
  require 0 <= line < starts.size

  match parent {
    some(at) => 0 <= at < line
      and is_left_of(starts[at], starts[line])
      and every between in at + 1..line { not is_left_of(starts[between], starts[line]) }
    none => every earlier in 0..line { not is_left_of(starts[earlier], starts[line]) }
  }
}

pub spec fn is_left_of(one: Int?, other: Int?) -> Bool {
  one is some(left) and other is some(right) and left < right
}

pub spec fn parent_of(starts: [Int?], line: Int) -> Int? {
  require 0 <= line < starts.size
  claim is_parent(starts, line, result)

  starts[..line].find_last_where(start => is_left_of(start, starts[line]))
}

pub spec fn nest_alike(one: [Int?], other: [Int?]) -> Bool {
  one.size == other.size
    and every line in 0..one.size { parent_of(one, line) == parent_of(other, line) }
}

// Holds if `line` is the first one whose parent isn't the same in both.
pub spec fn is_first_change(one: [Int?], other: [Int?], line: Int) -> Bool {
  0 <= line < one.size
    and one.size == other.size
    and parent_of(one, line) != parent_of(other, line)
    and every earlier in 0..line { parent_of(one, earlier) == parent_of(other, earlier) }
}

// Moving all the lines by the same distance changes no parent.
pub proof fn moving_all_keeps_parents(before: [Int?], after: [Int?], distance: Int) {
  require before.size == after.size
  require every line in 0..before.size {
    after[line] == if before[line] is some(column) { some(column + distance) } else { none }
  }

  claim nest_alike(before, after)
}

// Nor does any move that leaves each line left of the same lines as before.
pub proof fn keeping_order_keeps_parents(before: [Int?], after: [Int?]) {
  require before.size == after.size
  require every line in 0..before.size {
    every other in 0..line {
      is_left_of(before[other], before[line]) == is_left_of(after[other], after[line])
    }
  }

  claim nest_alike(before, after)
}

pub fn parents(starts: [Int?]) -> List<Int?> {
  claim result.size == starts.size
  claim every line in 0..starts.size { is_parent(starts, line, result[line]) }
  claim every line in 0..starts.size { result[line] == parent_of(starts, line) }

  nearest_earlier(starts, :less)
}

pub type UnitWidth = Int where it > 0

// Keeps the columns of the even lines, which start a whole number of units beyond the margin. The
// other lines count as blank, and so do all of them if there's no unit.
spec fn even_only(starts: [Int?], unit_width: UnitWidth?) -> [Int?] {
  width = unit_width else return starts.map(_ => none)
  least = margin_of(starts)
  starts.map(start => {
    if start is some(column) and (column - least) % width == 0 { start } else { none }
  })
}

// For an even line, take the nearest earlier even line that's indented no more. That's its twin, if
// the two start in the same column.
pub spec fn twin_of(starts: [Int?], line: Int, unit_width: UnitWidth?) -> Int? {
  require 0 <= line < starts.size
  claim if result is some(twin) {
    0 <= twin < line and starts[twin] == starts[line] and starts[line] is not none
  }

  at = nearest_of(even_only(starts, unit_width), line, :no_more) else return none
  if starts[at] == starts[line] { at } else { none }
}

// Returns each line's twin, in a text whose margin is `least`.
pub fn twins(starts: [Int?], least: Int, unit_width: UnitWidth?) -> List<Int?> {
  proved require least == margin_of(starts) and least >= 0
  claim result.size == starts.size
  claim every line in 0..starts.size { result[line] == twin_of(starts, line, unit_width) }

  width = unit_width else return List.filled(starts.size, none)
  even = starts.map(start => {
    if start is some(column) and (column - least) % width == 0 { start } else { none }
  })

  // The spec function hides the uneven lines separately, so that a slip in either one is caught.
  prove even == even_only(starts, unit_width)
  nearest = nearest_earlier(even, :no_more)
  List.filled_by(starts.size, line => {
    if nearest[line] is some(at) and starts[at] == starts[line] { some(at) } else { none }
  })
}

// How a line has to be indented, compared with a later one, for a search from that one to find it.
type Indented = less | no_more

spec fn is_indented(earlier: Int?, wanted: Indented, later: Int?) -> Bool {
  is_left_of(earlier, later) or (wanted is :no_more and later is not none and earlier == later)
}

spec fn nearest_of(starts: [Int?], line: Int, wanted: Indented) -> Int? {
  require 0 <= line < starts.size

  starts[..line].find_last_where(start => is_indented(start, wanted, starts[line]))
}

// Returns, for each non-blank line, the nearest earlier one that's indented as `wanted`. It's
// inline so that neither caller's loop has to test which that is.
inline fn nearest_earlier(starts: [Int?], wanted: Indented) -> List<Int?> {
  claim result.size == starts.size
  claim every line in 0..starts.size { result[line] == nearest_of(starts, line, wanted) }

  var found = List<Int?>(), previous: Int? = none
  for line, start in starts {
    invariant found.size == line
    invariant every done in 0..line { found[done] == nearest_of(starts, done, wanted) }
    invariant every blank in (previous else -1) + 1..line { starts[blank] is none }

    column = start else {
      found.push(none)
      continue
    }

    // It's the previous line, or the one that was found for that, and so on. A line that's passed
    // over here is never looked at again, so all of these searches together take linear time.
    var candidate = previous
    while candidate is some(at) and starts[at] is some(other) and not wanted.holds(other, column) {
      invariant if candidate is some(next) { 0 <= next < line and starts[next] is not none }
      invariant every passed in (candidate else -1) + 1..line {
        not is_indented(starts[passed], wanted, start)
      }

      decreases (candidate else -1) + 1

      candidate = found[at]
    }

    found.push(candidate)
    previous = line
  }

  found
}

fn Indented.holds(self, earlier: Int, later: Int) -> Bool {
  match self {
    :less => earlier < later
    :no_more => earlier <= later
  }
}

// The column of the least indented line, or 0 if all the lines are blank.
pub spec fn margin_of(starts: [Int?]) -> Int {
  claim every start in starts {
    if start is some(column) { result <= column }
  }

  claim starts.has(some(result)) or (result == 0 and every start in starts { start is none })

  last = starts.last() else return 0
  earlier = starts[..starts.size - 1]
  column = last else return margin_of(earlier)
  if every start in earlier { start is none } { column } else { min(margin_of(earlier), column) }
}

pub fn margin(starts: [Int?]) -> Int {
  claim result == margin_of(starts)

  starts.filter_map(start => start).min() else 0
}

// A line is nested under `head` until the first non-blank one that isn't indented more than `head`.
pub spec fn is_under(starts: [Int?], head: Int, line: Int) -> Bool {
  0 <= head < line < starts.size
    and every at in head + 1..=line { starts[at] is none or is_left_of(starts[head], starts[at]) }
}

// Returns the index of the first non-blank line after `head` that isn't nested under it, or the
// number of lines if there is none. Nothing is nested under a blank line.
pub fn body_end(starts: [Int?], head: Int) -> Int {
  require 0 <= head < starts.size
  claim head < result <= starts.size
  claim every line in 0..starts.size { is_under(starts, head, line) == (head < line < result) }

  for line in head + 1..starts.size {
    column = starts[line] else continue
    if not (starts[head] is some(edge) and edge < column) { return line }
  }

  starts.size
}
