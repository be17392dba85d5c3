// Shows that nothing that the guess reads of a text depends on which letter is in a place.

part of letters

// Any part of a letter leaves the brackets as they were, and is in the letter's one column.
proof fn letter_is_one_column(
  before: [u8],
  letter: [u8],
  size: Int,
  start: Int,
  tab_width: TabWidth,
) {
  require is_letter(letter) and 1 <= size <= letter.size
  decreases size
  claim depth(before + letter[..size]) == depth(before)
  claim column_reached(start, before + letter[..size], tab_width)
    == column_reached(start, before, tab_width) + 1

  if size > 1 {
    letter_is_one_column(before, letter, size - 1, start, tab_width)
  }
}

proof fn rest_is_alike(swap: Swap, size: Int, start: Int, tab_width: TabWidth) {
  require swap.is_valid() and 0 <= size <= swap.after.size
  decreases size

  spec one = swap.before + swap.letter + swap.after[..size]
  spec other = swap.before + swap.replacement + swap.after[..size]
  claim depth(one) == depth(other)
  claim column_reached(start, one, tab_width) == column_reached(start, other, tab_width)

  if size > 0 {
    rest_is_alike(swap, size - 1, start, tab_width)
  } else {
    letter_is_one_column(swap.before, swap.letter, swap.letter.size, start, tab_width)
    letter_is_one_column(swap.before, swap.replacement, swap.replacement.size, start, tab_width)
  }
}

spec fn Swap.undone(self) -> Swap { Swap { ..self, letter: @replacement, replacement: @letter } }

// Where the first `end` bytes of one text end in the other, leaving out any part of a letter.
spec fn Swap.moved(self, end: Int) -> Int {
  if end < @before.size + @letter.size {
    min(end, @before.size)
  } else {
    end - @letter.size + @replacement.size
  }
}

proof fn start_is_alike(swap: Swap, end: Int, start: Int, tab_width: TabWidth) {
  require swap.is_valid() and 0 <= end <= swap.one().size

  spec one = swap.one()[..end]
  spec other = swap.other()[..swap.moved(end)]
  claim depth(one) == depth(other)
  claim if not (swap.before.size < end < swap.before.size + swap.letter.size) {
    column_reached(start, one, tab_width) == column_reached(start, other, tab_width)
  }

  size = end - swap.before.size
  if size >= swap.letter.size {
    rest_is_alike(swap, size - swap.letter.size, start, tab_width)
  }
}

proof fn anchor_stays(swap: Swap, at: Int, start: Int, tab_width: TabWidth) {
  require swap.is_valid() and is_anchor(swap.one(), at)
  claim is_anchor(swap.other(), swap.moved(at))
  claim column_reached(start, swap.one()[..at], tab_width)
    == column_reached(start, swap.other()[..swap.moved(at)], tab_width)

  other = swap.other()
  start_is_alike(swap, at, start, tab_width)
  prove every end in swap.moved(at) + 1..=other.size {
    depth(other[..end]) > depth(other[..swap.moved(at)])
  } by {
    start_is_alike(swap.undone(), end, start, tab_width)
  }
}

proof fn lined_up_stays(swap: Swap, column: Int, start: Int, tab_width: TabWidth) {
  require swap.is_valid() and follows_anchor(column, start, swap.one(), tab_width)
  claim follows_anchor(column, start, swap.other(), tab_width)

  prove every at in 0..swap.one().size {
    if is_anchor(swap.one(), at)
        and column == column_reached(start, swap.one()[..at], tab_width) + 1 {
      follows_anchor(column, start, swap.other(), tab_width)
    }
  } by {
    anchor_stays(swap, at, start, tab_width)
  }
}

proof fn comment_stays(swap: Swap) {
  require swap.is_valid()
  claim swap.one().starts_with("/*") == swap.other().starts_with("/*")
  claim if swap.one().contains("*/") { swap.other().contains("*/") }
}

// Holds if two rows are the same, or differ only in the swap's letter.
spec fn Swap.turns(self, one: Row, other: Row) -> Bool {
  one.indent == other.indent
    and (one.content == other.content
      or any at in 0..one.content.size { @turns_at(one.content, other.content, at) })
}

spec fn Swap.turns_at(self, one: [u8], other: [u8], at: Int) -> Bool {
  0 <= at <= one.size - @letter.size
    and one == one[..at] + @letter + one[at + @letter.size..]
    and other == one[..at] + @replacement + one[at + @letter.size..]
}

spec fn Swap.turns_all(self, one: [Row], other: [Row]) -> Bool {
  one.size == other.size and every at in 0..one.size { @turns(one[at], other[at]) }
}

proof fn split_is_alike(swap: Swap) {
  require swap.is_valid()
  decreases swap.before.size
  claim swap.turns_all(split(swap.one()), split(swap.other()))

  one = swap.one()
  other = swap.other()
  prove not is_whitespace(one[swap.before.size]) and not is_whitespace(other[swap.before.size])
  prove indent_size(one) == indent_size(other) <= swap.before.size

  // The letter is either in a later row, or in the content of this one.
  if content_end(one) < swap.before.size {
    prove content_end(one) == content_end(other)
    prove row_size(one) == row_size(other) <= swap.before.size
    prove rows.first_row(one) == rows.first_row(other)
    rest = Swap { ..swap, before: swap.before[row_size(one)..] }
    split_is_alike(rest)
    prove rest.one() == one[row_size(one)..] and rest.other() == other[row_size(other)..]
  } else {
    prove content_end(one) >= swap.before.size + swap.letter.size
    prove content_end(other) == swap.moved(content_end(one))
    prove row_size(other) == swap.moved(row_size(one))
    prove one[row_size(one)..] == other[row_size(other)..]
    prove swap.turns_at(
      rows.first_row(one).content,
      rows.first_row(other).content,
      swap.before.size - indent_size(one),
    )
  }
}

proof fn preamble_is_alike(swap: Swap) {
  require swap.is_valid()
  decreases swap.before.size
  claim preamble_size(swap.one()) == preamble_size(swap.other()) <= swap.before.size

  one = swap.one()
  start = indent_size(one)
  if has_mark_at(one, start) {
    rest = Swap { ..swap, before: swap.before[start + 3..] }
    preamble_is_alike(rest)
  }
}

proof fn rows_are_alike(swap: Swap) {
  require swap.is_valid()
  claim swap.turns_all(rows_of(swap.one()), rows_of(swap.other()))

  preamble_is_alike(swap)
  size = preamble_size(swap.one())
  rest = Swap { ..swap, before: swap.before[size..] }
  split_is_alike(rest)
}

proof fn heads_are_alike(swap: Swap, one: Row, other: Row, column: Int, tab_width: TabWidth) {
  require swap.is_valid() and swap.turns(one, other)

  spec start = column_after(one.indent, tab_width)
  claim opens_comment(one.content) == opens_comment(other.content)
  claim follows_anchor(column, start, one.content, tab_width)
    == follows_anchor(column, start, other.content, tab_width)

  places = range_list(0, one.content.size)
  if places.find_where(at => swap.turns_at(one.content, other.content, at)) is some(at) {
    inner = Swap { ..swap, before: one.content[..at], after: one.content[at + swap.letter.size..] }
    comment_stays(inner)
    comment_stays(inner.undone())
    if follows_anchor(column, start, one.content, tab_width) {
      lined_up_stays(inner, column, start, tab_width)
    }

    if follows_anchor(column, start, other.content, tab_width) {
      lined_up_stays(inner.undone(), column, start, tab_width)
    }
  }
}

proof fn line_is_alike(swap: Swap, one: Str, other: Str, line: Int, tab_width: TabWidth) {
  require swap.is_valid() and swap.turns_all(rows_of(one), rows_of(other))
  require 0 <= line < rows_of(one).size
  claim is_evidence(one, line, tab_width) == is_evidence(other, line, tab_width)
  claim vote_of(one, line, tab_width) == vote_of(other, line, tab_width)

  prove rows.starts_of(one, tab_width) == rows.starts_of(other, tab_width)

  if nesting.parent_of(rows.starts_of(one, tab_width), line) is some(at) {
    column = column_after(rows_of(one)[line].indent, tab_width)
    heads_are_alike(swap, rows_of(one)[at], rows_of(other)[at], column, tab_width)
  }
}

pub proof fn evidence_is_alike(swap: Swap, one: Str, other: Str, tab_width: TabWidth) {
  require swap.is_valid() and one.bytes == swap.one() and other.bytes == swap.other()
  claim evidence.votes_of(one, tab_width) == evidence.votes_of(other, tab_width)
  claim evidence.mixes_styles(one, tab_width) == evidence.mixes_styles(other, tab_width)

  rows_are_alike(swap)
  prove every line in 0..rows_of(one).size {
    is_evidence(one, line, tab_width) == is_evidence(other, line, tab_width)
      and vote_of(one, line, tab_width) == vote_of(other, line, tab_width)
  } by {
    line_is_alike(swap, one, other, line, tab_width)
  }
}
