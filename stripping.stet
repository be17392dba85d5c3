// Decides whether a strip takes characters or columns off each line, and what that leaves.

import ./columns { TabWidth, column_after, is_indent, is_written_in }
import ./layout { Layout }
import ./nesting { margin_of }
import ./rows { rows_of, starts_of }

// Holds if `indent` begins with `prefix`, and has no space straight after it.
pub spec fn can_lose(indent: [u8], prefix: [u8]) -> Bool {
  indent.starts_with(prefix) and (indent.size == prefix.size or indent[prefix.size] != ' ')
}

// The indentation of the first least indented line, if every non-blank line can lose it. Another
// least indented line would give the same answer, since it can only lose its own.
pub spec fn prefix_of(text: Str, tab_width: TabWidth) -> [u8]? {
  starts = starts_of(text, tab_width)
  least = starts.find(some(margin_of(starts))) else return none
  prefix = rows_of(text)[least].indent
  if every row in rows_of(text) { row.content.size == 0 or can_lose(row.indent, prefix) } {
    prefix
  } else {
    none
  }
}

// Where a line in `column` goes. A tab after a prefix gets back the columns that the prefix took
// from it.
pub spec fn new_column(column: Int, margin: Int, has_prefix: Bool, tab_width: TabWidth) -> Int {
  if has_prefix and column > margin {
    column - margin + margin % tab_width
  } else {
    column - margin
  }
}

// Holds if the first `cut` bytes of `indent` are just the margin, and the others have the right
// width without them.
spec fn is_clean_cut(indent: [u8], cut: Int, margin: Int, tab_width: TabWidth) -> Bool {
  0 <= cut <= indent.size
    and column_after(indent[..cut], tab_width) == margin
    and column_after(indent[cut..], tab_width) == column_after(indent, tab_width) - margin
}

// What's `left` of `indent` without the margin is as it was written, if there's a clean cut.
// Otherwise it's rewritten in tabs.
spec fn is_without_margin(left: [u8], indent: [u8], margin: Int, tab_width: TabWidth) -> Bool {
  opaque

  cut = range_list(0, indent.size + 1).find_where(at => is_clean_cut(indent, at, margin, tab_width))
  if cut is some(at) { left == indent[at..] } else { is_written_in(left, :tabs, tab_width) }
}

// Holds if `left` is what a strip leaves of a non-blank line's `indent`.
pub spec fn is_left_from(
  left: [u8],
  indent: [u8],
  margin: Int,
  prefix: [u8]?,
  tab_width: TabWidth,
) -> Bool {
  match prefix {
    some(removed) => removed + left == indent
    none => is_without_margin(left, indent, margin, tab_width)
  }
}

// Returns the indentation of each line after the strip.
pub fn indents(layout: Layout, tab_width: TabWidth) -> List<Text> {
  spec text = layout.source
  spec before = starts_of(text, tab_width)
  spec removed = prefix_of(text, tab_width)
  claim result.size == before.size
  claim every indent in result { is_indent(indent) }
  claim every at, start in before {
    if start is some(column) {
      column_after(result[at], tab_width)
        == new_column(column, margin_of(before), removed is not none, tab_width)
    }
  }

  claim every at, row in rows_of(text) {
    row.content.size == 0
      or is_left_from(result[at], row.indent, margin_of(before), removed, tab_width)
  }

  claim every at, row in rows_of(text) {
    if margin_of(before) % tab_width == 0 or not row.indent.has('\t') {
      row.indent.ends_with(result[at])
    }
  }

  claim every at, row in rows_of(text) {
    if margin_of(before) == 0 and row.content.size > 0 { result[at].bytes == row.indent }
  }

  starts = layout.columns(tab_width)
  margin = nesting.margin(starts)
  if shared_prefix(layout, starts, margin, tab_width) is some(prefix) {
    return layout.lines.map(line => {
      if line.is_blank() { return "" }
      without_prefix(line.indent, prefix, tab_width)
    })
  }

  layout.lines.map(line => {
    if line.is_blank() { return "" }
    without_margin(line.indent, margin, tab_width)
  })
}

// Returns the characters that make up the margin on every non-blank line, if none has a space
// straight after them. Without that, removing them could put a line left of its parent.
fn shared_prefix(layout: Layout, starts: [Int?], margin: Int, tab_width: TabWidth) -> Str? {
  proved require starts == starts_of(layout.source, tab_width) and margin == margin_of(starts)
  claim (result is none) == (prefix_of(layout.source, tab_width) is none)
  claim if result is some(found) {
    prefix_of(layout.source, tab_width) == some(found.bytes)
      and column_after(found, tab_width) == margin
  }

  least = try starts.find(some(margin))
  prefix = layout.lines[least].indent
  is_shared = layout.lines.all(line => {
    line.is_blank()
      or (line.indent.strip_prefix(prefix) is some(rest) and not rest.starts_with(" "))
  })

  if is_shared { prefix } else { none }
}

fn without_prefix(indent: Str, prefix: Str, tab_width: TabWidth) -> Text {
  proved require is_indent(indent) and can_lose(indent, prefix)
  claim is_indent(result) and prefix.bytes + result.bytes == indent.bytes
  claim column_after(result, tab_width)
    == new_column(column_after(indent, tab_width), column_after(prefix, tab_width), true, tab_width)

  proof columns.tab_after_cut(indent, prefix.size, tab_width)
  indent[prefix.size..]
}

// Returns `indent` with `margin` columns taken off its front. What's left is kept as it was
// written, such as spaces that align a line after its tabs, unless a tab in it would now stop
// somewhere else.
fn without_margin(indent: Str, margin: Int, tab_width: TabWidth) -> Text {
  proved require is_indent(indent) and 0 <= margin <= column_after(indent, tab_width)
  claim column_after(result, tab_width) == column_after(indent, tab_width) - margin
  claim is_indent(result)
  claim if margin == 0 { result == indent }
  claim is_without_margin(result, indent, margin, tab_width)
  claim if margin % tab_width == 0 or not indent.has('\t') { indent.ends_with(result) }

  var cut = 0, column = 0
  while cut < indent.size and column < margin {
    invariant 0 <= cut <= indent.size and column == column_after(indent.bytes[..cut], tab_width)
    invariant every earlier in 0..cut { column_after(indent.bytes[..earlier], tab_width) < margin }
    invariant column <= margin
      or (column % tab_width == 0 and margin % tab_width != 0 and indent.has('\t'))

    column = columns.advance(column, indent[cut], tab_width)
    cut += 1
  }

  // No other cut is clean, since an earlier one falls short of the margin and a later one passes
  // it.
  prove every later in cut + 1..=indent.size {
    column_after(indent.bytes[..later], tab_width) > margin
  }

  // A cut that passed the margin is at a tab stop, so what follows it is too narrow to be kept.
  prove if column % tab_width == 0 or not indent.has('\t') {
    column_after(indent, tab_width) == column + column_after(indent.bytes[cut..], tab_width)
  } by {
    columns.widths_add_up(indent, cut, tab_width)
  }

  rest = indent[cut..]
  target = columns.width(indent, tab_width) - margin
  if columns.width(rest, tab_width) == target {
    rest
  } else {
    columns.spelled(target, :tabs, tab_width)
  }
}
