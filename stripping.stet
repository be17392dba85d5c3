// Decides whether a strip takes characters or columns off each line, and what that leaves.

import ./columns { TabWidth, column_after, is_indent }
import ./layout { Layout }
import ./nesting { margin_of }
import ./rows { rows_of, starts_of }

// Holds if `indent` begins with `prefix`, and has no space straight after it.
pub spec fn can_lose(indent: [u8], prefix: [u8]) -> Bool {
  indent.starts_with(prefix) and (indent.size == prefix.size or indent[prefix.size] != ' ')
}

// The indentation of the first least indented line, if every non-blank line can lose it. Another
// least indented line would give the same answer, since it can only lose its own.
pub spec fn prefix_of(text: Str, tab_width: TabWidth) -> [u8]? {
  starts = starts_of(text, tab_width)
  least = starts.find(some(margin_of(starts))) else return none
  prefix = rows_of(text)[least].indent
  if every row in rows_of(text) { row.content.size == 0 or can_lose(row.indent, prefix) } {
    prefix
  } else {
    none
  }
}

// Where a line in `column` goes. A tab after a prefix gets back the columns that the prefix took
// from it.
pub spec fn new_column(column: Int, margin: Int, has_prefix: Bool, tab_width: TabWidth) -> Int {
  if has_prefix and column > margin {
    column - margin + margin % tab_width
  } else {
    column - margin
  }
}

// Holds if `left` is what a strip leaves of a non-blank line's `indent`.
pub spec fn is_left_from(
  left: [u8],
  indent: [u8],
  margin: Int,
  prefix: [u8]?,
  tab_width: TabWidth,
) -> Bool {
  match prefix {
    some(removed) => removed + left == indent
    none => columns.is_left_from(left, indent, margin, tab_width)
  }
}

// Returns the indentation of each line after the strip.
pub fn indents(layout: Layout, tab_width: TabWidth) -> List<Text> {
  spec text = layout.source
  spec before = starts_of(text, tab_width)
  spec removed = prefix_of(text, tab_width)
  claim result.size == before.size
  claim every indent in result { is_indent(indent) }
  claim every at, start in before {
    if start is some(column) {
      column_after(result[at], tab_width)
        == new_column(column, margin_of(before), removed is not none, tab_width)
    }
  }

  claim every at, row in rows_of(text) {
    row.content.size == 0
      or is_left_from(result[at], row.indent, margin_of(before), removed, tab_width)
  }

  claim every at, row in rows_of(text) {
    if margin_of(before) % tab_width == 0 or not row.indent.has('\t') {
      row.indent.ends_with(result[at])
    }
  }

  claim every at, row in rows_of(text) {
    if margin_of(before) == 0 and row.content.size > 0 { result[at].bytes == row.indent }
  }

  starts = layout.columns(tab_width)
  margin = nesting.margin(starts)
  if shared_prefix(layout, starts, margin, tab_width) is some(prefix) {
    return layout.lines.map(line => {
      if line.is_blank() { return "" }
      without_prefix(line.indent, prefix, tab_width)
    })
  }

  layout.lines.map(line => {
    if line.is_blank() { return "" }
    columns.without_margin(line.indent, margin, tab_width)
  })
}

// Returns the characters that make up the margin on every non-blank line, if none has a space
// straight after them. Without that, removing them could put a line left of its parent.
fn shared_prefix(layout: Layout, starts: [Int?], margin: Int, tab_width: TabWidth) -> Str? {
  proved require starts == starts_of(layout.source, tab_width) and margin == margin_of(starts)
  claim (result is none) == (prefix_of(layout.source, tab_width) is none)
  claim if result is some(found) {
    prefix_of(layout.source, tab_width) == some(found.bytes)
      and column_after(found, tab_width) == margin
  }

  least = try starts.find(some(margin))
  prefix = layout.lines[least].indent
  is_shared = layout.lines.all(line => {
    line.is_blank()
      or (line.indent.strip_prefix(prefix) is some(rest) and not rest.starts_with(" "))
  })

  if is_shared { prefix } else { none }
}

fn without_prefix(indent: Str, prefix: Str, tab_width: TabWidth) -> Text {
  proved require is_indent(indent) and can_lose(indent, prefix)
  claim is_indent(result) and prefix.bytes + result.bytes == indent.bytes
  claim column_after(result, tab_width)
    == new_column(column_after(indent, tab_width), column_after(prefix, tab_width), true, tab_width)

  proof columns.tab_after_cut(indent, prefix.size, tab_width)
  indent[prefix.size..]
}
