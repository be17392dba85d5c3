// Detects a text's indent unit, strips margins, shifts blocks and converts between tabs and spaces.
//
// Only the tabs and spaces at the start of a line ever change, and blank lines are left as they
// are. Lines end with LF, CR LF or CR. Lines and columns are counted from 0.

pub module

import ./columns
import ./layout { Layout }
import ./nesting

// The distance between tab stops, from 1 to 16,384 columns.
pub type TabWidth = columns.TabWidth

// Either `:tabs`, which pads with spaces after the last tab that fits, or `:spaces`.
pub type Style = columns.Style

// Rewrites the indentation in `style`. Every line still starts in the same column.
pub fn convert(text: Str, style: Style, tab_width: TabWidth) -> Text {
  layout = Layout.of(text)
  layout.with_indents(layout.lines.map(line => {
    columns.spelled(columns.width(line.indent, tab_width), style, tab_width)
  }))
}

// Returns each line's parent, which is the nearest earlier non-blank line that's indented less. A
// blank line has none.
pub fn parents(text: Str, tab_width: TabWidth) -> List<Int?> {
  nesting.parents(Layout.of(text).columns(tab_width))
}

// Returns the number of columns that every non-blank line is indented by.
pub fn margin(text: Str, tab_width: TabWidth) -> Int {
  nesting.margin(Layout.of(text).columns(tab_width))
}

// Moves every non-blank line left by the margin, so that the least indented ones start in column 0.
pub fn strip_margin(text: Str, tab_width: TabWidth) -> Text {
  layout = Layout.of(text)
  shared_columns = nesting.margin(layout.columns(tab_width))
  layout.with_indents(layout.lines.map(line => {
    if line.is_blank() { return "" }
    columns.without_margin(line.indent, shared_columns, tab_width)
  }))
}
