// Shows how the column that an indentation reaches depends on its parts.

part of columns

proof fn tabs_then_spaces(indent: [u8], tabs: Int, tab_width: TabWidth) {
  require 0 <= tabs <= indent.size
  require every at, byte in indent {
    byte == if at < tabs { '\t' } else { ' ' }
  }

  decreases indent.size
  claim column_after(indent, tab_width) == tabs * tab_width + indent.size - tabs

  if indent.size > 0 {
    tabs_then_spaces(indent[..indent.size - 1], min(tabs, indent.size - 1), tab_width)
  }
}

// What follows a cut is as wide by itself as it was in place, if it starts at a tab stop or has no
// tab.
proof fn widths_add_up(indent: [u8], cut: Int, tab_width: TabWidth) {
  require 0 <= cut <= indent.size
  require column_after(indent[..cut], tab_width) % tab_width == 0 or not indent[cut..].has('\t')
  decreases indent.size
  claim column_after(indent, tab_width)
    == column_after(indent[..cut], tab_width) + column_after(indent[cut..], tab_width)

  if cut < indent.size { widths_add_up(indent[..indent.size - 1], cut, tab_width) }
}

// More of a line reaches at least as far.
pub proof fn reach_only_grows(start: Int, content: [u8], tab_width: TabWidth) {
  decreases content.size
  claim every end in 0..=content.size {
    every earlier in 0..=end {
      column_reached(start, content[..earlier], tab_width)
        <= column_reached(start, content[..end], tab_width)
    }
  }

  if content.size > 0 {
    reach_only_grows(start, content[..content.size - 1], tab_width)
  }
}
