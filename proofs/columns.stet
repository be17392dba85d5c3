// Shows how the column that an indentation reaches depends on its parts.

part of columns

proof fn tabs_then_spaces(indent: [u8], tabs: Int, tab_width: TabWidth) {
  require 0 <= tabs <= indent.size
  require every at, byte in indent {
    byte == if at < tabs { '\t' } else { ' ' }
  }

  decreases indent.size
  claim column_after(indent, tab_width) == tabs * tab_width + indent.size - tabs

  if indent.size > 0 {
    tabs_then_spaces(indent[..indent.size - 1], min(tabs, indent.size - 1), tab_width)
  }
}

// What follows a cut is as wide by itself as it was in place, if it starts at a tab stop or has no
// tab.
pub proof fn widths_add_up(indent: [u8], cut: Int, tab_width: TabWidth) {
  require 0 <= cut <= indent.size
  require column_after(indent[..cut], tab_width) % tab_width == 0 or not indent[cut..].has('\t')
  decreases indent.size
  claim column_after(indent, tab_width)
    == column_after(indent[..cut], tab_width) + column_after(indent[cut..], tab_width)

  if cut < indent.size { widths_add_up(indent[..indent.size - 1], cut, tab_width) }
}

// What follows a cut starts from the tab stop before it, if it begins with a tab.
pub proof fn tab_after_cut(indent: [u8], cut: Int, tab_width: TabWidth) {
  require 0 <= cut <= indent.size

  spec taken = column_after(indent[..cut], tab_width)
  claim if cut < indent.size and indent[cut] == '\t' {
    column_after(indent, tab_width) > taken
      and column_after(indent, tab_width)
        == taken / tab_width * tab_width + column_after(indent[cut..], tab_width)
  }

  // That tab ends at a stop with or without what's before it, so the rest is as wide either way.
  if cut < indent.size and indent[cut] == '\t' {
    prove column_after(indent[..cut + 1], tab_width) == (taken / tab_width + 1) * tab_width
    prove column_after(indent[cut..][..1], tab_width) == tab_width
    widths_add_up(indent, cut + 1, tab_width)
    widths_add_up(indent[cut..], 1, tab_width)
  }
}

// More of a line reaches at least as far.
pub proof fn reach_only_grows(start: Int, content: [u8], tab_width: TabWidth) {
  decreases content.size
  claim every end in 0..=content.size {
    every earlier in 0..=end {
      column_reached(start, content[..earlier], tab_width)
        <= column_reached(start, content[..end], tab_width)
    }
  }

  if content.size > 0 {
    reach_only_grows(start, content[..content.size - 1], tab_width)
  }
}

// A place before a line's first tab keeps its distance from the start of the line. A place after it
// keeps its distance from that tab's stop.
pub proof fn reach_depends_on_first_tab(start: Int, content: [u8], end: Int, tab_width: TabWidth) {
  require start >= 0 and 0 <= end <= content.size
  decreases end

  spec tab = first_tab(content)
  spec reach = column_reached(start, content[..end], tab_width)
  claim if end <= tab { reach == start + characters_in(content[..end]) }
  claim if end > tab {
    reach
      == stop_after(start + characters_in(content[..tab]), tab_width)
        + column_reached(0, content[tab + 1..end], tab_width)
  }

  if end > 0 {
    reach_depends_on_first_tab(start, content, end - 1, tab_width)
  }
}

// Spaces add a column each to any indentation, and tabs add a tab's width each to other tabs.
pub proof fn step_adds_up(indent: [u8], cut: Int, tab_width: TabWidth) {
  require 0 <= cut <= indent.size
  decreases indent.size

  spec added = column_after(indent, tab_width) - column_after(indent[..cut], tab_width)
  claim if every at in cut..indent.size { indent[at] == ' ' } { added == indent.size - cut }
  claim if every byte in indent { byte == '\t' } { added == (indent.size - cut) * tab_width }

  if cut < indent.size { step_adds_up(indent[..indent.size - 1], cut, tab_width) }
}
