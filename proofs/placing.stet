// Shows what follows from where a fit puts each line.

part of placing

// A line that's lined up moves as its parent does, or as the stop of the first tab before its
// bracket.
pub proof fn bracket_moves(content: [u8], start: Int, column: Int, base: Int, tab_width: TabWidth) {
  require start >= 0 and base >= 0

  spec tab = columns.first_tab(content)
  spec lead = columns.characters_in(content[..tab])
  claim if anchor_before(column, start, content, tab_width) is some(at) {
    moved = column_reached(base, content[..at], tab_width) + 1
    if column - start <= lead {
      moved == base + column - start
    } else {
      rest = column - columns.stop_after(start + lead, tab_width)
      rest > 0 and moved == columns.stop_after(base + lead, tab_width) + rest
    }
  }

  if anchor_before(column, start, content, tab_width) is some(at) {
    columns.reach_depends_on_first_tab(start, content, at, tab_width)
    columns.reach_depends_on_first_tab(base, content, at, tab_width)
    if at <= tab { prove columns.characters_in(content[..at]) < lead }
  }
}
