// Shows what follows from where a fit puts each line.

part of placing

// A line that's lined up moves as its parent does, or as the stop of the first tab before its
// bracket.
pub proof fn bracket_moves(content: [u8], start: Int, column: Int, base: Int, tab_width: TabWidth) {
  require start >= 0 and base >= 0

  spec tab = columns.first_tab(content)
  spec lead = columns.characters_in(content[..tab])
  claim if anchor_before(column, start, content, tab_width) is some(at) {
    moved = column_reached(base, content[..at], tab_width) + 1
    if column - start <= lead {
      moved == base + column - start
    } else {
      rest = column - columns.stop_after(start + lead, tab_width)
      rest > 0 and moved == columns.stop_after(base + lead, tab_width) + rest
    }
  }

  if anchor_before(column, start, content, tab_width) is some(at) {
    columns.reach_depends_on_first_tab(start, content, at, tab_width)
    columns.reach_depends_on_first_tab(base, content, at, tab_width)
  }
}

// If a line's base line stays in its column and no level changes its width, it stays in its own.
pub proof fn line_stays(text: Str, line: Int, plan: Plan) {
  spec starts = starts_of(text, plan.tab_width)

  require 0 <= line < starts.size
  require plan.old_unit is none or plan.old_unit == some(plan.new_unit)
  require plan.target == margin_of(starts)
  decreases line

  claim wanted(text, plan)[line] == starts[line]

  if base_line(text, line, plan) is some(base) { line_stays(text, base, plan) }
}

// Where a line goes from its parent, if its step is one old unit or it's lined up.
pub proof fn child_is_placed(text: Str, line: Int, above: Int, plan: Plan) {
  require 0 <= line < rows_of(text).size
  require parent_of(starts_of(text, plan.tab_width), line) == some(above)

  spec content = rows_of(text)[above].content
  spec start = old_column(text, above, plan)
  spec column = old_column(text, line, plan)
  spec base = new_column(text, above, plan)
  spec is_level = plan.old_unit is some(unit) and column - start == width_of(unit, plan.tab_width)

  require not opens_comment(content)

  claim wanted(text, plan)[above] == some(base)
  claim wanted(text, plan)[line] == some(new_column(text, line, plan))
  claim if is_level {
    new_column(text, line, plan) == base + width_of(plan.new_unit, plan.tab_width)
  }

  claim if not is_level and follows_anchor(column, start, content, plan.tab_width) {
    follows_anchor(new_column(text, line, plan), base, content, plan.tab_width)
  }
}

pub proof fn margin_goes_to_target(text: Str, line: Int, plan: Plan) {
  spec starts = starts_of(text, plan.tab_width)

  require 0 <= line < starts.size and starts[line] == some(margin_of(starts))

  claim wanted(text, plan)[line] == some(plan.target)

  prove parent_of(starts, line) is none
}

// A line whose step is made of levels doesn't follow its twin. But then its parent is even, so the
// twin has the same parent, and goes to the same column.
pub proof fn twins_stay_level(text: Str, twin: Int, line: Int, plan: Plan) {
  spec starts = starts_of(text, plan.tab_width)

  require 0 <= line < starts.size and twin_of(starts, line, old_width(plan)) == some(twin)
  require if parent_of(starts, line) is some(above) {
    content = rows_of(text)[above].content
    start = old_column(text, above, plan)
    not opens_comment(content)
      and not follows_anchor(old_column(text, line, plan), start, content, plan.tab_width)
  }

  claim wanted(text, plan)[line] == wanted(text, plan)[twin]

  prove starts[twin] == starts[line]
  if followed_twin(text, line, plan) is none {
    if parent_of(starts, line) is some(above) and plan.old_unit is some(unit) {
      multiples_subtract(
        old_column(text, line, plan) - margin_of(starts),
        old_column(text, line, plan) - old_column(text, above, plan),
        width_of(unit, plan.tab_width),
      )
      prove above < twin
    }
  }

  prove new_column(text, line, plan) == new_column(text, twin, plan)
}

proof fn multiples_subtract(one: Int, other: Int, width: Int) {
  require width > 0 and one % width == 0 and other % width == 0
  claim (one - other) % width == 0
}
