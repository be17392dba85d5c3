// Ties the routes and places that a fit works with to the columns that its rules ask for.

part of fitting

spec fn Step.level_count(self) -> Int? {
  if self is :levels(count) { count } else { none }
}

// The column that a step goes to from `base`.
spec fn Step.reach(self, base: Int, plan: Plan) -> Int {
  match self {
    :levels(count) => base + count * placing.width_of(plan.new_unit, plan.tab_width)
    :columns(count) => base + count
    :past_tab(PastTab { lead, rest }) => columns.stop_after(base + lead, plan.tab_width) + rest
  }
}

spec fn Step.is_sound(self) -> Bool {
  match self {
    :levels(count) | :columns(count) => count >= 0
    :past_tab(PastTab { lead, rest }) => 0 <= lead <= 1 << 48 and rest >= 0
  }
}

spec fn is_route_of(route: Route, text: Str, line: Int, plan: Plan) -> Bool {
  require 0 <= line < rows_of(text).size

  route.base_line == placing.base_line(text, line, plan)
    and route.step.is_sound()
    and route.step.level_count() == levels_of(text, line, plan)
    and every base: Int {
      if base >= 0 {
        route.step.reach(base, plan) == placing.column_from(base, text, line, plan)
      }
    }
}

spec fn Place.is_sound(self, plan: Plan) -> Bool {
  0 <= @distance <= @column <= max_column
    and if @tabs is some(count) { count >= 0 and @distance == count * plan.tab_width }
}

spec fn is_place_of(found: Place?, text: Str, line: Int, plan: Plan) -> Bool {
  require 0 <= line < rows_of(text).size

  place = found else return rows_of(text)[line].content.size == 0
  base_line = placing.base_line(text, line, plan)
  base = if base_line is some(at) { placing.new_column(text, at, plan) } else { plan.target }
  rows_of(text)[line].content.size > 0
    and place.is_sound(plan)
    and place.base_line == base_line
    and place.column == placing.new_column(text, line, plan)
    and place.distance == place.column - base
    and (place.tabs is not none)
      == (plan.new_unit is :tab and levels_of(text, line, plan) is not none)
}

// Holds if a line that had `old_indent` is written as its place says, among the lines that are
// `done`.
spec fn spells_place(done: [Text], line: Int, old_indent: [u8], place: Place, plan: Plan) -> Bool {
  require 0 <= line < done.size

  if columns.column_after(done[line], plan.tab_width) != place.column { return false }
  if placing.keeps_tabs(old_indent, place.column, plan) { return not done[line].bytes.has(' ') }
  match place.base_line {
    some(at) => 0 <= at < line and placing.extends(done[line], done[at], place.tabs is not none)
    none => placing.extends(done[line], placing.target_indent(plan), place.tabs is not none)
  }
}

proof fn route_follows_rules(
  text: Str,
  line: Int,
  above: Int,
  lined_up: Alignment?,
  twin: Int?,
  plan: Plan,
) {
  spec starts = starts_of(text, plan.tab_width)

  require 0 <= line < starts.size and parent_of(starts, line) == some(above)
  require alignment.is_alignment_of(lined_up, text, line, plan.tab_width)
  require twin == nesting.twin_of(starts, line, placing.old_width(plan))

  spec edge = placing.old_column(text, above, plan)
  spec column = placing.old_column(text, line, plan)

  require column <= max_column

  spec route = route_under(above, edge, column, lined_up, twin, plan)
  claim is_route_of(route, text, line, plan)

  content = rows_of(text)[above].content
  placing.bracket_moves(content, edge, column, 0, plan.tab_width)
  prove every base: Int {
    if base >= 0 {
      route.step.reach(base, plan) == placing.column_from(base, text, line, plan)
    }
  } by {
    if base >= 0 {
      placing.bracket_moves(content, edge, column, base, plan.tab_width)
    }
  }
}
