// Ties the steps that a fit works with to the columns that its rules ask for.

part of fitting

spec fn Step.level_count(self) -> Int? {
  if self is :levels(count) { count } else { none }
}

spec fn Step.twin(self) -> Int? {
  if self is :level_with(line) { line } else { none }
}

// The column that a step goes to from `base`.
spec fn Step.reach(self, base: Int, plan: Plan) -> Int {
  match self {
    :levels(count) => base + count * placing.width_of(plan.new_unit, plan.tab_width)
    :columns(count) => base + count
    :past_tab(PastTab { lead, rest }) => columns.stop_after(base + lead, plan.tab_width) + rest
    :level_with(_) => base
  }
}

spec fn Step.is_sound(self) -> Bool {
  match self {
    :levels(count) | :columns(count) => count >= 0
    :past_tab(PastTab { lead, rest }) => 0 <= lead <= 1 << 48 and rest >= 0
    :level_with(_) => true
  }
}

spec fn is_step_of(found: Step?, text: Str, line: Int, plan: Plan) -> Bool {
  require 0 <= line < rows_of(text).size

  step = found else return rows_of(text)[line].content.size == 0
  rows_of(text)[line].content.size > 0
    and step.is_sound()
    and step.level_count() == levels_of(text, line, plan)
    and step.twin() == placing.followed_twin(text, line, plan)
    and every base: Int {
      if base >= 0 {
        step.reach(base, plan) == placing.column_from(base, text, line, plan)
      }
    }
}

spec fn can_be_placed(bases: [Int?], steps: [Step?]) -> Bool {
  bases.size == steps.size and every line, found in steps {
    (if found is some(step) { step.is_sound() })
      and if bases[line] is some(above) { 0 <= above < line and steps[above] is not none }
  }
}

spec fn base_of(base_line: Int?, moved: [Int?], plan: Plan) -> Int {
  if base_line is some(above) and moved.get(above) is some(some(column)) {
    column
  } else {
    plan.target
  }
}

// Holds if each of the lines so far is its step beyond its base line.
spec fn are_placed(moved: [Int?], bases: [Int?], steps: [Step?], plan: Plan) -> Bool {
  moved.size <= steps.size and bases.size == steps.size and every line, start in moved {
    match steps[line] {
      some(step) => start is some(column)
        and 0 <= base_of(bases[line], moved, plan) <= column <= max_column
        and column == step.reach(base_of(bases[line], moved, plan), plan)
      none => start is none
    }
  }
}

spec fn is_written(
  done: [Text],
  bases: [Int?],
  steps: [Step?],
  line: Int,
  keeps_tabs: Bool,
  plan: Plan,
) -> Bool {
  require 0 <= line < done.size <= steps.size and can_be_placed(bases, steps)

  if keeps_tabs { return not done[line].bytes.has(' ') }
  base = if bases[line] is some(above) { done[above].bytes } else { placing.target_indent(plan) }
  placing.extends(done[line], base, plan.new_unit is :tab and steps[line] is some(:levels(_)))
}

proof fn placed_as_wanted(
  text: Str,
  bases: [Int?],
  steps: [Step?],
  moved: [Int?],
  plan: Plan,
  line: Int,
) {
  require steps.size == rows_of(text).size and moved.size == steps.size and 0 <= line < moved.size
  require can_be_placed(bases, steps) and are_placed(moved, bases, steps, plan)
  require every at, base_line in bases { base_line == placing.base_line(text, at, plan) }
  require every at, step in steps { is_step_of(step, text, at, plan) }
  decreases line
  claim moved[line] == wanted(text, plan)[line]

  if bases[line] is some(above) { placed_as_wanted(text, bases, steps, moved, plan, above) }
}

proof fn step_follows_rules(
  content: [u8],
  edge: Int,
  column: Int,
  lined_up: Alignment?,
  twin: Int?,
  plan: Plan,
) {
  require 0 <= edge < column <= max_column
  require if twin is some(line) { 0 <= line <= max_column }
  require alignment.is_alignment_under(lined_up, content, edge, column, plan.tab_width)

  spec step = step_under(edge, column, lined_up, twin, plan)
  claim step.is_sound() by {
    placing.bracket_moves(content, edge, column, 0, plan.tab_width)
  }

  claim step.level_count() == placing.levels_under(content, edge, column, plan)
  claim step.twin()
    == if placing.is_left_to_twin(content, edge, column, plan) { twin } else { none }
  claim every base: Int {
    if base >= 0 and step.twin() is none {
      step.reach(base, plan) == placing.column_under(content, edge, column, base, plan)
    }
  } by {
    if base >= 0 {
      placing.bracket_moves(content, edge, column, base, plan.tab_width)
    }
  }
}
