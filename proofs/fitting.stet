// Ties the steps that a fit works with to the columns that its rules ask for.

part of fitting

spec fn Step.level_count(self) -> Int? {
  if self is :levels(count) { count } else { none }
}

// The column that a step goes to from `base`.
spec fn Step.reach(self, base: Int, plan: Plan) -> Int {
  match self {
    :levels(count) => base + count * placing.width_of(plan.new_unit, plan.tab_width)
    :columns(count) => base + count
    :past_tab(PastTab { lead, rest }) => columns.stop_after(base + lead, plan.tab_width) + rest
  }
}

spec fn Step.is_sound(self) -> Bool {
  match self {
    :levels(count) | :columns(count) => count >= 0
    :past_tab(PastTab { lead, rest }) => 0 <= lead <= 1 << 48 and rest >= 0
  }
}

spec fn is_step_of(found: Step?, text: Str, line: Int, plan: Plan) -> Bool {
  require 0 <= line < rows_of(text).size

  step = found else return rows_of(text)[line].content.size == 0
  rows_of(text)[line].content.size > 0
    and step.is_sound()
    and step.level_count() == levels_of(text, line, plan)
    and every base: Int {
      if base >= 0 {
        step.reach(base, plan) == placing.column_from(base, text, line, plan)
      }
    }
}

spec fn can_be_placed(parents: [Int?], steps: [Step?]) -> Bool {
  parents.size == steps.size and every line, found in steps {
    (if found is some(step) { step.is_sound() })
      and if parents[line] is some(above) { 0 <= above < line and steps[above] is not none }
  }
}

spec fn base_of(parent: Int?, moved: [Int?], plan: Plan) -> Int {
  if parent is some(above) and moved.get(above) is some(some(column)) {
    column
  } else {
    plan.target
  }
}

// Holds if each of the lines so far is its step beyond its parent.
spec fn are_placed(moved: [Int?], parents: [Int?], steps: [Step?], plan: Plan) -> Bool {
  moved.size <= steps.size and parents.size == steps.size and every line, start in moved {
    match steps[line] {
      some(step) => start is some(column)
        and 0 <= base_of(parents[line], moved, plan) <= column <= max_column
        and column == step.reach(base_of(parents[line], moved, plan), plan)
      none => start is none
    }
  }
}

spec fn is_written(done: [Text], parents: [Int?], steps: [Step?], line: Int, plan: Plan) -> Bool {
  require 0 <= line < done.size <= steps.size and can_be_placed(parents, steps)

  base = if parents[line] is some(above) { done[above].bytes } else { placing.target_indent(plan) }
  placing.extends(done[line], base, plan.new_unit is :tab and steps[line] is some(:levels(_)))
}

proof fn placed_as_wanted(
  text: Str,
  parents: [Int?],
  steps: [Step?],
  moved: [Int?],
  plan: Plan,
  line: Int,
) {
  require steps.size == rows_of(text).size and moved.size == steps.size and 0 <= line < moved.size
  require can_be_placed(parents, steps) and are_placed(moved, parents, steps, plan)
  require every at, parent in parents { parent == parent_of(starts_of(text, plan.tab_width), at) }
  require every at, step in steps { is_step_of(step, text, at, plan) }
  decreases line
  claim moved[line] == wanted(text, plan)[line]

  if parents[line] is some(above) { placed_as_wanted(text, parents, steps, moved, plan, above) }
}
