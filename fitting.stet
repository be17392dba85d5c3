// Decides where a fit puts each line and how its indentation is written, or why it's refused.

import ./columns { TabWidth, max_column }
import ./guessing { Unit }
import ./layout { Layout }
import ./nesting

// A level of spaces can be as wide as a tab can.
pub type FitUnit = Unit where not (it is :spaces(count) and (count < 1 or count > 16_384))

// As far right as a shift can move a line from column 0.
pub type Column = Int where 0 <= it <= 1 << 48

pub type Refusal = mixed_guess(Unit) | changes_parent(Int)

Refusal is Shown {
  fn text(self) -> Text {
    match self {
      :mixed_guess(:tab) => "the text's unit is unclear, and may be a tab"
      :mixed_guess(:spaces(count)) => {
        "the text's unit is unclear, and may be {count.with_noun("space", "spaces")}"
      }
      :changes_parent(line) => "the line at index {line} would change its parent"
    }
  }
}

// What a fit is to do. There's no old unit if none was given and the guess is missing.
pub data Plan { old_unit: FitUnit?, new_unit: FitUnit, target: Column, tab_width: TabWidth }

// How far a line starts beyond its parent, or beyond the margin if it has none.
pub type Step = levels(Int) | columns(Int)

// Returns the old unit of a text whose caller didn't give one.
pub fn guessed_unit(layout: Layout, tab_width: TabWidth) -> FitUnit? fails Refusal {
  match guessing.guess(layout, tab_width) {
    :clear(unit) => unit
    :mixed(unit) => fail :mixed_guess(unit)
    :missing => none
  }
}

// Returns the indentation of each line after the fit. A refusal names the first line at fault.
pub fn indents(layout: Layout, plan: Plan) -> List<Text> fails Refusal {
  starts = layout.columns(plan.tab_width)
  parents = nesting.parents(starts)
  steps = steps_of(starts, parents, plan)
  moved = placed(parents, steps, plan)

  // This comes before anything is written, since a short text can have a huge result.
  after = nesting.parents(moved)
  for line, parent in parents {
    if after[line] != parent { fail :changes_parent(line) }
  }

  written(parents, steps, moved, plan)
}

// Returns each line's step, or none for a blank line.
fn steps_of(starts: [Int?], parents: [Int?], plan: Plan) -> List<Step?> {
  margin = nesting.margin(starts)
  List.filled_by(starts.size, at => {
    column = try starts[at]
    base = if parents[at] is some(above) { try starts[above] } else { margin }
    measured(column - base, plan)
  })
}

// A step is made of levels if the old unit goes into it evenly.
fn measured(step: Int, plan: Plan) -> Step {
  old_unit = plan.old_unit else return :columns(step)
  width = old_unit.width(plan.tab_width)
  if step % width == 0 { :levels(step / width) } else { :columns(step) }
}

// Returns each line's new column, or none for a blank line.
fn placed(parents: [Int?], steps: [Step?], plan: Plan) -> List<Int?> {
  var moved = List<Int?>()
  for at, found in steps {
    step = found else {
      moved.push(none)
      continue
    }

    base = new_base(parents[at], moved, plan)
    column = match step {
      :levels(count) => i128(base) + i128(count) * plan.new_unit.width(plan.tab_width)
      :columns(count) => i128(base) + count
    }

    // Even in the widest tabs, no text can reach this far.
    if column > max_column { panic("the fitted text wouldn't fit in memory") }
    moved.push(Int(column))
  }

  moved
}

// The column that a line is placed from.
fn new_base(parent: Int?, moved: [Int?], plan: Plan) -> Int {
  if parent is some(above) and moved[above] is some(column) { column } else { plan.target }
}

// Each line gets its parent's indentation and then its own step. So spaces that line it up stay
// spaces, and it stays lined up at any tab width.
fn written(parents: [Int?], steps: [Step?], moved: [Int?], plan: Plan) -> List<Text> {
  var done = List<Text>()
  for at, start in moved {
    column = start else {
      done.push("")
      continue
    }

    var indent = match parents[at] {
      some(above) => copy done[above]
      none => columns.spelled(plan.target, plan.new_unit.style(), plan.tab_width)
    }

    if plan.new_unit is :tab and steps[at] is some(:levels(count)) and not indent.has(' ') {
      indent.add("\t".repeat(count))
    } else {
      indent.add(" ".repeat(column - new_base(parents[at], moved, plan)))
    }

    done.push(indent)
  }

  done
}
