// Decides where a fit puts each line and how its indentation is written, or why it's refused.

import ./alignment { Shape, is_alignment, shape_of }
import ./columns { TabWidth, max_column, next_stop }
import ./guessing { Unit }
import ./layout { Layout }
import ./nesting

// A level of spaces can be as wide as a tab can.
pub type FitUnit = Unit where not (it is :spaces(count) and (count < 1 or count > 16_384))

// As far right as a shift can move a line from column 0.
pub type Column = Int where 0 <= it <= 1 << 48

pub type Refusal = mixed_guess(Unit) | changes_parent(Int)

Refusal is Shown {
  fn text(self) -> Text {
    match self {
      :mixed_guess(:tab) => "the text's unit is unclear, and may be a tab"
      :mixed_guess(:spaces(count)) => {
        "the text's unit is unclear, and may be {count.with_noun("space", "spaces")}"
      }
      :changes_parent(line) => "the line at index {line} would change its parent"
    }
  }
}

// What a fit is to do. There's no old unit if none was given and the guess is missing.
pub data Plan { old_unit: FitUnit?, new_unit: FitUnit, target: Column, tab_width: TabWidth }

// How far a line starts beyond its parent, or beyond the margin if it has none.
type Step = levels(Int) | columns(Int) | past_tab(PastTab)

// A line that's lined up after a bracket with a tab before it. The parent's first tab comes `lead`
// columns into its content, and the line starts `rest` columns beyond that tab's stop. Wherever the
// parent goes, neither number changes.
data PastTab { lead: Int, rest: Int }

// Returns the old unit of a text whose caller didn't give one.
pub fn guessed_unit(layout: Layout, tab_width: TabWidth) -> FitUnit? fails Refusal {
  match guessing.guess(layout, tab_width) {
    :clear(unit) => unit
    :mixed(unit) => fail :mixed_guess(unit)
    :missing => none
  }
}

// Returns the indentation of each line after the fit. A refusal names the first line at fault.
pub fn indents(layout: Layout, plan: Plan) -> List<Text> fails Refusal {
  starts = layout.columns(plan.tab_width)
  parents = nesting.parents(starts)
  steps = steps_of(layout, starts, parents, plan)
  moved = placed(parents, steps, plan)

  // This comes before anything is written, since a short text can have a huge result.
  after = nesting.parents(moved)
  for line, parent in parents {
    if after[line] != parent { fail :changes_parent(line) }
  }

  written(parents, steps, moved, plan)
}

// Returns each line's step, or none for a blank line.
fn steps_of(layout: Layout, starts: [Int?], parents: [Int?], plan: Plan) -> List<Step?> {
  margin = nesting.margin(starts)
  leads = layout.lines.map(line => columns.width_before_tab(line.content))
  var shapes = layout.lines.map(line => shape_of(line, plan.tab_width))
  var steps = List<Step?>.filled(starts.size, none)

  // As in the guess, going up from the last line counts a parent's columns just once.
  for at, parent in reverse parents {
    column = starts[at] else continue
    steps[at] = match parent {
      some(above) => step_under(edit shapes[above], leads[above], column, plan)
      none => measured(column - margin, plan)
    }
  }

  steps
}

// The step of a child of `head` that starts in `column`. One level comes before lining up, since a
// body often starts just after a bracket that's open, and several levels come after it.
fn step_under(edit head: Shape, lead: Int, column: Int, plan: Plan) -> Step {
  distance = column - head.column
  if head.opens_comment { return :columns(distance) }
  step = measured(distance, plan)
  if step is :levels(1) or not is_alignment(edit head, column, plan.tab_width) { return step }

  // A bracket with no tab before it moves just as its line does.
  if distance <= lead { return :columns(distance) }
  :past_tab(PastTab { lead, rest: column - next_stop(head.column + lead, plan.tab_width) })
}

// A step is made of levels if the old unit goes into it evenly.
fn measured(step: Int, plan: Plan) -> Step {
  old_unit = plan.old_unit else return :columns(step)
  width = old_unit.width(plan.tab_width)
  if step % width == 0 { :levels(step / width) } else { :columns(step) }
}

// Returns each line's new column, or none for a blank line.
fn placed(parents: [Int?], steps: [Step?], plan: Plan) -> List<Int?> {
  var moved = List<Int?>()
  for at, found in steps {
    step = found else {
      moved.push(none)
      continue
    }

    base = new_base(parents[at], moved, plan)
    column = match step {
      :levels(count) => i128(base) + i128(count) * plan.new_unit.width(plan.tab_width)
      :columns(count) => i128(base) + count
      :past_tab(PastTab { lead, rest }) => i128(next_stop(base + lead, plan.tab_width)) + rest
    }

    // Even in the widest tabs, no text can reach this far.
    if column > max_column { panic("the fitted text wouldn't fit in memory") }
    moved.push(Int(column))
  }

  moved
}

// The column that a line is placed from.
fn new_base(parent: Int?, moved: [Int?], plan: Plan) -> Int {
  if parent is some(above) and moved[above] is some(column) { column } else { plan.target }
}

// Each line gets its parent's indentation and then its own step. So spaces that line it up stay
// spaces, and it stays lined up at any tab width.
fn written(parents: [Int?], steps: [Step?], moved: [Int?], plan: Plan) -> List<Text> {
  var done = List<Text>()
  for at, start in moved {
    column = start else {
      done.push("")
      continue
    }

    var indent = match parents[at] {
      some(above) => copy done[above]
      none => columns.spelled(plan.target, plan.new_unit.style(), plan.tab_width)
    }

    if plan.new_unit is :tab and steps[at] is some(:levels(count)) and not indent.has(' ') {
      indent.add("\t".repeat(count))
    } else {
      indent.add(" ".repeat(column - new_base(parents[at], moved, plan)))
    }

    done.push(indent)
  }

  done
}
