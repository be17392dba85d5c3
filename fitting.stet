// Decides where a fit puts each line and how its indentation is written, or why it's refused.

part proofs/fitting

import ./alignment { Alignment }
import ./columns { TabWidth, max_column, next_stop }
import ./evidence
import ./guessing { Unit }
import ./layout { Layout, Line }
import ./nesting { nest_alike, parent_of }
import ./placing { keeps_tabs, levels_of, wanted }
import ./rows { rows_of, starts_of }

// A level of spaces can be as wide as a tab can.
pub type FitUnit = Unit where not (it is :spaces(count) and (count < 1 or count > 16_384))

// As far right as a shift can move a line from column 0.
pub type Column = Int where 0 <= it <= 1 << 48

pub type Refusal = mixed_guess(Unit) | changes_parent(Int)

Refusal is Shown {
  fn text(self) -> Text {
    match self {
      :mixed_guess(:tab) => "the text's unit is unclear, and may be a tab"
      :mixed_guess(:spaces(count)) => {
        "the text's unit is unclear, and may be {count.with_noun("space", "spaces")}"
      }
      :changes_parent(line) => "the line at index {line} would change its parent"
    }
  }
}

// What a fit is to do. There's no old unit if none was given and the guess is missing.
pub data Plan { old_unit: FitUnit?, new_unit: FitUnit, target: Column, tab_width: TabWidth }

// How far a line starts beyond its parent, or beyond the margin if it has none. Or it's level with
// an earlier line, its twin.
type Step = levels(Int) | columns(Int) | past_tab(PastTab) | level_with(Int)

// A line that's lined up after a bracket with a tab before it. The parent's first tab comes `lead`
// columns into its content, and the line starts `rest` columns beyond that tab's stop. Wherever the
// parent goes, neither number changes.
data PastTab { lead: Int, rest: Int }

// Returns the old unit of a text whose caller didn't give one.
pub fn guessed_unit(layout: Layout, tab_width: TabWidth) -> FitUnit? fails Refusal {
  spec answer = guessing.guess(layout, tab_width)
  claim fails == (answer is :mixed(_))
  claim if fails refusal { answer is :mixed(unit) and refusal == :mixed_guess(unit) }
  claim if succeeds {
    if answer is :clear(unit) { result is some(found) and found == unit } else { result is none }
  }

  match guessing.guess(layout, tab_width) {
    :clear(unit) => unit
    :mixed(unit) => fail :mixed_guess(unit)
    :missing => none
  }
}

// Returns the indentation of each line after the fit. A refusal names the first line at fault.
pub fn indents(layout: Layout, plan: Plan) -> List<Text> fails Refusal {
  spec text = layout.source
  spec before = starts_of(text, plan.tab_width)
  claim succeeds == nest_alike(before, wanted(text, plan))
  claim if fails refusal {
    refusal is :changes_parent(line) and nesting.is_first_change(before, wanted(text, plan), line)
  }

  claim if succeeds { result.size == before.size }
  claim if succeeds {
    every indent in result { columns.is_indent(indent) }
  }

  claim if succeeds {
    every at, start in wanted(text, plan) {
      if start is some(column) { columns.column_after(result[at], plan.tab_width) == column }
    }
  }

  claim if succeeds {
    every at, start in before {
      start is none or placing.is_written(result.map(indent => indent.bytes), text, at, plan)
    }
  }

  starts = layout.columns(plan.tab_width)
  parents = nesting.parents(starts)
  steps = steps_of(layout, starts, parents, plan)

  // A line is placed and written from its base line, which is its parent unless it follows a twin.
  bases = List.filled_by(steps.size, line => {
    if steps[line] is some(:level_with(twin)) { some(twin) } else { parents[line] }
  })

  moved = placed(bases, steps, plan)
  prove every line in 0..moved.size { moved[line] == wanted(text, plan)[line] } by {
    placed_as_wanted(text, bases, steps, moved, plan, line)
  }

  prove moved == wanted(text, plan)

  // This comes before anything is written, since a short text can have a huge result.
  after = nesting.parents(moved)
  for line, parent in parents {
    if after[line] != parent { fail :changes_parent(line) }
  }

  written(layout.lines, bases, steps, moved, plan)
}

// Returns each line's step, or none for a blank line.
fn steps_of(layout: Layout, starts: [Int?], parents: [Int?], plan: Plan) -> List<Step?> {
  spec text = layout.source
  proved require starts == starts_of(text, plan.tab_width) and parents.size == starts.size
  proved require every line, parent in parents { parent == parent_of(starts, line) }
  proved require every start in starts {
    if start is some(column) { 0 <= column <= max_column }
  }

  claim result.size == starts.size
  claim every line, step in result { is_step_of(step, text, line, plan) }

  margin = nesting.margin(starts)
  twins = nesting.twins(starts, margin, plan.old_unit.map(unit => unit.width(plan.tab_width)))
  alignments = alignment.alignments(layout, starts, parents, plan.tab_width)

  var steps = List<Step?>.filled(starts.size, none)
  for at, start in starts {
    invariant steps.size == starts.size
    invariant every done in 0..at { is_step_of(steps[done], text, done, plan) }
    invariant every left in at..steps.size { steps[left] is none }

    column = start else continue
    steps[at] = if parents[at] is some(above) and starts[above] is some(edge) {
      proof step_follows_rules(
        rows_of(text)[above].content,
        edge,
        column,
        alignments[at],
        twins[at],
        plan,
      )
      step_under(edge, column, alignments[at], twins[at], plan)
    } else {
      measured(column - margin, plan)
    }

    prove steps[at] is some(step) and step.twin() == placing.followed_twin(text, at, plan)
  }

  steps
}

// The step of a line in `column`, whose parent starts in column `edge`. One level comes before
// lining up, since a body often starts just after a bracket that's open, and several levels come
// after it. A twin only counts if none of those applies.
fn step_under(edge: Int, column: Int, lined_up: Alignment?, twin: Int?, plan: Plan) -> Step {
  proved require 0 <= edge < column <= max_column
  proved require if lined_up is some(:after_bracket(lead)) { lead >= 0 }

  distance = column - edge
  if lined_up is some(:in_comment) { return :columns(distance) }
  step = measured(distance, plan)
  if step is :levels(1) { return step }
  if lined_up is some(:after_bracket(lead)) {
    // A bracket with no tab before it moves just as its line does.
    if distance <= lead { return :columns(distance) }
    return :past_tab(PastTab { lead, rest: column - next_stop(edge + lead, plan.tab_width) })
  }

  if step is :columns(_) and twin is some(line) { :level_with(line) } else { step }
}

// A step is made of levels if the old unit goes into it evenly.
fn measured(step: Int, plan: Plan) -> Step {
  proved require step >= 0
  claim result.is_sound() and result.level_count() == placing.multiple_of(step, plan)
  claim result is :levels(_) or result == :columns(step)
  claim (result is :levels(1))
    == (plan.old_unit is some(unit) and step == placing.width_of(unit, plan.tab_width))

  old_unit = plan.old_unit else return :columns(step)
  width = old_unit.width(plan.tab_width)
  if step % width == 0 { :levels(step / width) } else { :columns(step) }
}

// Returns each line's new column, or none for a blank line.
fn placed(bases: [Int?], steps: [Step?], plan: Plan) -> List<Int?> {
  proved require can_be_placed(bases, steps)
  claim result.size == steps.size and are_placed(result, bases, steps, plan)

  var moved = List<Int?>()
  for at, found in steps {
    invariant moved.size == at and are_placed(moved, bases, steps, plan)

    step = found else {
      moved.push(none)
      continue
    }

    base = new_base(bases[at], moved, plan)
    column = match step {
      :levels(count) => i128(base) + i128(count) * plan.new_unit.width(plan.tab_width)
      :columns(count) => i128(base) + count
      :past_tab(PastTab { lead, rest }) => i128(next_stop(base + lead, plan.tab_width)) + rest
      :level_with(_) => i128(base)
    }

    // Even in the widest tabs, no text can reach this far.
    if column > max_column { panic("the fitted text wouldn't fit in memory") }
    moved.push(Int(column))
  }

  moved
}

// The column that a line is placed from.
fn new_base(base_line: Int?, moved: [Int?], plan: Plan) -> Int {
  proved require if base_line is some(above) { 0 <= above < moved.size }
  claim result == base_of(base_line, moved, plan)

  if base_line is some(above) and moved[above] is some(column) { column } else { plan.target }
}

// Each line gets its base line's indentation and then its own step. So spaces that line it up stay
// spaces, and it stays lined up at any tab width. But a line of tabs keeps them if it can, since a
// build file's command needs its tab.
fn written(lines: [Line], bases: [Int?], steps: [Step?], moved: [Int?], plan: Plan) -> List<Text> {
  proved require lines.size == steps.size and can_be_placed(bases, steps)
  proved require moved.size == steps.size and are_placed(moved, bases, steps, plan)
  claim result.size == moved.size
  claim every indent in result { columns.is_indent(indent) }
  claim every at, start in moved {
    if start is some(column) { columns.column_after(result[at], plan.tab_width) == column }
  }

  claim every at, start in moved {
    if start is some(column) {
      is_written(result, bases, steps, at, keeps_tabs(lines[at].indent, column, plan), plan)
    }
  }

  var done = List<Text>()
  for at, start in moved {
    invariant done.size == at
    invariant every indent in done { columns.is_indent(indent) }
    invariant every line in 0..at {
      if moved[line] is some(column) { columns.column_after(done[line], plan.tab_width) == column }
    }

    invariant every line in 0..at {
      if moved[line] is some(column) {
        is_written(done, bases, steps, line, keeps_tabs(lines[line].indent, column, plan), plan)
      }
    }

    column = start else {
      done.push("")
      continue
    }

    if plan.new_unit is :tab and not lines[at].indent.has(' ') and column % plan.tab_width == 0 {
      done.push(columns.spelled(column, :tabs, plan.tab_width))
      continue
    }

    indent = match bases[at] {
      some(above) => done[above]
      none => columns.spelled(plan.target, plan.new_unit.style(), plan.tab_width)
    }

    levels = if plan.new_unit is :tab and steps[at] is some(:levels(count)) {
      some(count)
    } else {
      none
    }

    done.push(extended(indent, column - new_base(bases[at], moved, plan), levels, plan.tab_width))
  }

  done
}

// Returns `indent` and then `distance` more columns. Those are `tabs` tabs, if they can be tabs and
// no space comes before them.
fn extended(indent: Str, distance: Int, tabs: Int?, tab_width: TabWidth) -> Text {
  proved require columns.is_indent(indent) and distance >= 0
  proved require if tabs is some(count) { count >= 0 and distance == count * tab_width }
  claim columns.is_indent(result) and placing.extends(result, indent, tabs is not none)
  claim columns.column_after(result, tab_width)
    == columns.column_after(indent, tab_width) + distance

  step = if tabs is some(count) and not indent.has(' ') {
    "\t".repeat(count)
  } else {
    " ".repeat(distance)
  }

  longer = indent + step
  proof columns.step_adds_up(longer, indent.size, tab_width)
  longer
}
