// Decides where a fit puts each line and how its indentation is written, or why it's refused.

part proofs/fitting

import ./alignment { Alignment }
import ./columns { TabWidth, max_column, next_stop }
import ./evidence
import ./guessing { Unit }
import ./layout { Layout, Line }
import ./nesting { nest_alike, parent_of }
import ./placing { levels_of, wanted }
import ./rows { rows_of, starts_of }

// A level of spaces can be as wide as a tab can.
pub type FitUnit = Unit where not (it is :spaces(count) and (count < 1 or count > 16_384))

// As far right as a shift can move a line from column 0.
pub type Column = Int where 0 <= it <= 1 << 48

pub type Refusal = mixed_guess(Unit) | changes_parent(Int)

Refusal is Shown {
  fn text(self) -> Text {
    match self {
      :mixed_guess(:tab) => "the text's unit is unclear, and may be a tab"
      :mixed_guess(:spaces(count)) => {
        "the text's unit is unclear, and may be {count.with_noun("space", "spaces")}"
      }
      :changes_parent(line) => "the line at index {line} would change its parent"
    }
  }
}

// What a fit is to do. There's no old unit if none was given and the guess is missing.
pub data Plan { old_unit: FitUnit?, new_unit: FitUnit, target: Column, tab_width: TabWidth }

// A line goes a step beyond its base line, which is its parent or else the twin that it follows.
// With no base line, the step is from the target.
data Route { base_line: Int?, step: Step }

type Step = levels(Int) | columns(Int) | past_tab(PastTab)

// A line that's lined up after a bracket with a tab before it. The parent's first tab comes `lead`
// columns into its content, and the line starts `rest` columns beyond that tab's stop. Wherever the
// parent goes, neither number changes.
data PastTab { lead: Int, rest: Int }

// Where a line's route ends: in `column`, which is `distance` beyond where its base line went. If
// its step is made of levels and the new unit is a tab, `tabs` is how many.
data Place { base_line: Int?, column: Int, distance: Int, tabs: Int? }

// Returns the old unit of a text whose caller didn't give one.
pub fn guessed_unit(layout: Layout, tab_width: TabWidth) -> FitUnit? fails Refusal {
  spec answer = guessing.guess(layout, tab_width)
  claim fails == (answer is :mixed(_))
  claim if fails refusal { answer is :mixed(unit) and refusal == :mixed_guess(unit) }
  claim if succeeds {
    if answer is :clear(unit) { result is some(found) and found == unit } else { result is none }
  }

  match guessing.guess(layout, tab_width) {
    :clear(unit) => unit
    :mixed(unit) => fail :mixed_guess(unit)
    :missing => none
  }
}

// Returns the indentation of each line after the fit. A refusal names the first line at fault.
pub fn indents(layout: Layout, plan: Plan) -> List<Text> fails Refusal {
  spec text = layout.source
  spec before = starts_of(text, plan.tab_width)
  claim succeeds == nest_alike(before, wanted(text, plan))
  claim if fails refusal {
    refusal is :changes_parent(line) and nesting.is_first_change(before, wanted(text, plan), line)
  }

  claim if succeeds { result.size == before.size }
  claim if succeeds {
    every indent in result { columns.is_indent(indent) }
  }

  claim if succeeds {
    every at, start in wanted(text, plan) {
      if start is some(column) { columns.column_after(result[at], plan.tab_width) == column }
    }
  }

  claim if succeeds {
    every at, start in before {
      start is none or placing.is_written(result.map(indent => indent.bytes), text, at, plan)
    }
  }

  starts = layout.columns(plan.tab_width)
  parents = nesting.parents(starts)
  places = places_of(layout, starts, parents, plan)
  moved = places.map(place => place?.column)
  prove moved == wanted(text, plan)

  // This comes before anything is written, since a short text can have a huge result.
  after = nesting.parents(moved)
  for line, parent in parents {
    if after[line] != parent { fail :changes_parent(line) }
  }

  written(layout, places, plan)
}

// Returns each line's place, or none for a blank line.
fn places_of(layout: Layout, starts: [Int?], parents: [Int?], plan: Plan) -> List<Place?> {
  spec text = layout.source
  proved require starts == starts_of(text, plan.tab_width) and parents.size == starts.size
  proved require every line, parent in parents { parent == parent_of(starts, line) }
  proved require every start in starts {
    if start is some(column) { 0 <= column <= max_column }
  }

  claim result.size == starts.size
  claim every line, place in result { is_place_of(place, text, line, plan) }

  margin = nesting.margin(starts)
  twins = nesting.twins(starts, margin, plan.old_unit.map(unit => unit.width(plan.tab_width)))
  alignments = alignment.alignments(layout, starts, parents, plan.tab_width)

  var places = List<Place?>()
  places.reserve(starts.size)
  for at, start in starts {
    invariant places.size == at
    invariant every line, place in places { is_place_of(place, text, line, plan) }

    column = start else {
      places.push(none)
      continue
    }

    route = if parents[at] is some(above) and starts[above] is some(edge) {
      proof route_follows_rules(text, at, above, alignments[at], twins[at], plan)
      route_under(above, edge, column, alignments[at], twins[at], plan)
    } else {
      Route { base_line: none, step: measured(column - margin, plan) }
    }

    prove is_route_of(route, text, at, plan)
    base: Int = if route.base_line is some(line) and places[line] is some(earlier) {
      earlier.column
    } else {
      plan.target
    }

    places.push(placed(route, base, plan))
  }

  places
}

// The route of a line in `column`, whose parent is line `above` and starts in column `edge`. One
// level comes before lining up, since a body often starts just after a bracket that's open, and
// several levels come after it. A twin only counts if none of those applies.
fn route_under(
  above: Int,
  edge: Int,
  column: Int,
  lined_up: Alignment?,
  twin: Int?,
  plan: Plan,
) -> Route {
  proved require 0 <= edge < column <= max_column
  proved require if lined_up is some(:after_bracket(lead)) { lead >= 0 }

  distance = column - edge
  by_unit = measured(distance, plan)
  step: Step = match lined_up {
    some(:in_comment) => :columns(distance)
    _ if by_unit is :levels(1) => by_unit

    // A bracket with no tab before it moves just as its line does.
    some(:after_bracket(lead)) if distance <= lead => :columns(distance)
    some(:after_bracket(lead)) => {
      :past_tab(PastTab { lead, rest: column - next_stop(edge + lead, plan.tab_width) })
    }
    none if by_unit is :columns(_) and twin is not none => {
      return Route { base_line: twin, step: :columns(0) }
    }
    none => by_unit
  }

  Route { base_line: above, step }
}

// A step is made of levels if the old unit goes into it evenly.
fn measured(step: Int, plan: Plan) -> Step {
  proved require step >= 0
  claim result.is_sound() and result.level_count() == placing.multiple_of(step, plan)
  claim result is :levels(_) or result == :columns(step)
  claim (result is :levels(1))
    == (plan.old_unit is some(unit) and step == placing.width_of(unit, plan.tab_width))

  old_unit = plan.old_unit else return :columns(step)
  width = old_unit.width(plan.tab_width)
  if step % width == 0 { :levels(step / width) } else { :columns(step) }
}

// Follows a route from column `base`.
fn placed(route: Route, base: Int, plan: Plan) -> Place {
  proved require route.step.is_sound() and 0 <= base <= max_column
  claim result.base_line == route.base_line and result.is_sound(plan)
  claim result.column == route.step.reach(base, plan) and result.distance == result.column - base
  claim result.tabs == if plan.new_unit is :tab { route.step.level_count() } else { none }

  reached = match route.step {
    :levels(count) => i128(base) + i128(count) * plan.new_unit.width(plan.tab_width)
    :columns(count) => i128(base) + count
    :past_tab(PastTab { lead, rest }) => i128(next_stop(base + lead, plan.tab_width)) + rest
  }

  // Even in the widest tabs, no text can reach this far.
  if reached > max_column { panic("the fitted text wouldn't fit in memory") }
  column = Int(reached)
  tabs = if plan.new_unit is :tab and route.step is :levels(count) { some(count) } else { none }
  Place { base_line: route.base_line, column, distance: column - base, tabs }
}

// Each line gets its base line's indentation and then its own step, unless it keeps its tabs. So
// spaces that line it up stay spaces, and it stays lined up at any tab width.
fn written(layout: Layout, places: [Place?], plan: Plan) -> List<Text> {
  spec text = layout.source
  proved require places.size == rows_of(text).size
  proved require every line, place in places { is_place_of(place, text, line, plan) }
  claim result.size == places.size
  claim every indent in result { columns.is_indent(indent) }
  claim every line, found in places {
    if found is some(place) {
      spells_place(result, line, rows_of(text)[line].indent, place, plan)
    }
  }

  var done = List<Text>()
  for at, found in places {
    invariant done.size == at
    invariant every indent in done { columns.is_indent(indent) }
    invariant every line in 0..at {
      if places[line] is some(place) {
        spells_place(done, line, rows_of(text)[line].indent, place, plan)
      }
    }

    place = found else {
      done.push("")
      continue
    }

    if can_keep_tabs(layout.lines[at], place.column, plan) {
      done.push(columns.spelled(place.column, :tabs, plan.tab_width))
      continue
    }

    base = match place.base_line {
      some(line) => done[line]
      none => columns.spelled(plan.target, plan.new_unit.style(), plan.tab_width)
    }

    done.push(extended(base, place.distance, place.tabs, plan.tab_width))
  }

  done
}

// A line of tabs keeps them if it goes to a tab stop, since a build file's command needs its tab.
fn can_keep_tabs(line: Line, column: Int, plan: Plan) -> Bool {
  claim result == placing.keeps_tabs(line.indent, column, plan)

  plan.new_unit is :tab and not line.indent.has(' ') and column % plan.tab_width == 0
}

// Returns `indent` and then `distance` more columns. Those are `tabs` tabs, if they can be tabs and
// no space comes before them.
fn extended(indent: Str, distance: Int, tabs: Int?, tab_width: TabWidth) -> Text {
  proved require columns.is_indent(indent) and distance >= 0
  proved require if tabs is some(count) { count >= 0 and distance == count * tab_width }
  claim columns.is_indent(result) and placing.extends(result, indent, tabs is not none)
  claim columns.column_after(result, tab_width)
    == columns.column_after(indent, tab_width) + distance

  step = if tabs is some(count) and not indent.has(' ') {
    "\t".repeat(count)
  } else {
    " ".repeat(distance)
  }

  longer = indent + step
  proof columns.step_adds_up(longer, indent.size, tab_width)
  longer
}
