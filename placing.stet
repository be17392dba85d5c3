// Says where a fit puts each line and how it's written, in the terms that claims use. None of this
// is ever run.

part proofs/placing

import ./brackets { is_anchor }
import ./columns { TabWidth, column_after, column_reached }
import ./evidence { follows_anchor, opens_comment }
import ./fitting { FitUnit, Plan }
import ./guessing { Guess, Unit }
import ./nesting { margin_of, parent_of, twin_of }
import ./rows { Row, rows_of, starts_of }

pub spec fn width_of(unit: Unit, tab_width: TabWidth) -> Int {
  if unit is :spaces(count) { count } else { tab_width }
}

// The old unit is the one that's given, or else a clear guess.
pub spec fn old_unit_of(given: FitUnit?, guess: Guess) -> FitUnit? {
  given else if guess is :clear(unit) { FitUnit.of(unit) } else { none }
}

pub spec fn old_width(plan: Plan) -> nesting.UnitWidth? {
  if plan.old_unit is some(unit) { width_of(unit, plan.tab_width) } else { none }
}

// How many old units there are in `step`, if they go into it evenly.
pub spec fn multiple_of(step: Int, plan: Plan) -> Int? {
  unit = plan.old_unit else return none
  width = width_of(unit, plan.tab_width)
  if step % width == 0 { step / width } else { none }
}

// How many levels a line in `column` is beyond a parent that has `content` and begins in column
// `start`. It's none if the step isn't made of levels.
pub spec fn levels_under(content: [u8], start: Int, column: Int, plan: Plan) -> Int? {
  if opens_comment(content) { return none }
  if plan.old_unit is some(unit) and column - start == width_of(unit, plan.tab_width) { return 1 }
  if follows_anchor(column, start, content, plan.tab_width) { return none }
  multiple_of(column - start, plan)
}

// The place in `content` of the anchor that `column` is the next one after.
pub spec fn anchor_before(column: Int, start: Int, content: [u8], tab_width: TabWidth) -> Int? {
  claim (result is not none) == follows_anchor(column, start, content, tab_width)
  claim if result is some(at) {
    is_anchor(content, at) and column == column_reached(start, content[..at], tab_width) + 1
  }

  range_list(0, content.size).find_where(at => {
    is_anchor(content, at) and column == column_reached(start, content[..at], tab_width) + 1
  })
}

// Where that line goes if its parent goes to column `base`.
pub spec fn column_under(content: [u8], start: Int, column: Int, base: Int, plan: Plan) -> Int {
  if levels_under(content, start, column, plan) is some(count) {
    return base + count * width_of(plan.new_unit, plan.tab_width)
  }

  if not opens_comment(content)
      and anchor_before(column, start, content, plan.tab_width) is some(at) {
    return column_reached(base, content[..at], plan.tab_width) + 1
  }

  base + column - start
}

pub spec fn old_column(text: Str, line: Int, plan: Plan) -> Int {
  require 0 <= line < rows_of(text).size

  column_after(rows_of(text)[line].indent, plan.tab_width)
}

// How many levels a non-blank line's step is, if it's made of levels.
pub spec fn levels_of(text: Str, line: Int, plan: Plan) -> Int? {
  require 0 <= line < rows_of(text).size

  starts = starts_of(text, plan.tab_width)
  column = old_column(text, line, plan)
  above = parent_of(starts, line) else return multiple_of(column - margin_of(starts), plan)
  levels_under(rows_of(text)[above].content, old_column(text, above, plan), column, plan)
}

// Holds if none of the rules that come before the twin's applies to a line in `column`.
pub spec fn is_left_to_twin(content: [u8], start: Int, column: Int, plan: Plan) -> Bool {
  not opens_comment(content)
    and not follows_anchor(column, start, content, plan.tab_width)
    and multiple_of(column - start, plan) is none
}

// The twin that a line takes its indentation from, if it does. An even line with no parent doesn't,
// since its step is made of levels.
pub spec fn followed_twin(text: Str, line: Int, plan: Plan) -> Int? {
  require 0 <= line < rows_of(text).size
  claim if result is some(twin) { 0 <= twin < line and rows_of(text)[twin].content.size > 0 }

  above = parent_of(starts_of(text, plan.tab_width), line) else return none
  start = old_column(text, above, plan)
  if is_left_to_twin(rows_of(text)[above].content, start, old_column(text, line, plan), plan) {
    twin_of(starts_of(text, plan.tab_width), line, old_width(plan))
  } else {
    none
  }
}

// The line that a line is placed from, which is the twin that it follows or else its parent.
pub spec fn base_line(text: Str, line: Int, plan: Plan) -> Int? {
  require 0 <= line < rows_of(text).size
  claim if result is some(at) { 0 <= at < line and rows_of(text)[at].content.size > 0 }

  followed_twin(text, line, plan) else parent_of(starts_of(text, plan.tab_width), line)
}

// Where a non-blank line goes if it's placed from column `base`.
pub spec fn column_from(base: Int, text: Str, line: Int, plan: Plan) -> Int {
  require 0 <= line < rows_of(text).size

  starts = starts_of(text, plan.tab_width)
  column = old_column(text, line, plan)
  if followed_twin(text, line, plan) is not none {
    base
  } else if parent_of(starts, line) is some(above) {
    column_under(rows_of(text)[above].content, old_column(text, above, plan), column, base, plan)
  } else if levels_of(text, line, plan) is some(count) {
    base + count * width_of(plan.new_unit, plan.tab_width)
  } else {
    base + column - margin_of(starts)
  }
}

// A non-blank line is placed from its base line's new column, or from the target if it has none.
pub spec fn new_column(text: Str, line: Int, plan: Plan) -> Int {
  require 0 <= line < rows_of(text).size
  decreases line

  earlier = base_line(text, line, plan)
  base = if earlier is some(at) { new_column(text, at, plan) } else { plan.target }
  column_from(base, text, line, plan)
}

// The columns that a fit asks for, whether or not they're allowed.
pub spec fn wanted(text: Str, plan: Plan) -> [Int?] {
  range_list(0, rows_of(text).size).map(line => {
    if rows_of(text)[line].content.size == 0 { none } else { some(new_column(text, line, plan)) }
  })
}

pub spec fn target_indent(plan: Plan) -> [u8] {
  tabs = if plan.new_unit is :tab { plan.target / plan.tab_width } else { 0 }
  repeated_byte('\t', tabs) + repeated_byte(' ', plan.target - tabs * plan.tab_width)
}

// Holds if `indent` is `base` and then a step. The step is all tabs if it can be tabs and no space
// comes before it, and otherwise it's all spaces.
pub spec fn extends(indent: [u8], base: [u8], can_be_tabs: Bool) -> Bool {
  byte: u8 = if can_be_tabs and not base.has(' ') { '\t' } else { ' ' }
  base.size <= indent.size and indent == base + repeated_byte(byte, indent.size - base.size)
}

// Holds if a line that was indented with `old_indent`, and goes to `column`, is written with tabs
// alone whatever its step is.
pub spec fn keeps_tabs(old_indent: [u8], column: Int, plan: Plan) -> Bool {
  plan.new_unit is :tab and not old_indent.has(' ') and column % plan.tab_width == 0
}

// Holds if a non-blank line keeps its tabs, or else has its base line's indentation, or the
// target's, and then its own step. Where it goes decides how long that is.
pub spec fn is_written(indents: [[u8]], text: Str, line: Int, plan: Plan) -> Bool {
  require 0 <= line < rows_of(text).size and indents.size == rows_of(text).size

  if keeps_tabs(rows_of(text)[line].indent, new_column(text, line, plan), plan) {
    return not indents[line].has(' ')
  }

  base = if base_line(text, line, plan) is some(at) { indents[at] } else { target_indent(plan) }
  extends(indents[line], base, plan.new_unit is :tab and levels_of(text, line, plan) is not none)
}
