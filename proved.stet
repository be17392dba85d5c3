// What a caller can count on, whatever the details of the rules. The claims in indentation.stet
// restate those rules, so they'd share a mistake in one. These are about the harm that it would do.
// The longer proofs are in proofs/proved.stet.

part proofs/proved

import ./brackets { heads_a_block }
import ./columns
import ./evidence { follows_anchor, head_of, opens_comment, step_from, vote_of, votes_of }
import ./fitting { Plan }
import ./indentation {
  Column, Distance, FitUnit, Guess, Style, TabWidth, detect, fit, shift, strip_margin,
}
import ./letters { Swap }
import ./nesting { is_left_of, is_under, parent_of }
import ./placing { width_of }
import ./rows { rows_of, starts_of }
import ./shifting
import ./stripping

// ---- Guessing ----

// A line is in the body of a block if its parent closes all its brackets or ends with an opening
// one, and doesn't open a comment.
spec fn is_body(text: Str, line: Int, tab_width: TabWidth) -> Bool {
  0 <= line < rows_of(text).size
    and head_of(text, line, tab_width) is some(head)
    and heads_a_block(head.content)
    and not opens_comment(head.content)
}

pub proof fn a_body_is_never_ignored(text: Str, line: Int, tab_width: TabWidth) {
  require is_body(text, line, tab_width)
  claim vote_of(text, line, tab_width) is not none
  claim detect(text, tab_width) is not :missing

  evidence.vote_is_counted(text, line, tab_width)
}

pub proof fn bodies_in_both_styles_are_mixed(text: Str, one: Int, other: Int, tab_width: TabWidth) {
  require is_body(text, one, tab_width) and rows_of(text)[one].indent.has('\t')
  require is_body(text, other, tab_width) and rows_of(text)[other].indent.starts_with(" ")
  claim detect(text, tab_width) is :mixed(_)

  a_body_is_never_ignored(text, one, tab_width)
  a_body_is_never_ignored(text, other, tab_width)
}

pub proof fn a_unit_is_never_made_up(text: Str, tab_width: TabWidth) {
  claim if detect(text, tab_width) is :clear(:tab) | :mixed(:tab) {
    any row in rows_of(text) { row.content.size > 0 and row.indent.has('\t') }
  }

  claim if detect(text, tab_width) is :clear(:spaces(count)) | :mixed(:spaces(count)) {
    count > 0 and any line, row in rows_of(text) {
      head_of(text, line, tab_width) is some(head) and step_from(head, row, tab_width) == count
    }
  }

  if detect(text, tab_width) is :clear(unit) | :mixed(unit) {
    voter = evidence.voter_for(text, unit, tab_width)
    evidence.tabs_are_counted(rows_of(text)[voter])
  }
}

// An editor sets its indent width from a clear guess.
pub proof fn a_clear_unit_is_never_wide(text: Str, tab_width: TabWidth) {
  claim if detect(text, tab_width) is :clear(:spaces(count)) { 1 <= count <= 8 }

  a_unit_is_never_made_up(text, tab_width)
}

pub proof fn steady_spaces_are_the_unit(text: Str, body: Int, count: Int, tab_width: TabWidth) {
  require is_body(text, body, tab_width)
  require every row in rows_of(text) { row.content.size == 0 or not row.indent.has('\t') }
  require every line, row in rows_of(text) {
    if head_of(text, line, tab_width) is some(head) { step_from(head, row, tab_width) == count }
  }

  claim if count <= 8 { detect(text, tab_width) == :clear(:spaces(count)) }
  claim if count > 8 { detect(text, tab_width) == :mixed(:spaces(count)) }

  a_body_is_never_ignored(text, body, tab_width)
  prove every row in rows_of(text) { row.content.size == 0 or evidence.tabs_in(row) == 0 }
  prove every vote in votes_of(text, tab_width) { vote == :spaces(count) }
}

// Holds if the text is indented only with tabs.
spec fn has_only_tabs(text: Str) -> Bool {
  every row in rows_of(text) { row.content.size == 0 or not row.indent.has(' ') }
}

pub proof fn only_tabs_are_clear(text: Str, body: Int, tab_width: TabWidth) {
  require is_body(text, body, tab_width)
  require has_only_tabs(text)
  claim detect(text, tab_width) == :clear(:tab)

  a_body_is_never_ignored(text, body, tab_width)
  only_tabs_vote_for_a_tab(text, tab_width)
}

pub proof fn a_letter_never_changes_the_guess(
  one: Str,
  other: Str,
  swap: Swap,
  tab_width: TabWidth,
) {
  require swap.is_valid() and one.bytes == swap.one() and other.bytes == swap.other()
  claim detect(one, tab_width) == detect(other, tab_width)

  letters.evidence_is_alike(swap, one, other, tab_width)
}

// ---- Stripping ----

// Holds if `lifted` is `example` with `added` put before each line's indentation. The example has
// no margin, and no non-blank line of it begins with a space.
spec fn is_lifted(example: Str, lifted: Str, added: Str, tab_width: TabWidth) -> Bool {
  lines = rows_of(example)
  nesting.margin_of(starts_of(example, tab_width)) == 0
    and (every row in lines { row.content.size == 0 or not row.indent.starts_with(" ") })
    and rows.rows_match(lines, rows_of(lifted))
    and every at, row in lines {
      row.content.size == 0 or rows_of(lifted)[at].indent == added.bytes + row.indent
    }
}

// Whatever whitespace was put before each line of an example in tabs, as in a comment, a strip
// gives the example's own indentation back.
pub proof fn a_lifted_example_keeps_its_tabs(
  example: Str,
  lifted: Str,
  added: Str,
  tab_width: TabWidth,
) {
  require is_lifted(example, lifted, added, tab_width)
  claim if strip_margin(lifted, tab_width) returns stripped {
    every at, row in rows_of(example) { row.content.size == 0 or rows_of(stripped)[at] == row }
  }

  what_was_added_is_the_prefix(example, lifted, added, tab_width)
}

// ---- Shifting ----

// An editor can always indent a whole text, or take off as much as its margin.
pub proof fn a_whole_text_can_move(
  text: Str,
  distance: Distance,
  style: Style,
  tab_width: TabWidth,
) {
  spec before = starts_of(text, tab_width)

  require distance >= -nesting.margin_of(before)

  claim shift(text, :all, distance, style, tab_width) succeeds

  nesting.moving_all_keeps_parents(before, shifting.moved_by(before, :all, distance), distance)
}

// What's nested under a line is just its children, their children and so on. So a block never
// leaves a descendant behind, or takes a line from another parent.
pub proof fn a_block_is_a_line_and_its_descendants(starts: [Int?], head: Int, line: Int) {
  require 0 <= head < starts.size and 0 <= line < starts.size and starts[line] is not none
  claim is_under(starts, head, line)
    == (parent_of(starts, line) is some(parent)
      and (parent == head or is_under(starts, head, parent)))
}

// ---- Fitting ----

// Holds if `unit` is the one that's given, or none is and it's clearly guessed.
spec fn is_old_unit(unit: FitUnit, given: FitUnit?, guess: Guess) -> Bool {
  given == some(unit) or (given is none and guess == :clear(unit))
}

// A block's body is still a body, one level in, whatever brackets are open above it.
pub proof fn one_old_unit_becomes_one_new_unit(
  text: Str,
  line: Int,
  old_unit: FitUnit,
  given: FitUnit?,
  new_unit: FitUnit,
  target: Column,
  tab_width: TabWidth,
) {
  require is_old_unit(old_unit, given, detect(text, tab_width))
  require 0 <= line < rows_of(text).size
  require head_of(text, line, tab_width) is some(head)
    and not opens_comment(head.content)
    and step_from(head, rows_of(text)[line], tab_width) == width_of(old_unit, tab_width)
  claim if fit(text, new_unit, target, tab_width, given) returns fitted {
    head_of(fitted, line, tab_width) is some(head)
      and step_from(head, rows_of(fitted)[line], tab_width) == width_of(new_unit, tab_width)
  }

  if parent_of(starts_of(text, tab_width), line) is some(above) {
    placing.child_is_placed(text, line, above, Plan { old_unit, new_unit, target, tab_width })
  }
}

// Fitting a text to what it already is does no harm.
pub proof fn a_text_fits_its_own_margin_and_unit(
  text: Str,
  unit: FitUnit,
  given: FitUnit?,
  target: Column,
  tab_width: TabWidth,
) {
  spec before = starts_of(text, tab_width)

  require target == nesting.margin_of(before)
  require is_old_unit(unit, given, detect(text, tab_width))

  claim not (fit(text, unit, target, tab_width, given) fails _)
  claim if fit(text, unit, target, tab_width, given) returns fitted {
    starts_of(fitted, tab_width) == before
  }

  plan = Plan { old_unit: unit, new_unit: unit, target, tab_width }
  every_line_stays(text, plan)
}

// Fitting a text of tabs to a tab changes none of its non-blank lines, whatever they hold.
pub proof fn a_text_of_tabs_keeps_them(
  text: Str,
  given: FitUnit?,
  target: Column,
  tab_width: TabWidth,
) {
  require has_only_tabs(text)
  require target == nesting.margin_of(starts_of(text, tab_width))
  require given is none or given == some(:tab)

  claim not (fit(text, :tab, target, tab_width, given) fails _)
  claim if fit(text, :tab, target, tab_width, given) returns fitted {
    every at, row in rows_of(text) { row.content.size == 0 or rows_of(fitted)[at] == row }
  }

  only_tabs_vote_for_a_tab(text, tab_width)
  plan = Plan {
    old_unit: placing.old_unit_of(given, detect(text, tab_width)),
    new_unit: :tab,
    target,
    tab_width,
  }

  every_line_stays(text, plan)
  if fit(text, :tab, target, tab_width, given) returns fitted {
    prove every at, row in rows_of(text) {
      row.content.size == 0 or rows_of(fitted)[at] == row
    } by {
      if row.content.size > 0 { same_column_takes_the_same_tabs(text, fitted, at, plan) }
    }
  }
}

// A paste lands where it was asked to.
pub proof fn the_least_indented_lines_start_at_the_target(
  text: Str,
  line: Int,
  given: FitUnit?,
  new_unit: FitUnit,
  target: Column,
  tab_width: TabWidth,
) {
  spec before = starts_of(text, tab_width)

  require 0 <= line < before.size and before[line] == some(nesting.margin_of(before))

  claim if fit(text, new_unit, target, tab_width, given) returns fitted {
    starts_of(fitted, tab_width)[line] == some(target)
  }

  old_unit = placing.old_unit_of(given, detect(text, tab_width))
  placing.margin_goes_to_target(text, line, Plan { old_unit, new_unit, target, tab_width })
}

spec fn is_lined_up(text: Str, line: Int, tab_width: TabWidth) -> Bool {
  row = rows_of(text).get(line) else return false
  head = head_of(text, line, tab_width) else return false
  column = columns.column_after(row.indent, tab_width)
  follows_anchor(column, columns.column_after(head.indent, tab_width), head.content, tab_width)
}

// An argument that was lined up still is, unless it's taken for a level.
pub proof fn a_lined_up_line_stays_lined_up(
  text: Str,
  line: Int,
  given: FitUnit?,
  new_unit: FitUnit,
  target: Column,
  tab_width: TabWidth,
) {
  require is_lined_up(text, line, tab_width)
  require head_of(text, line, tab_width) is some(head)
    and not opens_comment(head.content)
    and not (placing.old_unit_of(given, detect(text, tab_width)) is some(unit)
      and step_from(head, rows_of(text)[line], tab_width) == width_of(unit, tab_width))
  claim if fit(text, new_unit, target, tab_width, given) returns fitted {
    is_lined_up(fitted, line, tab_width)
  }

  old_unit = placing.old_unit_of(given, detect(text, tab_width))
  if parent_of(starts_of(text, tab_width), line) is some(above) {
    placing.child_is_placed(text, line, above, Plan { old_unit, new_unit, target, tab_width })
  }
}

// Holds if `line` starts a whole number of units beyond the margin.
spec fn is_even(text: Str, line: Int, unit: FitUnit, tab_width: TabWidth) -> Bool {
  starts = starts_of(text, tab_width)
  starts.get(line) is some(some(column))
    and (column - nesting.margin_of(starts)) % width_of(unit, tab_width) == 0
}

// Two statements of a block stay in one column, whatever oddly indented lines come between them.
pub proof fn level_lines_stay_level(
  text: Str,
  twin: Int,
  line: Int,
  old_unit: FitUnit,
  given: FitUnit?,
  new_unit: FitUnit,
  target: Column,
  tab_width: TabWidth,
) {
  spec before = starts_of(text, tab_width)

  require is_old_unit(old_unit, given, detect(text, tab_width))
  require 0 <= twin < line < before.size and before[twin] == before[line]
  require is_even(text, line, old_unit, tab_width)
  require every between in twin + 1..line {
    not is_even(text, between, old_unit, tab_width) or is_left_of(before[line], before[between])
  }

  require not is_lined_up(text, line, tab_width)
  require not (head_of(text, line, tab_width) is some(head) and opens_comment(head.content))

  claim if fit(text, new_unit, target, tab_width, given) returns fitted {
    starts_of(fitted, tab_width)[line] == starts_of(fitted, tab_width)[twin]
  }

  plan = Plan { old_unit, new_unit, target, tab_width }
  prove nesting.twin_of(before, line, placing.old_width(plan)) == some(twin)
  placing.twins_stay_level(text, twin, line, plan)
}

// ---- Blank lines, in a strip or a fit ----

// A linter would flag such a line.
spec fn has_stray_whitespace(text: Str) -> Bool {
  any row in rows_of(text) { row.content.size == 0 and row.indent.size > 0 }
}

// The exception for a blank line between a CR and an LF only arises in a text that has both.
pub proof fn no_stray_whitespace_is_left(
  text: Str,
  given: FitUnit?,
  new_unit: FitUnit,
  target: Column,
  tab_width: TabWidth,
) {
  spec endings = rows_of(text).map(row => row.ending)

  require not (endings.has(['\r']) and endings.has(['\n']))

  claim if strip_margin(text, tab_width) returns stripped { not has_stray_whitespace(stripped) }
  claim if fit(text, new_unit, target, tab_width, given) returns fitted {
    not has_stray_whitespace(fitted)
  }
}
