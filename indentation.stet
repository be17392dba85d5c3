// Detects a text's indent unit, strips margins, shifts blocks, converts between tabs and spaces and
// fits a text to another unit.
//
// Only the tabs and spaces at the start of a line ever change. Stripping and fitting empty blank
// lines, and converting and shifting leave them as they are. Lines end with LF, CR LF or CR. Lines
// and columns are counted from 0.

pub module

must only panic explicitly

import ./columns { is_written_in }
import ./evidence
import ./fitting
import ./guessing
import ./layout { Layout }
import ./nesting { nest_alike }
import ./placing
import ./rows { differ_only_in_indents, empties_blanks, keeps_blanks, rows_of, starts_of }
import ./shifting
import ./stripping

// The distance between tab stops, from 1 to 16,384 columns.
pub type TabWidth = columns.TabWidth

// Either `:tabs`, which pads with spaces after the last tab that fits, or `:spaces`.
pub type Style = columns.Style

// One level of indentation, `:tab` or `:spaces(count)`. Its `style()` and `width(tab_width)` are
// what `shift` needs to move a block by one level.
pub type Unit = guessing.Unit

// What a text shows of its unit:
// - `:clear(unit)` if at least three quarters of the evidence agrees on a tab or on at most 8
//   spaces, and the styles aren't mixed.
// - `:mixed(unit)` otherwise, with the unit that has the most evidence.
// - `:missing` if there's no evidence at all.
pub type Guess = guessing.Guess

// The lines that a shift moves:
// - `:all` is the whole text.
// - `:lines(start, end)` is the lines from `start` up to, but not including, `end`.
// - `:headed_by(line)` is a line and everything that's nested under it.
// - `:body_of(line)` is everything that's nested under a line, without the line itself.
pub type Block = shifting.Block

// Columns to the right, or to the left if it's negative.
pub type Distance = shifting.Distance

// Why a shift was refused: `:no_such_block`, `:past_left_edge(line)` or `:changes_parent(line)`.
pub type Refusal = shifting.Refusal

// A unit that a fit takes, which is `:tab` or from 1 to 16,384 spaces.
pub type FitUnit = fitting.FitUnit

// Where a fit puts the least indented lines, from column 0 to 2^48.
pub type Column = fitting.Column

// Why a fit was refused: `:mixed_guess(unit)` or `:changes_parent(line)`.
pub type FitRefusal = fitting.Refusal

// Guesses the text's indent unit, from how far its lines are indented beyond their parents.
pub fn detect(text: Str, tab_width: TabWidth) -> Guess {
  claim terminates
  claim guessing.is_verdict(
    result,
    evidence.votes_of(text, tab_width),
    evidence.mixes_styles(text, tab_width),
  )

  guessing.guess(Layout.of(text), tab_width)
}

// Rewrites the indentation in `style`. Every line still starts in the same column.
pub fn convert(text: Str, style: Style, tab_width: TabWidth) -> Text {
  claim terminates
  claim differ_only_in_indents(text, result)
  claim keeps_blanks(rows_of(text), rows_of(result))
  claim starts_of(result, tab_width) == starts_of(text, tab_width)
  claim nest_alike(starts_of(text, tab_width), starts_of(result, tab_width))
  claim every row in rows_of(result) {
    row.content.size == 0 or is_written_in(row.indent, style, tab_width)
  }

  layout = Layout.of(text)
  indents: List<Text> = layout.lines.map(line => {
    if line.is_blank() { return "" }
    columns.spelled(columns.width(line.indent, tab_width), style, tab_width)
  })

  layout.with_indents(indents, :keep)
}

// Returns each line's parent, which is the nearest earlier non-blank line that's indented less. A
// blank line has none.
pub fn parents(text: Str, tab_width: TabWidth) -> List<Int?> {
  spec starts = starts_of(text, tab_width)
  claim terminates
  claim result.size == starts.size
  claim every line in 0..starts.size { nesting.is_parent(starts, line, result[line]) }

  nesting.parents(Layout.of(text).columns(tab_width))
}

// Returns the number of columns that every non-blank line is indented by.
pub fn margin(text: Str, tab_width: TabWidth) -> Int {
  claim terminates
  claim result == nesting.margin_of(starts_of(text, tab_width))

  nesting.margin(Layout.of(text).columns(tab_width))
}

// Removes the margin, so that the least indented lines start in column 0. If every non-blank line
// begins with the same characters as those do, and none has a space next, it removes just those
// characters. Otherwise it moves every non-blank line left by the margin. Blank lines are emptied,
// except where that would join a CR and an LF into one line ending.
pub fn strip_margin(text: Str, tab_width: TabWidth) -> Text {
  spec before = starts_of(text, tab_width)
  spec after = starts_of(result, tab_width)
  spec prefix = stripping.prefix_of(text, tab_width)
  claim terminates
  claim differ_only_in_indents(text, result)
  claim empties_blanks(rows_of(text), rows_of(result))
  claim every at, start in before {
    if start is some(column) {
      after[at] == some(
        stripping.new_column(column, nesting.margin_of(before), prefix is not none, tab_width)
      )
    }
  }

  claim nest_alike(before, after) by { nesting.keeping_order_keeps_parents(before, after) }

  claim nesting.margin_of(after) == 0

  // With no margin, only blank lines change. If those are empty already, nothing does.
  claim every at, row in rows_of(text) {
    if nesting.margin_of(before) == 0 and row.content.size > 0 { rows_of(result)[at] == row }
  }

  claim if nesting.margin_of(before) == 0 and empties_blanks(rows_of(text), rows_of(text)) {
    result == text
  } by {
    prove rows_of(result) == rows_of(text)
    rows.rows_decide_text(result, text)
  }

  claim every at, row in rows_of(text) {
    row.content.size == 0
      or stripping.is_left_from(
        rows_of(result)[at].indent,
        row.indent,
        nesting.margin_of(before),
        prefix,
        tab_width,
      )
  }

  // Indentation is only ever rewritten if it has a tab, and the margin ends between tab stops.
  claim every at, row in rows_of(text) {
    if nesting.margin_of(before) % tab_width == 0 or not row.indent.has('\t') {
      row.indent.ends_with(rows_of(result)[at].indent)
    }
  }

  layout = Layout.of(text)
  layout.with_indents(stripping.indents(layout, tab_width), :empty)
}

pub proof fn stripping_twice_is_stripping_once(text: Str, tab_width: TabWidth) {
  claim if strip_margin(text, tab_width) returns once {
    if strip_margin(once, tab_width) returns twice { twice == once }
  }
}

// Moves the block's non-blank lines by `distance` columns, and writes their indentation in `style`.
// It's refused if a line would pass the left edge, or if any line's parent would change.
pub fn shift(text: Str, block: Block, distance: Distance, style: Style, tab_width: TabWidth) -> Text
    fails Refusal {
  spec before = starts_of(text, tab_width)
  claim terminates
  claim succeeds == shifting.is_allowed(before, block, distance)
  claim if fails refusal { shifting.is_reason(refusal, before, block, distance) }
  claim if succeeds { differ_only_in_indents(text, result) }
  claim if succeeds { keeps_blanks(rows_of(text), rows_of(result)) }
  claim if succeeds {
    starts_of(result, tab_width) == shifting.moved_by(before, block, distance)
  }

  claim if succeeds { nest_alike(before, starts_of(result, tab_width)) }
  claim if succeeds {
    every at, row in rows_of(result) {
      if before[at] is none or distance == 0 or not shifting.picks(block, before, at) {
        row == rows_of(text)[at]
      } else {
        is_written_in(row.indent, style, tab_width)
      }
    }
  }

  layout = Layout.of(text)
  starts = layout.columns(tab_width)
  moved = shifting.shifted(starts, block, distance)
  indents: List<Text> = List.filled_by(moved.size, at => {
    if moved[at] is some(column) and moved[at] != starts[at] {
      columns.spelled(column, style, tab_width)
    } else {
      layout.lines[at].indent
    }
  })

  layout.with_indents(indents, :keep)
}

// Re-indents the text by `new_unit`, with its least indented lines in column `target`. The old unit
// is guessed unless it's given. It's refused if that guess is mixed, or if any line's parent would
// change. Blank lines are emptied, as in `strip_margin`.
pub fn fit(
  text: Str,
  new_unit: FitUnit,
  target: Column,
  tab_width: TabWidth,
  old_unit: FitUnit? = none,
) -> Text fails FitRefusal {
  spec guess = detect(text, tab_width)
  spec is_unclear = old_unit is none and guess is :mixed(_)
  spec asked = fitting.Plan {
    old_unit: placing.old_unit_of(old_unit, guess),
    new_unit,
    target,
    tab_width,
  }

  spec before = starts_of(text, tab_width)
  spec wanted = placing.wanted(text, asked)
  claim terminates
  claim succeeds == (not is_unclear and nest_alike(before, wanted))
  claim if fails refusal {
    match refusal {
      :mixed_guess(unit) => is_unclear and guess == :mixed(unit)
      :changes_parent(line) => not is_unclear and nesting.is_first_change(before, wanted, line)
    }
  }

  claim if succeeds { differ_only_in_indents(text, result) }
  claim if succeeds { empties_blanks(rows_of(text), rows_of(result)) }
  claim if succeeds { starts_of(result, tab_width) == wanted }
  claim if succeeds { nest_alike(before, starts_of(result, tab_width)) }
  claim if succeeds {
    every at, start in before {
      start is none or placing.is_written(rows_of(result).map(row => row.indent), text, at, asked)
    }
  }

  layout = Layout.of(text)
  plan = fitting.Plan {
    old_unit: old_unit else fitting.guessed_unit(layout, tab_width),
    new_unit,
    target,
    tab_width,
  }

  layout.with_indents(fitting.indents(layout, plan), :empty)
}
