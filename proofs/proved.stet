// The longer steps in the proofs of proved.stet's promises.

part of proved

proof fn only_tabs_vote_for_a_tab(text: Str, tab_width: TabWidth) {
  require has_only_tabs(text)
  claim detect(text, tab_width) is :clear(:tab) | :missing

  // With only tabs, a line that's indented beyond its parent has more of them.
  rows.every_row_is_well_formed(text)
  prove every row in rows_of(text) {
    row.content.size == 0
      or columns.column_after(row.indent, tab_width) == evidence.tabs_in(row) * tab_width
  } by {
    if row.content.size > 0 { evidence.only_tabs(row.indent, tab_width) }
  }

  prove every vote in votes_of(text, tab_width) { vote == :tab }
}

proof fn what_was_added_is_the_prefix(example: Str, lifted: Str, added: Str, tab_width: TabWidth) {
  spec lines = rows_of(example)

  require is_lifted(example, lifted, added, tab_width)

  claim if starts_of(example, tab_width).has(some(0)) {
    stripping.prefix_of(lifted, tab_width) == some(added.bytes)
  }

  // Unless the example is all blank, it has a line in column 0, which now has just what was added.
  if starts_of(example, tab_width).find(some(0)) is some(top) {
    starts = starts_of(lifted, tab_width)
    prove rows_of(lifted)[top].indent == added.bytes
    prove nesting.margin_of(starts) <= columns.column_after(added, tab_width)

    // A line that has more than that starts further right, so it isn't a least indented one.
    if starts.find(some(nesting.margin_of(starts))) is some(least) {
      rows.every_row_is_well_formed(example)
      prove rows.is_row(lines[least])
      prove rows_of(lifted)[least].indent[..added.size] == added.bytes
      columns.tab_after_cut(rows_of(lifted)[least].indent, added.size, tab_width)
      prove rows_of(lifted)[least].indent == added.bytes
    }

    prove every row in rows_of(lifted) {
      row.content.size == 0 or stripping.can_lose(row.indent, added)
    }

    prove stripping.prefix_of(lifted, tab_width) == some(added.bytes)
  }
}

proof fn every_line_stays(text: Str, plan: Plan) {
  spec before = starts_of(text, plan.tab_width)

  require plan.old_unit is none or plan.old_unit == some(plan.new_unit)
  require plan.target == nesting.margin_of(before)

  claim placing.wanted(text, plan) == before

  prove every line in 0..before.size { placing.wanted(text, plan)[line] == before[line] } by {
    placing.line_stays(text, line, plan)
  }
}

proof fn same_column_takes_the_same_tabs(text: Str, fitted: Str, line: Int, plan: Plan) {
  spec tab_width = plan.tab_width
  spec before = starts_of(text, tab_width)

  require has_only_tabs(text) and plan.new_unit is :tab
  require rows.rows_match(rows_of(text), rows_of(fitted))
  require placing.wanted(text, plan) == before and starts_of(fitted, tab_width) == before
  require 0 <= line < before.size and rows_of(text)[line].content.size > 0
  require placing.is_written(rows_of(fitted).map(row => row.indent), text, line, plan)

  claim rows_of(fitted)[line] == rows_of(text)[line]

  row = rows_of(text)[line]

  // Both indentations are only whitespace, so with no space in either, they're only tabs.
  rows.every_row_is_well_formed(text)
  rows.every_row_is_well_formed(fitted)
  prove rows.is_row(row) and rows.is_row(rows_of(fitted)[line])
  columns.step_adds_up(row.indent, 0, tab_width)
  prove placing.keeps_tabs(row.indent, placing.new_column(text, line, plan), plan)
  prove not rows_of(fitted)[line].indent.has(' ')
  columns.step_adds_up(rows_of(fitted)[line].indent, 0, tab_width)
  prove rows_of(fitted)[line].indent.size == row.indent.size
}
