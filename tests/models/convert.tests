// Compares `convert` with a plain model.

import indentation { Style }
import ./sketches { Sketch, Width, column_of, moved_to, rows_of, text_of }

test "converting agrees with the model" (sketches: List<Sketch>, style: Style, tab_width: Width) {
  rows = rows_of(sketches)
  expected = rows.map(row => moved_to(row, column_of(row, tab_width), style, tab_width))
  expect indentation.convert(text_of(rows), style, tab_width) == text_of(expected)
}
