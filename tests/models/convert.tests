// Compares `convert` with a plain model.

import indentation { Style }
import ./lines { column_of, text_of }
import ./sketches { Sketch, Width, moved_to, rows_of }

test "converting agrees with the model" (sketches: List<Sketch>, style: Style, tab_width: Width) {
  rows = rows_of(sketches)
  expected = rows.map(row => moved_to(row, column_of(row, tab_width), style, tab_width))
  expect indentation.convert(text_of(rows), style, tab_width) == text_of(expected)
}
