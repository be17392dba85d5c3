// Compares `parents` with a plain search back from each line.

import indentation
import ./lines { parents_of, text_of }
import ./sketches { Sketch, Width, rows_of }

test "parents agree with the model" (sketches: List<Sketch>, tab_width: Width) {
  rows = rows_of(sketches)
  expect indentation.parents(text_of(rows), tab_width) == parents_of(rows, tab_width)
}
