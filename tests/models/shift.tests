// Compares `shift` with a plain model, in which a block is a line's descendants.

import indentation { Block, Refusal, Style }
import sim
import ./lines { Row, column_of, first_with_new_parent, parent_of, text_of }
import ./sketches { Content, Gap, Sketch, Width, moved_to, rows_of }

type Small = Int where -9 <= it <= 9

fn descends_from(rows: [Row], line: Int, head: Int, tab_width: Int) -> Bool {
  parent = parent_of(rows, line, tab_width) else return false
  parent == head or descends_from(rows, parent, head, tab_width)
}

fn shifted(rows: [Row], block: Block, distance: Int, style: Style, tab_width: Int) -> Text {
  var after = copy rows
  for line, row in rows {
    is_picked = match block {
      :all => true
      :lines(start, end) => start <= line < end
      :headed_by(head) => line == head or descends_from(rows, line, head, tab_width)
      :body_of(head) => descends_from(rows, line, head, tab_width)
    }

    if not is_picked or row.content == "" or distance == 0 { continue }
    column = column_of(row, tab_width) + distance
    if column < 0 { fail Refusal.past_left_edge(line) }
    after[line] = moved_to(row, column, style, tab_width)
  }

  if first_with_new_parent(rows, after, tab_width) is some(line) {
    fail Refusal.changes_parent(line)
  }

  text_of(after)
}

fn expect_same_shift(rows: [Row], block: Block, distance: Small, style: Style, tab_width: Width) {
  text = text_of(rows)
  expected = shifted(rows, block, distance, style, tab_width) catch refusal { "refused: {refusal}" }
  actual = indentation.shift(text, block, distance, style, tab_width) catch refusal {
    "refused: {refusal}"
  }

  expect actual == expected
}

test "shifting agrees with the model" (
  sketches: List<Sketch>,
  distance: Small,
  style: Style,
  tab_width: Width,
) {
  rows = rows_of(sketches)
  line = Sim.below(rows.size)
  end = line + Sim.below(rows.size - line + 1)
  for block in [Block.all, :lines(line, end), :headed_by(line), :body_of(line)] {
    expect_same_shift(rows, block, distance, style, tab_width)
  }
}

test "every shift of four lines in three columns agrees with the model" {
  for shape in 0..256 {
    // Each digit in base 4 is a line's column, and 3 makes it blank.
    rows = rows_of(List.filled_by(4, line => {
      digit = shape / 4.pow(line) % 4
      content: Content = if digit == 3 { :blank } else { :word }
      Sketch { gaps: List.filled(digit, Gap.space), content, ending: :lf }
    }))

    for distance in -2..=2 {
      for line in 0..4 {
        expect_same_shift(rows, :headed_by(line), distance, :spaces, 2)
        expect_same_shift(rows, :body_of(line), distance, :spaces, 2)
        for end in line..=4 {
          expect_same_shift(rows, :lines(line, end), distance, :tabs, 2)
        }
      }
    }
  }
}
