// Tries tab widths, distances, units and columns at the ends of their ranges, and just beyond.

import indentation { Column, Distance, FitUnit, TabWidth, Unit, fit, margin, shift }
import sim
import tasks

test "a number from outside can be checked before it's passed" {
  expect TabWidth.of(each(-1, 0, 16_385)) is none
  expect TabWidth.of(each(1, 16_384)) is not none
  expect Distance.of((1 << 48) + 1) is none
  expect Distance.of(each(Int.min_value(), 1 << 48)) is not none
}

// With `--thorough`, some damaged copies of this text can be shifted, and stet notes that the
// result wouldn't fit in memory. README.md leaves that limit to the caller.
test "the farthest shift is refused before anything is written" {
  expect shift("a\nb", :lines(1, 2), 1 << 48, :spaces, 4) fails :changes_parent(1)
}

test "the widest tab works like any other" {
  expect margin("\t\t a", 16_384) == 32_769
  expect shift("\ta", :all, 16_385, :tabs, 16_384) == "\t\t a"
}

test "a unit and a column can be checked before they're passed" {
  expect FitUnit.of(Unit.spaces(each(Int.min_value(), 0, 16_385))) is none
  expect FitUnit.of(each(Unit.tab, :spaces(1), :spaces(16_384))) is not none
  expect Column.of(each(-1, (1 << 48) + 1)) is none
  expect Column.of(each(0, 1 << 48)) is not none
}

test "the widest units work like any others" {
  expect fit("a\n  b", :spaces(16_384), 0, 4, :spaces(1)) == "a\n" + " ".repeat(32_768) + "b"
  expect fit("a\n\t\tb", :tab, 16_384, 16_384, :spaces(16_384)) == "\ta\n\t\t\tb"
}

test "a unit or a column that's out of range is a caller's mistake, even for an empty text" {
  sim.allow_panics(1)
  (new_count, target, old_count) =
    each((0, 0, 2), (16_385, 0, 2), (2, -1, 2), (2, (1 << 48) + 1, 2), (2, 0, 0), (2, 0, 16_385))
  expect tasks.isolated(
    tasks.Limits {},
    () => fit("", :spaces(new_count), target, 4, :spaces(old_count)),
  ) fails tasks.StopReport { .. }
}
