# Notes

## Rules that must always hold
- Nothing in my text changes but the whitespace at the start of its lines. Line endings stay as they
  were.
- Every line has the same parent after an operation as it had before.
- A shift moves the lines that I picked by just the distance that I asked for, and no others. If
  that would change a parent or pass the left edge it's refused, and otherwise it goes through.
- Converting between tabs and spaces leaves every line in the column where it started.
- Stripping a margin takes off all of it, so stripping again changes nothing.
- A clear guess is a tab or at most 8 spaces, and never comes from mixed or missing evidence.
  Evidence means the lines that the guess doesn't ignore.
- A block's body is evidence for the guess when its heading line closes all its brackets or ends
  with an opening one, unless that line opens a comment.
- Putting one letter in place of another, accented or not, never changes the guess.
- After a fit, a line that was one old unit beyond its parent is one new unit beyond it, unless that
  parent opens a comment.
- After a fit, a line starts in the same column as its twin, unless it was lined up or its parent
  opens a comment.
- Fitting a text at its own margin, with the same old and new unit, is never refused and leaves
  every non-blank line in its column. A text that's indented only with tabs, fitted there to a tab,
  keeps every non-blank line just as it was, whether the old unit is guessed or given as a tab.

## Other rules
- A fit rewrites every non-blank line's indentation, even if the line stays in its column.
