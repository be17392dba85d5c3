# Notes

## Open questions
- **Should a fit be refused if it moves a block's first line out of that block?** That line has no
  twin, so after an oddly indented comment it keeps its step from the comment. From 4 spaces to 8,
  `"a:\n    b:\n  # x\n        c\n"` gets both `b:` and `c` in column 8, which Python rejects. Every
  parent is kept, so today it goes through. Refusing it would take a rule that even lines also keep
  their parents among themselves.

## Rules that must always hold
1. Nothing in my text changes but the whitespace at the start of its lines. Line endings stay as
   they were.
2. Every line has the same parent after an operation as it had before.
3. A shift moves the lines that I picked by just the distance that I asked for, and no others. If
   that would change a parent or pass the left edge it's refused, and otherwise it goes through.
4. Converting between tabs and spaces leaves every line in the column where it started.
5. Stripping a margin takes off all of it, so stripping again changes nothing.
6. A guess never passes off mixed or missing evidence as a clear answer. Evidence means the lines
   that the rule doesn't ignore.
7. A block's body is evidence for the guess when its heading line closes all its brackets or ends
   with an opening one, unless that line opens a comment.
8. Putting one letter in place of another, accented or not, never changes the guess.
9. A clear guess is a tab or at most 8 spaces.
10. After a fit, a line that was one old unit beyond its parent is one new unit beyond it, unless
    that parent opens a comment.
11. Fitting a text at its own margin, with the same old and new unit, is never refused and leaves
    every non-blank line in its column.
12. After a fit, a line starts in the same column as its twin, unless it was lined up or its parent
    opens a comment.
13. A text that's indented only with tabs, fitted to a tab at its own margin, keeps every non-blank
    line as it was, whether the old unit is guessed or given as a tab.

## Other rules
- A strip or a fit empties a blank line whatever the margin or the target is, and even if no other
  line moves. It does so in a comment, on the first or last line, and in a text that's all blank.
  The one exception is a blank line between a lone CR and an LF, which keeps all its whitespace.
- Stripping a text that has no prefix keeps the rest of a line's indentation as it was written, when
  that still has the right width. Otherwise the line had a tab, and it's rewritten in tabs padded
  with spaces.
- A shift that would nest a line under its sibling is refused, though an editor's Tab key allows it.
- A refusal names the first line at fault. If a shift would both pass the left edge and change a
  parent, it's refused for the edge.
- In a guess, a tie goes to the unit that comes first in the text.
- A fit rewrites every non-blank line's indentation, even if the line stays in its column.
- A fit that's refused for a mixed guess carries the guess's unit as it is, even if that's more than
  the 16,384 spaces that a fit takes.
