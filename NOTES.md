# Notes

## Open questions
The first two can each give a clear guess that a reader would call wrong, against rule 6. They
follow from the rule for guessing that the owner chose, so changing them is the owner's call.
- **Should more lines count as opening a comment?** Only one that begins with `/*` and has no `*/`
  does. So ` * c` is a clear 1 space under `x; /* a`, `/* a */ /* b` or `/*/ a`, though each leaves
  a C comment open. Counting any `/*` that follows whitespace and isn't closed would mend the first
  two, and keep the body of `for f in src/*; do`. It would lose that of `for f in /*; do`.
- **Should a comment after an opening bracket hide the body?** At a tab width of 8, a tab under
  `if (a) { // x` lands just after the `{`, and is ignored as lined up. So a text that's otherwise
  indented with spaces stays clear, though its styles are mixed. The other way is that an ignored
  line still mixes the styles, but then so would spaces that line up arguments in a text of tabs.
- **Should whitespace before a byte order mark count as indentation?** It doesn't, which matters
  when a file is pasted, mark and all, at an indented spot on the first line. The text
  `"    \u{feff}a\n    b"` looks like two siblings with a margin of 4, but it has no margin, and `a`
  is the parent of `b`. So a shift can change a parent as it looks, and converting can move that
  line. Counting it would mean moving the mark to the front. Reading the mark as content would break
  rule 5, since stripping `"  \u{feff}  a"` would leave a mark with a new margin after it.

## Rules that must always hold
1. Nothing in my text changes but the whitespace at the start of its lines. Line endings stay as
   they were.
2. Every line has the same parent after an operation as it had before.
3. A shift moves the lines that I picked by just the distance that I asked for, and no others. If
   that would change a parent or pass the left edge it's refused, and otherwise it goes through.
4. Converting between tabs and spaces leaves every line in the column where it started.
5. Stripping a margin takes off all of it, so stripping again changes nothing.
6. A guess never passes off mixed or missing evidence as a clear answer.
7. A block's body is evidence for the guess when its heading line closes all its brackets or ends
   with an opening one, unless that line opens a comment.
8. Putting one letter in place of another, accented or not, never changes the guess.
9. A clear guess is a tab or at most 8 spaces.

## Other rules
- Stripping a margin keeps the rest of a line's indentation as it was written, when that still has
  the right width. Otherwise the line had a tab, and it's rewritten in tabs padded with spaces.
- A shift that would nest a line under its sibling is refused, though an editor's Tab key allows it.
- A refusal names the first line at fault. If a shift would both pass the left edge and change a
  parent, it's refused for the edge.
- In a guess, a tie goes to the unit that comes first in the text.
