# indentation

This Stet package re-indents text. An editor would use it to fit pasted code to the code around it,
and a documentation generator to tidy the examples that it lifts from comments.

It can guess a text's indent unit, strip a margin, shift a block, convert between tabs and spaces,
and fit a text to another unit. It changes only the whitespace at the start of lines, and every line
keeps its *parent*, which is the nearest earlier non-blank line that's indented less.

## Fitting pasted code
Make a new tool, and add this package to it:

```sh
stet new paste tool empty
cd paste
stet add PATH/TO/THIS/FOLDER text/indentation
```

Put this in `src/main.stet`. It pastes a loop that's indented by 2 spaces into a file that uses 4.

```stet
import text/indentation

const tab_width = 4
const file = "def greet(names):\n    count = 0\n"
const pasted = "for name in names:\n  print(name,\n        count)"

fn main() {
  // Find the file's own unit, and use 4 spaces if it shows none.
  unit = match indentation.detect(file, tab_width) {
    :clear(found) | :mixed(found) => found
    :missing => :spaces(4)
  }

  // The paste goes one level in. If the fit is refused, main fails and says why.
  column = unit.width(tab_width)
  Console.print(file + indentation.fit(pasted, unit, column, tab_width))
}
```

Then `stet run` prints the following. The loop now has the file's unit, and `count` is still lined up
under `name`.

```text
def greet(names):
    count = 0
    for name in names:
        print(name,
              count)
```

[The demo](demo/main.stet) fits a paste to a file of tabs, and shows a refusal. Run it from this
package's folder with `stet run demo/main.stet`.

## What you can rely on
It's proved, for every text, that a rewrite changes only leading whitespace, and keeps every line's
ending and parent. It's also proved that each call follows the rules below, and is refused only when
they say so. No proof says that code still means the same, or that a guess is what its author meant.

It's only tested that the proofs' definitions, such as a line and a column, match the words on this
page. Speed, memory, the wording of refusals and the demo are only tested too. The full lists are
under "What's proved" and "What's only tested".

## The calls
| Call | What it returns |
|-|-|
| `detect(text, tab_width)` | `:clear(unit)`, `:mixed(unit)` or `:missing`. A unit is `:tab` or `:spaces(count)`. |
| `convert(text, style, tab_width)` | The text indented with `:spaces`, or with `:tabs` padded with spaces. |
| `strip_margin(text, tab_width)` | The text without its margin. Blank lines are emptied. |
| `margin(text, tab_width)` | The column of the least indented non-blank line, or 0 if there's none. |
| `shift(text, block, distance, style, tab_width)` | The text with a block moved `distance` columns right, or left if that's negative. Lines that move are written in `style`. |
| `fit(text, new_unit, target, tab_width, old_unit)` | The text indented by `new_unit`, with its least indented lines in column `target`. Blank lines are emptied. Leave out `old_unit` to have it guessed. |
| `parents(text, tab_width)` | Each line's parent, if it has one. |

A block is `:all`, `:lines(start, end)` (without `end` itself), `:headed_by(line)` (a line and all
that's nested under it) or `:body_of(line)` (the same, without that line). A shift fails with
`:no_such_block`, `:past_left_edge(line)` or `:changes_parent(line)`. The line that would change
its parent may be outside the block.

A fit fails with `:mixed_guess(unit)` or `:changes_parent(line)`, which is a `FitRefusal`.

```stet
const code = "if ready:\n    start()\n"

expect indentation.convert(code, :tabs, 4) == "if ready:\n\tstart()\n"
expect indentation.strip_margin("    a\r\n    \r\n      b\r\n", 4) == "a\r\n\r\n  b\r\n"

// The body of line 0 can move left by two columns. By four, it would no longer be inside the `if`.
expect indentation.shift(code, :body_of(0), -2, :spaces, 4) == "if ready:\n  start()\n"
expect indentation.shift(code, :body_of(0), -4, :spaces, 4) fails :changes_parent(1)
```

## How a text is read
- Lines and columns are counted from 0. A line ends with LF, CR LF or CR. As in an editor, a text
  that ends with a line ending has an empty line after it.
- Whitespace is tabs and spaces. A tab goes to the next multiple of the tab width, from 1 to 16,384.
- A line with only whitespace is blank. It doesn't affect a margin, a parent or a guess.
- `strip_margin` and `fit` *empty* a blank line, by removing all its tabs and spaces (see "Limits"
  for the one exception). `convert` and `shift` leave it as it is. Whitespace after a line's content
  always stays.
- A byte order mark at the start stays in front of the first line's indentation, and takes up no
  columns. So does one with only whitespace or other marks before it. A mark anywhere else is
  ordinary content.

## How the unit is guessed
A line with a parent votes for a tab if its indentation has more tabs than its parent's, and
otherwise for as many spaces as it's indented beyond its parent. A line with no parent votes only if
it's indented with a tab. A line is ignored if its parent *opens a comment* (see "Limits"). So is a
line that's *lined up*, which takes all three of these:
- The line starts in the next column after an opening bracket in its parent. The brackets are `(`,
  `[` and `{`. A bracket's column is counted from the start of its own line. Each character (a
  Unicode code point) is one column, and a tab goes to the next tab stop wherever it is.
- That bracket is still open at the end of the parent's line. Any closing bracket closes the latest
  one that's open, whatever its kind, and does nothing if none is open. Brackets in quotes and
  comments count like any others.
- The parent's line doesn't end with an opening bracket, leaving aside trailing tabs and spaces.

The text can't always settle whether a line is lined up or nested. Here `c;` starts just after a
bracket that's open in its parent, the first line. So it's ignored along with `b) {`, and the guess
is `:missing`.

```c
if (a &&
    b) {
    c;
}
```

The guess is `:missing` if there are no votes. It's `:clear` if a tab or a unit of at most 8 spaces
has at least three quarters of them, unless among the lines that aren't ignored, some indentation
has a tab and some begins with a space. Otherwise it's `:mixed`, with the unit that has the most
votes.

So `:clear` says that the votes agree, and one vote is enough. A wider step votes like any other,
but is never clear. If a text's only indented line is a title that's centered in column 24, the
guess is `:mixed(:spaces(24))`.

## How a margin is stripped
Take the indentation of a least indented non-blank line. If every non-blank line begins with just
those characters, and none has a space straight after them, they're the text's *prefix*. A strip
removes the prefix and keeps the rest as it was written, so an example that's lifted from a comment
keeps its tabs. A line may then move left by less than the margin. At width 4, `" a\n \tb\n"` gives
`"a\n\tb\n"`, where `b` is still in column 4.

In a text with no prefix, every non-blank line moves left by the margin. So at width 4,
`"  a\n  \tb\n     c\n"` gives `"a\n  b\n   c\n"`.

## How a text is fitted
An old unit that's given is used, whatever the guess would be. Otherwise a clear guess is used, and
a mixed one is refused with its unit, which an editor can offer to its user. If the guess is missing
there's no old unit, so rules 2, 4 and 5 never apply. A unit's width is its count of spaces, or the
tab width for a tab.

A non-blank line is *even* if it starts a whole number of old units beyond the margin, counting
zero. For an even line, take the nearest earlier even line that's indented no more than it. If the
two start in the same column, that's its *twin*.

A non-blank line's *step* is how many columns it starts beyond its parent. It's placed from its
parent's new column, by the first of these that applies:
1. If its parent opens a comment, it keeps its step.
2. If its step is exactly the old unit's width, that's one *level*, and becomes the new unit's
   width.
3. If it's lined up, it starts just after the same bracket, wherever that bracket now is.
4. If its step is a multiple of the old unit's width, that's so many levels, and each becomes the
   new unit's width.
5. If it has a twin, it gets its twin's new indentation.
6. Otherwise it keeps its step.

A line with no parent has its step counted from the text's margin, and is placed from the target
column by rules 2, 4 and 6. If any line's parent would change, the fit is refused for the first such
line.

For a new unit of spaces, all indentation is spaces. For a tab, a line is written by the first of
these that applies, and none of them moves it:
- If it was indented with tabs alone and its new column is a tab stop, it's written with tabs alone.
- If it was placed by rule 5, it's written as its twin is.
- Otherwise it gets its parent's new indentation, or the target column in tabs padded with spaces,
  and then its own step. That's a tab for each level if it's made of levels and no space comes
  before it, and otherwise it's spaces.

## Limits
### Every call
- Whitespace before a byte order mark isn't indentation. It never changes and takes up no columns,
  so the first line counts as less indented than it looks.
- A line with only a form feed or a no-break space isn't blank, so it can end a block or hide a
  margin.

### Every rewrite
- Converting, stripping, shifting and fitting treat the lines inside a multi-line string like any
  others, blank or not. So any of the four can change the string's value.

### Guessing
These affect a fit too, since it uses the guess and finds lined-up lines in the same way.
- A wide or combining character is one column, whatever an editor shows. So under `名前(x,` a line is
  lined up at 3 spaces, and at 5 it votes.
- Only a line that begins with `/*` and has no `*/` opens a comment. So ` * c` under `x; /* a` votes
  for 1 space.
- A comment after an opening bracket can make a body look lined up, and an ignored line doesn't mix
  the styles. So at width 8, a tab under `if (a) { // x` leaves a text of spaces clear.

### Shifting
- Any non-blank line that's indented no more than a block's heading ends that block. So a comment in
  column 0 can make a shift move only part of a function.

### Stripping and fitting
- A blank line that ends with an LF keeps its whitespace if the line before it ends with a lone CR,
  as in `"a\r  \nb"`. Emptying it would join those two endings into one CR LF, and lose a line.

### Fitting
- A line under a list item's `- ` isn't lined up, so a fit to another unit can break data that's
  written in such lists. To 4 spaces, `"a:\n  - b: 1\n    c: 2\n"` gets `b` in column 6 and `c` in
  column 8.
- A fit takes a lined-up line for a level if its step is exactly one old unit. So from 4 spaces to
  2, `b):` under `if (a and` moves from column 4 to column 2, and is no longer lined up.
- A fit can still separate level lines if a less indented even line comes between them, as in a
  multi-line string. From 4 spaces to 8, `"f:\n    s = '''\na\n  b'''\n    t\n"` gets `s` in column 8
  and leaves `t` in column 4. Lines that aren't even have no twins, so it can separate those too.
- The first line of a block has no twin. If an oddly indented comment comes just before it, it keeps
  its step from that comment. So from 4 spaces to 8, `"a:\n    b:\n  # x\n        c\n"` gets both `b:`
  and `c` in column 8. Every parent is kept, so the fit goes through.

## What's proved
These hold for every text and tab width, in any call that doesn't run out of memory.

They're about columns and parents as this page defines them, which isn't always how they look or how
a language reads them. **No proof says that code still means the same,** or that a guess is the unit
that its author meant. "Limits" lists some ways in which a call can break working code.

### Every rewrite
- Converting, stripping, shifting and fitting change nothing but the whitespace at the start of
  lines, and every line keeps its ending and its parent.
- Converting and shifting leave blank lines as they are. Stripping and fitting empty them, except
  that one between a lone CR and an LF stays as it is.
- A byte order mark at the start stays, with any whitespace in front of it, even on a blank line.

### Converting and stripping
- Converting keeps each non-blank line's column, and writes it in the style that was asked for.
- Stripping leaves no margin. Stripping twice is the same as stripping once.
- If a text has a prefix, stripping removes just that from each non-blank line.
- Otherwise it moves every non-blank line left by the margin. It cuts the margin off the front of a
  line's indentation, and keeps the rest as it was written. If no cut leaves the right width, the
  indentation is rewritten in tabs padded with spaces. That only happens if it has a tab and the
  margin ends between tab stops.
- Take an example with no margin, in which no non-blank line begins with a space. If the same
  whitespace is put before each line's indentation, stripping gives back every non-blank line as it
  was.

### Shifting
- A shift is refused exactly when its block isn't in the text, a line would pass the left edge or a
  parent would change. The refusal gives the first of those reasons that applies, and the first line
  at fault.
- Otherwise the block's non-blank lines move by just the distance that was asked for, and the other
  lines stay as they were. Lines that move are written in the given style.
- A whole text can always move right, and left by as much as its margin.
- The non-blank lines that are nested under a line are just its children, their children and so on.

### Fitting
- A fit is refused exactly when no old unit is given and the guess is mixed, or when a parent would
  change. The refusal has the guess's unit, or the first line whose parent would change.
- Otherwise each non-blank line is placed and written as "How a text is fitted" says, and the least
  indented ones start in the target column.
- After a fit, a line that was one old unit beyond its parent is one new unit beyond it, and any
  other line that was lined up still is. Neither is promised if its parent opens a comment.
- After a fit, a line starts in the same column as its twin, unless it was lined up or its parent
  opens a comment.
- Fitting a text at its own margin, with the same old and new unit, is never refused and leaves
  every non-blank line in its column.
- A text that's indented only with tabs, fitted to a tab at its own margin, is never refused and
  keeps every non-blank line as it was. That holds whether the old unit is guessed or given as a tab.

### Guessing
A *body* here is a line whose parent closes all its brackets or ends with an opening one, and
doesn't open a comment.
- `detect` follows "How the unit is guessed": which lines are ignored, how the others vote, whether
  they mix styles, and which unit wins. A tie goes to the unit that comes first in the text.
- A body always votes. If one body's indentation has a tab and another's begins with a space, the
  guess is `:mixed`.
- A guess never names a unit that the text doesn't show. It's a tab only if a non-blank line is
  indented with one, and some spaces only if a line is just that many columns beyond its parent.
- A text that has a body gets a `:clear` guess if it's indented only with tabs, or only with spaces
  and always by the same step of up to 8. If that step is wider, it's the unit of a `:mixed` guess.
- A `:clear` guess is a tab or from 1 to 8 spaces.
- Putting one letter in place of another never changes the guess. A letter here is an ASCII letter,
  or any code point outside ASCII but the byte order mark.

### The rest
- `parents` returns each line's parent. `margin` returns the column of the least indented non-blank
  line, or 0 if there's none.
- Every call ends, no index is out of range, and no column overflows. For a fit's new columns,
  overflow is checked on every call (see "What's checked at run time").

The claims are on the calls themselves, in [indentation.stet](indentation.stet) and
[proved.stet](proved.stet). They take two things as given: Stet's standard library, and the
definitions (`spec fn`s) of a line, a column, a parent, a prefix, a block, a vote, a level and a
twin.

## What's only tested
- That those definitions mean what this page says. Every call is compared with examples, and with a
  plain model that shares no code with them. Each call's examples are in [tests/](tests), and its
  model is in [tests/models/](tests/models).
- A unit's `style()` and `width(tab_width)`, the wording of a refusal, and the demo.
- Speed and memory, which grow in step with the text and the result. By hand, each call took under
  1.5 seconds and 700 MB on 100 MB of source code in 4 million lines. Each line costs up to about
  150 bytes, so 10 MB of nothing but line endings takes over 1 GB.

## What's checked at run time
A tab width outside its range, or a shift of more than 2^48 columns to the right, is a caller's
mistake, and panics. So is a fit whose old or new unit is fewer than 1 or more than 16,384 spaces,
or whose target column isn't from 0 to 2^48. Check a value from outside with
`indentation.TabWidth.of(number)`, `indentation.Distance.of(number)`, `indentation.FitUnit.of(unit)`
or `indentation.Column.of(number)`. That includes the unit of a mixed guess, which can be any width.

A result that doesn't fit in memory stops the program, and a short text can have a huge one. So a
program that takes distances, columns, units or tab widths from strangers should set limits of its
own. A fit that would put a line past column 2^62, which no text can reach, panics without looking
for a parent that would change. That takes a text of about 16 GB or more.
