# Reviews

## 2027-01-06, at 1507daa
**No bug found.** Every answer was the one that SPEC.md, README.md and NOTES.md call for. Some of
those answers could still hurt a user, and they're listed below for the owner.

### What I tried
I called the package from a separate project, which added it with `stet add`.
- All seven calls on 40,000 random texts, against a new model of README.md's rules, with no
  difference. The texts mixed tabs, spaces, all three endings, byte order marks, brackets, comments,
  NULs and wide characters. Blocks and left shifts went out to the ends of an Int.
- 1,068 files of Python's standard library, parsed before and after, leaving aside the values of
  strings. Converting to tabs, or fitting to 4 spaces, broke none. For other units, see 1 below.
- The guess on those files, and on 708 C headers. See 4 below.
- Ten hard shapes at 2 MB and 10 MB, such as deep nesting, thousands of tied votes, a long line with
  many children, and only marks. Time and memory grew in step with the size. On 100 MB of code in
  4.4 million lines, the slowest call took 1.2 seconds and about 825 MB.

### For the owner to decide
Each of these follows the rules as they're written. The worst come first. The tab width is 4 and
the target column is 0, unless they're given.

1. **A fit can change what a program does, with no refusal.** Fitting the left side from 4 spaces
   to 2 gives the right side, where `f(False)` returns `None` and no longer 1.
   ```
   def f(a):           def f(a):
       if a:             if a:
           g()             g()
     # note              # note
       return 1            return 1
   ```
   Every parent is kept, since the parent of `return 1` is the comment. In a longer file the guess
   is clear, so this needs no given unit. A line of a multi-line string can do the same. Of the
   1,068 Python files, 4 no longer parsed after a fit to 2 spaces, 9 to 8 spaces and 11 to a tab.
   In `inspect.py`, one docstring line at 3 spaces is enough. Should a fit keep lines like `if a:`
   and `return 1` in one column, or else be refused?
2. **A fit breaks an ordinary YAML list.** `"a:\n  - b: 1\n    c: 2\n"`, to 4 spaces, gives
   `"a:\n    - b: 1\n        c: 2\n"`, where `c` is no longer under `b`. Should a line after `- `
   stay lined up, or is YAML out of scope?
3. **All four rewrites can change a multi-line string.** "Limits" says so only of a fit, and of a
   strip's blank lines. But converting to tabs turns a string's 4 leading spaces into a tab, and a
   shift or a strip moves its lines. Is a warning enough?
4. **A wrong unit can be `:clear`, and a fit then uses it without asking.** Should a clear guess
   take more evidence?
   - `"if (a and\n        b):\n    c\n"`, a common Python style, is clear for 8 spaces. To a tab at
     column 4 it gives `"\tif (a and\n\t\tb):\n\t    c\n"`, with the body still in spaces. With `b`
     at 4 spaces the guess is missing, and the body stays in spaces too.
   - `"x; /* a\n * c\n */\n"` is clear for 1 space, and a fit to 4 moves the stars to column 4.
   - `"名前(x,\n     y)\n"` is clear for 5 spaces, and a fit to 2 moves `y` to column 2.
   - At width 8, `"f() {\n    a;\n}\nif (a) { // x\n\tb;\n}\n"` is clear for 4 spaces, though it has
     a body in tabs.
   - At width 8, 9 of the C headers were clear for 5 spaces, such as `wchar.h`, and 3 for 1 space.
5. **A fit can take a lined-up line for a level.** From 4 spaces to 2,
   `"if (a and\n    b):\n    c\n"` gives `"if (a and\n  b):\n  c\n"`, as its ticket asked.
6. **A huge result stops the caller's program.** Shifting `"a"` right by 2^48 is in range, and runs
   out of memory. Should there be a refusal for size?
7. **Whitespace before a byte order mark hides a margin.** `"  \u{feff}a\n  b\n"` isn't changed by
   a strip, and a fit to 4 spaces indents `b` beyond `a`, though they looked level.
8. **A strip leaves the blank line's spaces in `"a\r  \nb"`.** That's the open question in NOTES.md.

## 2027-01-06, at 6bb1def
**No bug found.** This second review looked where the first didn't. It has more cases for the owner.

### What I tried
I called the package from a separate project, through its public names alone.
- Input built from a known answer: 20,000 random JSON documents that Python printed in two units,
  with each kind of ending. The guess, a fit and a strip gave Python's own unit or text every time.
  Fitting, shifting or converting there and back gave the original.
- Fitting a fit's result again, on 9,887 short texts. See 2 below.
- The guess on 6,492 files of Go's source, and a fit to a tab on the 5,930 that were clear for one.
  Just one file was clear for spaces.
- Makefiles and Python run before and after, C++ labels, code in one style under a margin in the
  other, form feeds and no-break spaces.
- All seven calls built as JavaScript and as WebAssembly. On 30,000 random calls, both agreed with
  the native build. The time of a guess, a strip and a fit grew in step with the size, up to 9 MB.
- The four `of` checks just outside their ranges, and shifts and fits that are refused at a distance
  or column of 2^48. Those refusals come without running out of memory.
- Two million short lines at a tab width of 16,384, which cost about the same as at 4. A fit took up
  to 186 bytes a line, counting the text and the result, where README.md says about 160.
- The demo, and `stet release`, which passes.

### For the owner to decide
Each of these follows the rules as they're written. The worst come first. The tab width is 4 and
the target column is 0, unless they're given.

1. **A shift can change what a program does, with no refusal.** Shifting `:body_of(0)` of the left
   side by 4 gives the right side, where `f(False)` returns 1 and no longer `None`.
   ```
   def f(a):               def f(a):
       if a:                       if a:
           g()                         g()
   # note                  # note
           return 1                return 1
   ```
   A comment in column 0 ends the block, so only half of the function moves. README.md warns of
   this only for a fit. Should "Limits" say where a block ends?
2. **Fitting to a tab can turn tabs into spaces.** Should a fit to a tab keep a line's tabs where
   they still reach its column?
   - `"if (a &&\n\tb) {\n\tc;\n}\n"` gives `"if (a &&\n    b) {\n    c;\n}\n"`, with no tab left,
     since its guess is missing. That input is itself what a fit to a tab makes of the same code in
     2 spaces, so fitting twice isn't the same as fitting once.
   - Giving a tab as the old unit doesn't always help. At width 8, the Makefile
     `"all: a \\\n     b\n\ttrue\na b:\n\ttrue\n"` gets 8 spaces before its first recipe, and make
     stops with "missing separator". `"def f(a):\n\tx = 1\n # note\n\treturn x\n"` gets 4 spaces
     before `return`, and no longer parses.
   - In 42 of the Go files, a line that had only tabs got spaces.
3. **A strip can lose the tabs of an example that's lifted from a comment.** `"  a:\n  \ttrue\n"`
   gives `"a:\n  true\n"`, which make rejects. With the one space that `// ` leaves,
   `" if a {\n \tif b {\n \t\tc\n \t}\n }\n"` gives `"if a {\n   if b {\n\t   c\n   }\n}\n"`. Should
   there be a way to strip the characters that all lines share, and not the columns?
4. **A margin of tabs can outvote the code inside it.** `"\tif a:\n\t  b\n\tc\n\td\n"` is clear for
   a tab, though its only nested line steps by 2 spaces. So a fit to 4 spaces leaves `b` at 2, but
   puts it at 4 if the margin is stripped first. Should a margin vote once for each line?
5. **Two more common styles give a wrong unit that's `:clear`,** as in 4 of the first review.
   - `"class A {\n public:\n  int f() {\n    a;\n  }\n};\n"` is clear for 1 space, and a fit to 4
     puts `a;` in column 16.
   - `"foo( a,\n     b );\n"` has a space after its bracket, so `b` doesn't count as lined up, and
     a fit to 2 moves it to column 2.
6. **A line that only looks blank hides a margin.** A strip doesn't change `"    a\n\u{a0}\n    b\n"`,
   whose no-break space could come from a web page, or the same text with a form feed. A form feed
   also ends a block, as in 1. Should "Limits" say so?
