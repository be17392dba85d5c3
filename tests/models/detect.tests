// Compares `detect` with a plain model of "How the unit is guessed" in README.md, and checks which
// lines it takes as evidence, on texts that are full of brackets.

import indentation { Guess, Unit }
import ./lines {
  Row, Written, column_of, content_of, end_of, open_brackets, opens_comment, parent_of, text_of,
  through_bracket,
}

type Width = Int where 1 <= it <= 8
type Tabs = Int where 0 <= it <= 2
type Spaces = Int where 0 <= it <= 6
type Column = Int where 0 <= it <= 30

table Bracket | opening: Str | closing: Str {
  round       | "("          | ")"
  square      | "["          | "]"
  curly       | "\{"         | "}"
}

table Filler    | written: Str {
  letter        | "a"
  accented      | "é"
  wide_letter   | "名"
  emoji         | "🙂"
  space         | " "
  tab           | "\t"
  quote         | "\""
  comment_start | "/*"
  comment_end   | "*/"
}

// There are letters of each size in UTF-8. Some end in a byte that's a bracket's or a tab's
// plus 128.
table Letter | written: Str {
  plain      | "e"
  capital    | "Z"
  grave      | "è"
  acute      | "É"
  sharp      | "ß"
  wide       | "名"
  gothic     | "𐌰"
}

type Piece = opening(Bracket) | closing(Bracket) | filler(Filler)

Piece is Written {
  fn text(self) -> Text {
    match self {
      :opening(bracket) => bracket.opening
      :closing(bracket) => bracket.closing
      :filler(filler) => filler.written
    }
  }
}

fn guess_of(rows: [Row], tab_width: Int) -> Guess {
  var votes = List<Unit>(), indents = List<Text>()
  for at, row in rows {
    if row.content == "" { continue }
    column = column_of(row, tab_width)
    if parent_of(rows, at, tab_width) is some(parent) {
      head = rows[parent]
      step = column - column_of(head, tab_width)
      if opens_comment(head) or through_bracket(head, column, tab_width) is not none { continue }
      votes.push(
        if row.indent.count("\t") > head.indent.count("\t") { :tab } else { :spaces(step) }
      )
    } else if row.indent.has('\t') {
      votes.push(:tab)
    }

    indents.push(row.indent)
  }

  most = votes.map(vote => votes.count(other => other == vote)).max() else return :missing
  winner = votes.filter(vote => votes.count(other => other == vote) == most)[0]
  mixes = indents.any(indent => indent.has('\t')) and indents.any(indent => indent.starts_with(" "))
  if winner is :spaces(count) and count > 8 { return :mixed(winner) }
  if 4 * most >= 3 * votes.size and not mixes { :clear(winner) } else { :mixed(winner) }
}

fn expect_same_guess(rows: [Row], tab_width: Width) {
  expect indentation.detect(text_of(rows), tab_width) == guess_of(rows, tab_width)
}

// Wherever a body starts under `head`, it settles the unit by itself, and it keeps a block in
// another unit or another style from being a clear answer.
fn expect_body_is_evidence(head: Str) {
  for step in 1..=head.size + 1 {
    body = " ".repeat(step) + "b\n"
    alone: Guess = if step <= 8 { :clear(:spaces(step)) } else { :mixed(:spaces(step)) }
    expect indentation.detect("{head}\n{body}", 4) == alone
    expect indentation.detect("{head}\n{body}c\n {body}", 4) == :mixed(:spaces(step))
    expect indentation.detect("{head}\n\tb\n", step) == :clear(:tab)
    expect indentation.detect("a\n b\n b\n b\n{head}\n\tb\n", step) == :mixed(:spaces(1))
  }
}

test "a heading that closes all its brackets has a body" (pieces: List<Piece>, closer: Bracket) {
  var head = "a" + content_of(pieces.first_items(12))
  while not open_brackets(head).is_empty() { head += closer.closing }
  expect_body_is_evidence(head)
}

test "a heading that ends with an opening bracket has a body" (pieces: List<Piece>, last: Bracket) {
  head = "a" + content_of(pieces.first_items(12)) + last.opening
  for trailing in ["", " ", "\t", " \t "] { expect_body_is_evidence(head + trailing) }
}

test "the guess agrees with the model" (
  sketches: List<(Tabs, Spaces, List<Piece>)>,
  tab_width: Width,
) {
  rows = sketches.map(((tabs, spaces, pieces)) => Row {
    indent: "\t".repeat(tabs) + " ".repeat(spaces),
    content: content_of(pieces),
  })

  expect_same_guess(rows, tab_width)

  // Without the tabs, the styles are never mixed, so the votes alone decide.
  expect_same_guess(rows.map(row => Row { ..row, indent: row.indent.replace("\t", "") }), tab_width)
}

test "steps of any width agree with the model" (columns: List<Column>) {
  rows = columns.map(column => Row { indent: " ".repeat(column), content: "a" })
  for end in 0..=min(rows.size, 12) { expect_same_guess(rows[..end], 4) }
}

test "every line under every heading of five pieces agrees with the model" {
  choices: List<Piece> = [:opening(:round), :closing(:square), :filler(:letter), :filler(:space)]
  for shape in 0..4.pow(5) {
    content = content_of(List.filled_by(5, at => choices[shape / 4.pow(at) % 4]))
    for step in 1..=6 {
      expect_same_guess(
        [Row { indent: "", content }, Row { indent: " ".repeat(step), content: "b" }],
        4,
      )
    }
  }
}

test "lines at every column under one heading agree with the model" (
  margin: Spaces,
  pieces: List<Piece>,
  tab_width: Width,
) {
  head = Row { indent: " ".repeat(margin), content: "a" + content_of(pieces.first_items(12)) }
  end = end_of(head.indent + head.content, tab_width)

  // Each new line is left of those before it, so they're all children of the heading.
  var rows: List<Row> = [head]
  for column in reverse margin + 1..=end + 1 {
    child = Row { indent: " ".repeat(column), content: "b" }
    rows.push(child)
    expect_same_guess([head, child], tab_width)
    expect_same_guess(rows, tab_width)
  }
}

test "arguments under their first one aren't evidence, whatever comes before the bracket" (
  margin: Spaces,
  pieces: List<Piece>,
  bracket: Bracket,
  tab_width: Width,
) {
  call = " ".repeat(margin) + "f" + content_of(pieces) + bracket.opening
  lined_up = " ".repeat(end_of(call, tab_width))
  expect indentation.detect("{call}a,\n{lined_up}b,\n{lined_up}c", tab_width) == :missing
}

test "putting one letter in place of another never changes the guess" (
  before: List<Piece>,
  letter: Letter,
  after: List<Piece>,
  tab_width: Width,
) {
  start = content_of(before.first_items(6))
  end = content_of(after.first_items(6))
  for column in 1..=(start.size + end.size + 2) * tab_width {
    rest = end + "\n" + " ".repeat(column) + "b"
    expect indentation.detect(start + letter.written + rest, tab_width)
      == indentation.detect(start + "a" + rest, tab_width)
  }
}
