// Checks which lines the guess takes as evidence, on texts that are full of brackets. The model is
// written from the rule in README.md, and shares no code with the package.

import indentation { Guess, Unit }

type Width = Int where 1 <= it <= 8
type Tabs = Int where 0 <= it <= 2
type Spaces = Int where 0 <= it <= 6

table Bracket | opening: Str | closing: Str {
  round       | "("          | ")"
  square      | "["          | "]"
  curly       | "\{"         | "}"
}

table Filler    | written: Str {
  letter        | "a"
  wide_letter   | "é"
  space         | " "
  tab           | "\t"
  quote         | "\""
  comment_start | "/*"
  comment_end   | "*/"
}

type Piece = opening(Bracket) | closing(Bracket) | filler(Filler)

// The content has no whitespace in front.
data Row { indent: Text, content: Text }

fn content_of(pieces: [Piece]) -> Text {
  written = pieces.map(piece => match piece {
    :opening(bracket) => bracket.opening
    :closing(bracket) => bracket.closing
    :filler(filler) => filler.written
  })

  written.join("").trim_start()
}

fn column_of(row: Row, tab_width: Int) -> Int {
  var column = 0
  for byte in row.indent.bytes {
    column += 1
    while byte == '\t' and column % tab_width != 0 { column += 1 }
  }

  column
}

fn open_brackets(head: Str) -> List<Int> {
  var open = List<Int>()
  for at, byte in head.bytes {
    if "([\{".has(byte) { open.push(at) }
    if ")]}".has(byte) { _ = open.pop() }
  }

  open
}

fn is_lined_up(head: Str, step: Int) -> Bool {
  open_brackets(head).has(step - 1)
    and not Bracket.all.any(bracket => head.trim_end().ends_with(bracket.opening))
}

fn guess_of(rows: [Row], tab_width: Int) -> Guess {
  var votes = List<Unit>(), indents = List<Text>()
  for at, row in rows {
    if row.content == "" { continue }
    column = column_of(row, tab_width)
    parent = rows[..at].last_where(it => it.content != "" and column_of(it, tab_width) < column)
    if parent is some(head) {
      step = column - column_of(head, tab_width)
      if head.content.starts_with("/*") and not head.content.contains("*/") { continue }
      if is_lined_up(head.content, step) { continue }
      votes.push(
        if row.indent.count("\t") > head.indent.count("\t") { :tab } else { :spaces(step) }
      )
    } else if row.indent.has('\t') {
      votes.push(:tab)
    }

    indents.push(row.indent)
  }

  most = votes.map(vote => votes.count(other => other == vote)).max() else return :missing
  winner = votes.filter(vote => votes.count(other => other == vote) == most)[0]
  mixes = indents.any(indent => indent.has('\t')) and indents.any(indent => indent.starts_with(" "))
  if 4 * most >= 3 * votes.size and not mixes { :clear(winner) } else { :mixed(winner) }
}

fn expect_same_guess(rows: [Row], tab_width: Width) {
  text = rows.map(row => row.indent + row.content).join("\n")
  expect indentation.detect(text, tab_width) == guess_of(rows, tab_width)
}

// Wherever a body starts under `head`, it settles the unit by itself, and it keeps a block in
// another unit or another style from being a clear answer.
fn expect_body_is_evidence(head: Str) {
  for step in 1..=head.size + 1 {
    body = " ".repeat(step) + "b\n"
    expect indentation.detect("{head}\n{body}", 4) == :clear(:spaces(step))
    expect indentation.detect("{head}\n{body}c\n {body}", 4) == :mixed(:spaces(step))
    expect indentation.detect("{head}\n\tb\n", step) == :clear(:tab)
    expect indentation.detect("a\n b\n b\n b\n{head}\n\tb\n", step) == :mixed(:spaces(1))
  }
}

test "a heading that closes all its brackets has a body" (pieces: List<Piece>, closer: Bracket) {
  var head = "a" + content_of(pieces.first_items(12))
  while not open_brackets(head).is_empty() { head += closer.closing }
  expect_body_is_evidence(head)
}

test "a heading that ends with an opening bracket has a body" (pieces: List<Piece>, last: Bracket) {
  head = "a" + content_of(pieces.first_items(12)) + last.opening
  for trailing in ["", " ", "\t", " \t "] { expect_body_is_evidence(head + trailing) }
}

test "the guess agrees with the model" (
  sketches: List<(Tabs, Spaces, List<Piece>)>,
  tab_width: Width,
) {
  rows = sketches.map(((tabs, spaces, pieces)) => Row {
    indent: "\t".repeat(tabs) + " ".repeat(spaces),
    content: content_of(pieces),
  })

  expect_same_guess(rows, tab_width)

  // Without the tabs, the styles are never mixed, so the votes alone decide.
  expect_same_guess(rows.map(row => Row { ..row, indent: row.indent.replace("\t", "") }), tab_width)
}

test "every line under every heading of five pieces agrees with the model" {
  choices: List<Piece> = [:opening(:round), :closing(:square), :filler(:letter), :filler(:space)]
  for shape in 0..4.pow(5) {
    content = content_of(List.filled_by(5, at => choices[shape / 4.pow(at) % 4]))
    for step in 1..=6 {
      expect_same_guess(
        [Row { indent: "", content }, Row { indent: " ".repeat(step), content: "b" }],
        4,
      )
    }
  }
}
