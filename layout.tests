fn parts(text: Str) -> List<Text> {
  Layout.of(text).lines.map(line => "{line.indent}|{line.content}|{line.ending}")
}

test "a line ends with LF, CR LF or CR" {
  expect parts(" a \n\tb\r\nc\rd") == [" |a |\n", "\t|b|\r\n", "|c|\r", "|d|"]
  expect parts("\n\r\r\n") == ["||\n", "||\r", "||\r\n", "||"]
}

test "there's always a last line, even if it's empty" {
  expect parts("") == ["||"]
  expect parts("a\n") == ["|a|\n", "||"]
}

test "only tabs and spaces are whitespace" {
  expect parts(" \u{a0} a\n \u{c}") == [" |\u{a0} a|\n", " |\u{c}|"]
}

test "a blank line has no column" {
  expect Layout.of("a\n \t\n\t b\n").columns(4) == [some(0), none, some(5), none]
}

test "a byte order mark stays in front of the indentation" {
  expect Layout.of("\u{feff} a").with_indents(["\t"], :keep) == "\u{feff}\ta"
  expect Layout.of(" \u{feff}\u{feff} a").with_indents([""], :keep) == " \u{feff}\u{feff}a"
  expect parts("a\n\u{feff} b") == ["|a|\n", "|\u{feff} b|"]
}

test "a text's own indentation gives the text back" (text: Text) {
  layout = Layout.of(text)
  indents: List<Text> = layout.lines.map(line => "{line.indent}")
  expect layout.with_indents(indents, :keep) == text
}
