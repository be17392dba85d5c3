// Takes a text apart into lines, and puts it back together with other indentation. No other module
// writes a text, so this is where everything but the indentation is kept safe.

import ./columns { TabWidth }

const whitespace = ascii_set(" \t")
const line_breaks = ascii_set("\r\n")
const byte_order_mark = "\u{feff}"

// The ending is LF, CR LF or CR. It's empty on the last line, and only there.
pub data Line { indent: Str, content: Str, ending: Str }

pub fn Line.is_blank(self) -> Bool { @content.is_empty() }

// The preamble is the text's byte order mark, if it has one. That has to stay in front of the first
// line's indentation.
pub type Layout { preamble: Str, pub readonly lines: List<Line> }

pub fn Layout.of(text: Str) -> Layout {
  start = preamble_size(text)
  var lines = List<Line>(), rest = text[start..]
  loop {
    line = first_line(rest)
    lines.push(line)
    if line.ending.is_empty() { return Layout { preamble: text[..start], lines } }
    rest = rest[line.indent.size + line.content.size + line.ending.size..]
  }
}

// A mark that follows whitespace counts too. Otherwise, taking that whitespace away would turn the
// first line's content into a preamble.
fn preamble_size(text: Str) -> Int {
  var size = 0
  loop {
    next = text.bytes.skip(size, whitespace)
    if not text.bytes[next..].starts_with(byte_order_mark) { return size }
    size = next + byte_order_mark.size
  }
}

fn first_line(text: Str) -> Line {
  start = text.bytes.skip(0, whitespace)
  end = text.bytes.find_in(line_breaks) else text.size
  next = if text.bytes[end..].starts_with("\r\n") { end + 2 } else { min(end + 1, text.size) }
  Line { indent: text[..start], content: text[start..end], ending: text[end..next] }
}

// Returns the column that each line starts in, or none for a blank line.
pub fn Layout.columns(self, tab_width: TabWidth) -> List<Int?> {
  @lines.map(line => if line.is_blank() { none } else { columns.width(line.indent, tab_width) })
}

// Returns the text with one of `indents` on each line. A blank line keeps the whitespace that it
// has, since emptying one between a CR and an LF would join two line endings into one.
pub fn Layout.with_indents(self, indents: [Text]) -> Text {
  require indents.size == @lines.size

  var text: Text = @preamble
  for at, line in @lines {
    text.add(if line.is_blank() { line.indent } else { indents[at] })
    text.add(line.content)
    text.add(line.ending)
  }

  text
}
