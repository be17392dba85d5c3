// Tries every short text of whitespace and line endings, against a model that works on the text
// itself. The other models build a text from its lines, and the one for a fit has only LFs.

import indentation { fit, parents, strip_margin }

const pieces: List<Text> = [" ", "\t", "\r", "\n", "a"]

// Each digit of `number` picks a piece.
fn text_for(number: Int, size: Int) -> Text {
  List.filled_by(size, at => copy pieces[number / pieces.size.pow(at) % pieces.size]).join("")
}

fn endings_of(text: Str) -> Text {
  text.replace("\r\n", "B").replace(" ", "").replace("\t", "").replace("a", "")
}

// Removes each run of whitespace that's a whole line, if the text's line endings survive that.
// It finds that out by trying, so it doesn't rely on the rule about a CR and an LF in
// `lines.emptied`.
fn without_blank_runs(text: Str) -> Text {
  var done = "", run = ""
  for at, byte in text.bytes {
    if byte is ' ' | '\t' {
      run += text[at..at + 1]
      continue
    }

    is_blank = byte != 'a' and not done.ends_with("a")
    can_go = is_blank and endings_of(done + text[at..]) == endings_of(text)
    if not can_go { done += run }
    done += text[at..at + 1]
    run = ""
  }

  if done.ends_with("a") { done + run } else { done }
}

test "blank lines are emptied wherever the line endings survive it" {
  size = each(0..=6)
  for number in 0..pieces.size.pow(size) {
    text = text_for(number, size)
    expect parents(strip_margin(text, 1), 1) == parents(text, 1)

    // A last line in column 0 leaves no margin, so only blank lines change.
    expect strip_margin(text + "\na", 1) == without_blank_runs(text + "\na")

    // A fit to the text's own margin and unit only converts the other lines.
    expect fit(text, :spaces(1), indentation.margin(text, 1), 1, :spaces(1))
      == indentation.convert(without_blank_runs(text), :spaces, 1)
  }
}
