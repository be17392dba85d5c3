// Reads the brackets in one line. Those in quotes and comments count like any others.

import ./columns { is_indent }

spec fn opens(byte: u8) -> Bool { byte is '(' | '[' | '{' }

spec fn closes(byte: u8) -> Bool { byte is ')' | ']' | '}' }

// How many brackets are open at the end of `line`. A closing bracket closes one of any kind, and
// does nothing if none is open.
spec fn depth(line: [u8]) -> Int {
  claim result >= 0

  last = line.last() else return 0
  before = depth(line[..line.size - 1])
  if opens(last) { before + 1 } else if closes(last) { max(before - 1, 0) } else { before }
}

spec fn ends_with_opening(line: [u8]) -> Bool {
  any at in 0..line.size { opens(line[at]) and is_indent(line[at + 1..]) }
}

// What's indented under such a line is its body, wherever that starts.
pub spec fn heads_a_block(line: [u8]) -> Bool { depth(line) == 0 or ends_with_opening(line) }
