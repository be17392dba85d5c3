// Finds a line's anchors, which are the brackets that later lines can be lined up after. Brackets
// in quotes and comments count like any others.

import ./columns { is_indent }

const whitespace = ascii_set(" \t")

spec fn opens(byte: u8) -> Bool { byte is '(' | '[' | '{' }

spec fn closes(byte: u8) -> Bool { byte is ')' | ']' | '}' }

// How many brackets are open at the end of `line`. A closing bracket closes one of any kind, and
// does nothing if none is open.
pub spec fn depth(line: [u8]) -> Int {
  claim result >= 0

  last = line.last() else return 0
  before = depth(line[..line.size - 1])
  if opens(last) { before + 1 } else if closes(last) { max(before - 1, 0) } else { before }
}

spec fn ends_with_opening(line: [u8]) -> Bool {
  any at in 0..line.size { opens(line[at]) and is_indent(line[at + 1..]) }
}

// What's indented under such a line is its body, wherever that starts.
pub spec fn heads_a_block(line: [u8]) -> Bool { depth(line) == 0 or ends_with_opening(line) }

// An anchor is a bracket that's never closed, in a line that doesn't end with an opening bracket.
pub spec fn is_anchor(line: [u8], at: Int) -> Bool {
  0 <= at < line.size
    and opens(line[at])
    and every end in at + 1..=line.size { depth(line[..end]) > depth(line[..at]) }
    and not ends_with_opening(line)
}

pub spec fn are_anchors(line: [u8], flags: [Bool]) -> Bool {
  flags.size == line.size and every at in 0..line.size { flags[at] == is_anchor(line, at) }
}

pub fn is_opening(byte: u8) -> Bool { byte is '(' | '[' | '{' }

fn is_closing(byte: u8) -> Bool { byte is ')' | ']' | '}' }

// Says for each byte of `line` whether it's an anchor.
pub fn anchors(line: [u8]) -> List<Bool> {
  claim are_anchors(line, result)

  var flags = List.filled(line.size, false)
  if line.last_where(byte => not whitespace.has(byte)) is some(last) and is_opening(last) {
    return flags
  }

  // Reading from the end, a bracket is still open if no closing one is left over to close it.
  // For the proof, `lowest` is where the fewest brackets are open in the part that's been read.
  var unmatched = 0
  spec var lowest = line.size
  for at, byte in reverse line {
    invariant 0 <= unmatched <= line.size - at and at <= lowest <= line.size
    invariant every end in at..=line.size { depth(line[..end]) >= depth(line[..at]) - unmatched }
    invariant depth(line[..lowest]) <= max(depth(line[..at]) - unmatched, 0)
    invariant every place in 0..line.size {
      flags[place] == (place >= at and is_anchor(line, place))
    }

    if is_closing(byte) {
      unmatched += 1
    } else if is_opening(byte) {
      if unmatched > 0 { unmatched -= 1 } else { flags[at] = true }
    }

    spec lowest = if unmatched == 0 { at } else { lowest }
  }

  flags
}
