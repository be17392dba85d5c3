// Says what it is to put one letter in place of another, in the terms that claims use. None of this
// is ever run.

part proofs/letters

import ./brackets { depth, is_anchor }
import ./columns { TabWidth, column_after, column_reached, is_continuation, is_whitespace }
import ./evidence { follows_anchor, is_evidence, opens_comment, vote_of }
import ./nesting
import ./rows {
  Row, content_end, has_mark_at, indent_size, preamble_size, row_size, rows_of, split,
}

// The bytes of an ASCII letter, or of any code point outside ASCII but the byte order mark.
pub spec fn is_letter(bytes: [u8]) -> Bool {
  first = bytes.first() else return false
  if bytes.size == 1 { return first is 'a'..='z' | 'A'..='Z' }
  first >= 0xc0
    and bytes.size == (if first < 0xe0 { 2 } else if first < 0xf0 { 3 } else { 4 })
    and (every at in 1..bytes.size { is_continuation(bytes[at]) })
    and not has_mark_at(bytes, 0)
}

claim is_letter("e") and is_letter("é") and is_letter("名") and is_letter("𐌰")

// Two texts that are the same but for one letter.
pub spec data Swap { before: List<u8>, letter: List<u8>, replacement: List<u8>, after: List<u8> }

pub spec fn Swap.is_valid(self) -> Bool { is_letter(@letter) and is_letter(@replacement) }

pub spec fn Swap.one(self) -> [u8] { @before + @letter + @after }

pub spec fn Swap.other(self) -> [u8] { @before + @replacement + @after }
