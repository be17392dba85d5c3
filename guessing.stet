// Guesses a text's indent unit. Each indented line votes for a unit, and the votes are counted.

import ./alignment { Shape, is_alignment, shape_of }
import ./columns { Style, TabWidth }
import ./evidence { is_evidence, tabs_in, vote_of }
import ./layout { Layout }
import ./nesting
import ./rows { rows_of }

// A wider step is more likely a centered title or a continued line than a level of indentation.
const max_clear_spaces = 8

pub type Unit = tab | spaces(Int)

pub fn Unit.style(self) -> Style {
  match self {
    :tab => :tabs
    :spaces(_) => :spaces
  }
}

// Returns how many columns wide one level of indentation is.
pub fn Unit.width(self, tab_width: TabWidth) -> Int {
  match self {
    :tab => tab_width
    :spaces(count) => count
  }
}

pub type Guess = clear(Unit) | mixed(Unit) | missing

pub fn guess(layout: Layout, tab_width: TabWidth) -> Guess {
  spec text = layout.source
  claim is_verdict(
    result,
    evidence.votes_of(text, tab_width),
    evidence.mixes_styles(text, tab_width),
  )

  var shapes = layout.lines.map(line => shape_of(line, tab_width))
  var votes = List<Unit>(), any_begins_with_space = false, any_has_tab = false

  // A line never starts right of an earlier sibling. So going up from the last line, a parent's
  // cursor only has to move right, and its columns are counted once for all its children.
  parents = nesting.parents(layout.columns(tab_width))
  for at, parent in reverse parents {
    invariant shapes.size == rows_of(text).size
    invariant every i, shape in shapes { shape.describes(rows_of(text)[i], tab_width) }
    invariant every child in 0..at {
      if parents[child] is some(above) { shapes[above].cursor.column < shapes[child].column }
    }

    invariant votes.reversed()
      == range_list(at, shapes.size).filter_map(done => vote_of(text, done, tab_width))
    invariant any_has_tab == any done in at..shapes.size {
      is_evidence(text, done, tab_width) and tabs_in(rows_of(text)[done]) > 0
    }

    invariant any_begins_with_space == any done in at..shapes.size {
      is_evidence(text, done, tab_width) and rows_of(text)[done].indent.starts_with(" ")
    }

    // This line's vote goes in front of the later ones.
    prove range_list(at, shapes.size) == [at] + range_list(at + 1, shapes.size)
    line = layout.lines[at]
    if line.is_blank() { continue }

    Shape { column, tabs, .. } = shapes[at]
    if parent is some(above) {
      edit head = shapes[above]
      if is_alignment(edit head, column, tab_width) { continue }
      votes.push(if tabs > head.tabs { :tab } else { :spaces(column - head.column) })
    } else if tabs > 0 {
      // A margin of spaces has no vote, since it may be any number of units wide.
      votes.push(:tab)
    }

    if tabs > 0 { any_has_tab = true }
    if line.indent.starts_with(" ") { any_begins_with_space = true }
  }

  votes.reverse()
  verdict(votes, any_has_tab and any_begins_with_space)
}

// The unit with the most votes wins, and of several that tie, the one that was seen first.
pub spec fn is_winner(unit: Unit, votes: [Unit]) -> Bool {
  first = votes.find(unit) else return false
  (every other in votes { votes.count_of(other) <= votes.count_of(unit) })
    and every earlier in votes[..first] { votes.count_of(earlier) < votes.count_of(unit) }
}

pub spec fn is_verdict(answer: Guess, votes: [Unit], mixes_styles: Bool) -> Bool {
  match answer {
    :missing => votes.size == 0
    :clear(unit) | :mixed(unit) => is_winner(unit, votes)
      and (answer is :clear(_))
        == (not mixes_styles
          and 4 * votes.count_of(unit) >= 3 * votes.size
          and not (unit is :spaces(count) and count > 8))
  }
}

fn verdict(votes: [Unit], mixes_styles: Bool) -> Guess {
  claim is_verdict(result, votes, mixes_styles)

  var counts = Map<Unit, Int>()
  for at, vote in votes {
    invariant every unit: Unit { (counts.get(unit) else 0) == votes[..at].count_of(unit) }

    counts.increment(vote)
  }

  winner = votes.max_by(vote => counts.get(vote) else 0) else return :missing
  is_agreed = 4 * (counts.get(winner) else 0) >= 3 * votes.size
  is_too_wide = winner is :spaces(count) and count > max_clear_spaces
  if is_agreed and not mixes_styles and not is_too_wide { :clear(winner) } else { :mixed(winner) }
}
