// Guesses a text's indent unit. Each indented line votes for a unit, and the votes are counted.

import ./alignment
import ./columns { Style, TabWidth }
import ./evidence { is_evidence, tabs_in, vote_of }
import ./layout { Layout, Line }
import ./nesting
import ./rows { rows_of }

// A wider step is more likely a centered title or a continued line than a level of indentation.
const max_clear_spaces = 8

pub type Unit = tab | spaces(Int)

pub fn Unit.style(self) -> Style {
  match self {
    :tab => :tabs
    :spaces(_) => :spaces
  }
}

// Returns how many columns wide one level of indentation is.
pub fn Unit.width(self, tab_width: TabWidth) -> Int {
  match self {
    :tab => tab_width
    :spaces(count) => count
  }
}

pub type Guess = clear(Unit) | mixed(Unit) | missing

pub fn guess(layout: Layout, tab_width: TabWidth) -> Guess {
  spec text = layout.source
  claim is_verdict(
    result,
    evidence.votes_of(text, tab_width),
    evidence.mixes_styles(text, tab_width),
  )

  starts = layout.columns(tab_width)
  parents = nesting.parents(starts)
  alignments = alignment.alignments(layout, starts, parents, tab_width)
  tabs = layout.lines.map(line => count_tabs(line))

  var votes = List<Unit>(), any_begins_with_space = false, any_has_tab = false
  for at, line in layout.lines {
    invariant votes == range_list(0, at).filter_map(done => vote_of(text, done, tab_width))
    invariant any_has_tab == any done in 0..at {
      is_evidence(text, done, tab_width) and tabs_in(rows_of(text)[done]) > 0
    }

    invariant any_begins_with_space == any done in 0..at {
      is_evidence(text, done, tab_width) and rows_of(text)[done].indent.starts_with(" ")
    }

    prove range_list(0, at + 1) == range_list(0, at) + [at]
    column = starts[at] else continue
    if alignments[at] is not none { continue }

    if parents[at] is some(above) and starts[above] is some(start) {
      votes.push(if tabs[at] > tabs[above] { :tab } else { :spaces(column - start) })
    } else if tabs[at] > 0 {
      // A margin of spaces has no vote, since it may be any number of units wide.
      votes.push(:tab)
    }

    if tabs[at] > 0 { any_has_tab = true }
    if line.indent.starts_with(" ") { any_begins_with_space = true }
  }

  verdict(votes, any_has_tab and any_begins_with_space)
}

fn count_tabs(line: Line) -> Int {
  claim result == tabs_in(line.row()) by { evidence.one_byte_is_counted(line.indent, '\t') }

  line.indent.count("\t")
}

// The unit with the most votes wins, and of several that tie, the one that was seen first.
pub spec fn is_winner(unit: Unit, votes: [Unit]) -> Bool {
  first = votes.find(unit) else return false
  (every other in votes { votes.count_of(other) <= votes.count_of(unit) })
    and every earlier in votes[..first] { votes.count_of(earlier) < votes.count_of(unit) }
}

pub spec fn is_verdict(answer: Guess, votes: [Unit], mixes_styles: Bool) -> Bool {
  match answer {
    :missing => votes.size == 0
    :clear(unit) | :mixed(unit) => is_winner(unit, votes)
      and (answer is :clear(_))
        == (not mixes_styles
          and 4 * votes.count_of(unit) >= 3 * votes.size
          and not (unit is :spaces(count) and count > 8))
  }
}

fn verdict(votes: [Unit], mixes_styles: Bool) -> Guess {
  claim is_verdict(result, votes, mixes_styles)

  var counts = Map<Unit, Int>()
  for at, vote in votes {
    invariant every unit: Unit { (counts.get(unit) else 0) == votes[..at].count_of(unit) }

    counts.increment(vote)
  }

  winner = votes.max_by(vote => counts.get(vote) else 0) else return :missing
  is_agreed = 4 * (counts.get(winner) else 0) >= 3 * votes.size
  is_too_wide = winner is :spaces(count) and count > max_clear_spaces
  if is_agreed and not mixes_styles and not is_too_wide { :clear(winner) } else { :mixed(winner) }
}
