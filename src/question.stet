// How the claims about the list say that a site is just as urgent as its worst cell: every question
// gets the same answer from the site as from its cells.
import ./threshold { Threshold }

// Asks whether some ground has a cell that's at least this urgent, under the mapped assumption or
// under the other.
pub spec data Question { cell: Threshold, is_mapped: Bool }

pub spec fn Question.fits(self, mapped: Threshold, other: Threshold) -> Bool {
  (if @is_mapped { mapped } else { other }).urgency() <= @cell.urgency()
}
