// Tests an assumption against the mapped past slides.
import ./layer { Survey }
import ./soils { Assumption, Both }
import ./threshold { Band, Threshold, band_count }

// How many cells there are of each band and survey result.
pub type Fit { counts: [[Int; 3]; band_count] }

pub fn Fit.new(solved: [Threshold], slides: [Survey]) -> Fit {
  require solved.size == slides.size

  var counts = [[0; 3]; band_count]
  for at, cell in solved { counts[Int(cell.band())][Int(slides[at])] += 1 }
  Fit { counts }
}

pub fn Fit.count(self, band: Band, survey: Survey) -> Int { @counts[Int(band)][Int(survey)] }

pub fn Fit.cells_in(self, band: Band) -> Int { @counts[Int(band)].sum() }

// Unknown ground predicts nothing, so it counts neither for an assumption nor against it.
pub fn Fit.known_count(self, survey: Survey) -> Int {
  Band.all.sum(band => @count(band, survey)) - @count(:unknown, survey)
}

// The area under the ROC curve: the chance that a cell that slid is in a more urgent band than one
// that didn't, with a tie as half. Unlike a count of slides caught, it doesn't reward an assumption
// for calling everything unstable. It's none unless there are cells of both kinds.
pub fn Fit.score(self) -> F64? {
  pairs = i128(@known_count(:slide)) * @known_count(:no_slide)
  if pairs == 0 { return none }

  var half_points = i128(0), more_urgent_slides = 0
  for band in Band.all {
    if band is :unknown { continue }
    slides = @count(band, :slide)
    half_points += i128(2 * more_urgent_slides + slides) * @count(band, :no_slide)
    more_urgent_slides += slides
  }

  F64(half_points) / F64(2 * pairs)
}

pub table Reason | text: Str {
  asked_for      | "as asked"
  fits_better    | "which fits past slides better"
  cautious       | "to be cautious, since past slides don't favor either"
}

pub data Choice { assumption: Assumption, reason: Reason }

// Picks the assumption for the map and the list.
pub fn choose(scores: Both<F64?>, asked_for: Assumption?) -> Choice {
  claim if asked_for is some(assumption) { result.assumption == assumption }
  claim if asked_for is none {
    (result.assumption is :strong)
      == (scores.weak is some(weak) and scores.strong is some(strong) and strong > weak)
  }

  if asked_for is some(assumption) { return Choice { assumption, reason: :asked_for } }
  if scores.weak is some(weak) and scores.strong is some(strong) and weak != strong {
    return Choice { assumption: if strong > weak { :strong } else { :weak }, reason: :fits_better }
  }

  Choice { assumption: :weak, reason: :cautious }
}
