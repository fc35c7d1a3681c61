// Tests an assumption against the mapped past slides.
import masks
import cpu/simd512
import ./layer { Survey }
import ./runs { Run }
import ./soils { Assumption, Both }
import ./threshold { Band, BandNumber, band_count }

// How many cells there are of each band and survey result. A gap in the soil map has the band that
// a default soil gives it.
pub type Fit {
  counts: [[Int; 3]; band_count],
  hidden: [Int; 3] = [0; 3],  // the gaps that count as stable here, but are shown as unknown
}

pub fn Fit.new() -> Fit { Fit { counts: [[0; 3]; band_count] } }

// Counts the cells in the runs, 64 at a time. `bands` has that many spare ones at its end.
pub simd fn of(bands: [BandNumber], slides: [Run<Survey>]) -> Fit {
  simd512.enable()
  var tested = Fit()
  for run in slides {
    var counts = [0; band_count]
    for at in run.start..run.end by 64 {
      group = bands[at..at + 64]
      in_run = u64.max_value() >> (64 - min(run.end - at, 64))
      for band in 0..band_count {
        counts[band] += (masks.bitmask_x64(k => group[k] == u8(band)) & in_run).count_ones()
      }
    }

    for band in 0..band_count { tested.counts[band][Int(run.value)] += counts[band] }
  }

  tested
}

// `shown` has the same cells, once the stable gaps have been made unknown.
pub fn Fit.note_hidden(edit self, shown: Fit) {
  for survey in Survey.all {
    @hidden[Int(survey)] = @count(:always_stable, survey) - shown.count(:always_stable, survey)
  }
}

pub fn Fit.merge(edit self, other: Fit) {
  for survey in 0..3 {
    for band in 0..band_count { @counts[band][survey] += other.counts[band][survey] }
    @hidden[survey] += other.hidden[survey]
  }
}

pub fn Fit.count(self, band: Band, survey: Survey) -> Int { @counts[Int(band)][Int(survey)] }

// How many of these cells the grids show in a band.
pub fn Fit.shown_count(self, band: Band, survey: Survey) -> Int {
  match band {
    :unknown => @count(band, survey) + @hidden[Int(survey)]
    :always_stable => @count(band, survey) - @hidden[Int(survey)]
    else => @count(band, survey)
  }
}

pub fn Fit.shown_in(self, band: Band) -> Int {
  Survey.all.sum(survey => @shown_count(band, survey))
}

pub fn Fit.hidden_count(self) -> Int { @hidden.sum() }

// Unknown ground predicts nothing, so it counts neither for an assumption nor against it.
pub fn Fit.known_count(self, survey: Survey) -> Int {
  Band.all.sum(band => @count(band, survey)) - @count(:unknown, survey)
}

// The score of a guess, or of putting every cell in one band.
pub const chance = 0.5

// The area under the ROC curve: the chance that a cell that slid is in a more urgent band than one
// that didn't, with a tie as half. Unlike a count of slides caught, it doesn't reward an assumption
// for calling everything unstable. It's none unless there are cells of both kinds.
pub fn Fit.score(self) -> F64? {
  pairs = i128(@known_count(:slide)) * @known_count(:no_slide)
  if pairs == 0 { return none }

  var half_points = i128(0), more_urgent_slides = 0
  for band in Band.all {
    if band is :unknown { continue }
    slides = @count(band, :slide)
    half_points += i128(2 * more_urgent_slides + slides) * @count(band, :no_slide)
    more_urgent_slides += slides
  }

  F64(half_points) / F64(2 * pairs)
}

pub table Reason | text: Str {
  asked_for      | "as asked"
  fits_better    | "which fits past slides better"
  cautious       | "to be cautious, since past slides don't favor either"
}

pub data Choice { assumption: Assumption, reason: Reason }

// Picks the assumption for the map and the list.
pub fn choose(scores: Both<F64?>, asked_for: Assumption?) -> Choice {
  claim if asked_for is some(assumption) { result.assumption == assumption }

  // Calling all ground stable scores 0.5, so that's never enough to get the more hopeful map.
  claim if asked_for is none {
    (result.assumption is :strong)
      == (scores.weak is some(weak)
        and scores.strong is some(strong)
        and strong > weak
        and strong > 0.5)
  }

  // Nor does the report credit a soil that does no better than that.
  claim if result.reason is :fits_better {
    scores.under(result.assumption) is some(score) and score > 0.5
  }

  if asked_for is some(assumption) { return Choice { assumption, reason: :asked_for } }
  if scores.weak is some(weak) and scores.strong is some(strong) {
    if strong > weak and strong > chance {
      return Choice { assumption: :strong, reason: :fits_better }
    }

    if weak > strong and weak > chance { return Choice { assumption: :weak, reason: :fits_better } }
  }

  Choice { assumption: :weak, reason: :cautious }
}
