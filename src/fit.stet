// Tests an assumption against the mapped past slides.
import masks
import cpu/simd512
import ./layer { Survey }
import ./runs { Run }
import ./soils { Assumption, Both }
import ./terrain { Solved }
import ./threshold { Band, BandNumber, band_count }

// A number of cells for each survey result.
pub type BySurvey = [Int; 3]

pub const no_stable_gaps: Both<BySurvey> = Both { weak: [0; 3], strong: [0; 3] }

// One assumption's cells, by the band that they're shown in.
pub type Fit {
  counts: [BySurvey; band_count],
  stable_gaps: BySurvey,  // These are among the unknown cells.
}

pub fn Fit.new() -> Fit { Fit { counts: [[0; 3]; band_count], stable_gaps: [0; 3] } }

// Counts the cells in the runs, 64 at a time. `bands` has that many spare ones at its end.
pub simd fn of(bands: [BandNumber], slides: [Run<Survey>], stable_gaps: BySurvey = [0; 3]) -> Fit {
  simd512.enable()
  var tested = Fit { ..Fit(), stable_gaps }
  for run in slides {
    var counts = [0; band_count]
    for at in run.start..run.end by 64 {
      for band in 0..band_count { counts[band] += count_in_group(bands, at, run.end, u8(band)) }
    }

    for band in 0..band_count { tested.counts[band][Int(run.value)] += counts[band] }
  }

  tested
}

// Counts the cells that are stable in `filled`, and whose soil isn't one of the table's
// `soil_count`. Going through the runs takes most of the time, so both assumptions share that.
pub simd fn count_stable_gaps(
  filled: Both<Solved>,
  slides: [Run<Survey>],
  soils: [Run<u16>],
  soil_count: Size,
) -> Both<BySurvey> {
  simd512.enable()
  stable = Band.always_stable.number()
  var counts = no_stable_gaps, next: Size = 0
  for run in soils {
    if run.value < soil_count { continue }
    var at = run.start
    while at < run.end {
      while slides[next].end <= at { next += 1 }
      (end, survey) = (min(min(run.end, slides[next].end), at + 64), Int(slides[next].value))
      counts.weak[survey] += count_in_group(filled.weak.bands, at, end, stable)
      counts.strong[survey] += count_in_group(filled.strong.bands, at, end, stable)
      at = end
    }
  }

  counts
}

// Counts a band's cells among the 64 from `start`, but for any from `end` on.
inline fn count_in_group(bands: [BandNumber], start: Int, end: Int, band: u8) -> Int {
  group = bands[start..start + 64]
  wanted = u64.max_value() >> (64 - min(end - start, 64))
  (masks.bitmask_x64(k => group[k] == band) & wanted).count_ones()
}

pub fn Fit.merge(edit self, other: Fit) {
  for survey in 0..3 {
    for band in 0..band_count { @counts[band][survey] += other.counts[band][survey] }
    @stable_gaps[survey] += other.stable_gaps[survey]
  }
}

pub fn Fit.count(self, band: Band, survey: Survey) -> Int { @counts[Int(band)][Int(survey)] }

pub fn Fit.cells_in(self, band: Band) -> Int { @counts[Int(band)].sum() }

pub fn Fit.stable_gap_count(self) -> Int { @stable_gaps.sum() }

// The cells that the assumption says something about, from its most urgent band to its least.
// Unknown ground counts neither for it nor against it. A stable gap counts as stable, so that it
// can't win by leaving out the slides that it missed.
fn Fit.predictions(self, survey: Survey) -> List<Int> {
  Band.all.filter_map(band => match band {
    :unknown => none
    :always_stable => @count(band, survey) + @stable_gaps[Int(survey)]
    else => @count(band, survey)
  })
}

pub fn Fit.known_count(self, survey: Survey) -> Int { @predictions(survey).sum() }

// The score of a guess, or of putting every cell in one band.
pub const chance = 0.5

// The area under the ROC curve: the chance that a cell that slid is in a more urgent band than one
// that didn't, with a tie as half. Unlike a count of slides caught, it doesn't reward an assumption
// for calling everything unstable. It's none unless there are cells of both kinds.
pub fn Fit.score(self) -> F64? {
  pairs = i128(@known_count(:slide)) * @known_count(:no_slide)
  if pairs == 0 { return none }

  var half_points = i128(0), more_urgent_slides = 0
  stood = @predictions(:no_slide)
  for at, slides in @predictions(:slide) {
    half_points += i128(2 * more_urgent_slides + slides) * stood[at]
    more_urgent_slides += slides
  }

  F64(half_points) / F64(2 * pairs)
}

pub table Reason | text: Str {
  asked_for      | "as asked"
  fits_better    | "which fits past slides better"
  cautious       | "to be cautious, since past slides don't favor either"
}

pub data Choice { assumption: Assumption, reason: Reason }

// Picks the assumption for the map and the list.
pub fn choose(scores: Both<F64?>, asked_for: Assumption?) -> Choice {
  claim if asked_for is some(assumption) { result.assumption == assumption }

  // Calling all ground stable scores 0.5, so that's never enough to get the more hopeful map.
  claim if asked_for is none {
    (result.assumption is :strong)
      == (scores.weak is some(weak)
        and scores.strong is some(strong)
        and strong > weak
        and strong > 0.5)
  }

  // Nor does the report credit a soil that does no better than that.
  claim if result.reason is :fits_better {
    scores.under(result.assumption) is some(score) and score > 0.5
  }

  if asked_for is some(assumption) { return Choice { assumption, reason: :asked_for } }
  if scores.weak is some(weak) and scores.strong is some(strong) {
    if strong > weak and strong > chance {
      return Choice { assumption: :strong, reason: :fits_better }
    }

    if weak > strong and weak > chance { return Choice { assumption: :weak, reason: :fits_better } }
  }

  Choice { assumption: :weak, reason: :cautious }
}
