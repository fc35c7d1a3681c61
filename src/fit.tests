// Each of these is in a band of its own.
table Sample | rain: F32 {
  unstable   | 0.0
  drizzle    | 4.0
  storm      | 80.0
  deluge     | 900.0
  stable     | F32.infinity()
  unknown    | F32.nan()
}

fn score_of(cells: [(Sample, Survey)]) -> F64? {
  var bands = cells.map(cell => threshold.Threshold { rain: cell.0.rain }.band().number())
  bands.grow_by(64, 0)
  of(bands, runs.of(cells.map(cell => cell.1))).score()
}

expect score_of([(:drizzle, :slide), (:stable, :no_slide), (:unknown, :slide)]) == 1.0
expect score_of([(:stable, :slide), (:storm, :no_slide)]) == 0.0
expect score_of([(:unstable, :slide), (:unstable, :no_slide)]) == 0.5
expect score_of([(:unstable, :slide), (:stable, :not_surveyed)]) == none

test "the score is what comparing every pair of cells gives" (cells: List<(Sample, Survey)>) {
  var points = 0.0, pairs = 0.0
  for (slid, _) in cells.filter(cell => cell.1 is :slide) {
    for (stood, _) in cells.filter(cell => cell.1 is :no_slide) {
      if slid is :unknown or stood is :unknown { continue }
      points += if slid.rain < stood.rain { 1.0 } else if slid == stood { 0.5 } else { 0.0 }
      pairs += 1.0
    }
  }

  expect score_of(cells) == if pairs > 0.0 { points / pairs } else { none }
}

test "the better fit is chosen, and the weak soil if neither is better" {
  expect choose(Both { weak: 0.7, strong: 0.8 }, none)
    == Choice { assumption: :strong, reason: :fits_better }
  expect choose(Both { weak: 0.8, strong: 0.7 }, none)
    == Choice { assumption: :weak, reason: :fits_better }
  expect choose(Both { weak: 0.8, strong: 0.8 }, none)
    == Choice { assumption: :weak, reason: :cautious }
}
