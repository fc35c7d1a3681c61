import ./frame { Frame }
import ./layer { Survey }
import ./ranking { Entry }

// From the most urgent to the least. The two storms share a band.
table Sample | rain: F32      | band: Int {
  unstable   | 0.0            | 1
  storm      | 60.0           | 5
  big_storm  | 80.0           | 5
  deluge     | 3e38           | 7
  unknown    | F32.nan()      | 0
  stable     | F32.infinity() | 8
}

data Spot {
  weak: Sample,
  strong: Sample = :stable,
  survey: Survey = :no_slide,
  path: u8 where it <= 3,
}

fn study_of(spots: [Spot], columns: Side, rows: Side) -> Study {
  Study {
    frame: Frame { columns, rows, west: 0.0, south: 0.0, cell_width: 1.0 },
    solved: Both {
      weak: spots.map(spot => Threshold { rain: spot.weak.rain }),
      strong: spots.map(spot => Threshold { rain: spot.strong.rain }),
    },
    slides: spots.map(spot => spot.survey),
    paths: none,
    unlisted_soils: Set(),
  }
}

fn ranked(found: [Site], assumption: Assumption) -> List<Entry> {
  var piles = ranking.Piles()
  for site in found { piles.add(Entry(site, assumption)) }
  ranking.top(piles.in_order(), found.size)
}

test "paths are summed up and ranked as a slow model does it" (
  spots: List<Spot>,
  assumption: Assumption,
) {
  var expected = List<(Int, Int, Int, Int, Int, Int)>()
  for path in 1..=3 {
    on_path = spots.filter(spot => spot.path == path)
    samples = on_path.map(spot => if assumption is :weak { spot.weak } else { spot.strong })
    worst = samples.min_by(sample => Int(sample)) else continue
    others = on_path.map(spot => Int(if assumption is :weak { spot.strong } else { spot.weak }))
    other = others.sorted()[0]
    in_band = samples.count(sample => sample.band == worst.band)
    slid = on_path.count(spot => spot.survey is :slide)
    expected.push(
      (Int(worst), other, -in_band, -slid, path, samples.count(sample => sample is :unknown))
    )
  }

  gathered = paths(study_of(spots, max(spots.size, 1), 1), spots.map(spot => u32(spot.path)))
  found = ranked(gathered, assumption)
  expect found.size == expected.size
  for at, (sample, _, in_band, slid, path, unknown_cells) in expected.sorted() {
    site = gathered.first_where(site => site.id == path) else panic("it was found")
    worst = site.worst.under(assumption)
    expect found[at].worst.rain.bits() == Sample.all[sample].rain.bits()
    expect (found[at].cells_in_band, found[at].unknown_cells) == (-in_band, unknown_cells)
    expect (found[at].id, found[at].slide_cells) == (path, -slid)
    spot = spots[worst.cell]
    expect spot.path == path
      and Int(if assumption is :weak { spot.weak } else { spot.strong }) == sample
  }
}

test "blocks cover every cell once, even at ragged edges" {
  var spots = List.filled(15, Spot { weak: :stable, path: 0 })
  spots[8].weak = :unknown
  spots[14].weak = :storm
  found = blocks(study_of(spots, 5, 3), 2)
  expect found.map(site => site.cells) == [4, 4, 2, 2, 2, 1]
  expect ranked(found, :weak).map(site => site.id) == [6, 2, 1, 3, 4, 5]
  expect ranked(found, :weak).map(site => site.cell) == [14, 8, 0, 4, 10, 12]
}

test "a short path that only weak soil would tip comes before a long one that nothing would" {
  var spots = List.filled(5, Spot { weak: :stable, path: 0 })
  spots[4].weak = :storm
  found = ranked(paths(study_of(spots, 5, 1), [1, 1, 1, 2, 2]), :strong)
  expect found.map(site => (site.id, site.needs_inspection())) == [(2, true), (1, false)]
  expect found[0].cell == 4
}
