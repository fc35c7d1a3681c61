import ./terrain { Solved }
import ./layer { Survey }
import ./runs

// From the most urgent to the least. The two storms share a band.
table Sample | rain: F32      | band: Int {
  unstable   | 0.0            | 1
  storm      | 60.0           | 5
  big_storm  | 80.0           | 5
  deluge     | 3e38           | 7
  unknown    | F32.nan()      | 0
  stable     | F32.infinity() | 8
}

data Spot {
  weak: Sample,
  strong: Sample = :stable,
  survey: Survey = :no_slide,
  path: u8 where it <= 3,
}

fn solved_as(samples: [Sample]) -> Solved {
  var cells = samples.map(sample => Threshold { rain: sample.rain })
  cells.grow_by(ground.spare_cells, threshold.always_unstable)
  Solved { cells, bands: cells.map(cell => cell.band().number()) }
}

// Ranks the blocks if they have a size, and otherwise the paths.
fn ranked(spots: [Spot], columns: Side, block: Side?, assumption: Assumption) -> List<Entry> {
  if spots.is_empty() { return [] }
  whole = Frame { columns, rows: spots.size / columns, west: 0.0, south: 0.0, cell_width: 1.0 }
  plan = strips.Plan(whole, each(2, 5, 100))
  var found = Sites(assumption)
  var here = Ground(plan)
  var cutter = Cutter(whole, assumption)
  for number in 0..plan.count() {
    strip = plan.strip(number)
    part = spots[strip.first_cell..][..strip.cell_count()]
    here.solved.weak = solved_as(part.map(spot => spot.weak))
    here.solved.strong = solved_as(part.map(spot => spot.strong))
    here.slides = runs.of(part.map(spot => spot.survey))
    here.paths = runs.of(part.map(spot => u32(spot.path)))
    if block is some(side) {
      cutter.cut(strip, here, side)
      found.add_blocks(cutter.pieces)
    } else {
      found.add_paths(strip, here)
    }
  }

  ranking.top(found.finish(), spots.size)
}

fn worst_at(entry: Entry) -> Int {
  :on_site(cell) = entry.location else panic("there's no reach")
  cell
}

test "paths are summed up and ranked as a slow model does it" (
  spots: List<Spot>,
  assumption: Assumption,
) {
  var expected = List<(Int, Int, Int, Int, Int, Int)>()
  for path in 1..=3 {
    on_path = spots.filter(spot => spot.path == path)
    samples = on_path.map(spot => if assumption is :weak { spot.weak } else { spot.strong })
    worst = samples.min_by(sample => Int(sample)) else continue
    others = on_path.map(spot => Int(if assumption is :weak { spot.strong } else { spot.weak }))
    other = others.sorted()[0]
    in_band = samples.count(sample => sample.band == worst.band)
    slid = on_path.count(spot => spot.survey is :slide)
    expected.push(
      (Int(worst), other, -in_band, -slid, path, samples.count(sample => sample is :unknown))
    )
  }

  found = ranked(spots, max(spots.size, 1), none, assumption)
  expect found.size == expected.size
  for at, (sample, other, in_band, slid, path, unknown_cells) in expected.sorted() {
    expect found[at].worst.rain.bits() == Sample.all[sample].rain.bits()
    expect (found[at].cells_in_band, found[at].unknown_cells) == (-in_band, unknown_cells)
    expect (found[at].id, found[at].slide_cells) == (path, -slid)
    spot = spots[worst_at(found[at])]
    samples = if assumption is :weak { (spot.weak, spot.strong) } else { (spot.strong, spot.weak) }
    expect spot.path == path and Int(samples.0) == sample
    if samples.0 is :stable { expect Int(samples.1) == other }
  }
}

test "blocks cover every cell once, even at ragged edges" {
  var spots = List.filled(15, Spot { weak: :stable, strong: :deluge, path: 0 })
  spots[8].weak = :unknown
  spots[14].weak = :storm
  found = ranked(spots, 5, 2, :weak)
  expect found.map(site => site.id) == [6, 2, 1, 3, 4, 5]
  expect found.map(site => site.cells) == [1, 4, 4, 2, 2, 2]
  expect found.map(worst_at) == [14, 8, 0, 4, 10, 12]
}

test "a short path that only weak soil would tip comes before a long one that nothing would" {
  var spots = List.filled_by(5, at => Spot { weak: :stable, path: if at < 3 { 1 } else { 2 } })
  spots[4].weak = :storm
  found = ranked(spots, 5, none, :strong)
  expect found.map(site => (site.id, site.needs_inspection())) == [(2, true), (1, false)]
  expect worst_at(found[0]) == 4
}

test "a block counts just the cells that are in its worst band" {
  samples = [Sample.storm, :deluge, :unknown, :stable]
  spots = List.filled_by(4, _ => Spot { weak: each(samples), strong: :storm, path: 0 })
  worst = spots.map(spot => Int(spot.weak)).min() else panic("it has cells")
  [block] = ranked(spots, 2, 2, :weak) else panic("they make one block")
  expect block.cells_in_band == spots.count(spot => Int(spot.weak) == worst)
  expect block.unknown_cells == spots.count(spot => spot.weak is :unknown)
}
