import sim
import ./inspection
import ./layer { Survey }
import ./model { Model }
import ./runs
import ./soils { Both }
import ./strips { Plan }
import ./terrain { Solved }

// Stable ground with a few kinds of worse cell, so that many are equally bad.
fn any_cells(count: Size) -> List<Threshold> {
  mixes: [[F32]] = [[F32.infinity()], [0.0], [F32.nan()], [60.0, 80.0, F32.nan()]]
  kinds = mixes[Sim.below(mixes.size)]
  rarity = sim.one_of([2, 5, 20])
  List.filled_by(count, _ => {
    if Sim.below(rarity) == 0 {
      Threshold { rain: sim.one_of(kinds) }
    } else {
      threshold.always_stable
    }
  })
}

fn solved_as(cells: [Threshold]) -> Solved {
  Solved { cells, bands: cells.map(cell => cell.band().number()) }
}

// Most of these paths keep away from the edge, whose unknown ground would be their worst.
fn any_paths(whole: Frame) -> List<Code> {
  var paths = List.filled(whole.cell_count(), Code(0))
  for _ in 0..1 + Sim.below(12) {
    margin = sim.one_of([0, 3, 3, 3])
    row = margin + Sim.below(whole.rows - 2 * margin)
    column = margin + Sim.below(whole.columns - 2 * margin)
    length = min(sim.one_of([1, 1, 1, 3]), whole.columns - column)
    paths[row * whole.columns + column..][..length].fill(Code(1 + Sim.below(3)))
  }

  paths
}

test "however the strips are cut, the list is the plain version's, ties included" (
  assumption: Assumption,
  _round: u16,
) {
  whole = Frame { columns: 11, rows: 10, west: 0.0, south: 0.0, cell_width: 1.0 }
  (count, metres) = (whole.cell_count(), sim.one_of([0.0, 1.0, 1.41, 2.0, 2.24, 3.0]))
  solved = Both { weak: any_cells(count), strong: any_cells(count) }
  slides: List<Survey> = List.filled_by(count, _ => sim.one_of(Survey.all))
  paths = any_paths(whole)

  plan = Plan(whole, sim.one_of([4, 11, 35, 200]))
  var found = Surroundings(whole, assumption, Reach(metres, 1.0)), here = Ground(plan)
  for number in 0..plan.count() {
    strip = plan.strip(number)
    (first, end) = (strip.first_cell, strip.first_cell + strip.cell_count())
    here.solved.weak = solved_as(solved.weak[first..end])
    here.solved.strong = solved_as(solved.strong[first..end])
    (here.slides, here.paths) = (runs.of(slides[first..end]), runs.of(paths[first..end]))
    found.add(strip, here)
  }

  var rows = inspection.Rows()
  rows.spell(found.finish(), assumption, whole)

  // The model is given its cells already solved.
  unused: List<Text> = List.filled(count, "0")
  made = Model {
    frame: whole,
    slopes: unused,
    depths: unused,
    areas: unused,
    soils: unused,
    slides: slides.map(survey => "{Int(survey is :slide)}"),
    paths: paths.map(id => "{id}"),
    block: 1,
  }

  expect rows.text().utf8_lossy() == made.list_within(metres, solved, assumption)
}
