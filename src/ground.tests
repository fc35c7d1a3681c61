import random
import ./plain { Cell }
import ./terrain { no_soil }
import ./threshold { Band }

fn measurements(edit rng: random.Rng, count: Size, most: F64) -> List<F32> {
  List.filled_by(count, _ => match rng.below(20) {
    0 => F32.nan()
    1 => 0.0
    else => F32(rng.float() * most)
  })
}

const soil_table = "code,unit_weight,weak_cohesion,strong_cohesion,weak_friction,strong_friction,"
  + "weak_conductivity,strong_conductivity\n0,18,0,1,33,38,20,30\n1,17,6,9,24,24,0.5,0.5\n"

// Each value lasts for up to `longest` cells.
fn stretches<T: Plain>(edit rng: random.Rng, count: Size, longest: Size, choices: [T]) -> List<T> {
  var cells = List<T>()
  while cells.size < count {
    value = choices[rng.below(choices.size)]
    cells.grow_by(min(1 + rng.below(longest), count - cells.size), value)
  }

  cells
}

test "a strip gets the plain version's answers and fit, past the end of a vector or a run" {
  (count, longest_run) = (each(0, 1, 15, 16, 17, 100, 3000), each(1, 40, 150))
  var rng = random.new(7)
  positions = stretches(edit rng, count, longest_run, [u16(0), 0, 0, 0, 1, 1, 1, 1, no_soil])
  surveys = stretches(edit rng, count, longest_run, Survey.all)
  size = count + spare_cells
  var here = Ground {
    terrain: Terrain {
      slopes: measurements(edit rng, size, each(60.0, 90.0)),
      depths: measurements(edit rng, size, 4.0),
      areas: measurements(edit rng, size, 900.0),
      soils: runs.of(positions),
      cell_width: 5.0,
    },
    slides: runs.of(surveys),
    solved: Both { weak: Solved(size), strong: Solved(size) },
  }

  var known = soils.parse(soil_table)
  default_code: Code? = each(none, 0, 1)
  if default_code is some(code) { known.set_default(code) }
  strip = Strip { number: 0, first_cell: 0, top: 0, left: 0, rows: 1, columns: count }
  fits = here.solve(strip, known)

  for assumption in Assumption.all {
    (solved, strengths) = (here.solved.under(assumption), known.strengths.under(assumption))
    default_soil = default_code.map(code => strengths[code])
    var filled_bands = List.filled(size, Band.unknown.number())
    for at, position in positions {
      cell = here.terrain.cell(at, strengths.get(position))
      shown = if default_soil is none {
        plain.solve(cell, 5.0)
      } else {
        plain.solve_with_default(cell, default_soil, 5.0)
      }

      expect solved.cells[at].rain.bits() == shown.rain.bits()
      expect solved.bands[at] == shown.band().number()
      filled = plain.solve(Cell { ..cell, soil: cell.soil else default_soil }, 5.0)
      filled_bands[at] = filled.band().number()
    }

    expect fits.under(assumption).score() == fit.of(filled_bands, here.slides).score()
  }

  if count >= 100 {
    for class in threshold.Class.all {
      expect here.solved.weak.cells[..count].any(cell => cell.class() == class)
    }
  }
}
