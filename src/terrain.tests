import random

fn measurements(edit rng: random.Rng, count: Size, most: F64) -> List<F32> {
  List.filled_by(count, _ => match rng.below(20) {
    0 => F32.nan()
    1 => 0.0
    else => F32(rng.float() * most)
  })
}

test "the SIMD loop gives the plain version's answers, past the end of a vector or a run" {
  (count, longest_run) = (each(0, 1, 15, 16, 17, 100, 3000), each(1, 40))
  var rng = random.new(7), codes = List<u16>()
  while codes.size < count {
    soil = if rng.below(9) == 0 { no_soil } else { u16(rng.below(2)) }
    codes.grow_by(min(1 + rng.below(longest_run), count - codes.size), soil)
  }

  strengths: Both<List<Strength>> = Both {
    weak: [Strength(0.0, 33.0, 18.0, 20.0), Strength(6.0, 24.0, 17.0, 0.5)],
    strong: [Strength(1.0, 38.0, 18.0, 30.0), Strength(9.0, 24.0, 17.0, 0.5)],
  }

  terrain = Terrain {
    slopes: measurements(edit rng, count + lanes, each(60.0, 90.0)),
    depths: measurements(edit rng, count + lanes, 4.0),
    areas: measurements(edit rng, count + lanes, 900.0),
    soils: runs.of(codes),
    cell_width: 5.0,
  }

  var weak = Solved(count + lanes), strong = Solved(count + lanes)
  position = each(no_soil, 0, 1)
  terrain.solve_filled(count, strengths, position, edit weak, edit strong)
  weak.hide_stable_gaps(terrain.soils, strengths.weak.size)
  strong.hide_stable_gaps(terrain.soils, strengths.strong.size)
  for (solved, assumed) in [(weak, strengths.weak), (strong, strengths.strong)] {
    for at, soil in codes {
      cell = terrain.cell(at, assumed.get(soil))
      expected = match assumed.get(position) {
        none => plain.solve(cell, 5.0)
        some(supposed) => plain.solve_with_default(cell, supposed, 5.0)
      }

      expect solved.cells[at].rain.bits() == expected.rain.bits()
      expect solved.bands[at] == expected.band().number()
    }
  }

  if count >= 100 {
    for class in threshold.Class.all {
      expect weak.cells[..count].any(cell => cell.class() == class)
    }
  }
}
