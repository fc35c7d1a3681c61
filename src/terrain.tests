import random

fn measurements(edit rng: random.Rng, count: Size, most: F64) -> List<F32> {
  List.filled_by(count, _ => match rng.below(20) {
    0 => F32.nan()
    1 => 0.0
    else => F32(rng.float() * most)
  })
}

test "the SIMD loop gives the plain version's answers, past the end of a vector or a job" {
  count = each(0, 1, 15, 16, 17, 100, cells_per_job + 21)
  var rng = random.new(7)
  strengths = [Strength(0.0, 33.0, 18.0, 20.0), Strength(6.0, 24.0, 17.0, 0.5)]
  terrain = Terrain {
    slopes: measurements(edit rng, count, 90.0),
    depths: measurements(edit rng, count, 4.0),
    areas: measurements(edit rng, count, 900.0),
    soils: List.filled_by(count, _ => if rng.below(9) == 0 { no_soil } else { u16(rng.below(2)) }),
    cell_width: 5.0,
  }

  solved = terrain.solve(strengths)
  expect solved.size == count
  for at, fast in solved {
    expect fast.rain.bits() == plain.solve(terrain.cell(at, strengths), 5.0).rain.bits()
  }

  if count >= 100 {
    for class in threshold.Class.all { expect solved.any(cell => cell.class() == class) }
  }
}
