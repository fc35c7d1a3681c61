import random

fn measurements(edit rng: random.Rng, count: Size, most: F64) -> List<F32> {
  List.filled_by(count, _ => match rng.below(20) {
    0 => F32.nan()
    1 => 0.0
    else => F32(rng.float() * most)
  })
}

test "the SIMD loop gives the plain version's answers, past the end of a vector or a run" {
  (count, longest_run) = (each(0, 1, 15, 16, 17, 100, 3000), each(1, 40))
  var rng = random.new(7), soils = List<u16>()
  while soils.size < count {
    soil = if rng.below(9) == 0 { no_soil } else { u16(rng.below(2)) }
    soils.grow_by(min(1 + rng.below(longest_run), count - soils.size), soil)
  }

  strengths = [Strength(0.0, 33.0, 18.0, 20.0), Strength(6.0, 24.0, 17.0, 0.5)]
  terrain = Terrain {
    slopes: measurements(edit rng, count + lanes, 90.0),
    depths: measurements(edit rng, count + lanes, 4.0),
    areas: measurements(edit rng, count + lanes, 900.0),
    soils: runs.of(soils),
    cell_width: 5.0,
  }

  var solved = List.filled(count + lanes, Threshold { rain: 123.0 })
  terrain.solve(strengths, edit solved)
  for at, soil in soils {
    expected = plain.solve(terrain.cell(at, strengths.get(soil)), 5.0)
    expect solved[at].rain.bits() == expected.rain.bits()
  }

  if count >= 100 {
    for class in threshold.Class.all { expect solved[..count].any(cell => cell.class() == class) }
  }
}
