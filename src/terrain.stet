// A stretch of hillside, and the SIMD loop that solves it.
import masks
import cpu/simd512
import ./plain { Cell }
import ./runs { Run }
import ./soils { Both }
import ./strength { Strength, sine }
import ./threshold { BandNumber, Threshold }

// The soil of a cell that has none. No table of soils is long enough to have this position.
pub const no_soil: u16 = 65_535

// The loop solves this many cells at a time, so each list has as many spare ones at its end.
pub const lanes = 16

// One list for each field of a `Cell`. A soil is a position in a table of soils.
pub data Terrain {
  slopes: List<F32>,
  depths: List<F32>,
  areas: List<F32>,
  soils: List<Run<u16>>,
  cell_width: F32,
}

pub fn Terrain.cell(self, at: Int, soil: Strength?) -> Cell {
  Cell { slope: @slopes[at], depth: @depths[at], area: @areas[at], soil }
}

// Each cell's threshold and band, under one assumption.
pub data Solved { cells: List<Threshold>, bands: List<BandNumber> } where bands.size == cells.size

pub fn Solved.new(size: Size) -> Solved {
  Solved { cells: List.filled(size, threshold.always_unstable), bands: List.filled(size, 0) }
}

spec fn Terrain.is_solved_at(self, at: Int, soil: Strength?, solved: Solved) -> Bool {
  identical(solved.cells[at], plain.solve(@cell(at, soil), @cell_width))
    and solved.bands[at] == solved.cells[at].band().number()
}

// Solves every cell in the runs of soil, under both assumptions.
pub simd fn Terrain.solve(
  self,
  strengths: Both<List<Strength>>,
  edit weak: Solved,
  edit strong: Solved,
) {
  require strengths.weak.size == strengths.strong.size
  require @depths.size == @slopes.size, @areas.size == @slopes.size
  require weak.cells.size == @slopes.size, strong.cells.size == @slopes.size
  require every run in @soils { run.start <= run.end and run.end + lanes <= @slopes.size }
  require every i in 1..@soils.size { @soils[i - 1].end == @soils[i].start }

  tested claim every run in @soils {
    every at in run.start..run.end {
      @is_solved_at(at, strengths.weak.get(run.value), weak)
        and @is_solved_at(at, strengths.strong.get(run.value), strong)
    }
  }

  // Missing soil data is never stable ground.
  tested claim every run in @soils {
    every at in run.start..run.end {
      if run.value >= strengths.weak.size or @depths[at].is_nan() {
        weak.cells[at].band() is :unknown and strong.cells[at].band() is :unknown
      }
    }
  }

  // The last group of a run goes beyond it, and the next run then puts those cells right.
  simd512.enable()
  for run in @soils {
    if run.value >= strengths.weak.size {
      for at in run.start..run.end by lanes {
        weak.store(at, [threshold.unknown.rain; lanes])
        strong.store(at, [threshold.unknown.rain; lanes])
      }

      continue
    }

    (weak_soil, strong_soil) = (strengths.weak[run.value], strengths.strong[run.value])
    (weak_steepest, strong_steepest) = (steepest(weak_soil), steepest(strong_soil))
    for at in run.start..run.end by lanes {
      (slopes, depths) = (@slopes[at..at + lanes], @depths[at..at + lanes])
      areas = @areas[at..at + lanes]
      var weak_rains = [F32(0); lanes], strong_rains = [F32(0); lanes]
      if masks.bitmask_x16(k => slopes[k] >= min(weak_steepest, strong_steepest)) == 0 {
        // Both assumptions have the same angle, so they share its sine and cosine.
        for k in 0..lanes {
          weak_rains[k] = solve_lane(slopes[k], depths[k], areas[k], weak_soil, @cell_width)
          strong_rains[k] = solve_lane(slopes[k], depths[k], areas[k], strong_soil, @cell_width)
        }
      } else {
        for k in 0..lanes {
          (weak_angle, strong_angle) =
            (min(slopes[k], weak_steepest), min(slopes[k], strong_steepest))
          weak_rains[k] = solve_lane(weak_angle, depths[k], areas[k], weak_soil, @cell_width)
          strong_rains[k] = solve_lane(strong_angle, depths[k], areas[k], strong_soil, @cell_width)
        }
      }

      weak.store(at, weak_rains)
      strong.store(at, strong_rains)
    }
  }
}

inline fn steepest(soil: Strength) -> F32 { 45.0 + soil.friction * 0.5 }

inline fn Solved.store(edit self, at: Size, rains: [F32; lanes]) {
  var numbers = [u32(0); lanes]
  for k in 0..lanes { numbers[k] = Threshold { rain: rains[k] }.band_number() }
  edit cells = @cells[at..at + lanes]
  for k in 0..lanes { cells[k].rain = rains[k] }
  edit bands = @bands[at..at + lanes]
  for k in 0..lanes { bands[k] = u8(numbers[k]) }
}

// This is `plain.solve` without its branches: it works out every case, and then picks one.
inline fn solve_lane(angle: F32, depth: F32, area: F32, soil: Strength, width: F32) -> F32 {
  is_known = (angle >= 0.0) & (depth > 0.0) & (area >= 0.0)
  cosine = sine(90.0 - angle)
  thickness = depth * cosine
  dry_margin = soil.cohesion + soil.weight * thickness * sine(soil.friction - angle)
  lost_when_saturated = soil.uplift * thickness * cosine
  saturating_rain = soil.conductivity * thickness * sine(angle) * width / max(area, width * width)

  var rain = dry_margin / lost_when_saturated * saturating_rain
  rain = if dry_margin > lost_when_saturated { threshold.always_stable.rain } else { rain }
  rain = if dry_margin <= 0.0 { threshold.always_unstable.rain } else { rain }
  if is_known { rain } else { threshold.unknown.rain }
}
