// A stretch of hillside, and the SIMD loop that solves it.
import cpu/simd512
import ./plain { Cell }
import ./runs { Run }
import ./strength { Strength, sine }
import ./threshold { Threshold }

// The soil of a cell that has none. No table of soils is long enough to have this position.
pub const no_soil: u16 = 65_535

// The loop solves this many cells at a time, so each list has as many spare ones at its end.
pub const lanes = 16

// One list for each field of a `Cell`. A soil is a position in a table of soils.
pub data Terrain {
  slopes: List<F32>,
  depths: List<F32>,
  areas: List<F32>,
  soils: List<Run<u16>>,
  cell_width: F32,
}

pub fn Terrain.cell(self, at: Int, soil: Strength?) -> Cell {
  Cell { slope: @slopes[at], depth: @depths[at], area: @areas[at], soil }
}

// Finds the threshold of every cell in the runs of soil, where `strengths` has one assumption about
// each soil.
pub simd fn Terrain.solve(self, strengths: [Strength], edit out: [Threshold]) {
  require @slopes.size == out.size, @depths.size == out.size, @areas.size == out.size
  require every run in @soils { run.start <= run.end and run.end + lanes <= out.size }
  require every i in 1..@soils.size { @soils[i - 1].end == @soils[i].start }

  tested claim every run in @soils {
    every at in run.start..run.end {
      identical(out[at], plain.solve(@cell(at, strengths.get(run.value)), @cell_width))
    }
  }

  // Missing soil data is never stable ground.
  tested claim every run in @soils {
    every at in run.start..run.end {
      if run.value >= strengths.size or @depths[at].is_nan() { out[at].band() is :unknown }
    }
  }

  simd512.enable()
  for run in @soils {
    soil = strengths.get(run.value) else {
      out[run.start..run.end].fill(threshold.unknown)
      continue
    }

    // The last pass goes beyond the run, and the next run then puts those cells right.
    for at in run.start..run.end by lanes {
      (slopes, depths) = (@slopes[at..at + lanes], @depths[at..at + lanes])
      areas = @areas[at..at + lanes]
      var rains = [F32(0); lanes]
      for k in 0..lanes {
        rains[k] = solve_lane(slopes[k], depths[k], areas[k], soil, @cell_width)
      }

      edit solved = out[at..at + lanes]
      for k in 0..lanes { solved[k].rain = rains[k] }
    }
  }
}

// This is `plain.solve` without its branches: it works out every case, and then picks one.
inline fn solve_lane(slope: F32, depth: F32, area: F32, soil: Strength, width: F32) -> F32 {
  is_known = (slope >= 0.0) & (depth > 0.0) & (area >= 0.0)
  angle = min(slope, 45.0 + soil.friction * 0.5)
  cosine = sine(90.0 - angle)
  thickness = depth * cosine
  dry_margin = soil.cohesion + soil.weight * thickness * sine(soil.friction - angle)
  lost_when_saturated = soil.uplift * thickness * cosine
  saturating_rain = soil.conductivity * thickness * sine(angle) * width / max(area, width * width)

  var rain = dry_margin / lost_when_saturated * saturating_rain
  rain = if dry_margin > lost_when_saturated { threshold.always_stable.rain } else { rain }
  rain = if dry_margin <= 0.0 { threshold.always_unstable.rain } else { rain }
  if is_known { rain } else { threshold.unknown.rain }
}
