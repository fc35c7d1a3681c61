// The whole hillside, and the SIMD loop that solves it.
import cpu/simd
import ./plain { Cell }
import ./strength { Strength, sine }
import ./threshold { Threshold }

// The soil of a cell that has none. No table of soils is long enough to have this position.
pub const no_soil: u16 = 65_535

const cells_per_job = 1 << 16

// One list for each field of a `Cell`. A soil is a position in a table of soils.
pub data Terrain {
  slopes: List<F32>,
  depths: List<F32>,
  areas: List<F32>,
  soils: List<u16>,
  cell_width: F32,
} where depths.size == slopes.size and areas.size == slopes.size and soils.size == slopes.size

pub fn Terrain.cell(self, at: Int, strengths: [Strength]) -> Cell {
  require 0 <= at < @slopes.size

  Cell { slope: @slopes[at], depth: @depths[at], area: @areas[at], soil: strengths.get(@soils[at]) }
}

// Returns every cell's threshold, where `strengths` has one assumption about each soil.
pub fn Terrain.solve(self, strengths: [Strength]) -> List<Threshold> {
  require 0 < strengths.size <= no_soil

  claim result.size == @slopes.size
  claim every at in 0..result.size {
    identical(result[at], plain.solve(@cell(at, strengths), @cell_width))
  }

  // Missing soil data is never stable ground.
  claim every at in 0..result.size {
    if @soils[at] == no_soil or @depths[at].is_nan() { result[at].band() is :unknown }
  }

  var solved = List.filled(@slopes.size, threshold.unknown)
  solved.parallel_chunks(
    cells_per_job,
    (first, edit part) => @solve_part(strengths, first, edit part),
  )
  solved
}

// This is `plain.solve` without its branches: each lane works out every case, and then picks one.
simd fn Terrain.solve_part(self, strengths: [Strength], first: Size, edit out: [Threshold]) {
  require 0 < strengths.size <= no_soil, first + out.size <= @slopes.size

  claim every i in 0..out.size {
    identical(out[i], plain.solve(@cell(first + i, strengths), @cell_width))
  }

  simd.enable_gathers()
  end = first + out.size
  (slopes, depths) = (@slopes[first..end], @depths[first..end])
  (areas, soils) = (@areas[first..end], @soils[first..end])
  width = @cell_width
  last_soil = u16(strengths.size - 1)
  for i in 0..out.size {
    is_known = (soils[i] <= last_soil) & (slopes[i] >= 0.0) & (depths[i] > 0.0) & (areas[i] >= 0.0)
    soil = strengths[min(soils[i], last_soil)]  // A lane with no soil borrows one, and is dropped.
    angle = min(slopes[i], 45.0 + soil.friction * 0.5)
    cosine = sine(90.0 - angle)
    thickness = depths[i] * cosine
    dry_margin = soil.cohesion + soil.weight * thickness * sine(soil.friction - angle)
    lost_when_saturated = soil.uplift * thickness * cosine
    area = max(areas[i], width * width)
    saturating_rain = soil.conductivity * thickness * sine(angle) * width / area

    var rain = dry_margin / lost_when_saturated * saturating_rain
    rain = if dry_margin > lost_when_saturated { threshold.always_stable.rain } else { rain }
    rain = if dry_margin <= 0.0 { threshold.always_unstable.rain } else { rain }
    out[i].rain = if is_known { rain } else { threshold.unknown.rain }
  }
}
