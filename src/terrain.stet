// A stretch of hillside, and the SIMD loop that solves it.
import masks
import cpu/simd512
import ./plain { Cell }
import ./runs { Run }
import ./soils { Both }
import ./strength { Strength, sine }
import ./threshold { Band, BandNumber, Threshold }

// The soil of a cell that has none. No table of soils is long enough to have this position.
pub const no_soil: u16 = 65_535

// The loop solves this many cells at a time, so each list has as many spare ones at its end.
pub const lanes = 16

// One list for each field of a `Cell`. A soil is a position in a table of soils.
pub data Terrain {
  slopes: List<F32>,
  depths: List<F32>,
  areas: List<F32>,
  soils: List<Run<u16>>,
  cell_width: F32,
}

pub fn Terrain.cell(self, at: Int, soil: Strength?) -> Cell {
  Cell { slope: @slopes[at], depth: @depths[at], area: @areas[at], soil }
}

// Each cell's threshold and band, under one assumption.
pub data Solved { cells: List<Threshold>, bands: List<BandNumber> } where bands.size == cells.size

pub fn Solved.new(size: Size) -> Solved {
  Solved { cells: List.filled(size, threshold.always_unstable), bands: List.filled(size, 0) }
}

spec fn Terrain.is_solved_at(self, at: Int, soil: Strength?, solved: Solved) -> Bool {
  identical(solved.cells[at], plain.solve(@cell(at, soil), @cell_width))
    and solved.bands[at] == solved.cells[at].band().number()
}

// Whether a cell has the answer that it would if the gaps in the soil map held the default.
spec fn Terrain.is_filled_at(
  self,
  at: Int,
  strengths: [Strength],
  soil: u16,
  default_soil: u16,
  solved: Solved,
) -> Bool {
  @is_solved_at(at, strengths.get(soil) else strengths.get(default_soil), solved)
}

// Whether it has the answer that's shown.
pub spec fn Terrain.is_shown_at(
  self,
  at: Int,
  strengths: [Strength],
  soil: u16,
  default_soil: u16,
  solved: Solved,
) -> Bool {
  (cell, default_strength) = (@cell(at, strengths.get(soil)), strengths.get(default_soil))
  identical(solved.cells[at], plain.solve_with_default(cell, default_strength, @cell_width))
    and solved.bands[at] == solved.cells[at].band().number()
}

// Solves the first `count` cells, under both assumptions, as if the gaps in the soil map held the
// default. That's a position, or `no_soil`.
pub simd fn Terrain.solve_filled(
  self,
  count: Size,
  strengths: Both<List<Strength>>,
  default_soil: u16,
  edit weak: Solved,
  edit strong: Solved,
) {
  require strengths.weak.size == strengths.strong.size
  require @depths.size == @slopes.size, @areas.size == @slopes.size
  require weak.cells.size == @slopes.size, strong.cells.size == @slopes.size
  require count + lanes <= @slopes.size
  require every run in @soils { run.start <= run.end and run.end + lanes <= @slopes.size }
  require every i in 1..@soils.size { @soils[i - 1].end == @soils[i].start }

  claim weak.cells.size == @slopes.size and strong.cells.size == @slopes.size
  claim every run in @soils {
    every at in run.start..run.end {
      @is_filled_at(at, strengths.weak, run.value, default_soil, weak)
        and @is_filled_at(at, strengths.strong, run.value, default_soil, strong)
    }
  }

  // The last group of a run goes beyond it, and the next run then puts those cells right.
  simd512.enable()
  for i, run in @soils {
    // A run leaves the cells before it alone, so the earlier runs stay solved.
    invariant every j in 0..i {
      every at in @soils[j].start..@soils[j].end {
        @is_filled_at(at, strengths.weak, @soils[j].value, default_soil, weak)
          and @is_filled_at(at, strengths.strong, @soils[j].value, default_soil, strong)
      }
    }

    position = if run.value < strengths.weak.size { run.value } else { default_soil }
    soil = Both { weak: strengths.weak.get(position), strong: strengths.strong.get(position) }
    @solve_run(run.start, run.end, soil, edit weak, edit strong)
  }
}

// Makes a cell unknown if it's stable and its soil isn't one of the table's `soil_count`.
pub simd fn Solved.make_stable_gaps_unknown(edit self, soils: [Run<u16>], soil_count: Size) {
  require every run in soils { run.start <= run.end <= @cells.size }
  require every i in 1..soils.size { soils[i - 1].end == soils[i].start }

  claim @cells.size == old @cells.size
  claim every run in soils {
    every at in run.start..run.end { @shows(old self, at, is_gap: run.value >= soil_count) }
  }

  simd512.enable()
  for i, run in soils {
    invariant every j in 0..i {
      soils[j].end <= runs.end(soils[..i]) and every at in soils[j].start..soils[j].end {
        @shows(old self, at, is_gap: soils[j].value >= soil_count)
      }
    }

    invariant every at in runs.end(soils[..i])..@cells.size { @agrees_at(at, old self) }

    if run.value >= soil_count { @make_stable_unknown(run.start, run.end) }
  }
}

// Whether a cell has the answer that's shown for the one in `filled`.
spec fn Solved.shows(self, filled: Solved, at: Int, is_gap: Bool) -> Bool {
  if is_gap and filled.cells[at].class() is :always_stable {
    identical(@cells[at], threshold.unknown) and @bands[at] == Band.unknown.number()
  } else {
    @agrees_at(at, filled)
  }
}

spec fn Solved.agrees_at(self, at: Int, other: Solved) -> Bool {
  identical(@cells[at], other.cells[at]) and @bands[at] == other.bands[at]
}

spec fn Solved.agrees_before(self, end: Int, other: Solved) -> Bool {
  every at in 0..end { @agrees_at(at, other) }
}

inline fn Solved.make_stable_unknown(edit self, start: Size, end: Size) {
  require start <= end <= @cells.size

  claim @cells.size == old @cells.size and @agrees_before(start, old self)
  claim every at in start..end { @shows(old self, at, is_gap: true) }
  claim every at in end..@cells.size { @agrees_at(at, old self) }

  edit cells = @cells[start..end]
  edit bands = @bands[start..end]
  for k in 0..cells.size {
    is_stable = cells[k].rain == threshold.always_stable.rain
    cells[k].rain = if is_stable { threshold.unknown.rain } else { cells[k].rain }
    bands[k] = if is_stable { Band.unknown.number() } else { bands[k] }
  }
}

inline fn Terrain.solve_run(
  self,
  start: Size,
  end: Size,
  soil: Both<Strength?>,
  edit weak: Solved,
  edit strong: Solved,
) {
  require @depths.size == @slopes.size, @areas.size == @slopes.size
  require weak.cells.size == @slopes.size, strong.cells.size == @slopes.size
  require start <= end, end + lanes <= @slopes.size, (soil.weak is none) == (soil.strong is none)

  claim weak.cells.size == @slopes.size and strong.cells.size == @slopes.size
  claim weak.agrees_before(start, old weak) and strong.agrees_before(start, old strong)
  claim every i in start..end {
    @is_solved_at(i, soil.weak, weak) and @is_solved_at(i, soil.strong, strong)
  }

  for at in start..end by lanes {
    rains = @solve_group(at, soil)
    weak.store(at, rains.weak)
    strong.store(at, rains.strong)
  }
}

spec fn Terrain.are_solved(
  self,
  at: Int,
  count: Int,
  soil: Strength?,
  rains: [F32; lanes],
) -> Bool {
  every k in 0..count {
    identical(rains[k], plain.solve(@cell(at + k, soil), @cell_width).rain)
  }
}

inline fn Terrain.solve_group(self, at: Size, soil: Both<Strength?>) -> Both<[F32; lanes]> {
  require @depths.size == @slopes.size, @areas.size == @slopes.size, at + lanes <= @slopes.size
  require (soil.weak is none) == (soil.strong is none)

  claim @are_solved(at, lanes, soil.weak, result.weak)
  claim @are_solved(at, lanes, soil.strong, result.strong)

  var weak = [threshold.unknown.rain; lanes], strong = [threshold.unknown.rain; lanes]
  (some(weak_soil), some(strong_soil)) = (soil.weak, soil.strong) else return Both { weak, strong }
  (slopes, depths, areas) =
    (@slopes[at..at + lanes], @depths[at..at + lanes], @areas[at..at + lanes])
  (weak_most, strong_most) = (weak_soil.worst_wet, strong_soil.worst_wet)
  if masks.bitmask_x16(k => (slopes[k] <= weak_most) & (slopes[k] <= strong_most)) == 0xffff {
    // Both assumptions have the same angle, so they share its sine and cosine.
    for k in 0..lanes {
      weak[k] = solve_lane(slopes[k], slopes[k], depths[k], areas[k], weak_soil, @cell_width)
      strong[k] = solve_lane(slopes[k], slopes[k], depths[k], areas[k], strong_soil, @cell_width)
    }
  } else {
    for k in 0..lanes {
      weak[k] = solve_any_lane(slopes[k], depths[k], areas[k], weak_soil, @cell_width)
      strong[k] = solve_any_lane(slopes[k], depths[k], areas[k], strong_soil, @cell_width)
    }
  }

  Both { weak, strong }
}

inline fn Solved.store(edit self, at: Size, rains: [F32; lanes]) {
  require at + lanes <= @cells.size

  claim @cells.size == old @cells.size and @agrees_before(at, old self)
  claim every i in at..at + lanes {
    identical(@cells[i].rain, rains[i - at]) and @bands[i] == @cells[i].band().number()
  }

  var numbers = [u32(0); lanes]
  for k in 0..lanes { numbers[k] = Threshold { rain: rains[k] }.band_number() }
  edit cells = @cells[at..at + lanes]
  for k in 0..lanes { cells[k].rain = rains[k] }
  edit bands = @bands[at..at + lanes]
  for k in 0..lanes { bands[k] = u8(numbers[k]) }
}

// This is `plain.solve` without its branches: it works out every case, and then picks one.
inline fn solve_any_lane(slope: F32, depth: F32, area: F32, soil: Strength, width: F32) -> F32 {
  claim identical(result, plain.solve(Cell { slope, depth, area, soil }, width).rain)

  is_cliff = not (slope <= soil.worst_wet)
  dry_angle = if is_cliff { min(slope, soil.worst_dry) } else { slope }
  dry = solve_lane(slope, dry_angle, depth, area, soil, width)
  wet = solve_lane(slope, soil.worst_wet, depth, area, soil, width)
  if is_cliff & (wet < dry) { wet } else { dry }
}

// Judges a cell as if its slope were `angle`.
inline fn solve_lane(
  slope: F32,
  angle: F32,
  depth: F32,
  area: F32,
  soil: Strength,
  width: F32,
) -> F32 {
  spec cell = Cell { slope, depth, area, soil }
  claim if cell.is_measured() {
    identical(result, plain.Balance(angle, cell, soil, width).threshold().rain)
  } else {
    result.is_nan()
  }

  is_known = (slope >= 0.0) & (depth > 0.0) & (area >= 0.0)
  cosine = sine(90.0 - angle)
  thickness = depth * cosine
  dry_margin = soil.cohesion + soil.weight * thickness * sine(soil.friction - angle)
  lost_when_saturated = soil.uplift * thickness * cosine
  saturating_rain = soil.conductivity * thickness * sine(angle) * width / max(area, width * width)

  var rain = dry_margin / lost_when_saturated * saturating_rain
  rain = if dry_margin > lost_when_saturated { threshold.always_stable.rain } else { rain }
  rain = if dry_margin <= 0.0 { threshold.always_unstable.rain } else { rain }
  if is_known { rain } else { threshold.unknown.rain }
}
