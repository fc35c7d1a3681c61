// The plain version: the balance of forces in one cell.
//
// Soil of vertical depth z and unit weight g lies on a slope t. With a share w of it saturated,
//
//     driving   = g z sin(t) cos(t)
//     resisting = cohesion + (g - w g_water) z cos(t)^2 tan(friction)
//
// Steady rain q on an uphill area A drains through a cell of width b, so
//
//     w = min(1, q A / (b conductivity z cos(t) sin(t)))
//
// The cell fails when driving reaches resisting, and `solve` returns the least such q.
import ./strength { Strength, sine }
import ./threshold { Threshold }

// A missing measurement is NaN.
pub data Cell {
  slope: F32,  // degrees
  depth: F32,  // m, measured vertically
  area: F32,   // m2 that drain through the cell
  soil: Strength?,
}

pub fn Cell.is_measured(self) -> Bool { @slope >= 0.0 and @depth > 0.0 and @area >= 0.0 }

pub fn solve(cell: Cell, width: F32) -> Threshold {
  claim if cell.soil is none or cell.depth.is_nan() or cell.depth == 0.0 {
    result.class() is :unknown
  }

  claim if cell.slope.is_nan() or cell.area.is_nan() { result.class() is :unknown }

  soil = cell.soil else return threshold.unknown
  if not cell.is_measured() { return threshold.unknown }
  if cell.slope <= soil.worst_dry { return solve_at(cell.slope, cell, soil, width) }

  // On a cliff the formula thins the soil toward nothing, and would call it stable.
  dry = solve_at(soil.worst_dry, cell, soil, width)
  wet = solve_at(soil.worst_wet, cell, soil, width)
  if wet.rain < dry.rain { wet } else { dry }
}

// Judges a cell as if its slope were `angle`.
pub fn solve_at(angle: F32, cell: Cell, soil: Strength, width: F32) -> Threshold {
  cosine = sine(90.0 - angle)
  thickness = cell.depth * cosine

  // Resisting less driving, when dry. As one sine of a difference, it loses no digits where the
  // slope is close to the friction angle.
  dry_margin = soil.cohesion + soil.weight * thickness * sine(soil.friction - angle)
  if dry_margin <= 0.0 { return threshold.always_unstable }

  lost_when_saturated = soil.uplift * thickness * cosine
  if dry_margin > lost_when_saturated { return threshold.always_stable }

  area = max(cell.area, width * width)  // Even a ridge catches the rain that falls on it.
  saturating_rain = soil.conductivity * thickness * sine(angle) * width / area
  Threshold { rain: dry_margin / lost_when_saturated * saturating_rain }
}
