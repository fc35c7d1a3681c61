// The plain version: the balance of forces in one cell.
//
// Soil of vertical depth z and unit weight g lies on a slope t. With a share w of it saturated,
//
//     driving   = g z sin(t) cos(t)
//     resisting = cohesion + (g - w g_water) z cos(t)^2 tan(friction)
//
// Steady rain q on an uphill area A drains through a cell of width b, so
//
//     w = min(1, q A / (b conductivity z cos(t) sin(t)))
//
// The cell fails when driving reaches resisting, and `solve` returns the least such q.
import ./strength { Strength, sine }
import ./threshold { Threshold }

// A missing measurement is NaN.
pub data Cell {
  slope: F32,  // degrees
  depth: F32,  // m, measured vertically
  area: F32,   // m2 that drain through the cell
  soil: Strength?,
}

pub fn Cell.is_measured(self) -> Bool { @slope >= 0.0 and @depth > 0.0 and @area >= 0.0 }

// Whether a cell has all of its inputs, and they're ones that the readers accept.
pub spec fn Cell.is_complete(self, width: F32) -> Bool {
  @soil is not none
    and 0.0 <= @slope <= 90.0
    and 0.0 < @depth <= 1000.0
    and 0.0 <= @area <= F32.max_value()
    and 0.01 <= width <= 1e6
}

pub fn solve(cell: Cell, width: F32) -> Threshold {
  claim if cell.soil is none or cell.depth.is_nan() or cell.depth == 0.0 {
    result.class() is :unknown
  }

  claim if cell.slope.is_nan() or cell.area.is_nan() { result.class() is :unknown }
  claim if cell.is_complete(width) { result.class() is not :unknown and result.rain >= 0.0 }

  soil = cell.soil else return threshold.unknown
  if not cell.is_measured() { return threshold.unknown }
  if cell.slope <= soil.worst_dry { return Balance(cell.slope, cell, soil, width).threshold() }

  // On a cliff the formula thins the soil toward nothing, and would call it stable.
  dry = Balance(soil.worst_dry, cell, soil, width).threshold()
  wet = Balance(soil.worst_wet, cell, soil, width).threshold()
  if wet.rain < dry.rain { wet } else { dry }
}

// The forces in a cell. Resisting less driving is `dry_margin - w lost_when_saturated`, in kPa, and
// w is the rain's share of `saturating_rain`.
pub data Balance { dry_margin: F32, lost_when_saturated: F32, saturating_rain: F32 }

// Nothing has overflowed, and water never adds to the margin.
spec fn Balance.is_sound(self) -> Bool {
  -1e8 <= @dry_margin <= 1e8
    and 0.0 <= @lost_when_saturated <= 1e8
    and 0.0 <= @saturating_rain <= 1e25
}

// Judges a cell as if its slope were `angle`.
pub fn Balance.new(angle: F32, cell: Cell, soil: Strength, width: F32) -> Balance {
  claim if 0.0 <= angle <= 90.0 and cell.is_complete(width) { result.is_sound() }

  cosine = sine(90.0 - angle)
  thickness = cell.depth * cosine
  area = max(cell.area, width * width)  // Even a ridge catches the rain that falls on it.
  Balance {
    // As one sine of a difference, this loses no digits where the slope is near the friction angle.
    dry_margin: soil.cohesion + soil.weight * thickness * sine(soil.friction - angle),
    lost_when_saturated: soil.uplift * thickness * cosine,
    saturating_rain: soil.conductivity * thickness * sine(angle) * width / area,
  }
}

pub fn Balance.threshold(self) -> Threshold {
  claim if @is_sound() { result.rain >= 0.0 }

  if @dry_margin <= 0.0 { return threshold.always_unstable }
  if @dry_margin > @lost_when_saturated { return threshold.always_stable }
  Threshold { rain: @dry_margin / @lost_when_saturated * @saturating_rain }
}
