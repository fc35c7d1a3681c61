// The plain version: the balance of forces in one cell.
//
// Soil of vertical depth z and unit weight g lies on a slope t. With a share w of it saturated,
//
//     driving   = g z sin(t) cos(t)
//     resisting = cohesion + (g - w g_water) z cos(t)^2 tan(friction)
//
// Steady rain q on an uphill area A drains through a cell of width b, so
//
//     w = min(1, q A / (b conductivity z cos(t) sin(t)))
//
// The cell fails when driving reaches resisting, and `solve` returns the least such q.
import ./strength { Strength, sine }
import ./threshold { Rain, Threshold }

// A missing measurement is NaN.
pub data Cell {
  slope: F32,  // degrees
  depth: F32,  // m, measured vertically
  area: F32,   // m2 that drain through the cell
  soil: Strength?,
}

pub fn Cell.is_measured(self) -> Bool { @slope >= 0.0 and @depth > 0.0 and @area >= 0.0 }

// Whether a cell has all of its inputs, in ranges that take in all that the readers accept.
pub spec fn Cell.is_complete(self, width: F32) -> Bool {
  @soil is not none
    and 0.0 <= @slope <= 90.0
    and 0.0 < @depth <= 1000.0
    and 0.0 <= @area <= F32.max_value()
    and 0.01 <= width <= 1e6
}

pub fn solve(cell: Cell, width: F32) -> Threshold {
  claim if cell.soil is none or cell.depth.is_nan() or cell.depth == 0.0 {
    result.class() is :unknown
  }

  claim if cell.slope.is_nan() or cell.area.is_nan() { result.class() is :unknown }
  claim if cell.is_complete(width) { result.class() is not :unknown and result.rain >= 0.0 }

  soil = cell.soil else return threshold.unknown
  if not cell.is_measured() { return threshold.unknown }
  if cell.slope <= soil.worst_wet { return Balance(cell.slope, cell, soil, width).threshold() }

  // On a cliff the formula thins the soil toward nothing, and would call it stable. That begins at
  // a gentler angle for saturated soil than for dry.
  dry = Balance(min(cell.slope, soil.worst_dry), cell, soil, width).threshold()
  wet = Balance(soil.worst_wet, cell, soil, width).threshold()
  if wet.rain < dry.rain { wet } else { dry }
}

// A cell that has no soil is judged with the default, if there is one. That can show that it fails,
// but nobody knows that it's stable.
pub fn solve_with_default(cell: Cell, default_soil: Strength?, width: F32) -> Threshold {
  claim if cell.soil is not none or default_soil is none { identical(result, solve(cell, width)) }
  claim if not cell.is_measured() { result.class() is :unknown }
  claim every rain: Rain {
    if cell.soil is none {
      result.fails_in(rain) == solve(Cell { ..cell, soil: default_soil }, width).fails_in(rain)
    }
  }

  // Missing soil data is never stable ground, and no default makes a cell safer than it was.
  claim if cell.soil is none { result.class() is not :always_stable }
  claim result.urgency() <= solve(cell, width).urgency()

  if cell.soil is not none { return solve(cell, width) }
  filled = solve(Cell { ..cell, soil: default_soil }, width)
  if filled.class() is :always_stable { threshold.unknown } else { filled }
}

// The forces in a cell. Resisting less driving is `dry_margin - w lost_when_saturated`, in kPa, and
// w is the rain's share of `saturating_rain`.
pub data Balance { dry_margin: F32, lost_when_saturated: F32, saturating_rain: F32 }

// Nothing has overflowed, and water never adds to the margin.
spec fn Balance.is_sound(self) -> Bool {
  -1e8 <= @dry_margin <= 1e8
    and 0.0 <= @lost_when_saturated <= 1e8
    and 0.0 <= @saturating_rain <= 1e25
}

// Judges a cell as if its slope were `angle`.
pub fn Balance.new(angle: F32, cell: Cell, soil: Strength, width: F32) -> Balance {
  claim if 0.0 <= angle <= 90.0 and cell.is_complete(width) { result.is_sound() }

  cosine = sine(90.0 - angle)
  thickness = cell.depth * cosine
  area = max(cell.area, width * width)  // Even a ridge catches the rain that falls on it.
  Balance {
    // As one sine of a difference, this loses no digits where the slope is near the friction angle.
    dry_margin: soil.cohesion + soil.weight * thickness * sine(soil.friction - angle),
    lost_when_saturated: soil.uplift * thickness * cosine,
    saturating_rain: soil.conductivity * thickness * sine(angle) * width / area,
  }
}

pub fn Balance.threshold(self) -> Threshold {
  claim if @is_sound() { result.rain >= 0.0 }

  if @dry_margin <= 0.0 { return threshold.always_unstable }
  if @dry_margin > @lost_when_saturated { return threshold.always_stable }
  Threshold { rain: @dry_margin / @lost_when_saturated * @saturating_rain }
}

// Whether driving reaches resisting in this rain. It works forward from the rain, and knows nothing
// of thresholds. The last line is `dry_margin <= w lost_when_saturated`, without its division.
spec fn Balance.tips_in(self, rain: F64) -> Bool {
  (dry, lost) = (F64(@dry_margin), F64(@lost_when_saturated))
  dry <= 0.0 or (dry <= lost and dry * F64(@saturating_rain) <= lost * rain)
}

// The forces that a cell is judged by. They're the same twice, unless it's a cliff.
spec fn Cell.balances(self, soil: Strength, width: F32) -> (Balance, Balance) {
  is_cliff = @slope > soil.worst_wet
  (
    Balance(if is_cliff { min(@slope, soil.worst_dry) } else { @slope }, self, soil, width),
    Balance(if is_cliff { soil.worst_wet } else { @slope }, self, soil, width),
  )
}

spec fn Cell.tips_in(self, width: F32, rain: F64) -> Bool {
  soil = @soil else return false
  (first, second) = @balances(soil, width)
  first.tips_in(rain) or second.tips_in(rain)
}

// If a cell's forces give way in some rain, they give way in any more.
pub proof fn more_rain_never_steadies(cell: Cell, width: F32, less: Rain, more: Rain) {
  require cell.is_complete(width), less <= more

  claim if cell.tips_in(width, less) { cell.tips_in(width, more) }

  if cell.soil is some(soil) {
    (first, second) = cell.balances(soil, width)
    more_rain_keeps_it_tipped(first, less, more)
    more_rain_keeps_it_tipped(second, less, more)
  }
}

proof fn more_rain_keeps_it_tipped(forces: Balance, less: Rain, more: Rain) {
  require forces.is_sound(), less <= more

  claim if forces.tips_in(less) { forces.tips_in(more) }
}

// A cell is said to fail in just the rains in which its forces give way, to a part in a million.
pub proof fn answers_follow_the_forces(cell: Cell, soil: Strength, width: F32, rain: Rain) {
  (first, second) = (cell.balances(soil, width).0, cell.balances(soil, width).1)

  require cell.is_complete(width), identical(cell.soil, some(soil))
  require not first.is_vanishing(), not second.is_vanishing()

  claim if solve(cell, width).fails_in(rain) {
    cell.tips_in(width, a_little_over(rain))
  } else {
    not cell.tips_in(width, a_little_under(rain))
  }

  threshold_follows_the_forces(first, rain)
  threshold_follows_the_forces(second, rain)
}

// The prover can't follow a division by a force this small. It takes soil that's thinner than an
// atom, or a friction angle that's all but 0.
spec fn Balance.is_vanishing(self) -> Bool { 0.0 < @lost_when_saturated < 1e-30 }

spec fn a_little_over(rain: Rain) -> F64 { F64(rain) * 1.000001 + 1e-9 }
spec fn a_little_under(rain: Rain) -> F64 { F64(rain) * 0.999999 - 1e-9 }

proof fn threshold_follows_the_forces(forces: Balance, rain: Rain) {
  require forces.is_sound(), not forces.is_vanishing()

  claim if forces.threshold().fails_in(rain) { forces.tips_in(a_little_over(rain)) }
  claim if not forces.threshold().fails_in(rain) { not forces.tips_in(a_little_under(rain)) }
}
