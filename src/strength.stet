// One assumption about a soil, and the sine that the balance of forces is written in.

// These ranges are far wider than any soil's. They catch a value in the wrong unit, such as Pa or
// kg/m3, and keep the balance from overflowing. A soil has to outweigh water, or it would float.
pub type Cohesion = F64 where 0.0 <= it <= 1000.0, "must be from 0 to 1000 kPa"
pub type Friction = F64 where 0.0 <= it <= 89.0, "must be from 0 to 89 degrees"
pub type UnitWeight = F64 where 10.0 <= it <= 100.0, "must be from 10 to 100 kN/m3"
pub type Conductivity = F64 where 1e-12 <= it <= 1e6, "must be from 1e-12 to 1e6 m/day"

const water_unit_weight = 9.81  // kN/m3

// The terms of the balance that are the same in every cell of a soil. Their ranges follow from
// those above, and are checked as each soil is made, since a proof can't follow `cos` or `tan`.
pub type Strength {
  pub readonly cohesion: F32,      // kPa
  pub readonly friction: F32,      // degrees
  pub readonly weight: F32,        // the soil's unit weight / cos(friction), in kN/m3
  pub readonly uplift: F32,        // water's unit weight * tan(friction), in kN/m3
  pub readonly conductivity: F32,  // mm/day
  pub readonly worst_dry: F32,     // the slope that leaves it the least to spare when it's dry
  pub readonly worst_wet: F32,     // and when it's saturated, both in degrees
}
  where 0.0 <= cohesion <= 1000.0
    and 0.0 <= friction <= 89.0
    and 10.0 <= weight <= 6000.0
    and 0.0 <= uplift <= 600.0
    and 0.0 < conductivity <= 1e9
    and 45.0 <= worst_dry <= 89.5
    and 45.0 <= worst_wet <= 89.5

pub fn Strength.new(
  cohesion: Cohesion,
  friction: Friction,
  unit_weight: UnitWeight,
  conductivity: Conductivity,
) -> Strength {
  radians = friction.to_radians()
  wet_friction = ((1.0 - water_unit_weight / unit_weight) * radians.tan()).atan().to_degrees()
  Strength {
    cohesion: F32(cohesion),
    friction: F32(friction),
    weight: F32(unit_weight / radians.cos()),
    uplift: F32(water_unit_weight * radians.tan()),
    conductivity: F32(conductivity * 1000.0),
    worst_dry: 45.0 + F32(friction) * 0.5,
    worst_wet: 45.0 + F32(wet_friction) * 0.5,
  }
}

// The sine of an angle from -90 to 90 degrees, by its Taylor series. Unlike `F32.sin` it needs no
// range reduction, so it's eight vector instructions.
pub inline fn sine(degrees: F32) -> F32 {
  claim if -90.0 <= degrees <= 90.0 { -2.0 <= result <= 2.0 }
  claim if 0.0 <= degrees <= 90.0 { result >= 0.0 }

  x = degrees * 0.017453292
  square = x * x
  var sum = square.mul_add(-2.5052108e-8, 2.7557319e-6)
  sum = sum.mul_add(square, -1.9841270e-4)
  sum = sum.mul_add(square, 8.3333333e-3)
  sum = sum.mul_add(square, -0.16666667)
  x * sum.mul_add(square, 1.0)
}

test "the sine is right to a few units in the last place" {
  for hundredths in -9000..=9000 {
    degrees = F32(hundredths) / 100.0
    exact = F64(degrees).to_radians().sin()
    expect (F64(sine(degrees)) - exact).abs() <= 3e-7 * exact.abs()
  }
}

test "every soil that the table accepts has terms in range" (
  cohesion: Cohesion,
  friction: Friction,
  unit_weight: UnitWeight,
  conductivity: Conductivity,
) {
  soil = Strength(cohesion, friction, unit_weight, conductivity)
  expect soil.worst_wet <= soil.worst_dry
}
