// What is known about a cell once it's solved: the rainfall that tips it, its class and its band.

// A steady rainfall, in mm a day.
pub type Rain = F32 where 0.0 <= it <= F32.max_value()

// The least steady rainfall, in mm a day, at which a cell fails. It's a single float, so that the
// SIMD loop can write it: 0 if the cell fails dry, infinity if it never does, and NaN if unknown.
pub data Threshold { rain: F32 }

pub const always_unstable = Threshold { rain: 0.0 }
pub const always_stable = Threshold { rain: F32.infinity() }
pub const unknown = Threshold { rain: F32.nan() }

// The classes, from the most urgent to the least.
pub type Class = always_unstable | rain_dependent | unknown | always_stable

// The map's bands, in the same order. Unknown comes before stable, so that wherever several cells
// are shown as their most urgent one, stable ground can't hide a gap in the data.
pub table Band    | class: Class     | label: Str {
  always_unstable | :always_unstable | "always unstable"
  up_to_10        | :rain_dependent  | "0-10 mm/day"
  up_to_25        | :rain_dependent  | "10-25 mm/day"
  up_to_50        | :rain_dependent  | "25-50 mm/day"
  up_to_100       | :rain_dependent  | "50-100 mm/day"
  up_to_200       | :rain_dependent  | "100-200 mm/day"
  over_200        | :rain_dependent  | "over 200 mm/day"
  unknown         | :unknown         | "unknown"
  always_stable   | :always_stable   | "always stable"
}

pub const band_count = 9

// A band's position in the table. SIMD loops can work with this, and not with a Band.
pub type BandNumber = u8 where it < band_count

pub inline fn Band.number(self) -> BandNumber { u8(Int(self)) }

// Whether the cell is known to fail in this rain.
pub fn Threshold.fails_in(self, rain: Rain) -> Bool { @rain <= rain }

pub fn Threshold.class(self) -> Class {
  if @rain.is_nan() { return :unknown }
  if @fails_in(0.0) { return :always_unstable }
  if @rain == F32.infinity() { :always_stable } else { :rain_dependent }
}

pub fn Threshold.band(self) -> Band {
  claim result.class == @class()

  if @rain.is_nan() { return :unknown }
  if @rain == F32.infinity() { return :always_stable }
  if @fails_in(0.0) { return :always_unstable }
  if @fails_in(10.0) { return :up_to_10 }
  if @fails_in(25.0) { return :up_to_25 }
  if @fails_in(50.0) { return :up_to_50 }
  if @fails_in(100.0) { return :up_to_100 }
  if @fails_in(200.0) { :up_to_200 } else { :over_200 }
}

// This is `band` without its branches, for a SIMD loop.
pub inline fn Threshold.band_number(self) -> u32 {
  claim result == @band().number()

  var band: u32 = if @rain <= 0.0 { 0 } else { Band.unknown.number() }
  band = if @rain > 0.0 { 1 } else { band }
  band = if @rain > 10.0 { 2 } else { band }
  band = if @rain > 25.0 { 3 } else { band }
  band = if @rain > 50.0 { 4 } else { band }
  band = if @rain > 100.0 { 5 } else { band }
  band = if @rain > 200.0 { 6 } else { band }
  if @rain == F32.infinity() { Band.always_stable.number() } else { band }
}

// A key that sorts thresholds as their classes are ordered, and then by rain. Lower is more urgent.
pub fn Threshold.urgency(self) -> F64 {
  claim not result.is_nan()

  if @rain.is_nan() { F64.max_value() } else if @rain <= 0.0 { 0.0 } else { F64(@rain) }
}

pub proof fn more_rain_is_never_safer(cell: Threshold, less: Rain, more: Rain) {
  require less <= more

  claim if cell.fails_in(less) { cell.fails_in(more) }
}

pub proof fn classes_mean_what_they_say(cell: Threshold, rain: Rain) {
  claim if cell.class() is :always_unstable { cell.fails_in(rain) }
  claim if cell.class() is :always_stable { not cell.fails_in(rain) }
  claim if cell.class() is :rain_dependent {
    not cell.fails_in(0.0) and cell.fails_in(F32.max_value())
  }
}

// If some rain tips one cell and not another, neither the map nor the list has the first as safer.
pub proof fn order_follows_the_rain(tipped: Threshold, standing: Threshold, rain: Rain) {
  require tipped.fails_in(rain), not standing.fails_in(rain)

  claim Int(tipped.band()) <= Int(standing.band())
  claim tipped.urgency() < standing.urgency()
}

// Whatever goes by urgency keeps the classes apart, so stable ground never comes before a gap.
pub proof fn order_follows_the_classes(first: Threshold, second: Threshold) {
  claim if first.urgency() <= second.urgency() {
    Int(first.class()) <= Int(second.class()) and Int(first.band()) <= Int(second.band())
  }
}

pub proof fn bits_follow_the_rain(first: F32, second: F32) {
  claim if first > 0.0 and second > 0.0 { (first.bits() < second.bits()) == (first < second) }
}
