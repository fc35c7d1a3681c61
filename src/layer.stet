// What each kind of grid may hold, and how its cells are stored.

// A whole number that names a soil type or a path.
pub type Code = u32

pub const no_code: Code = u32.max_value()

// In a grid of paths, 0 means that the cell has none.
pub fn is_path(number: Code) -> Bool { number != 0 and number != no_code }

pub type Survey = not_surveyed | no_slide | slide

pub data Layer<T> {
  expected: Text,
  missing: T,
  accept: fn(F64) -> T?,   // This gives none for a number that the grid can't hold.
  is_exact: Bool = false,  // A number that it can hold is then missing only if it equals the mark.
  too_small: F32 = 0.0,    // It can't hold a number that's above 0 and at most this.
  hint: Hint? = none,
}

// What to say of a refused number that's above 0 and at most `most`.
pub data Hint { most: F64, expected: Text, advice: Text }

// Whether a number is just the grid's mark for missing data, or nan.
spec fn is_exact_mark(number: F64, no_data: F64) -> Bool { number == no_data or number.is_nan() }

// Whether it's that, or the same mark as a 32-bit float holds it.
spec fn is_mark(number: F64, no_data: F64) -> Bool {
  is_exact_mark(number, no_data) or (F32(number) == F32(no_data) and F32(number) != 0.0)
}

// Returns none if a word wasn't a number, or is one that the grid can't hold.
pub inline fn Layer.cell<T: Plain>(self, number: F64?, no_data: F64) -> T? {
  claim if number is none { result is none }
  claim if number is some(value) and is_exact_mark(value, no_data) {
    identical(result, some(@missing))
  }

  value = try number
  if value == no_data or value.is_nan() { return @missing }

  // A GIS that keeps its cells as 32-bit floats may round the mark in them, and not in the header.
  accepted = @accept(value)
  is_rounded_mark = F32(value) == F32(no_data) and F32(no_data) != 0.0
  if is_rounded_mark and not (@is_exact and accepted is not none) { @missing } else { accepted }
}

// Says what's wrong with a word that `cell` refused.
pub fn Layer.complaint<T>(self, word: Str, number: F64?) -> Text {
  if @hint is some(hint) and number is some(value) and 0.0 < value <= hint.most {
    return "expected {hint.expected}, but found {word}: {hint.advice}"
  }

  "expected {@expected}, but found {word}"
}

pub const max_slope: F32 = 90.0

// This catches an undeclared mark for missing data, such as 99 or 255, which would otherwise make
// gentle ground stable.
pub const max_depth: F32 = 50.0

pub const max_area = F32.max_value()

pub fn slope() -> Layer<F32> {
  Layer {
    expected: "a slope from 0 to 90 degrees",
    missing: F32.nan(),
    accept: up_to(_, max_slope),
  }
}

pub fn depth() -> Layer<F32> {
  expected = "a depth from 0 to 50 m"
  Layer {
    expected,
    missing: F32.nan(),
    accept: up_to(_, max_depth),
    hint: Hint {
      most: F64.infinity(),
      expected,
      advice: "check for centimetres or an undeclared NODATA_value",
    },
  }
}

// Counted in cells, a ridge's area is 1. In m2 it's 4 or more, if the cells are 2 m wide or more.
pub fn area(cell_width: F64) -> Layer<F32> {
  too_small: F32 = if cell_width >= 2.0 { 1.0 } else { 0.0 }
  Layer {
    expected: "an area of 0 m2 or more",
    missing: F32.nan(),
    accept: drainage_area(_, too_small),
    too_small,
    hint: Hint {
      most: too_small,
      expected: "an area of 0 or over 1 m2",
      advice: "check for a count of cells, or an area that leaves out the cell itself",
    },
  }
}

pub fn codes() -> Layer<Code> {
  Layer {
    expected: "a whole number from 0 to {no_code - 1}",
    missing: no_code,
    accept: code(_),
    is_exact: true,
  }
}

pub fn slides() -> Layer<Survey> {
  Layer {
    expected: "0 for no slide, or more for a slide",
    missing: :not_surveyed,
    accept: survey(_),
  }
}

fn up_to(value: F64, most: F32) -> F32? {
  if 0.0 <= value <= F64(most) { F32(value) } else { none }
}

fn drainage_area(value: F64, too_small: F32) -> F32? {
  if 0.0 < value <= F64(too_small) { none } else { up_to(value, max_area) }
}

fn code(value: F64) -> Code? {
  whole = try value.to_int(0, no_code - 1)
  if F64(whole) == value { u32(whole) } else { none }
}

fn survey(value: F64) -> Survey? {
  if value > 0.0 { :slide } else if value == 0.0 { :no_slide } else { none }
}

// Whatever a grid's mark for missing data is, it's read as missing, and nothing else is.
pub proof fn only_marks_are_missing(number: F64, no_data: F64, width: F64) {
  is_missing = is_mark(number, no_data)
  claim (slope().cell(number, no_data) is some(cell) and cell.is_nan()) == is_missing
  claim (depth().cell(number, no_data) is some(cell) and cell.is_nan()) == is_missing
  claim (area(width).cell(number, no_data) is some(cell) and cell.is_nan()) == is_missing
  claim (slides().cell(number, no_data) is some(:not_surveyed)) == is_missing

  // A large code isn't lost for being near the mark.
  claim (codes().cell(number, no_data) == some(no_code))
    == if code(number) is none { is_missing } else { is_exact_mark(number, no_data) }
}

// Any other measurement is accepted just if a hillside could have it.
pub proof fn measurements_are_in_range(number: F64, no_data: F64, width: F64) {
  require not is_mark(number, no_data)

  claim (slope().cell(number, no_data) is not none) == (0.0 <= number <= 90.0)
  claim (depth().cell(number, no_data) is not none) == (0.0 <= number <= 50.0)
  claim (area(width).cell(number, no_data) is not none)
    == (0.0 <= number <= F64(F32.max_value()) and not (width >= 2.0 and 0.0 < number <= 1.0))
  claim if slope().cell(number, no_data) is some(cell) { 0.0 <= cell <= 90.0 }
  claim if depth().cell(number, no_data) is some(cell) { 0.0 <= cell <= 50.0 }
  claim if area(width).cell(number, no_data) is some(cell) { 0.0 <= cell <= F32.max_value() }
}

// The solver is never handed a grid's mark as a measurement, however either of them is spelled. A
// mark can be too small for an F32, and 0 is then still a measurement.
pub proof fn no_mark_is_measured(number: F64, no_data: F64, width: F64) {
  mark = F32(no_data)
  claim if slope().cell(number, no_data) is some(cell) { cell != mark or cell == 0.0 }
  claim if depth().cell(number, no_data) is some(cell) { cell != mark or cell == 0.0 }
  claim if area(width).cell(number, no_data) is some(cell) { cell != mark or cell == 0.0 }
}
