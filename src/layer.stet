// What each kind of grid may hold, and how its cells are stored.

// A whole number that names a soil type or a path.
pub type Code = u32

pub const no_code: Code = u32.max_value()

// In a grid of paths, 0 means that the cell has none.
pub fn is_path(number: Code) -> Bool { number != 0 and number != no_code }

pub type Survey = not_surveyed | no_slide | slide

// It has 0, and the numbers that are above `too_small` and at most `most`. The SIMD reader needs
// `most` to be a whole number that an F32 holds exactly.
pub data Range { too_small: F64 = 0.0, most: F64 = F64.infinity() }
  where most == F64(F32(most).floor())

// A usual number takes just the first two comparisons, which matters in a grid from a pipe.
inline fn Range.has(self, value: F64) -> Bool { @too_small < value <= @most or value == 0.0 }

type Quantity = slope | depth | area | code | survey

// Only `measurement` makes a Layer<F32>, so one of those holds just the numbers in its range.
pub type Layer<T> {
  quantity: Quantity,
  pub readonly range: Range = Range {},
  convert: fn(F64) -> T?,  // This is given a number in the range, and may still refuse it.
  missing: T,
  is_exact: Bool = false,  // A number that it can hold is then missing only if it equals the mark.
}

// Whether a number is just the grid's mark for missing data, or nan.
spec fn is_exact_mark(number: F64, no_data: F64) -> Bool { number == no_data or number.is_nan() }

// Whether it's that, or the same mark as a 32-bit float holds it.
spec fn is_mark(number: F64, no_data: F64) -> Bool {
  is_exact_mark(number, no_data) or (F32(number) == F32(no_data) and F32(number) != 0.0)
}

// Returns none if a word wasn't a number, or is one that the grid can't hold.
pub inline fn Layer.cell<T: Plain>(self, number: F64?, no_data: F64) -> T? {
  claim if number is none { result is none }
  claim if number is some(value) and is_exact_mark(value, no_data) {
    identical(result, some(@missing))
  }

  value = try number
  if value == no_data or value.is_nan() { return @missing }

  // A GIS that keeps its cells as 32-bit floats may round the mark in them, and not in the header.
  accepted = if @range.has(value) { @convert(value) } else { none }
  is_rounded_mark = F32(value) == F32(no_data) and F32(no_data) != 0.0
  if is_rounded_mark and not (@is_exact and accepted is not none) { @missing } else { accepted }
}

// Says what's wrong with a word that `cell` refused.
pub fn Layer.complaint<T>(self, word: Str, number: F64?) -> Text {
  usual = "expected {@expected()}, but found {word}"
  value = number else return usual
  match @quantity {
    :depth if value > @range.most => "{usual}: check for centimetres or an undeclared NODATA_value"
    :area if 0.0 < value <= @range.too_small =>
      "expected an area of 0 or over {@range.too_small} m2, but found {word}: "
        + "check for a count of cells, or an area that leaves out the cell itself"
    else => usual
  }
}

fn Layer.expected<T>(self) -> Text {
  match @quantity {
    :slope => "a slope from 0 to {@range.most} degrees"
    :depth => "a depth from 0 to {@range.most} m"
    :area => "an area of 0 m2 or more"
    :code => "a whole number from 0 to {no_code - 1}"
    :survey => "0 for no slide, or more for a slide"
  }
}

pub fn slope() -> Layer<F32> { measurement(:slope, Range { most: 90.0 }) }

// The limit catches an undeclared mark for missing data, such as 99 or 255, which would otherwise
// make gentle ground stable.
pub fn depth() -> Layer<F32> { measurement(:depth, Range { most: 50.0 }) }

// Counted in cells, a ridge's area is 1. In m2 it's 4 or more, if the cells are 2 m wide or more.
pub fn area(cell_width: F64) -> Layer<F32> {
  too_small = if cell_width >= 2.0 { 1.0 } else { 0.0 }
  measurement(:area, Range { too_small, most: F32.max_value() })
}

fn measurement(quantity: Quantity, range: Range) -> Layer<F32> {
  Layer { quantity, range, convert: rounded(_), missing: F32.nan() }
}

pub fn codes() -> Layer<Code> {
  Layer { quantity: :code, convert: code(_), missing: no_code, is_exact: true }
}

pub fn slides() -> Layer<Survey> {
  Layer { quantity: :survey, convert: survey(_), missing: :not_surveyed }
}

fn rounded(value: F64) -> F32? { F32(value) }

fn code(value: F64) -> Code? {
  whole = try value.to_int(0, no_code - 1)
  if F64(whole) == value { u32(whole) } else { none }
}

fn survey(value: F64) -> Survey? {
  if value > 0.0 { :slide } else { :no_slide }
}

// Whatever a grid's mark for missing data is, it's read as missing, and nothing else is.
pub proof fn only_marks_are_missing(number: F64, no_data: F64, width: F64) {
  is_missing = is_mark(number, no_data)
  claim (slope().cell(number, no_data) is some(cell) and cell.is_nan()) == is_missing
  claim (depth().cell(number, no_data) is some(cell) and cell.is_nan()) == is_missing
  claim (area(width).cell(number, no_data) is some(cell) and cell.is_nan()) == is_missing
  claim (slides().cell(number, no_data) is some(:not_surveyed)) == is_missing

  // A large code isn't lost for being near the mark.
  claim (codes().cell(number, no_data) == some(no_code))
    == if code(number) is none { is_missing } else { is_exact_mark(number, no_data) }
}

// Any other measurement is accepted just if a hillside could have it.
pub proof fn measurements_are_in_range(number: F64, no_data: F64, width: F64) {
  require not is_mark(number, no_data)

  claim (slope().cell(number, no_data) is not none) == (0.0 <= number <= 90.0)
  claim (depth().cell(number, no_data) is not none) == (0.0 <= number <= 50.0)
  claim (area(width).cell(number, no_data) is not none)
    == (0.0 <= number <= F64(F32.max_value()) and not (width >= 2.0 and 0.0 < number <= 1.0))
  claim if slope().cell(number, no_data) is some(cell) { 0.0 <= cell <= 90.0 }
  claim if depth().cell(number, no_data) is some(cell) { 0.0 <= cell <= 50.0 }
  claim if area(width).cell(number, no_data) is some(cell) { 0.0 <= cell <= F32.max_value() }
}

// The solver is never handed a grid's mark as a measurement, however either of them is spelled. A
// mark can be too small for an F32, and 0 is then still a measurement.
pub proof fn no_mark_is_measured(number: F64, no_data: F64, width: F64) {
  mark = F32(no_data)
  claim if slope().cell(number, no_data) is some(cell) { cell != mark or cell == 0.0 }
  claim if depth().cell(number, no_data) is some(cell) { cell != mark or cell == 0.0 }
  claim if area(width).cell(number, no_data) is some(cell) { cell != mark or cell == 0.0 }
}
