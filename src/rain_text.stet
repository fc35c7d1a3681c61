// Writes rainfalls as text, 16 at a time, with the fewest digits that read back as the same float.
//
// Each rainfall is laid out in a *slot* of 16 bytes, as "dddd.dddddddddd ", with a zero byte in
// place of each digit that isn't needed. Dropping the zero bytes then leaves the text. Each stage
// of that is a loop of its own, since the processor can only overlap the passes of a short one.
import hint
import masks
import cpu/filters
import cpu/simd512
import ./threshold { Threshold }

// The longest that a cell and its space can be is "100000000000000000000 ".
pub const max_cell_bytes = 22

const lanes = 16
const batch_groups = 32
const batch_cells = batch_groups * lanes

// The rainfalls that a slot has the digits for.
const least: F32 = 0.001
const most: F32 = 9999.0

const powers_of_ten: [F32; 8] = [1.0, 1e1, 1e2, 1e3, 1e4, 1e5, 1e6, 1e7]
const all_stable: List<u8> = copy "-1 ".repeat(22).bytes

// What a group of 16 cells holds. Only a mixed one gets slots.
type Kind = stable | unstable | mixed | too_many_digits

// A row has four bytes for each cell of a group, so a slot is spread over four of them.
type Row = [u32; lanes]

// Scratch space, for one batch of cells.
pub type Speller {
  kinds: [Kind; batch_groups] = [:mixed; batch_groups],
  rains: [[F32; lanes]; batch_groups] = [[0.0; lanes]; batch_groups],
  places: [[F64; lanes]; batch_groups] = [[0.0; lanes]; batch_groups],
  slots: [[Row; 4]; batch_groups] = [[[0; lanes]; 4]; batch_groups],
}

pub fn Speller.new() -> Speller { Speller {} }

// The plain version.
pub fn text(cell: Threshold) -> Text {
  match cell.class() {
    :always_unstable => "0"
    :rain_dependent => "{cell.rain}"  // Rounding could take it into another band.
    :always_stable => "-1"
    :unknown => "-9999"
  }
}

// Writes each cell and a space, from `start` on, and returns where they end. `out` needs room for
// `max_cell_bytes` for each, and what's past the end of the text is overwritten too.
pub fn Speller.write(edit self, cells: [Threshold], edit out: [u8], start: Size) -> Size {
  var at = start
  in_groups = cells.size - cells.size % lanes
  for batch in cells[..in_groups].chunks(batch_cells) {
    @fill_slots(@gather_mixed(batch))
    at = @write_groups(batch, edit out, at)
  }

  write_plainly(cells[in_groups..], edit out, at)
}

fn write_plainly(cells: [Threshold], edit out: [u8], start: Size) -> Size {
  hint.no_inline()
  var at = start
  for cell in cells {
    word = text(cell)
    out[at..at + word.size].copy_from(word)
    out[at + word.size] = ' '
    at += word.size + 1
  }

  at
}

// Finds each group's kind, and returns how many are mixed. Their rains go at the start of `rains`.
simd fn Speller.gather_mixed(edit self, cells: [Threshold]) -> Size {
  require cells.size <= batch_cells

  simd512.enable()
  var mixed: Size = 0
  for g in 0..cells.size / lanes {
    group = cells[g * lanes..][..lanes]
    var rains = [F32(0); lanes]
    for k in 0..lanes { rains[k] = group[k].rain }
    @rains[mixed] = rains

    stable = masks.bitmask_x16(k => rains[k] == F32.infinity())
    unstable = masks.bitmask_x16(k => rains[k] == 0.0)
    outside = masks.bitmask_x16(k => (rains[k] < least) | (rains[k] > most))
    kind: Kind = if stable == 0xffff {
      :stable
    } else if unstable == 0xffff {
      :unstable
    } else if outside != (stable | unstable) {
      :too_many_digits
    } else {
      :mixed
    }

    @kinds[g] = kind
    mixed += Int(kind is :mixed)
  }

  mixed
}

simd fn Speller.fill_slots(edit self, groups: Size) {
  require groups <= batch_groups

  simd512.enable()
  for g in 0..groups {
    var places = [0.0; lanes]
    for k in 0..lanes { places[k] = ten_places(finite_or_zero(@rains[g][k])) }
    @places[g] = places
  }

  for g in 0..groups { @slots[g] = quarters(@rains[g], @places[g]) }
  for g in 0..groups {
    for q in 0..4 { @slots[g][q] = four_digits(@slots[g][q]) }
  }

  for g in 0..groups { @slots[g] = spelled(@slots[g], @rains[g]) }
}

simd fn Speller.write_groups(self, cells: [Threshold], edit out: [u8], start: Size) -> Size {
  require cells.size <= batch_cells

  simd512.enable()
  var at = start, mixed: Size = 0
  for g in 0..cells.size / lanes {
    match @kinds[g] {
      :stable => {
        edit room = out[at..][..64]
        for k in 0..64 { room[k] = all_stable[k] }
        at += 3 * lanes
      }
      :unstable => {
        edit room = out[at..][..32]
        for k in 0..32 {
          room[k] = if k % 2 == 0 { '0' } else { ' ' }
        }

        at += 2 * lanes
      }
      :mixed => {
        at += write_slots(@slots[mixed], edit out[at..][..16 * lanes])
        mixed += 1
      }
      :too_many_digits => at = write_plainly(cells[g * lanes..][..lanes], edit out, at)
    }
  }

  at
}

inline fn finite_or_zero(rain: F32) -> F32 {
  if rain <= most { rain } else { 0.0 }
}

// The first ten places of the shortest decimal that reads back as `rain`, as a whole number.
//
// Scaled so that floats are 1 to 10 apart, at most one multiple of 10 is nearer to this float than
// to any other. That's the shortest, or if there's none, the nearest whole number is. The scaling
// is exact. For 0 the exponent's arithmetic wraps, and any scale gives 0.
inline fn ten_places(rain: F32) -> F64 {
  exponent = rain.bits() >> 23
  places = (((150 -% exponent) *% 1233) >> 12) +% 1  // 1233 / 4096 is log10(2).
  scale = powers_of_ten[Int((places -% 3) & 7)] * 1000.0
  half_gap = F32.from_bits((exponent -% 24) <<% 23) * scale
  scaled = F64(rain - rain.floor()) * F64(scale)
  tens = (scaled * 0.1).round_half_even() * 10.0
  digits = if (tens - scaled).abs() < F64(half_gap) { tens } else { (scaled + 0.5).floor() }
  digits * F64(powers_of_ten[Int((10 -% places) & 7)])
}

// The four numbers in each slot: the whole part, 3 places after the point, 4 more, and 3 before
// the space.
inline fn quarters(rains: [F32; lanes], places: [F64; lanes]) -> [Row; 4] {
  var numbers = [[u32(0); lanes]; 4]
  for k in 0..lanes {
    first_three = places[k].mul_add(1e-7, 0.5e-7).floor()
    last_seven = F32(first_three.mul_add(-1e7, places[k]))
    middle_four = (last_seven / 1000.0).floor()
    numbers[0][k] = to_whole(finite_or_zero(rains[k]).floor())
    numbers[1][k] = to_whole(F32(first_three))
    numbers[2][k] = to_whole(middle_four)
    numbers[3][k] = to_whole(middle_four.mul_add(-1000.0, last_seven) * 10.0)
  }

  numbers
}

// Adding 2^23 to a small whole number leaves it in the float's low bits.
inline fn to_whole(number: F32) -> u32 { (number + 8388608.0).bits() & 0xffff }

// Splits numbers below 10,000 into a byte for each digit, with the first in the lowest.
inline fn four_digits(numbers: Row) -> Row {
  var digits = [u32(0); lanes]
  for k in 0..lanes {
    hundreds = (numbers[k] *% 5243) >> 19
    pairs = (numbers[k] <<% 16) -% hundreds *% ((100 << 16) - 1)
    tens = ((pairs *% 103) >> 10) & 0x000f_000f
    digits[k] = (pairs <<% 8) -% tens *% ((10 << 8) - 1)
  }

  digits
}

// Turns digits into characters, apart from the zeros before and after all the others.
inline fn spelled(digits: [Row; 4], rains: [F32; lanes]) -> [Row; 4] {
  var slots = digits
  for k in 0..lanes {
    last = spread_earlier(digits[3][k])
    middle = spread_earlier(digits[2][k] | (last <<% 24))
    first = spread_earlier(digits[1][k] | (middle <<% 24))
    whole = digits[0][k] | where_needed("0000", spread_later(digits[0][k]) | 0x0100_0000)
    (is_stable, is_unknown) = (rains[k] == F32.infinity(), rains[k].is_nan())
    slots[0][k] = if is_stable { four("-1\0\0") } else if is_unknown { four("-999") } else { whole }
    slots[1][k] = if is_unknown { '9' } else { digits[1][k] | where_needed(".000", first) }
    slots[2][k] = digits[2][k] | where_needed("0000", middle)
    slots[3][k] = digits[3][k] | where_needed("0000", last) | four("\0\0\0 ")
  }

  slots
}

inline fn four(characters: Str) -> u32 { characters.bytes.load_le32(0) }

// Keeps each of the characters whose byte in `needed`, which is below 16, isn't 0.
inline fn where_needed(characters: Str, needed: u32) -> u32 {
  ((((needed +% 0x0f0f_0f0f) >> 4) & 0x0101_0101) *% 0xff) & four(characters)
}

inline fn spread_later(bytes: u32) -> u32 {
  two = bytes | (bytes <<% 8)
  two | (two <<% 16)
}

inline fn spread_earlier(bytes: u32) -> u32 {
  two = bytes | (bytes >> 8)
  two | (two >> 16)
}

// Writes a group's slots without their zero bytes, and returns the size of that text.
inline fn write_slots(slots: [Row; 4], edit out: [u8]) -> Size {
  var in_order = [u32(0); 4 * lanes], size: Size = 0
  for k in 0..lanes {
    for q in 0..4 { in_order[4 * k + q] = slots[q][k] }
  }

  for part in 0..4 {
    var bytes = [u8(0); 64]
    for k in 0..lanes { bytes.store_le32(4 * k, in_order[lanes * part + k]) }
    size = filters.append_selected_u8(bytes, masks.bitmask_x64(k => bytes[k] != 0), edit out, size)
  }

  size
}
