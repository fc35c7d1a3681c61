// Writes rainfalls as text, 16 at a time, with the fewest digits that read back as the same float.
//
// Each rainfall is laid out in a *slot* of 16 bytes, as "dddd.dddddddddd ", with a zero byte in
// place of each digit that isn't needed. Dropping the zero bytes then leaves the text. Each stage
// of that is a loop of its own, since the processor can only overlap the passes of a short one.
import masks
import cpu/filters
import cpu/simd512
import ./threshold { Threshold }

// The longest that a cell and its space can be is "100000000000000000000 ".
pub const max_cell_bytes = 22

const lanes = 16
const batch_groups = 32
const batch_cells = batch_groups * lanes

// The rainfalls that a slot has the digits for.
const least: F32 = 0.001
const most: F32 = 9999.0

const powers_of_ten: [F32; 8] = [1.0, 1e1, 1e2, 1e3, 1e4, 1e5, 1e6, 1e7]
const all_stable: List<u8> = copy "-1 ".repeat(22).bytes

// What a group of 16 cells holds. Only a mixed one gets slots.
type Kind = stable | unstable | mixed | too_many_digits

// A row has four bytes for each cell of a group, so a slot is spread over four of them.
type Row = [u32; lanes]

// The places of each rainfall's shortest decimal. It has `4 + extra` of them, counting any zeros at
// its end, and as a whole number they're `10 * tens + ones`. `ones` is from -5 to 5.
data Shortest {
  tens: [F32; lanes] = [0.0; lanes],
  ones: [F32; lanes] = [0.0; lanes],
  extra: Row = [0; lanes],
}

// Scratch space, for one batch of cells.
pub type Speller {
  kinds: [Kind; batch_groups] = [:mixed; batch_groups],
  rains: [[F32; lanes]; batch_groups] = [[0.0; lanes]; batch_groups],
  shortest: [Shortest; batch_groups] = [Shortest {}; batch_groups],
  slots: [[Row; 4]; batch_groups] = [[[0; lanes]; 4]; batch_groups],
}

pub fn Speller.new() -> Speller { Speller {} }

// The plain version.
pub fn text(cell: Threshold) -> Text {
  claim if cell.rain.is_nan() { result == "-9999" }
  claim if cell.rain == F32.infinity() { result == "-1" }

  match cell.class() {
    :always_unstable => "0"
    :rain_dependent => "{cell.rain}"  // Rounding could take it into another band.
    :always_stable => "-1"
    :unknown => "-9999"
  }
}

// Writes each cell and a space, from `start` on, and returns where they end. `out` needs room for
// `max_cell_bytes` for each, and what's past the end of the text is overwritten too.
pub fn Speller.write(edit self, cells: [Threshold], edit out: [u8], start: Size) -> Size {
  var at = start
  in_groups = cells.size - cells.size % lanes
  for batch in cells[..in_groups].chunks(batch_cells) {
    @fill_slots(@gather_mixed(batch))
    at = @write_groups(batch, edit out, at)
  }

  write_plainly(cells[in_groups..], edit out, at)
}

fn write_plainly(cells: [Threshold], edit out: [u8], start: Size) -> Size {
  var at = start
  for cell in cells {
    word = text(cell)
    out[at..at + word.size].copy_from(word)
    out[at + word.size] = ' '
    at += word.size + 1
  }

  at
}

spec fn Speller.mixed_before(self, group: Int) -> Int {
  if 0 <= group <= batch_groups { @kinds[..group].count(kind => kind is :mixed) } else { 0 }
}

// Of the first groups, one is written as all stable or all unstable only if it is, and the mixed
// ones have their own rains, in order.
spec fn Speller.has_sorted(self, cells: [Threshold], groups: Int) -> Bool {
  groups <= batch_groups and groups * lanes <= cells.size and every g in 0..groups {
    every k in 0..lanes {
      rain = cells[g * lanes + k].rain
      match @kinds[g] {
        :stable => rain == F32.infinity()
        :unstable => rain == 0.0
        :mixed => identical(@rains[@mixed_before(g)][k], rain)
        :too_many_digits => true
      }
    }
  }
}

// Finds each group's kind, and returns how many are mixed. Their rains go at the start of `rains`.
simd fn Speller.gather_mixed(edit self, cells: [Threshold]) -> Size {
  require cells.size <= batch_cells

  claim @has_sorted(cells, cells.size / lanes) and result == @mixed_before(cells.size / lanes)

  simd512.enable()
  var mixed: Size = 0
  for g in 0..cells.size / lanes {
    invariant @has_sorted(cells, g) and mixed == @mixed_before(g)

    group = cells[g * lanes..][..lanes]
    var rains = [F32(0); lanes]
    for k in 0..lanes { rains[k] = group[k].rain }
    @rains[mixed] = rains

    stable = masks.bitmask_x16(k => rains[k] == F32.infinity())
    unstable = masks.bitmask_x16(k => rains[k] == 0.0)
    outside = masks.bitmask_x16(k => (rains[k] < least) | (rains[k] > most))
    kind: Kind = if stable == 0xffff {
      :stable
    } else if unstable == 0xffff {
      :unstable
    } else if outside != (stable | unstable) {
      :too_many_digits
    } else {
      :mixed
    }

    @kinds[g] = kind
    mixed += Int(kind is :mixed)
  }

  mixed
}

simd fn Speller.fill_slots(edit self, groups: Size) {
  require groups <= batch_groups

  claim every g in 0..groups {
    every k in 0..lanes { is_marked(@slots[g], k, @rains[g][k]) }
  }

  simd512.enable()
  for g in 0..groups { @shortest[g] = Shortest.of(@rains[g]) }
  for g in 0..groups { @slots[g] = quarters(@rains[g], @shortest[g]) }
  for g in 0..groups {
    for q in 0..4 { @slots[g][q] = four_digits(@slots[g][q]) }
  }

  for g in 0..groups { @slots[g] = spelled(@slots[g], @rains[g]) }
}

simd fn Speller.write_groups(self, cells: [Threshold], edit out: [u8], start: Size) -> Size {
  require cells.size <= batch_cells

  simd512.enable()
  var at = start, mixed: Size = 0
  for g in 0..cells.size / lanes {
    match @kinds[g] {
      :stable => {
        edit room = out[at..][..64]
        for k in 0..64 { room[k] = all_stable[k] }
        at += 3 * lanes
      }
      :unstable => {
        edit room = out[at..][..32]
        for k in 0..32 {
          room[k] = if k % 2 == 0 { '0' } else { ' ' }
        }

        at += 2 * lanes
      }
      :mixed => {
        at += write_slots(@slots[mixed], edit out[at..][..16 * lanes])
        mixed += 1
      }
      :too_many_digits => at = write_plainly(cells[g * lanes..][..lanes], edit out, at)
    }
  }

  at
}

inline fn finite_or_zero(rain: F32) -> F32 {
  if rain <= most { rain } else { 0.0 }
}

// Scaled so that floats are a tenth to one apart, at most one whole number is nearer to this float
// than to any other. That's the shortest decimal, or if there's none, the nearest tenth is. What's
// left over from the scaling is exact. For 0 the exponent's arithmetic wraps, and any scale
// gives 0.
inline fn Shortest.of(rains: [F32; lanes]) -> Shortest {
  var tens = [F32(0); lanes], ones = [F32(0); lanes], extra = [u32(0); lanes]
  for k in 0..lanes {
    rain = finite_or_zero(rains[k])
    (exponent, fraction) = (rain.bits() >> 23, rain - rain.floor())
    extra[k] = ((((150 -% exponent) *% 1233) >> 12) -% 3) & 7  // 1233 / 4096 is log10(2).
    scale = powers_of_ten[Int(extra[k])] * 1000.0
    half_gap = F32.from_bits((exponent -% 24) <<% 23) * scale
    below = (fraction * scale).floor()
    above_by = fraction.mul_add(scale, -below)
    off_by = above_by - above_by.round_half_even()
    tens[k] = below + above_by.round_half_even()
    ones[k] = if off_by.abs() < half_gap { 0.0 } else { off_by.mul_add(10.0, 0.5).floor() }
  }

  Shortest { tens, ones, extra }
}

// The four numbers in each slot: the whole part, 3 places after the point, 4 more, and 3 before
// the space. The first 3 places are estimated, and may be out by one.
inline fn quarters(rains: [F32; lanes], places: Shortest) -> [Row; 4] {
  var wholes = [u32(0); lanes], firsts = [u32(0); lanes]
  var middles = [u32(0); lanes], lasts = [u32(0); lanes]
  for k in 0..lanes {
    rain = finite_or_zero(rains[k])
    estimate = ((rain - rain.floor()) * 1000.0).floor()
    later_tens = estimate.mul_add(-powers_of_ten[Int(places.extra[k] & 7)], places.tens[k])
    rest = later_tens.mul_add(10.0, places.ones[k]) * powers_of_ten[Int((6 -% places.extra[k]) & 7)]
    carry: F32 = if rest < 0.0 { -1.0 } else if rest >= 1e7 { 1.0 } else { 0.0 }
    last_seven = carry.mul_add(-1e7, rest)
    middle_four = (last_seven / 1000.0).floor()
    wholes[k] = to_whole(rain.floor())
    firsts[k] = to_whole(estimate + carry)
    middles[k] = to_whole(middle_four)
    lasts[k] = to_whole(middle_four.mul_add(-1000.0, last_seven) * 10.0)
  }

  [wholes, firsts, middles, lasts]
}

// Adding 2^23 to a small whole number leaves it in the float's low bits.
inline fn to_whole(number: F32) -> u32 { (number + 8388608.0).bits() & 0xffff }

// Splits numbers below 10,000 into a byte for each digit, with the first in the lowest.
inline fn four_digits(numbers: Row) -> Row {
  var digits = [u32(0); lanes]
  for k in 0..lanes {
    hundreds = (numbers[k] *% 5243) >> 19
    pairs = (numbers[k] <<% 16) -% hundreds *% ((100 << 16) - 1)
    tens = ((pairs *% 103) >> 10) & 0x000f_000f
    digits[k] = (pairs <<% 8) -% tens *% ((10 << 8) - 1)
  }

  digits
}

// A stable cell's slot begins with "-1", and an unknown one's with "-9999".
spec fn is_marked(slots: [Row; 4], k: Int, rain: F32) -> Bool {
  require 0 <= k < lanes

  (rain != F32.infinity() or slots[0][k].le_bytes() == ['-', '1', 0, 0])
    and (not rain.is_nan()
      or slots[0][k].le_bytes() + slots[1][k].le_bytes() == ['-', '9', '9', '9', '9', 0, 0, 0])
}

// Turns digits into characters, apart from the zeros before and after all the others.
inline fn spelled(digits: [Row; 4], rains: [F32; lanes]) -> [Row; 4] {
  claim every k in 0..lanes { is_marked(result, k, rains[k]) }

  var slots = digits
  for k in 0..lanes {
    last = spread_earlier(digits[3][k])
    middle = spread_earlier(digits[2][k] | (last <<% 24))
    first = spread_earlier(digits[1][k] | (middle <<% 24))
    whole = digits[0][k] | where_needed("0000", spread_later(digits[0][k]) | 0x0100_0000)
    (is_stable, is_unknown) = (rains[k] == F32.infinity(), rains[k].is_nan())
    slots[0][k] = if is_stable { four("-1\0\0") } else if is_unknown { four("-999") } else { whole }
    slots[1][k] = if is_unknown { '9' } else { digits[1][k] | where_needed(".000", first) }
    slots[2][k] = digits[2][k] | where_needed("0000", middle)
    slots[3][k] = digits[3][k] | where_needed("0000", last) | four("\0\0\0 ")
  }

  slots
}

inline fn four(characters: Str) -> u32 { characters.bytes.load_le32(0) }

// Keeps each of the characters whose byte in `needed`, which is below 16, isn't 0.
inline fn where_needed(characters: Str, needed: u32) -> u32 {
  ((((needed +% 0x0f0f_0f0f) >> 4) & 0x0101_0101) *% 0xff) & four(characters)
}

inline fn spread_later(bytes: u32) -> u32 {
  two = bytes | (bytes <<% 8)
  two | (two <<% 16)
}

inline fn spread_earlier(bytes: u32) -> u32 {
  two = bytes | (bytes >> 8)
  two | (two >> 16)
}

// Writes a group's slots without their zero bytes, and returns the size of that text.
inline fn write_slots(slots: [Row; 4], edit out: [u8]) -> Size {
  var in_order = [u32(0); 4 * lanes], size: Size = 0
  for k in 0..lanes {
    for q in 0..4 { in_order[4 * k + q] = slots[q][k] }
  }

  for part in 0..4 {
    var bytes = [u8(0); 64]
    for k in 0..lanes { bytes.store_le32(4 * k, in_order[lanes * part + k]) }
    size = filters.append_selected_u8(bytes, masks.bitmask_x64(k => bytes[k] != 0), edit out, size)
  }

  size
}
