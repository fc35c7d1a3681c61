// Reads a grid of measurements in SIMD loops, a batch of words at a time.
//
// 1. The start of each word is copied to a *slot*, of 8 bytes if the words are short, or else 16.
// 2. The slots are turned into floats. A float is NaN if there's any doubt about it.
// 3. The plain parser settles those words. So it decides what's missing and what's refused.
import masks
import cpu/filters
import cpu/simd512
import ./layer { Layer, Range }
import ./words { Damaged, Progress, padding }

const batch_words = 1024
const lanes = 16

// In a slot, this bit marks the word's last byte. Digits are the only bytes that have the other.
const last_bit: u8 = 0x80
const digit_bit: u8 = 0x10
const each_byte: u64 = 0x0101_0101_0101_0101

// A byte belongs between or in plain decimals if it's the one that its low 6 bits pick.
const expected: [u8; 64] = expected_bytes()

// By the number of digits before the point. A word that has none, or over 7, is in doubt.
const short_divisors: [F32; 8] = [F32.nan(), 1e6, 1e5, 1e4, 1e3, 1e2, 1e1, 1.0]
const long_scales: [F64; 8] = [F64.nan(), 1e-14, 1e-13, 1e-12, 1e-11, 1e-10, 1e-9, 1e-8]

fn expected_bytes() -> [u8; 64] {
  var bytes = [u8.max_value(); 64]
  for byte in "0123456789. \t\r\n".bytes { bytes[byte] = byte }
  bytes[63] = 0
  bytes
}

pub type Parser { slots: List<u8> }

pub fn Parser.new() -> Parser { Parser { slots: List.filled((batch_words + 64) * 16, 0) } }

// Reads up to `wanted` cells into `out`, which has 16 spare ones after those.
pub fn Parser.read(
  edit self,
  text: [u8],
  wanted: Size,
  no_data: F64,
  kind: Layer<F32>,
  edit out: [F32],
) -> Progress {
  limits = Limits { no_data: F32(no_data), range: kind.range }
  var cells: Size = 0, bytes: Size = 0, are_long = starts_with_long_words(text)
  while cells < wanted and bytes < text.size - padding {
    (rest, count) = (text[bytes..], min(wanted - cells, batch_words))
    batch = if are_long {
      fill_slots<16>(rest, count, edit @slots)
    } else {
      fill_slots<8>(rest, count, edit @slots)
    }

    edit values = out[cells..][..batch.cells.round_up(lanes)]
    has_doubts = if are_long {
      convert_long(@slots, limits, edit values)
    } else {
      convert_short(@slots, limits, edit values)
    }

    if has_doubts {
      settled = settle(rest, no_data, kind, limits, edit values[..batch.cells])
      if settled > batch_words / 2 and are_long {
        // Few of these words are plain decimals, so slots would only add to the work.
        later =
          words.read_each(rest[batch.bytes..], no_data, kind, edit out[cells + batch.cells..wanted])
        return Progress {
          cells: cells + batch.cells + later.cells,
          bytes: bytes + batch.bytes + later.bytes,
        }
      }

      if settled > batch_words / 32 { are_long = true }
    }

    (cells, bytes) = (cells + batch.cells, bytes + batch.bytes)
  }

  Progress { cells, bytes }
}

fn starts_with_long_words(text: [u8]) -> Bool {
  text.first_items(128).words().any(word => word.size > 12)
}

// Finds the words that start in each 64 bytes of a text.
type Starts { after_blank: u64 = 1 }

inline fn Starts.next(edit self, blanks: u64) -> u64 {
  starts = ~blanks & ((blanks <<% 1) | @after_blank)
  @after_blank = blanks >> 63
  starts
}

// The position of the set bit that has `earlier` others below it.
inline fn nth_bit(mask: u64, earlier: Int) -> Int {
  var rest = mask
  for _ in 0..earlier { rest = masks.clear_first_set_bit(rest) }
  masks.first_set_bit(rest)
}

// Fills a slot of `n` bytes for each of up to `wanted` words. A word that isn't digits with at most
// one point gets a slot that begins with a point, which puts it in doubt.
simd fn fill_slots<n>(text: [u8], wanted: Size, edit slots: [u8]) -> Progress {
  require text.size >= padding, wanted <= batch_words, slots.size >= (batch_words + 64) * 16

  simd512.enable()
  var at: Size = 0, count: Size = 0, finder = Starts {}, after_point: u64 = 0
  var low = marked(text[..65])
  while at < text.size - padding {
    block = text[at..at + 129]
    blanks = masks.bitmask_x64(k => block[k] <= ' ')
    points = masks.bitmask_x64(k => block[k] == '.')
    strangers = masks.bitmask_x64(k => block[k] != expected[block[k] & 63])
    starts = finder.next(blanks)

    // Adding a word's first point clears its bits from there on, but a second point's stays set.
    sum = ~blanks +% points +% after_point
    after_point = (~blanks & ~sum) >> 63

    high = marked(block[64..])
    shuffle_words<n>(low, high, starts, edit slots[count * n..][..32 * n])
    var odd = strangers | (sum & points)
    while odd != 0 {
      if (odd & blanks) != 0 { fail Damaged {} }  // This is a control character.
      slots[(count + (starts & (odd ^ (odd - 1))).count_ones() - 1) * n] = '.'
      odd = masks.clear_first_set_bit(odd)
    }

    if count + starts.count_ones() > wanted {
      return Progress { cells: wanted, bytes: at + nth_bit(starts, wanted - count) }
    }

    (at, count, low) = (at + 64, count + starts.count_ones(), high)
  }

  Progress { cells: count, bytes: text.size - padding }
}

inline fn marked(text: [u8]) -> [u8; 64] {
  require text.size == 65

  var bytes = [u8(0); 64]
  for k in 0..64 {
    bytes[k] = if text[k + 1] <= ' ' { text[k] | last_bit } else { text[k] }
  }

  bytes
}

inline fn joined(low: [u8; 64], high: [u8; 64]) -> [u8; 128] {
  var both = [u8(0); 128]
  for k in 0..64 { (both[k], both[64 + k]) = (low[k], high[k]) }
  both
}

// With AVX-512, one shuffle fills 64 bytes of slots. Those for the usual number of words are always
// made, so that the branch is easy to predict.
inline fn shuffle_words<n>(low: [u8; 64], high: [u8; 64], starts: u64, edit slots: [u8]) {
  require slots.size == 32 * n

  var positions = [u8(0); 64], firsts = [u8(0); 64]
  for k in 0..64 { positions[k] = u8(k) }
  _ = filters.append_selected_u8(positions, starts, edit firsts, 0)
  bytes = joined(low, high)
  for part in 0..n / 2 {
    if part >= 16 / n and starts.count_ones() <= part * 64 / n { break }
    var shuffled = [u8(0); 64]
    for k in 0..64 {
      shuffled[k] = bytes[(firsts[(part * 64 + k) / n] +% u8(k % n)) & 127]
    }

    for k in 0..64 { slots[part * 64 + k] = shuffled[k] }
  }
}

// The bits up to and including the lowest that's set, or all of them if none is.
inline fn through_first(bits: u64) -> u64 { bits ^ (bits -% 1) }

// Returns a word's first 8 bytes with a zero before them in place of the point, and the number of
// digits before that point, modulo 8.
inline fn without_point(bytes: u64) -> (u64, u64) {
  word = bytes & through_first(bytes & (each_byte * last_bit))
  whole_part = through_first(~word & (each_byte * digit_bit))
  (((word <<% 8) & whole_part) | (word & ~whole_part), u64(whole_part.count_ones()) >> 3)
}

// Reads each lane's 8 bytes as digits, with the first in the lowest.
inline fn eight_digits(digits: [u64; lanes]) -> [i32; lanes] {
  var bytes = [u8(0); 8 * lanes], twos = [i16(0); 4 * lanes], fours = [i32(0); 2 * lanes]
  var eights = [i32(0); lanes]
  for k in 0..lanes { bytes.store_le64(8 * k, digits[k] & (each_byte * 15)) }
  for k in 0..4 * lanes {
    twos[k] = i16((bytes.load_le16(2 * k) *% ((10 << 8) + 1)) >> 8)
  }

  for k in 0..2 * lanes { fours[k] = i32(twos[2 * k]) * 100 + i32(twos[2 * k + 1]) }
  for k in 0..lanes { eights[k] = fours[2 * k] *% 10_000 +% fours[2 * k + 1] }
  eights
}

// Seven digits and their power of ten are both exact as F32s, so one division rounds correctly. A
// quotient that's rounded to an F64 first comes to the same F32, and none is rounded down to a
// whole number such as the limit. Both of these return whether any value is in doubt.
simd fn convert_short(slots: [u8], limits: Limits, edit out: [F32]) -> Bool {
  simd512.enable()
  var doubts: u16 = 0
  for group in 0..out.size / lanes {
    group_slots = slots.chunk(group, 8 * lanes)
    var digits = [u64(0); lanes], wholes = [u32(0); lanes], values = [F32(0); lanes]
    for k in 0..lanes {
      word = group_slots.load_le64(8 * k)
      (joined_digits, whole) = without_point(word)
      digits[k] = joined_digits
      wholes[k] = u32.wrap(if (word & (each_byte * last_bit)) != 0 { whole } else { 0 })
    }

    numbers = eight_digits(digits)
    for k in 0..lanes { values[k] = F32(numbers[k]) / short_divisors[wholes[k] & 7] }
    edit cells = out.chunk(group, lanes)
    for k in 0..lanes { cells[k] = values[k] }
    doubts |= masks.bitmask_x16(k => limits.doubts(values[k]))
  }

  doubts != 0
}

// Fifteen digits put the number in a narrow range, which allows for the digits after them and for
// rounding. There's no doubt if both ends of that range round to the same F32, and it isn't over
// the limit.
simd fn convert_long(slots: [u8], limits: Limits, edit out: [F32]) -> Bool {
  simd512.enable()

  // This is more than rounding adds to the limit, and less than a fifteenth digit does.
  just_over = limits.range.most * (1.0 + 5e-16)
  var doubts: u16 = 0
  for group in 0..out.size / lanes {
    group_slots = slots.chunk(group, 16 * lanes)
    var halves = [u64(0); 2 * lanes], heads = [u64(0); lanes], tails = [u64(0); lanes]
    var scales = [0.0; lanes], cut_off = [0.0; lanes], values = [F32(0); lanes]
    for k in 0..2 * lanes { halves[k] = group_slots.load_le64(8 * k) }
    for k in 0..lanes {
      (head, tail) = (halves[2 * k], halves[2 * k + 1])
      (head_ends, tail_ends) = (head & (each_byte * last_bit), tail & (each_byte * last_bit))
      (joined_digits, whole) = without_point(head)
      heads[k] = joined_digits
      tails[k] = if head_ends == 0 { tail & through_first(tail_ends) } else { 0 }
      scales[k] = long_scales[Int(whole & 7)]
      cut_off[k] = if (head_ends | tail_ends) == 0 { scales[k] } else { 0.0 }
    }

    (high, low) = (eight_digits(heads), eight_digits(tails))
    for k in 0..lanes {
      value = F64(high[k]).mul_add(1e8, F64(low[k])) * scales[k]
      (least, most) = (F32(value * (1.0 - 1e-15)), F32(value.mul_add(1.0 + 1e-15, cut_off[k])))
      is_certain = (least == most) & (value + cut_off[k] <= just_over)
      values[k] = if is_certain { least } else { F32.nan() }
    }

    edit cells = out.chunk(group, lanes)
    for k in 0..lanes { cells[k] = values[k] }
    doubts |= masks.bitmask_x16(k => limits.doubts(values[k]))
  }

  doubts != 0
}

// Rounding to an F32 hides whether a number is just at the mark or an end of the range, or a little
// way off.
data Limits { no_data: F32, range: Range }

inline fn Limits.doubts(self, value: F32) -> Bool {
  (too_small, most) = (F32(@range.too_small), F32(@range.most))
  (not (value <= most)) | (value == @no_data) | ((value > 0.0) & (value <= too_small))
}

inline fn next_doubt(values: [F32], from: Size, limits: Limits) -> Size {
  var at = from
  while at + 64 <= values.size {
    group = values[at..at + 64]
    doubts = masks.bitmask_x64(k => limits.doubts(group[k]))
    if doubts != 0 { return at + masks.first_set_bit(doubts) }
    at += 64
  }

  while at < values.size and not limits.doubts(values[at]) { at += 1 }
  at
}

// Finds the word of each value that's in doubt, and parses it plainly. Returns how many it parsed.
simd fn settle(
  text: [u8],
  no_data: F64,
  kind: Layer<F32>,
  limits: Limits,
  edit values: [F32],
) -> Int {
  simd512.enable()
  var doubt = next_doubt(values, 0, limits), parsed = 0
  var at: Size = 0, count: Size = 0, finder = Starts {}
  while doubt < values.size {
    block = text[at..at + 64]
    starts = finder.next(masks.bitmask_x64(k => block[k] <= ' '))
    while doubt < min(count + starts.count_ones(), values.size) {
      start = at + nth_bit(starts, doubt - count)
      repeat = words.repeat_at(text, start, values.size - doubt, no_data, kind)
      values[doubt..][..repeat.count].fill(repeat.cell)
      (doubt, parsed) = (next_doubt(values, doubt + repeat.count, limits), parsed + 1)
    }

    (at, count) = (at + 64, count + starts.count_ones())
  }

  parsed
}
