// Reads the numbers in a grid, one at a time.

pub const blank = ascii_set(" \t\r\n")

const max_short_bytes = 15
const powers_of_ten: List<F64> = List.filled_by(max_short_bytes, n => F64(Int(10).pow(n)))

// GDAL writes a missing value as nan or -nan.
pub fn parse(word: [u8]) -> F64? {
  if word.to_float() is some(number) { return number }
  if word.equals_no_case_ascii("nan") or word.equals_no_case_ascii("-nan") {
    F64.nan()
  } else {
    none
  }
}

// Returns what `parse` would for the word at `start`, and where that word ends.
//
// A short decimal is read in one pass. Its digits and its power of ten are both exact as
// floats, so one division rounds it correctly.
pub inline fn read(text: [u8], start: Size) -> (F64?, Size) {
  require start < text.size

  is_negative = text[start] == '-'
  var at: Size = start + Int(is_negative), digits = 0, places = 0
  add_digits(text, edit at, edit digits)
  has_whole_part = at > start + Int(is_negative)
  if at < text.size and text[at] == '.' {
    at += 1
    first_place = at
    add_digits(text, edit at, edit digits)
    places = at - first_place
  }

  if has_whole_part and at - start <= max_short_bytes and at < text.size and blank.has(text[at]) {
    size = if places == 0 { F64(digits) } else { F64(digits) / powers_of_ten[places] }
    return (if is_negative { -size } else { size }, at)
  }

  end = at + text[at..].find_in_or_end(blank)
  (parse(text[start..end]), end)
}

// `digits` wraps only in a word that's too long for it to be used.
inline fn add_digits(text: [u8], edit at: Size, edit digits: Int) {
  while at < text.size and text[at].is_digit() {
    digits = digits *% 10 +% Int(text[at] - '0')
    at += 1
  }
}
