// Makes up the text of grids, and reads it plainly.
import sim
import ./layer { Layer }
import ./numbers
import ./words { padding }

// These are spelled oddly, are at a limit, or are at or near a tie between two F32s.
pub const odd_words: List<Text> = (
  "0 -0 00 0.0 5. .5 1e1 +4 -9999 -9999.0 nan -NaN 9999 90 90.0000001 89.99999999 1000.00001 "
    + "1234567 12345678 12345.67 123456.78 16777217 8388608.5 8388608.50000000000001 8388609.5 "
    + "1.000000059604644775390625 1.000000059604644775390626 1.00000005960464 0.000000000000001 "
    + "0.0000000000000000000 9.9999997473787516356e-06 -3.4028234663852885981e+38 "
    + "14.810894012451171875 1.{"0".repeat(200)}1 4294967294"
).words().map(word => "{word}")

pub const bad_words: List<Text> = [
  ".",
  "..",
  "1..",
  "1.2.3",
  "-1",
  "1,5",
  "1e",
  "1e39",
  "x",
  "?",
  "1\u{1}",
  "\0",
  "1\u{c}2",
  "é",
  "1\u{b0}",
  "1.23456789012345678.9",
  "1.23456789012345678x",
  "1.{"0".repeat(130)}.",
]

fn digits(count: Size) -> Text { List.filled_by(count, _ => "{Sim.below(10)}").join("") }

// About `count` words, of which some are odd or repeated. A few of the texts have a bad one.
pub fn any_text(count: Size) -> Text {
  (most_whole, most_places) = sim.one_of([(1, 0), (2, 3), (5, 4), (1, 21), (9, 21)])
  (oddness, bad_at) = (sim.one_of([3, 100]), Sim.below(4 * count + 1))
  blanks: List<Text> = sim.one_of([[" "], [" ", " ", "\n"], ["   ", "\t", " \r\n"]])
  var text = " ".repeat(Sim.below(70))
  for at in 0..count {
    var word = digits(1 + Sim.below(most_whole))
    if most_places > 0 { word.add(".{digits(Sim.below(most_places))}") }
    if Sim.below(oddness) == 0 { word = sim.one_of(odd_words) }
    if at == bad_at { word = sim.one_of(bad_words) }
    times = if Sim.below(40) == 0 and word.size < 30 { 1 + Sim.below(70) } else { 1 }
    text.add((word + sim.one_of(blanks)).repeat(times))
  }

  text
}

pub fn padded(text: Str) -> Text { text + " ".repeat(padding) }

// Returns none if any word is refused.
pub fn plain_cells<T: Plain>(text: Str, no_data: F64, kind: Layer<T>) -> List<T>? {
  var cells = List<T>()
  for word in text.bytes.split_in(numbers.blank) {
    if not word.is_empty() { cells.push(try kind.cell(numbers.parse(word), no_data)) }
  }

  cells
}
