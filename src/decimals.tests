import sim
import ./spellings { any_text, bad_words, odd_words, padded, plain_cells }

// Reads `step` cells at a time, each time from where the last read stopped.
fn read_all(text: Str, step: Size, no_data: F64, kind: Layer<F32>) -> List<F32>? {
  var parser = Parser()
  var cells = List<F32>(), out = List.filled(step + lanes, F32(0)), at: Size = 0
  whole = padded(text).into_bytes()
  while at < text.size {
    progress = parser.read(whole[at..], step, no_data, kind, edit out) catch _ { return none }
    cells.extend(out[..progress.cells])
    at += progress.bytes
    expect progress.cells == step or at == text.size
  }

  cells
}

fn bits(cells: List<F32>?) -> List<u32>? { cells.map(found => found.map(F32.bits)) }

fn expect_same_as_plain(text: Str, step: Size, no_data: F64, kind: Layer<F32>) {
  expect bits(read_all(text, step, no_data, kind)) == bits(plain_cells(text, no_data, kind))
}

test "odd and bad words are judged as the plain parser judges them, among short or long ones" {
  (before, shift) = (each("1.5 ", "14.810894012451171875 "), each(0, 28, 41, 59))
  for word in odd_words + bad_words {
    text = before + " ".repeat(shift) + word + " 2"
    expect_same_as_plain(text, 9, -9999.0, layer.area(1.0))
    expect_same_as_plain(text, 9, -9999.0, layer.area(5.0))
    expect_same_as_plain(text, 9, 9999.0, layer.slope())
  }
}

test "a number that only rounds to the mark for missing data is read as the plain parser reads it" {
  expect_same_as_plain("0.1 0.10000000001 0.10 0", 9, each(0.1, 0.0), layer.depth())
}

test "any text is read as the plain parser reads it" (count: u8) {
  step = sim.one_of([1, 17, batch_words + 3])
  no_data = sim.one_of([-9999.0, 0.0, 5.0, F64.nan(), -3.4028234663852885981e+38])
  text = any_text(if step == 1 { count / 16 } else { count })
  expect_same_as_plain(text, step, no_data, layer.area(1.0))
  expect_same_as_plain(text, step, no_data, layer.area(5.0))
}

test "a text of several batches, whose words become long, is read whole" {
  text =
    List.filled_by(2 * batch_words + 70, i => (F64(i) / 7.0).to_fixed(if i < 900 { 1 } else { 9 }))
  expect_same_as_plain(text.join(" "), 9999, -9999.0, layer.area(1.0))
}

test "a long text whose words all have exponents is read whole, unless one of the last is bad" {
  text = List.filled_by(batch_words + 70, i => "{i}.25000000e-01").join(" ") + each(" 1", " x")
  expect_same_as_plain(text, each(batch_words + 9, 9999), -9999.0, layer.area(1.0))
}

test "a depth is read just if it's 50 m or less, however it's spelled" (centimetres: u16) {
  metres = sim.one_of([F64(centimetres) / 100.0, 50.0 + F64(Sim.below(41) - 20) / 1e6])
  word = metres.to_fixed(Sim.below(20))
  text = each("1.5 ", "14.810894012451171875 ") + word
  expect (read_all(text, 9, -9999.0, layer.depth()) is not none)
    == (word.to_float() is some(depth) and depth <= 50.0)
}

test "usual words leave no doubt" {
  var slots = List.filled((batch_words + 64) * 16, u8(0)), values = [F32(0); lanes]
  _ = fill_slots<8>(padded("0 7 12345.67 0.25"), 9, edit slots)
  limits = Limits { no_data: -9999.0, range: Range { most: 1e5 } }
  _ = convert_short(slots, limits, edit values)
  expect values[..4] == [0.0, 7.0, 12345.67, 0.25]
  _ = fill_slots<16>(padded("0 25 14.810894012451171875 0.1"), 9, edit slots)
  _ = convert_long(slots, limits, edit values)
  expect values[..4] == [0.0, 25.0, 14.810894, 0.1]
}

// Many cells of a grid that's been capped are at the limit, and settling them is slow.
test "a word that's just at the limit leaves no doubt" {
  var slots = List.filled((batch_words + 64) * 16, u8(0)), values = [F32(0); lanes]
  limits = Limits { no_data: -9999.0, range: layer.depth().range }
  _ = fill_slots<8>(padded("50 50.0 050 50.00000 ".repeat(4)), lanes, edit slots)
  expect not convert_short(slots, limits, edit values)
  _ = fill_slots<16>(padded("50 50.0 050 50.0000000000000 ".repeat(4)), lanes, edit slots)
  expect not convert_long(slots, limits, edit values)
}

test "a word that's off the limit by its last digit is judged as the plain parser judges it" {
  (kind, most) = each((layer.depth(), 50.0), (layer.slope(), 90.0))
  before = each("1.5 ", "14.810894012451171875 ") + "0".repeat(each(0..6))
  for places in 0..20 {
    (zeros, nines) = ("0".repeat(places), "9".repeat(places))
    for word in ["{most}.{zeros}", "{most}.{zeros}1", "{most - 1.0}.{nines}"] {
      expect_same_as_plain(before + word, 9, -9999.0, kind)
    }
  }
}

test "an area is read just if it's 0 or over 1, however near it is to either" {
  before = each("1.5 ", "14.810894012451171875 ") + "0".repeat(each(0..6))
  for places in 0..60 {
    (zeros, nines) = ("0".repeat(places), "9".repeat(places))
    for word in ["0.{zeros}", "0.{zeros}1", "0.{nines}", "1.{zeros}", "1.{zeros}1"] {
      expect (read_all(before + word, 9, -9999.0, layer.area(2.0)) is none)
        == (word.to_float() is some(area) and 0.0 < area <= 1.0)
    }
  }
}
