import system { FakeDisk }

with Fs, Disk, FileInfo, FileControl = FakeDisk.new()

fn save_grid(columns: frame.Side, rows: frame.Side, body: Str, mark: Str = "-9999") {
  header = Frame { columns, rows, west: 0.0, south: 0.0, cell_width: 5.0 }.header(mark)
  io.save("grid.asc", header + body)
}

fn refusal<T: Plain>(kind: Layer<T>, body: Str) -> Text {
  save_grid(2, 2, body)
  _ = read(io.reader("grid.asc"), kind) catch Invalid(e) { return e.message }
  "accepted"
}

test "missing cells are marked, however they're spelled" {
  save_grid(3, 2, " 1 -9999 0\r\n-9999.0\tnan  7.0")
  expect read(io.reader("grid.asc"), layer.slides()).cells
    == [:slide, :not_surveyed, :no_slide, :not_surveyed, :not_surveyed, :slide]
  gap = layer.no_code
  expect read(io.reader("grid.asc"), layer.codes()).cells == [1, gap, 0, gap, gap, 7]
  expect "{read(io.reader("grid.asc"), layer.depth()).cells}" == "[1, NaN, 0, NaN, NaN, 7]"
}

test "a cell whose mark was rounded to 32 bits is missing, in any kind of grid" {
  save_grid(2, 1, "1 1.0000000200408773e+20", mark: "1e+20")
  expect read(io.reader("grid.asc"), layer.slides()).cells == [:slide, :not_surveyed]
  expect read(io.reader("grid.asc"), layer.codes()).cells == [1, layer.no_code]
  expect "{read(io.reader("grid.asc"), layer.area(1.0)).cells}" == "[1, NaN]"
}

test "a large code that's near the mark isn't missing, and nor is 0 if the mark is tiny" {
  save_grid(2, 1, "4294967294 4294967295", mark: "4294967295")
  expect read(io.reader("grid.asc"), layer.codes()).cells == [4294967294, layer.no_code]
  save_grid(2, 1, "0 2.2250738585072014e-308", mark: "2.2250738585072014e-308")
  expect read(io.reader("grid.asc"), layer.slides()).cells == [:no_slide, :not_surveyed]
}

test "the cells don't depend on where the pieces are cut" (extra_bytes: u8) {
  codes = List.filled_by(200, i => u32(i * i * i))
  longer_than_a_piece = "0".repeat(400)
  save_grid(20, 10, longer_than_a_piece + codes.map(code => "{code}").join(" "))
  expect read(io.reader("grid.asc"), layer.codes(), piece_bytes: 1 + Int(extra_bytes)).cells
    == codes
}

test "a damaged grid is refused, with the place of the damage" {
  expect refusal(layer.slope(), "1 2\n3") == "it ends after 3 of its 4 cells"
  expect refusal(layer.slope(), "1 2\n3 4\n" + each("5", "x")) == "it goes on after its 4 cells"
  expect refusal(layer.slope(), "0 90\n90.1 4")
    == "row 2, column 1: expected a slope from 0 to 90 degrees, but found 90.1"
  expect refusal(layer.depth(), "1 9999\n3 4")
    == "row 1, column 2: expected a depth from 0 to 50 m, but found 9999: "
      + "check for centimetres or an undeclared NODATA_value"
  for word in ["-1", "1,5"] {
    expect refusal(layer.depth(), "1 {word}\n3 4")
      == "row 1, column 2: expected a depth from 0 to 50 m, but found {word}"
  }

  expect refusal(layer.codes(), "1 2\n3 4.5")
    == "row 2, column 2: expected a whole number from 0 to 4294967294, but found 4.5"
  expect refusal(layer.slides(), "-1 2\n3 4")
    == "row 1, column 1: expected 0 for no slide, or more for a slide, but found -1"
  for word in ["-1", "1,5", "inf", "1e39"] {
    expect refusal(layer.area(each(1.0, 5.0)), "{word} 2\n3 4")
      == "row 1, column 1: expected an area of 0 m2 or more, but found {word}"
  }
}

test "a header that promises a huge grid costs no memory" {
  save_grid(2_000_000_000, 2_000_000_000, "1")
  expect read(io.reader("grid.asc"), layer.slope()) fails Invalid { .. }
}
