const lima = Frame { columns: 3, rows: 2, west: 284000.0, south: 8672000.5, cell_width: 5.0 }

fn refusal(part: Str, replacement: Str) -> Text {
  _ = parse_header(lima.header("-1").replace(part, replacement)) catch e { return e.message }
  "accepted"
}

expect lima.center(lima.row_and_column(0)) == (284002.5, 8672008.0)
expect lima.center(lima.row_and_column(5)) == (284012.5, 8672003.0)

test "a header reads back, and stops before the first cell" {
  text = lima.header("-1")
  expect parse_header(text + each("nan 2", "-1 2", ""))
    == Header { frame: lima, no_data: -1.0, size: text.size - 1 }
}

test "keys may come in any order and case, and give the first cell's center" {
  header = parse_header(
    "\u{feff}NROWS\t2\r\nNCOLS   3\r\nCellSize 5\r\nxllcenter 284002.5\r\nyllcenter 8672003\r\n1"
  )
  expect (header.frame, header.no_data) == (lima, -9999.0)
}

test "a bad header is refused with its reason" {
  expect refusal("ncols", "II*") == "expected an Esri ASCII grid, but its header has no ncols"
  expect refusal("cellsize", "dx") == "expected an Esri ASCII grid, but its header has no cellsize"
  expect refusal("nrows", "ncols") == "its header has ncols twice"
  expect refusal("NODATA_value", "xllcenter") == "its header has both xllcorner and xllcenter"
  expect refusal("284000", each("east", "nan")) == "its xllcorner isn't a number"
  expect refusal("size 5", "size 0.0003")
    == "its cellsize of 0.0003 isn't in metres: project it to UTM"
  for count in ["0", "-2", "2.5", "1e30"] {
    expect refusal("nrows 2", "nrows {count}")
      == "its nrows must be a whole number from 1 to 2147483647"
  }
}

test "grids line up only if all four edges do" {
  expect lima.lines_up_with(Frame { ..lima, west: 284000.001 })
  expect not lima.lines_up_with(Frame { ..lima, west: 284002.5 })
  expect not lima.lines_up_with(Frame { ..lima, south: 8672003.0 })
  expect not lima.lines_up_with(Frame { ..lima, cell_width: 5.04 })
  expect not lima.lines_up_with(Frame { ..lima, columns: 6, rows: 4, cell_width: 2.5 })
}

test "one edge is enough to be out of line" {
  for (columns, rows) in [(100, 1), (1, 100)] {
    long = Frame { ..lima, columns, rows }
    wider = Frame { ..long, cell_width: 5.001 }
    expect not long.lines_up_with(wider)
    (west, south) = (long.west - 0.001 * F64(columns), long.south - 0.001 * F64(rows))
    expect not long.lines_up_with(Frame { ..wider, west, south })
  }
}
