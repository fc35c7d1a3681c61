fn written(quantity: Quantity, columns: frame.Side, rains: [F32]) -> Text {
  whole = Frame { columns, rows: rains.size / columns, west: 0.0, south: 0.0, cell_width: 1.0 }
  var text = List<u8>()
  write(quantity, whole, rains.map(rain => Threshold { rain }), bytes => text.extend(bytes))
  text[whole.header(no_data).size..].utf8_lossy()
}

test "each band has a code of its own, and unknown is no data" {
  rains: [F32; 9] = [0.0, 0.125, 10.000001, 50.0, 51.0, 200.0, 999.0, F32.infinity(), F32.nan()]
  expect written(:band, 3, rains) == "1 2 3\n4 5 6\n7 8 -9999\n"
  expect written(:rain, 3, rains) == "0 0.125 10.000001\n50 51 200\n999 -1 -9999\n"
}

test "rows stay whole where one job ends and the next begins" {
  rows = cells_per_job / 3 + 2
  expect written(:rain, 3, List.filled_by(rows * 3, i => F32(i % 3))) == "0 1 2\n".repeat(rows)
}

test "a long row has the codes that each cell has alone" (stretches: List<(Band, u8)>) {
  bands = stretches.flat_map(((band, count)) => List.filled(count % 70, band))
  var text = List.filled(bands.size * rain_text.max_cell_bytes, u8(0))
  size = write_bands(bands.map(Band.number), edit text, 0)
  expect text[..size].utf8_lossy() == bands.map(band => "{band_code(band)} ").join("")
}
