type Quantity = band | rain

const strip_cells = 100

fn written(quantity: Quantity, columns: frame.Side, rains: [F32]) -> Text {
  whole = Frame { columns, rows: rains.size / columns, west: 0.0, south: 0.0, cell_width: 1.0 }
  plan = Plan(whole, strip_cells, 1)
  var text = List<u8>(), page = Page(plan)
  for number in 0..plan.count() {
    strip = plan.strip(number)
    cells = rains[strip.first_cell..].map(rain => Threshold { rain })
    match quantity {
      :band => page.spell_bands(strip, cells.map(cell => cell.band().number()))
      :rain => page.spell_rain(strip, cells)
    }

    text.extend(page.text())
  }

  text[whole.header(no_data).size..].utf8_lossy()
}

test "each band has a code of its own, and unknown is no data" {
  rains: [F32; 9] = [0.0, 0.125, 10.000001, 50.0, 51.0, 200.0, 999.0, F32.infinity(), F32.nan()]
  expect written(:band, 3, rains) == "1 2 3\n4 5 6\n7 8 -9999\n"
  expect written(:rain, 3, rains) == "0 0.125 10.000001\n50 51 200\n999 -1 -9999\n"
}

test "rows stay whole where one strip ends and the next begins" {
  rows = strip_cells / 3 + 2
  expect written(:rain, 3, List.filled_by(rows * 3, i => F32(i % 3))) == "0 1 2\n".repeat(rows)
  expect written(:rain, 250, List.filled(500, 0.0)) == ("0 ".repeat(249) + "0\n").repeat(2)
}

test "a long row has the codes that each cell has alone" (stretches: List<(Band, u8)>) {
  bands = stretches.flat_map(((band, count)) => List.filled(count % 70, band))
  var text = List.filled(bands.size * rain_text.max_cell_bytes, u8(0))
  size = write_bands(bands.map(Band.number), edit text, 0)
  expect text[..size].utf8_lossy() == bands.map(band => "{band_code(band)} ").join("")
}
