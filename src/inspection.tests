import sim

fn written(add: fn(edit Rows)) -> Text {
  var row = Rows()
  add(edit row)
  row.bytes[..row.size].utf8_lossy()
}

test "whole numbers are written as the library writes them" {
  number = Int(10).pow(each(0..=18)) + each(-1, 0, 1)
  expect written((edit row) => row.add_whole(number)) == "{number},"
}

test "so are those with two places, even near a tie" (any_number: F64) {
  for _ in 0..50 {
    thousandths = F64(Sim.below(Int(10).pow(1 + Sim.below(15)))) / 1000.0
    number = sim.one_of([thousandths, -thousandths, thousandths / 8.0, -0.0, any_number])
    expect written((edit row) => row.add_two_places(number)) == "{number.to_fixed(2)},"
  }
}

test "the longest row fits" {
  (most, far) = (Int.max_value(), -F64.max_value())
  worst = Threshold { rain: F32.max_value() }
  entry = Entry {
    id: most,
    worst,
    other: worst,
    cell: 0,
    cells: most,
    cells_in_band: most,
    unknown_cells: most,
    slide_cells: most,
  }

  whole = Frame { columns: 1, rows: 1, west: far, south: far, cell_width: 1.0 }
  expect written((edit row) => row.add_row(most, entry, :weak, whole)).ends_with(",{most}\n")
}
