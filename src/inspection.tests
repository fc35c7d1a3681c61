import sim
import ./ranking { Beside }

fn written(add: fn(edit Rows)) -> Text {
  var row = Rows()
  add(edit row)
  row.bytes[..row.size].utf8_lossy()
}

test "whole numbers are written as the library writes them" {
  number = Int(10).pow(each(0..=18)) + each(-1, 0, 1)
  expect written((edit row) => row.add_whole(number)) == "{number},"
}

test "two decimal places are written as the library writes them, even near a tie" (
  any_number: F64,
) {
  for _ in 0..50 {
    thousandths = F64(Sim.below(Int(10).pow(1 + Sim.below(15)))) / 1000.0
    number = sim.one_of([thousandths, -thousandths, thousandths / 8.0, -0.0, any_number])
    expect written((edit row) => row.add_two_places(number)) == "{number.to_fixed(2)},"
  }
}

test "the longest row fits" {
  (most, far) = (Int.max_value(), -F64.max_value())
  worst = Threshold { rain: F32.max_value() }
  entry = Entry {
    id: most,
    worst,
    other: worst,
    location: :on_site(0),
    cells: most,
    cells_in_band: most,
    unknown_cells: most,
    slide_cells: most,
  }

  whole = Frame { columns: 1, rows: 1, west: far, south: far, cell_width: 1.0 }
  expect written((edit row) => row.add_row(most, entry, :weak, whole)).ends_with(",{most}\n")

  beside = Beside { row: -100, column: 0, south: -100, east: 0, under: worst }
  reaching = Entry { ..entry, location: :within_reach(beside) }
  expect written((edit row) => row.add_row(most, reaching, :weak, whole))
    .ends_with(",rain_dependent,{F64(worst.rain).to_fixed(2)}\n")
}

test "a row gives where to look, even beyond the edge, and then where to stand" {
  beside = Beside { row: 2, column: -1, south: 1, east: -2, under: Threshold { rain: 99.999 } }
  entry = Entry {
    id: 7,
    worst: Threshold { rain: 42.019 },
    other: threshold.unknown,
    location: :within_reach(beside),
    cells: 21,
    cells_in_band: 2,
    unknown_cells: 9,
    slide_cells: 1,
  }

  whole = Frame { columns: 3, rows: 2, west: 0.0, south: 100.0, cell_width: 3.0 }
  expect written((edit row) => row.add_row(1, entry, :strong, whole))
    == "1,7,rain_dependent,unknown,,rain_dependent,42.01,-1.50,98.50,21,2,9,1,"
      + "6.71,4.50,101.50,rain_dependent,99.99\n"
}
