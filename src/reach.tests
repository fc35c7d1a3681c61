import sim

fn columns_reached(within: Reach, stretches: [Stretch], row: Int) -> List<Int> {
  var spans: List<Span> = [Span { left: 0, right: 1 }]
  within.find_spans(stretches, row, edit spans)
  spans.flat_map(span => List.filled_by(span.right - span.left, i => span.left + i))
}

test "a reach is a straight line, with just 5 mm to spare" {
  (metres, cell_width, count) = each(
    (0.0, 0.01, 1),
    (0.005, 0.01, 5),
    (4.994, 5.0, 1),
    (4.995, 5.0, 5),
    (7.06, 5.0, 5),
    (7.07, 5.0, 9),
    (9.99, 5.0, 9),
    (9.995, 5.0, 13),
    (0.295, 0.1, 29),
    (500.0, 5.0, 31_417),
    (1e8, 1e6, 31_417),
  )
  var found = 0
  for row in -101..=101 {
    found += columns_reached(
      Reach(metres, cell_width),
      [Stretch { row: 0, left: 0, right: 1 }],
      row,
    ).size
  }

  expect found == count
}

test "100 cells is the most, however their width is rounded" {
  centimetres = each(1..300)
  cell_width = F64(centimetres) / 100.0
  expect Reach(F64(centimetres), cell_width).rows() == 100
  expect Reach(F64(centimetres) + 0.001, cell_width) fails Invalid { .. }
}

expect Reach(F64.max_value(), 1e6) fails Invalid { .. }
expect Reach(-0.0, 5.0).metres.to_fixed(2) == "0.00"

test "the spans have each cell that's within reach once, from west to east" (_round: u8) {
  (metres, row) = (F64(Sim.below(60)) / 10.0, Sim.below(16) - 4)
  stretches = List.filled_by(Sim.below(12), _ => {
    left = Sim.below(50)
    Stretch { row: Sim.below(8), left, right: left + sim.one_of([1, 1, 2, 9]) }
  })

  var expected = Set<Int>()
  for stretch in stretches {
    for own in stretch.left..stretch.right {
      for column in -10..70 {
        if F64(column - own).hypot(F64(row - stretch.row)) <= metres + 0.005 {
          expected.add(column)
        }
      }
    }
  }

  expect columns_reached(Reach(metres, 1.0), stretches, row) == expected.keys().sorted()
}
