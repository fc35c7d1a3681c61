import ./soils { Both }
import ./threshold { Threshold }

fn draw_row(cells: List<Threshold>, cell_width: F64 = 5.0) -> Canvas {
  loaded = Study {
    frame: Frame { columns: cells.size, rows: 1, west: 0.0, south: 0.0, cell_width },
    solved: Both { weak: cells, strong: List.filled(cells.size, threshold.always_stable) },
    slides: List.filled(cells.size, layer.Survey.no_slide),
    paths: none,
    unlisted_soils: Set(),
  }

  draw(loaded, :weak, [])
}

expect Set.of(palette).size == palette.size

test "shrinking the map doesn't hide one unknown or unstable cell among stable ones" {
  var cells = List.filled(3 * max_map_pixels - 1, threshold.always_stable)
  cells[4] = threshold.unknown
  cells[6] = threshold.always_unstable
  cells[cells.size - 1] = threshold.unknown
  drawn = draw_row(cells)
  pixels = drawn.row(margin)[margin..]
  expect pixels[..3] == [color(:always_stable), color(:unknown), color(:always_unstable)]
  expect pixels[max_map_pixels - 1..][..2] == [color(:unknown), white]
}

test "the scale bar is a round length" {
  (cell_width, bar_pixels) = each((0.01, 200), (3.0, 167), (1e6, 200))
  drawn = draw_row(List.filled(max_map_pixels, threshold.unknown), cell_width)
  expect drawn.row(legend_height - 55).count(pixel => pixel == black) == bar_pixels
}
