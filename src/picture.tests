import random
import ./layer { Survey }
import ./ranking { Beside }
import ./runs
import ./strips { Plan }
import ./threshold { Threshold }

fn draw_row(cells: List<Threshold>, cell_width: F64 = 5.0, paths: [u32] = []) -> Canvas {
  whole = Frame { columns: cells.size, rows: 1, west: 0.0, south: 0.0, cell_width }
  var shrunk = Tiles(whole)
  strip = Plan(whole, cells.size, 1).strip(0)
  shrunk.add(strip, cells.map(cell => cell.band().number()), [], runs.of(paths))
  draw(whole, shrunk, :weak, [])
}

expect Set.of(palette).size == palette.size

test "shrinking the map doesn't hide one unknown or unstable cell among stable ones" {
  var cells = List.filled(3 * max_tiles - 1, threshold.always_stable)
  cells[4] = threshold.unknown
  cells[6] = threshold.always_unstable
  cells[cells.size - 1] = threshold.unknown
  drawn = draw_row(cells)
  pixels = drawn.row(margin)[margin..].chunks(2).map(tile => tile[0])
  expect pixels[..3] == [color(:always_stable), color(:unknown), color(:always_unstable)]
  expect pixels[max_tiles - 1..][..2] == [color(:unknown), white]
}

test "a path on a large map doesn't hide the unstable ground that it crosses" {
  var cells = List.filled(700, threshold.always_stable), paths = List.filled(700, u32(0))
  cells[100..105].fill(threshold.always_unstable)
  paths[95..110].fill(1)
  row = copy draw_row(cells, paths: paths).row(margin)
  expect row.count(pixel => pixel == color(:always_unstable)) >= 5
}

test "at any scale, a tile shows its band and its marks, and nothing else" {
  (columns, rows) = (each(40, 120, 200, 240, 300, 400, 401, 600, 601, 1200, 2500), 9)
  whole = Frame { columns, rows, west: 0.0, south: 0.0, cell_width: 1.0 }
  var rng = random.new(1), shrunk = Tiles(whole)
  bands = List.filled_by(whole.cell_count(), _ => Band.all[rng.below(band_count)].number())
  slides: List<Survey> = bands.map(_ => if rng.below(3) == 0 { :slide } else { :no_slide })
  paths = bands.map(_ => u32(rng.below(2)))
  shrunk.add(Plan(whole, bands.size, 1).strip(0), bands, runs.of(slides), runs.of(paths))

  (drawn, size) = (draw(whole, shrunk, :weak, []), tile_pixels(whole))
  for y in 0..shrunk.down {
    for x, tile in shrunk.row(y) {
      var seen = Set<Color>(), expected = Set.of([Color(tile.band())])
      for down in 0..size {
        seen.extend(drawn.row(margin + y * size + down)[margin + x * size..][..size])
      }

      around = [(x, y - 1), (x, y + 1), (x - 1, y), (x + 1, y)]
      is_outlined = tile.has_slide() and not around.all(at => has_slide(shrunk, at.0, at.1))
      if is_outlined { expected.add(black) }

      // An outline may cover a path's dot.
      if tile.has_path() and (not is_outlined or seen.has(blue)) { expected.add(blue) }
      expect seen == expected
    }
  }
}

test "the scale bar is a round length" {
  (cell_width, bar_pixels) = each((0.01, 200), (3.0, 133), (1e6, 200))
  drawn = draw_row(List.filled(max_tiles, threshold.unknown), cell_width)
  expect drawn.row(legend_height - 55).count(pixel => pixel == black) == bar_pixels
}

test "the legend has each band's color beside its label, and only unknown is grey" {
  drawn = draw_row([threshold.unknown])
  left = max_tiles + 2 * margin
  for at, band in Band.all {
    swatch = drawn.row(margin + (2 + at) * line_height)[left]
    expect swatch == band.number()
    [_, red, green, blue_part] = palette[swatch].be_bytes()
    expect (red == green and green == blue_part) == (band is :unknown)
  }
}

test "a site is marked where to stand, unless it's stable under both assumptions" {
  whole = Frame { columns: 12, rows: 5, west: 0.0, south: 0.0, cell_width: 1.0 }
  other = each(threshold.unknown, threshold.always_stable)
  own = 3 * 12 + 7
  beside = Beside { row: 1, column: 16, south: -2, east: 9, under: threshold.always_stable }
  site = Entry {
    id: 1,
    worst: threshold.always_stable,
    other,
    location: each(:on_site(own), :within_reach(beside)),
    cells: 1,
    cells_in_band: 1,
    unknown_cells: 0,
    slide_cells: 0,
  }

  drawn = draw(whole, Tiles(whole), :weak, [site])
  for cell in 0..whole.cell_count() {
    middle = drawn.row(margin + cell / 12 * 100 + 50)[margin + cell % 12 * 100 + 50]
    expect (middle != color(:unknown)) == (cell == own and other.class() is :unknown)
  }
}

test "the legend gives any reach in full, and clear of the scale bar" {
  (metres, label) =
    each((0.0, "reach 0.00 m"), (7.071, "reach 7.07 m"), (1e8, "reach 100000000.00 m"))
  whole = Frame { columns: 1, rows: 1, west: 0.0, south: 0.0, cell_width: 1e6 }
  drawn = draw(whole, Tiles(whole), :weak, [], metres)
  var expected = Canvas(legend_width, letter_height + 20, white)
  expect label.size * letter_width <= expected.width
  expected.write(0, 5, label, black)
  for y in 0..expected.height {
    expect drawn.row(445 + y)[max_tiles + 2 * margin..] == expected.row(y)
  }
}

test "the legend gives any default soil in full, between the reach and the scale bar" {
  (code, label) = each((0, "default soil 0"), (4294967294, "default soil 4294967294"))
  (reach, top) = each<(F64?, Int)>((none, 450), (10.0, 470))
  whole = Frame { columns: 9, rows: 1, west: 0.0, south: 0.0, cell_width: 5.0 }
  drawn = draw(whole, Tiles(whole), :weak, [], reach, Code(code))
  left = 9 * tile_pixels(whole) + 2 * margin
  var expected = Canvas(drawn.width - left, letter_height + 20, white)
  expect label.size * letter_width <= expected.width
  expected.write(0, 5, label, black)
  for y in 0..expected.height { expect drawn.row(top - 5 + y)[left..] == expected.row(y) }

  // The rest of the legend is as it was, with the scale bar a line lower.
  plain = draw(whole, Tiles(whole), :weak, [], reach)
  for y in 0..top { expect drawn.row(y)[..plain.width] == plain.row(y) }
  for y in top..top + 50 { expect drawn.row(y + 20)[..plain.width] == plain.row(y) }
}
