import random

test "each tile shows the most urgent of its cells, wherever the strips are cut" {
  (columns, rows) = each((2 * max_tiles + 2, 4), (4, max_tiles + 1))
  whole = Frame { columns, rows, west: 0.0, south: 0.0, cell_width: 1.0 }
  var rng = random.new(1), shrunk = Tiles(whole)
  bands =
    List.filled_by(whole.cell_count(), _ => Band.all[max(rng.below(9), rng.below(9))].number())
  slides: List<Survey> = bands.map(_ => if rng.below(9) == 0 { :slide } else { :not_surveyed })
  paths = bands.map(_ => [0, 0, 0, layer.no_code, layer.no_code, 5][rng.below(6)])
  plan = strips.Plan(whole, each(100, 5000), 1)
  for number in 0..plan.count() {
    strip = plan.strip(number)
    (first, end) = (strip.first_cell, strip.first_cell + strip.cell_count())
    shrunk.add(strip, bands[first..end], runs.of(slides[first..end]), runs.of(paths[first..end]))
  }

  side = shrunk.side
  for y in 0..shrunk.down {
    for x, tile in shrunk.row(y) {
      var cells = List<Int>()
      for row in y * side..min((y + 1) * side, rows) {
        for column in x * side..min((x + 1) * side, columns) { cells.push(row * columns + column) }
      }

      expect tile.band() == cells.map(at => bands[at]).min()
      expect tile.has_slide() == cells.any(at => slides[at] is :slide)
      expect tile.has_path() == cells.any(at => paths[at] == 5)
    }
  }
}

test "a tile that no strip has reached isn't stable" {
  whole = Frame { columns: 2, rows: 2, west: 0.0, south: 0.0, cell_width: 1.0 }
  var shrunk = Tiles(whole)
  shrunk.add(strips.Plan(whole, 2, 1).strip(0), [Band.always_stable.number(); 2], [], [])
  expect shrunk.row(0).all(tile => tile.band() == Band.always_stable.number())
  expect shrunk.row(1).all(tile => tile.band() == Band.unknown.number())
}
