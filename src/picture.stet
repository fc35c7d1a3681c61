// Draws the banded map, with past slides, paths, the top of the list and a legend.
import ./canvas { Canvas, Color, letter_height, letter_width }
import ./frame { Frame }
import ./layer { Code }
import ./ranking { Entry }
import ./soils { Assumption }
import ./threshold { Band, band_count }
import ./tiles { Tiles, max_tiles }

// The bands come first, in their order. Darker is more urgent, and no red is set against green.
pub const palette: [u32; 12] = [
  0x7a0c3e, 0xc8202b, 0xef5a28, 0xfa9441, 0xfdc45f, 0xfee699, 0xfffbd0, 0x9a9a9a, 0xcfe8f0,
  0xffffff, 0x000000, 0x1560f0,
]

const white: Color = 9
const black: Color = 10
const blue: Color = 11

const margin = 20
const legend_width = 270
const legend_height = 520
const line_height = 30
const note_height = 20
pub const marked_sites = 10

data Scale { tile_cells: Int, tile_pixels: Int }

// The pixel in the middle of the tile that has this row or column of cells.
fn Scale.pixel(self, cell: Int) -> Int {
  margin + cell / @tile_cells * @tile_pixels + @tile_pixels / 2
}

fn color(band: Band) -> Color { u8(Int(band)) }

// In the first rows of tiles, each pixel has its tile's band, or an ink that's no band's color.
spec fn shows_tiles(drawn: Canvas, tiles: Tiles, size: Int, rows: Int) -> Bool {
  size >= 1 and every y in 0..rows * size {
    every x in 0..tiles.across * size {
      drawn.pixel(margin + x, margin + y) is some(shown)
        and (shown >= band_count or shown == tiles.band_at(x / size, y / size))
    }
  }
}

// In the first rows of tiles, each one's band can be seen, at least in its north-west pixel.
spec fn hides_no_tile(drawn: Canvas, tiles: Tiles, size: Int, rows: Int) -> Bool {
  every y in 0..rows {
    every x in 0..tiles.across {
      drawn.pixel(margin + x * size, margin + y * size) is some(shown)
        and shown == tiles.band_at(x, y)
    }
  }
}

// Whether nothing but such inks has been added to the left of `right`.
spec fn is_inked_over(drawn: Canvas, earlier: Canvas, right: Int) -> Bool {
  every x: Int, y: Int {
    if x < right {
      drawn.pixel(x, y) == earlier.pixel(x, y)
        or (drawn.pixel(x, y) is some(ink) and ink >= band_count)
    }
  }
}

// A single pixel couldn't show both a band and a mark.
fn tile_pixels(whole: Frame) -> Int { max(max_tiles / max(whole.columns, whole.rows), 2) }

pub fn draw(
  whole: Frame,
  tiles: Tiles,
  assumption: Assumption,
  ranked: [Entry],
  reach: F64? = none,
  default_soil: Code? = none,
) -> Canvas {
  claim shows_tiles(result, tiles, tile_pixels(whole), tiles.down)

  (across, down) = (tiles.across, tiles.down)
  scale = Scale { tile_cells: tiles.side, tile_pixels: tile_pixels(whole) }

  // The legend has room for one note, and grows for a second or a long one.
  notes = legend_notes(reach, default_soil)
  legend_left = across * scale.tile_pixels + 2 * margin
  notes_width = notes.map(note => note.size * letter_width + margin).max() else 0
  legend_bottom = legend_height + max(notes.size - 1, 0) * note_height
  height = max(down * scale.tile_pixels + 2 * margin, legend_bottom)
  var drawn = Canvas(legend_left + max(legend_width, notes_width), height, white)
  draw_tiles(edit drawn, tiles, scale.tile_pixels)
  for at, site in reverse ranked.first_items(marked_sites) {
    if not site.needs_inspection() { continue }
    (row, column) = site.own_cell(whole)
    draw_marker(edit drawn, scale.pixel(column), scale.pixel(row), at + 1)
  }

  metres_per_pixel = whole.cell_width * F64(scale.tile_cells) / F64(scale.tile_pixels)
  draw_legend(edit drawn, legend_left, assumption, notes)
  bar_top = legend_height - 55 + notes.size * note_height
  draw_scale_bar(edit drawn, legend_left, bar_top, metres_per_pixel)
  drawn
}

// Paths are dotted and slides are outlined, so that the band beneath them can be seen.
fn draw_tiles(edit drawn: Canvas, tiles: Tiles, size: Int) {
  require size >= 2

  claim shows_tiles(drawn, tiles, size, tiles.down)
  claim hides_no_tile(drawn, tiles, size, tiles.down)

  for y in 0..tiles.down {
    invariant shows_tiles(drawn, tiles, size, y) and hides_no_tile(drawn, tiles, size, y)

    drawn.fill_squares(
      margin,
      margin + y * size,
      size,
      tiles.bands_in_row(y).map(band => Color(band)),
    )
    draw_marks(edit drawn, tiles, y, size)
  }
}

// No mark touches a tile's north-west pixel.
fn draw_marks(edit drawn: Canvas, tiles: Tiles, y: Int, size: Int) {
  require size >= 2

  claim is_inked_over(drawn, old drawn, Int.max_value())
  claim every x: Int, row: Int {
    (left, top) = (margin + x * size, margin + row * size)
    drawn.pixel(left, top) == (old drawn).pixel(left, top)
  }

  (inset, pen) = (max(size / 3, 1), size / 5 + 1)
  dot = max(size - 2 * inset, 1)
  for x, tile in tiles.row(y) {
    (left, top) = (margin + x * size, margin + y * size)
    if tile.has_path() { drawn.fill(left + inset, top + inset, dot, dot, blue) }
    if not tile.has_slide() { continue }
    if not has_slide(tiles, x, y - 1) { drawn.fill(left + 1, top, size - 1, pen, black) }
    if not has_slide(tiles, x, y + 1) { drawn.fill(left, top + size - pen, size, pen, black) }
    if not has_slide(tiles, x - 1, y) { drawn.fill(left, top + 1, pen, size - 1, black) }
    if not has_slide(tiles, x + 1, y) { drawn.fill(left + size - pen, top, pen, size, black) }
  }
}

fn has_slide(tiles: Tiles, x: Int, y: Int) -> Bool {
  0 <= y < tiles.down and tiles.row(y).get(x) is some(tile) and tile.has_slide()
}

fn draw_box(edit drawn: Canvas, left: Int, top: Int, width: Int, height: Int, inside: Color) {
  drawn.fill(left, top, width, height, black)
  drawn.fill(left + 2, top + 2, width - 4, height - 4, inside)
}

fn draw_marker(edit drawn: Canvas, x: Int, y: Int, rank: Int) {
  claim is_inked_over(drawn, old drawn, Int.max_value())

  label = "{rank}"
  (width, height) = (label.size * letter_width + 8, letter_height + 10)
  draw_box(edit drawn, x - width / 2, y - height / 2, width, height, white)
  drawn.write(x - width / 2 + 5, y - height / 2 + 5, label, black)
}

fn legend_notes(reach: F64?, default_soil: Code?) -> List<Text> {
  var notes = List<Text>()
  if reach is some(metres) { notes.push("reach {metres.to_fixed(2)} m") }
  if default_soil is some(code) { notes.push("default soil {code}") }
  notes
}

fn draw_legend(edit drawn: Canvas, left: Int, assumption: Assumption, notes: [Text]) {
  claim is_inked_over(drawn, old drawn, left)

  drawn.write(left, margin, "steady rain to fail", black)
  drawn.write(left, margin + 22, "with {assumption.name} soil", black)

  var top = margin + 2 * line_height
  for band in Band.all {
    drawn.fill(left, top, 24, 20, color(band))
    drawn.write(left + 36, top + 3, band.label, black)
    top += line_height
  }

  top += 10
  draw_box(edit drawn, left, top, 24, 20, white)
  for dot in 0..4 {
    drawn.fill(left + 1 + dot * 6, top + line_height + 8, 4, 4, blue)
  }

  draw_marker(edit drawn, left + 12, top + 2 * line_height + 10, 1)
  for at, label in ["past slide", "path or stairway", "rank in the list"] {
    drawn.write(left + 36, top + at * line_height + 3, label, black)
  }

  for at, note in notes {
    drawn.write(left, top + 3 * line_height + at * note_height, note, black)
  }
}

// The bar is the longest of 1, 2 or 5 times a power of ten that fits.
fn draw_scale_bar(edit drawn: Canvas, left: Int, top: Int, metres_per_pixel: F64) {
  most = metres_per_pixel * F64(legend_width - 2 * margin)
  power = F64(10).pow(most.log10().floor())
  metres = power * if most >= 5.0 * power { 5.0 } else if most >= 2.0 * power { 2.0 } else { 1.0 }
  pixels = (metres / metres_per_pixel).round().to_int() else panic("a cell has a width")
  drawn.fill(left, top, pixels, 6, black)
  drawn.write(left, top + 14, "{metres.round_to(3)} m - north is up", black)
}
