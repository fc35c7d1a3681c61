// The map's picture is made of square tiles. A small grid has one cell in each, and a large one has
// many. A tile shows its most urgent cell, so shrinking the map hides no danger and no missing data
// behind stable ground.
import cpu/simd512
import ./frame { Frame, Side }
import ./layer { Code, Survey }
import ./runs { Run }
import ./strips { Strip, each_square }
import ./threshold { Band, BandNumber }

pub const max_tiles = 1200

const band_bits: u8 = 0x0f
const blank = band_bits  // The tile has no cell yet, and any band is more urgent.
const slide_bit: u8 = 0x10
const path_bit: u8 = 0x20

pub type Tile { bits: u8 }

spec fn Tile.level(self) -> Int { @bits & band_bits }

// A tile that no strip reached is a gap in the map, and not stable ground.
pub fn Tile.band(self) -> BandNumber {
  claim result == if @level() == blank { Band.unknown.number() } else { @level() }

  if (@bits & band_bits) == blank { Band.unknown.number() } else { @bits & band_bits }
}

pub fn Tile.has_slide(self) -> Bool { (@bits & slide_bit) != 0 }
pub fn Tile.has_path(self) -> Bool { (@bits & path_bit) != 0 }

pub type Tiles {
  pub readonly side: Side,  // in cells
  pub readonly across: Size,
  pub readonly down: Size,
  tiles: List<Tile>,
}
  claim @tiles.size == @across * @down

spec fn level_at(tiles: [Tile], at: Int) -> Int {
  if tiles.get(at) is some(tile) { tile.level() } else { blank }
}

// Whether the tile over this row and column of the grid shows this band, or a more urgent one.
spec fn Tiles.shows(self, row: Int, column: Int, band: Int) -> Bool {
  level_at(@tiles, row / @side * @across + column / @side) <= band
}

spec fn Tiles.shows_strip(self, strip: Strip, bands: [BandNumber]) -> Bool {
  every row in 0..strip.rows {
    every column in 0..strip.columns {
      bands.get(row * strip.columns + column) is some(band)
        and @shows(strip.top + row, strip.left + column, band)
    }
  }
}

pub spec fn Tiles.band_at(self, x: Int, y: Int) -> Int {
  level = level_at(@tiles, y * @across + x)
  if level == blank { Band.unknown.number() } else { level }
}

// Whether no tile is safer than it was.
spec fn hides_nothing_of(tiles: [Tile], earlier: [Tile]) -> Bool {
  tiles.size == earlier.size
    and every at in 0..tiles.size { tiles[at].level() <= earlier[at].level() }
}

pub fn Tiles.new(whole: Frame) -> Tiles {
  claim every tile in result.tiles { tile.level() == blank }

  side = max(whole.columns, whole.rows).ceil_div(max_tiles)
  (across, down) = (whole.columns.ceil_div(side), whole.rows.ceil_div(side))
  Tiles { side, across, down, tiles: List.filled(across * down, Tile { bits: blank }) }
}

pub fn Tiles.row(self, y: Int) -> [Tile] { @tiles.chunk(y, @across) }

pub fn Tiles.bands_in_row(self, y: Int) -> List<BandNumber> {
  claim result.size == @across and every x, band in result { band == @band_at(x, y) }

  @row(y).map(tile => tile.band())
}

pub fn Tiles.add(
  edit self,
  strip: Strip,
  bands: [BandNumber],
  slides: [Run<Survey>],
  paths: [Run<Code>],
) {
  claim @shows_strip(strip, bands) and hides_nothing_of(@tiles, old @tiles)

  @add_cells(strip, bands)
  @add_marks(strip, slides, paths)
}

inline fn Tiles.add_cells(edit self, strip: Strip, bands: [BandNumber]) {
  claim @shows_strip(strip, bands) and hides_nothing_of(@tiles, old @tiles)

  each_square(strip.top, strip.top + strip.rows, @side, (y, top, bottom) => {
    prove every row in top..bottom { row / @side == y }
    @add_bands(
      y,
      strip.left,
      worst_in_columns(bands, top - strip.top, bottom - strip.top, strip.columns),
    )
  })
}

inline fn Tiles.add_marks(edit self, strip: Strip, slides: [Run<Survey>], paths: [Run<Code>]) {
  claim has_levels_of(@tiles, old @tiles)

  strip.each_stretch(
    slides,
    survey => survey is :slide,
    (_, row, left, right) => { @mark(row, left, right, slide_bit) },
  )

  strip.each_stretch(
    paths,
    layer.is_path,
    (_, row, left, right) => @mark(row, left, right, path_bit),
  )
}

fn Tiles.add_bands(edit self, y: Int, left: Size, bands: [u8]) {
  claim hides_nothing_of(@tiles, old @tiles)
  claim every i, band in bands { level_at(@tiles, y * @across + (left + i) / @side) <= band }

  (side, first) = (@side, y * @across)
  edit tiles = @tiles
  each_square(left, left + bands.size, side, (x, start, end) => {
    prove every column in start..end { column / side == x }
    tiles[first + x].add(bands[start - left..end - left])
  })
}

inline fn Tile.add(edit self, bands: [u8]) {
  claim @level() <= (old self).level() and every band in bands { @level() <= band }

  var worst = @bits & band_bits
  for band in bands { worst = min(worst, band) }
  @bits = (@bits & ~band_bits) | worst
}

inline fn Tiles.mark(edit self, row: Int, left: Int, right: Int, bit: u8) {
  require (bit & band_bits) == 0

  claim has_levels_of(@tiles, old @tiles)

  edit tiles = @tiles.chunk(row / @side, @across)
  each_square(left, right, @side, (x, _, _) => { tiles[x].bits |= bit })
}

spec fn has_levels_of(tiles: [Tile], earlier: [Tile]) -> Bool {
  tiles.size == earlier.size
    and every at in 0..tiles.size { tiles[at].level() == earlier[at].level() }
}

simd fn worst_in_columns(bands: [BandNumber], top: Size, bottom: Size, columns: Size) -> List<u8> {
  claim result.size == columns
  claim every row in top..bottom {
    every column in 0..columns {
      bands.get(row * columns + column) is some(band) and result[column] <= band
    }
  }

  simd512.enable()
  var worst = List.filled(columns, u8.max_value())
  for row in top..bottom {
    for i, band in bands.chunk(row, columns) { worst[i] = min(worst[i], band) }
  }

  worst
}
