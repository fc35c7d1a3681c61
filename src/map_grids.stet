// Writes the map as Esri ASCII grids, for a GIS.
import masks
import cpu/simd512
import ./frame { Frame }
import ./rain_text { Speller }
import ./strips { Plan, Strip }
import ./threshold { Band, BandNumber, Threshold }

const no_data = "-9999"
const no_data_run: List<u8> = copy "{no_data} ".repeat(32).bytes

table band_code(band: Band) -> Str {
  :always_unstable => "1"
  :up_to_10        => "2"
  :up_to_25        => "3"
  :up_to_50        => "4"
  :up_to_100       => "5"
  :up_to_200       => "6"
  :over_200        => "7"
  :always_stable   => "8"
  :unknown         => no_data
}

// A band as the README gives it, and a space.
spec fn band_word(number: BandNumber) -> [u8] {
  if number == Band.unknown.number() { return ['-', '9', '9', '9', '9', ' '] }
  if number == Band.always_stable.number() { ['8', ' '] } else { ['1' + number, ' '] }
}

spec fn band_words(bands: [BandNumber]) -> [u8] { bands.flat_map(band => band_word(band)) }

// One strip's text in one of the grids. The first strip's begins with the header.
pub type Page { whole: Frame, header: Text, speller: Speller, bytes: List<u8>, size: Size = 0 }

pub fn Page.new(plan: Plan) -> Page {
  header = plan.frame.header(no_data)
  bytes = List.filled(header.size + plan.most_cells() * rain_text.max_cell_bytes, u8(0))
  Page { whole: plan.frame, header, speller: Speller(), bytes }
}

pub fn Page.text(self) -> [u8] { @bytes[..@size] }

pub fn Page.spell_bands(edit self, strip: Strip, bands: [BandNumber]) {
  require strip.columns > 0, strip.rows * strip.columns <= bands.size

  claim @size <= @bytes.size and @bytes[..@size] == @band_rows(strip, bands, strip.rows)

  @begin(strip)
  for y in 0..strip.rows {
    row = bands.chunk(y, strip.columns)
    @end_row(strip, write_bands(row, edit @bytes, @size))
  }
}

// The text of a strip's first rows in bands.asc.
spec fn Page.band_rows(self, strip: Strip, bands: [BandNumber], rows: Int) -> [u8] {
  if rows <= 0 or rows * strip.columns > bands.size {
    return if strip.number == 0 { @header.bytes } else { [] }
  }

  words = band_words(bands[(rows - 1) * strip.columns..rows * strip.columns])
  ends_line = strip.left + strip.columns == @whole.columns and words.size > 0
  @band_rows(strip, bands, rows - 1)
    + if ends_line { words[..words.size - 1] + ['\n'] } else { words }
}

pub fn Page.spell_rain(edit self, strip: Strip, cells: [Threshold]) {
  @begin(strip)
  for row in cells[..strip.cell_count()].chunks(strip.columns) {
    @end_row(strip, @speller.write(row, edit @bytes, @size))
  }
}

fn Page.begin(edit self, strip: Strip) {
  @size = if strip.number == 0 { @header.size } else { 0 }
  @bytes[..@size].copy_from(@header.bytes[..@size])
}

// The space after the grid's last column becomes a newline.
fn Page.end_row(edit self, strip: Strip, end: Size) {
  @size = end
  if strip.left + strip.columns == @whole.columns { @bytes[end - 1] = '\n' }
}

// Writes each band's code and a space, from `start` on, and returns where they end. It writes 32
// codes at a time, and keeps those before the first unknown cell.
simd fn write_bands(bands: [BandNumber], edit out: [u8], start: Size) -> Size {
  require start <= out.size

  claim result <= out.size and out[..result] == (old out)[..start] + band_words(bands)

  simd512.enable()
  var at = start, first: Size = 0
  while first + 32 <= bands.size {
    invariant out[..at] == (old out)[..start] + band_words(bands[..first])

    group = bands[first..first + 32]
    (cells, end) = write_group(group, edit out, at)
    (at, first) = (end, first + cells)
  }

  for i in first..bands.size {
    invariant at <= out.size and out[..at] == (old out)[..start] + band_words(bands[..i])

    at = write_band(bands[i], edit out, at)
  }

  at
}

inline fn write_band(band: BandNumber, edit out: [u8], at: Size) -> Size {
  claim at <= result <= out.size and out[..result] == (old out)[..at] + band_word(band)

  code = band_code(Band.all[band])
  out[at..][..code.size].copy_from(code)
  out[at + code.size] = ' '
  at + code.size + 1
}

// Returns how many of the cells it wrote, and where they end.
inline fn write_group(group: [BandNumber], edit out: [u8], at: Size) -> (Size, Size) {
  require group.size == 32

  claim result.0 <= 32 and at <= result.1 <= out.size
  claim out[..result.1] == (old out)[..at] + band_words(group[..result.0])

  var codes = [u16(0); 32]
  for k in 0..32 { codes[k] = spaced_code(group[k]) }
  edit room = out[at..][..64]
  for k in 0..32 {
    invariant every i in 0..k { room[2 * i] == codes[i] % 256 and room[2 * i + 1] == ' ' }

    room.store_le16(2 * k, codes[k])
  }

  unknown = masks.bitmask_x32(k => group[k] == Band.unknown.number())
  known = unknown.trailing_zeros()
  prove every k in 0..known { group[k] != Band.unknown.number() }
  proof known_words(group[..known], out[at..at + 2 * known])
  if unknown == 0 { return (32, at + 64) }

  missing = (~(unknown >> known)).trailing_zeros()
  prove known + missing <= 32
  prove every k in known..known + missing { group[k] == Band.unknown.number() }
  edit gap = out[at + 2 * known..][..no_data_run.size]
  for k in 0..no_data_run.size { gap[k] = no_data_run[k] }
  proof unknown_words(group[known..known + missing], gap[..6 * missing])
  prove group[..known + missing] == group[..known] + group[known..known + missing]
  (known + missing, at + 2 * known + (no_data.size + 1) * missing)
}

proof fn known_words(bands: [BandNumber], text: [u8]) {
  require text.size == 2 * bands.size
  require every k, band in bands {
    band != Band.unknown.number()
      and text[2 * k] == spaced_code(band) % 256
      and text[2 * k + 1] == ' '
  }

  claim text == band_words(bands)

  if bands.size > 0 { known_words(bands[..bands.size - 1], text[..text.size - 2]) }
}

proof fn unknown_words(bands: [BandNumber], text: [u8]) {
  require text.size == 6 * bands.size, bands.size <= 32
  require every band in bands { band == Band.unknown.number() }
  require every i, byte in text { byte == no_data_run[i] }

  claim text == band_words(bands)

  if bands.size > 0 {
    unknown_words(bands[..bands.size - 1], text[..text.size - 6])
  }
}

// A known band's code and a space. Codes count from 1, and stable ground takes unknown's place.
inline fn spaced_code(band: BandNumber) -> u16 {
  (u16(' ') << 8) | u16('1' + min(band, Band.unknown.number()))
}
