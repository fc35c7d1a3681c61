// Writes the map as Esri ASCII grids, for a GIS.
import masks
import cpu/simd512
import ./frame { Frame }
import ./rain_text { Speller }
import ./strips { Plan, Strip }
import ./threshold { Band, BandNumber, Threshold }

const no_data = "-9999"
const no_data_run: List<u8> = copy "{no_data} ".repeat(32).bytes

table band_code(band: Band) -> Str {
  :always_unstable => "1"
  :up_to_10        => "2"
  :up_to_25        => "3"
  :up_to_50        => "4"
  :up_to_100       => "5"
  :up_to_200       => "6"
  :over_200        => "7"
  :always_stable   => "8"
  :unknown         => no_data
}

// One strip's text in one of the grids. The first strip's begins with the header.
pub type Page { whole: Frame, header: Text, speller: Speller, bytes: List<u8>, size: Size = 0 }

pub fn Page.new(plan: Plan) -> Page {
  header = plan.frame.header(no_data)
  bytes = List.filled(header.size + plan.most_cells() * rain_text.max_cell_bytes, u8(0))
  Page { whole: plan.frame, header, speller: Speller(), bytes }
}

pub fn Page.text(self) -> [u8] { @bytes[..@size] }

pub fn Page.spell_bands(edit self, strip: Strip, bands: [BandNumber]) {
  @begin(strip)
  for row in bands[..strip.cell_count()].chunks(strip.columns) {
    @end_row(strip, write_bands(row, edit @bytes, @size))
  }
}

pub fn Page.spell_rain(edit self, strip: Strip, cells: [Threshold]) {
  @begin(strip)
  for row in cells[..strip.cell_count()].chunks(strip.columns) {
    @end_row(strip, @speller.write(row, edit @bytes, @size))
  }
}

fn Page.begin(edit self, strip: Strip) {
  @size = if strip.number == 0 { @header.size } else { 0 }
  @bytes[..@size].copy_from(@header.bytes[..@size])
}

// The space after the grid's last column becomes a newline.
fn Page.end_row(edit self, strip: Strip, end: Size) {
  @size = end
  if strip.left + strip.columns == @whole.columns { @bytes[end - 1] = '\n' }
}

// Writes each band's code and a space, from `start` on, and returns where they end. It writes 32
// codes at a time, and keeps those before the first unknown cell.
simd fn write_bands(bands: [BandNumber], edit out: [u8], start: Size) -> Size {
  simd512.enable()
  var at = start, first: Size = 0
  while first + 32 <= bands.size {
    group = bands[first..first + 32]
    var codes = [u16(0); 32]
    for k in 0..32 { codes[k] = spaced_code(group[k]) }
    edit room = out[at..][..64]
    for k in 0..32 { room.store_le16(2 * k, codes[k]) }
    unknown = masks.bitmask_x32(k => group[k] == Band.unknown.number())
    if unknown == 0 {
      (at, first) = (at + 64, first + 32)
      continue
    }

    known = unknown.trailing_zeros()
    missing = (~(unknown >> known)).trailing_zeros()
    at += 2 * known
    edit gap = out[at..][..no_data_run.size]
    for k in 0..no_data_run.size { gap[k] = no_data_run[k] }
    (at, first) = (at + (no_data.size + 1) * missing, first + known + missing)
  }

  for band in bands[first..] {
    code = band_code(Band.all[band])
    out[at..][..code.size].copy_from(code)
    out[at + code.size] = ' '
    at += code.size + 1
  }

  at
}

// A known band's code and a space. Codes count from 1, and stable ground takes unknown's place.
inline fn spaced_code(band: BandNumber) -> u16 {
  (u16(' ') << 8) | u16('1' + min(band, Band.unknown.number()))
}
