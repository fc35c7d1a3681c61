// A grid that's read from its file a strip at a time, by whichever core has that strip.
import io
import system { FileId, OpenFile }
import ./frame { Header }
import ./grid
import ./invalid { Invalid }
import ./numbers { blank }
import ./strips { Strip }
import ./turns { Stage, in_turn }
import ./words { Damaged, Progress, padding }

pub const usual_read_bytes = 1 << 17

const least_read_bytes = 4096

// It works for as long as its file is kept open.
pub type GridFile {
  file: FileId,
  name: Text,
  size: Size,
  stage: Stage,
  pub readonly header: Header,
}

// Returns none for a file whose header is damaged, or that's too short for its header to be true.
pub fn open(file: io.File, stage: Stage) -> GridFile? {
  var reader = file.reader()
  header = grid.read_header(edit reader) catch Invalid { .. } { return none }
  size = file.size()
  if size / 2 < header.frame.cell_count() { return none }
  GridFile { file: file.handle.id(), name: file.name, size, stage, header }
}

// Room for a piece of any grid's text.
pub fn new_buffer(read_bytes: Size) -> List<u8> { List.filled(read_bytes + padding, 0) }

// Has `parse` read the strip's cells, from one piece of text after another. It's told how many it
// has read so far. A strip starts where the last one ended, so the cores take turns at each file.
pub fn GridFile.read(
  self,
  strip: Strip,
  edit buffer: [u8],
  parse: fn([u8], Size) -> Progress fails Damaged,
) {
  all_cells = @header.frame.cell_count()
  in_turn(@stage, strip.number, last_end => {
    var offset = if strip.number == 0 { @header.size } else { last_end }, cells: Size = 0
    while cells < strip.cell_count() {
      likely_bytes = F64(strip.cell_count() - cells) * F64(@size) / F64(all_cells)
      size = @fill(offset, (1.03 * likely_bytes).to_int_clamped(0, buffer.size), edit buffer)
      progress = parse(buffer[..size + padding], cells)
      (offset, cells) = (offset + progress.bytes, cells + progress.cells)
    }

    // Only blanks may come after the last cell.
    while strip.first_cell + cells == all_cells and offset < @size {
      size = @fill(offset, buffer.size, edit buffer)
      if buffer[..size].skip(0, blank) < size { fail Damaged {} }
      offset += size
    }

    offset
  })
}

// Reads about `wanted` bytes of whole words, pads them, and returns their size, which isn't 0.
// A word that's thousands of bytes long is left to the plain reader too.
fn GridFile.fill(self, offset: Size, wanted: Size, edit buffer: [u8]) -> Size {
  var size = min(min(wanted + least_read_bytes, buffer.size - padding), @size - offset)
  got = OpenFile.read(@file, offset, edit buffer[..size]) catch reason {
    fail io.Error { path: @name, reason }
  }

  if size == 0 or got < size { fail Damaged {} }
  if offset + size < @size {
    size = 1 + (buffer[..size].find_last_where(byte => blank.has(byte)) else fail Damaged {})
  }

  buffer[size..][..padding].fill(' ')
  size
}
