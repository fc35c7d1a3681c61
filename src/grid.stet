// The plain reader of an Esri ASCII grid. It keeps every cell, and says what's wrong with a bad
// one.
import cores
import io
import ./frame { Frame, Header }
import ./invalid { Invalid }
import ./layer { Layer }
import ./numbers

pub data Grid<T> { frame: Frame, cells: List<T> }

// The cells in a piece of text, as far as the first word that isn't one.
type Piece<T> { cells: List<T>, complaint: Text? }

type Source { reader: io.Reader, piece_bytes: Size }

pub fn read<T: Plain>(
  take reader: io.Reader,
  kind: Layer<T>,
  piece_bytes: Size = 1 << 18,
) -> Grid<T> {
  header = read_header(edit reader)

  // The list grows as cells arrive, so a damaged header can't ask for memory.
  (cells, _) = cores.fold_stream(
    Source { reader, piece_bytes },
    Source.next,
    :in_order,
    List<T>(),
    text => parse_piece(text, header.no_data, kind),
    (edit cells, take piece) => add_piece(edit cells, piece, header.frame),
  )

  wanted = header.frame.cell_count()
  if cells.size < wanted {
    fail Invalid { message: "it ends after {cells.size} of its {wanted} cells" }
  }

  Grid { frame: header.frame, cells }
}

pub fn read_header(edit reader: io.Reader) -> Header {
  _ = reader.fill(4096)  // A header is six short lines.
  header = frame.parse_header(reader.buffered())
  reader.skip(header.size)
  header
}

// Returns the next piece of text, which never ends inside a word.
fn Source.next(edit self) -> List<u8>? {
  var wanted = @piece_bytes
  loop {
    is_last = @reader.fill(wanted) < wanted
    text = @reader.buffered().first_items(wanted)
    if text.is_empty() { return none }
    last = if is_last {
      text.size - 1
    } else {
      text.find_last_where(byte => numbers.blank.has(byte))
    }

    if last is some(at) {
      piece = copy text[..at + 1]
      @reader.skip(piece.size)
      return piece
    }

    wanted *= 2
  }
}

fn parse_piece<T: Plain>(text: [u8], no_data: F64, kind: Layer<T>) -> Piece<T> {
  var cells = List<T>(), at: Size = 0
  while at < text.size {
    if numbers.blank.has(text[at]) {
      at += 1
      continue
    }

    (number, end) = numbers.read(text, at)
    cell = kind.cell(number, no_data) else {
      word = text[at..end].first_items(40).utf8_lossy()
      return Piece { cells, complaint: kind.complaint(word, number) }
    }

    cells.push(cell)
    at = end + 1
  }

  Piece { cells, complaint: none }
}

fn add_piece<T: Plain>(edit cells: List<T>, piece: Piece<T>, whole: Frame) {
  cells.extend(piece.cells)
  if cells.size + Int(piece.complaint is not none) > whole.cell_count() {
    fail Invalid { message: "it goes on after its {whole.cell_count()} cells" }
  }

  if piece.complaint is some(complaint) {
    (row, column) = (cells.size / whole.columns + 1, cells.size % whole.columns + 1)
    fail Invalid { message: "row {row}, column {column}: {complaint}" }
  }
}
