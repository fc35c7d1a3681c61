// In a picture, P is the path, on stable ground. X is always unstable and has slid, ? is unknown,
// and o fails in a storm under just the other assumption.
table solved(letter: u8, is_mapped: Bool) -> Threshold {
  'X' | _     => threshold.always_unstable
  '?' | _     => threshold.unknown
  'o' | false => Threshold { rain: 60.0 }
  _   | _     => threshold.always_stable
}

fn with_row(picture: [Str], number: Int, visit: fn(Row)) {
  letters = (picture.get(number) else "").bytes
  mapped = letters.map(letter => solved(letter, true))
  other = letters.map(letter => solved(letter, false))
  slid = letters.map(letter => letter == 'X')
  visit(Row { number, mapped, other, slid })
}

fn judged(metres: F64, picture: [Str]) -> Entry {
  var stretches = List<Stretch>()
  for row, line in picture {
    for left, letter in line.bytes {
      if letter == 'P' { stretches.push(Stretch { row, left, right: left + 1 }) }
    }
  }

  stable = [threshold.always_stable; 10]
  first = Row { number: stretches[0].row, mapped: stable, other: stable, slid: [] }
  var found = PathGround(first, stretches[0].left), scratch = Scratch {}
  for number in -9..picture.size + 9 {
    with_row(
      picture,
      number,
      row => found.add_row(row, stretches, Reach(metres, 1.0), edit scratch),
    )
  }

  found.entry(1)
}

fn beside(entry: Entry) -> Beside {
  :within_reach(found) = entry.location else panic("it was judged with a reach")
  found
}

// Where to stand, with a digit each for the row and the column, and how far south and east to look.
fn directions(entry: Entry) -> (Int, Int, Int) {
  Beside { row, column, south, east, .. } = beside(entry)
  (10 * (row - south) + column - east, south, east)
}

test "of equally bad cells, the worst is the nearest, then the northernmost, then the westernmost" {
  expect directions(judged(2.0, ["X..", ".P.", ".X."])) == (11, 1, 0)
  expect directions(judged(2.0, ["..X", ".P.", "X.."])) == (11, -1, 1)
  expect directions(judged(2.0, ["...", "XPX", ".X."])) == (11, 0, -1)
  expect directions(judged(2.0, ["X.PX"])) == (2, 0, 1)
}

test "of equally near own cells, one stands at the northernmost, then the westernmost" {
  expect directions(judged(2.0, ["..P", ".X.", "P.."])) == (2, 1, -1)
  expect directions(judged(2.0, ["P..", "PXP", ".P."])) == (10, 0, 1)
}

test "a cell counts once, however many of the path's cells reach it, and a gap doesn't block it" {
  entry = judged(2.0, ["P?X?P"])
  expect (entry.cells, entry.cells_in_band, entry.unknown_cells, entry.slide_cells)
    == (25, 1, 22, 1)
  expect beside(entry).under.class() == :always_stable
}

test "ground beyond the edge is unknown, and may be the worst" {
  entry = judged(1.0, ["..", ".P", ".."])
  expect (entry.worst.class(), entry.other.class()) == (:unknown, :unknown)
  expect directions(entry) == (11, 0, 1)
}

test "if all is stable, the other assumption says where to look" {
  expect directions(judged(1.0, ["...", ".P.", ".Po", "..."])) == (21, 0, 1)
  expect directions(judged(1.0, ["...", ".P.", ".P.", "..."])) == (11, 0, 0)
  expect directions(judged(1.0, ["...", "?P.", ".Po", "..."])) == (11, 0, -1)
}
