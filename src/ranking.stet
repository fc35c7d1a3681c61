// The order of the inspection list.
//
// A city has hundreds of thousands of blocks. So as each site is finished, its entry is packed into
// a few bytes, on a *pile* of entries that rank near it. Each pile is later ranked by itself.
import leb128
import ./frame { Frame }
import ./question { Question }
import ./threshold { Threshold }

pub type Whole = Int where it >= 0

// What the list says of a site, under the mapped assumption.
pub data Entry {
  id: Whole,
  worst: Threshold,
  other: Threshold,  // its worst cell under the other assumption
  location: Location,
  cells: Whole,
  cells_in_band: Whole,
  unknown_cells: Whole,
  slide_cells: Whole,
}

// Where a site's worst cell is. If it's stable, that goes by the other assumption.
pub type Location = on_site(cell: Whole) | within_reach(Beside)

// The worst cell within a path's reach, and what the list says of the path beside it.
pub data Beside {
  row: Int,  // The row and the column may be beyond the grid's edges.
  column: Int,
  south: i8,  // how many cells it is from the path's nearest own cell
  east: i8,
  under: Threshold,  // the worst of the path's own cells
}

// Returns a row and a column.
pub inline fn Entry.worst_cell(self, whole: Frame) -> (Int, Int) {
  match @location {
    :on_site(cell) => whole.row_and_column(cell)
    :within_reach(beside) => (beside.row, beside.column)
  }
}

// Returns the row and column of where to stand, which is the site's nearest cell to the worst.
pub inline fn Entry.own_cell(self, whole: Frame) -> (Int, Int) {
  match @location {
    :on_site(cell) => whole.row_and_column(cell)
    :within_reach(beside) => (beside.row - beside.south, beside.column - beside.east)
  }
}

// The square of the distance between those two, in cells.
pub inline fn Entry.distance_squared(self) -> Int {
  :within_reach(Beside { south, east, .. }) = @location else return 0
  Int(south) * Int(south) + Int(east) * Int(east)
}

pub fn Entry.needs_inspection(self) -> Bool {
  not (@worst.class() is :always_stable and @other.class() is :always_stable)
}

// Whether it's the site with this number, and has the cell that's asked for.
pub spec fn Entry.has(self, id: Int, asked: Question) -> Bool {
  @id == id and asked.fits(@worst, @other)
}

// The sites that take the least rain come first. Ties go by the other assumption, then by the
// distance, then by how much ground is in the worst band, and then by how much has slid before.
pub spec fn Entry.may_precede(self, later: Entry) -> Bool {
  if @worst.urgency() != later.worst.urgency() { return @worst.urgency() < later.worst.urgency() }
  if @other.urgency() != later.other.urgency() { return @other.urgency() < later.other.urgency() }
  if @distance_squared() != later.distance_squared() {
    return @distance_squared() < later.distance_squared()
  }

  if @cells_in_band != later.cells_in_band { return @cells_in_band > later.cells_in_band }
  @slide_cells >= later.slide_cells
}

pub spec fn is_ranked(entries: [Entry]) -> Bool {
  every later in 0..entries.size {
    every earlier in 0..later { entries[earlier].may_precede(entries[later]) }
  }
}

// No site is below one that takes more rain to fail, and no unknown one is below a stable one.
pub proof fn no_danger_is_ranked_lower(above: Entry, below: Entry, rain: threshold.Rain) {
  require above.may_precede(below)

  claim if below.worst.fails_in(rain) { above.worst.fails_in(rain) }
  claim if above.worst.class() is :always_stable { below.worst.class() is :always_stable }
}

pub fn rank(edit entries: List<Entry>) {
  claim is_permutation(entries, old entries)
  claim is_ranked(entries)

  entries.sort_by(
    entry => (
      entry.worst.urgency(),
      entry.other.urgency(),
      entry.distance_squared(),
      -entry.cells_in_band,
      -entry.slide_cells,
      entry.id,
    )
  )
}

// `entries` is what's packed in `bytes`. Only proofs have it, so it takes no memory.
pub type Pile {
  number: Int,
  bytes: List<u8> = [],
  pub readonly count: Size = 0,
  pub readonly first_rank: Int = 1,
  pub readonly entries: ProofOnly<List<Entry>> = proof_only([]),
}
  claim @bytes == @entries.flat_map(entry => packed(entry)) and @count == @entries.size
  claim every entry in @entries { pile_number(entry) == @number }

spec fn packed(entry: Entry) -> [u8] {
  entry.worst.rain.bits().le_bytes()
    + entry.other.rain.bits().le_bytes()
    + leb128.encoding(entry.id)
    + leb128.encoding(entry.cells)
    + leb128.encoding(entry.cells_in_band)
    + leb128.encoding(entry.unknown_cells)
    + packed_end(entry.slide_cells, entry.location)
}

// The last count's lowest bit says which kind of location follows, so that takes no byte.
spec fn packed_end(count: Whole, location: Location) -> [u8] {
  match location {
    :on_site(cell) => leb128.encoding(2 * count) + leb128.encoding(cell)
    :within_reach(beside) => leb128.encoding(2 * count + 1) + packed_beside(beside)
  }
}

spec fn packed_beside(beside: Beside) -> [u8] {
  leb128.signed_encoding(beside.row)
    + leb128.signed_encoding(beside.column)
    + beside.under.rain.bits().le_bytes()
    + [u8.wrap(beside.south), u8.wrap(beside.east)]
}

fn Pile.add(edit self, entry: Entry) {
  proved require pile_number(entry) == @number

  claim identical(@entries, old @entries + [entry]) and @number == old @number

  pack(entry, edit @bytes)
  @count += 1
  @entries = proof_only(@entries + [entry])
}

inline fn pack(entry: Entry, edit bytes: List<u8>) {
  claim bytes == old bytes + packed(entry)

  bytes.put_le32(entry.worst.rain.bits())
  bytes.put_le32(entry.other.rain.bits())
  leb128.put(edit bytes, u64(entry.id))
  leb128.put(edit bytes, u64(entry.cells))
  leb128.put(edit bytes, u64(entry.cells_in_band))
  leb128.put(edit bytes, u64(entry.unknown_cells))
  pack_end(entry.slide_cells, entry.location, edit bytes)
}

inline fn pack_end(count: Whole, location: Location, edit bytes: List<u8>) {
  claim bytes == old bytes + packed_end(count, location)

  leb128.put(edit bytes, 2 * u64(count) + u64(Int(location is :within_reach(_))))
  match location {
    :on_site(cell) => leb128.put(edit bytes, u64(cell))
    :within_reach(beside) => pack_beside(beside, edit bytes)
  }
}

fn pack_beside(beside: Beside, edit bytes: List<u8>) {
  claim bytes == old bytes + packed_beside(beside)

  leb128.put_signed(edit bytes, beside.row)
  leb128.put_signed(edit bytes, beside.column)
  bytes.put_le32(beside.under.rain.bits())
  bytes.push(u8.wrap(beside.south))
  bytes.push(u8.wrap(beside.east))
}

// Reads the entry at `at`, and moves `at` past it. Only the proof sees `expected`.
inline fn unpack(bytes: [u8], edit at: Int, expected: ProofOnly<Entry>) -> Entry {
  proved require appears_at(bytes, packed(expected), at)

  claim identical(result, expected) and at == old at + packed(expected).size

  worst = unpack_threshold(bytes, edit at, proof_only(expected.worst))
  other = unpack_threshold(bytes, edit at, proof_only(expected.other))
  id = unpack_whole(bytes, edit at, proof_only(expected.id))
  cells = unpack_whole(bytes, edit at, proof_only(expected.cells))
  cells_in_band = unpack_whole(bytes, edit at, proof_only(expected.cells_in_band))
  unknown_cells = unpack_whole(bytes, edit at, proof_only(expected.unknown_cells))
  (slide_cells, location) = unpack_end(bytes, edit at, expected)
  Entry { id, worst, other, location, cells, cells_in_band, unknown_cells, slide_cells }
}

inline fn unpack_end(bytes: [u8], edit at: Int, expected: ProofOnly<Entry>) -> (Whole, Location) {
  proved require appears_at(bytes, packed_end(expected.slide_cells, expected.location), at)

  claim result.0 == expected.slide_cells and identical(result.1, expected.location)
  claim at == old at + packed_end(expected.slide_cells, expected.location).size

  flagged = read_number(bytes, edit at)
  count = Int(flagged / 2)
  if flagged % 2 == 0 { return (count, :on_site(Int(read_number(bytes, edit at)))) }
  (count, :within_reach(unpack_beside(bytes, edit at)))
}

inline fn unpack_beside(bytes: [u8], edit at: Int) -> Beside {
  claim every expected: Beside {
    if appears_at(bytes, packed_beside(expected), old at) {
      identical(result, expected) and at == old at + packed_beside(expected).size
    }
  }

  row = leb128.read_signed(bytes, edit at) else panic("a whole entry was packed")
  column = leb128.read_signed(bytes, edit at) else panic("a whole entry was packed")
  under = Threshold { rain: F32.from_bits(bytes.load_le32(at)) }
  at += 6
  Beside { row, column, south: i8.wrap(bytes[at - 2]), east: i8.wrap(bytes[at - 1]), under }
}

inline fn read_number(bytes: [u8], edit at: Int) -> u64 {
  leb128.read(bytes, edit at) else panic("a whole entry was packed")
}

inline fn unpack_threshold(bytes: [u8], edit at: Int, expected: ProofOnly<Threshold>) -> Threshold {
  proved require appears_at(bytes, expected.rain.bits().le_bytes(), at)

  claim identical(result, expected) and at == old at + 4

  at += 4
  Threshold { rain: F32.from_bits(bytes.load_le32(at - 4)) }
}

inline fn unpack_whole(bytes: [u8], edit at: Int, expected: ProofOnly<Whole>) -> Whole {
  proved require appears_at(bytes, leb128.encoding(expected), at)

  claim result == expected and at == old at + leb128.encoding(expected).size

  Int(read_number(bytes, edit at))
}

pub fn Pile.ranked(self) -> List<Entry> {
  claim is_permutation(result, @entries) and is_ranked(result)

  var entries = List<Entry>(), at = 0
  entries.reserve(@count)
  for i in 0..@count {
    invariant 0 <= at <= @bytes.size
      and @bytes[at..] == @entries[i..].flat_map(entry => packed(entry))

    entries.push(unpack(@bytes, edit at, proof_only(@entries[i])))
  }

  rank(edit entries)
  entries
}

pub type Piles { by_number: Map<Int, Pile> }
  claim every number, pile in @by_number { pile.number == number }

pub spec fn Piles.count_of(self, entry: Entry) -> Int { copies_in(@by_number.values(), entry) }

pub spec fn Piles.has(self, id: Int, asked: Question) -> Bool {
  any entry: Entry { @count_of(entry) > 0 and entry.has(id, asked) }
}

pub spec fn copies_in(piles: [Pile], entry: Entry) -> Int {
  piles.sum(pile => pile.entries.count_of(entry))
}

pub fn Piles.new() -> Piles {
  claim every entry: Entry { result.count_of(entry) == 0 }

  Piles { by_number: Map() }
}

pub fn Piles.add(edit self, entry: Entry) {
  claim every each: Entry {
    @count_of(each) == (old self).count_of(each) + Int(identical(each, entry))
  }

  number = pile_number(entry)
  @by_number.get_or_insert(number, Pile { number }).add(entry)
}

spec fn Pile.may_precede(self, later: Pile) -> Bool {
  every above in @entries {
    every below in later.entries { above.may_precede(below) }
  }
}

// Ranking each of these piles by itself ranks them all, and skips or repeats no rank.
pub spec fn are_in_order(piles: [Pile]) -> Bool {
  every later in 1..piles.size {
    piles[later].first_rank == piles[later - 1].first_rank + piles[later - 1].count
      and every earlier in 0..later { piles[earlier].may_precede(piles[later]) }
  }
}

// Returns the piles from the top of the list to its end.
pub fn Piles.in_order(take self) -> List<Pile> {
  claim every entry: Entry { copies_in(result, entry) == @count_of(entry) }
  claim are_in_order(result) and (result.is_empty() or result[0].first_rank == 1)

  var piles = List<Pile>(), next_rank = 1
  for _, pile in take @by_number { piles.push(pile) }
  piles.sort_by(pile => pile.number)
  for edit pile in piles {
    pile.first_rank = next_rank
    next_rank += pile.count
  }

  prove every later in 0..piles.size {
    every earlier in 0..later { piles[earlier].may_precede(piles[later]) }
  } by {
    prove piles[earlier].number < piles[later].number
    piles_follow_their_numbers(piles[earlier], piles[later])
  }

  piles
}

// Groups the piles so that each batch but the last has at least `rows` entries. Returns the
// position of each batch's first pile, and the position after its last.
pub fn in_batches(piles: [Pile], rows: Size) -> List<(Size, Size)> {
  // Every pile is in just one batch.
  claim (result.last()?.1 else 0) == piles.size
  claim every at, (start, end) in result {
    start < end and start == if at == 0 { 0 } else { result[at - 1].1 }
  }

  var batches = List<(Size, Size)>(), first: Size = 0
  for at, pile in piles {
    if pile.first_rank + pile.count - piles[first].first_rank >= rows or at + 1 == piles.size {
      batches.push((first, at + 1))
      first = at + 1
    }
  }

  batches
}

// Returns the first entries of the list.
pub fn top(piles: [Pile], count: Size) -> List<Entry> {
  var entries = List<Entry>()
  for pile in piles {
    if entries.size >= count { break }
    entries.extend(pile.ranked().first_items(count - entries.size))
  }

  entries
}

// A pile with a lower number has only entries that rank higher. Many sites have no rainfall to set
// them apart, so those are spread over piles by the ways that ties are broken.
fn pile_number(entry: Entry) -> Int {
  by_worst = coarse_urgency(entry.worst) << 25
  if entry.worst.class() is :rain_dependent { return by_worst }
  by_both = by_worst + (coarse_urgency(entry.other) << 9)
  if entry.other.class() is :rain_dependent { return by_both }
  if entry.distance_squared() > 0 { return by_both + 256 }
  by_both + 255 - min(entry.cells_in_band, 255)
}

proof fn piles_follow_their_numbers(earlier: Pile, later: Pile) {
  require earlier.number < later.number

  claim earlier.may_precede(later)

  prove every above in earlier.entries {
    every below in later.entries { above.may_precede(below) }
  } by {
    entries_follow_their_piles(above, below)
  }
}

proof fn entries_follow_their_piles(above: Entry, below: Entry) {
  require pile_number(above) < pile_number(below)

  claim above.may_precede(below)

  coarse_follows_urgency(above.worst, below.worst)
  coarse_follows_urgency(above.other, below.other)
}

proof fn coarse_follows_urgency(first: Threshold, second: Threshold) {
  claim if coarse_urgency(first) < coarse_urgency(second) { first.urgency() < second.urgency() }
  claim if coarse_urgency(first) == coarse_urgency(second) {
    first.class() == second.class()
      and (first.class() is :rain_dependent or first.urgency() == second.urgency())
  }

  threshold.bits_follow_the_rain(first.rain, second.rain)
  threshold.order_follows_the_classes(second, first)
}

// Rainfalls share a number only if they're within a sixteenth of each other.
fn coarse_urgency(worst: Threshold) -> Int {
  claim 0 <= result <= 0xffff

  match worst.class() {
    :always_unstable => 0
    :rain_dependent => 1 + Int(worst.rain.bits() >> 19)
    :unknown => 0xfffe
    :always_stable => 0xffff
  }
}
