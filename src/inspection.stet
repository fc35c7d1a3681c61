// The ranked inspection list.
import ./frame { Frame }
import ./ranking { Entry, Pile }
import ./site_kind { SiteKind }
import ./soils { Assumption }
import ./threshold { Class, Threshold }

const later_headings = "class,weak_class,weak_mm_day,strong_class,strong_mm_day,"
  + "easting,northing,cells,cells_in_worst_band,unknown_cells,past_slide_cells"

const reach_headings = "distance_m,path_easting,path_northing,under_class,under_mm_day"

// A row has up to 4 classes, 6 whole numbers, a distance, 3 rains of up to 42 bytes and 4
// coordinates of up to 313.
const max_row_bytes = 2048

// Each class's name and a comma, padded to 16 bytes.
const class_names: List<u8> = Class.all.flat_map(class => "{class.name},".pad_end(16).into_bytes())

pub fn headings(kind: SiteKind) -> Text {
  match kind {
    :blocks(_) => "rank,block,{later_headings}\n"
    :paths => "rank,path,{later_headings}\n"
    :paths_within(_) => "rank,path,{later_headings},{reach_headings}\n"
  }
}

// The text of some of the list's rows. Each `add` method writes one column and a comma.
pub type Rows {
  bytes: List<u8>,
  size: Size = 0,
  entries: ProofOnly<List<Entry>> = proof_only([]),  // those that have a row
}

pub fn Rows.new() -> Rows { Rows { bytes: List.filled(max_row_bytes, 0) } }

pub fn Rows.text(self) -> [u8] { @bytes[..@size] }

// Replaces the text with these piles' rows.
pub fn Rows.spell(edit self, piles: [Pile], assumption: Assumption, whole: Frame) {
  claim every entry: Entry { @entries.count_of(entry) == ranking.copies_in(piles, entry) }
  claim if ranking.are_in_order(piles) { ranking.is_ranked(@entries) }

  (@size, @entries) = (0, proof_only([]))
  for done, pile in piles {
    invariant if ranking.are_in_order(piles) {
      every above in @entries {
        every later in done..piles.size {
          every below in piles[later].entries { above.may_precede(below) }
        }
      }
    }

    spec before = @entries
    ranked = pile.ranked()
    for at, entry in ranked {
      invariant identical(@entries, before + ranked[..at])

      if @bytes.size - @size < max_row_bytes { @bytes.grow_by(32 * max_row_bytes, 0) }
      @add_row(pile.first_rank + at, entry, assumption, whole)
    }
  }
}

fn Rows.add_row(edit self, rank: Int, entry: Entry, assumption: Assumption, whole: Frame) {
  claim identical(@entries, old @entries + [entry])

  @entries = proof_only(@entries + [entry])
  @add_whole(rank)
  @add_whole(entry.id)
  @add_class(entry.worst.class())
  for column in Assumption.all {
    worst = if column == assumption { entry.worst } else { entry.other }
    @add_class(worst.class())
    @add_rain(worst)
  }

  @add_point(whole.center(entry.worst_cell(whole)))
  for count in [entry.cells, entry.cells_in_band, entry.unknown_cells, entry.slide_cells] {
    @add_whole(count)
  }

  if entry.location is :within_reach(beside) {
    @add_two_places(F64(entry.distance_squared()).sqrt() * whole.cell_width)
    @add_point(whole.center(entry.own_cell(whole)))
    @add_class(beside.under.class())
    @add_rain(beside.under)
  }

  @bytes[@size - 1] = '\n'
}

inline fn Rows.add_point(edit self, point: (F64, F64)) {
  @add_two_places(point.0)
  @add_two_places(point.1)
}

fn Rows.add_text(edit self, text: Str) {
  @bytes[@size..][..text.size].copy_from(text)
  @bytes[@size + text.size] = ','
  @size += text.size + 1
}

inline fn Rows.add_class(edit self, class: Class) {
  @bytes[@size..][..16].copy_from(class_names.chunk(Int(class), 16))
  @size += class.name.size + 1
}

// The rain is rounded down, so that a site never seems to take more than it does.
inline fn Rows.add_rain(edit self, worst: Threshold) {
  if not worst.rain.is_finite() {
    @bytes[@size] = ','
    @size += 1
    return
  }

  @add_two_places((F64(worst.rain) * 100.0).floor() / 100.0)
}

// Gives what `to_fixed(2)` does, and leaves that the numbers that are negative, huge or near a tie.
inline fn Rows.add_two_places(edit self, number: F64) {
  nearest = (number * 100.0).round_half_even()
  if number >= 0.0
      and (number * 100.0 - nearest).abs() < 0.49
      and nearest.to_int(0, 1_000_000_000_000) is some(hundredths) {
    @add_whole(hundredths / 100)
    (tens, ones) = (u32(hundredths / 10 % 10), u32(hundredths % 10))
    @bytes.store_le32(@size - 1, ".00,".bytes.load_le32(0) + (tens << 8) + (ones << 16))
    @size += 3
  } else {
    @add_text(number.to_fixed(2))
  }
}

inline fn Rows.add_whole(edit self, number: Int) {
  if not (0 <= number < 100_000_000) { return @add_text("{number}") }
  digits = if number < 10_000 {
    u64(four_digits[number]) << 32
  } else {
    u64(four_digits[number / 10_000]) | (u64(four_digits[number % 10_000]) << 32)
  }

  zeros = min(digits.trailing_zeros() / 8, 7)
  @bytes.store_le64(@size, (digits | "00000000".bytes.load_le64(0)) >> (8 * zeros))
  @size += 9 - zeros
  @bytes[@size - 1] = ','
}

// For each number below 10,000, a byte for each of its digits, with the first in the lowest.
const four_digits: List<u32> =
  List.filled_by(10_000, n => n.zero_pad(4).bytes.load_le32(0) & 0x0f0f_0f0f)
