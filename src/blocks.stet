// Cuts a strip into the pieces of its blocks.
part of sites

// The part of a block that's in one strip.
pub type Piece { site: Site, is_last: Bool, patch: ProofOnly<Patch> }

// Some columns of a stripe. They and its `top` row are counted from the strip's corner.
spec data Patch { stripe: Stripe, top: Int, left: Int, right: Int }

inline fn patch_of(stripe: Stripe, top: Int, left: Int, right: Int) -> ProofOnly<Patch> {
  proof_only(Patch { stripe, top, left, right })
}

spec fn Patch.has(self, row: Int, column: Int) -> Bool {
  @top <= row < @top + @stripe.rows and @left <= column < @right
}

spec fn differ_in_slides(pieces: [Piece], others: [Piece]) -> Bool {
  pieces.size == others.size and every i, piece in pieces {
    identical(piece, Piece {
      ..others[i],
      site: Site { ..others[i].site, slide_cells: piece.site.slide_cells },
    })
  }
}

// Cuts strips into blocks, which are squares of cells, numbered row by row from 1 in the
// north-west. It sums up the columns of a row of blocks, and then each block from its columns.
pub type Cutter {
  whole: Frame,
  assumption: Assumption,
  columns: Columns = Columns(),
  pub readonly pieces: List<Piece> = [],
}

pub fn Cutter.new(whole: Frame, assumption: Assumption) -> Cutter { Cutter { whole, assumption } }

// The number of the block that has this row and column of the grid.
spec fn block_at(whole: Frame, side: Side, row: Int, column: Int) -> Int {
  row / side * whole.columns.ceil_div(side) + column / side + 1
}

// Whether a piece has the worst of its patch's cells under each assumption, and their number of
// unknown ones.
spec fn Piece.sums_up(self, strip: Strip, mapped: Solved, other: Solved) -> Bool {
  Patch { stripe, left, right, .. } = @patch
  (at, other_at) = (@site.worst.place.cell - strip.first_cell, @site.other.cell - strip.first_cell)
  stripe.has_worst(mapped.cells, left, right, at)
    and stripe.has_worst(other.cells, left, right, other_at)
    and identical(@site.worst.place.threshold, cell_at(mapped.cells, at))
    and identical(@site.other.threshold, cell_at(other.cells, other_at))
    and @site.worst.unknown_cells == stripe.unknown_between(mapped.bands, left, right)
    and stripe.first == @patch.top * strip.columns
    and stripe.columns == strip.columns
}

spec fn Piece.is_in_block(self, strip: Strip, whole: Frame, side: Side) -> Bool {
  every row: Int, column: Int {
    if @patch.has(row, column) {
      @site.id == block_at(whole, side, strip.top + row, strip.left + column)
    }
  }
}

// Whether these rows, as far as the column `right`, have no cell that's in none of the pieces.
spec fn are_cut(pieces: [Piece], top: Int, bottom: Int, right: Int) -> Bool {
  every row in top..bottom {
    every column in 0..right {
      any piece in pieces { piece.patch.has(row, column) }
    }
  }
}

// Replaces the pieces with this strip's. A block has `side` cells each way.
pub fn Cutter.cut(edit self, strip: Strip, here: Ground, side: Side) {
  spec mapped = here.solved.under(old @assumption)
  spec other = here.solved.under((old @assumption).other())
  claim every piece in @pieces {
    piece.sums_up(strip, mapped, other) and piece.is_in_block(strip, @whole, side)
  }

  claim are_cut(@pieces, 0, strip.rows, strip.columns)

  @sum_up_blocks(
    strip,
    side,
    here.solved.under(@assumption),
    here.solved.under(@assumption.other()),
  )
  @count_slides(strip, here, side)
}

inline fn Cutter.sum_up_blocks(edit self, strip: Strip, side: Side, mapped: Solved, other: Solved) {
  claim every piece in @pieces {
    piece.sums_up(strip, mapped, other) and piece.is_in_block(strip, @whole, side)
  }

  claim are_cut(@pieces, 0, strip.rows, strip.columns)

  @pieces.clear()
  each_square(strip.top, strip.top + strip.rows, side, (y, top, bottom) => {
    invariant every piece in @pieces {
      piece.sums_up(strip, mapped, other) and piece.is_in_block(strip, @whole, side)
    }

    invariant are_cut(@pieces, 0, top - strip.top, strip.columns)

    stripe = Stripe {
      first: (top - strip.top) * strip.columns,
      rows: bottom - top,
      columns: strip.columns,
    }

    @columns.sum_up(stripe, mapped, other)
    ends_below = bottom == min((y + 1) * side, @whole.rows)
    across = @whole.columns.ceil_div(side)
    each_square(strip.left, strip.left + strip.columns, side, (x, left, right) => {
      invariant every piece in @pieces {
        piece.sums_up(strip, mapped, other) and piece.is_in_block(strip, @whole, side)
      }

      invariant are_cut(@pieces, 0, top - strip.top, strip.columns)
      invariant are_cut(@pieces, top - strip.top, bottom - strip.top, left - strip.left)

      (at, other_at, in_band, unknown) = @columns.join(left - strip.left, right - strip.left)
      place = Place { threshold: mapped.cells[at], cell: strip.first_cell + at }
      site = Site {
        id: y * across + x + 1,
        worst: Worst(place, mapped.bands[at], in_band, unknown),
        other: Place { threshold: other.cells[other_at], cell: strip.first_cell + other_at },
        cells: (bottom - top) * (right - left),
      }

      is_last = ends_below and right == min((x + 1) * side, @whole.columns)
      patch = patch_of(stripe, top - strip.top, left - strip.left, right - strip.left)
      piece = Piece { site, is_last, patch }
      prove @columns.are_of(stripe, mapped, other)
      prove piece.sums_up(strip, mapped, other)
      prove y * side <= top and bottom <= (y + 1) * side
      prove x * side <= left and right <= (x + 1) * side
      prove every row in top..bottom { row / side == y }
      prove every column in left..right { column / side == x }
      prove piece.is_in_block(strip, @whole, side)
      @pieces.push(piece)
    })
  })
}

inline fn Cutter.count_slides(edit self, strip: Strip, here: Ground, side: Side) {
  claim differ_in_slides(@pieces, old @pieces)

  across = @whole.columns.ceil_div(side)

  // A strip is whole rows or a part of one, so its blocks have consecutive numbers.
  first_id = @pieces[0].site.id
  strip.each_stretch(
    here.slides,
    survey => survey is :slide,
    (_, row, left, right) => {
      each_square(left, right, side, (x, start, end) => {
        @pieces[row / side * across + x + 1 - first_id].site.slide_cells += end - start
      })
    },
  )
}
