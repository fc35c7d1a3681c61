import sim

fn expect_same_as_plain(rains: [F32]) {
  cells = rains.map(rain => Threshold { rain })
  var speller = Speller(), out = List.filled(1 + cells.size * max_cell_bytes, u8('#'))
  end = speller.write(cells, edit out, 1)
  expect out[..end].utf8_lossy() == "#" + cells.map(cell => text(cell) + " ").join("")
}

test "ties, round numbers and the ends of a slot's range are written as the library writes them" {
  for rain in [least, most, 0.3, 0.1, 0.999, 1.0, 10.0, 100.05, 0.001953125, 4096.0, 512.03125] {
    expect_same_as_plain(List.filled_by(lanes, k => F32.from_bits(F32(rain).bits() + u32(k))))
    expect_same_as_plain(List.filled_by(lanes, k => F32.from_bits(F32(rain).bits() - u32(k))))
  }
}

test "a group of one kind is written as the library writes it, and the longest text fits" {
  rain: F32 = each(0.0, -0.0, F32.infinity(), F32.nan(), 1e20, 1.2345678e-6, 1e-45, 3e38)
  expect_same_as_plain(List.filled(each(0, 1, lanes, 2 * lanes + 1), rain))
}

test "one unknown cell is written as no data, wherever it is and whatever is around it" {
  around: F32 = each(F32.infinity(), 0.0, 12.5, 1e20)
  for gap in 0..2 * lanes + 1 {
    expect_same_as_plain(List.filled_by(2 * lanes + 1, at => if at == gap {
      F32.nan()
    } else {
      around
    }))
  }
}

test "any mixture is written as the library writes it" (_round: u8) {
  var rains = List<F32>()
  while rains.size < batch_cells + 50 {
    kind = Sim.below(12)
    for _ in 0..Sim.below(40) {
      rains.push(match kind {
        0 => 0.0
        1 => F32.infinity()
        2 => F32.nan()
        3 => F32.from_bits(u32(Sim.below(F32.infinity().bits())))
        4 => F32(Sim.below(100_000)) / sim.one_of([F32(10.0), 16.0, 1000.0])
        else => F32.from_bits(least.bits() + u32(Sim.below(most.bits() - least.bits())))
      })
    }
  }

  expect_same_as_plain(rains)
}
