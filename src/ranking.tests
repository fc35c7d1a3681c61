import sim

// Many of these tie, or fall on the edge of a pile.
fn any_threshold() -> Threshold {
  Threshold {
    rain: sim.one_of([
      F32(0.0),
      1e-45,
      1e-30,
      15.999999,
      16.0,
      16.5,
      17.0,
      3.4e38,
      F32.nan(),
      F32.infinity(),
    ]),
  }
}

fn any_count() -> Int { sim.one_of([0, 1, 127, 128, 254, 255, 256, 1 << 40]) }

fn any_location() -> Location {
  if Sim.below(3) == 0 { return :on_site(any_count()) }
  offsets: [i8; 6] = [0, 0, 1, -1, 100, -100]
  :within_reach(Beside {
    row: any_count() - sim.one_of([0, 100]),
    column: any_count() - sim.one_of([0, 100]),
    south: sim.one_of(offsets),
    east: sim.one_of(offsets),
    under: any_threshold(),
  })
}

test "the piles, one after another, are the whole list in order" (size: u8) {
  var entries = List.filled_by(size, id => Entry {
    id,
    worst: any_threshold(),
    other: any_threshold(),
    location: any_location(),
    cells: any_count(),
    cells_in_band: any_count(),
    unknown_cells: any_count(),
    slide_cells: any_count(),
  })

  var unordered = Piles()
  for entry in reverse entries { unordered.add(entry) }
  piles = unordered.in_order()
  rank(edit entries)
  expect "{piles.flat_map(Pile.ranked)}" == "{entries}"
  expect "{top(piles, 10)}" == "{entries.first_items(10)}"
  batched = in_batches(piles, 9).flat_map(((first, end)) => piles[first..end].flat_map(Pile.ranked))
  expect "{batched}" == "{entries}"
  for pile in piles {
    expect pile.ranked()[0].id == entries[pile.first_rank - 1].id
  }
}

test "the distance breaks a tie after the other assumption, and before the counts" {
  worst = each(threshold.always_unstable, Threshold { rain: 42.0 })
  var unordered = Piles()
  for id, (other, south, east, count) in [
    (threshold.unknown, 100, 0, 1),
    (threshold.always_stable, 0, 0, 1),
    (threshold.always_stable, -3, 4, 3),
    (threshold.always_stable, 0, -5, 2),
    (threshold.always_stable, 1, 5, 300),
  ] {
    beside = Beside { row: south, column: east, south: i8(south), east: i8(east), under: worst }
    unordered.add(Entry {
      id: 9 - id,
      worst,
      other,
      location: :within_reach(beside),
      cells: count,
      cells_in_band: count,
      unknown_cells: 0,
      slide_cells: count,
    })
  }

  expect top(unordered.in_order(), 5).map(entry => entry.id) == [9, 8, 7, 6, 5]
}
