// Which grids the command accepts, and what it says of those that it refuses.
import server/scenarios { CommandResult, read_file, run_command, write_file }
import ../main { with_study }
import ./reports { Outcome, Report, cautious, every_class_report, fits_better, no_better }
import ./samples {
  Sample, command, every_class, grid_names, paths_command, refusal, saved_rows, six_slopes,
  three_paths,
}

const header = every_class.header()

test "grids and the table are read however their headers, numbers and lines are spelled"
    with scenarios {
  sample = Sample { ..six_slopes, area: "100 900 400\n50 200 nan", slides: "0 3 0\n1 -9999 0" }
  report = Report {
    weak: Outcome { bands: "8 2 ?\n1 3 ?", fit: "1.000" },
    strong: Outcome { bands: "8 3 ?\n3 8 ?", fit: "1.000" },
    mapped: "weak soil, {cautious}",
  }

  with_study(sample, () => {
    write_file(
      "soils.csv",
      "name,strong_conductivity,weak_conductivity,strong_friction,weak_friction,strong_cohesion,"
        + "weak_cohesion,unit_weight,code\r\ncolluvium,6,3,36,31,2.5,0.5,19,2\r\n",
    )
    write_file(
      "slope.asc",
      "NROWS 2\r\nNCOLS 3\r\nCELLSIZE 5\r\nXLLCENTER 284002.5\r\nYLLCENTER 8676002.5\r\n"
        + "1.2e1 27 32 41\r\n24\t30",
    )
    write_file("depth.asc", sample.grid("1 1.2 999.9000244140625\n1.5 0.9 0.8", mark: "999.9"))
    write_file("slides.asc", sample.grid(sample.slides).replace("NODATA_value -9999\n", ""))
    expect run_command(command) == CommandResult { stdout: report.text(sample) }
  })
}

test "a refusal says what's wrong, and where" with scenarios {
  (sample, message) = each(
    (
      Sample { ..six_slopes, depth: "1 1.2 1\n1.5 0.9" },
      "depth.asc: it ends after 5 of its 6 cells",
    ),
    (
      Sample { ..six_slopes, slope: "12 27 32\n41 90 90.01" },
      "slope.asc: row 2, column 3: expected a slope from 0 to 90 degrees, but found 90.01",
    ),
    (
      Sample { ..six_slopes, soil_table: "2,19,0.5,2.5,36,31,3,6\n" },
      "soils.csv: soil 2: its weak friction is above its strong one",
    ),
  )
  with_study(sample, () => { expect run_command(command) == refusal(message) })
}

test "a grid that's half a cell out of line is refused" with scenarios {
  with_study(six_slopes, () => {
    write_file("slides.asc", six_slopes.grid(six_slopes.slides).replace("284000", "284002.5"))
    expect run_command(command) == refusal(
      "slides.asc: it has 3 x 2 cells of 5 m from (284002.5, 8676000), "
        + "but the slope grid has 3 x 2 cells of 5 m from (284000, 8676000)"
    )
  })
}

test "a bad input is refused by name" with scenarios {
  with_study(every_class, () => {
    expect run_command("--slope slope.asc").exit_code == 2
    expect run_command(command.replace("area.asc", "x")) == refusal("x: no such file or folder")
    write_file("slides.asc", header.replace("1000", "1005") + "0 0 0 0 0 0")
    expect run_command(command) == refusal(
      "slides.asc: it has 3 x 2 cells of 10 m from (1005, 2000), "
        + "but the slope grid has 3 x 2 cells of 10 m from (1000, 2000)"
    )
    write_file("depth.asc", header + "1 1")
    expect run_command(command) == refusal("depth.asc: it ends after 2 of its 6 cells")
    write_file("soil.asc", header.replace("nrows 2\n", "") + "4 4 4 4 4 4")
    expect run_command(command).stderr.starts_with("slope-rain: soil.asc: ")
  })
}

test "any one grid that's misaligned or damaged is refused, and nothing is saved" with scenarios {
  name = "{each(grid_names)}.asc"
  cells = "2 2 2\n2 2 2\n"
  with_study(every_class, () => {
    write_file("paths.asc", header + cells)
    for text in [
      header.replace("xllcorner 1000", "xllcorner 1001") + cells,
      header.replace("yllcorner 2000", "yllcorner 1999") + cells,
      header.replace("cellsize 10", "cellsize 11") + cells,
      header.replace("ncols 3\nnrows 2", "ncols 2\nnrows 3") + cells,
      header + "2 2 2\n2 2\n",
      header + "2 2 2\n2 -2 2\n",
      header + cells + "1",
    ] {
      write_file(name, text)
      expect run_command(command + " --paths paths.asc").exit_code == 1
      expect read_file("out/bands.asc") is none
    }

    write_file(name, header + cells)
    expect run_command(command + " --paths paths.asc").exit_code == 0
  })
}

test "of two bad grids, the one that's named doesn't depend on which is noticed first"
    with scenarios {
  with_study(every_class, () => {
    write_file("depth.asc", header + "x 1 1 1 1 1")
    write_file("soil.asc", header + "4 4 4 4 4 4.5")
    expect run_command(command) == refusal(
      "soil.asc: row 2, column 3: expected a whole number from 0 to 4294967294, but found 4.5"
    )
  })
}

test "damaged input is used or refused, and never crashes the program" (
  which: u8,
  position: u16,
  new_byte: u8?,
) with scenarios {
  files = every_class.files()
  (name, text) = files[Int(which) % files.size]
  var damaged = copy text.bytes
  at = Int(position) % damaged.size
  if new_byte is some(byte) { damaged[at] = byte } else { damaged.truncate(at) }
  with_study(every_class, () => {
    write_file(name, damaged)
    ran = run_command(command)
    expect ran.exit_code == if ran.stdout.is_empty() { 1 } else { 0 }
  })
}

test "a measurement that no hillside has stops the run" with scenarios {
  (name, word, expected) = each(
    ("slope.asc", "90.01", "a slope from 0 to 90 degrees"),
    ("area.asc", "-1", "an area of 0 m2 or more"),
  )
  with_study(every_class, () => {
    write_file(name, header + "{word} 1 1\n1 1 1\n")
    expect run_command(command)
      == refusal("{name}: row 1, column 1: expected {expected}, but found {word}")
  })
}

// The header has the mark as it was typed, and the cells have it as a 32-bit float holds it.
test "a gap is unknown even if its mark has more or fewer digits than the header's" with scenarios {
  (mark, word) = each(
    ("999.9", "999.9000244140625"),
    ("99.90000152587890625", "99.9"),
    ("-3.4e+38", "-3.3999999521443642491e+38"),
  )
  with_study(every_class, () => {
    write_file("depth.asc", header.replace("-9999", mark) + "1 1 1\n1 {word} 1\n")
    expect run_command(command) == CommandResult { stdout: every_class_report }
    expect read_file("out/bands.asc") == header + "8 3 1\n6 -9999 -9999\n"
  })
}

test "a depth over 50 m is refused, with its likely causes" with scenarios {
  (cells, column, word) = each(
    ("1 1.2 1\n1.5 255 0.8", 2, "255"),
    ("1 1.2 1\n1.5 1 50.01", 3, "50.01"),
    ("1 1.2 1\n50.0000001 1 1", 1, "50.0000001"),
    ("1 1.2 1\n1000.01 1 1", 1, "1000.01"),
    ("1 1.2 1\n9999 1 1", 1, "9999"),
  )
  with_study(Sample { ..three_paths, depth: cells }, () => {
    expect run_command(paths_command) == refusal(
      "depth.asc: row 2, column {column}: expected a depth from 0 to 50 m, but found {word}: "
        + "check for centimetres or an undeclared NODATA_value"
    )
  })
}

test "a depth of just 50 m is accepted, and a declared mark above it is a gap" with scenarios {
  mark = each("255", "999.9")
  report = Report {
    weak: Outcome { bands: "8 2 1\n1 ? 3", fit: "0.750" },
    strong: Outcome { bands: "8 3 3\n1 ? 6", fit: "0.917" },
    mapped: "strong soil, {fits_better}",
  }

  with_study(three_paths, () => {
    write_file("depth.asc", three_paths.grid("50 1.2 1\n1.5 {mark} 0.8", mark))
    expect run_command(paths_command) == CommandResult { stdout: report.text(three_paths) }
  })
}

const radians_refusal = "slope.asc: its steepest slope is under 2: check for radians, "
  + "since slopes must be in degrees"

test "slopes in radians are refused, and a missing slope doesn't count" with scenarios {
  (cells, mark) = each(
    ("0.1745 0.4887 0.576\n0.7854 0.2618 0.5236", "-9999"),
    ("0 1.99 255\n1.57 0 0.5", "255"),
    ("0 1.9999999 2\n0 nan 0", "2"),
    ("0 0 0\n0 0 1e-30", "-9999"),
  )
  with_study(three_paths, () => {
    write_file("slope.asc", three_paths.grid(cells, mark))
    expect run_command(paths_command) == refusal(radians_refusal)
  })
}

const flat_report = Report {
  weak: Outcome { bands: "8 8 8\n8 8 ?", fit: "0.500, {no_better}" },
  strong: Outcome { bands: "8 8 8\n8 8 ?", fit: "0.500, {no_better}" },
  mapped: "weak soil, {cautious}",
}.text(three_paths)

test "one slope of 2 degrees rules out radians, even where the soil is missing" with scenarios {
  sample = Sample { ..three_paths, slope: "0 1.99 0.5\n1.57 0 2", soil: "2 2 2\n2 2 -9999" }
  with_study(sample, () => {
    expect run_command(paths_command) == CommandResult { stdout: flat_report }
  })
}

test "a grid of paths that has no path is refused" with scenarios {
  (cells, mark) = each(
    ("0 0 255\n0 255 0", "255"),
    ("0 0 0\n0 0 0", "-9999"),
    ("nan nan nan\nnan nan nan", "-9999"),
  )
  with_study(three_paths, () => {
    write_file("paths.asc", three_paths.grid(cells, mark))
    expect run_command(paths_command)
      == refusal("paths.asc: it has no path, as every cell is 0 or missing")
  })
}

test "flat ground is accepted, and so is a path of one cell on unknown ground" with scenarios {
  with_study(Sample { ..three_paths, slope: "0 0 0\n0 0 -9999", paths: "0 0 0\n0 0 4" }, () => {
    expect run_command(paths_command) == CommandResult { stdout: flat_report }
  })
}

// A study that's sound, unless its areas aren't.
fn of_areas(cell_width: Str, area: Str) -> Sample {
  Sample { ..three_paths, slope: "10 28 33\n36 15 30", area, paths: "1 1 2\n2 3 3", cell_width }
}

test "an area above 0 and at most 1 is refused, even where the other inputs are missing"
    with scenarios {
  word = each("1", "1.0", "0.04", "1e-50")
  refused = refusal(
    "area.asc: row 2, column 3: expected an area of 0 or over 1 m2, but found {word}: "
      + "check for a count of cells, or an area that leaves out the cell itself"
  )
  sample = of_areas("2", "4 36 16\n2 8 {word}")
  with_study(sample, () => {
    expect run_command(paths_command) == refused
    missing = "2 2 2\n2 2 -9999"
    Sample { ..sample, slope: missing, depth: missing, soil: missing }.write()
    expect run_command(paths_command) == refused
    expect read_file("out/bands.asc") is none
  })
}

test "an area of 0, or of over 1 but under a cell's, counts as one cell's" with scenarios {
  sample = of_areas("5", "100 900 {each("1.01", "1.00000001", "25")}\n50 200 0")
  report = Report {
    weak: Outcome { bands: "8 2 1\n1 8 4", fit: "0.813" },
    strong: Outcome { bands: "8 3 7\n6 8 7", fit: "1.000" },
    mapped: "strong soil, {fits_better}",
  }

  with_study(sample, () => {
    expect run_command(paths_command) == CommandResult { stdout: report.text(sample) }
  })
}

test "a small area that's the grid's mark is missing" with scenarios {
  (mark, word) = each(("1", "1"), ("0.1", "0.10000000149011611938"))
  sample = of_areas("5", "100 900 400\n50 200 {word}")
  with_study(sample, () => {
    write_file("area.asc", sample.grid(sample.area, mark))
    expect run_command(paths_command + " --assume weak").exit_code == 0
    expect saved_rows("bands.asc")[1].ends_with(" -9999")
  })
}

test "an area of 1 is accepted if the cells are under 2 m wide" with scenarios {
  sample = of_areas("1.99", "4 36 16\n2 8 1")
  report = Report {
    weak: Outcome { bands: "8 4 1\n1 8 6", fit: "0.813" },
    strong: Outcome { bands: "8 6 7\n7 8 7", fit: "0.875" },
    mapped: "strong soil, {fits_better}",
  }

  with_study(sample, () => {
    expect run_command(paths_command) == CommandResult { stdout: report.text(sample) }
  })
}

test "one grid isn't accepted as both slope and depth" with scenarios {
  with_study(Sample { ..three_paths, depth: "1 1.2 2.5\n1.5 1 0.8" }, () => {
    expect run_command(paths_command.replace("slope.asc", "./depth.asc"))
      == refusal("--slope and --depth name the same file: depth.asc")
    expect read_file("out/bands.asc") is none
  })
}

// Any of the six grids could hold these cells.
test "no two grids may be one file, though they may be copies" with scenarios {
  first = each(0..5)
  with_study(three_paths, () => {
    for option in grid_names { write_file("{option}.asc", three_paths.grid("2 2 2\n2 2 2")) }
    earlier = run_command(paths_command)
    expect earlier.exit_code == 0

    name = "{grid_names[first]}.asc"
    for second in grid_names[first + 1..] {
      for other_name in [name, "out/../{name}"] {
        expect run_command(paths_command.replace("{second}.asc", other_name))
          == refusal("--{grid_names[first]} and --{second} name the same file: {other_name}")
        expect read_file("out/report.txt") == earlier.stdout
      }
    }
  })
}
