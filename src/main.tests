// These tests run the real main on a simulated machine.
import server/scenarios {
  CommandResult, check_concurrent, read_file, read_file_bytes, run_command, write_file,
}
import ./command/reports {
  Outcome, Report, cautious, fits_better, no_better, no_slide_known, paths_table,
}
import ./command/samples {
  Sample, colluvium, command, every_class, filled, hillside, list_headings, listed_rows,
  paths_command, refusal, saved_lines, saved_rows, three_paths, three_soils,
}

const header = every_class.header()

// Plays a scene on a machine that has the sample's files.
pub fn with_study(sample: Sample, scene: fn()) {
  files = sample.files()
  scenarios.run(main, autostart: false, files: files.map(file => (file.0[..], file.1.bytes)), scene)
}

const expected_report = """
  weak soil                  cells    slide cells  slides caught   false alarms
    always unstable              1              1          50.0%           0.0%
    0-10 mm/day                  0              0          50.0%           0.0%
    10-25 mm/day                 1              1         100.0%           0.0%
    25-50 mm/day                 0              0         100.0%           0.0%
    50-100 mm/day                0              0         100.0%           0.0%
    100-200 mm/day               1              0         100.0%          50.0%
    over 200 mm/day              0              0         100.0%          50.0%
    unknown                      2              1
    always stable                1              0
    fit (AUC): 1.000

  strong soil                cells    slide cells  slides caught   false alarms
    always unstable              1              1          50.0%           0.0%
    0-10 mm/day                  0              0          50.0%           0.0%
    10-25 mm/day                 0              0          50.0%           0.0%
    25-50 mm/day                 0              0          50.0%           0.0%
    50-100 mm/day                0              0          50.0%           0.0%
    100-200 mm/day               0              0          50.0%           0.0%
    over 200 mm/day              0              0          50.0%           0.0%
    unknown                      2              1
    always stable                3              1
    fit (AUC): 0.750

  The map and the list use weak soil, which fits past slides better.

  """

test "both assumptions are compared with past slides" with scenarios {
  with_study(every_class, () => {
    expect run_command(command) == CommandResult { stdout: expected_report }
  })
}

test "the report says when the slides can't test anything" with scenarios {
  (cells, verdict) = each(
    ("0 0 0 0 1 0", "not tested, as no slide is on known ground"),
    ("nan 1 1 nan nan nan", "not tested, as no known ground is marked 0 for no slide"),
    ("1 nan 0 nan 0 0", "0.000, which is no better than chance"),
  )
  with_study(every_class, () => {
    write_file("slides.asc", header + cells)
    expect run_command(command).stdout
      .contains("{verdict}\n\nThe map and the list use weak soil, to be cautious")
  })
}

// The one slide was mapped on flat ground, where its debris stopped. Weak soil scores 0.167, and
// strong soil 0.5, as it raises no alarm at all.
test "a soil that calls everything stable doesn't count as the better fit" with scenarios {
  with_study(every_class, () => {
    write_file("slope.asc", header + "5 30 5\n30 5 5\n")
    write_file("slides.asc", header + "1 0 0\n0 0 0\n")
    expect run_command(command).stdout
      .ends_with("weak soil, to be cautious, since past slides don't favor either.\n")
    expect read_file("out/bands.asc") == header + "8 3 8\n6 -9999 -9999\n"
  })
}

test "a soil that the table lacks is unknown, with a warning" with scenarios {
  with_study(every_class, () => {
    write_file("soil.asc", header + "4 4 4 4 9 2")
    stderr = "slope-rain: these soils aren't in the table, so their cells are unknown: 2, 9\n"
    expect run_command(command) == CommandResult { stdout: expected_report, stderr }
  })
}

test "a bad input is refused by name" with scenarios {
  with_study(every_class, () => {
    expect run_command("--slope slope.asc").exit_code == 2
    expect run_command(command.replace("area.asc", "x")) == refusal("x: no such file or folder")
    write_file("slides.asc", header.replace("1000", "1005") + "0 0 0 0 0 0")
    expect run_command(command) == refusal(
      "slides.asc: it has 3 x 2 cells of 10 m from (1005, 2000), "
        + "but the slope grid has 3 x 2 cells of 10 m from (1000, 2000)"
    )
    write_file("depth.asc", header + "1 1")
    expect run_command(command) == refusal("depth.asc: it ends after 2 of its 6 cells")
    write_file("soil.asc", header.replace("nrows 2\n", "") + "4 4 4 4 4 4")
    expect run_command(command).stderr.starts_with("slope-rain: soil.asc: ")
  })
}

test "a measurement that no hillside has stops the run" with scenarios {
  (name, word, expected) = each(
    ("slope.asc", "90.01", "a slope from 0 to 90 degrees"),
    ("area.asc", "-1", "an area of 0 m2 or more"),
  )
  with_study(every_class, () => {
    write_file(name, header + "{word} 1 1\n1 1 1\n")
    expect run_command(command)
      == refusal("{name}: row 1, column 1: expected {expected}, but found {word}")
  })
}

// The header has the mark as it was typed, and the cells have it as a 32-bit float holds it.
test "a gap is unknown even if its mark has more or fewer digits than the header's" with scenarios {
  (mark, word) = each(
    ("999.9", "999.9000244140625"),
    ("99.90000152587890625", "99.9"),
    ("-3.4e+38", "-3.3999999521443642491e+38"),
  )
  with_study(every_class, () => {
    write_file("depth.asc", header.replace("-9999", mark) + "1 1 1\n1 {word} 1\n")
    expect run_command(command) == CommandResult { stdout: expected_report }
    expect read_file("out/bands.asc") == header + "8 3 1\n6 -9999 -9999\n"
  })
}

test "of two bad grids, the one that's named doesn't depend on which is noticed first"
    with scenarios {
  with_study(every_class, () => {
    write_file("depth.asc", header + "x 1 1 1 1 1")
    write_file("soil.asc", header + "4 4 4 4 4 4.5")
    expect run_command(command) == refusal(
      "soil.asc: row 2, column 3: expected a whole number from 0 to 4294967294, but found 4.5"
    )
  })
}

test "a run that's refused doesn't disturb one that shares its new folder" with scenarios {
  with_study(every_class, () => {
    write_file("bad.asc", header + "1 1 1 1 1 x")
    check_concurrent(command, command.replace("area.asc", "bad.asc"))
  })
}

test "damaged input is used or refused, and never crashes the program" (
  which: u8,
  position: u16,
  new_byte: u8?,
) with scenarios {
  files = every_class.files()
  (name, text) = files[Int(which) % files.size]
  var damaged = copy text.bytes
  at = Int(position) % damaged.size
  if new_byte is some(byte) { damaged[at] = byte } else { damaged.truncate(at) }
  with_study(every_class, () => {
    write_file(name, damaged)
    ran = run_command(command)
    expect ran.exit_code == if ran.stdout.is_empty() { 1 } else { 0 }
  })
}

test "the map is saved under the assumption that was chosen" with scenarios {
  with_study(every_class, () => {
    expect run_command(command).exit_code == 0
    expect read_file("out/bands.asc") == header + "8 3 1\n6 -9999 -9999\n"
    expect read_file("out/report.txt") == expected_report
    expect run_command(command + " --assume strong").stdout.ends_with("strong soil, as asked.\n")
    expect read_file("out/bands.asc") == header + "8 8 1\n8 -9999 -9999\n"
    expect read_file("out/rain.asc") == header + "-1 -1 0\n-1 -9999 -9999\n"
  })
}

test "an input is never replaced" with scenarios {
  with_study(every_class, () => {
    write_file("rain.asc", header + "1 1 1 1 1 1")
    expect run_command(command.replace("area.asc", "rain.asc").replace("--out out", "--out ."))
      == refusal("rain.asc: the results would replace it: choose another --out")
    expect read_file("rain.asc") == header + "1 1 1 1 1 1"
  })
}

const grid_names: List<Text> = [
  "slope.asc", "depth.asc", "soil.asc", "area.asc", "slides.asc", "paths.asc",
]

test "nor is any other input, by any result" with scenarios {
  input = each(grid_names + ["soils.csv"])
  with_study(every_class, () => {
    write_file("paths.asc", header + "1 1 1 1 1 1")
    text = read_file(input) else panic("it was written")
    for result_name in ["report.txt", "bands.asc", "rain.asc", "map.png", "inspect.csv"] {
      moved = "out/{result_name}"
      write_file(moved, text)
      expect run_command((command + " --paths paths.asc").replace(input, moved))
        == refusal("{moved}: the results would replace it: choose another --out")
      expect read_file(moved) == text
    }
  })
}

test "any one grid that's misaligned or damaged is refused, and nothing is saved" with scenarios {
  name = each(grid_names)
  cells = "2 2 2\n2 2 2\n"
  with_study(every_class, () => {
    write_file("paths.asc", header + cells)
    for text in [
      header.replace("xllcorner 1000", "xllcorner 1001") + cells,
      header.replace("yllcorner 2000", "yllcorner 1999") + cells,
      header.replace("cellsize 10", "cellsize 11") + cells,
      header.replace("ncols 3\nnrows 2", "ncols 2\nnrows 3") + cells,
      header + "2 2 2\n2 2\n",
      header + "2 2 2\n2 -2 2\n",
      header + cells + "1",
    ] {
      write_file(name, text)
      expect run_command(command + " --paths paths.asc").exit_code == 1
      expect read_file("out/bands.asc") is none
    }

    write_file(name, header + cells)
    expect run_command(command + " --paths paths.asc").exit_code == 0
  })
}

test "two runs into one folder don't mix their results" with scenarios {
  set_time_limit(120s)
  with_study(
    every_class,
    () => check_concurrent(command + " --assume weak", command + " --assume strong"),
  )
}

test "every path is listed, and one with a gap in its soil isn't called stable" with scenarios {
  with_study(every_class, () => {
    write_file("slope.asc", header + "5 30 5\n30 5 5\n")
    write_file("paths.asc", header + "11 14 12\n14 0 12\n")
    expect run_command(command + " --paths paths.asc --assume weak").exit_code == 0
    expect read_file("out/inspect.csv") == """
      rank,path,{list_headings}
      1,14,rain_dependent,rain_dependent,15.19,always_stable,,1015.00,2015.00,2,1,0,1
      2,12,unknown,unknown,,unknown,,1025.00,2005.00,2,1,1,1
      3,11,always_stable,always_stable,,always_stable,,1005.00,2015.00,1,1,0,0

      """
  })
}

test "without paths, a block is left out only if both assumptions call it stable" with scenarios {
  with_study(every_class, () => {
    expect run_command(command + " --block 1 --assume strong").exit_code == 0
    expect read_file("out/inspect.csv") == """
      rank,block,{list_headings}
      1,3,always_unstable,always_unstable,0.00,always_unstable,0.00,1025.00,2015.00,1,1,0,1
      2,5,unknown,unknown,,unknown,,1015.00,2005.00,1,1,1,1
      3,6,unknown,unknown,,unknown,,1025.00,2005.00,1,1,1,0
      4,2,always_stable,rain_dependent,15.19,always_stable,,1015.00,2015.00,1,1,0,1
      5,4,always_stable,rain_dependent,151.95,always_stable,,1005.00,2005.00,1,1,0,0

      """
  })
}

test "a failed run never mixes its results with older ones, or leaves a report early"
    with scenarios {
  names = ["report.txt", "bands.asc", "rain.asc", "map.png", "inspect.csv"]
  with_study(every_class, () => {
    for name in names { write_file("out/{name}", "old") }
    simulate(() => { _ = run_command(command) })

    kept = names.filter_map(name => read_file_bytes("out/{name}"))
    old_count = kept.count(file => file == "old".bytes)
    expect old_count == 0 or old_count == kept.size
    if read_file("out/report.txt") is not none { expect kept.size == names.size }
  })
}

test "a depth over 50 m is refused, with its likely causes" with scenarios {
  (cells, column, word) = each(
    ("1 1.2 1\n1.5 255 0.8", 2, "255"),
    ("1 1.2 1\n1.5 1 50.01", 3, "50.01"),
    ("1 1.2 1\n50.0000001 1 1", 1, "50.0000001"),
    ("1 1.2 1\n1000.01 1 1", 1, "1000.01"),
    ("1 1.2 1\n9999 1 1", 1, "9999"),
  )
  with_study(Sample { ..three_paths, depth: cells }, () => {
    expect run_command(paths_command) == refusal(
      "depth.asc: row 2, column {column}: expected a depth from 0 to 50 m, but found {word}: "
        + "check for centimetres or an undeclared NODATA_value"
    )
  })
}

test "a depth of just 50 m is accepted, and a declared mark above it is a gap" with scenarios {
  mark = each("255", "999.9")
  report = Report {
    weak: Outcome { bands: "8 2 1\n1 ? 3", fit: "0.750" },
    strong: Outcome { bands: "8 3 3\n1 ? 6", fit: "0.917" },
    mapped: "strong soil, {fits_better}",
  }

  with_study(three_paths, () => {
    write_file("depth.asc", three_paths.grid("50 1.2 1\n1.5 {mark} 0.8", mark))
    expect run_command(paths_command) == CommandResult { stdout: report.text(three_paths) }
  })
}

const radians_refusal = "slope.asc: its steepest slope is under 2: check for radians, "
  + "since slopes must be in degrees"

test "slopes in radians are refused, and a missing slope doesn't count" with scenarios {
  (cells, mark) = each(
    ("0.1745 0.4887 0.576\n0.7854 0.2618 0.5236", "-9999"),
    ("0 1.99 255\n1.57 0 0.5", "255"),
    ("0 1.9999999 2\n0 nan 0", "2"),
    ("0 0 0\n0 0 1e-30", "-9999"),
  )
  with_study(three_paths, () => {
    write_file("slope.asc", three_paths.grid(cells, mark))
    expect run_command(paths_command) == refusal(radians_refusal)
  })
}

const flat_report = Report {
  weak: Outcome { bands: "8 8 8\n8 8 ?", fit: "0.500, {no_better}" },
  strong: Outcome { bands: "8 8 8\n8 8 ?", fit: "0.500, {no_better}" },
  mapped: "weak soil, {cautious}",
}.text(three_paths)

test "one slope of 2 degrees is enough, even where the soil is missing" with scenarios {
  sample = Sample { ..three_paths, slope: "0 1.99 0.5\n1.57 0 2", soil: "2 2 2\n2 2 -9999" }
  with_study(sample, () => {
    expect run_command(paths_command) == CommandResult { stdout: flat_report }
  })
}

const no_path_refusal = "paths.asc: it has no path, as every cell is 0 or missing"

test "a grid of paths that has no path is refused" with scenarios {
  (cells, mark) = each(
    ("0 0 255\n0 255 0", "255"),
    ("0 0 0\n0 0 0", "-9999"),
    ("nan nan nan\nnan nan nan", "-9999"),
  )
  with_study(three_paths, () => {
    write_file("paths.asc", three_paths.grid(cells, mark))
    expect run_command(paths_command) == refusal(no_path_refusal)
  })
}

test "one cell of a path is enough, even on unknown ground, and flat ground is accepted"
    with scenarios {
  with_study(Sample { ..three_paths, slope: "0 0 0\n0 0 -9999", paths: "0 0 0\n0 0 4" }, () => {
    expect run_command(paths_command) == CommandResult { stdout: flat_report }
  })
}

// Expects a reach to add this to the report and to change neither grid, and returns the list.
fn listed_within(metres: Str, ending: Str, options: Str = "", stderr: Str = "") -> List<Text> {
  stdout = run_command(paths_command + options).stdout + ending
  grids = (read_file("out/bands.asc"), read_file("out/rain.asc"))
  expect run_command("{paths_command}{options} --reach {metres}")
    == CommandResult { stdout, stderr }
  expect read_file("out/report.txt") == stdout
  expect (read_file("out/bands.asc"), read_file("out/rain.asc")) == grids
  lines = saved_lines("inspect.csv")
  expect lines[0]
    == "rank,path,{list_headings},distance_m,path_easting,path_northing,under_class,under_mm_day"
  copy lines[1..]
}

test "a path is judged by a cell that's just within reach, in a straight line" with scenarios {
  with_study(hillside((5, 5), slopes: [(0, 2, 50)], paths: [(2, 2, 1)]), () => {
    _ = listed_within("10", paths_table("8", "1", "10.00"))
    _ = listed_within("9.99", paths_table("8", "8", "9.99"))
    hillside((5, 5), slopes: [(0, 2, 50), (3, 3, 31)], paths: [(2, 2, 1)]).write()
    _ = listed_within("7.07", paths_table("8", "2", "7.07"))
  })
}

test "of two paths that share a worst cell, the nearer comes first" with scenarios {
  sample = hillside((5, 7), [(2, 4, 50)], paths: [(2, 2, 1), (2, 5, 2)], soils: [(2, 3, -9999)])
  with_study(sample, () => {
    worst = "always_unstable,always_unstable,0.00,always_unstable,0.00,284022.50,8676012.50"
    expect listed_within("10", paths_table("8 8", "1 1", "10.00")) == [
      "1,2,{worst},13,1,2,0,5.00,284027.50,8676012.50,always_stable,",
      "2,1,{worst},13,1,1,0,10.00,284012.50,8676012.50,always_stable,",
    ]
  })
}

test "a path near a gap or the grid's edge isn't called stable" with scenarios {
  paths = [(2, 2, 3), (5, 6, 1), (7, 2, 2), (9, 4, 4)]
  sample = hillside((11, 7), slopes: [(6, 0, 50), (10, 4, 31)], paths, soils: [(5, 2, -9999)])
  with_study(sample, () => {
    rows = listed_within("10", paths_table("8 8 8 8", "? ? 8 4", "10.00"), " --assume strong")
    expect rows.map(row => row[..3]) == ["1,4", "2,1", "3,2", "4,3"]
    expect rows[1]
      == "2,1,unknown,unknown,,unknown,,284037.50,8676027.50,13,4,4,0,"
        + "5.00,284032.50,8676027.50,always_stable,"
  })
}

test "a reach above 0 that takes in no neighbour runs, with a warning" with scenarios {
  warning = "slope-rain: --reach is less than a cell, of 5 m, "
    + "so it takes in no ground beside the paths\n"
  with_study(hillside((5, 5), slopes: [(1, 2, 50)], paths: [(2, 2, 1)]), () => {
    _ = listed_within("4", paths_table("8", "8", "4.00"), stderr: warning)
    _ = listed_within("0.001", paths_table("8", "8", "0.00"), stderr: warning)
    _ = listed_within("0", paths_table("8", "8", "0.00"))
    _ = listed_within("4.996", paths_table("8", "1", "5.00"))
  })
}

test "a reach that isn't a distance, or has no paths, is a wrong command line" with scenarios {
  with_study(three_paths, () => {
    for word in ["-1", "-0.001", "nan", "inf", "1e999", "10m"] {
      ran = run_command("{paths_command} --reach {word}")
      expect (ran.exit_code, ran.stdout) == (2, "") and ran.stderr.contains("--reach")
    }

    expect run_command("{command} --reach {each("10", "0")}")
      == CommandResult { exit_code: 2, stderr: "slope-rain: --reach needs --paths (see --help)\n" }
  })
}

test "a reach of over 100 cells is refused, and leaves the earlier results" with scenarios {
  with_study(hillside((5, 5), slopes: [(0, 2, 50)], paths: [(2, 2, 1)]), () => {
    earlier = run_command(paths_command + " --reach 500")
    expect earlier.stdout.ends_with(paths_table("8", "1", "500.00"))
    expect run_command("{paths_command} --reach {each("500.01", "1e308")}")
      == refusal("--reach can be at most 100 cells, each of 5 m")
    expect read_file("out/report.txt") == earlier.stdout
  })
}

// Three cells have no soil, and the one that slid is among them.
const gaps = Sample {
  soil_table: three_soils,
  slope: "10 30 45\n30 30 28",
  depth: "1.5 1.5 1.5\n1.5 1.5 1.5",
  soil: "2 -9999 -9999\n2 1 -9999",
  area: "100 100 100\n100 100 400",
  slides: "0 0 1\n0 0 0",
}

const filled_report = Report {
  weak: Outcome { bands: "8 3 1\n3 1 2", fit: "0.900" },
  strong: Outcome { bands: "8 6 1\n6 6 4", fit: "1.000" },
  mapped: "strong soil, {fits_better}",
  default_soil: 2,
}.text(gaps)

test "gaps are judged as the default soil" with scenarios {
  with_study(gaps, () => {
    expect run_command(command + " --default-soil 2") == CommandResult { stdout: filled_report }
    expect read_file("out/report.txt") == filled_report
    expect saved_rows("bands.asc") == ["8 6 1", "6 6 4"]
  })
}

test "the report names the default even if no cell needs it" with scenarios {
  with_study(three_paths, () => {
    stdout = run_command(paths_command).stdout
      + "Cells with no soil from the table are judged as soil 2.\n"
    expect run_command(paths_command + " --default-soil 2") == CommandResult { stdout }
  })
}

test "a default that the table lacks is refused, and leaves the earlier results" with scenarios {
  code = each(7, 0, 4294967294)
  refused = refusal("soils.csv: it has no soil {code}, which --default-soil asks for")
  with_study(gaps, () => {
    expect run_command("{command} --default-soil {code}") == refused
    expect read_file("out/report.txt") is none
    expect run_command(command + " --default-soil 2").exit_code == 0
    expect run_command("{command} --default-soil {code}") == refused
    expect read_file("out/report.txt") == filled_report
    expect saved_rows("bands.asc") == ["8 6 1", "6 6 4"]
  })
}

test "a default that can't be a code is a wrong command line" with scenarios {
  with_study(gaps, () => {
    for word in ["sand", "-1", "-9999", "2.5", "nan", "4294967295", "4294967296", ""] {
      ran = run_command("{command} --default-soil {word}")
      expect (ran.exit_code, ran.stdout) == (2, "") and ran.stderr.contains("--default-soil")
    }

    expect run_command("{command} --default-soil -1").stderr
      == "slope-rain: --default-soil must be 0 to 4294967294 (see --help)\n"
  })
}

// Soil 2 stands at 10 degrees. At 22 it stands only if it's strong.
test "a gap that the default would call stable stays unknown, under each assumption"
    with scenarios {
  (gap, stderr) = each(
    ("-9999", ""),
    ("9", "slope-rain: these soils aren't in the table, so their cells are judged as soil 2: 9\n"),
  )
  sample = Sample {
    ..gaps,
    slope: "10 22 45\n10 22 45",
    soil: "2 2 2\n{gap} {gap} {gap}",
    area: "100 100 100\n100 100 100",
    paths: "1 2 3\n4 5 6",
  }

  with_study(sample, () => {
    expect run_command(paths_command + " --default-soil 2 --assume weak").stderr == stderr
    expect saved_rows("bands.asc") == ["8 5 1", "-9999 5 1"]

    ran = run_command(paths_command + " --default-soil 2 --assume strong")
    expect saved_rows("bands.asc") == ["8 8 1", "-9999 -9999 1"]
    expect saved_rows("rain.asc") == ["-1 -1 0", "-9999 -9999 0"]
    expect ran.stdout.lines().filter(line => line.starts_with("  unknown")).map(line => line[31])
      == ['1', '2']
    expect ran.stdout.ends_with("shown as unknown: 1 under weak soil, 2 under strong.\n")
    expect listed_rows().map(row => row.split(',').list()[1..4].join(" ")) == [
      "3 always_unstable always_unstable",
      "6 always_unstable always_unstable",
      "5 unknown rain_dependent",
      "4 unknown unknown",
      "2 always_stable rain_dependent",
      "1 always_stable always_stable",
    ]
  })
}

test "soils that the table lacks get the default, and the warning says so" with scenarios {
  sample = Sample { ..gaps, soil: "2 9 -9999\n2 3 9" }
  report = Report {
    weak: Outcome { bands: "8 1 1\n3 7 2", fit: "0.900" },
    strong: Outcome { bands: "8 6 1\n6 7 4", fit: "1.000" },
    mapped: "strong soil, {fits_better}",
    default_soil: 1,
  }

  with_study(sample, () => {
    stderr = "slope-rain: these soils aren't in the table, so their cells are judged as soil 1: 9\n"
    expect run_command(command + " --default-soil 1")
      == CommandResult { stdout: report.text(sample), stderr }
  })
}

test "a default supplies no slope, depth or area" with scenarios {
  sample = Sample {
    ..gaps,
    slope: "-9999 30 30\n30 30 10",
    depth: "1.5 -9999 0\n1.5 1.5 1.5",
    soil: "-9999 -9999 -9999\n-9999 -9999 2",
    area: "100 100 100\n-9999 100 100",
    slides: "0 0 0\n0 1 0",
  }

  report = Report {
    weak: Outcome { bands: "? ? ?\n? 3 8", fit: "1.000" },
    strong: Outcome { bands: "? ? ?\n? 6 8", fit: "1.000" },
    mapped: "weak soil, {cautious}",
    default_soil: 2,
  }

  with_study(sample, () => {
    expect run_command(command + " --default-soil 2")
      == CommandResult { stdout: report.text(sample) }
  })
}

test "slides in the gaps count toward the fit, and can decide the assumption" with scenarios {
  sample = Sample {
    ..gaps,
    slope: "42 42 35\n35 10 10",
    depth: "2 2 2\n2 2 2",
    soil: "-9999 -9999 2\n2 2 2",
    area: "100 100 100\n100 100 100",
    slides: "1 1 0\n0 0 0",
  }

  report = Report {
    weak: Outcome { bands: "1 1 1\n1 8 8", fit: "0.750" },
    strong: Outcome { bands: "1 1 5\n5 8 8", fit: "1.000" },
    mapped: "strong soil, {fits_better}",
    default_soil: 2,
  }

  with_study(sample, () => {
    expect run_command(command + " --default-soil 2")
      == CommandResult { stdout: report.text(sample) }
  })
}

test "a gap within reach gets the default, and ground beyond the edge doesn't" with scenarios {
  sample = Sample {
    ..hillside((3, 7), slopes: [], paths: [(1, 1, 1), (1, 4, 2), (1, 6, 3)], soils: [
      (1, 2, -9999),
    ]),
    soil_table: three_soils,
    slope: filled((3, 7), "10", [(1, 2, 30)]),
    area: filled((3, 7), "100"),
  }

  report = Report {
    weak: Outcome { bands: filled((3, 7), "8", [(1, 2, 3)]), fit: no_slide_known },
    strong: Outcome { bands: filled((3, 7), "8", [(1, 2, 6)]), fit: no_slide_known },
    mapped: "weak soil, {cautious}",
    default_soil: 2,
  }

  stdout = report.text(sample) + paths_table("8 8 8", "3 8 ?", "5.00")
  with_study(sample, () => {
    expect run_command(paths_command + " --reach 5 --default-soil 2") == CommandResult { stdout }
    rows = listed_rows()
    expect rows.map(row => row[..3]) == ["1,1", "2,3", "3,2"]
    expect rows[0].starts_with("1,1,rain_dependent,rain_dependent,14.72,")
  })
}

test "the default may be soil 0" with scenarios {
  sample = Sample {
    ..gaps,
    soil_table: colluvium + "0,18,0,1.5,29,34,4,10\n",
    soil: "2 -9999 -9999\n2 0 -9999",
  }

  report = Report {
    weak: Outcome { bands: "8 1 1\n3 1 2", fit: "0.800" },
    strong: Outcome { bands: "8 6 1\n6 6 4", fit: "1.000" },
    mapped: "strong soil, as asked",
    default_soil: 0,
  }

  with_study(sample, () => {
    expect run_command(command + " --assume strong --default-soil 0")
      == CommandResult { stdout: report.text(sample) }
  })
}

test "the map names the default, even if no cell needs it" with scenarios {
  with_study(Sample { ..three_paths, soil_table: three_soils }, () => {
    maps = ["", " --default-soil 1", " --default-soil 3"].map(option => {
      expect run_command(paths_command + option).exit_code == 0
      read_file_bytes("out/map.png") else panic("it was saved")
    })

    expect Set.of(maps).size == 3
  })
}

test "slides in gaps that strong soil calls stable count against it" with scenarios {
  sample = Sample {
    soil_table: three_soils,
    slope: "30 19 19 19 19 10",
    depth: "1.5 ".repeat(6),
    soil: "1 -9999 -9999 -9999 1 1",
    area: "1000 ".repeat(6),
    slides: "1 1 1 1 0 0",
    paths: "0 0 0 0 7 0",
  }

  report = Report {
    weak: Outcome { bands: "1 2 2 2 2 8", fit: "0.813" },
    strong: Outcome { bands: "3 s s s 8 8", fit: "0.625" },
    mapped: "weak soil, {fits_better}",
    default_soil: 1,
  }

  with_study(sample, () => {
    expect run_command(paths_command + " --default-soil 1")
      == CommandResult { stdout: report.text(sample) }
    expect listed_rows()[0].starts_with("1,7,rain_dependent,rain_dependent,6.41,")
  })
}

test "they can bring its fit down to chance" with scenarios {
  sample = Sample {
    soil_table: three_soils,
    slope: "45 20 20 20 34 34 5 5 5 5",
    depth: "1.5 ".repeat(10),
    soil: "2 -9999 -9999 -9999 2 2 2 2 2 2",
    area: "500 ".repeat(10),
    slides: "1 1 1 1 0 0 0 0 0 0",
    paths: "1 2 2 2 3 3 4 4 4 4",
  }

  report = Report {
    weak: Outcome { bands: "1 3 3 3 1 1 8 8 8 8", fit: "0.708" },
    strong: Outcome { bands: "1 s s s 3 3 8 8 8 8", fit: "0.500, {no_better}" },
    mapped: "weak soil, {fits_better}",
    default_soil: 2,
  }

  with_study(sample, () => {
    expect run_command(paths_command + " --default-soil 2")
      == CommandResult { stdout: report.text(sample) }
  })
}

test "the report counts the stable gaps, surveyed or not, but none that lacks a depth"
    with scenarios {
  sample = Sample {
    ..gaps,
    slope: "5 5 22\n30 5 5",
    depth: "1.5 1.5 1.5\n1.5 0 1.5",
    soil: "-9999 9 -9999\n2 -9999 2",
    area: "500 500 500\n500 500 500",
    slides: "1 -9999 0\n0 1 0",
    paths: "1 1 2\n3 0 4",
  }

  report = Report {
    weak: Outcome { bands: "s s 3\n2 ? 8", fit: "0.167, {no_better}" },
    strong: Outcome { bands: "s s s\n4 ? 8", fit: "0.333, {no_better}" },
    mapped: "strong soil, as asked",
    default_soil: 2,
  }

  stdout = report.text(sample) + paths_table("? ? 4 8", "? ? 4 8", "0.00")
  with_study(sample, () => {
    stderr = "slope-rain: these soils aren't in the table, so their cells are judged as soil 2: 9\n"
    expect run_command(paths_command + " --assume strong --reach 0 --default-soil 2")
      == CommandResult { stdout, stderr }
    expect saved_rows("bands.asc") == ["-9999 -9999 -9999", "4 -9999 8"]
  })
}

// A study that's sound, unless its areas aren't.
fn of_areas(cell_width: Str, area: Str) -> Sample {
  Sample { ..three_paths, slope: "10 28 33\n36 15 30", area, paths: "1 1 2\n2 3 3", cell_width }
}

test "an area above 0 and at most 1 is refused, even where the other inputs are missing"
    with scenarios {
  word = each("1", "1.0", "0.04", "1e-50")
  refused = refusal(
    "area.asc: row 2, column 3: expected an area of 0 or over 1 m2, but found {word}: "
      + "check for a count of cells, or an area that leaves out the cell itself"
  )
  sample = of_areas("2", "4 36 16\n2 8 {word}")
  with_study(sample, () => {
    expect run_command(paths_command) == refused
    missing = "2 2 2\n2 2 -9999"
    Sample { ..sample, slope: missing, depth: missing, soil: missing }.write()
    expect run_command(paths_command) == refused
    expect read_file("out/bands.asc") is none
  })
}

test "any other small area counts as one cell's" with scenarios {
  sample = of_areas("5", "100 900 {each("1.01", "1.00000001", "25")}\n50 200 0")
  report = Report {
    weak: Outcome { bands: "8 2 1\n1 8 4", fit: "0.813" },
    strong: Outcome { bands: "8 3 7\n6 8 7", fit: "1.000" },
    mapped: "strong soil, {fits_better}",
  }

  with_study(sample, () => {
    expect run_command(paths_command) == CommandResult { stdout: report.text(sample) }
  })
}

test "a small area that's the grid's mark is missing" with scenarios {
  (mark, word) = each(("1", "1"), ("0.1", "0.10000000149011611938"))
  sample = of_areas("5", "100 900 400\n50 200 {word}")
  with_study(sample, () => {
    write_file("area.asc", sample.grid(sample.area, mark))
    expect run_command(paths_command + " --assume weak").exit_code == 0
    expect saved_rows("bands.asc")[1].ends_with(" -9999")
  })
}

test "an area of 1 is accepted if the cells are under 2 m wide" with scenarios {
  sample = of_areas("1.99", "4 36 16\n2 8 1")
  report = Report {
    weak: Outcome { bands: "8 4 1\n1 8 6", fit: "0.813" },
    strong: Outcome { bands: "8 6 7\n7 8 7", fit: "0.875" },
    mapped: "strong soil, {fits_better}",
  }

  with_study(sample, () => {
    expect run_command(paths_command) == CommandResult { stdout: report.text(sample) }
  })
}

test "one grid isn't accepted as both slope and depth" with scenarios {
  with_study(Sample { ..three_paths, depth: "1 1.2 2.5\n1.5 1 0.8" }, () => {
    expect run_command(paths_command.replace("slope.asc", "./depth.asc"))
      == refusal("--slope and --depth name the same file: depth.asc")
    expect read_file("out/bands.asc") is none
  })
}

const grid_options: List<Text> = ["slope", "depth", "soil", "area", "slides", "paths"]

// Any of the six grids could hold these cells.
test "no two grids may be one file, though they may be copies" with scenarios {
  first = each(0..5)
  with_study(three_paths, () => {
    for option in grid_options { write_file("{option}.asc", three_paths.grid("2 2 2\n2 2 2")) }
    earlier = run_command(paths_command)
    expect earlier.exit_code == 0

    name = "{grid_options[first]}.asc"
    for second in grid_options[first + 1..] {
      for other_name in [name, "out/../{name}"] {
        expect run_command(paths_command.replace("{second}.asc", other_name))
          == refusal("--{grid_options[first]} and --{second} name the same file: {other_name}")
        expect read_file("out/report.txt") == earlier.stdout
      }
    }
  })
}

test "a light soil may take far more rain on steeper ground" with scenarios {
  sample = Sample {
    soil_table: "1,12,0,0,30,30,4,4\n",
    slope: "6.5 15",
    depth: "1.5 1.5",
    soil: "1 1",
    area: "160 160",
    slides: "0 0",
    paths: "1 2",
  }

  report = Report {
    weak: Outcome { bands: "3 4", fit: no_slide_known },
    strong: Outcome { bands: "3 4", fit: no_slide_known },
    mapped: "weak soil, {cautious}",
  }

  with_study(sample, () => {
    expect run_command(paths_command) == CommandResult { stdout: report.text(sample) }
    expect listed_rows().map(row => row.split(',').list()[4] + "") == ["20.70", "30.72"]
  })
}
