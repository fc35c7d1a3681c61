// These tests run the real main on a simulated machine, and look at a sound study's results. Those
// in command/ do the same for other subjects.
import server/scenarios { CommandResult, read_file, run_command, write_file }
import ./command/reports {
  Outcome, Report, cautious, every_class_report, fits_better, no_better, no_slide_known,
}
import ./command/samples {
  Sample, command, every_class, list_headings, listed_rows, paths_command, six_slopes,
}

const header = every_class.header()

// Plays a scene on a machine that has the sample's files.
pub fn with_study(sample: Sample, scene: fn()) {
  files = sample.files()
  scenarios.run(main, autostart: false, files: files.map(file => (file.0[..], file.1.bytes)), scene)
}

test "both assumptions are compared with past slides" with scenarios {
  with_study(every_class, () => {
    expect run_command(command) == CommandResult { stdout: every_class_report }
  })
}

test "the report says when the slides can't test anything" with scenarios {
  (cells, verdict) = each(
    ("0 0 0 0 1 0", "not tested, as no slide is on known ground"),
    ("nan 1 1 nan nan nan", "not tested, as no known ground is marked 0 for no slide"),
    ("1 nan 0 nan 0 0", "0.000, which is no better than chance"),
  )
  with_study(every_class, () => {
    write_file("slides.asc", header + cells)
    expect run_command(command).stdout
      .contains("{verdict}\n\nThe map and the list use weak soil, to be cautious")
  })
}

// The one slide was mapped on flat ground, where its debris stopped. Weak soil scores 0.167, and
// strong soil 0.5, as it raises no alarm at all.
test "a soil that calls everything stable doesn't count as the better fit" with scenarios {
  with_study(every_class, () => {
    write_file("slope.asc", header + "5 30 5\n30 5 5\n")
    write_file("slides.asc", header + "1 0 0\n0 0 0\n")
    expect run_command(command).stdout
      .ends_with("weak soil, to be cautious, since past slides don't favor either.\n")
    expect read_file("out/bands.asc") == header + "8 3 8\n6 -9999 -9999\n"
  })
}

test "a soil that the table lacks is unknown, with a warning" with scenarios {
  with_study(every_class, () => {
    write_file("soil.asc", header + "4 4 4 4 9 2")
    stderr = "slope-rain: these soils aren't in the table, so their cells are unknown: 2, 9\n"
    expect run_command(command) == CommandResult { stdout: every_class_report, stderr }
  })
}

test "the map is saved under the assumption that was chosen" with scenarios {
  with_study(every_class, () => {
    expect run_command(command).exit_code == 0
    expect read_file("out/bands.asc") == header + "8 3 1\n6 -9999 -9999\n"
    expect read_file("out/report.txt") == every_class_report
    expect run_command(command + " --assume strong").stdout.ends_with("strong soil, as asked.\n")
    expect read_file("out/bands.asc") == header + "8 8 1\n8 -9999 -9999\n"
    expect read_file("out/rain.asc") == header + "-1 -1 0\n-1 -9999 -9999\n"
  })
}

test "every path is listed, and one with a gap in its soil isn't called stable" with scenarios {
  with_study(every_class, () => {
    write_file("slope.asc", header + "5 30 5\n30 5 5\n")
    write_file("paths.asc", header + "11 14 12\n14 0 12\n")
    expect run_command(command + " --paths paths.asc --assume weak").exit_code == 0
    expect read_file("out/inspect.csv") == """
      rank,path,{list_headings}
      1,14,rain_dependent,rain_dependent,15.19,always_stable,,1015.00,2015.00,2,1,0,1
      2,12,unknown,unknown,,unknown,,1025.00,2005.00,2,1,1,1
      3,11,always_stable,always_stable,,always_stable,,1005.00,2015.00,1,1,0,0

      """
  })
}

test "without paths, a block is left out only if both assumptions call it stable" with scenarios {
  with_study(every_class, () => {
    expect run_command(command + " --block 1 --assume strong").exit_code == 0
    expect read_file("out/inspect.csv") == """
      rank,block,{list_headings}
      1,3,always_unstable,always_unstable,0.00,always_unstable,0.00,1025.00,2015.00,1,1,0,1
      2,5,unknown,unknown,,unknown,,1015.00,2005.00,1,1,1,1
      3,6,unknown,unknown,,unknown,,1025.00,2005.00,1,1,1,0
      4,2,always_stable,rain_dependent,15.19,always_stable,,1015.00,2015.00,1,1,0,1
      5,4,always_stable,rain_dependent,151.95,always_stable,,1005.00,2005.00,1,1,0,0

      """
  })
}

test "a light soil may take far more rain on steeper ground" with scenarios {
  sample = Sample {
    soil_table: "1,12,0,0,30,30,4,4\n",
    slope: "6.5 15",
    depth: "1.5 1.5",
    soil: "1 1",
    area: "160 160",
    slides: "0 0",
    paths: "1 2",
  }

  report = Report {
    weak: Outcome { bands: "3 4", fit: no_slide_known },
    strong: Outcome { bands: "3 4", fit: no_slide_known },
    mapped: "weak soil, {cautious}",
  }

  with_study(sample, () => {
    expect run_command(paths_command) == CommandResult { stdout: report.text(sample) }
    expect listed_rows().map(row => row.split(',').list()[4] + "") == ["20.70", "30.72"]
  })
}

// Weak soil stands at 30 and 45 degrees. By the formula alone, it would at 75 and 90 too.
test "a cliff is no safer than the gentler slopes that fail" with scenarios {
  sample = Sample {
    soil_table: "4,19.62,13,20,35,38,10,20\n",
    slope: "30 45 55\n63 75 90",
    depth: "2 2 2\n2 2 2",
    soil: "4 4 4\n4 4 4",
    area: "1000 1000 1000\n1000 1000 1000",
    slides: "0 0 1\n0 1 0",
  }

  report = Report {
    weak: Outcome { bands: "8 8 4\n4 4 4", fit: "0.750" },
    strong: Outcome { bands: "8 8 8\n8 8 8", fit: "0.500, {no_better}" },
    mapped: "weak soil, {fits_better}",
  }

  with_study(sample, () => {
    expect run_command(command + " --block 2") == CommandResult { stdout: report.text(sample) }
  })
}

test "a cell whose soil the table lacks tests no fit, even if it's the only one that didn't slide"
    with scenarios {
  sample = Sample { ..six_slopes, soil: "9 2 2\n2 7 2", slides: "-9999 1 -9999\n1 0 -9999" }
  fit = "not tested, as no known ground is marked 0 for no slide"
  report = Report {
    weak: Outcome { bands: "? 2 2\n1 ? 3", fit },
    strong: Outcome { bands: "? 3 4\n3 ? 6", fit },
    mapped: "weak soil, {cautious}",
  }

  stderr = "slope-rain: these soils aren't in the table, so their cells are unknown: 7, 9\n"
  with_study(sample, () => {
    expect run_command(command) == CommandResult { stdout: report.text(sample), stderr }
  })
}
