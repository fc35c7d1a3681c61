// Runs with --default-soil.
import server/scenarios { CommandResult, read_file, read_file_bytes, run_command }
import ../main { with_study }
import ./reports { Outcome, Report, cautious, fits_better, no_better, no_slide_known, paths_table }
import ./samples {
  Sample, colluvium, command, filled, hillside, listed_rows, paths_command, refusal, saved_rows,
  three_paths, three_soils,
}

// Three cells have no soil, and the one that slid is among them.
const gaps = Sample {
  soil_table: three_soils,
  slope: "10 30 45\n30 30 28",
  depth: "1.5 1.5 1.5\n1.5 1.5 1.5",
  soil: "2 -9999 -9999\n2 1 -9999",
  area: "100 100 100\n100 100 400",
  slides: "0 0 1\n0 0 0",
}

const filled_report = Report {
  weak: Outcome { bands: "8 3 1\n3 1 2", fit: "0.900" },
  strong: Outcome { bands: "8 6 1\n6 6 4", fit: "1.000" },
  mapped: "strong soil, {fits_better}",
  default_soil: 2,
}.text(gaps)

test "gaps are judged as the default soil" with scenarios {
  with_study(gaps, () => {
    expect run_command(command + " --default-soil 2") == CommandResult { stdout: filled_report }
    expect read_file("out/report.txt") == filled_report
    expect saved_rows("bands.asc") == ["8 6 1", "6 6 4"]
  })
}

test "soils that the table lacks get the default, and the warning says so" with scenarios {
  sample = Sample { ..gaps, soil: "2 9 -9999\n2 3 9" }
  report = Report {
    weak: Outcome { bands: "8 1 1\n3 7 2", fit: "0.900" },
    strong: Outcome { bands: "8 6 1\n6 7 4", fit: "1.000" },
    mapped: "strong soil, {fits_better}",
    default_soil: 1,
  }

  with_study(sample, () => {
    stderr = "slope-rain: these soils aren't in the table, so their cells are judged as soil 1: 9\n"
    expect run_command(command + " --default-soil 1")
      == CommandResult { stdout: report.text(sample), stderr }
  })
}

test "the default soil may have the code 0" with scenarios {
  sample = Sample {
    ..gaps,
    soil_table: colluvium + "0,18,0,1.5,29,34,4,10\n",
    soil: "2 -9999 -9999\n2 0 -9999",
  }

  report = Report {
    weak: Outcome { bands: "8 1 1\n3 1 2", fit: "0.800" },
    strong: Outcome { bands: "8 6 1\n6 6 4", fit: "1.000" },
    mapped: "strong soil, as asked",
    default_soil: 0,
  }

  with_study(sample, () => {
    expect run_command(command + " --assume strong --default-soil 0")
      == CommandResult { stdout: report.text(sample) }
  })
}

test "a default supplies no slope, depth or area" with scenarios {
  sample = Sample {
    ..gaps,
    slope: "-9999 30 30\n30 30 10",
    depth: "1.5 -9999 0\n1.5 1.5 1.5",
    soil: "-9999 -9999 -9999\n-9999 -9999 2",
    area: "100 100 100\n-9999 100 100",
    slides: "0 0 0\n0 1 0",
  }

  report = Report {
    weak: Outcome { bands: "? ? ?\n? 3 8", fit: "1.000" },
    strong: Outcome { bands: "? ? ?\n? 6 8", fit: "1.000" },
    mapped: "weak soil, {cautious}",
    default_soil: 2,
  }

  with_study(sample, () => {
    expect run_command(command + " --default-soil 2")
      == CommandResult { stdout: report.text(sample) }
  })
}

test "a gap within reach gets the default, and ground beyond the edge doesn't" with scenarios {
  paths = [(1, 1, 1), (1, 4, 2), (1, 6, 3)]
  sample = Sample {
    ..hillside((3, 7), slopes: [], paths, soils: [(1, 2, -9999)]),
    soil_table: three_soils,
    slope: filled((3, 7), "10", [(1, 2, 30)]),
    area: filled((3, 7), "100"),
  }

  report = Report {
    weak: Outcome { bands: filled((3, 7), "8", [(1, 2, 3)]), fit: no_slide_known },
    strong: Outcome { bands: filled((3, 7), "8", [(1, 2, 6)]), fit: no_slide_known },
    mapped: "weak soil, {cautious}",
    default_soil: 2,
  }

  stdout = report.text(sample) + paths_table("8 8 8", "3 8 ?", "5.00")
  with_study(sample, () => {
    expect run_command(paths_command + " --reach 5 --default-soil 2") == CommandResult { stdout }
    rows = listed_rows()
    expect rows.map(row => row[..3]) == ["1,1", "2,3", "3,2"]
    expect rows[0].starts_with("1,1,rain_dependent,rain_dependent,14.72,")
  })
}

// Soil 2 stands at 10 degrees. At 22 it stands only if it's strong.
test "a gap that the default would call stable stays unknown, under each assumption"
    with scenarios {
  (gap, stderr) = each(
    ("-9999", ""),
    ("9", "slope-rain: these soils aren't in the table, so their cells are judged as soil 2: 9\n"),
  )
  sample = Sample {
    ..gaps,
    slope: "10 22 45\n10 22 45",
    soil: "2 2 2\n{gap} {gap} {gap}",
    area: "100 100 100\n100 100 100",
    paths: "1 2 3\n4 5 6",
  }

  with_study(sample, () => {
    expect run_command(paths_command + " --default-soil 2 --assume weak").stderr == stderr
    expect saved_rows("bands.asc") == ["8 5 1", "-9999 5 1"]

    ran = run_command(paths_command + " --default-soil 2 --assume strong")
    expect saved_rows("bands.asc") == ["8 8 1", "-9999 -9999 1"]
    expect saved_rows("rain.asc") == ["-1 -1 0", "-9999 -9999 0"]
    expect ran.stdout.lines().filter(line => line.starts_with("  unknown")).map(line => line[31])
      == ['1', '2']
    expect ran.stdout.ends_with("shown as unknown: 1 under weak soil, 2 under strong.\n")
    expect listed_rows().map(row => row.split(',').list()[1..4].join(" ")) == [
      "3 always_unstable always_unstable",
      "6 always_unstable always_unstable",
      "5 unknown rain_dependent",
      "4 unknown unknown",
      "2 always_stable rain_dependent",
      "1 always_stable always_stable",
    ]
  })
}

test "the report counts the stable gaps, surveyed or not, but none that lacks a depth"
    with scenarios {
  sample = Sample {
    ..gaps,
    slope: "5 5 22\n30 5 5",
    depth: "1.5 1.5 1.5\n1.5 0 1.5",
    soil: "-9999 9 -9999\n2 -9999 2",
    area: "500 500 500\n500 500 500",
    slides: "1 -9999 0\n0 1 0",
    paths: "1 1 2\n3 0 4",
  }

  report = Report {
    weak: Outcome { bands: "s s 3\n2 ? 8", fit: "0.167, {no_better}" },
    strong: Outcome { bands: "s s s\n4 ? 8", fit: "0.333, {no_better}" },
    mapped: "strong soil, as asked",
    default_soil: 2,
  }

  stdout = report.text(sample) + paths_table("? ? 4 8", "? ? 4 8", "0.00")
  with_study(sample, () => {
    stderr = "slope-rain: these soils aren't in the table, so their cells are judged as soil 2: 9\n"
    expect run_command(paths_command + " --assume strong --reach 0 --default-soil 2")
      == CommandResult { stdout, stderr }
    expect saved_rows("bands.asc") == ["-9999 -9999 -9999", "4 -9999 8"]
  })
}

test "slides in the gaps count toward the fit, and can decide the assumption" with scenarios {
  sample = Sample {
    ..gaps,
    slope: "42 42 35\n35 10 10",
    depth: "2 2 2\n2 2 2",
    soil: "-9999 -9999 2\n2 2 2",
    area: "100 100 100\n100 100 100",
    slides: "1 1 0\n0 0 0",
  }

  report = Report {
    weak: Outcome { bands: "1 1 1\n1 8 8", fit: "0.750" },
    strong: Outcome { bands: "1 1 5\n5 8 8", fit: "1.000" },
    mapped: "strong soil, {fits_better}",
    default_soil: 2,
  }

  with_study(sample, () => {
    expect run_command(command + " --default-soil 2")
      == CommandResult { stdout: report.text(sample) }
  })
}

test "slides in gaps that strong soil calls stable count against strong soil" with scenarios {
  sample = Sample {
    soil_table: three_soils,
    slope: "30 19 19 19 19 10",
    depth: "1.5 ".repeat(6),
    soil: "1 -9999 -9999 -9999 1 1",
    area: "1000 ".repeat(6),
    slides: "1 1 1 1 0 0",
    paths: "0 0 0 0 7 0",
  }

  report = Report {
    weak: Outcome { bands: "1 2 2 2 2 8", fit: "0.813" },
    strong: Outcome { bands: "3 s s s 8 8", fit: "0.625" },
    mapped: "weak soil, {fits_better}",
    default_soil: 1,
  }

  with_study(sample, () => {
    expect run_command(paths_command + " --default-soil 1")
      == CommandResult { stdout: report.text(sample) }
    expect listed_rows()[0].starts_with("1,7,rain_dependent,rain_dependent,6.41,")
  })
}

test "slides in gaps that strong soil calls stable can bring its fit down to chance"
    with scenarios {
  sample = Sample {
    soil_table: three_soils,
    slope: "45 20 20 20 34 34 5 5 5 5",
    depth: "1.5 ".repeat(10),
    soil: "2 -9999 -9999 -9999 2 2 2 2 2 2",
    area: "500 ".repeat(10),
    slides: "1 1 1 1 0 0 0 0 0 0",
    paths: "1 2 2 2 3 3 4 4 4 4",
  }

  report = Report {
    weak: Outcome { bands: "1 3 3 3 1 1 8 8 8 8", fit: "0.708" },
    strong: Outcome { bands: "1 s s s 3 3 8 8 8 8", fit: "0.500, {no_better}" },
    mapped: "weak soil, {fits_better}",
    default_soil: 2,
  }

  with_study(sample, () => {
    expect run_command(paths_command + " --default-soil 2")
      == CommandResult { stdout: report.text(sample) }
  })
}

test "the report names the default even if no cell needs it" with scenarios {
  with_study(three_paths, () => {
    stdout = run_command(paths_command).stdout
      + "Cells with no soil from the table are judged as soil 2.\n"
    expect run_command(paths_command + " --default-soil 2") == CommandResult { stdout }
  })
}

test "the map names the default, even if no cell needs it" with scenarios {
  with_study(Sample { ..three_paths, soil_table: three_soils }, () => {
    maps = ["", " --default-soil 1", " --default-soil 3"].map(option => {
      expect run_command(paths_command + option).exit_code == 0
      read_file_bytes("out/map.png") else panic("it was saved")
    })

    expect Set.of(maps).size == 3
  })
}

test "a default that the table lacks is refused, and leaves the earlier results" with scenarios {
  code = each(7, 0, 4294967294)
  refused = refusal("soils.csv: it has no soil {code}, which --default-soil asks for")
  with_study(gaps, () => {
    expect run_command("{command} --default-soil {code}") == refused
    expect read_file("out/report.txt") is none
    expect run_command(command + " --default-soil 2").exit_code == 0
    expect run_command("{command} --default-soil {code}") == refused
    expect read_file("out/report.txt") == filled_report
    expect saved_rows("bands.asc") == ["8 6 1", "6 6 4"]
  })
}

test "a default that can't be a code is a wrong command line" with scenarios {
  with_study(gaps, () => {
    for word in ["sand", "-1", "-9999", "2.5", "nan", "4294967295", "4294967296", ""] {
      ran = run_command("{command} --default-soil {word}")
      expect (ran.exit_code, ran.stdout) == (2, "") and ran.stderr.contains("--default-soil")
    }

    expect run_command("{command} --default-soil -1").stderr
      == "slope-rain: --default-soil must be 0 to 4294967294 (see --help)\n"
  })
}
