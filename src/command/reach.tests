// Runs with --reach.
import server/scenarios { CommandResult, read_file, run_command }
import ../main { with_study }
import ./reports { paths_table }
import ./samples {
  command, hillside, list_headings, paths_command, refusal, saved_lines, three_paths,
}

// Expects a reach to add this to the report and to change neither grid, and returns the list.
fn listed_within(metres: Str, ending: Str, options: Str = "", stderr: Str = "") -> List<Text> {
  stdout = run_command(paths_command + options).stdout + ending
  grids = (read_file("out/bands.asc"), read_file("out/rain.asc"))
  expect run_command("{paths_command}{options} --reach {metres}")
    == CommandResult { stdout, stderr }
  expect read_file("out/report.txt") == stdout
  expect (read_file("out/bands.asc"), read_file("out/rain.asc")) == grids
  lines = saved_lines("inspect.csv")
  expect lines[0]
    == "rank,path,{list_headings},distance_m,path_easting,path_northing,under_class,under_mm_day"
  copy lines[1..]
}

test "a path is judged by a cell that's just within reach, in a straight line" with scenarios {
  with_study(hillside((5, 5), slopes: [(0, 2, 50)], paths: [(2, 2, 1)]), () => {
    _ = listed_within("10", paths_table("8", "1", "10.00"))
    _ = listed_within("9.99", paths_table("8", "8", "9.99"))
    hillside((5, 5), slopes: [(0, 2, 50), (3, 3, 31)], paths: [(2, 2, 1)]).write()
    _ = listed_within("7.07", paths_table("8", "2", "7.07"))
  })
}

test "of two paths that share a worst cell, the nearer comes first" with scenarios {
  sample = hillside((5, 7), [(2, 4, 50)], paths: [(2, 2, 1), (2, 5, 2)], soils: [(2, 3, -9999)])
  with_study(sample, () => {
    worst = "always_unstable,always_unstable,0.00,always_unstable,0.00,284022.50,8676012.50"
    expect listed_within("10", paths_table("8 8", "1 1", "10.00")) == [
      "1,2,{worst},13,1,2,0,5.00,284027.50,8676012.50,always_stable,",
      "2,1,{worst},13,1,1,0,10.00,284012.50,8676012.50,always_stable,",
    ]
  })
}

test "a path near a gap or the grid's edge isn't called stable" with scenarios {
  paths = [(2, 2, 3), (5, 6, 1), (7, 2, 2), (9, 4, 4)]
  sample = hillside((11, 7), slopes: [(6, 0, 50), (10, 4, 31)], paths, soils: [(5, 2, -9999)])
  with_study(sample, () => {
    rows = listed_within("10", paths_table("8 8 8 8", "? ? 8 4", "10.00"), " --assume strong")
    expect rows.map(row => row[..3]) == ["1,4", "2,1", "3,2", "4,3"]
    expect rows[1]
      == "2,1,unknown,unknown,,unknown,,284037.50,8676027.50,13,4,4,0,"
        + "5.00,284032.50,8676027.50,always_stable,"
  })
}

test "a reach above 0 that takes in no neighbour runs, with a warning" with scenarios {
  warning = "slope-rain: --reach is less than a cell, of 5 m, "
    + "so it takes in no ground beside the paths\n"
  with_study(hillside((5, 5), slopes: [(1, 2, 50)], paths: [(2, 2, 1)]), () => {
    _ = listed_within("4", paths_table("8", "8", "4.00"), stderr: warning)
    _ = listed_within("0.001", paths_table("8", "8", "0.00"), stderr: warning)
    _ = listed_within("0", paths_table("8", "8", "0.00"))
    _ = listed_within("4.996", paths_table("8", "1", "5.00"))
  })
}

test "a reach that isn't a distance, or has no paths, is a wrong command line" with scenarios {
  with_study(three_paths, () => {
    for word in ["-1", "-0.001", "nan", "inf", "1e999", "10m"] {
      ran = run_command("{paths_command} --reach {word}")
      expect (ran.exit_code, ran.stdout) == (2, "") and ran.stderr.contains("--reach")
    }

    expect run_command("{command} --reach {each("10", "0")}")
      == CommandResult { exit_code: 2, stderr: "slope-rain: --reach needs --paths (see --help)\n" }
  })
}

test "a reach of over 100 cells is refused, and leaves the earlier results" with scenarios {
  with_study(hillside((5, 5), slopes: [(0, 2, 50)], paths: [(2, 2, 1)]), () => {
    earlier = run_command(paths_command + " --reach 500")
    expect earlier.stdout.ends_with(paths_table("8", "1", "500.00"))
    expect run_command("{paths_command} --reach {each("500.01", "1e308")}")
      == refusal("--reach can be at most 100 cells, each of 5 m")
    expect read_file("out/report.txt") == earlier.stdout
  })
}
