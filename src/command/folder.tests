// What a run may do to the output folder, even beside another run or on a failing disk.
import server/scenarios { check_concurrent, read_file, read_file_bytes, run_command, write_file }
import ../main { with_study }
import ./samples {
  Sample, command, every_class, grid_names, paths_command, refusal, six_slopes, three_paths,
}

const header = every_class.header()

test "an input is never replaced" with scenarios {
  area = six_slopes.grid(six_slopes.area)
  with_study(six_slopes, () => {
    write_file("rain.asc", area)
    expect run_command(command.replace("area.asc", "rain.asc").replace("--out out", "--out ."))
      == refusal("rain.asc: the results would replace it: choose another --out")
    expect read_file("rain.asc") == area
  })
}

test "no result replaces any of the inputs" with scenarios {
  input = each(grid_names.map(name => "{name}.asc") + ["soils.csv"])
  with_study(every_class, () => {
    write_file("paths.asc", header + "1 1 1 1 1 1")
    text = read_file(input) else panic("it was written")
    for result_name in ["report.txt", "bands.asc", "rain.asc", "map.png", "inspect.csv"] {
      moved = "out/{result_name}"
      write_file(moved, text)
      expect run_command((command + " --paths paths.asc").replace(input, moved))
        == refusal("{moved}: the results would replace it: choose another --out")
      expect read_file(moved) == text
    }
  })
}

test "two runs into one folder don't mix their results" with scenarios {
  set_time_limit(120s)
  with_study(
    every_class,
    () => check_concurrent(command + " --assume weak", command + " --assume strong"),
  )
}

test "a run that's refused doesn't disturb one that shares its new folder" with scenarios {
  with_study(every_class, () => {
    write_file("bad.asc", header + "1 1 1 1 1 x")
    check_concurrent(command, command.replace("area.asc", "bad.asc"))
  })
}

test "a failed run never mixes its results with older ones, or leaves a report early"
    with scenarios {
  names = ["report.txt", "bands.asc", "rain.asc", "map.png", "inspect.csv"]
  with_study(every_class, () => {
    for name in names { write_file("out/{name}", "old") }
    simulate(() => { _ = run_command(command) })

    kept = names.filter_map(name => read_file_bytes("out/{name}"))
    old_count = kept.count(file => file == "old".bytes)
    expect old_count == 0 or old_count == kept.size
    if read_file("out/report.txt") is not none { expect kept.size == names.size }
  })
}

test "a run that can't save still warns of unlisted soils, but not of a short reach"
    with scenarios {
  with_study(Sample { ..three_paths, soil: "2 2 2\n2 2 9" }, () => {
    ran = run_command(paths_command.replace("--out out", "--out soils.csv/out") + " --reach 1")
    [warning, error] = ran.stderr.lines() else panic("it has to say just two things")
    expect warning == "slope-rain: these soils aren't in the table, so their cells are unknown: 9"
    expect ran.exit_code == 1 and error.starts_with("slope-rain: soils.csv")
  })
}
