// These run whole studies in tiny strips, so that the cores take many turns.
import cli
import sim
import server/scenarios { read_file, run_command, write_file }
import ./frame { Frame }
import ./model { Model, Results }

const command = "--slope slope.asc --depth depth.asc --soil soil.asc --area area.asc "
  + "--slides slides.asc --soil-table soils.csv --out out"

fn main_in_tiny_strips() -> u8 {
  options = cli.read<Options>("slope-rain") catch e { return cli.report(e) }
  _ = run(options, Sizes { strip_cells: 20, read_bytes: 100 }) catch _ { return 1 }
  0
}

// Words come in stretches, some of one word and some of many.
fn any_words(count: Size, word: fn() -> Text) -> List<Text> {
  var words = List<Text>()
  while words.size < count {
    stretch = min(1 + Sim.below(sim.one_of([1, 4, 50])), count - words.size)
    words.grow_by(stretch, if Sim.below(12) == 0 { sim.one_of(["-9999", "nan"]) } else { word() })
  }

  words
}

fn any_measurements(count: Size, most: F64) -> List<Text> {
  places = sim.one_of([0, 2, 18])
  any_words(count, () => (most * F64(Sim.below(1 << 20)) / F64(1 << 20)).to_fixed(places))
}

fn any_model() -> Model {
  (columns, rows) = sim.one_of([(1, 30), (7, 13), (19, 6), (45, 3)])
  count = columns * rows
  paths = any_words(count, () => sim.one_of(["0", "0", "3", "17.0", "4294967294"]))
  Model {
    frame: Frame { columns, rows, west: -12.125, south: 8676000.0, cell_width: 2.5 },
    slopes: any_measurements(count, 45.0),
    depths: any_measurements(count, 3.0),
    areas: any_measurements(count, 20_000.0),
    soils: any_words(count, () => sim.one_of(["1", "1", "200", "2e2", "5"])),
    slides: any_words(count, () => sim.one_of(["0", "0", "1", "0.5"])),
    paths: if Sim.below(2) == 0 { paths } else { none },
    block: sim.one_of([1, 2, 3, 10, 17, 1000]),
  }
}

// Writes the model's files, and returns the command that runs it.
fn write_study(study: Model) -> Text {
  write_file("soils.csv", model.soil_table)
  blank = sim.one_of([" ", "\r\n", " \t "])
  for (name, words) in [
    ("slope", study.slopes),
    ("depth", study.depths),
    ("area", study.areas),
    ("soil", study.soils),
    ("slides", study.slides),
    ("paths", study.paths else []),
  ] {
    write_file("{name}.asc", study.frame.header("-9999") + words.join(blank))
  }

  command + if study.paths is none { " --block {study.block}" } else { " --paths paths.asc" }
}

fn saved_results() -> Results? {
  Results {
    report: try read_file("out/report.txt"),
    bands: try read_file("out/bands.asc"),
    rain: try read_file("out/rain.asc"),
    list: try (try read_file("out/inspect.csv")).cut('\n').1,
  }
}

test "a run saves what the plain version would" (asked_for: Assumption?, _round: u8)
    with scenarios {
  study = any_model()
  scenarios.run(main_in_tiny_strips, autostart: false, () => {
    assume = if asked_for is some(assumption) { " --assume {assumption.name}" } else { "" }
    expect run_command(write_study(study) + assume).exit_code == 0
    expect saved_results() == study.results(asked_for)
  })
}

test "however the cores are delayed, a run that succeeds saves the same" with scenarios {
  study = any_model()
  scenarios.run(main_in_tiny_strips, autostart: false, () => {
    line = write_study(study)
    var exit_code: Int? = none
    simulate(() => { exit_code = run_command(line).exit_code })
    if exit_code == 0 { expect saved_results() == study.results(none) }
  })
}
