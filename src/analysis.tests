// These run whole studies in tiny strips, so that the cores take many turns.
import cli
import sim
import system
import server/scenarios { CommandResult, main_host, read_file, run_command, write_file }
import ./frame { Frame }
import ./invalid { Invalid }
import ./model { Model, Results }
import ./threshold

const command = "--slope slope.asc --depth depth.asc --soil soil.asc --area area.asc "
  + "--slides slides.asc --soil-table soils.csv --out out"

const tiny = Sizes { strip_cells: 20, read_bytes: 100, polls: 1, batch_rows: 2 }

// A whole run falls back on the careful way, which would hide a fault in the quick one.
type Way = whole | quickly | carefully

fn main_by(way: Way) -> u8 {
  options = cli.read<Options>("slope-rain") catch e { return cli.report(e) }
  {
    var this = Analysis(options, tiny)
    match way {
      :whole => _ = run(options, tiny)
      :quickly => _ = this.quickly() else return 1
      :carefully => _ = this.carefully()
    }
  } catch failure {
    return if failure is Invalid(e) { io.report(1, "{system.unquoted_line(e.message)}") } else { 1 }
  }

  0
}

fn with_tool(way: Way, scene: fn()) {
  scenarios.run(() => main_by(way), autostart: false, settings: ["STET_CORES=3"], scene)
}

// Words come in stretches, some of one word and some of many.
fn any_words(count: Size, word: fn() -> Text) -> List<Text> {
  var words = List<Text>()
  while words.size < count {
    stretch = min(1 + Sim.below(sim.one_of([1, 4, 50])), count - words.size)
    words.grow_by(stretch, if Sim.below(12) == 0 { sim.one_of(["-9999", "nan"]) } else { word() })
  }

  words
}

fn any_measurements(count: Size, most: F64) -> List<Text> {
  places = sim.one_of([0, 2, 18])
  any_words(count, () => (most * F64(Sim.below(1 << 20)) / F64(1 << 20)).to_fixed(places))
}

fn any_model() -> Model {
  (columns, rows) = sim.one_of([(1, 30), (7, 13), (19, 6), (45, 3)])
  count = columns * rows
  paths = any_words(count, () => sim.one_of(["0", "0", "3", "17.0", "4294967294"]))
  Model {
    frame: Frame { columns, rows, west: -12.125, south: 8676000.0, cell_width: 2.5 },
    slopes: any_measurements(count, sim.one_of([45.0, 45.0, 87.0])),
    depths: any_measurements(count, 3.0),
    areas: any_measurements(count, 20_000.0),
    soils: any_words(count, () => sim.one_of(["1", "1", "200", "2e2", "5"])),
    slides: any_words(count, () => sim.one_of(["0", "0", "1", "0.5"])),
    paths: if Sim.below(2) == 0 { paths } else { none },
    block: sim.one_of([1, 2, 3, 10, 17, 1000]),
  }
}

fn any_sound_model() -> Model {
  loop {
    made = any_model()
    if not made.is_mistaken() { return made }
  }
}

// Words that are `usual` or missing, but for any one `exception`, which may be at either end.
fn any_words_but_one(count: Size, usual: [Text], exception: Text?) -> List<Text> {
  var words = any_words(count, () => sim.one_of(usual))
  if exception is some(word) { words[sim.one_of([0, count - 1, Sim.below(count)])] = word }
  words
}

// Each kind of study that's mistaken, or is only a cell from it.
fn each_doubtful_model() -> Model {
  var made = any_sound_model()
  count = made.slopes.size
  empty: List<Text> = sim.one_of([["0", "0.0"], ["-9999"]])
  gentle: List<Text> = ["0", "0.7854", "1.5707963705062866211", "1.999999"]
  match each(0..6) {
    0 => made.slopes = any_words_but_one(count, empty, none)
    1 => made.slopes = any_words_but_one(count, empty, sim.one_of(["0.001", "1.999999"]))
    2 => made.slopes = any_words_but_one(count, gentle, none)
    3 => made.slopes = any_words_but_one(count, gentle, sim.one_of(["2", "35"]))
    4 => made.paths = any_words_but_one(count, empty, none)
    else => made.paths = any_words_but_one(count, empty, sim.one_of(["1", "4294967294"]))
  }

  made
}

// Writes the model's files, and returns the command that runs it.
fn write_study(made: Model) -> Text {
  write_file("soils.csv", model.soil_table)
  blank = sim.one_of([" ", "\r\n", " \t "])

  // A grid's own mark for missing data may be a number that it could otherwise hold.
  for (name, words, own_mark) in [
    ("slope", made.slopes, "88"),
    ("depth", made.depths, "999"),
    ("area", made.areas, "65535"),
    ("soil", made.soils, "9"),
    ("slides", made.slides, "2"),
    ("paths", made.paths else [], "255"),
  ] {
    mark = sim.one_of(["-9999", "-3.4028234663852885981e+38", own_mark, own_mark])
    write_file("{name}.asc", made.frame.header(mark) + words.join(blank).replace("-9999", mark))
  }

  line = command + (made.default_soil.map(code => " --default-soil {code}") else "")
  if made.reach is some(metres) { return line + " --paths paths.asc --reach {metres}" }
  line + if made.paths is none { " --block {made.block}" } else { " --paths paths.asc" }
}

fn saved_results() -> Results? {
  Results {
    report: try read_file("out/report.txt"),
    bands: try read_file("out/bands.asc"),
    rain: try read_file("out/rain.asc"),
    list: try (try read_file("out/inspect.csv")).cut('\n').1,
  }
}

fn expect_plain_results(made: Model, asked_for: Assumption?) {
  assume = if asked_for is some(assumption) { " --assume {assumption.name}" } else { "" }
  with_tool(each(:quickly, :carefully), () => {
    expect run_command(write_study(made) + assume).exit_code == 0
    expect saved_results() == made.results(asked_for)
  })
}

test "a run saves what the plain version would" (asked_for: Assumption?, _round: u8)
    with scenarios {
  expect_plain_results(any_sound_model(), asked_for)
}

// Paths are scattered or in stretches, on ground that's mixed, or has few kinds of cell and so has
// many ties. The longest reach is more than a strip's rows, and some grids' width or height.
fn any_model_with_reach() -> Model {
  var made = any_sound_model()
  count = made.slopes.size
  numbers: List<Text> = ["1", "2", "3", "17.0", "4294967294"]
  var paths: List<Text> = if Sim.below(2) == 0 {
    any_words(count, () => if Sim.below(2) == 0 { "0" } else { sim.one_of(numbers) })
  } else {
    List.filled(count, "0")
  }

  for _ in 0..1 + Sim.below(9) { paths[Sim.below(count)] = sim.one_of(numbers) }
  if Sim.below(3) > 0 {
    rare: List<Text> = sim.one_of([["50"], ["20", "31"], ["nan"], ["20", "31", "50", "nan"]])
    made.slopes = List.filled_by(count, _ => if Sim.below(9) == 0 { sim.one_of(rare) } else { "5" })
    made.slopes[Sim.below(count)] = "5"
    (made.depths, made.areas) = (List.filled(count, "1.5"), List.filled(count, "400"))
    made.soils = List.filled(count, "1")
  }

  Model { ..made, paths, reach: sim.one_of([0.0, 2.0, 2.5, 2.5, 3.54, 5.0, 5.6, 7.5, 12.5, 21.0]) }
}

test "a run with a reach saves what the plain version would" (asked_for: Assumption?, _round: u8)
    with scenarios {
  expect_plain_results(any_model_with_reach(), asked_for)
}

// About half of the cells have no soil from the table.
fn any_model_with_default() -> Model {
  made = if Sim.below(2) == 0 { any_model_with_reach() } else { any_sound_model() }
  soils = any_words(made.soils.size, () => sim.one_of(["1", "200", "5", "-9999"]))
  Model { ..made, soils, default_soil: sim.one_of([1.0, 200.0, 9.0]) }
}

test "a run with a default soil saves what the plain version would" (
  asked_for: Assumption?,
  _round: u8,
) with scenarios {
  expect_plain_results(any_model_with_default(), asked_for)
}

// A report as far as its choice, without the two columns that count cells.
fn fits_and_choice(report: Str) -> List<Text> {
  report.cut_text("Cells with no soil").0.cut_text("\npaths ").0.lines().map(line => {
    is_band = threshold.Band.all.any(band => line.starts_with("  {band.label}"))
    if is_band { line[..17] + line[47..] } else { "{line}" }
  })
}

test "a default gives the fits, shares and choice that filling the gaps by hand does" (_round: u8)
    with scenarios {
  made = any_model_with_default()
  code = made.default_soil else panic("it has one")
  soils = made.soils.map(word => if word is "1" | "200" { word } else { "{code}" })
  by_hand = Model { ..made, soils, default_soil: none }.results(none)
  with_tool(each(:quickly, :carefully), () => {
    expect run_command(write_study(made)).exit_code == 0
    saved = saved_results() else panic("they were saved")
    expect fits_and_choice(saved.report) == fits_and_choice(by_hand.report)
  })
}

test "under one assumption, a default that would stand anywhere changes no grid, nor the list" (
  assumption: Assumption,
  _round: u8,
) with scenarios {
  (made, assume) = (any_model_with_default(), " --assume {assumption.name}")
  with_tool(:whole, () => {
    expect run_command(write_study(Model { ..made, default_soil: none }) + assume).exit_code == 0
    without = saved_results() else panic("they were saved")
    expect run_command(write_study(Model { ..made, default_soil: 9.0 }) + assume).exit_code == 0
    expect saved_results().map(saved => Results { ..saved, report: without.report }) == without
  })
}

// A study that's refused has to leave the earlier results.
fn expect_refusal_just_if_mistaken(made: Model) {
  earlier = any_sound_model()
  with_tool(each(:quickly, :carefully), () => {
    expect run_command(write_study(earlier)).exit_code == 0
    expect run_command(write_study(made)).exit_code == Int(made.is_mistaken())
    expect saved_results() == (if made.is_mistaken() { earlier } else { made }).results(none)
  })
}

test "a study is refused just if its slopes are in radians, or its grid of paths has none" (
  _round: u8,
) with scenarios {
  expect_refusal_just_if_mistaken(each_doubtful_model())
}

// One area, among short or long ones, is at or near an end of those that a count of cells gives.
fn each_model_with_small_area() -> Model {
  var made = any_sound_model()
  (places, count) = (Sim.below(20), made.areas.size)
  (zeros, nines) = ("0".repeat(places), "9".repeat(places))
  made.areas[sim.one_of([0, count - 1, Sim.below(count)])] =
    each("0.{zeros}", "0.{zeros}1", "0.{nines}", "1.{zeros}", "1.{zeros}1", "1e-{5 * places}")
  made.frame.cell_width = each(sim.one_of([2.0, 30.0]), sim.one_of([0.5, 1.99999999]))
  made
}

test "a small area is refused just if it means a count of cells" (_round: u8) with scenarios {
  expect_refusal_just_if_mistaken(each_model_with_small_area())
}

test "however the cores are delayed, a run that succeeds saves the same" with scenarios {
  made = if each(false, true) { any_model_with_reach() } else { any_sound_model() }
  with_tool(:whole, () => {
    line = write_study(made)
    var exit_code: Int? = none
    simulate(() => { exit_code = run_command(line).exit_code })
    if exit_code == 0 { expect saved_results() == made.results(none) }
  })
}

// Only strong soil tells 50 degrees from 33, and only weak soil tells 15 degrees from 5. The first
// two cells are all that there is to guess from, until the last 60.
fn misleading_model(first: [Text; 2], last: [Text; 2], count: Size) -> Model {
  Model {
    frame: Frame { columns: 20, rows: count / 20, west: 0.0, south: 0.0, cell_width: 5.0 },
    slopes: List.filled_by(count, at => if at < 2 { first[at] } else { last[at % 2] }),
    depths: List.filled(count, "2"),
    areas: List.filled(count, "25"),
    soils: List.filled(count, "1"),
    slides: List.filled_by(count, at => if 2 <= at < count - 60 { "nan" } else { "{1 - at % 2}" }),
    paths: none,
    block: 3,
  }
}

test "a wrong guess is put right, on a grid that's long enough to be synced as it's written"
    with scenarios {
  (for_strong, for_weak): ([Text; 2], [Text; 2]) = (["50", "33"], ["15", "5"])
  count = 20 * 85
  (made, better) = each(
    (misleading_model(for_weak, for_strong, count), "strong"),
    (misleading_model(for_strong, for_weak, count), "weak"),
  )
  expected = made.results(none)
  expect expected.report.ends_with("use {better} soil, which fits past slides better.\n")
  first_rows = Model { ..made, slides: made.slides[..20].list() + List.filled(count - 20, "nan") }
  expect not first_rows.results(none).report.contains("use {better} soil, which")
  with_tool(:quickly, () => {
    expect run_command(write_study(made)).exit_code == 0
    expect saved_results() == expected
  })
}

test "a wrong guess leaves nothing in the paths' ground" with scenarios {
  count = 20 * 85
  paths = List.filled_by(count, at => if at % 47 == 0 { "{1 + at / 400}" } else { "0" })
  made = Model { ..misleading_model(["15", "5"], ["50", "33"], count), paths, reach: 10.0 }
  with_tool(:quickly, () => {
    expect run_command(write_study(made)).exit_code == 0
    expect saved_results() == made.results(none)
  })
}

test "damage in the last strip leaves the earlier results as they were" with scenarios {
  made = any_sound_model()
  with_tool(:whole, () => {
    line = write_study(made)
    expect run_command(line).exit_code == 0
    name = each("slope.asc", "slides.asc")
    text = read_file(name) else panic("it was written")
    (all_but_last, _) = text.cut_last(if text.contains("\r") { '\r' } else { ' ' })
    write_file(name, each(all_but_last + "", all_but_last + " x", text + " 0"))
    expect run_command(line).exit_code == 1
    expect saved_results() == made.results(none)
  })
}

test "any number of blanks may follow the last cell, but no word may follow them" with scenarios {
  made = any_sound_model()
  (ending, exit_code) = each(("", 0), ("0", 1))
  with_tool(:quickly, () => {
    line = write_study(made)
    name = each("depth.asc", "soil.asc")
    text = read_file(name) else panic("it was written")
    write_file(name, text + "\n".repeat(3 * tiny.read_bytes) + ending)
    expect run_command(line).exit_code == exit_code
    expect saved_results() == if exit_code == 0 { made.results(none) } else { none }
  })
}

// Two strips of cells that are all alike, but for their slides.
fn even_model() -> Model {
  Model {
    frame: Frame { columns: 20, rows: 2, west: 0.0, south: 0.0, cell_width: 5.0 },
    slopes: List.filled(40, "25"),
    depths: List.filled(40, "1"),
    areas: List.filled(40, "100"),
    soils: List.filled(40, "1"),
    slides: List.filled_by(40, at => "{at % 2}"),
    paths: List.filled(40, "1"),
    block: 10,
  }
}

fn changed_refusal(name: Str) -> CommandResult {
  CommandResult { exit_code: 1, stderr: "{name}: it changed during the run\n" }
}

test "a depth grid that's rewritten during a run gives one version's results, or is refused"
    with scenarios {
  before = even_model()
  after = Model { ..before, depths: List.filled(40, "2") }
  with_tool(:whole, () => {
    line = write_study(before)
    for operation in 1..999 {
      write_file("depth.asc", before.frame.header("-9999") + before.depths.join(" "))
      (ran, rewrite) = sim.pause_at_file_operation(
        operation,
        1m,
        () => run_command(line),
        _ => write_file("depth.asc", after.frame.header("-9999") + after.depths.join(" ")),
      )

      if rewrite is none { return }
      if ran.exit_code == 0 {
        expect saved_results() == before.results(none) or saved_results() == after.results(none)
      } else {
        expect ran == changed_refusal("depth.asc")
      }
    }

    panic("a run has fewer file operations than that")
  })
}

// Returns a grid's name, and a study that differs from `even_model` in every cell of that grid.
fn any_other_version() -> (Text, Model) {
  before = even_model()
  sim.one_of([
    ("slope", Model { ..before, slopes: List.filled(40, "27") }),
    ("depth", Model { ..before, depths: List.filled(40, "2") }),
    ("area", Model { ..before, areas: List.filled(40, "900") }),
    ("soil", Model { ..before, soils: List.filled(40, "5") }),
    ("slides", Model { ..before, slides: List.filled(40, "1") }),
    ("paths", Model { ..before, paths: List.filled(40, "2") }),
  ])
}

type Change = same_size | shorter | longer | renamed

// With a `gap` of thousands of blanks between its rows, neither way gets a grid in one read.
fn grid_text(made: Model, name: Str, gap: Size) -> Text {
  words = match name {
    "slope" => made.slopes
    "depth" => made.depths
    "area" => made.areas
    "soil" => made.soils
    "slides" => made.slides
    else => made.paths else []
  }

  made.frame.header("-9999") + words[..20].join(" ") + " ".repeat(gap) + words[20..].join(" ")
}

test "no result mixes two versions of any grid, and only a rewrite is refused" (_round: u8)
    with scenarios {
  (change, falls_back) = (each(Change.all), each(false, true))
  (earlier, (name, after)) = (any_sound_model(), any_other_version())
  (before, file_name) = (even_model(), "{name}.asc")

  // The quick way gives up at a word that's longer than its reads.
  var written = even_model()
  if falls_back {
    edit words = if name == "slope" { written.depths } else { written.slopes }
    words[39] = "0".repeat(tiny.read_bytes) + words[39]
  }

  gap = if falls_back { 4200 } else { 200 }
  new_text = grid_text(after, name, gap + Int(change is :longer) - Int(change is :shorter))
  with_tool(:whole, () => {
    expect run_command(write_study(earlier)).exit_code == 0
    line = write_study(written)
    var operation = 0
    loop {
      operation += 1 + Sim.below(50)
      write_file(file_name, grid_text(before, name, gap))
      kept = saved_results()
      (ran, changed) = sim.pause_at_file_operation(
        operation,
        1m,
        () => run_command(line),
        _ => {
          if change is :renamed {
            io.save("./{file_name}", new_text)
          } else {
            write_file(file_name, new_text)
          }
        },
      )

      if ran.exit_code == 0 {
        expect saved_results() == before.results(none) or saved_results() == after.results(none)
      } else {
        expect change is not :renamed and changed is not none
        expect ran == changed_refusal(file_name) and saved_results() == kept
      }

      if changed is none { return }
    }
  })
}

test "a run that's refused for a change leaves no new output folder" with scenarios {
  is_nested = each(false, true)
  with_tool(:whole, () => {
    line = write_study(even_model())
    text = read_file("depth.asc") else panic("it was written")
    var refused = 0
    for operation in 1..999 by 15 {
      out = if is_nested { "{operation}/out" } else { "out{operation}" }
      (ran, changed) = sim.pause_at_file_operation(
        operation,
        1m,
        () => run_command(line.replace("--out out", "--out {out}")),
        _ => write_file("depth.asc", text),
      )

      if changed is none { break }
      expect main_host().edit_disk(disk => disk.is_folder(out)) == (ran.exit_code == 0)
      refused += Int(ran == changed_refusal("depth.asc"))
    }

    expect refused > 0
  })
}
