import cli
import io
import ./frame { Side }
import ./invalid { Invalid }
import ./reach { Metres }
import ./soils { Assumption }

// These are the codes below `layer.no_code`, written out so that a refusal can give their range.
type SoilCode = Int where 0 <= it <= 4_294_967_294

// Finds the steady rainfall that would tip each cell of a hillside, and compares it with past
// slides. Every grid is an Esri ASCII file, in metres, and all must line up.
pub data Options {
  slope: cli.File,          // grid of slope, in degrees
  depth: cli.File,          // grid of vertical soil depth, in m
  soil: cli.File,           // grid of soil type codes
  area: cli.File,           // grid of uphill drainage area, in m2, including the cell itself
  slides: cli.File,         // grid of past slides: 1 where one started, 0 where none did
  soil_table: cli.File,     // CSV of each soil type's weak and strong values
  out: cli.File,            // folder for the results
  paths: cli.File?,         // grid of path and stairway numbers, with 0 for none
  reach: Metres?,           // judge each path by the ground within this many metres of it
  block: Side = 10,         // without --paths, rank squares of N by N cells
  assume: Assumption?,      // map this soil, and not the one that fits past slides better
  default_soil: SoilCode?,  // judge gaps in the soil map as this soil, but never as stable
} where reach is none or paths is not none, "--reach needs --paths"

pub Options is cli.Cli {
  reach as "--reach METRES", assume as "--assume", default_soil as "--default-soil CODE"
}

// Each grid's option, and its file.
pub fn Options.grids(self) -> List<(Text, cli.File)> {
  var named: List<(Text, cli.File)> = [
    ("--slope", @slope),
    ("--depth", @depth),
    ("--soil", @soil),
    ("--area", @area),
    ("--slides", @slides),
  ]

  if @paths is some(file) { named.push(("--paths", file)) }
  named
}

pub fn Options.inputs(self) -> List<cli.File> { @grids().map(((_, file)) => file) + [@soil_table] }

pub fn refuse_repeated_grids(options: Options) {
  grids = options.grids()
  for at, (option, file) in grids {
    for (earlier_option, earlier) in grids[..at] {
      if io.is_same_file(earlier.path(), file.path()) {
        fail Invalid { message: "{earlier_option} and {option} name the same file: {file.text()}" }
      }
    }
  }
}
