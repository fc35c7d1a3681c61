// Reads a study's files, checks that they belong together, and solves every cell.
import cli
import io
import ./frame { Frame }
import ./grid { Grid }
import ./invalid { Invalid }
import ./layer { Code, Layer, Survey }
import ./command_line { Options }
import ./runs
import ./soils { Both }
import ./strength { Strength }
import ./terrain { Terrain }
import ./threshold { Threshold }

pub data Study {
  frame: Frame,
  solved: Both<List<Threshold>>,
  slides: List<Survey>,
  paths: List<Code>?,
  unlisted_soils: Set<Code>,
}

pub fn load(options: Options) -> Study {
  known_soils = soils.parse(io.read(options.soil_table.path()).utf8_lossy()) catch Invalid(e) {
    fail in_file(options.soil_table, e.message)
  }

  Grid { frame: whole, cells: slopes } = read_grid(options.slope, layer.slope())
  var unlisted_soils = Set<Code>()
  var hillside = Terrain {
    slopes,
    soils: known_soils.look_up(
      runs.of(read_aligned(options.soil, layer.codes(), whole)),
      edit unlisted_soils,
    ),
    depths: read_aligned(options.depth, layer.depth(), whole),
    areas: read_aligned(options.area, layer.area(), whole),
    cell_width: F32(whole.cell_width),
  }

  hillside.slopes.grow_by(terrain.lanes, 0.0)
  hillside.depths.grow_by(terrain.lanes, 0.0)
  hillside.areas.grow_by(terrain.lanes, 0.0)
  strengths = known_soils.strengths
  Study {
    frame: whole,
    solved: Both {
      weak: solve(hillside, strengths.weak),
      strong: solve(hillside, strengths.strong),
    },
    slides: read_aligned(options.slides, layer.slides(), whole),
    paths: options.paths.map(file => read_aligned(file, layer.codes(), whole)),
    unlisted_soils,
  }
}

fn solve(hillside: Terrain, strengths: [Strength]) -> List<Threshold> {
  var solved = List.filled(hillside.slopes.size, threshold.unknown)
  hillside.solve(strengths, edit solved)
  solved.truncate(solved.size - terrain.lanes)
  solved
}

fn read_grid<T: Plain>(file: cli.File, kind: Layer<T>) -> Grid<T> {
  grid.read(file.path(), kind) catch Invalid(e) { fail in_file(file, e.message) }
}

fn read_aligned<T: Plain>(file: cli.File, kind: Layer<T>, whole: Frame) -> List<T> {
  found = read_grid(file, kind)
  if not whole.lines_up_with(found.frame) {
    fail in_file(file, "it has {found.frame.describe()}, but the slope grid has {whole.describe()}")
  }

  take found.cells
}

fn in_file(file: cli.File, message: Str) -> Invalid {
  Invalid { message: "{file.text()}: {message}" }
}
