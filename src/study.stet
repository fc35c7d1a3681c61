// Reads a study's files, and checks that they belong together.
import cli
import io
import ./command_line { Options }
import ./frame { Frame, Side }
import ./grid { Grid }
import ./ground { Ground }
import ./invalid { Invalid }
import ./layer { Code, Layer, Survey }
import ./runs
import ./soils { Soils }
import ./strips { Plan, Strip }

pub type Study {
  pub readonly plan: Plan,
  pub readonly soils: Soils,
  pub readonly block: Side?,  // This is none if the sites are paths.
  grids: Held,
}

// Every cell of every grid.
data Held {
  slopes: List<F32>,
  soils: List<Code>,
  depths: List<F32>,
  areas: List<F32>,
  slides: List<Survey>,
  paths: List<Code>?,
}

pub fn load(options: Options, strip_cells: Side) -> Study {
  known_soils = soils.parse(io.read(options.soil_table.path()).utf8_lossy()) catch Invalid(e) {
    fail in_file(options.soil_table, e.message)
  }

  Grid { frame: whole, cells: slopes } = read_grid(options.slope, layer.slope())
  grids = Held {
    slopes,
    soils: read_aligned(options.soil, layer.codes(), whole),
    depths: read_aligned(options.depth, layer.depth(), whole),
    areas: read_aligned(options.area, layer.area(), whole),
    slides: read_aligned(options.slides, layer.slides(), whole),
    paths: options.paths.map(file => read_aligned(file, layer.codes(), whole)),
  }

  block: Side? = if options.paths is none { options.block } else { none }
  Study { plan: Plan(whole, strip_cells, block else 1), soils: known_soils, block, grids }
}

// Puts a strip's inputs in `here`.
pub fn Study.read(self, strip: Strip, edit here: Ground) {
  (first, count) = (strip.first_cell, strip.cell_count())
  here.terrain.slopes[..count].copy_from(@grids.slopes[first..][..count])
  here.terrain.depths[..count].copy_from(@grids.depths[first..][..count])
  here.terrain.areas[..count].copy_from(@grids.areas[first..][..count])
  here.unlisted_soils.clear()
  here.terrain.soils =
    @soils.look_up(runs.of(@grids.soils[first..][..count]), edit here.unlisted_soils)
  here.slides = runs.of(@grids.slides[first..][..count])
  if @grids.paths is some(codes) { here.paths = runs.of(codes[first..][..count]) }
}

fn read_grid<T: Plain>(file: cli.File, kind: Layer<T>) -> Grid<T> {
  grid.read(file.path(), kind) catch Invalid(e) { fail in_file(file, e.message) }
}

fn read_aligned<T: Plain>(file: cli.File, kind: Layer<T>, whole: Frame) -> List<T> {
  found = read_grid(file, kind)
  if not whole.lines_up_with(found.frame) {
    fail in_file(file, "it has {found.frame.describe()}, but the slope grid has {whole.describe()}")
  }

  take found.cells
}

fn in_file(file: cli.File, message: Str) -> Invalid {
  Invalid { message: "{file.text()}: {message}" }
}
