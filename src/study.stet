// Opens or loads a study's files, and checks that they line up.
import cli
import io
import ./command_line { Options }
import ./frame { Frame, Side }
import ./grid { Grid }
import ./grid_file { GridFile }
import ./invalid { Invalid, in_file }
import ./layer { Code, Layer, Survey }
import ./site_kind { SiteKind }
import ./soils { Soils }
import ./strips { Plan }
import ./turns { Stage }
import ./watch { Watch }

// Tests make these small.
pub data Sizes {
  strip_cells: Side = strips.usual_cells,
  read_bytes: Side = grid_file.usual_read_bytes,
  polls: Size = turns.usual_polls,
  batch_rows: Size = 2048,  // of the list
}

pub type Study {
  pub readonly plan: Plan,
  pub readonly soils: Soils,
  pub readonly site_kind: SiteKind,
  pub readonly sizes: Sizes,
  pub readonly grids: Grids,
}

pub type Grids = in_files(Files) | held(Held)

pub data Files {
  slope: GridFile,
  soil: GridFile,
  depth: GridFile,
  area: GridFile,
  slides: GridFile,
  paths: GridFile?,
}

// Every cell of every grid.
pub data Held {
  slopes: List<F32>,
  soils: List<Code>,
  depths: List<F32>,
  areas: List<F32>,
  slides: List<Survey>,
  paths: List<Code>?,
}

pub fn read_soils(options: Options) -> Soils {
  // There's a default just if one was asked for.
  claim if succeeds {
    result.default_code.map(code => Int(code)) == options.default_soil
  }

  {
    var known = soils.parse(io.read(options.soil_table.path()).utf8_lossy())
    if options.default_soil is some(code) { known.set_default(Code(code)) }
    known
  } catch Invalid(e) {
    fail in_file(options.soil_table, e.message)
  }
}

// Reads only the headers, and leaves the cells to be read as they're needed. Returns none if the
// grids aren't all files that line up.
pub fn open(options: Options, known_soils: Soils, sizes: Sizes, edit watched: Watch) -> Study? {
  slope = try grid_file.open(try watched.open(options.slope), :slope)
  whole = slope.header.frame
  files = Files {
    slope,
    soil: try open_aligned(options.soil, :soil, whole, edit watched),
    depth: try open_aligned(options.depth, :depth, whole, edit watched),
    area: try open_aligned(options.area, :area, whole, edit watched),
    slides: try open_aligned(options.slides, :slides, whole, edit watched),
    paths: if options.paths is some(file) {
      try open_aligned(file, :paths, whole, edit watched)
    } else {
      none
    },
  }

  Study(options, known_soils, sizes, whole, :in_files(files))
}

// Reads every cell now, and says what's wrong with the first grid that can't be used.
pub fn load(options: Options, known_soils: Soils, sizes: Sizes, edit watched: Watch) -> Study {
  Grid { frame: whole, cells: slopes } = read_grid(options.slope, layer.slope(), edit watched)
  held = Held {
    slopes,
    soils: read_aligned(options.soil, layer.codes(), whole, edit watched),
    depths: read_aligned(options.depth, layer.depth(), whole, edit watched),
    areas: read_aligned(options.area, layer.area(whole.cell_width), whole, edit watched),
    slides: read_aligned(options.slides, layer.slides(), whole, edit watched),
    paths: options.paths.map(file => read_aligned(file, layer.codes(), whole, edit watched)),
  }

  Study(options, known_soils, sizes, whole, :held(held))
}

fn Study.new(
  options: Options,
  known: Soils,
  sizes: Sizes,
  whole: Frame,
  take grids: Grids,
) -> Study {
  kind = SiteKind.of(options, whole.cell_width)
  plan = match kind {
    :blocks(side) => Plan(whole, sizes.strip_cells, row_step: side)
    :paths | :paths_within(_) => Plan(whole, sizes.strip_cells)
  }

  Study { plan, soils: known, site_kind: kind, sizes, grids }
}

pub spec fn Study.has_paths(self) -> Bool {
  match @grids {
    :in_files(files) => files.paths is not none
    :held(held) => held.paths is not none
  }
}

fn open_aligned(file: cli.File, stage: Stage, whole: Frame, edit watched: Watch) -> GridFile? {
  opened = try grid_file.open(try watched.open(file), stage)
  if whole.lines_up_with(opened.header.frame) { opened } else { none }
}

fn read_grid<T: Plain>(file: cli.File, kind: Layer<T>, edit watched: Watch) -> Grid<T> {
  reader = if watched.open(file) is some(opened) { opened.reader() } else { io.reader(file.path()) }
  grid.read(reader, kind) catch Invalid(e) { fail in_file(file, e.message) }
}

fn read_aligned<T: Plain>(
  file: cli.File,
  kind: Layer<T>,
  whole: Frame,
  edit watched: Watch,
) -> List<T> {
  found = read_grid(file, kind, edit watched)
  if not whole.lines_up_with(found.frame) {
    fail in_file(file, "it has {found.frame.describe()}, but the slope grid has {whole.describe()}")
  }

  take found.cells
}
