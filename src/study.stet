// Reads a study's files, and checks that they belong together.
import cli
import io
import ./command_line { Options }
import ./decimals { Parser }
import ./frame { Frame, Side }
import ./grid { Grid }
import ./grid_file { GridFile }
import ./ground { Ground }
import ./invalid { Invalid, in_file }
import ./layer { Code, Layer, Survey }
import ./runs { Run }
import ./site_kind { SiteKind }
import ./soils { Soils }
import ./strips { Plan, Strip }
import ./turns { Stage }
import ./watch { Watch }
import ./words

// Tests make these small.
pub data Sizes {
  strip_cells: Side = strips.usual_cells,
  read_bytes: Side = grid_file.usual_read_bytes,
  polls: Size = turns.usual_polls,
  batch_rows: Size = 2048,  // of the list
}

pub type Study {
  pub readonly plan: Plan,
  pub readonly soils: Soils,
  pub readonly site_kind: SiteKind,
  pub readonly sizes: Sizes,
  grids: Grids,
}

type Grids = in_files(Files) | held(Held)

type Files {
  slope: GridFile,
  soil: GridFile,
  depth: GridFile,
  area: GridFile,
  slides: GridFile,
  paths: GridFile?,
}

// Every cell of every grid.
data Held {
  slopes: List<F32>,
  soils: List<Code>,
  depths: List<F32>,
  areas: List<F32>,
  slides: List<Survey>,
  paths: List<Code>?,
}

pub fn read_soils(options: Options) -> Soils {
  // There's a default just if one was asked for.
  claim if succeeds {
    result.default_code.map(code => Int(code)) == options.default_soil
  }

  {
    var known = soils.parse(io.read(options.soil_table.path()).utf8_lossy())
    if options.default_soil is some(code) { known.set_default(Code(code)) }
    known
  } catch Invalid(e) {
    fail in_file(options.soil_table, e.message)
  }
}

pub fn refuse_repeated_grids(options: Options) {
  grids = options.grids()
  for at, (option, file) in grids {
    for (earlier_option, earlier) in grids[..at] {
      if io.is_same_file(earlier.path(), file.path()) {
        fail Invalid { message: "{earlier_option} and {option} name the same file: {file.text()}" }
      }
    }
  }
}

// Reads only the headers, and leaves the cells to be read as they're needed. Returns none if the
// grids aren't all files that line up.
pub fn open(options: Options, known_soils: Soils, sizes: Sizes, edit watched: Watch) -> Study? {
  slope = try grid_file.open(try watched.open(options.slope), :slope)
  whole = slope.header.frame
  files = Files {
    slope,
    soil: try open_aligned(options.soil, :soil, whole, edit watched),
    depth: try open_aligned(options.depth, :depth, whole, edit watched),
    area: try open_aligned(options.area, :area, whole, edit watched),
    slides: try open_aligned(options.slides, :slides, whole, edit watched),
    paths: if options.paths is some(file) {
      try open_aligned(file, :paths, whole, edit watched)
    } else {
      none
    },
  }

  Study(options, known_soils, sizes, whole, :in_files(files))
}

// Reads every cell now, and says what's wrong with the first grid that can't be used.
pub fn load(options: Options, known_soils: Soils, sizes: Sizes, edit watched: Watch) -> Study {
  Grid { frame: whole, cells: slopes } = read_grid(options.slope, layer.slope(), edit watched)
  held = Held {
    slopes,
    soils: read_aligned(options.soil, layer.codes(), whole, edit watched),
    depths: read_aligned(options.depth, layer.depth(), whole, edit watched),
    areas: read_aligned(options.area, layer.area(whole.cell_width), whole, edit watched),
    slides: read_aligned(options.slides, layer.slides(), whole, edit watched),
    paths: options.paths.map(file => read_aligned(file, layer.codes(), whole, edit watched)),
  }

  Study(options, known_soils, sizes, whole, :held(held))
}

fn Study.new(
  options: Options,
  known: Soils,
  sizes: Sizes,
  whole: Frame,
  take grids: Grids,
) -> Study {
  kind = SiteKind.of(options, whole.cell_width)
  plan = match kind {
    :blocks(side) => Plan(whole, sizes.strip_cells, row_step: side)
    :paths | :paths_within(_) => Plan(whole, sizes.strip_cells)
  }

  Study { plan, soils: known, site_kind: kind, sizes, grids }
}

// One core's scratch space for reading.
pub type Reader { buffer: List<u8>, parser: Parser, soil_codes: List<Run<Code>> = [] }

pub fn Study.reader(self) -> Reader {
  Reader { buffer: grid_file.new_buffer(@sizes.read_bytes), parser: Parser() }
}

spec fn Study.has_paths(self) -> Bool {
  match @grids {
    :in_files(files) => files.paths is not none
    :held(held) => held.paths is not none
  }
}

// Puts a strip's inputs in `here`. Its runs leave out none of the strip's cells.
pub fn Study.read(self, strip: Strip, edit reader: Reader, edit here: Ground) {
  claim if succeeds { runs.cover(here.terrain.soils, strip.cell_count()) }
  claim if succeeds { runs.cover(here.slides, strip.cell_count()) }
  claim if succeeds and @has_paths() { runs.cover(here.paths, strip.cell_count()) }
  claim if succeeds {
    here.terrain.soils.size == reader.soil_codes.size
      and every i, run in here.terrain.soils { @soils.gives(reader.soil_codes[i].value, run.value) }
  }

  match @grids {
    :in_files(files) => reader.read_files(files, strip, edit here)
    :held(held) => reader.copy_held(held, strip, edit here)
  }

  here.unlisted_soils.clear()
  here.terrain.soils = @soils.look_up(reader.soil_codes, edit here.unlisted_soils)
}

fn Reader.read_files(edit self, files: Files, strip: Strip, edit here: Ground) {
  claim if succeeds {
    runs.cover(@soil_codes, strip.cell_count()) and runs.cover(here.slides, strip.cell_count())
  }

  claim if succeeds and files.paths is not none { runs.cover(here.paths, strip.cell_count()) }

  edit hillside = here.terrain
  @read_measurements(files.slope, strip, layer.slope(), edit hillside.slopes)
  @read_measurements(files.depth, strip, layer.depth(), edit hillside.depths)
  areas = layer.area(files.slope.header.frame.cell_width)
  @read_measurements(files.area, strip, areas, edit hillside.areas)
  read_runs(files.soil, strip, layer.codes(), edit @buffer, edit @soil_codes)
  read_runs(files.slides, strip, layer.slides(), edit @buffer, edit here.slides)
  if files.paths is some(file) {
    read_runs(file, strip, layer.codes(), edit @buffer, edit here.paths)
  }
}

fn Reader.read_measurements(
  edit self,
  file: GridFile,
  strip: Strip,
  kind: Layer<F32>,
  edit out: [F32],
) {
  edit parser = @parser
  file.read(strip, edit @buffer, (text, done) => {
    parser.read(text, strip.cell_count() - done, file.header.no_data, kind, edit out[done..])
  })
}

fn read_runs<T: Plain + Equal>(
  file: GridFile,
  strip: Strip,
  kind: Layer<T>,
  edit buffer: [u8],
  edit found: List<Run<T>>,
) {
  claim if succeeds { runs.cover(found, strip.cell_count()) }

  found.clear()
  file.read(strip, edit buffer, (text, done) => {
    words.read_runs(text, strip.cell_count() - done, file.header.no_data, kind, edit found)
  })
}

fn Reader.copy_held(edit self, held: Held, strip: Strip, edit here: Ground) {
  (first, count) = (strip.first_cell, strip.cell_count())
  here.terrain.slopes[..count].copy_from(held.slopes[first..][..count])
  here.terrain.depths[..count].copy_from(held.depths[first..][..count])
  here.terrain.areas[..count].copy_from(held.areas[first..][..count])
  @soil_codes = runs.of(held.soils[first..][..count])
  here.slides = runs.of(held.slides[first..][..count])
  if held.paths is some(codes) { here.paths = runs.of(codes[first..][..count]) }
}

fn open_aligned(file: cli.File, stage: Stage, whole: Frame, edit watched: Watch) -> GridFile? {
  opened = try grid_file.open(try watched.open(file), stage)
  if whole.lines_up_with(opened.header.frame) { opened } else { none }
}

fn read_grid<T: Plain>(file: cli.File, kind: Layer<T>, edit watched: Watch) -> Grid<T> {
  reader = if watched.open(file) is some(opened) { opened.reader() } else { io.reader(file.path()) }
  grid.read(reader, kind) catch Invalid(e) { fail in_file(file, e.message) }
}

fn read_aligned<T: Plain>(
  file: cli.File,
  kind: Layer<T>,
  whole: Frame,
  edit watched: Watch,
) -> List<T> {
  found = read_grid(file, kind, edit watched)
  if not whole.lines_up_with(found.frame) {
    fail in_file(file, "it has {found.frame.describe()}, but the slope grid has {whole.describe()}")
  }

  take found.cells
}
