// Reads a study's inputs a strip at a time, from its files or from memory.
import ./decimals { Parser }
import ./grid_file { GridFile }
import ./ground { Ground }
import ./layer { Code, Layer }
import ./runs { Run }
import ./strips { Strip }
import ./study { Files, Held, Study }
import ./words

// One core's scratch space for reading.
pub type Reader { buffer: List<u8>, parser: Parser, soil_codes: List<Run<Code>> = [] }

pub fn Reader.new(inputs: Study) -> Reader {
  Reader { buffer: grid_file.new_buffer(inputs.sizes.read_bytes), parser: Parser() }
}

// Puts a strip's inputs in `here`. Its runs leave out none of the strip's cells.
pub fn Reader.read(edit self, inputs: Study, strip: Strip, edit here: Ground) {
  claim if succeeds { runs.cover(here.terrain.soils, strip.cell_count()) }
  claim if succeeds { runs.cover(here.slides, strip.cell_count()) }
  claim if succeeds and inputs.has_paths() { runs.cover(here.paths, strip.cell_count()) }
  claim if succeeds {
    here.terrain.soils.size == @soil_codes.size
      and every i, run in here.terrain.soils { inputs.soils.gives(@soil_codes[i].value, run.value) }
  }

  match inputs.grids {
    :in_files(files) => @read_files(files, strip, edit here)
    :held(held) => @copy_held(held, strip, edit here)
  }

  here.unlisted_soils.clear()
  here.terrain.soils = inputs.soils.look_up(@soil_codes, edit here.unlisted_soils)
}

fn Reader.read_files(edit self, files: Files, strip: Strip, edit here: Ground) {
  claim if succeeds {
    runs.cover(@soil_codes, strip.cell_count()) and runs.cover(here.slides, strip.cell_count())
  }

  claim if succeeds and files.paths is not none { runs.cover(here.paths, strip.cell_count()) }

  edit hillside = here.terrain
  @read_measurements(files.slope, strip, layer.slope(), edit hillside.slopes)
  @read_measurements(files.depth, strip, layer.depth(), edit hillside.depths)
  areas = layer.area(files.slope.header.frame.cell_width)
  @read_measurements(files.area, strip, areas, edit hillside.areas)
  read_runs(files.soil, strip, layer.codes(), edit @buffer, edit @soil_codes)
  read_runs(files.slides, strip, layer.slides(), edit @buffer, edit here.slides)
  if files.paths is some(file) {
    read_runs(file, strip, layer.codes(), edit @buffer, edit here.paths)
  }
}

fn Reader.read_measurements(
  edit self,
  file: GridFile,
  strip: Strip,
  kind: Layer<F32>,
  edit out: [F32],
) {
  edit parser = @parser
  file.read(strip, edit @buffer, (text, done) => {
    parser.read(text, strip.cell_count() - done, file.header.no_data, kind, edit out[done..])
  })
}

fn read_runs<T: Plain + Equal>(
  file: GridFile,
  strip: Strip,
  kind: Layer<T>,
  edit buffer: [u8],
  edit found: List<Run<T>>,
) {
  claim if succeeds { runs.cover(found, strip.cell_count()) }

  found.clear()
  file.read(strip, edit buffer, (text, done) => {
    words.read_runs(text, strip.cell_count() - done, file.header.no_data, kind, edit found)
  })
}

fn Reader.copy_held(edit self, held: Held, strip: Strip, edit here: Ground) {
  (first, count) = (strip.first_cell, strip.cell_count())
  here.terrain.slopes[..count].copy_from(held.slopes[first..][..count])
  here.terrain.depths[..count].copy_from(held.depths[first..][..count])
  here.terrain.areas[..count].copy_from(held.areas[first..][..count])
  @soil_codes = runs.of(held.soils[first..][..count])
  here.slides = runs.of(held.slides[first..][..count])
  if held.paths is some(codes) { here.paths = runs.of(codes[first..][..count]) }
}
