// Small studies for the tests of the whole command, and ways to read what a run did.
import server/scenarios { CommandResult, read_file, write_file }

pub const command = "--slope slope.asc --depth depth.asc --soil soil.asc --area area.asc "
  + "--slides slides.asc --soil-table soils.csv --out out"

pub const paths_command = command + " --paths paths.asc"

pub const grid_names: List<Text> = ["slope", "depth", "soil", "area", "slides", "paths"]

// Rows of the soil table.
const sand = "1,18,0,1.5,29,34,4,10\n"
pub const colluvium = "2,19,0.5,2.5,31,36,3,6\n"
pub const three_soils = sand + colluvium + "3,21,0,2,36,42,20,60\n"

const soil_headings = "code,unit_weight,weak_cohesion,strong_cohesion,weak_friction,"
  + "strong_friction,weak_conductivity,strong_conductivity\n"

// Each grid has a line for each of its rows.
pub data Sample {
  soil_table: Text,
  slope: Text,
  depth: Text,
  soil: Text,
  area: Text,
  slides: Text,
  paths: Text? = none,
  corner: (Int, Int) = (284000, 8676000),
  cell_width: Text = "5",
}

// Under weak soil, the cells are stable, 15.2 mm/day, unstable, 151.95 mm/day, unknown and unknown.
pub const every_class = Sample {
  soil_table: "4,19.62,0,3,35,38,10,20\n",
  slope: "5 30 50\n30 5 5",
  depth: "1 1 1\n1 -9999 1",
  soil: "4 4 4\n4 4 -9999",
  area: "100 1000 100\n100 100 100",
  slides: "0 1 1\n0 1 0",
  corner: (1000, 2000),
  cell_width: "10",
}

// A sound study with nothing missing, for a test to change as a mistaken export would.
pub const three_paths = Sample {
  soil_table: colluvium,
  slope: "10 28 33\n45 15 30",
  depth: "1 1.2 1\n1.5 1 0.8",
  soil: "2 2 2\n2 2 2",
  area: "100 900 400\n50 200 60",
  slides: "0 1 0\n1 0 0",
  paths: "1 1 0\n2 3 0",
}

// The same study on other slopes, with no paths.
pub const six_slopes = Sample {
  ..three_paths,
  slope: "12 27 32\n41 24 30",
  depth: "1 1.2 1\n1.5 0.9 0.8",
  paths: none,
}

// A cell's row and column, counted from 0, and its value.
pub type Spot = (Int, Int, Int)

// A grid of this many rows and columns, whose cells are all `usual`, but for some spots.
pub fn filled(size: (Int, Int), usual: Str, spots: [Spot] = []) -> Text {
  (rows, columns) = size
  var words = List.filled(rows * columns, "{usual}")
  for (row, column, value) in spots { words[row * columns + column] = "{value}" }
  words.chunks(columns).map(row => row.join(" ")).join("\n")
}

// Stable ground, but for these slopes and soils. 50 degrees is always unstable, and 31 needs rain.
pub fn hillside(size: (Int, Int), slopes: [Spot], paths: [Spot], soils: [Spot] = []) -> Sample {
  Sample {
    soil_table: colluvium,
    slope: filled(size, "5", slopes),
    depth: filled(size, "1.5"),
    soil: filled(size, "2", soils),
    area: filled(size, "400"),
    slides: filled(size, "0"),
    paths: filled(size, "0", paths),
  }
}

pub fn Sample.header(self, mark: Str = "-9999") -> Text {
  rows = @slope.lines()
  "ncols {rows[0].words().count()}\nnrows {rows.size}\n"
    + "xllcorner {@corner.0}\nyllcorner {@corner.1}\ncellsize {@cell_width}\nNODATA_value {mark}\n"
}

// The text of a grid that lines up with this study's.
pub fn Sample.grid(self, cells: Str, mark: Str = "-9999") -> Text { "{@header(mark)}{cells}\n" }

// Each file's name and text.
pub fn Sample.files(self) -> List<(Text, Text)> {
  var named: List<(Text, Text)> = [
    ("slope.asc", @grid(@slope)),
    ("depth.asc", @grid(@depth)),
    ("soil.asc", @grid(@soil)),
    ("area.asc", @grid(@area)),
    ("slides.asc", @grid(@slides)),
    ("soils.csv", soil_headings + @soil_table),
  ]

  if @paths is some(cells) { named.push(("paths.asc", @grid(cells))) }
  named
}

// Replaces the study that's on the machine.
pub fn Sample.write(self) {
  for (name, text) in @files() { write_file(name, text) }
}

pub fn refusal(message: Str) -> CommandResult {
  CommandResult { exit_code: 1, stderr: "slope-rain: {message}\n" }
}

pub const list_headings = "class,weak_class,weak_mm_day,strong_class,strong_mm_day,"
  + "easting,northing,cells,cells_in_worst_band,unknown_cells,past_slide_cells"

pub fn saved_lines(name: Str) -> List<Text> {
  (read_file("out/{name}") else panic("it was saved")).lines().map(line => "{line}")
}

// A saved grid's rows, without its header.
pub fn saved_rows(name: Str) -> List<Text> { copy saved_lines(name)[6..] }

pub fn listed_rows() -> List<Text> { copy saved_lines("inspect.csv")[1..] }
