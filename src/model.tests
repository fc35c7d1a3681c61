// The plain version of a whole run: it holds every cell, and goes through them one at a time.
import ./fit { Fit }
import ./frame { Frame, Side }
import ./layer { Code, Survey }
import ./numbers
import ./plain { Cell }
import ./rain_text
import ./report
import ./runs
import ./soils { Assumption, Both }
import ./strength { Strength }
import ./threshold { Band, Threshold }

// No study uses soil 9, which would be stable anywhere, except as its mark for missing data or as
// its default.
pub const soil_table = "code,unit_weight,weak_cohesion,strong_cohesion,weak_friction,"
  + "strong_friction,weak_conductivity,strong_conductivity\n1,18,0,1.5,29,34,4,10\n"
  + "200,19,0.5,2.5,31,36,0.003,6000\n9,19,900,900,80,80,9,9\n"

fn strength_of(code: F64?, assumption: Assumption) -> Strength? {
  is_weak = assumption is :weak
  if code == 1.0 {
    return if is_weak { Strength(0.0, 29.0, 18.0, 4.0) } else { Strength(1.5, 34.0, 18.0, 10.0) }
  }

  if code == 9.0 { return Strength(900.0, 80.0, 19.0, 9.0) }
  if code != 200.0 { return none }
  if is_weak { Strength(0.5, 31.0, 19.0, 0.003) } else { Strength(2.5, 36.0, 19.0, 6000.0) }
}

// Each grid is a list of valid words, where -9999 and nan mean no data.
pub data Model {
  frame: Frame,
  slopes: List<Text>,
  depths: List<Text>,
  areas: List<Text>,
  soils: List<Text>,
  slides: List<Text>,
  paths: List<Text>?,
  block: Side,
  reach: F64? = none,
  default_soil: F64? = none,
}

pub data Results { report: Text, bands: Text, rain: Text, list: Text }

fn value(word: Str) -> F64? {
  number = numbers.parse(word) else panic("the words are valid")
  if number == -9999.0 or number.is_nan() { none } else { number }
}

fn measurement(word: Str) -> F32 { F32(value(word) else F64.nan()) }

// Whether a run has to refuse the study, though each of its cells is in range.
pub fn Model.is_mistaken(self) -> Bool {
  steepest = @slopes.filter_map(word => value(word)).max() else 0.0
  0.0 < steepest < 2.0
    or (@frame.cell_width >= 2.0 and @areas.any(word => 0.0 < (value(word) else 0.0) <= 1.0))
    or (@paths is some(words) and words.all(word => (value(word) else 0.0) == 0.0))
}

// Solves each cell as if the gaps in the soil map had been filled with the default.
fn Model.solve_filled(self, assumption: Assumption) -> List<Threshold> {
  List.filled_by(@slopes.size, at => {
    cell = Cell {
      slope: measurement(@slopes[at]),
      depth: measurement(@depths[at]),
      area: measurement(@areas[at]),
      soil: strength_of(value(@soils[at]), assumption) else strength_of(@default_soil, assumption),
    }

    plain.solve(cell, F32(@frame.cell_width))
  })
}

// Returns their positions.
fn Model.stable_gaps(self, filled: [Threshold]) -> List<Int> {
  List.filled_by(filled.size, at => at).filter(at => {
    strength_of(value(@soils[at]), :weak) is none and filled[at].class() is :always_stable
  })
}

fn Model.shown(self, filled: [Threshold]) -> List<Threshold> {
  var cells = copy filled
  for at in @stable_gaps(filled) { cells[at] = threshold.unknown }
  cells
}

fn Model.describe_default(self, filled: Both<List<Threshold>>) -> Text {
  code = @default_soil else return ""
  (weak, strong) = (@stable_gaps(filled.weak).size, @stable_gaps(filled.strong).size)
  var text = "Cells with no soil from the table are judged as soil {code}.\n"
  if weak + strong > 0 {
    text.add("Those it calls stable count so in the fit, but are shown as unknown: ")
    text.add("{weak} under weak soil, {strong} under strong.\n")
  }

  text
}

fn Model.survey(self, at: Int) -> Survey {
  number = value(@slides[at]) else return :not_surveyed
  if number > 0.0 { :slide } else { :no_slide }
}

fn Model.fit(self, solved: [Threshold], stable_gaps: [Int] = []) -> Fit {
  var total = Fit()
  for at, cell in solved {
    var gap = [0; 3]
    gap[Int(@survey(at))] = Int(stable_gaps.has(at))
    total.merge(fit.of([cell.band().number(); 64], runs.of([@survey(at)]), gap))
  }

  total
}

fn Model.grid(self, words: [Text]) -> Text {
  @frame.header("-9999") + words.chunks(@frame.columns).map(row => row.join(" ") + "\n").join("")
}

fn band_code(cell: Threshold) -> Text {
  ["1", "2", "3", "4", "5", "6", "7", "-9999", "8"][Int(cell.band())]
}

// Returns each site's cells, by its number.
fn Model.sites(self) -> Map<Int, List<Int>> {
  var sites = Map<Int, List<Int>>()
  columns = @frame.columns
  for at in 0..@slopes.size {
    id = if @paths is some(words) {
      (value(words[at]) else 0.0).to_int() else panic("a path's number is whole")
    } else {
      at / columns / @block * columns.ceil_div(@block) + at % columns / @block + 1
    }

    if id != 0 { sites.get_or_insert(id, []).push(at) }
  }

  sites
}

fn worst_cell(cells: [Int], solved: [Threshold]) -> Int {
  cells.sorted_by(at => (solved[at].urgency(), at))[0]
}

fn class_and_rain(worst: Threshold) -> Text {
  if not worst.rain.is_finite() { return "{worst.class().name}," }
  "{worst.class().name},{((F64(worst.rain) * 100.0).floor() / 100.0).to_fixed(2)}"
}

fn Model.list(self, solved: Both<List<Threshold>>, assumption: Assumption) -> Text {
  (mapped, other) = (solved.under(assumption), solved.under(assumption.other()))
  var rows = List<((F64, F64, Int, Int, Int), Text)>()
  for id, cells in @sites() {
    (at, other_at) = (worst_cell(cells, mapped), worst_cell(cells, other))
    is_stable = mapped[at].class() is :always_stable
    if @paths is none and is_stable and other[other_at].class() is :always_stable { continue }

    in_band = cells.count(cell => mapped[cell].band() == mapped[at].band())
    unknown = cells.count(cell => mapped[cell].class() is :unknown)
    slid = cells.count(cell => @survey(cell) is :slide)
    weak = class_and_rain(solved.weak[worst_cell(cells, solved.weak)])
    strong = class_and_rain(solved.strong[worst_cell(cells, solved.strong)])
    spot = if is_stable { other_at } else { at }
    point = @point((spot / @frame.columns, spot % @frame.columns))
    row = "{id},{mapped[at].class().name},{weak},{strong},"
      + "{point},{cells.size},{in_band},{unknown},{slid}\n"
    rows.push(((mapped[at].urgency(), other[other_at].urgency(), -in_band, -slid, id), row))
  }

  var text = ""
  for at, (_, row) in rows.sorted_by(row => row.0) { text.add("{at + 1},{row}") }
  text
}

// A row and a column, which may be beyond the grid's edges.
type Spot = (Int, Int)

fn squared_distance(a: Spot, b: Spot) -> Int { (a.0 - b.0).pow(2) + (a.1 - b.1).pow(2) }

fn Model.metres_between(self, a: Spot, b: Spot) -> F64 {
  F64(squared_distance(a, b)).sqrt() * @frame.cell_width
}

fn Model.position(self, spot: Spot) -> Int? {
  (row, column) = spot
  is_inside = 0 <= row < @frame.rows and 0 <= column < @frame.columns
  if is_inside { row * @frame.columns + column } else { none }
}

fn Model.cell(self, solved: [Threshold], spot: Spot) -> Threshold {
  if @position(spot) is some(at) { solved[at] } else { threshold.unknown }
}

fn Model.point(self, spot: Spot) -> Text {
  easting = @frame.west + (F64(spot.1) + 0.5) * @frame.cell_width
  northing = @frame.north() - (F64(spot.0) + 0.5) * @frame.cell_width
  "{easting.to_fixed(2)},{northing.to_fixed(2)}"
}

// Returns each cell of a path's ground, with the path's nearest own cell.
fn Model.ground(self, cells: [Int], metres: F64) -> List<(Spot, Spot)> {
  own: List<Spot> = cells.map(at => (at / @frame.columns, at % @frame.columns))
  margin = 2 + ((metres / @frame.cell_width).to_int() else panic("the reach is short"))
  var found = List<(Spot, Spot)>()
  for row in -margin..@frame.rows + margin {
    for column in -margin..@frame.columns + margin {
      spot = (row, column)
      nearest = own.min_by(each => (squared_distance(each, spot), each)) else panic("it has cells")
      if @metres_between(nearest, spot) <= metres + 0.005 { found.push((spot, nearest)) }
    }
  }

  found
}

fn Model.worst_in(self, ground: [(Spot, Spot)], solved: [Threshold]) -> (Spot, Spot) {
  ground.min_by(((spot, own)) => (@cell(solved, spot).urgency(), squared_distance(spot, own), spot))
    else panic("a path reaches its own cells")
}

pub fn Model.list_within(
  self,
  metres: F64,
  solved: Both<List<Threshold>>,
  assumption: Assumption,
) -> Text {
  (mapped, other) = (solved.under(assumption), solved.under(assumption.other()))
  var rows = List<((F64, F64, Int, Int, Int, Int), Text)>()
  for id, cells in @sites() {
    ground = @ground(cells, metres)
    weak = @cell(solved.weak, @worst_in(ground, solved.weak).0)
    strong = @cell(solved.strong, @worst_in(ground, solved.strong).0)
    (worst, other_worst) = if assumption is :weak { (weak, strong) } else { (strong, weak) }
    (spot, own) = @worst_in(ground, if worst.class() is :always_stable { other } else { mapped })
    in_band = ground.count(((cell, _)) => @cell(mapped, cell).band() == worst.band())
    unknown = ground.count(((cell, _)) => @cell(mapped, cell).class() is :unknown)
    slid = ground.count(((cell, _)) => @position(cell) is some(at) and @survey(at) is :slide)
    row = "{id},{worst.class().name},{class_and_rain(weak)},{class_and_rain(strong)},"
      + "{@point(spot)},{ground.size},{in_band},{unknown},{slid},"
      + "{@metres_between(spot, own).to_fixed(2)},{@point(own)},"
      + "{class_and_rain(mapped[worst_cell(cells, mapped)])}\n"
    distance = squared_distance(spot, own)
    rows.push(((worst.urgency(), other_worst.urgency(), distance, -in_band, -slid, id), row))
  }

  var text = ""
  for at, (_, row) in rows.sorted_by(row => row.0) { text.add("{at + 1},{row}") }
  text
}

fn Model.count_paths(self, metres: F64, mapped: [Threshold]) -> Text {
  paths = @sites().values()
  under = paths.map(cells => mapped[worst_cell(cells, mapped)].band())
  within = paths.map(cells => @cell(mapped, @worst_in(@ground(cells, metres), mapped).0).band())
  var text = "\npaths                 under path   within reach\n"
  for band in Band.all {
    counts = [under, within].map(bands => "{bands.count(each => each == band)}".pad_start(15))
    text.add("  {band.label.pad_end(15)}{counts.join("")}\n")
  }

  text + "The list ranks paths by the ground within {metres.to_fixed(2)} m.\n"
}

// The list has no headings.
pub fn Model.results(self, asked_for: Assumption?) -> Results {
  filled = Both { weak: @solve_filled(:weak), strong: @solve_filled(:strong) }
  solved = Both { weak: @shown(filled.weak), strong: @shown(filled.strong) }
  scores = Both { weak: @fit(filled.weak).score(), strong: @fit(filled.strong).score() }
  choice = fit.choose(scores, asked_for)
  fits = Both {
    weak: @fit(solved.weak, @stable_gaps(filled.weak)),
    strong: @fit(solved.strong, @stable_gaps(filled.strong)),
  }

  mapped = solved.under(choice.assumption)
  Results {
    report: report.of_fits(fits, choice)
      + @describe_default(filled)
      + (@reach.map(metres => @count_paths(metres, mapped)) else ""),
    bands: @grid(mapped.map(band_code)),
    rain: @grid(mapped.map(rain_text.text)),
    list: match @reach {
      none => @list(solved, choice.assumption)
      some(metres) => @list_within(metres, solved, choice.assumption)
    },
  }
}
