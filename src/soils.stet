// The table of soil types, with a weak and a strong assumption about each.
import csv
import ./invalid { Invalid }
import ./layer { Code }
import ./runs { Run }
import ./strength { Cohesion, Conductivity, Friction, Strength, UnitWeight }
import ./terrain { no_soil }

pub type Assumption = weak | strong

pub fn Assumption.other(self) -> Assumption {
  if self is :weak { :strong } else { :weak }
}

// One value for each assumption.
pub data Both<T> { weak: T, strong: T }

pub fn Both.under(self, assumption: Assumption) -> read T {
  claim identical(result, if assumption is :weak { @weak } else { @strong })

  match assumption {
    :weak => @weak
    :strong => @strong
  }
}

data Row {
  code: Code,
  unit_weight: UnitWeight,
  weak_cohesion: Cohesion,
  strong_cohesion: Cohesion,
  weak_friction: Friction,
  strong_friction: Friction,
  weak_conductivity: Conductivity,
  strong_conductivity: Conductivity,
}

Row is csv.Csv

pub type Soils { positions: Map<Code, u16>, pub readonly strengths: Both<List<Strength>> }

pub fn parse(text: Str) -> Soils {
  rows = csv.decode<Row>(text, ',') catch e { fail Invalid { message: "{e}" } }
  if not (0 < rows.size <= no_soil) {
    fail Invalid { message: "it must list from 1 to {no_soil} soils" }
  }

  var positions = Map<Code, u16>()
  for at, row in rows {
    if row.problem() is some(problem) { fail Invalid { message: "soil {row.code}: {problem}" } }
    if positions.has(row.code) { fail Invalid { message: "soil {row.code} is listed twice" } }
    positions[row.code] = u16(at)
  }

  Soils { positions, strengths: Both { weak: rows.map(Row.weak), strong: rows.map(Row.strong) } }
}

fn Row.problem(self) -> Str? {
  if @code == layer.no_code { return "its code is too large" }
  if @weak_cohesion > @strong_cohesion { return "its weak cohesion is above its strong one" }
  if @weak_friction > @strong_friction { return "its weak friction is above its strong one" }
  if @weak_conductivity > @strong_conductivity {
    return "its weak conductivity is above its strong one, but soil that drains slowly is weaker"
  }

  none
}

fn Row.weak(self) -> Strength {
  Strength(@weak_cohesion, @weak_friction, @unit_weight, @weak_conductivity)
}

fn Row.strong(self) -> Strength {
  Strength(@strong_cohesion, @strong_friction, @unit_weight, @strong_conductivity)
}

// Returns each run's position in the table. A code that the table lacks counts as missing data,
// and is added to `unlisted`.
pub fn Soils.look_up(self, codes: [Run<Code>], edit unlisted: Set<Code>) -> List<Run<u16>> {
  claim result.size == codes.size
  claim every i, run in result { run.start == codes[i].start and run.end == codes[i].end }

  codes.map(run => {
    position = @positions.get(run.value) else no_soil
    if position == no_soil and run.value != layer.no_code { unlisted.add(run.value) }
    Run { value: position, start: run.start, end: run.end }
  })
}
