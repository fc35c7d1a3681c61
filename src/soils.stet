// The table of soil types, with a weak and a strong assumption about each.
import csv
import ./invalid { Invalid }
import ./layer { Code }
import ./runs { Run }
import ./strength { Cohesion, Conductivity, Friction, Strength, UnitWeight }
import ./terrain { no_soil }

pub type Assumption = weak | strong

pub fn Assumption.other(self) -> Assumption {
  if self is :weak { :strong } else { :weak }
}

// One value for each assumption.
pub data Both<T> { weak: T, strong: T }

pub fn Both.under(self, assumption: Assumption) -> read T {
  claim identical(result, if assumption is :weak { @weak } else { @strong })

  match assumption {
    :weak => @weak
    :strong => @strong
  }
}

data Row {
  code: Code,
  unit_weight: UnitWeight,
  weak_cohesion: Cohesion,
  strong_cohesion: Cohesion,
  weak_friction: Friction,
  strong_friction: Friction,
  weak_conductivity: Conductivity,
  strong_conductivity: Conductivity,
}

Row is csv.Csv

pub type Soils {
  positions: Map<Code, u16>,
  pub readonly strengths: Both<List<Strength>>,
  pub readonly default_code: Code? = none,  // for cells with no soil from the table
}
  // Neither mark for a cell without soil can lead to one.
  claim not @positions.has(layer.no_code) and @strengths.weak.size <= no_soil
  claim @strengths.strong.size == @strengths.weak.size
  claim every _, position in @positions { position < @strengths.weak.size }
  claim if @default_code is some(code) { @positions.has(code) }

// The soil that the table gives for a code.
pub spec fn Soils.strength(self, code: Code, assumption: Assumption) -> Strength? {
  @strengths.under(assumption).get(try @positions.get(code))
}

pub fn parse(text: Str) -> Soils {
  claim if succeeds { result.default_code is none }

  Soils(csv.decode<Row>(text, ',') catch e { fail Invalid { message: "{e}" } })
}

fn Soils.new(rows: [Row]) -> Soils {
  claim if succeeds { result.default_code is none }
  claim if succeeds {
    every row in rows {
      identical(result.strength(row.code, :weak), some(row.weak()))
        and identical(result.strength(row.code, :strong), some(row.strong()))
    }
  }

  claim every code: Code, assumption: Assumption {
    if succeeds and result.strength(code, assumption) is not none {
      any row in rows { row.code == code }
    }
  }

  if not (0 < rows.size <= no_soil) {
    fail Invalid { message: "it must list from 1 to {no_soil} soils" }
  }

  var positions = Map<Code, u16>()
  for at, row in rows {
    invariant every code, position in positions {
      position < at and rows[position].code == code and code != layer.no_code
    }

    invariant every i in 0..at { positions.get(rows[i].code) == some(u16(i)) }

    if row.problem() is some(problem) { fail Invalid { message: "soil {row.code}: {problem}" } }
    if positions.has(row.code) { fail Invalid { message: "soil {row.code} is listed twice" } }
    positions[row.code] = u16(at)
  }

  Soils { positions, strengths: Both { weak: rows.map(Row.weak), strong: rows.map(Row.strong) } }
}

pub fn Soils.set_default(edit self, code: Code) {
  claim succeeds == ((old self).strength(code, :weak) is not none)
  claim if succeeds { identical(self, Soils { ..old self, default_code: code }) }

  if not @positions.has(code) {
    fail Invalid { message: "it has no soil {code}, which --default-soil asks for" }
  }

  @default_code = code
}

pub fn Soils.default_position(self) -> u16 {
  claim @gives(@default_code else layer.no_code, result)

  if @default_code is some(code) { @positions[code] } else { no_soil }
}

fn Row.problem(self) -> Str? {
  if @code == layer.no_code { return "its code is too large" }
  if @weak_cohesion > @strong_cohesion { return "its weak cohesion is above its strong one" }
  if @weak_friction > @strong_friction { return "its weak friction is above its strong one" }
  if @weak_conductivity > @strong_conductivity {
    return "its weak conductivity is above its strong one, but soil that drains slowly is weaker"
  }

  none
}

fn Row.weak(self) -> Strength {
  Strength(@weak_cohesion, @weak_friction, @unit_weight, @weak_conductivity)
}

fn Row.strong(self) -> Strength {
  Strength(@strong_cohesion, @strong_friction, @unit_weight, @strong_conductivity)
}

// Whether the solver finds just this code's soil at this position, or none if it has none.
pub spec fn Soils.gives(self, code: Code, position: u16) -> Bool {
  identical(@strengths.weak.get(position), @strength(code, :weak))
    and identical(@strengths.strong.get(position), @strength(code, :strong))
}

pub proof fn no_code_has_no_soil(known: Soils, assumption: Assumption) {
  claim known.strength(layer.no_code, assumption) is none
}

// Returns each run's position in the table. A code that the table lacks counts as missing data,
// and is added to `unlisted`.
pub fn Soils.look_up(self, codes: [Run<Code>], edit unlisted: Set<Code>) -> List<Run<u16>> {
  claim result.size == codes.size
  claim every i, run in result { run.start == codes[i].start and run.end == codes[i].end }
  claim every i, run in result { @gives(codes[i].value, run.value) }

  codes.map(run => {
    position = @positions.get(run.value) else no_soil
    if position == no_soil and run.value != layer.no_code { unlisted.add(run.value) }
    Run { value: position, start: run.start, end: run.end }
  })
}
