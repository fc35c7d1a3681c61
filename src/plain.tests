import sim

fn sand(slope: F32, depth: F32 = 1.0, area: F32 = 1000.0, cohesion: F64 = 0.0) -> Threshold {
  solve(Cell { slope, depth, area, soil: Strength(cohesion, 35.0, 19.62, 10.0) }, 10.0)
}

// Without cohesion, q = T sin(t) (b / A) (g / g_water) (1 - tan(t) / tan(friction)), which here is
// 8660.25 * 0.5 * 0.01 * 2 * 0.175458.
expect sand(30.0).rain.is_near(15.1951, 0.001)

expect sand(0.0).class() == :always_stable
expect sand(19.2).class() == :always_stable  // The edge is at atan(tan(35) / 2) = 19.3 degrees.
expect sand(19.4).class() == :rain_dependent
expect sand(34.999).class() == :rain_dependent
expect sand(35.0).class() == :always_unstable
expect sand(0.0, depth: 0.0).class() == :unknown
expect sand(30.0, area: 0.0) == sand(30.0, area: 100.0)

test "a cliff isn't safer than a steep slope of the same soil" {
  expect sand(F32(each(60..=90)), depth: 2.0, cohesion: 5.0).class() == :always_unstable
}

// Saturated, this soil fails at 55 degrees, and stands at 62.5, where it's weakest dry.
test "a cliff isn't called stable if its soil only fails when it's wet" {
  expect sand(F32(each(55, 63, 90)), depth: 2.0, cohesion: 13.3).class() == :rain_dependent
}

test "a slope between the worst angles for wet and for dry soil isn't called stable" {
  expect sand(F32(each(60.0, 62.0, 62.5)), depth: 2.0, cohesion: 13.3).class() == :rain_dependent
}

test "whatever the soil, no slope is in a safer class than a gentler one" {
  (friction, unit_weight) = (each(0.0, 20.0, 35.0, 50.0), each(10.0, 16.0, 24.0))
  for tenths in 0..130 {
    soil = Strength(F64(tenths) / 10.0 + 0.013, friction, unit_weight, 10.0)
    classes = List.filled_by(91, slope => {
      Int(solve(Cell { slope: F32(slope), depth: 1.0, area: 1000.0, soil }, 10.0).class())
    })

    expect classes.reversed().is_sorted()
    for slope, class in classes {
      if F64(slope) > 45.0 + friction / 2.0 { expect class == classes.min() }
    }
  }
}

test "a default soil can show that a gap fails, but not that it's stable" {
  default_soil = Strength(0.0, 35.0, 19.62, 10.0)
  (slope, depth, area, class) = each<(F32, F32, F32, threshold.Class)>(
    (35.0, 1.0, 1000.0, :always_unstable),
    (19.4, 1.0, 1000.0, :rain_dependent),
    (19.2, 1.0, 1000.0, :unknown),
    (0.0, 1.0, 1000.0, :unknown),
    (F32.nan(), 1.0, 1000.0, :unknown),
    (35.0, F32.nan(), 1000.0, :unknown),
    (35.0, 0.0, 1000.0, :unknown),
    (35.0, 1.0, F32.nan(), :unknown),
  )

  gap = Cell { slope, depth, area, soil: none }
  solved = solve_with_default(gap, default_soil, 10.0)
  expect solved.class() == class
  if class is not :unknown { expect solved == sand(gap.slope) }
}

test "a default soil changes nothing for a cell that has its own" {
  slope = F32(each(5.0, 30.0, 50.0))
  cell = Cell { slope, depth: 1.0, area: 1000.0, soil: Strength(0.0, 35.0, 19.62, 10.0) }
  expect solve_with_default(cell, Strength(each(0.0, 900.0), 1.0, 18.0, 1.0), 10.0) == sand(slope)
}

// The textbook's factor of safety, worked forward from the rain. It shares no code with `solve`.
data Textbook {
  slope: F64,
  depth: F64,
  area: F64,
  width: F64,
  cohesion: F64,
  friction: F64,
  unit_weight: F64,
  conductivity: F64,
}

fn Textbook.safety(self, mm_a_day: F64) -> F64 {
  worst_dry = 45.0 + @friction / 2.0
  wet_grip = (@unit_weight - 9.81) / @unit_weight * @friction.to_radians().tan()
  worst_wet = 45.0 + wet_grip.atan().to_degrees() / 2.0
  min(@safety_at(min(@slope, worst_dry), mm_a_day), @safety_at(min(@slope, worst_wet), mm_a_day))
}

fn Textbook.safety_at(self, slope: F64, mm_a_day: F64) -> F64 {
  t = slope.to_radians()
  transmissivity = @conductivity * @depth * t.cos()
  wetness = min(1.0, mm_a_day / 1000.0 * @area / (@width * transmissivity * t.sin()))
  normal_stress = (@unit_weight - wetness * 9.81) * @depth * t.cos() * t.cos()
  resisting = @cohesion + normal_stress * @friction.to_radians().tan()
  resisting / (@unit_weight * @depth * t.sin() * t.cos())
}

fn between(low: F64, high: F64) -> F64 { low + (high - low) * F64(Sim.below(10_001)) / 10_000.0 }

test "the rain that's solved for brings the textbook's factor of safety to 1" (_round: u8) {
  for _ in 0..20 {
    width = sim.one_of([1.0, 5.0, 12.5, 30.0])
    book = Textbook {
      slope: between(0.1, 90.0),
      depth: between(0.05, 8.0),
      area: width * width * between(1.0, 500.0),
      width,
      cohesion: max(0.0, between(-3.0, 15.0)),
      friction: between(0.0, 50.0),
      unit_weight: between(12.0, 24.0),
      conductivity: between(0.01, 80.0),
    }

    soil = Strength(book.cohesion, book.friction, book.unit_weight, book.conductivity)
    cell = Cell { slope: F32(book.slope), depth: F32(book.depth), area: F32(book.area), soil }
    solved = solve(cell, F32(width))
    expect match solved.class() {
      :always_unstable => book.safety(0.0) <= 1.00001
      :rain_dependent => book.safety(solved.rain).is_near(1.0, 0.00001)
      :always_stable => book.safety(1e30) >= 0.99999
      :unknown => false
    }
  }
}

test "at the ends of every range, a complete cell is known, and flat ground with friction stands" {
  friction = each(0.0, 30.0, 89.0)
  soil = Strength(each(0.0, 1000.0), friction, each(10.0, 100.0), each(1e-12, 1e6))
  (slope, depth, area) = (F32(each(0.0, 90.0)), F32(each(1e-6, 1000.0)), F32(each(0.0, 3e38)))
  for width in [0.01, 1e6] {
    class = solve(Cell { slope, depth, area, soil }, F32(width)).class()
    expect class != :unknown
    if slope == 0.0 and friction > 0.0 { expect class == :always_stable }
  }
}

// The answers at every quarter of a degree, from flat ground to a wall.
fn by_slope(soil: Strength, depth: F32, area: F32) -> List<Threshold> {
  List.filled_by(361, at => solve(Cell { slope: F32(at) / 4.0, depth, area, soil }, 5.0))
}

fn expect_at_most_15_percent_more(answers: [Threshold]) {
  var least = F32.infinity()
  for answer in answers {
    expect answer.rain <= 1.15 * least
    least = min(least, answer.rain)
  }
}

// The ratio depends only on the unit weight, the friction and the cohesion for each metre of depth.
// With over 10 kPa of that, these soils stand at any slope.
test "in an ordinary soil, steeper ground takes at most 15% more rain" {
  (unit_weight, friction) = (each(16.0, 18.0, 21.0, 24.0), each(15.0, 25.0, 35.0, 40.0, 45.0))
  for hundredths in 0..=1100 {
    soil = Strength(F64(hundredths) / 100.0, friction, unit_weight, 4.0)
    expect_at_most_15_percent_more(by_slope(soil, 1.0, 250.0))
  }
}

test "steeper ground takes at most 15% more rain at any depth, area and conductivity" (_round: u8) {
  depth = between(0.05, 50.0)
  soil = Strength(
    depth * max(0.0, between(-1.0, 10.0)),
    between(15.0, 45.0),
    between(16.0, 24.0),
    between(0.01, 80.0),
  )

  expect_at_most_15_percent_more(by_slope(soil, F32(depth), F32(between(0.0, 1e5))))
}

test "in any soil that the table accepts, a steeper slope's class is never safer" (_round: u8) {
  (depth, unit_weight) = (between(0.05, 20.0), between(10.0, sim.one_of([16.0, 100.0])))
  cohesion = depth * unit_weight * max(0.0, between(-0.1, 0.5))
  soil = Strength(cohesion, between(0.0, 89.0), unit_weight, between(0.01, 80.0))
  answers = by_slope(soil, F32(depth), F32(between(0.0, 1e5)))
  expect answers.map(answer => Int(answer.class())).reversed().is_sorted()
}
