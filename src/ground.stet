// One strip's inputs and answers. Each core has one of these, and uses it for strip after strip.
import ./layer { Code, Survey }
import ./runs { Run }
import ./soils { Assumption, Both }
import ./strength { Strength }
import ./strips { Plan }
import ./terrain { Terrain }
import ./threshold { BandNumber, Threshold }

// SIMD loops read this far past a strip's last cell, and ignore what they find.
pub const spare_cells = 64

pub data Solved { cells: List<Threshold>, bands: List<BandNumber> }

pub data Ground {
  terrain: Terrain,
  slides: List<Run<Survey>> = [],
  paths: List<Run<Code>> = [],
  unlisted_soils: Set<Code> = Set(),
  solved: Both<Solved>,
}

pub fn Ground.new(plan: Plan) -> Ground {
  size = plan.most_cells() + spare_cells
  Ground {
    terrain: Terrain {
      slopes: List.filled(size, 0.0),
      depths: List.filled(size, 0.0),
      areas: List.filled(size, 0.0),
      soils: [],
      cell_width: F32(plan.frame.cell_width),
    },
    solved: Both { weak: Solved(size), strong: Solved(size) },
  }
}

pub fn Ground.solve(edit self, strengths: Both<List<Strength>>) {
  @solved.weak.solve(@terrain, strengths.weak)
  @solved.strong.solve(@terrain, strengths.strong)
}

fn Solved.new(size: Size) -> Solved {
  Solved { cells: List.filled(size, threshold.always_unstable), bands: List.filled(size, 0) }
}

fn Solved.solve(edit self, hillside: Terrain, strengths: [Strength]) {
  hillside.solve(strengths, edit @cells)
  threshold.find_bands(@cells, edit @bands)
}
