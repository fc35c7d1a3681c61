// One strip's inputs and answers. Each core has one of these, and uses it for strip after strip.
import ./layer { Code, Survey }
import ./runs { Run }
import ./soils { Assumption, Both, Soils }
import ./strips { Plan, Strip }
import ./terrain { Solved, Terrain }

// SIMD loops read this far past a strip's last cell, and ignore what they find.
pub const spare_cells = 64

pub data Ground {
  terrain: Terrain,
  slides: List<Run<Survey>> = [],
  paths: List<Run<Code>> = [],
  unlisted_soils: Set<Code> = Set(),
  solved: Both<Solved>,
}

pub fn Ground.new(plan: Plan) -> Ground {
  size = plan.most_cells() + spare_cells
  Ground {
    terrain: Terrain {
      slopes: List.filled(size, 0.0),
      depths: List.filled(size, 0.0),
      areas: List.filled(size, 0.0),
      soils: [],
      cell_width: F32(plan.frame.cell_width),
    },
    solved: Both { weak: Solved(size), strong: Solved(size) },
  }
}

// Replaces the answers for all of the strip's cells, so none is left from an earlier strip.
pub fn Ground.solve(edit self, strip: Strip, known: Soils) {
  proved require runs.cover(@terrain.soils, strip.cell_count())

  @terrain.solve(
    strip.cell_count(),
    known.strengths,
    known.default_position(),
    edit @solved.weak,
    edit @solved.strong,
  )
}
