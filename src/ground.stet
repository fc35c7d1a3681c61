// One strip's inputs and answers. Each core has one of these, and uses it for strip after strip.
//
// A *gap* is a cell that has no soil from the table. Its *filled* answer is the one that it would
// have with the default soil. That's also its *shown* answer, which the results have, unless it's
// always stable. Such a *stable gap* is shown as unknown, and only the fit takes it as stable.
import ./fit { Fit }
import ./layer { Code, Survey }
import ./runs { Run }
import ./soils { Assumption, Both, Soils }
import ./strips { Plan, Strip }
import ./terrain { Solved, Terrain }

// SIMD loops read this far past a strip's last cell, and ignore what they find.
pub const spare_cells = 64

pub data Ground {
  terrain: Terrain,
  slides: List<Run<Survey>> = [],
  paths: List<Run<Code>> = [],
  unlisted_soils: Set<Code> = Set(),
  solved: Both<Solved>,
}

pub fn Ground.new(plan: Plan) -> Ground {
  size = plan.most_cells() + spare_cells
  Ground {
    terrain: Terrain {
      slopes: List.filled(size, 0.0),
      depths: List.filled(size, 0.0),
      areas: List.filled(size, 0.0),
      soils: [],
      cell_width: F32(plan.frame.cell_width),
    },
    solved: Both { weak: Solved(size), strong: Solved(size) },
  }
}

// Replaces the answers for all of the strip's cells, and returns how they fit its slides.
pub fn Ground.solve(edit self, strip: Strip, known: Soils) -> Both<Fit> {
  proved require runs.cover(@terrain.soils, strip.cell_count())

  spec strengths = known.strengths
  spec default_soil = known.default_position()

  // No cell keeps an earlier strip's answer.
  claim every at in 0..strip.cell_count() {
    any run in @terrain.soils {
      run.has(at)
        and @terrain.is_shown_at(at, strengths.weak, run.value, default_soil, @solved.weak)
        and @terrain.is_shown_at(at, strengths.strong, run.value, default_soil, @solved.strong)
    }
  }

  // Missing soil data is unknown, unless a default supplies it.
  claim every run in @terrain.soils {
    every at in run.start..run.end {
      if min(run.value, default_soil) >= strengths.weak.size or @terrain.depths[at].is_nan() {
        @solved.weak.cells[at].band() is :unknown and @solved.strong.cells[at].band() is :unknown
      }
    }
  }

  // Even then, it's never stable ground.
  claim every run in @terrain.soils {
    every at in run.start..run.end {
      if run.value >= strengths.weak.size {
        @solved.weak.cells[at].band() is not :always_stable
          and @solved.strong.cells[at].band() is not :always_stable
      }
    }
  }

  proof runs.every_cell_is_in_a_run(@terrain.soils, strip.cell_count())

  @terrain.solve_filled(
    strip.cell_count(),
    known.strengths,
    known.default_position(),
    edit @solved.weak,
    edit @solved.strong,
  )

  var stable_gaps = fit.no_stable_gaps
  if known.default_code is not none {
    (soils, soil_count) = (@terrain.soils, known.strengths.weak.size)
    stable_gaps = fit.count_stable_gaps(@solved, @slides, soils, soil_count)
    @solved.weak.make_stable_gaps_unknown(soils, soil_count)
    @solved.strong.make_stable_gaps_unknown(soils, soil_count)
  }

  Both {
    weak: fit.of(@solved.weak.bands, @slides, stable_gaps.weak),
    strong: fit.of(@solved.strong.bands, @slides, stable_gaps.strong),
  }
}
