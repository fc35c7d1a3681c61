// What a run says on standard error about a study that it accepts.
import io
import ./layer { Code }
import ./soils { Soils }
import ./study { Study }

// This warning is about the inputs, so it's due as soon as they're accepted, even if the results
// then can't be saved. A run may accept them more than once, and the user is told just once.
pub type SoilWarning { is_given: Bool = false }

pub fn SoilWarning.new() -> SoilWarning { SoilWarning {} }

pub fn SoilWarning.give_once(edit self, unlisted: Set<Code>, known: Soils) {
  if unlisted.is_empty() or @is_given { return }
  @is_given = true
  codes = unlisted.keys().sorted()
  var listed = codes.first_items(10).map(code => "{code}").join(", ")
  if codes.size > 10 { listed.add(" and {codes.size - 10} more") }
  fate = if known.default_code is some(code) { "judged as soil {code}" } else { "unknown" }
  io.print_error("slope-rain: these soils aren't in the table, so their cells are {fate}: {listed}")
}

// This one is about the list, so it waits until that has been saved.
pub fn of_short_reach(inputs: Study) {
  if inputs.site_kind is :paths_within(within) and within.is_too_short() {
    io.print_error(
      "slope-rain: --reach is less than a cell, of {inputs.plan.frame.cell_width} m, "
        + "so it takes in no ground beside the paths"
    )
  }
}
