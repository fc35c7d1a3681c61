// A whole run, from the inputs to the saved results.
import io
import ./command_line { Options }
import ./fit { Choice }
import ./inspection
import ./outputs
import ./picture
import ./png
import ./ranking
import ./report
import ./soils { Assumption, Both }
import ./study { Sizes, Study }
import ./sweep { Evidence }

// Saves the results, and returns the report.
pub fn run(options: Options, sizes: Sizes = Sizes {}) -> Text {
  outputs.refuse_to_replace_inputs(options)
  known_soils = study.read_soils(options)
  streamed = {
    if study.open(options, known_soils, sizes) is some(opened) { scouted(opened) } else { none }
  } catch _ {
    none
  }

  (inputs, evidence) = streamed else scouted(study.load(options, known_soils, sizes))
  warn_of_unlisted_soils(evidence)
  choice = choose(evidence, options.assume)

  io.make_folders(options.out.path())
  folder = io.Folder.open_to_edit(options.out.path())
  _lock = folder.lock()
  outputs.clear(folder)
  save(folder, inputs, choice)
}

fn scouted(take inputs: Study) -> (Study, Evidence) {
  evidence = sweep.scout(inputs, inputs.plan.count())
  (inputs, evidence)
}

fn choose(evidence: Evidence, asked_for: Assumption?) -> Choice {
  fits = evidence.fits
  fit.choose(Both { weak: fits.weak.score(), strong: fits.strong.score() }, asked_for)
}

fn save(folder: io.Folder, inputs: Study, choice: Choice) -> Text {
  (whole, assumption) = (inputs.plan.frame, choice.assumption)
  outputs.with_drafts(folder, drafts => {
    totals = sweep.map(inputs, assumption, drafts)
    piles = totals.piles
    inspection.write(drafts.list, piles, assumption, whole, inputs.block is none)
    drawn = picture.draw(whole, totals.tiles, assumption, ranking.top(piles, picture.marked_sites))
    _ = drafts.picture.write_at(0, png.encode(drawn, picture.palette))
    report.text(totals.evidence.fits, choice)
  })
}

fn warn_of_unlisted_soils(evidence: Evidence) {
  codes = evidence.unlisted_soils.keys().sorted()
  if codes.is_empty() { return }
  var listed = codes.first_items(10).map(code => "{code}").join(", ")
  if codes.size > 10 { listed.add(" and {codes.size - 10} more") }
  io.print_error(
    "slope-rain: these soils aren't in the table, so their cells are unknown: {listed}"
  )
}
