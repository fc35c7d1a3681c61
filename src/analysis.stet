// A whole run, from the inputs to the saved results.
//
// Which assumption is mapped depends on every cell, but keeping them all takes time and memory. So
// a run guesses from the first rows, and writes drafts as it reads. If it guessed wrong, it reads
// the grids again. That's the quick way. If it can't be taken, or fails, the careful way holds
// every cell in memory, and accepts the study before it writes anything.
import io
import ./command_line { Options }
import ./fit { Choice }
import ./mistakes
import ./outputs
import ./report
import ./soils { Assumption, Both, Soils }
import ./study { Sizes, Study }
import ./sweep { Evidence }
import ./warnings { SoilWarning }
import ./watch { Watch }
import ./words { Damaged }
import ./wrap_up

// A guess is made from the first 32nd of the grid, or if that doesn't decide it, the first 8th.
const scouted_shares: [Int; 2] = [32, 8]

data WrongGuess { better: Assumption }

// What the two ways share.
type Analysis {
  options: Options,
  known_soils: Soils,
  sizes: Sizes,
  watched: Watch,
  soil_warning: SoilWarning = SoilWarning(),
}

data Saved { inputs: Study, report: Text }

// Saves the results, and returns the report.
pub fn run(options: Options, sizes: Sizes = Sizes {}) -> Text {
  // Nothing is written until the results' names have been checked against the inputs.
  claim before outputs.with_folder { outputs.refuse_to_replace_inputs returned _ }
  claim before outputs.with_trial_folder { outputs.refuse_to_replace_inputs returned _ }

  // Nor until the grids have been found to be different files.
  claim before outputs.with_folder { command_line.refuse_repeated_grids returned _ }
  claim before outputs.with_trial_folder { command_line.refuse_repeated_grids returned _ }

  // Nor until the soil table has been read, and has any default that was asked for.
  claim before outputs.with_folder { study.read_soils returned _ }
  claim before outputs.with_trial_folder { study.read_soils returned _ }

  // Nor is an earlier result removed, or a report given, until the study's been checked for
  // mistakes, and its grids for changes.
  claim before outputs.remove {
    mistakes.refuse returned _ and Watch.refuse_changes returned _
  }

  claim if succeeds {
    mistakes.refuse returned _ and Watch.refuse_changes returned _
  }

  outputs.refuse_to_replace_inputs(options)
  command_line.refuse_repeated_grids(options)
  var this = Analysis(options, sizes)
  saved = this.either_way()
  warnings.of_short_reach(saved.inputs)
  saved.report
}

fn Analysis.new(options: Options, sizes: Sizes) -> Analysis {
  known_soils = study.read_soils(options)
  Analysis { options, known_soils, sizes, watched: Watch(options) }
}

// The quick way refuses a mistaken or changed study itself. Whatever else stops it, the careful one
// either gets past it or says what's wrong.
fn Analysis.either_way(edit self) -> Saved {
  saved = @quickly() catch io.Error { .. } | WrongGuess { .. } | Damaged {} { none }
  saved else (@carefully() catch WrongGuess { .. } | Damaged {} {
    panic("cells that are held in memory were accepted, and don't change")
  })
}

// Returns none if the grids can't be read a strip at a time.
fn Analysis.quickly(edit self) -> Saved? {
  inputs = try study.open(@options, @known_soils, @sizes, edit @watched)
  guessed = @options.assume else guess(inputs)
  report = outputs.with_trial_folder(
    @options.out.path(),
    edit self,
    check_inputs: this => this.refuse_faults(sweep.scout(inputs, inputs.plan.count())),
    (edit this, folder) => this.save(folder, inputs, guessed) catch WrongGuess { better } {
      this.save(folder, inputs, better)
    },
  )

  Saved { inputs, report }
}

// Accepts all of the inputs before it touches the folder, and makes room there before it writes.
fn Analysis.carefully(edit self) -> Saved {
  inputs = study.load(@options, @known_soils, @sizes, edit @watched) catch e {
    @watched.refuse_changes()  // A grid that's being rewritten may look damaged.
    fail e
  }

  choice = @accept(sweep.scout(inputs, inputs.plan.count()), drafted: none)
  @watched.stop()
  report = outputs.with_folder(@options.out.path(), folder => {
    outputs.clear(folder)
    @save(folder, inputs, choice.assumption)
  })

  Saved { inputs, report }
}

// The folder's earlier results stay unless the study is accepted, and the assumption is right.
fn Analysis.save(edit self, folder: io.Folder, inputs: Study, mapped: Assumption) -> Text {
  outputs.with_drafts(folder, drafts => {
    totals = sweep.map(inputs, mapped, drafts)
    choice = @accept(totals.evidence, drafted: mapped)
    wrap_up.run(folder, drafts, inputs, totals, mapped)
    report.text(inputs, totals, choice)
  })
}

// Takes the evidence of every cell, and returns which assumption to map. Fails if the study can't
// be used, or if its drafts have been written under the other one.
fn Analysis.accept(edit self, evidence: Evidence, drafted: Assumption?) -> Choice {
  @refuse_faults(evidence)
  choice = choose(evidence, @options.assume)
  if drafted == choice.assumption.other() { fail WrongGuess { better: choice.assumption } }
  @soil_warning.give_once(evidence.unlisted_soils, @known_soils)
  choice
}

// Refuses what only shows once every cell has been read.
fn Analysis.refuse_faults(self, evidence: Evidence) {
  @watched.refuse_changes()
  mistakes.refuse(evidence.signs, @options)
}

fn guess(inputs: Study) -> Assumption {
  for share in scouted_shares {
    choice = choose(sweep.scout(inputs, inputs.plan.count().ceil_div(share)), none)
    if choice.reason is :fits_better { return choice.assumption }
  }

  :weak
}

fn choose(evidence: Evidence, asked_for: Assumption?) -> Choice {
  fits = evidence.fits
  fit.choose(Both { weak: fits.weak.score(), strong: fits.strong.score() }, asked_for)
}
