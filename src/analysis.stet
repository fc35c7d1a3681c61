// A whole run, from the inputs to the saved results.
//
// Which assumption is mapped depends on every cell, but keeping them all takes time and memory. So
// a run guesses from the first rows, and writes drafts as it reads. If it guessed wrong, it reads
// the grids again.
import io
import ./command_line { Options }
import ./fit { Choice }
import ./mistakes
import ./outputs
import ./report
import ./soils { Assumption, Both, Soils }
import ./study { Sizes, Study }
import ./sweep { Evidence }
import ./watch { Watch }
import ./words { Damaged }
import ./wrap_up

// A guess is made from the first 32nd of the grid, or if that doesn't decide it, the first 8th.
const scouted_shares: [Int; 2] = [32, 8]

data WrongGuess { better: Assumption }

type Run { options: Options, known_soils: Soils, sizes: Sizes, has_warned: Bool = false }

// Saves the results, and returns the report.
pub fn run(options: Options, sizes: Sizes = Sizes {}) -> Text {
  // Nothing is written until the results' names have been checked against the inputs.
  claim before outputs.with_folder { outputs.refuse_to_replace_inputs returned _ }
  claim before outputs.with_trial_folder { outputs.refuse_to_replace_inputs returned _ }

  // Nor until the grids have been found to be different files.
  claim before outputs.with_folder { command_line.refuse_repeated_grids returned _ }
  claim before outputs.with_trial_folder { command_line.refuse_repeated_grids returned _ }

  // Nor until the soil table has been read, and has any default that was asked for.
  claim before outputs.with_folder { study.read_soils returned _ }
  claim before outputs.with_trial_folder { study.read_soils returned _ }

  // Nor is an earlier result removed, or a report given, until the study's been checked for
  // mistakes, and its grids for changes.
  claim before outputs.remove {
    mistakes.refuse returned _ and Watch.refuse_changes returned _
  }

  claim if succeeds {
    mistakes.refuse returned _ and Watch.refuse_changes returned _
  }

  outputs.refuse_to_replace_inputs(options)
  command_line.refuse_repeated_grids(options)
  var this = Run { options, known_soils: study.read_soils(options), sizes }
  var watched = Watch(options)

  // The quick way refuses a mistaken or changed study itself. Whatever else stops it, the careful
  // one either gets past it or says what's wrong.
  saved = this.quickly(edit watched) catch io.Error { .. } | WrongGuess { .. } | Damaged {} { none }
  saved else (this.carefully(edit watched) catch WrongGuess { .. } | Damaged {} {
    panic("cells that are held in memory were accepted, and don't change")
  })
}

// Returns none if the grids can't be read a strip at a time.
fn Run.quickly(edit self, edit watched: Watch) -> Text? {
  options = @options
  inputs = try study.open(options, @known_soils, @sizes, edit watched)
  guessed = options.assume else guess(inputs)
  outputs.with_trial_folder(
    options.out.path(),
    check_inputs: () => { _ = check(inputs, options, watched) },
    folder => {
      @save(folder, inputs, watched, guessed) catch WrongGuess { better } {
        @save(folder, inputs, watched, better)
      }
    },
  )
}

// Accepts all of the inputs before it touches the folder, and makes room there before it writes.
fn Run.carefully(edit self, edit watched: Watch) -> Text {
  inputs = study.load(@options, @known_soils, @sizes, edit watched) catch e {
    watched.refuse_changes()  // A grid that's being rewritten may look damaged.
    fail e
  }

  evidence = check(inputs, @options, watched)
  watched.stop()
  @warn_of_unlisted_soils(evidence)
  outputs.with_folder(@options.out.path(), folder => {
    outputs.clear(folder)
    @save(folder, inputs, watched, choose(evidence, @options.assume).assumption)
  })
}

// Goes through the whole study without writing anything, and fails if it can't be used.
fn check(inputs: Study, options: Options, watched: Watch) -> Evidence {
  evidence = sweep.scout(inputs, inputs.plan.count())
  refuse_faults(evidence, options, watched)
  evidence
}

// Refuses what only shows once every cell has been read.
fn refuse_faults(evidence: Evidence, options: Options, watched: Watch) {
  watched.refuse_changes()
  mistakes.refuse(evidence.signs, options)
}

fn guess(inputs: Study) -> Assumption {
  for share in scouted_shares {
    choice = choose(sweep.scout(inputs, inputs.plan.count().ceil_div(share)), none)
    if choice.reason is :fits_better { return choice.assumption }
  }

  :weak
}

fn choose(evidence: Evidence, asked_for: Assumption?) -> Choice {
  fits = evidence.fits
  fit.choose(Both { weak: fits.weak.score(), strong: fits.strong.score() }, asked_for)
}

// The folder's earlier results stay unless the study is accepted, and the assumption is right.
fn Run.save(
  edit self,
  folder: io.Folder,
  inputs: Study,
  watched: Watch,
  assumption: Assumption,
) -> Text {
  saved = outputs.with_drafts(folder, drafts => {
    totals = sweep.map(inputs, assumption, drafts)
    refuse_faults(totals.evidence, @options, watched)
    choice = choose(totals.evidence, @options.assume)
    if choice.assumption != assumption { fail WrongGuess { better: choice.assumption } }

    @warn_of_unlisted_soils(totals.evidence)
    wrap_up.run(folder, drafts, inputs, totals, assumption)
    fits = totals.evidence.fits
    var text = report.text(fits, choice)
    if inputs.soils.default_code is some(code) { text.add(report.of_default_soil(code, fits)) }
    if inputs.site_kind is :paths_within(within) {
      text.add(report.of_paths(totals.piles, within.metres))
    }

    text
  })

  warn_of_short_reach(inputs)
  saved
}

fn warn_of_short_reach(inputs: Study) {
  if inputs.site_kind is :paths_within(within) and within.is_too_short() {
    io.print_error(
      "slope-rain: --reach is less than a cell, of {inputs.plan.frame.cell_width} m, "
        + "so it takes in no ground beside the paths"
    )
  }
}

fn Run.warn_of_unlisted_soils(edit self, evidence: Evidence) {
  codes = evidence.unlisted_soils.keys().sorted()
  if codes.is_empty() or @has_warned { return }
  @has_warned = true
  var listed = codes.first_items(10).map(code => "{code}").join(", ")
  if codes.size > 10 { listed.add(" and {codes.size - 10} more") }
  fate = if @known_soils.default_code is some(code) { "judged as soil {code}" } else { "unknown" }
  io.print_error("slope-rain: these soils aren't in the table, so their cells are {fate}: {listed}")
}
