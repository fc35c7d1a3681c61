import cli
import io
import system
import ./command_line { Options }
import ./fit { Fit }
import ./inspection
import ./invalid { Invalid }
import ./outputs
import ./report
import ./soils { Both }
import ./study { Study }

fn run(options: Options) {
  outputs.refuse_to_replace_inputs(options)
  loaded = study.load(options)
  warn_of_unlisted_soils(loaded)
  fits = Both {
    weak: Fit(loaded.solved.weak, loaded.slides),
    strong: Fit(loaded.solved.strong, loaded.slides),
  }

  choice = fit.choose(Both { weak: fits.weak.score(), strong: fits.strong.score() }, options.assume)
  ranked = inspection.list(loaded, choice.assumption, options.block)
  summary = report.text(fits, choice)
  outputs.save(options.out.path(), loaded, choice.assumption, ranked, summary)
  io.write_stdout(summary)
}

fn warn_of_unlisted_soils(loaded: Study) {
  codes = loaded.unlisted_soils.keys().sorted()
  if codes.is_empty() { return }
  var listed = codes.first_items(10).map(code => "{code}").join(", ")
  if codes.size > 10 { listed.add(" and {codes.size - 10} more") }
  io.print_error(
    "slope-rain: these soils aren't in the table, so their cells are unknown: {listed}"
  )
}

fn main() -> u8 {
  options = cli.read<Options>("slope-rain") catch e { return cli.report(e) }
  run(options) catch failure {
    return match failure {
      Invalid(e) => io.report(1, "slope-rain: {system.unquoted_line(e.message)}")
      io.Error(e) => io.report(1, "slope-rain: {system.unquoted_line(e.unquoted())}")
    }
  }

  0
}
