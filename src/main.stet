import cli
import io
import system
import ./analysis
import ./command_line { Options }
import ./invalid { Invalid }

fn main() -> u8 {
  options = cli.read<Options>("slope-rain") catch e { return cli.report(e) }
  io.write_stdout(analysis.run(options)) catch failure {
    return match failure {
      Invalid(e) => io.report(1, "slope-rain: {system.unquoted_line(e.message)}")
      io.Error(e) => io.report(1, "slope-rain: {system.unquoted_line(e.unquoted())}")
    }
  }

  0
}
