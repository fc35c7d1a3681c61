// Mistakes in an export that no one cell shows, and that would make a hillside look safe.
import ./command_line { Options }
import ./invalid { in_file }
import ./layer { Code }
import ./runs { Run }

// No slope in radians reaches this, and any hillside's steepest slope in degrees does.
const least_degrees: F32 = 2.0

// What the strips so far have shown. A missing slope is NaN, and shows nothing.
pub data Signs { has_tilt: Bool = false, has_degrees: Bool = false, has_path: Bool = false }

spec fn Signs.are_of(self, slopes: [F32], paths: [Run<Code>]) -> Bool {
  @has_tilt == (any slope in slopes { slope > 0.0 })
    and @has_degrees == (any slope in slopes { slope >= 2.0 })
    and @has_path == not have_no_path(paths)
}

pub simd fn Signs.of(slopes: [F32], paths: [Run<Code>]) -> Signs {
  claim result.are_of(slopes, paths)

  has_tilt = slopes.any(slope => slope > 0.0)
  Signs {
    has_tilt,
    has_degrees: has_tilt and slopes.any(slope => slope >= least_degrees),
    has_path: paths.any(run => layer.is_path(run.value)),
  }
}

pub fn Signs.merge(edit self, other: Signs) {
  claim every slopes: [F32], paths: [Run<Code>], more_slopes: [F32], more_paths: [Run<Code>] {
    if (old self).are_of(slopes, paths) and other.are_of(more_slopes, more_paths) {
      @are_of(slopes + more_slopes, paths + more_paths)
    }
  }

  @has_tilt = @has_tilt or other.has_tilt
  @has_degrees = @has_degrees or other.has_degrees
  @has_path = @has_path or other.has_path
}

// Whether the steepest slope is above 0 and under 2.
spec fn are_in_radians(slopes: [F32]) -> Bool {
  (any slope in slopes { slope > 0.0 }) and every slope in slopes { slope.is_nan() or slope < 2.0 }
}

spec fn have_no_path(paths: [Run<Code>]) -> Bool {
  every run in paths { run.value == 0 or run.value == layer.no_code }
}

// The signs have to be those of the whole study.
pub fn refuse(signs: Signs, options: Options) {
  claim every slopes: [F32], paths: [Run<Code>] {
    if signs.are_of(slopes, paths) {
      fails == (are_in_radians(slopes) or (options.paths is not none and have_no_path(paths)))
    }
  }

  if signs.has_tilt and not signs.has_degrees {
    fail in_file(
      options.slope,
      "its steepest slope is under 2: check for radians, since slopes must be in degrees",
    )
  }

  if options.paths is some(file) and not signs.has_path {
    fail in_file(file, "it has no path, as every cell is 0 or missing")
  }
}
