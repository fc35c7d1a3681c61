// Mistakes in an export that no one cell shows, and that would make a hillside look safe.
import ./command_line { Options }
import ./invalid { in_file }

// No slope in radians reaches this, and any hillside's steepest slope in degrees does.
const least_degrees: F32 = 2.0

// What the strips so far have shown. A missing slope is NaN, and shows nothing.
pub data Signs { has_tilt: Bool = false, has_degrees: Bool = false }

spec fn Signs.are_of_slopes(self, slopes: [F32]) -> Bool {
  @has_tilt == (any slope in slopes { slope > 0.0 })
    and @has_degrees == (any slope in slopes { slope >= 2.0 })
}

pub simd fn Signs.of(slopes: [F32]) -> Signs {
  claim result.are_of_slopes(slopes)

  has_tilt = slopes.any(slope => slope > 0.0)
  Signs { has_tilt, has_degrees: has_tilt and slopes.any(slope => slope >= least_degrees) }
}

pub fn Signs.merge(edit self, other: Signs) {
  claim every earlier: [F32], later: [F32] {
    if (old self).are_of_slopes(earlier) and other.are_of_slopes(later) {
      @are_of_slopes(earlier + later)
    }
  }

  @has_tilt = @has_tilt or other.has_tilt
  @has_degrees = @has_degrees or other.has_degrees
}

// Whether the steepest slope is above 0 and under 2.
spec fn are_in_radians(slopes: [F32]) -> Bool {
  (any slope in slopes { slope > 0.0 }) and every slope in slopes { slope.is_nan() or slope < 2.0 }
}

// The signs have to be those of the whole study.
pub fn refuse(signs: Signs, options: Options) {
  claim every slopes: [F32] {
    if signs.are_of_slopes(slopes) { fails == are_in_radians(slopes) }
  }

  if signs.has_tilt and not signs.has_degrees {
    fail in_file(
      options.slope,
      "its steepest slope is under 2: check for radians, since slopes must be in degrees",
    )
  }
}
