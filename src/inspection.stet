// The ranked inspection list.
import io
import ./frame { Frame, Side }
import ./sites { Site }
import ./soils { Assumption }
import ./study { Study }
import ./threshold { Threshold }

const headings = "class,weak_class,weak_mm_day,strong_class,strong_mm_day,"
  + "easting,northing,cells,cells_in_worst_band,unknown_cells,past_slide_cells"

// Returns every path, or without paths, every block that isn't known to be stable throughout.
pub fn list(loaded: Study, assumption: Assumption, block_side: Side) -> List<Site> {
  var found = if loaded.paths is some(codes) {
    sites.paths(loaded, codes)
  } else {
    var blocks = sites.blocks(loaded, block_side)
    blocks.retain(Site.needs_inspection)
    blocks
  }

  sites.rank(edit found, assumption)
  found
}

pub fn write(loaded: Study, ranked: [Site], assumption: Assumption, add: fn([u8]) fails io.Error) {
  add("rank,{if loaded.paths is none { "block" } else { "path" }},{headings}\n")
  for at, site in ranked { add(row(at + 1, site, assumption, loaded.frame)) }
}

fn row(rank: Int, site: Site, assumption: Assumption, whole: Frame) -> Text {
  worst = site.worst.under(assumption)
  (easting, northing) = whole.center(site.worst_cell(assumption))
  "{rank},{site.id},{worst.threshold.class().name},"
    + "{class_and_rain(site.worst.weak.threshold)},{class_and_rain(site.worst.strong.threshold)},"
    + "{easting.to_fixed(2)},{northing.to_fixed(2)},"
    + "{site.cells},{worst.cells_in_band},{worst.unknown_cells},{site.slide_cells}\n"
}

// The rain is rounded down, so that a site never seems to take more than it does.
fn class_and_rain(worst: Threshold) -> Text {
  if not worst.rain.is_finite() { return "{worst.class().name}," }
  "{worst.class().name},{((F64(worst.rain) * 100.0).floor() / 100.0).to_fixed(2)}"
}
