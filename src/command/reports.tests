// Lays out the report that a test expects, from each cell's band and the two fits. It uses none of
// the program's code, so that a slip there can't reach both sides of a test.
//
// Bands are written as in bands.asc: 1 is always unstable, 2 to 7 need more and more rain, and 8 is
// always stable. ? is unknown, and s is a gap in the soil map that the default calls stable.
import ./samples { Sample, every_class }

const band_labels: List<(Text, Text)> = [
  ("1", "always unstable"),
  ("2", "0-10 mm/day"),
  ("3", "10-25 mm/day"),
  ("4", "25-50 mm/day"),
  ("5", "50-100 mm/day"),
  ("6", "100-200 mm/day"),
  ("7", "over 200 mm/day"),
  ("?", "unknown"),
  ("8", "always stable"),
]

pub const fits_better = "which fits past slides better"
pub const cautious = "to be cautious, since past slides don't favor either"
pub const no_better = "which is no better than chance"
pub const no_slide_known = "not tested, as no slide is on known ground"

// What one assumption makes of a study.
pub data Outcome { bands: Text, fit: Text }

pub data Report { weak: Outcome, strong: Outcome, mapped: Text, default_soil: Int? = none }

pub fn Report.text(self, sample: Sample) -> Text {
  var text = @weak.section("weak", sample) + @strong.section("strong", sample)
  text.add("The map and the list use {@mapped}.\n")
  code = @default_soil else return text
  text.add("Cells with no soil from the table are judged as soil {code}.\n")

  (weak, strong) = (@weak.bands.count("s"), @strong.bands.count("s"))
  if weak + strong > 0 {
    text.add("Those it calls stable count so in the fit, but are shown as unknown: ")
    text.add("{weak} under weak soil, {strong} under strong.\n")
  }

  text
}

// The end of a report with a reach, from each path's worst band underneath and within reach.
pub fn paths_table(under: Str, within: Str, metres: Str) -> Text {
  var text = "\npaths                 under path   within reach\n"
  for (band, label) in band_labels {
    text.add(line(label, ["{under.count(band)}", "{within.count(band)}"]))
  }

  text + "The list ranks paths by the ground within {metres} m.\n"
}

fn Outcome.section(self, assumption: Str, sample: Sample) -> Text {
  (bands, surveys) = (@bands.words().list(), sample.slides.words().list())
  if bands.size != surveys.size { panic("each cell needs a band") }
  var slid = List<Text>(), stood = List<Text>()
  for at, survey in surveys {
    match survey {
      "-9999" => {}
      "0" => stood.push(bands[at])
      else => slid.push(bands[at])
    }
  }

  var text = "{assumption} soil".pad_end(17)
    + "          cells    slide cells  slides caught   false alarms\n"
  for (band, label) in band_labels {
    var columns: List<Text> = [
      "{bands.count(cell => is_shown_in(cell, band))}",
      "{slid.count(cell => is_shown_in(cell, band))}",
    ]

    if band is not "?" | "8" { columns.extend([share(slid, band), share(stood, band)]) }
    text.add(line(label, columns))
  }

  text + "  fit (AUC): {@fit}\n\n"
}

fn is_shown_in(cell: Str, band: Str) -> Bool { cell == band or (cell == "s" and band == "?") }

// The share of the known cells that are in this band, or a more urgent one.
fn share(cells: [Text], band: Str) -> Text {
  known = cells.count(cell => cell != "?")
  failing = cells.count(cell => cell is not "?" | "s" and cell <= band)
  if known == 0 { "-" } else { "{(F64(100 * failing) / F64(known)).to_fixed(1)}%" }
}

fn line(label: Str, columns: [Text]) -> Text {
  "  {label.pad_end(15)}{columns.map(column => column.pad_start(15)).join("")}\n"
}

// One report in full, to show the layout.
pub const every_class_report = """
  weak soil                  cells    slide cells  slides caught   false alarms
    always unstable              1              1          50.0%           0.0%
    0-10 mm/day                  0              0          50.0%           0.0%
    10-25 mm/day                 1              1         100.0%           0.0%
    25-50 mm/day                 0              0         100.0%           0.0%
    50-100 mm/day                0              0         100.0%           0.0%
    100-200 mm/day               1              0         100.0%          50.0%
    over 200 mm/day              0              0         100.0%          50.0%
    unknown                      2              1
    always stable                1              0
    fit (AUC): 1.000

  strong soil                cells    slide cells  slides caught   false alarms
    always unstable              1              1          50.0%           0.0%
    0-10 mm/day                  0              0          50.0%           0.0%
    10-25 mm/day                 0              0          50.0%           0.0%
    25-50 mm/day                 0              0          50.0%           0.0%
    50-100 mm/day                0              0          50.0%           0.0%
    100-200 mm/day               0              0          50.0%           0.0%
    over 200 mm/day              0              0          50.0%           0.0%
    unknown                      2              1
    always stable                3              1
    fit (AUC): 0.750

  The map and the list use weak soil, which fits past slides better.

  """

test "a report is laid out from its bands as it's written in full" {
  report = Report {
    weak: Outcome { bands: "8 3 1\n6 ? ?", fit: "1.000" },
    strong: Outcome { bands: "8 8 1\n8 ? ?", fit: "0.750" },
    mapped: "weak soil, {fits_better}",
  }

  expect report.text(every_class) == every_class_report
}
