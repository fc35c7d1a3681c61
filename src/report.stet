// The tables that compare the two assumptions with past slides, and count the paths.
import ./fit { Choice, Fit }
import ./layer { Code }
import ./ranking { Pile }
import ./soils { Assumption, Both }
import ./study { Study }
import ./sweep { Totals }
import ./threshold { Band, band_count }

pub fn text(inputs: Study, totals: Totals, choice: Choice) -> Text {
  fits = totals.evidence.fits
  var report = of_fits(fits, choice)
  if inputs.soils.default_code is some(code) { report.add(of_default_soil(code, fits)) }
  if inputs.site_kind.reach_metres() is some(metres) { report.add(of_paths(totals.piles, metres)) }
  report
}

pub fn of_fits(fits: Both<Fit>, choice: Choice) -> Text {
  var report = ""
  for assumption in Assumption.all { report.add(section(assumption, fits.under(assumption))) }
  report + "The map and the list use {choice.assumption.name} soil, {choice.reason.text}.\n"
}

fn of_default_soil(code: Code, fits: Both<Fit>) -> Text {
  judged = "Cells with no soil from the table are judged as soil {code}.\n"
  (weak, strong) = (fits.weak.stable_gap_count(), fits.strong.stable_gap_count())
  if weak == 0 and strong == 0 { return judged }
  judged
    + "Those it calls stable count so in the fit, but are shown as unknown: "
    + "{weak} under weak soil, {strong} under strong.\n"
}

// The end of the report, if the paths were judged by the ground within reach.
fn of_paths(piles: [Pile], metres: F64) -> Text {
  var under = [0; band_count], within = [0; band_count]
  for pile in piles {
    for entry in pile.ranked() {
      :within_reach(beside) = entry.location else panic("every path was judged with the reach")
      under[beside.under.band().number()] += 1
      within[entry.worst.band().number()] += 1
    }
  }

  var lines = "\n" + line("paths", ["under path", "within reach"])
  for at, band in Band.all {
    lines.add(line("  {band.label}", ["{under[at]}", "{within[at]}"]))
  }

  lines + "The list ranks paths by the ground within {metres.to_fixed(2)} m.\n"
}

fn section(assumption: Assumption, tested: Fit) -> Text {
  var lines =
    line("{assumption.name} soil", ["cells", "slide cells", "slides caught", "false alarms"])
  var caught = 0, false_alarms = 0
  for band in Band.all {
    var columns: List<Text> = ["{tested.cells_in(band)}", "{tested.count(band, :slide)}"]
    if band.class is :always_unstable | :rain_dependent {
      caught += tested.count(band, :slide)
      false_alarms += tested.count(band, :no_slide)
      columns.push(percent(caught, tested.known_count(:slide)))
      columns.push(percent(false_alarms, tested.known_count(:no_slide)))
    }

    lines.add(line("  {band.label}", columns))
  }

  lines + "  fit (AUC): {verdict(tested)}\n\n"
}

fn verdict(tested: Fit) -> Text {
  if tested.score() is some(score) {
    remark = if score <= fit.chance { ", which is no better than chance" } else { "" }
    return score.to_fixed(3) + remark
  }

  if tested.known_count(:slide) == 0 { return "not tested, as no slide is on known ground" }
  "not tested, as no known ground is marked 0 for no slide"
}

fn line(label: Str, columns: [Text]) -> Text {
  label.pad_end(17) + columns.map(column => column.pad_start(15)).join("") + "\n"
}

fn percent(part: Int, whole: Int) -> Text {
  if whole == 0 { "-" } else { "{(100.0 * F64(part) / F64(whole)).to_fixed(1)}%" }
}
