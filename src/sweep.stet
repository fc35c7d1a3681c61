// Goes through a study a strip at a time, on all cores.
import cores
import io
import ./fit { Fit }
import ./ground { Ground }
import ./layer { Code }
import ./map_grids { Page }
import ./mistakes { Signs }
import ./outputs { Drafts }
import ./ranking { Pile }
import ./sites { Cutter, Piece, Sites }
import ./soils { Assumption, Both }
import ./strip_reader { Reader }
import ./strips { Plan, Strip }
import ./study { Study }
import ./surroundings { Surroundings }
import ./tiles { Tiles }
import ./turns { Rota, Turns, in_turn }

// How the strips so far compare with past slides, what the soil table lacks, and whether a grid
// looks mistaken.
pub data Evidence {
  fits: Both<Fit> = Both { weak: Fit(), strong: Fit() },
  unlisted_soils: Set<Code> = Set(),
  signs: Signs = Signs {},
}

// All that's kept of the strips.
pub data Totals { evidence: Evidence, tiles: Tiles, piles: List<Pile> }

locked port Scores = Scorer

port type Scorer { evidence: Evidence = Evidence {} }

internal fn Scorer.add(edit self, fits: Both<Fit>, unlisted_soils: Set<Code>, signs: Signs) {
  @evidence.fits.weak.merge(fits.weak)
  @evidence.fits.strong.merge(fits.strong)
  @evidence.unlisted_soils.add_all(unlisted_soils)
  @evidence.signs.merge(signs)
}

internal fn Scorer.finish(edit self) -> Evidence { replace(edit @evidence, Evidence {}) }

locked port Places = Mapper

port type Mapper { assumption: Assumption, tiles: Tiles, judge: Judge }

// What's known so far of each kind of site.
type Judge = blocks(Sites) | paths(Sites) | paths_within(Surroundings)

internal fn Mapper.add(edit self, strip: Strip, here: Ground, pieces: [Piece]) {
  @tiles.add(strip, here.solved.under(@assumption).bands, here.slides, here.paths)
  match edit @judge {
    :blocks(found) => found.add_blocks(pieces)
    :paths(found) => found.add_paths(strip, here)
    :paths_within(found) => found.add(strip, here)
  }
}

internal fn Mapper.finish(edit self) -> (Tiles, List<Pile>) {
  piles = match edit @judge {
    :blocks(found) | :paths(found) => found.finish()
    :paths_within(found) => found.finish()
  }

  (@tiles, piles)
}

// Solves the first `count` strips, just for their evidence.
pub fn scout(inputs: Study, count: Size) -> Evidence {
  with Turns = Rota(inputs.sizes.polls), Scores = Scorer {} {
    cores.each(min(cores.count(), count), _ => each_strip(inputs, count, (_, _) => {}))
    Scores.finish()
  }
}

// Solves every strip, and writes the two grids under one assumption.
pub fn map(inputs: Study, assumption: Assumption, drafts: Drafts) -> Totals {
  whole = inputs.plan.frame
  judge: Judge = match inputs.site_kind {
    :blocks(_) => :blocks(Sites(assumption))
    :paths => :paths(Sites(assumption))
    :paths_within(within) => :paths_within(Surroundings(whole, assumption, within))
  }

  mapper = Mapper { assumption, tiles: Tiles(whole), judge }
  with Turns = Rota(inputs.sizes.polls), Scores = Scorer {}, Places = mapper {
    cores.each(min(cores.count(), inputs.plan.count()), _ => map_strips(inputs, assumption, drafts))
    (tiles, piles) = Places.finish()
    Totals { evidence: Scores.finish(), tiles, piles }
  }
}

fn map_strips(inputs: Study, assumption: Assumption, drafts: Drafts) {
  plan = inputs.plan
  var page = Page(plan), cutter = Cutter(plan.frame, assumption)
  each_strip(inputs, plan.count(), (strip, here) => {
    solved = here.solved.under(assumption)
    page.spell_bands(strip, solved.bands)
    in_turn(:bands, strip.number, offset => drafts.bands.write_at(offset, page.text()))
    page.spell_rain(strip, solved.cells)
    in_turn(:rain, strip.number, offset => drafts.rain.write_at(offset, page.text()))

    if inputs.site_kind is :blocks(side) { cutter.cut(strip, here, side) }
    in_turn(:places, strip.number, _ => {
      Places.add(strip, here, cutter.pieces)
      0
    })

    // Little is then left for the last sync. This core holds up no other, as it's between strips.
    if Turns.start_sync(strip.number) {
      drafts.sync_grids()
      Turns.end_sync()
    }
  })
}

// Reads, solves and scores the strips that this core is dealt.
fn each_strip<E>(inputs: Study, count: Size, visit: fn(Strip, Ground) fails E | io.Error) {
  var here = Ground(inputs.plan), reader = Reader(inputs)
  loop {
    number = Turns.deal()
    if number >= count { return }
    strip = inputs.plan.strip(number)
    reader.read(inputs, strip, edit here)
    fits = here.solve(strip, inputs.soils)
    signs = Signs.of(here.terrain.slopes[..strip.cell_count()], here.paths)
    Scores.add(fits, here.unlisted_soils, signs)
    visit(strip, here)
  }
}
