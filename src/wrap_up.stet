// What's left to do once every strip is mapped. Each job takes a few milliseconds, so they all run
// at once, and those that mostly wait for the disk get threads of their own.
import cores
import io
import ./inspection
import ./outputs { Drafts }
import ./picture
import ./png
import ./ranking { Pile }
import ./soils { Assumption }
import ./study { Study }
import ./sweep { Totals }
import ./turns { Rota, Turns, in_turn }

const batches_per_sync = 48

type Chore = sync_grids | remove_rain | remove_the_rest

// Removes the folder's earlier results, and writes the picture and the list.
pub fn run(
  folder: io.Folder,
  drafts: Drafts,
  inputs: Study,
  totals: Totals,
  assumption: Assumption,
) {
  whole = inputs.plan.frame
  batches = ranking.in_batches(totals.piles, inputs.sizes.batch_rows)
  outputs.remove(folder, :report)
  start = drafts.list.write_at(0, inspection.headings(inputs.site_kind))
  workers = min(min(cores.count(), batches.size + 1), cores.most_threads - Chore.all.size)
  with Turns = Rota(inputs.sizes.polls) {
    cores.each(workers + Chore.all.size, core => {
      if core >= workers { return do_chore(Chore.all[core - workers], folder, drafts) }
      if core == 0 {
        top = ranking.top(totals.piles, picture.marked_sites)
        (metres, default_code) = (inputs.site_kind.reach_metres(), inputs.soils.default_code)
        drawn = picture.draw(whole, totals.tiles, assumption, top, metres, default_code)
        _ = drafts.picture.write_at(0, png.encode(drawn, picture.palette))
      }

      var rows = inspection.Rows()
      loop {
        number = Turns.deal()
        (first, end) = batches.get(number) else return
        rows.spell(totals.piles[first..end], assumption, whole)
        in_turn(:list, number, offset => drafts.list.write_at(max(offset, start), rows.text()))
        if (number + 1) % batches_per_sync == 0 { drafts.list.sync() }
      }
    })
  }
}

// rain.asc is the largest, and takes as long to remove as the others do.
fn do_chore(chore: Chore, folder: io.Folder, drafts: Drafts) {
  match chore {
    :sync_grids => drafts.sync_grids()
    :remove_rain => outputs.remove(folder, :rain)
    :remove_the_rest => for output in [outputs.Output.list, :picture, :bands] {
      outputs.remove(folder, output)
    }
  }
}
