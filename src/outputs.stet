// Saves a run's results in the output folder.
import io
import ./command_line { Options }
import ./inspection
import ./invalid { Invalid }
import ./map_grids
import ./picture
import ./png
import ./ranking { Pile }
import ./soils { Assumption }
import ./study { Study }

table Output | file_name: Str {
  bands      | "bands.asc"
  rain       | "rain.asc"
  picture    | "map.png"
  list       | "inspect.csv"
  report     | "report.txt"  // This is saved last, so a folder that has it is complete.
}

pub fn refuse_to_replace_inputs(options: Options) {
  for output in Output.all {
    for input in options.inputs() {
      if io.is_same_file(input.path(), "{options.out.path()}/{output.file_name}") {
        fail Invalid {
          message: "{input.text()}: the results would replace it: choose another --out",
        }
      }
    }
  }
}

pub fn save(folder: Path, loaded: Study, assumption: Assumption, ranked: [Pile], report: Str) {
  io.make_folders(folder)
  _lock = io.lock("{folder}/")

  // If this run is cut short, no earlier run's map may be left beside its list.
  for output in reverse Output.all { io.remove("{folder}/{output.file_name}") }

  top = ranking.top(ranked, picture.marked_sites)
  solved = loaded.solved.under(assumption)
  for output in Output.all {
    io.save_with("{folder}/{output.file_name}", add => match output {
      :bands => map_grids.write(:band, loaded.frame, solved, add)
      :rain => map_grids.write(:rain, loaded.frame, solved, add)
      :picture => add(png.encode(picture.draw(loaded, assumption, top), picture.palette))
      :list => inspection.write(loaded, ranked, assumption, add)
      :report => add(report)
    })
  }
}
