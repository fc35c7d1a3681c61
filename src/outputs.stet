// Saves a run's results in the output folder.
import file_changes { SaveOptions }
import io
import system { FileId, OpenFile }
import ./command_line { Options }
import ./invalid { Invalid }

table Output | file_name: Str {
  bands      | "bands.asc"
  rain       | "rain.asc"
  picture    | "map.png"
  list       | "inspect.csv"
  report     | "report.txt"  // This is saved last, so a folder that has it is complete.
}

pub fn refuse_to_replace_inputs(options: Options) {
  for output in Output.all {
    for input in options.inputs() {
      if io.is_same_file(input.path(), "{options.out.path()}/{output.file_name}") {
        fail Invalid {
          message: "{input.text()}: the results would replace it: choose another --out",
        }
      }
    }
  }
}

// Removes an earlier run's results. If this run is cut short, no older map may be left beside its
// list.
pub fn clear(folder: io.Folder) {
  for output in reverse Output.all { folder.remove(output.file_name) }
}

// A result that doesn't have its name yet. Any core may write to it.
pub type Draft { file: FileId, name: Text }

pub data Drafts { bands: Draft, rain: Draft, picture: Draft, list: Draft }

// Returns the offset after what it wrote.
pub fn Draft.write_at(self, offset: Size, bytes: [u8]) -> Size {
  OpenFile.write_at(@file, offset, bytes) catch reason { fail io.Error { path: @name, reason } }
  offset + bytes.size
}

// Has `fill` write the drafts and return the report, and then saves them all.
pub fn with_drafts<E>(folder: io.Folder, fill: fn(Drafts) -> Text fails E | io.Error) -> Text {
  report = with_draft(folder, :list, list => with_draft(folder, :picture, picture => {
    with_draft(folder, :rain, rain => with_draft(folder, :bands, bands => {
      fill(Drafts { bands, rain, picture, list })
    }))
  }))

  folder.save(Output.report.file_name, report)
  report
}

fn with_draft<E>(
  folder: io.Folder,
  output: Output,
  fill: fn(Draft) -> Text fails E | io.Error,
) -> Text {
  options = SaveOptions { mode: 0o666, overwrite: :anything }
  file_changes.with_uncommitted_file_in(folder, output.file_name, options, pending => {
    report = fill(Draft { file: pending.file, name: folder.name_of(output.file_name) })
    pending.commit()
    report
  })
}
