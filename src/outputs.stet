// Saves a run's results in the output folder.
import file_changes { SaveOptions }
import file_details
import io
import system { FileId, OpenFile }
import ./command_line { Options }
import ./invalid { Invalid }

pub table Output | file_name: Str {
  bands          | "bands.asc"
  rain           | "rain.asc"
  picture        | "map.png"
  list           | "inspect.csv"
  report         | "report.txt"  // This is saved last, so a folder that has it is complete.
}

pub fn refuse_to_replace_inputs(options: Options) {
  for output in Output.all {
    for input in options.inputs() {
      if io.is_same_file(input.path(), "{options.out.path()}/{output.file_name}") {
        fail Invalid {
          message: "{input.text()}: the results would replace it: choose another --out",
        }
      }
    }
  }
}

// Makes the folder if it's missing, and keeps other runs out of it while `save` runs.
pub fn with_folder<E>(path: Path, save: fn(io.Folder) -> Text fails E | io.Error) -> Text {
  loop {
    // A run that's refused may remove an empty folder, even while this one is waiting for it.
    io.make_folders(path)
    folder = io.Folder.open_to_edit(path) catch io.Error { reason: :missing, .. } { continue }
    _lock = folder.lock()
    if io.stat(path) is some(named) and folder.stat() is some(held) and named.is_same_file(held) {
      return save(folder)
    }
  }
}

// Like `with_folder`, for inputs that may yet be refused, which mustn't leave a new folder behind.
// The program may not remove the folders above this one, so before it makes those, it has the
// inputs checked. Both functions are passed `context`, as they couldn't otherwise share it.
pub fn with_trial_folder<C: Any, E>(
  path: Path,
  edit context: C,
  check_inputs: fn(C) fails E | io.Error,
  save: fn(edit C, io.Folder) -> Text fails E | io.Error,
) -> Text {
  var is_new = true
  file_details.make_folder(path, 0o777, durable: false) catch e {
    is_new = e.reason is :missing
    if e.reason is not :exists { check_inputs(context) }
  }

  with_folder(path, folder => save(edit context, folder) catch e {
    if is_new { _ = io.remove_folder_if_empty(path) }
    fail e
  })
}

// Removes an earlier run's results. If this run is cut short, no older map may be left beside its
// list.
pub fn clear(folder: io.Folder) {
  for output in reverse Output.all { remove(folder, output) }
}

pub fn remove(folder: io.Folder, output: Output) { folder.remove(output.file_name) }

// A result that doesn't have its name yet. Any core may write to it.
pub type Draft { file: FileId, name: Text }

pub data Drafts { bands: Draft, rain: Draft, picture: Draft, list: Draft }

// Returns the offset after what it wrote.
pub fn Draft.write_at(self, offset: Size, bytes: [u8]) -> Size {
  OpenFile.write_at(@file, offset, bytes) catch reason { fail io.Error { path: @name, reason } }
  offset + bytes.size
}

// Waits for the disk to have what's been written so far.
pub fn Draft.sync(self) {
  OpenFile.sync(@file) catch reason { fail io.Error { path: @name, reason } }
}

pub fn Drafts.sync_grids(self) {
  @bands.sync()
  @rain.sync()
}

// Has `fill` write the drafts and return the report, and then saves them all.
pub fn with_drafts<E>(folder: io.Folder, fill: fn(Drafts) -> Text fails E | io.Error) -> Text {
  report = with_draft(folder, :list, list => with_draft(folder, :picture, picture => {
    with_draft(folder, :rain, rain => with_draft(folder, :bands, bands => {
      fill(Drafts { bands, rain, picture, list })
    }))
  }))

  folder.save(Output.report.file_name, report)
  report
}

fn with_draft<E>(
  folder: io.Folder,
  output: Output,
  fill: fn(Draft) -> Text fails E | io.Error,
) -> Text {
  options = SaveOptions { mode: 0o666, overwrite: :anything }
  file_changes.with_uncommitted_file_in(folder, output.file_name, options, pending => {
    report = fill(Draft { file: pending.file, name: folder.name_of(output.file_name) })
    pending.commit()
    report
  })
}
