// Notices a grid that's rewritten during a run, by its size and its time of change.
//
// It keeps each file open, so one that's replaced by renaming is still whole, and hasn't changed.
import cli
import io
import ./command_line { Options }
import ./invalid { in_file }

type Watched { named: cli.File, file: io.File, first: io.Stat }

pub type Watch { files: List<Watched> = [] }

// Starts on every grid now. A write that began before a grid's turn could last into its reading.
pub fn Watch.new(options: Options) -> Watch {
  var watch = Watch {}
  for (_, named) in options.grids() { _ = watch.add(named) }
  watch
}

// Returns the file that has this name now, and watches it. Returns none if there's no such file, or
// it's something else, such as a pipe.
pub fn Watch.open(edit self, named: cli.File) -> edit io.File? fails io.Error {
  at = try @add(named)
  @files[at].file
}

// Returns the file's position.
fn Watch.add(edit self, named: cli.File) -> Size? {
  now = try io.stat(named.path())
  if now.kind is not :file { return none }
  if @files.find_where(watched => watched.first.is_same_file(now)) is some(at) { return at }

  file = io.open(named.path())
  first = file.stat()
  @files.push(Watched { named, file, first })
  @files.size - 1
}

pub fn Watch.refuse_changes(self) {
  for watched in @files {
    now = watched.file.stat()
    if now.size != watched.first.size or now.modified != watched.first.modified {
      fail in_file(watched.named, "it changed during the run")
    }
  }
}

// Once all of the cells are in memory, their files may change.
pub fn Watch.stop(edit self) { @files.clear() }
