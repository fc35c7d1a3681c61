import cli

// An input that can't be used. The message tells the user what's wrong with it.
pub data Invalid { message: Text }

pub fn in_file(file: cli.File, message: Str) -> Invalid {
  Invalid { message: "{file.text()}: {message}" }
}
