// The modules in this folder read and save a course's files, which several terminals can share.
// This one has what they all need.
import io
import json { Json }

// How long to wait for another terminal that's saving a file.
pub const longest_wait = 10s

pub data Trouble { message: Text }

// Work goes on without the history or the dismissals, if their file gives trouble. `value` is what
// there is to go on with, and `problem` is what to tell the teacher.
pub data Loaded<T> { value: T, problem: Text? = none }

// Reads a file that the program saves. Returns none only if it's missing, so that a damaged one is
// never taken for a fresh start. `name` is what to call it in a message.
pub fn read_saved<T: Json + Owned>(path: Path, name: Str) -> T? {
  contents = io.read(path) catch e {
    if e.reason is :missing { return none }
    fail Trouble { message: e.unquoted() }
  }

  decode<T>(name, contents)
}

// `contents` is none for a file that's missing.
pub fn decode<T: Json + Owned>(name: Str, contents: [u8]?) -> T? {
  json.decode_saved<T>(try contents) catch e { fail Trouble { message: "{name} is damaged: {e}" } }
}

pub fn names_ending(folder: Path, extension: Str) -> List<Text> {
  io.list_names(folder)
    .filter(name => name.lower_ascii().ends_with(extension) and not name.starts_with("."))
}
