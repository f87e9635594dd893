// Reads and saves the answers that the teacher has dismissed.
import io
import json
import ../dismissal { Dismissals }
import ./storage { Loaded, Trouble, decode, longest_wait, read_saved }

const file_name = "dismissed.json"

pub fn load_dismissals(folder: Path) -> Loaded<Dismissals> {
  saved = read_saved<Dismissals>("{folder}/{file_name}", file_name) catch e {
    return Loaded { value: Dismissals.new(), problem: "Your dismissals can't be read. {e.message}" }
  }

  Loaded { value: saved else Dismissals.new() }
}

// Changes the dismissals as they are on disk now, since another terminal may have changed them.
pub fn update_dismissals(folder: Path, change: readonly fn(edit Dismissals)) -> Dismissals {
  var changed = Dismissals.new()
  io.update("{folder}/{file_name}", wait: longest_wait, contents => {
    changed = decode<Dismissals>(file_name, contents) else Dismissals.new()
    change(edit changed)
    json.encode(changed).into_bytes()
  }) catch io.Error(e) {
    fail Trouble { message: e.unquoted() }
  }

  changed
}
