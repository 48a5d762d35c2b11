// The last save before the program ends. Work that can't be saved then gets a file of its own.
import cli
import io
import ./document { Document }
import ./storage { Storage, name_of }

// `rescued_to` is none if the working folder couldn't be written either.
pub data NotSaved { reason: LogLine, rescued_to: Text? }

pub fn save_or_rescue(edit storage: Storage, file: cli.File, work: Document) {
  storage.save(file.path(), work) catch e {
    rescued_to: Text? = save_copy(file, work) catch _ { none }
    fail NotSaved { reason: "{e}", rescued_to }
  }
}

// Returns the name of the new file, which is in the working folder.
fn save_copy(file: cli.File, work: Document) -> Text {
  contents = work.encode()
  time = Clock.now().seconds()
  var stem: Text = name_of(file), number = 1
  loop {
    name = "{stem}.rescued-{time}" + if number > 1 { "-{number}" } else { "" }
    io.save_new("./{name}", contents) catch e {
      match e.reason {
        :exists => number += 1
        // The name is too long for this disk.
        :invalid if not stem.is_empty() => _ = stem.pop()
        else => fail e
      }

      continue
    }

    return name
  }
}
