// Writes the export to a file. It may replace any file but a conversation.
import cli
import file_details
import io
import ./document { Document }
import ./report
import ./storage { name_of }

// What an export would have replaced.
table Refusal  | what: Str {
  own_file     | "the conversation's own file"
  conversation | "a conversation"
}

// Exports the conversation that's kept in `file`, and returns what to tell the typist.
pub fn save(file: cli.File, out: cli.File?, work: Document) -> Text {
  path: Path = if out is some(chosen) { chosen.path() } else { "./{name_of(file)}.txt" }
  write(path, file.path(), work) catch e {
    return match e {
      Refusal(refusal) => "Not exported, since that would replace {refusal.what}."
      io.Error(problem) => "Not exported: {problem}"
    }
  }

  "Exported to {path.display()}"
}

// A file that can't be read may be a conversation, so that fails too.
fn write(path: Path, own_file: Path, work: Document) {
  // This goes by the names, since the conversation may not have been saved yet.
  if io.is_within(destination(path), destination(own_file)) { fail Refusal.own_file }

  text = report.full_text(work)

  // Reading a device or a pipe might never end.
  if io.stat(path) is some(found) and found.kind is not :file { return io.save(path, text) }

  // An update takes turns with another editor's save, so none can slip in after the check.
  io.update(path, wait: 1s, f: found => {
    if found is some(bytes) { refuse_conversation(bytes) }
    copy text.bytes
  }) catch io.Error { reason: :invalid, .. } {
    // A file can't be updated by a name such as /dev/fd/3.
    refuse_conversation(io.read(path))
    io.save(path, text)
  }
}

// Where a save would go, even by a link to a file that isn't there yet. If the link can't be
// followed, as when its drive has gone, a save wouldn't follow it either.
fn destination(path: Path) -> Path {
  file_details.resolve_link(path) catch _ { path }
}

// A file is a conversation if it would open as one.
fn refuse_conversation(bytes: [u8]) {
  _ = Document.decode(bytes) catch _ { return }
  fail Refusal.conversation
}
