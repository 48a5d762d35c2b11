// Reads and saves the conversation's file.
import cli
import io
import ./document { Document }

// Someone else has written to the file, so saving would erase their work.
pub data ChangedElsewhere {}

ChangedElsewhere is Shown {
  fn text(self) -> LogLine { "another program has changed the file" }
}

pub type Storage {
  pub readonly saved: Document,
  // The file's bytes when they were last seen, or none if it was missing.
  seen: Frozen<List<u8>>?,
  // What a failed save was writing, which may have reached the file anyway.
  in_doubt: Frozen<List<u8>>? = none,
}

// A file that isn't there yet stands for a new conversation.
pub fn Storage.open(path: Path) -> Storage {
  bytes = io.read(path) catch io.Error { reason: :missing, .. } {
    return Storage { saved: Document.new(), seen: none }
  }

  Storage { saved: Document.decode(bytes), seen: Frozen.of(bytes) }
}

pub fn Storage.is_new(self) -> Bool { @seen is none }

pub fn Storage.holds(self, document: Document) -> Bool { @saved == document and @in_doubt is none }

pub fn Storage.save(edit self, path: Path, document: Document) {
  claim if succeeds { @holds(document) }

  if @holds(document) { return }

  contents = Frozen.of(document.encode().into_bytes())
  io.update(path, wait: 1s, f: found => {
    if found is some(bytes) and not is_same(@seen, bytes) {
      if not is_same(@in_doubt, bytes) { fail ChangedElsewhere {} }
      @seen = @in_doubt
    }

    @in_doubt = contents
    copy contents.value
  })

  self = Storage { saved: document, seen: contents }
}

fn is_same(known: Frozen<List<u8>>?, bytes: [u8]) -> Bool {
  known is some(contents) and contents.value == bytes
}

// The file's name without its folder, which exports and rescues are named after.
pub fn name_of(file: cli.File) -> Str {
  (whole, last) = file.text().cut_last('/')
  last else whole
}
