// transcriber FILE [--out OUT] [--print]
//
// Edits the conversation in FILE on the terminal, and saves it there as it changes.
import cli
import io
import ./document { Unreadable }
import ./report
import ./session
import ./storage { Storage }

// Transcribes a conversation, keeping overlapping talk aligned.
data Options {
  file: cli.File,
  out: cli.File?,  // where Ctrl-E exports to, in place of FILE's name with .txt, in this folder
  print: Bool,     // print the export, and don't open the editor
}

Options is cli.Cli { file as "FILE", out as "--out OUT" }

fn main() -> u8 {
  options = cli.read<Options>("transcriber") catch e { return cli.report(e) }
  file = options.file
  storage = Storage.open(file.path()) catch e {
    return match e {
      io.Error(problem) => complain("can't read {problem}")
      Unreadable(problem) => complain("{file} isn't a transcript: {problem.reason}")
    }
  }

  if options.print { return print_export(file, storage) }

  ending = session.run(file, options.out, storage) catch e { return complain(e.message) }
  match ending {
    :quit => 0
    :interrupted => 130  // as a shell reports Ctrl-C
  }
}

fn print_export(file: cli.File, storage: Storage) -> u8 {
  if storage.is_new() { return complain("{file} doesn't exist") }
  io.write_stdout(report.full_text(storage.saved)) catch e { return complain("can't print: {e}") }
  0
}

// Returns the exit code.
fn complain(message: LogLine) -> u8 { io.report(1, "transcriber: {message}") }
