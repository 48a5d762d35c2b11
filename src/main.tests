// These tests run the real main on a simulated machine, where waiting takes no time.
import file_details
import tasks
import extra/tui
import server/scenarios {
  HostProcess, becomes_true, main_host, read_file, run_command, start_command, write_file,
}
import ./document { Document }
import ./keys {
  choose_speaker, clear_answer, delete, edit_list, escape, export_key, interrupt, next_overlap,
  quit, rename, right, rule, set_width, show_counts, show_help, to_top, undo,
}
import ./reader { overlaps_in }
import ./samples { saying }
import ./turn { text_of }

const enter_screen = "\x1b[?1049h"

pub fn on_machine(scene: fn()) { scenarios.run(main, autostart: false, scene) }

fn screen(editor: HostProcess) -> Text {
  var pane = tui.Pane.new(80, 24, 0)
  _ = pane.push(editor.terminal_output().bytes)
  pane.frame(0).text()
}

// Types the keys, and waits for the screen to show the text.
pub fn press(editor: HostProcess, keys: Str, expected: Str) {
  editor.type_text(keys)
  expect becomes_true(5s, () => screen(editor).contains(expected))
}

pub fn start(arguments: Str = "talk.json") -> HostProcess {
  editor = start_command(arguments, has_terminal: true)
  press(editor, "", "quit")
  editor
}

pub fn close(editor: HostProcess) -> Int? {
  editor.type_text(quit)
  editor.wait_for_exit(10s)
}

// The turns that a file holds, with a / between them.
pub fn words_in(name: Str) -> Text? {
  saved = Document.decode(try read_file(name)) catch _ { return "(unreadable)" }
  saved.transcript.turns.map(turn => text_of(turn.items)).join("/")
}

pub fn print_talk() -> Text { run_command("talk.json --print").stdout }

pub fn make_link(target: Path, at: Path) {
  file_details.make_symlink(target, at) catch e { panic("can't make the link: {e}") }
}

test "a conversation is there when the typist comes back" with scenarios {
  on_machine(() => {
    first = start()
    press(first, "so [then\r[yes", "RES:    [yes")
    expect close(first) == 0 and words_in("talk.json") == "so [then/[yes"
    press(start(), " indeed", "RES:    [yes indeed")
  })
}

test "names, pauses and the width are there when the typist comes back" with scenarios {
  on_machine(() => {
    first = start()
    press(
      first,
      "{rename}Zoë\r{"word ".repeat(8)}(1.5) [then\r[yes{set_width}40\r",
      "  Zoë: word word (1.5) [then",
    )
    shown = screen(first)
    expect close(first) == 0 and screen(start()) == shown
  })
}

test "undo covers neither the width nor an earlier session" with scenarios {
  on_machine(() => {
    first = start()
    press(first, "one two{set_width}40\r{undo}", "one")
    expect close(first) == 0 and words_in("talk.json") == "one "
    saved = read_file("talk.json") else ""
    expect saved.contains(`"width": 40`)

    second = start()
    press(second, undo, "1 INT: one")
    expect close(second) == 0 and read_file("talk.json") == saved
  })
}

test "no file is made until something has changed" with scenarios {
  on_machine(() => {
    editor = start()
    _ = tasks.sleep(3s)
    expect close(editor) == 0 and read_file("talk.json") is none
  })
}

test "a file that's deleted while it's open is written again at the next edit" with scenarios {
  on_machine(() => {
    write_file("talk.json", saying("one").encode())
    editor = start()
    io.remove("talk.json") catch e { panic("can't remove it: {e}") }
    press(editor, " two", "one two")
    expect becomes_true(5s, () => words_in("talk.json") == "one two")
    expect close(editor) == 0
  })
}

test "work is saved however the editor is stopped" with scenarios {
  on_machine(() => {
    editor = start()
    press(editor, "hello", "hello")
    match each("ctrl-c", "term", "hangup", "kill") {
      "ctrl-c" => {
        editor.type_text(interrupt)
        expect editor.wait_for_exit(10s) == 130
      }
      "term" => editor.signal(:term)
      "hangup" => editor.signal(:hup)
      else => {
        _ = tasks.sleep(2s)
        editor.signal(:kill)
      }
    }

    _ = editor.wait_for_exit(10s)
    expect words_in("talk.json") == "hello"
  })
}

test "Ctrl-Z in the counts, the help or a question doesn't stop the editor" with scenarios {
  on_machine(() => {
    (key, shown) =
      each((show_counts, "BY SPEAKER"), (show_help, "LINKING OVERLAPS"), (rename, "New name"))
    editor = start()
    press(editor, "hello{key}{undo}", shown)
    expect becomes_true(1s, () => words_in("talk.json") == "hello")
    expect screen(editor).contains(shown) and editor.terminal_output().count(enter_screen) == 1
    expect close(editor) == 0
  })
}

test "no control key but Ctrl-C or Ctrl-Q leaves the screen, whichever came before it"
    with scenarios {
  on_machine(() => {
    keys =
      List.filled_by(32, code => "{Char(u8(code))}").filter(key => key != interrupt and key != quit)
    editor = start()
    for first in keys {
      for second in keys {
        // Esc goes back to the page. The waits keep it from being read as Alt.
        for key in [first, second, escape] {
          editor.type_text(key)
          _ = tasks.sleep(100ms)
        }
      }
    }

    expect editor.terminal_output().count(enter_screen) == 1 and editor.exit_code() is none
  })
}

test "a full disk is shown, and saving resumes when there's room" with scenarios {
  on_machine(() => {
    editor = start()
    main_host().edit_disk(disk => disk.free_bytes = 0)
    press(editor, "hello", "Not saved")
    main_host().edit_disk(disk => disk.free_bytes = 1 << 20)
    expect becomes_true(5s, () => not screen(editor).contains("Not saved"))
    expect words_in("talk.json") == "hello"
  })
}

test "a file that isn't a transcript is left alone" with scenarios {
  on_machine(() => {
    write_file("list", "eggs")
    expect start_command("list", has_terminal: true).wait_for_exit(10s) == 1
    expect run_command("list").stderr.contains("isn't a transcript") and read_file("list") == "eggs"
  })
}

test "a file that may not be read is left alone" with scenarios {
  on_machine(() => {
    write_file("talk.json", "private")
    main_host().edit_disk(disk => disk.denied = ["talk.json"])
    editor = start_command("talk.json", has_terminal: true)
    expect editor.wait_for_exit(10s) == 1 and editor.stderr().contains("can't read")
    main_host().edit_disk(disk => disk.denied = [])
    expect read_file("talk.json") == "private"
  })
}

test "the editor says so if there's no terminal" with scenarios {
  on_machine(() => expect run_command("talk.json").stderr.contains("can't use the terminal"))
}

test "the list of listening words is saved with the conversation" with scenarios {
  on_machine(() => {
    expected: List<Text> = [
      `INT (turn 2) listened to RES (turn 1). "Genau" / "waren"`,
      `INT (turn 2) interrupted RES (turn 1); INT gave way. "mm" / "dann"`,
    ]
    first = start()
    press(
      first,
      "\twir [waren] dort und [dann] weg\r[Genau] [mm]{edit_list}",
      "Listening words: mm hm",
    )
    press(first, "{clear_answer}ja, genau\r{export_key}", "Exported to")
    expect read_file("talk.json.txt") is some(text) and overlaps_in(text) == expected
    expect close(first) == 0 and overlaps_in(print_talk()) == expected
    press(start(), edit_list, "Listening words: ja genau")
  })
}

test "a ruling outlasts corrections and quitting, and goes with its own [" with scenarios {
  on_machine(() => {
    first = start()
    press(
      first,
      "\tI waited [two hours] there\r[oh no]{to_top}{next_overlap}{rule}",
      "Ruled listening",
    )
    press(first, "{to_top}{right.repeat(9)}{delete}{to_top}{right.repeat(2)}[", "I [waited two")
    press(first, "{right.repeat(10)}\r{next_overlap}{rename}Ann\r{set_width}40\r", "3 Ann")
    expect close(first) == 0
    expect overlaps_in(print_talk())
      == [`Ann (turn 3) listened to RES (turn 1) (ruled). "oh no" / "waited two hours"`]

    second = start()
    press(second, next_overlap, "Ruled listening")
    press(second, "{delete}[{next_overlap}", "No ruling")
    expect close(second) == 0
    expect overlaps_in(print_talk())
      == [`Ann (turn 3) interrupted RES (turn 1); Ann gave way. "oh no" / "waited two hours"`]
  })
}

test "a merge is saved, and the export is the same after opening the file again" with scenarios {
  on_machine(() => {
    first = start()
    press(
      first,
      "how was it\rit was fine\rgo on\r{choose_speaker}RSE\rwell I [waited] a while",
      "4 RSE",
    )
    press(first, "\r[how long]\rtwo hours{rename}RES\r", "RSE is now RES (2 turns).")
    press(first, export_key, "Exported to")
    exported = read_file("talk.json.txt") else ""
    expect close(first) == 0 and read_file("talk.json") is some(file) and not file.contains("RSE")

    second = start("talk.json --out again")
    press(second, export_key, "Exported to")
    expect read_file("again") == exported and not exported.contains("RSE")
    expect overlaps_in(print_talk())
      == [`INT (turn 5) interrupted RES (turn 4); INT gave way. "how long" / "waited"`]
  })
}

test "a merge of the only two speakers is saved, and the file opens again" with scenarios {
  on_machine(() => {
    first = start()
    press(first, "one\rtwo{rename}INT\r", "RES is now INT (1 turn).")
    expect close(first) == 0 and words_in("talk.json") == "one/two"
    press(start(), "\rthree", "3 INT: three")
  })
}

test "--print refuses a file that isn't there" with scenarios {
  on_machine(() => expect run_command("talk.json --print").exit_code == 1)
}
