// Work that can't be saved, in the real main on a simulated machine.
import server/scenarios { HostProcess, becomes_true, main_host, read_file, write_file }
import ./keys { quit }
import ./main { close, make_link, on_machine, press, start, words_in }
import ./samples { saying }

fn pull_out_drive() {
  io.rename("usb", "gone") catch e { panic("can't rename it: {e}") }
}

// The name of the file that an editor says it has rescued its work to.
fn rescued_by(editor: HostProcess) -> Text {
  (editor.stderr().cut_text("your work is in ").1 else "(nowhere)").trim().replace("\"", "")
}

test "two editors on one file lose neither's work" with scenarios {
  on_machine(() => {
    (first, second) = (start(), start())
    press(first, "mine", "mine")
    expect becomes_true(5s, () => words_in("talk.json") == "mine")
    press(second, "yours", "Not saved: another program has changed the file")
    expect close(second) == 1 and close(first) == 0
    expect words_in("talk.json") == "mine" and words_in(rescued_by(second)) == "yours"
  })
}

test "two rescues in the same second get a file each" with scenarios {
  on_machine(() => {
    for folder in ["a", "b"] { write_file("usb/{folder}/talk.json", saying("").encode()) }
    (first, second) = (start("usb/a/talk.json"), start("usb/b/talk.json"))
    pull_out_drive()
    press(first, "one", "one")
    press(second, "two", "two")

    name = "talk.json.rescued-{Clock.now().seconds()}"
    for editor in [first, second] { editor.signal(:hup) }
    for editor in [first, second] { _ = editor.wait_for_exit(10s) }
    expect words_in(rescued_by(first)) == "one" and words_in(rescued_by(second)) == "two"
    expect [rescued_by(first), rescued_by(second)].sorted() == [name, "{name}-2"]
  })
}

test "each editor's work is rescued to a file of its own, whatever the name and whatever has it"
    with scenarios {
  on_machine(() => {
    // A name can have 255 bytes, so the last two leave no room for a number, or for the time.
    name = each("talk.json", "n".repeat(236), "話".repeat(85))
    editors = List.filled_by(3, at => start("usb/{at}/{name}"))
    for at, editor in editors { press(editor, "editor {at}", "editor {at}") }

    taken = "talk.json.rescued-{Clock.now().seconds()}"
    write_file(taken, saying("earlier").encode())
    write_file("{taken}-2/notes", "")
    make_link("nothing", "./{taken}-3")

    is_quitting = each(true, false)
    for editor in editors {
      if is_quitting { editor.type_text(quit) } else { editor.signal(:hup) }
    }

    for at, editor in editors {
      _ = editor.wait_for_exit(10s)
      expect words_in(rescued_by(editor)) == "editor {at}"
    }

    expect words_in(taken) == "earlier" and read_file("nothing") is none
    if name == "talk.json" {
      expect editors.map(rescued_by).sorted() == ["{taken}-4", "{taken}-5", "{taken}-6"]
    }
  })
}

test "work that can't be saved anywhere is printed" with scenarios {
  on_machine(() => {
    editor = start()
    main_host().edit_disk(disk => disk.free_bytes = 0)
    press(editor, "hello", "Not saved")
    expect close(editor) == 1 and editor.terminal_output().contains(`"words": "hello"`)
  })
}
