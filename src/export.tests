// Ctrl-E, in the real main on a simulated machine.
import sim
import tasks
import server/scenarios { read_file, run_command, write_file }
import ./keys { export_key }
import ./main { close, make_link, on_machine, press, print_talk, start, words_in }
import ./samples { saying }
import ./storage { Storage }

const replaces_conversation = "Not exported, since that would replace a conversation."

test "the example in README.md runs as shown" with scenarios {
  on_machine(() => {
    editor = start()
    keys = "how did you find the [clinic]\r[my sister] told me (0.5) [about it] in May\r[mm hm]"
    press(editor, keys, """
      1 INT: how did you find the [clinic···]
      2 RES:                      [my sister] told me (0.5) [about it] in May
      3 INT:                                                [mm hm···]
      """)
    press(editor, export_key, "Exported to")
    expect close(editor) == 0 and read_file("talk.json.txt") == print_talk()
    expect print_talk() == """
      1 INT: how did you find the [clinic   ]
      2 RES:                      [my sister] told me (0.5) [about it] in May
      3 INT:                                                [mm hm   ]

      WHO INTERRUPTED WHOM
      Who  Whom  Times  Won the floor  Gave way  Neither
      RES  INT       1              1         0        0

      BY SPEAKER
      Speaker  Interrupted  Was interrupted  Joint starts  Gave way  Listened
      INT                0                1             0         1         1
      RES                1                0             0         0         0

      OVERLAPS
      RES (turn 2) interrupted INT (turn 1); INT gave way. "my sister" / "clinic"
      INT (turn 3) listened to RES (turn 2). "mm hm" / "about it"

      """
  })
}

test "Ctrl-E and --print give the same export" with scenarios {
  on_machine(() => {
    (option, name) = each(("", "talk.json.txt"), (" --out notes", "notes"))
    editor = start("talk.json{option}")
    press(editor, "so [then]\r[no] wait{export_key}", "Exported to")
    expect close(editor) == 0

    printed = print_talk()
    expect printed.starts_with("1 INT: so [then]\n2 RES:    [no  ] wait\n")
    expect printed.contains("INT gave way") and read_file(name) == printed
  })
}

test "an export replaces the one before it" with scenarios {
  on_machine(() => {
    editor = start("talk.json --out notes.txt")
    press(editor, "one{export_key}", "Exported to")
    press(editor, " two", "one two")
    press(editor, export_key, "Exported to")
    expect read_file("notes.txt") is some(text) and text.starts_with("1 INT: one two\n")
  })
}

test "an export never replaces the conversation's own file" with scenarios {
  on_machine(() => {
    editor = start("talk.json --out ./talk.json")
    press(editor, "hello", "hello")
    _ = tasks.sleep(each(0s, 2s))
    press(editor, export_key, "Not exported")
    expect close(editor) == 0 and words_in("talk.json") == "hello"
  })
}

test "an export never replaces another conversation" with scenarios {
  on_machine(() => {
    (option, name) = each((" --out b/talk.json", "b/talk.json"), ("", "talk.json.txt"))
    write_file("a/talk.json", saying("mine").encode())
    write_file(name, saying("theirs").encode())
    press(start("a/talk.json{option}"), export_key, replaces_conversation)
    expect read_file(name) == saying("theirs").encode()
  })
}

test "an export replaces any file but one that would open, however that's named" with scenarios {
  on_machine(() => {
    theirs = saying("theirs").encode()
    contents = each(
      theirs,
      "\u{feff} {theirs}",
      `{"width":80,"speakers":["A"],"turns":[{"speaker":"A","parts":[]}]}`,
      theirs.trim_suffix("}\n"),
      "\{}",
      "",
    )
    write_file("b/other", contents)
    make_link("b/other", "link")
    would_open = run_command("b/other --print").exit_code == 0

    editor = start("talk.json --out {each("b/other", "./b/../b/other", "link")}")
    press(editor, export_key, if would_open { replaces_conversation } else { "Exported to" })
    expect (read_file("b/other") == contents) == would_open
  })
}

test "an export leaves alone a file that it can't read, which may be a conversation"
    with scenarios {
  on_machine(() => {
    write_file("other", saying("theirs").encode())
    file_details.chmod("other", 0o200) catch e { panic("can't set the mode: {e}") }
    press(start("talk.json --out other"), export_key, "Not exported")
    expect read_file("other") == saying("theirs").encode()
  })
}

test "an export doesn't take the place of a new conversation's file, through any link"
    with scenarios {
  on_machine(() => {
    make_link("real", "link")
    make_link("link", "far")
    (file, out) = (each("real", "link", "far"), each("real", "link", "far"))
    editor = start("{file} --out {out}")
    press(editor, export_key, "Not exported, since that would replace the conversation's own file.")
    press(editor, "hello", "hello")
    expect close(editor) == 0 and words_in("real") == "hello"
  })
}

test "an export doesn't replace a conversation that's first saved while it's under way"
    with scenarios {
  on_machine(() => {
    editor = start("talk.json --out other")
    theirs = saying("theirs")
    operation = each(1..=40)
    (_, was_saved) = sim.pause_at_file_operation(
      operation,
      1m,
      () => press(editor, export_key, "xported"),
      _ => {
        {
          var other = Storage.open("other")
          other.save("other", theirs)
        } catch _ {
          return false
        }

        true
      },
    )

    if operation == 1 { expect was_saved == true }
    if operation == 40 { expect was_saved is none }
    expect (words_in("other") == "theirs") == (was_saved == true)
  })
}

test "an export can go to a device, even if the conversation's link leads nowhere" with scenarios {
  on_machine(() => {
    make_link("usb/talk.json", "link")
    press(start("{each("talk.json", "link")} --out /dev/null"), export_key, "Exported to /dev/null")
  })
}

test "an export that fails says so, and the editor carries on" with scenarios {
  on_machine(() => {
    editor = start("talk.json --out missing/notes")
    press(editor, export_key, "Not exported")
    press(editor, "hello", "hello")
  })
}
