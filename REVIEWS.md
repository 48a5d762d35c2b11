# Reviews

## 2027-01-09, of d93a61f
I ran the built program on a terminal. 1,500 sessions of random keys (up to 500 each, with merges, undo,
rulings, odd text and small windows) gave no panic, and the same export after reopening. In the 1,000
without emoji or stray accents, I read the words and links back from the export: none was lost or out of
line. I also tried signals, a closed terminal, symbolic and hard links, files that were cut short,
replaced or deleted, piping, Hindi, Thai and Japanese, and up to 10,000 turns. I found no count that
breaks the rules in NOTES.md.

Below, a `/` starts a new turn, and the speakers alternate from INT.

### Bugs, worst first
1. **A long paste with brackets freezes the editor, and a signal then loses work.** Paste 10,000 lines
   (700 KB, the size that test/long_conversation.py uses) of
   `[well no] and so after all of that we moved down to the coast [where]`, leaving out the first line's
   `[well no] ` and the last line's `[where]`.
   - It should take about a second: the same paste without brackets takes 0.2 s, and `--print` reads
     and exports the result in 0.1 s. It took 76 s. 3,000 lines took 6 s, and 1,000 took 0.7 s.
   - In a new file, type `hello `, at once paste 5,000 such lines, and 2 s later send SIGTERM or close
     the terminal. At least `hello` should be saved, since NOTES.md says that changes are saved "within
     a second, and on leaving, even by Ctrl-C or a signal". The program died with no file and no rescued
     copy, and after SIGTERM it printed "the grace period after a signal ran out".
2. **Ctrl-Z drops to the shell when the counts, the help or a question is showing.** Type `hello`, and
   at once press Ctrl-T (or Ctrl-G, or Ctrl-R) and Ctrl-Z. README.md and the help give Ctrl-Z only as undo,
   so it should undo or do nothing. The editor vanished and the shell said `Stopped`. Two seconds later
   `hello` was still unsaved. It was saved after `fg`, or when the terminal was closed.
3. **An export can take the place of a new conversation's own file, through a link.** Run
   `ln -s real.json t.json`, where real.json doesn't exist yet, and `tmp/main t.json --out real.json`.
   Press Ctrl-E, and type `hi`. The export should be refused, as it is once real.json exists, since
   NOTES.md says that it never replaces the conversation's own file. It was written there, t.json no
   longer opens, and the work ended up in a rescued file. `--out` as a link to a new FILE does the same.
4. **Undo takes back only part of some words.** Type `in 1985`, `don't` or `किताब`, and press Ctrl-Z. The
   word should go, since NOTES.md says "A word is one step". It left `in 198`, `don'` and `किता`.

### For the owner to decide
I saw each of these. They follow README.md and NOTES.md, or neither rules them out, but they could hurt.

Lost work
- **Ctrl-E replaces any file without asking.** `a/talk.json --out b/talk.json` destroyed the second
  conversation. From one folder, a/talk.json and b/talk.json both export to talk.json.txt.
- **A file that's emptied or deleted while it's open isn't noticed until the next edit.** Ctrl-Q then
  exits with 0 and no warning, though the editor held the only copy.
- **One Esc too many removes a waiting bracket,** even one that's off the screen. Closing the help with
  two presses removed a `[` 60 turns up. Ctrl-Z is the way back, if the typist notices.

Counts that mislead
- **Any bracket is an overlap, even in a paste.** Pasting `we saw [inaudible] there / yes / and then /
  he said [laughs] no` gives "RES (turn 4) interrupted INT (turn 1)", with no caution.
- **A forgotten bracket takes later ones.** `so [tell me / well / go on / I [think] so / [yes]` links turn 4
  to turn 1. If other links lie between, the new `[` is refused and can't be left waiting, and the
  message, which goes at the next key, doesn't name the forgotten one.
- **A pause that isn't in tenths counts as talk.** `I was [going] there / [mm] (0.3)` is listening, but with
  `(0.25)` it's an interruption. In `we [went] home / [no wait] (2.0)` RES gave way, but with `(2)`
  neither did, nor with `((laughs))`.
- **Listening goes by spelling.** `[uh-uh]`, which means no, and `[((bangs the table))]` are listening, and
  the stretched `[ye:ah]` is an interruption. In `[okay] / and [then I] left`, nobody interrupts.
- **Finishing a sentence is giving way:** INT gave way in `is that [all] / [no there] is more`.
- **A split can reverse an estimate.** In `we [went down the road / [no wait`, RES gave way. After Enter
  just past `went`, INT did.

Other
- **A refused merge doesn't say which link is in the way** (the open question in NOTES.md).
- **One very long turn takes a lot of memory.** After pasting 62 KB with no line break, 1,200 keys took
  the program to 755 MB.
