# Reviews

## 2027-01-09, of d93a61f
I ran the built program on a terminal. 1,500 sessions of random keys (up to 500 each, with merges, undo,
rulings, odd text and small windows) gave no panic, and the same export after reopening. In the 1,000
without emoji or stray accents, I read the words and links back from the export: none was lost or out of
line. I also tried signals, a closed terminal, symbolic and hard links, files that were cut short,
replaced or deleted, piping, Hindi, Thai and Japanese, and up to 10,000 turns. I found no count that
breaks the rules in NOTES.md.

Below, a `/` starts a new turn, and the speakers alternate from INT.

### Bugs, worst first
1. **A long paste with brackets freezes the editor, and a signal then loses work.** Paste 10,000 lines
   (700 KB, the size that test/long_conversation.py uses) of
   `[well no] and so after all of that we moved down to the coast [where]`, leaving out the first line's
   `[well no] ` and the last line's `[where]`.
   - It should take about a second: the same paste without brackets takes 0.2 s, and `--print` reads
     and exports the result in 0.1 s. It took 76 s. 3,000 lines took 6 s, and 1,000 took 0.7 s.
   - In a new file, type `hello `, at once paste 5,000 such lines, and 2 s later send SIGTERM or close
     the terminal. At least `hello` should be saved, since NOTES.md says that changes are saved "within
     a second, and on leaving, even by Ctrl-C or a signal". The program died with no file and no rescued
     copy, and after SIGTERM it printed "the grace period after a signal ran out".
2. **Ctrl-Z drops to the shell when the counts, the help or a question is showing.** Type `hello`, and
   at once press Ctrl-T (or Ctrl-G, or Ctrl-R) and Ctrl-Z. README.md and the help give Ctrl-Z only as undo,
   so it should undo or do nothing. The editor vanished and the shell said `Stopped`. Two seconds later
   `hello` was still unsaved. It was saved after `fg`, or when the terminal was closed.
3. **An export can take the place of a new conversation's own file, through a link.** Run
   `ln -s real.json t.json`, where real.json doesn't exist yet, and `tmp/main t.json --out real.json`.
   Press Ctrl-E, and type `hi`. The export should be refused, as it is once real.json exists, since
   NOTES.md says that it never replaces the conversation's own file. It was written there, t.json no
   longer opens, and the work ended up in a rescued file. `--out` as a link to a new FILE does the same.
4. **Undo takes back only part of some words.** Type `in 1985`, `don't` or `किताब`, and press Ctrl-Z. The
   word should go, since NOTES.md says "A word is one step". It left `in 198`, `don'` and `किता`.

### For the owner to decide
I saw each of these. They follow README.md and NOTES.md, or neither rules them out, but they could hurt.

Lost work
- **Ctrl-E replaces any file without asking.** `a/talk.json --out b/talk.json` destroyed the second
  conversation. From one folder, a/talk.json and b/talk.json both export to talk.json.txt.
- **A file that's emptied or deleted while it's open isn't noticed until the next edit.** Ctrl-Q then
  exits with 0 and no warning, though the editor held the only copy.
- **One Esc too many removes a waiting bracket,** even one that's off the screen. Closing the help with
  two presses removed a `[` 60 turns up. Ctrl-Z is the way back, if the typist notices.

Counts that mislead
- **Any bracket is an overlap, even in a paste.** Pasting `we saw [inaudible] there / yes / and then /
  he said [laughs] no` gives "RES (turn 4) interrupted INT (turn 1)", with no caution.
- **A forgotten bracket takes later ones.** `so [tell me / well / go on / I [think] so / [yes]` links turn 4
  to turn 1. If other links lie between, the new `[` is refused and can't be left waiting, and the
  message, which goes at the next key, doesn't name the forgotten one.
- **A pause that isn't in tenths counts as talk.** `I was [going] there / [mm] (0.3)` is listening, but with
  `(0.25)` it's an interruption. In `we [went] home / [no wait] (2.0)` RES gave way, but with `(2)`
  neither did, nor with `((laughs))`.
- **Listening goes by spelling.** `[uh-uh]`, which means no, and `[((bangs the table))]` are listening, and
  the stretched `[ye:ah]` is an interruption. In `[okay] / and [then I] left`, nobody interrupts.
- **Finishing a sentence is giving way:** INT gave way in `is that [all] / [no there] is more`.
- **A split can reverse an estimate.** In `we [went down the road / [no wait`, RES gave way. After Enter
  just past `went`, INT did.

Other
- **A refused merge doesn't say which link is in the way** (the open question in NOTES.md).
- **One very long turn takes a lot of memory.** After pasting 62 KB with no line break, 1,200 keys took
  the program to 755 MB.

## 2027-01-09, of a5c7ad8
This is a second look at the same code, so all of the above is still open. I ran the built program on a
terminal, and tried rescues, a stalled terminal, kill -9, moved folders, 26 odd file names, keys and pastes
in the questions, Esc, other transcription marks, and typing into 10,000 turns. In 300 sessions of random
keys, undoing everything gave the empty conversation, and redoing it gave the same file. All but the
refused characters up to U+1FFFF were saved and read back. By glibc's widths, all but 146 of the assigned
ones keep the export aligned, and those are rare signs such as U+0600 and U+2630.

### Bugs, worst first
1. **Of two rescues in the same second, one is lost.** From one folder, open usb/a/talk.json and
   usb/b/talk.json. Rename usb, as if the drive had been pulled out, type `one` in the first and `two` in the
   second, and close both terminals at once, as logging out does. Each should be rescued, since NOTES.md
   says that the work goes to the working folder, and that folder could be written. In three tries out of
   three there was one rescued file, and the other's typing was nowhere. Three editors on one file also
   lost one's work.
2. **Nothing is rescued if the terminal has stopped taking output.** Open 300 turns, have another program
   add a line break to the file, and type `late`. Stop reading the terminal, as a hung connection does,
   page up and down until its buffer is full, and send SIGTERM. NOTES.md says that the work goes to a rescued
   file, even on a signal. The program ended after 12 s with no such file, and `late` was lost.
3. **A burst of plain keys stops the saving.** Open the 10,000 turns of test/long_conversation.py, and
   send `and so we went there ` 50 times as keys, as a terminal that doesn't mark pastes would. It should be
   saved within a second, as NOTES.md says, and the same text as a marked paste takes 0.15 s. It took 43 s
   (6 s with 2,000 turns). Nothing had been saved after 10 s, and closing the terminal then lost it all,
   with no rescued copy. Unlike the first review's bug 1, this needs no bracket or paste.
4. **Esc removes a turn's first waiting bracket, and not the nearest.** Type `I [went] to the [`, and press
   Esc. The last `[` should go, since README.md says that Esc "Removes the nearest bracket that's still
   waiting". It left `I went] to the [`. So an overlap that was marked is lost, and the next speaker's `[`
   is linked to the unwanted one.
5. **Padding splits a word if punctuation follows the `]` in it.** `well [I don]'t know / [no that is wrong]`
   should be padded before `don`, as `do]n't` is before `do`. NOTES.md allows padding inside a word only if
   it has two brackets or doesn't fit. The export has `[I don           ]'t know`. The stretched `ye]:ah`
   and `well]-known` are split too.
6. **Case isn't ignored for Turkish İ and ı.** With a speaker `Işık`, answer Ctrl-R in another's turn with
   `IŞIK`. NOTES.md says that this merges them, but the counts had a row for each. With `iyi` added by
   Ctrl-L, `so [then] we / [İyi]` should be listening, as `[iyi]` is. It was an interruption.

### For the owner to decide
I saw each of these. They follow README.md and NOTES.md, or neither rules them out, but they could hurt.

Lost or exposed work
- **A rescue after the terminal is closed goes unannounced.** The next session shows the older text, and
  doesn't mention the rescued file. Until the program ends there's no such file, so kill -9 lost all that
  was typed since another program changed the conversation's file.
- **A private conversation's copies aren't private.** With the file at mode 600, its export and its rescued
  copy were both 644.
- **Swapping two names merges them, without asking.** In `how was it / fine / go on`, answering Ctrl-R with
  `RES` gives RES every turn. After quitting, nothing says whose they were.

Counts that mislead
- **Speaking after a long silence is interrupting.** In `how was it (3.0) [I mean] / [it was] fine`, RES
  interrupted INT, though nobody had spoken for 3 s. If INT's turn is split at the `[`, they started together.
- **`[[`, a usual mark for a joint start, leaves its bracket picked.** After `[[I think so / [[well no`, the
  next `[` of either speaker is refused, as is a paste that has one. A third speaker's `[mm`, three turns
  later, was linked to turn 1 and counted as listening to both.
- **Blank lines in a paste give one speaker everything.** Pasting turns with a blank line between each two
  gave them all to INT, and the blank ones to RES. Pasted labels such as `RES:` stay as words.
- **A number in parentheses is always a pause, and the micropause `(.)` never is.** In
  `my grade [was] (3.5) / [no way] really` INT gave way, and `we went [down] there / [mm] (.) so` is an
  interruption.

Other
- **Talk that isn't linked can look simultaneous.** If a turn has more than a line of words before its
  first `[`, they're printed row by row under the start of the turn that it cuts into, even if the `[` is
  four lines further down.
- **Backspace does nothing in a turn if the terminal sends it as Ctrl-H,** though it works in a question.
- **`--print --out FILE` prints, and writes no FILE,** with no warning.
- **Many pauses in one turn are slow to paste:** 8 s for 5,000 in 135 KB, against 0.05 s with none.
