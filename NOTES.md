# Notes

## Rules that must always hold
1. Points that I've linked stand in the same column of the same group of rows, at any supported
   width, however I correct the words.
2. Padding never becomes part of anyone's words, and wrapping never drops, reorders or covers them.
3. A link that would make a moment come before itself is refused, and no other link is.
4. A correction changes only what I corrected, and a refused one changes nothing.
5. Each interruption is counted once, for the right pair of speakers, whatever the width.
6. What I typed is there when I come back, and a file that can't be read is never overwritten.
7. Splitting a turn between two words, with no bracket or pause between them, never changes how an
   overlap with a linked `]` is counted. Only turn numbers may change.
8. When letters become a pause, everything else that I typed stays exactly as it was.
9. Every overlap is counted exactly once: as an interruption, a joint start or listening.
10. A ruling stays with its own `[`, and never passes to another, whatever I correct or relink.
11. Rulings and the list of listening words never change a word, a link or the alignment.
12. A merge of two speakers changes no word, pause, link or ruling.
13. In a merge, everyone else keeps their own name and their own turns.
14. Neither an export nor a rescue ever takes the place of a conversation.
15. Work that can't be saved is rescued to a file of its own, if the working folder can be written.
16. Padding never parts the letters of a word that has one bracket, if the linked words fit on a line.

## Other rules
Typing
- A new bracket is linked to the one that was picked, or else to the first of its kind that's waiting
  in the nearest turn of another speaker. Square brackets can't be typed as plain text.
- Unless a bracket is picked, Esc removes a waiting one from the nearest turn that has any, or in a tie
  the earlier turn. In an earlier turn that's the last, and in a later turn the first. In the cursor's
  turn it's the one with the fewest letters, spaces, pauses and brackets in between, not counting accents,
  or in a tie the one before the cursor. The status line speaks of that bracket.
- Enter at a turn's end chooses the last other person who spoke. Tab skips any speaker for whom the
  turn's links would be impossible.
- The order of turns doesn't bind different speakers, so a link may show that a turn began before the
  one that's listed above it.
- Turns are joined only if they have one speaker, or one of them is empty.
- A pause is 0.1 to 999.9 seconds, and belongs to a turn. Letters that spell one, as `(0.5)` or `(.5)`
  does, become one, whether they were typed, left by a correction or read from a file.
- A paste is typed as if by hand, with a new turn at each line break. If any of it is refused, all is.
- Control characters and marks that change the direction of text are refused.
- Names that differ only in case are one speaker. The first two are INT and RES.
- Undo goes back 1,000 steps. A word is one step, as is a ruling, a merge or a new list of listening
  words. It doesn't cover the width or earlier sessions.
- Ctrl-Z does nothing in the help, the counts or a question, and never suspends the editor.

Merging
- Answering Ctrl-R with another speaker's name, ignoring case, gives them every turn of this turn's
  speaker, even if they had none. They keep their spelling, and their place in Tab's order.
- The old name is forgotten, so giving it to Ctrl-N later adds a new speaker.
- Turns keep their numbers, two in a row stay two, and the cursor stays where it is. Overlaps are found
  and counted as if those turns had had that name all along. Waiting brackets go on waiting.
- The status line says `RSE is now RES (2 turns).` or `(1 turn)`, and counts empty turns too.
- A merge is refused if a moment would then come before itself, and at no other time.
- A merge may leave just one speaker. Enter then starts another turn of theirs, Tab says that there's
  nobody else, and the file is saved and opened as usual.
- Colors and the margin's numbers for speakers go by Tab's order, so a merge may change them.

The page
- Text runs from left to right only.
- The width starts at 80, and is saved with the file. A narrower window is wrapped to fit, which
  doesn't affect the export. The counts are never wrapped, and Left and Right scroll them on the screen.
- Padding goes before a word that a bracket cuts into. A `]` does if a letter or digit follows it before
  the next space or pause, as in `don]'t` but not `went],`, or if it parts a letter from its accent or
  vowel sign. A pause ends a word, but padding goes before all that's joined to the word with no space,
  unless that has another bracket.
- Padding falls inside a word only if that has two brackets, as in `[sh  ]op`, or if the linked words can't
  all fit on one line, with whatever is joined to them and a space after. In a word that has two brackets
  or doesn't fit, a `]` cuts in only if a letter or digit comes straight after it.
- A word that's too long for a line is broken without a hyphen, even inside an emoji that's made of several.
- An emoji that's made of several, such as one with a skin tone, is given the columns of them all.
  Those that it doesn't use follow its word, or come before a bracket or pause inside that word.
- The screen shows at most 15 accents on one letter. The file and the export have them all.
- The margin shortens a name to its first 14 columns. If two would then look alike, it shows the ends of
  long names, and if those are alike too, it numbers the speakers in the order that they were added.

Counts
- Talk is letters and digits, and a word has at least one. A link counts only if both speakers talk
  after it and before its `]`.
- "mm hm" and a comment such as ((laughs)) are talk like any other when overlaps are found, and when
  it's judged whether a speaker starts or stops at a bracket.
- Two turns in a row by one speaker stay two turns. A turn that begins at a `[` is a start, and one
  that ends at a `]` is a stop, so a split in those places may change the counts.
- The interrupter is whoever starts their turn at the `[`, or else resumes there after a pause, or
  else has the later turn. Two who both start there make a joint start, and not an interruption.
- A speaker who says nothing between two brackets, as in `[mm] [yeah]`, pauses at both if someone who's
  linked to both talks or pauses between them.
- Someone who comes in on two speakers interrupts both. If those two are in mid-flow, that link isn't
  counted between them, unless everyone at it is in mid-flow and their own last link, in any of their
  turns, wasn't a `[`.
- An overlap ends at the next `]` that links the same two speakers, whichever of their turns it's in.
  Its talk is all that each says from the `[` to that `]`.
- If the same two begin another overlap first, in any of their turns, the first has no linked `]`.
  That's so even if the second has too little talk to count.
- Who came in is judged in the turns that hold the `[`, and who gave way in those that hold the `]`.
  The list of overlaps names the turns that hold the `[`.
- A `]` that three speakers share ends the overlap of every two of them.
- Giving way is falling silent first. At the `]`, ending a turn gives way to pausing, and both give way
  to talking on. If the two speakers do the same, neither gave way.
- With no linked `]`, whoever has fewer letters before their next pause gave way, and the export
  calls that an estimate. It looks only at the turns that hold the `[`: up to the pair's next overlap
  if that begins in both of those turns, and otherwise to their ends.
- Each line in the list of overlaps quotes what the two say in it, in the order that it names them. With
  no linked `]`, that's all that an estimate looks at, even past a pause.
- A quote keeps pauses, drops brackets and outer spaces, and has one space for each run of spaces or
  change of turn. At its sixth space, ` ...` replaces the rest.

Listening
- A speaker is listening in an overlap if they start their turn or resume after a pause at the `[`, end
  their turn or pause at the `]`, and apart from comments say only listening words between the two.
- With no linked `]`, the second test is skipped, and the third takes all that an estimate looks at, even
  past a pause.
- For the third test and the list, a word is a run of letters and digits within one turn. A pause ends
  one, and a bracket inside the overlap doesn't. An accent or a vowel sign belongs to its letter. Words
  are compared as names are, so case is ignored.
- A comment runs from `((` to the next `))`, both inside the overlap. It may run on into the speaker's
  later turns. A bracket or a change of turn between the two `(` or the two `)` doesn't part them.
- If either speaker is listening, the overlap counts as listening, and not as an interruption or a joint
  start. Nobody gives way in it, and it's no estimate. If both are, the listener is the one who came in,
  or in a joint start the one with the later turn. Only the listener's `Listened` goes up.
- The list starts as `mm hm hmm mhm uh huh oh ah yeah yep right okay ok`. An answer to Ctrl-L is split
  into words, which are kept as they were typed. It may be empty.
- Ctrl-K rules on the `[` just after the cursor, or else on the last one before it in this turn, linked or
  not, and is refused if there's neither. It goes from no ruling to listening, to not listening, and back.
- A ruling replaces the three tests for its speaker, in every overlap that begins at its `[`. It never
  creates an overlap. The export says `(ruled)` if either `[` has one, even if it changed nothing.
- Deleting a `[` removes its ruling. A `[` keeps its ruling if its turn is given to another speaker.
- Ctrl-O goes to the next `[` at which someone comes in, listening or not, in the order of the turns. In a
  joint start that's the later turn's. It passes over a `[` that the cursor is already just before, and
  goes round at the end.
- After Ctrl-O or Ctrl-K, the status line gives that bracket's ruling, and how each overlap that begins
  there is counted. It wraps to at most four rows, and stays until the next key.

Files
- A file from before there were rulings opens with none, and with the starting list.
- Changes are saved within a second, and on leaving, even by Ctrl-C or a signal. A new file isn't
  created until something has changed.
- A file that links a `[` to a `]` is refused, as is one whose links make a moment come before itself.
- A file that another program has changed isn't overwritten. The screen says so, as for any failed save.
- If the last save fails, the work goes to FILE.rescued-TIME in the working folder, or else is printed,
  and the program exits with 1, or by the signal that stopped it.
- A rescue never replaces a file. If its name is taken it adds `-2`, or `-3`, and so on, and if that's too
  long for the disk it shortens the FILE part. The message names the file that it wrote.
- If the editor hasn't stopped a second after a signal, as when the terminal isn't taking output, the work
  is saved or rescued then, with no message. If it stops after all, it may rescue a second copy.
- An export is refused if it would replace a file that opens as a conversation, or one that can't be
  read, or would go to the conversation's own file, even through a link and before that exists.
