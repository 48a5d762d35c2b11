# Notes

## Rules that must always hold
1. Points that I've linked stand in the same column of the same group of rows, at any supported
   width, however I correct the words.
2. Padding never becomes part of anyone's words, and wrapping never drops, reorders or covers them.
3. Padding never parts the letters of a word that has one bracket, if the linked words fit on a line.
4. A link that would make a moment come before itself is refused, and no other link is.
5. An edit changes only what I edited, and a refused one changes nothing. So letters become a pause
   with all else left as I typed it, and a ruling never passes from its own `[` to another. Rulings,
   listening words and merges change no word, pause or link, and the first two don't move the alignment.
   A merge changes no ruling, and nobody else's name or turns.
6. Every overlap is counted exactly once, as an interruption, a joint start or listening, for the right
   pair of speakers, whatever the width.
7. Splitting a turn between two words, with no bracket or pause between them, never changes how an
   overlap with a linked `]` is counted. Only turn numbers may change.
8. What I typed is there when I come back, apart from the losses under Limits in README.md. Work that
   can't be saved is rescued to a file of its own, if the working folder can be written.
9. A file that can't be read is never overwritten, and neither an export nor a rescue ever takes the
   place of a conversation.

## Other rules
Typing
- A new bracket is linked to the one that was picked, or else to the first of its kind that's waiting
  in the nearest turn of another speaker.
- Esc lets go of a picked bracket. If there's none, it removes a waiting one from the nearest turn that has
  any, or in a tie the earlier turn. In an earlier turn that's the last, and in a later turn the first. In
  the cursor's turn it's the one with the fewest letters, spaces, pauses and brackets in between, not
  counting accents, or in a tie the one before the cursor. The status line speaks of that bracket.
- Enter at a turn's end chooses the last other person who spoke. Tab skips any speaker for whom the
  turn's links would be impossible.
- Turns are joined only if they have one speaker, or one of them is empty.
- A pause belongs to a turn. Letters that spell one become one, whether they were typed, left by a
  correction or read from a file.
- A paste is typed as if by hand, with a new turn at each line break. If any of it is refused, all is.
- Control characters and marks that change the direction of text are refused.
- Names that differ only in case are one speaker, unless they differ in Turkish İ or ı.
- Undo goes back 1,000 steps. A run of letters is one step, as is a ruling or a new list of listening
  words. It doesn't cover the width or earlier sessions.
- Ctrl-Z does nothing in the help, the counts or a question, and never suspends the editor.

Merging
- The speaker who is named gets the turns even if they had none. Their spelling and their place in Tab's
  order are the ones that are kept.
- The old name is forgotten, so giving it to Ctrl-N later adds a new speaker.
- The status line says `RSE is now RES (2 turns).` or `(1 turn)`, and counts empty turns too.
- A merge may leave just one speaker. Enter then starts another turn of theirs, and Tab says that there's
  nobody else.
- Colors and the margin's numbers for speakers go by Tab's order, so a merge may change them.

The page
- The width starts at 80, and is saved with the file. A narrower window is wrapped to fit, which
  doesn't affect the export. The counts are never wrapped, and Left and Right scroll them on the screen.
- Padding goes before a word that a bracket cuts into. A `]` does if a letter or digit follows it before
  the next space or pause, as in `don]'t` but not `went],`, or if it parts a letter from its accent or
  vowel sign. A pause ends a word, but padding goes before all that's joined to the word with no space,
  unless that has another bracket.
- Padding falls inside a word only if that has two brackets, as in `[sh  ]op`, or if the linked words can't
  all fit on one line, with whatever is joined to them and a space after. In a word that has two brackets
  or doesn't fit, a `]` cuts in only if a letter or digit comes straight after it.
- A word that's too long for a line is broken without a hyphen, even inside an emoji that's made of several.
- An emoji that's made of several, such as one with a skin tone, is given the columns of them all.
  Those that it doesn't use follow its word, or come before a bracket or pause inside that word.
- The screen shows at most 15 accents on one letter. The file and the export have them all.
- The margin shortens a name to its first 14 columns. If two would then look alike, it shows the ends of
  long names, and if those are alike too, it numbers the speakers in the order that they were added.

Counts
- Talk is letters and digits, even in "mm hm" or a comment such as ((laughs)), and a word has at least one.
  A link counts only if both speakers talk after it and before its `]`.
- The interrupter is whoever starts their turn at the `[`, or else resumes there after a pause, or
  else has the later turn. Two who both start there make a joint start, and not an interruption.
- A speaker who says nothing between two brackets, as in `[mm] [yeah]`, pauses at both if someone who's
  linked to both talks or pauses between them.
- Someone who comes in on two speakers interrupts both. If those two are in mid-flow, that link isn't
  counted between them, unless everyone at it is in mid-flow and their own last link, in any of their
  turns, wasn't a `[`.
- An overlap's talk is all that each speaker says from its `[` to its `]`. If the same two begin another
  overlap first, in any of their turns, the first has no linked `]`. That's so even if the second has too
  little talk to count.
- Who came in is judged in the turns that hold the `[`, and who gave way in those that hold the `]`.
  The list of overlaps names the turns that hold the `[`.
- At the `]`, ending a turn gives way to pausing, and both give way to talking on. If the two speakers do
  the same, neither gave way.
- With no linked `]`, whoever has fewer letters before their next pause gave way, and the export
  calls that an estimate. It looks up to the pair's next overlap if that begins in both of the turns that
  hold the `[`, and otherwise to the ends of those turns.
- Each line in the list of overlaps quotes the two in the order that it names them. With no linked `]`,
  it quotes all that an estimate looks at, even past a pause.
- A quote keeps pauses, drops brackets and outer spaces, and has one space for each run of spaces or
  change of turn. At its sixth space, ` ...` replaces the rest.

Listening
- With no linked `]`, a listener needn't stop or pause, and their words are all that an estimate looks at.
- In listening and in its list, a word is a run of letters and digits within one turn. A pause ends
  one, and a bracket inside the overlap doesn't. An accent or a vowel sign belongs to its letter. Words
  are compared as names are.
- A comment runs from `((` to the next `))`, both inside the overlap. It may run on into the speaker's
  later turns. A bracket or a change of turn between the two `(` or the two `)` doesn't part them.
- Listening is no estimate. If both speakers are listening, the listener is the one who came in, or in a
  joint start the one with the later turn. Only the listener's `Listened` goes up.
- An answer to Ctrl-L is split into words, which are kept as they were typed. It may be empty.
- Ctrl-K rules on a `[` whether it's linked or not. The ruling holds for its speaker in every overlap that
  begins there, and never creates an overlap. The export says `(ruled)` if either `[` has one, even if it
  changed nothing. Deleting a `[` removes its ruling.
- Ctrl-O goes in the order of the turns, and stops at listeners too. In a joint start it stops at the later
  turn's `[`. It passes over a `[` that the cursor is already just before.
- After Ctrl-O or Ctrl-K, the status line gives that bracket's ruling, and how each overlap that begins
  there is counted. It wraps to at most four rows, and stays until the next key.

Files
- A file from before there were rulings opens with none, and with the starting list.
- Once the editor has caught up with a change, it's saved within a second, and on leaving, even by Ctrl-C
  or a signal. A new file isn't created until something has changed.
- A file that links a `[` to a `]` is refused, as is one whose links make a moment come before itself.
- A file that another program has changed isn't overwritten. The screen says so, as for any failed save.
- If the last save fails, the work goes to FILE.rescued-TIME in the working folder, or else is printed,
  and the program exits with 1, or by the signal that stopped it.
- If any file has a rescue's name, the rescue adds `-2`, or `-3`, and so on, and if that's too long for the
  disk it shortens the FILE part. The message names the file that it wrote.
- If the editor hasn't stopped a second after a signal, as when the terminal isn't taking output, the work
  is saved or rescued then, with no message. If it stops after all, it may rescue a second copy.
- An export takes a file that can't be read for a conversation. It's also refused if it would go to the
  conversation's own file, even through a link and before that exists.
