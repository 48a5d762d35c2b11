# Notes

## Open questions
- **Is "mm hm" an interruption?** The brief doesn't tell listening noises from attempts to take the
  floor, so every overlap that the typist links is counted.
- **What is giving way?** It's taken to be falling silent first, while the other speaker carries on.

## Rules that must always hold
1. Points that I've linked stand in the same column of the same group of rows, at any supported
   width, however I correct the words.
2. Padding never becomes part of anyone's words, and wrapping never drops, reorders or covers them.
3. A link that would make a moment come before itself is refused, and no other link is.
4. A correction changes only what I corrected, and a refused one changes nothing.
5. Each interruption is counted once, for the right pair of speakers, whatever the width.
6. What I typed is there when I come back, and a file that can't be read is never overwritten.
