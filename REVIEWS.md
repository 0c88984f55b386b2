# Reviews

## 2027-01-07, at a3b3216

I played the built program on a pseudo-terminal. There are two bugs, both in saving. I found none in
the rules, the stars, the hints, the map or Ctrl-U.

### Bugs

**1. If the save file is deleted or overwritten during play, quitting can lose everything with no
warning.**
- Input: with no save, play WHEEL, CURLY and NEAT, press Enter, and play BEET and QUAIL. From
  another shell, delete `.wriggle`. Wait three seconds, type IC, press Ctrl-G and Esc, and quit with
  Ctrl-Q. Start again.
- Right answer: the stars and the worm are saved again, or the player is told that they aren't.
  NOTES.md says "I never lose a star", that a file which something else changes during play makes
  the screen say "Not saved", and that leaving prints the command to come back if my place wasn't
  saved.
- What it did: the map still showed 3 stars, and "Not saved" never appeared. It printed nothing,
  exited with 0 and left no file. The next start was in an empty garden 1, with no stars.
- It's just as silent if the file is overwritten with an older save, as a sync tool might do, or
  with `hello`. Had one more word been played, a deleted file would have been written again in full,
  and an overwritten one would have brought up "Not saved".

**2. On a slow disk, a second copy can take saving away from the first.** This one is minor: it needs
bad timing, the screen does warn, and nothing that's already saved is lost.
- Input: in garden 1, play WHEEL and CURLY. Make each of that copy's syncs take 150 ms, with
  `strace -f -e inject=fsync,fdatasync:delay_exit=150000 -p PID`. Play NEAT, and start a second copy
  on the same file 195 ms later. Stop strace. In the first copy, press Enter and play BEET. In the
  second, press Ctrl-R and play WHEEL. Quit both.
- Right answer: the first copy goes on saving, and the second says "Not saved". NOTES.md says that a
  second copy never saves, and only leaves it open for two that start at the same moment.
- What it did: the first said "Not saved" until it quit, and BEET was lost. The second saved, so
  WHEEL replaced garden 1's full worm. With syncs of 300 and 500 ms it was the same. At this disk's
  own speed it didn't happen in 20 tries.

### For the owner to decide
These do what the ticket or NOTES.md says, but could cost a player some work.
- **The map's own keys end the offer of Ctrl-U.** Someone who meant Ctrl-G may go on to press them.
  In garden 1, play WHEEL and CURLY, and press Ctrl-R, ↓, ↓ and Enter. That plays JAR, and the worm
  is gone for good. So it is after Ctrl-R and Page Down.
- **A second copy's stars are lost, even if the first quit before they were won.** The screen says
  "Not saved", but not why, nor that starting again would mend it.
- **A saved worm that's cut loses its other words from the file at once, and nothing says so.** A
  save with WHEEL, ZZ and CURLY in garden 1 held just WHEEL after starting and quitting. That would
  happen to real worms if a later version changed the word list.

### What I tried, and found right
- 4,900 random moves in gardens of every size, each compared with a model of my own: every square,
  the ghost, hints, stars, the map and the offer. They took in 52 wins, 37 undos, and kills.
- Gardens 1 to 8,000: each is filled by its solution, and its bank has room on the screen. In 1 to
  1,000 the fewest matches a full search. The slowest took 0.7 s to open, and the slowest hint that I
  saw took 0.4 s.
- Saves reached through a link, a dangling link or a hard link; a pipe or a device in place of one;
  damaged, doubled and deeply nested saves; no home folder; and a write that fails partway.
- 60 kills while saving, which always left a readable file; signals; a closed terminal; three copies
  started together; and the program piped into itself.
- With 1,000 gardens saved, it starts in 0.2 s and a key takes under 10 ms. With 100,000, each takes
  under half a second.
- The last garden and its map, windows from 1 by 1 to 500 by 200, a word of 5,000 letters, pastes,
  other alphabets, stray escape codes and bad arguments.

I didn't try a save that its user may not read or write, since I ran as root.
