# Reviews

## 2027-01-07, at a3b3216

I played the built program on a pseudo-terminal. There are two bugs, both in saving. I found none in
the rules, the stars, the hints, the map or Ctrl-U.

### Bugs

**1. If the save file is deleted or overwritten during play, quitting can lose everything with no
warning.**
- Input: with no save, play WHEEL, CURLY and NEAT, press Enter, and play BEET and QUAIL. From
  another shell, delete `.wriggle`. Wait three seconds, type IC, press Ctrl-G and Esc, and quit with
  Ctrl-Q. Start again.
- Right answer: the stars and the worm are saved again, or the player is told that they aren't.
  NOTES.md says "I never lose a star", that a file which something else changes during play makes
  the screen say "Not saved", and that leaving prints the command to come back if my place wasn't
  saved.
- What it did: the map still showed 3 stars, and "Not saved" never appeared. It printed nothing,
  exited with 0 and left no file. The next start was in an empty garden 1, with no stars.
- It's just as silent if the file is overwritten with an older save, as a sync tool might do, or
  with `hello`. Had one more word been played, a deleted file would have been written again in full,
  and an overwritten one would have brought up "Not saved".

**2. On a slow disk, a second copy can take saving away from the first.** This one is minor: it needs
bad timing, the screen does warn, and nothing that's already saved is lost.
- Input: in garden 1, play WHEEL and CURLY. Make each of that copy's syncs take 150 ms, with
  `strace -f -e inject=fsync,fdatasync:delay_exit=150000 -p PID`. Play NEAT, and start a second copy
  on the same file 195 ms later. Stop strace. In the first copy, press Enter and play BEET. In the
  second, press Ctrl-R and play WHEEL. Quit both.
- Right answer: the first copy goes on saving, and the second says "Not saved". NOTES.md says that a
  second copy never saves, and only leaves it open for two that start at the same moment.
- What it did: the first said "Not saved" until it quit, and BEET was lost. The second saved, so
  WHEEL replaced garden 1's full worm. With syncs of 300 and 500 ms it was the same. At this disk's
  own speed it didn't happen in 20 tries.

### For the owner to decide
These do what the ticket or NOTES.md says, but could cost a player some work.
- **The map's own keys end the offer of Ctrl-U.** Someone who meant Ctrl-G may go on to press them.
  In garden 1, play WHEEL and CURLY, and press Ctrl-R, ↓, ↓ and Enter. That plays JAR, and the worm
  is gone for good. So it is after Ctrl-R and Page Down.
- **A second copy's stars are lost, even if the first quit before they were won.** The screen says
  "Not saved", but not why, nor that starting again would mend it.
- **A saved worm that's cut loses its other words from the file at once, and nothing says so.** A
  save with WHEEL, ZZ and CURLY in garden 1 held just WHEEL after starting and quitting. That would
  happen to real worms if a later version changed the word list.

### What I tried, and found right
- 4,900 random moves in gardens of every size, each compared with a model of my own: every square,
  the ghost, hints, stars, the map and the offer. They took in 52 wins, 37 undos, and kills.
- Gardens 1 to 8,000: each is filled by its solution, and its bank has room on the screen. In 1 to
  1,000 the fewest matches a full search. The slowest took 0.7 s to open, and the slowest hint that I
  saw took 0.4 s.
- Saves reached through a link, a dangling link or a hard link; a pipe or a device in place of one;
  damaged, doubled and deeply nested saves; no home folder; and a write that fails partway.
- 60 kills while saving, which always left a readable file; signals; a closed terminal; three copies
  started together; and the program piped into itself.
- With 1,000 gardens saved, it starts in 0.2 s and a key takes under 10 ms. With 100,000, each takes
  under half a second.
- The last garden and its map, windows from 1 by 1 to 500 by 200, a word of 5,000 letters, pastes,
  other alphabets, stray escape codes and bad arguments.

I didn't try a save that its user may not read or write, since I ran as root.

## 2027-01-07, second review, at ef63641

The code is the same as above, so those two bugs stand. I looked where that review didn't, in the
built program, and found two more. Both are in saving, and both need something unusual to happen to
the file.

### Bugs

**3. A save that's put back during play is overwritten with no warning, if it's just one save old.**
- Input: with no save, play WHEEL and CURLY. From another shell, run `cp .wriggle backup`. Press
  Ctrl-R, and get the worm back with `mv backup .wriggle`. Wait two seconds, press Page Down, and
  quit. Start again in garden 1.
- Right answer: the file is left alone, and garden 1 has WHEEL and CURLY. NOTES.md says "A file that
  something else changes during play is left alone, and the screen says "Not saved"."
- What it did: it wrote over the file, never said "Not saved", and printed nothing. Garden 1 was
  empty, and the only copy of the worm was gone. Playing JAR in place of Page Down overwrote it too.
- With ? pressed after the Ctrl-R, so that the backup was two saves old, it did the right thing. This
  isn't bug 1, in which the player makes no more progress and nothing is written.

**4. A second copy takes saving away from the first, if the file was replaced by an identical one.**
This is minor, since the first copy does warn. It ends as bug 2 does, but needs no slow disk or bad
timing.
- Input: with no save, play WHEEL and CURLY. From another shell, run
  `cp .wriggle x && mv x .wriggle`, as a sync tool or an editor might. Wait two seconds, start a
  second copy with the number 2, and quit it. In the first, play NEAT, wait two seconds, and quit.
- Right answer: the second says "Not saved", and the first saves its three stars. NOTES.md says that
  a second copy never saves.
- What it did: the second saved. The first said "Not saved" from then on, though it was the only copy
  left, and its three stars were lost.
- The same happens with the file untouched on a disk that has no locks, as some network disks don't.
  To see that, run both copies under `strace -f -o /dev/null -e inject=flock:error=ENOLCK`. A comment
  in the code allows for such disks, but NOTES.md and README.md make no exception for them.

### For the owner to decide
- **Ctrl-Z, the usual key for undo, suspends the game, and nothing mentions it.** Someone who presses
  it after a slip on Ctrl-R is back at the shell. `fg` returns with the offer intact. But starting the
  game again gives a second copy, which has no offer and doesn't save. I lost three stars that way.
- **Holding Backspace wipes out a worm, and Ctrl-U doesn't bring it back.** In garden 22, a second and
  a half at 30 keys a second left one word of ten, and that was saved at once.
- **A save that can't be reached at the start is taken for no save.** With its folder at mode 600, the
  game began in garden 1 with no stars and said "Not saved", where a file that can't be read makes it
  exit with 1. The old stars were safe. But it still didn't save once the folder was mended, so the
  stars that I won after that were lost.
- **Holding Page Down outruns the game from garden 18 on.** After five seconds, the screen had frozen
  for up to 1.5 s at a time, and Ctrl-C took 2 s to work.

### What I tried, and found right
- File permissions, by dropping root's right to ignore them: a save that's read-only, write-only or
  unreadable, and a folder that's read-only or can't be listed. Saving resumes once a read-only one is
  mended.
- Syncs, renames and changes of mode that fail; a temporary file left by a kill; and SIGTERM, SIGHUP
  or a closed window in the middle of a slow save of a win, which kept its stars all 12 times.
- A save swapped during play for a folder, a link or a loop of links; odd names for `--save`; and a
  HOME that's empty, missing or not a folder.
- Gardens 1 to 30,000, and 4,000 with numbers of 19 digits, against a full search of my own. Each can
  be filled, has the right fewest and at most a quarter stones, and no two are alike. The slowest
  took 0.4 s to open. I worked out which of all their possible worms makes a hint search longest, and
  that hint took 0.6 s.
- Ctrl-Z with `fg` and `bg`, Ctrl-S, the keypad's Enter, the keys of the Linux console and rxvt,
  NO_COLOR, five values of TERM, a window of no size, and redirected input and output.
- 1,000 rounds of restarting, undoing and winning again, with no growth in memory. An idle game uses
  no processor time.

I saw three more things that I don't count, since a player would hardly meet them. A named pipe put
in the save's place during play freezes the game. Esc with a capital O in the same instant is read as
the start of another key. And if Enter sends both CR and LF, a win goes straight to the next garden.
