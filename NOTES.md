# Notes

## Open questions about the spec
- **Is the command to come back warning enough?** If the file changes just before I quit, that line
  is all that tells me, and it doesn't say that stars were lost. It's kept as it was, since the
  ticket's cases ask for just that.
- **Does "directly follows" have a time limit?** The ticket gives none, so a line feed is part of
  the Enter before it however late it comes, as long as no other key came between.

## Rules that must always hold
1. The worm grows one square for each letter: straight ahead for a vowel, to its left for a
   consonant up to M, and to its right for the rest.
2. The worm never crosses itself, a stone or the fence, and it only covers a fixed letter with that
   same letter.
3. A refused word leaves the worm as it was.
4. Only bank words are accepted, and a bank word that fits is never refused.
5. I win exactly when the garden is full, whichever bank words I used.
6. Every garden that I'm given can be filled with the words in its bank.
7. The ghost shows just where the worm will go.
8. A win gets exactly the stars that it earned: a worm whose try had a hint never gets the star for
   none.
9. I never lose a star, and I come back to each worm as I left it.
10. Ctrl-U brings back exactly the words that Ctrl-R cleared, in the garden that it cleared them
    from.
11. When nothing is on offer, Ctrl-U changes nothing.
12. When I quit, either the file holds all my stars and worms, or I've been told that it doesn't, on
    the screen or as I leave.
13. The game never writes over a change that something else made to the file.
14. One press of Enter, Page Down or Page Up acts exactly once.

## Other rules
- Y is a consonant. A letter turns the worm before it grows. A word may be used again.
- A paste is ignored, and the first move needn't be a choice.
- The worm's tail starts in a burrow by the fence, facing inward. That square counts as filled.
- Any letters can be typed, and have a ghost. A word is only refused when it's played, and is then
  cleared.
- Ctrl-J is Enter and Ctrl-H is Backspace, since that's what some terminals send for them. The
  keypad's Enter counts as a carriage return, whatever it sends.
- Enter or Space with nothing typed leaves a hint or a refusal showing.
- Alt with a key counts as Esc and then that key, so it clears what's typed.
- The arrows beside the bank's words are left out where there's no room, as in the largest gardens.
- A bank is in alphabetical order. Besides the solution it has decoys, which each fit somewhere.
- Stones take up at most a quarter of a garden.
- No garden is locked.
- The first of a run of page keys enters its garden at once. For the rest the screen says "Going to
  garden N…", and that's entered and saved at the next other key, after a pause of about a tenth of
  a second, or as I leave. A run that ends where it began still counts as going to another garden.
- A win earns a star for filling the garden, one if the try had no hint, and one if no way of filling
  it has fewer words. A garden's best is the most from any one win.
- A try begins on the first visit and at Ctrl-R, and nothing else ends it. A hint that only says to
  take words back is a hint too. In a full garden ? gives no hint, and costs nothing.
- Ctrl-R offers to undo itself if it clears at least one word. The offer lasts until I use it, have a
  word accepted, go to another garden or quit. Nothing else ends it: not a hint, another Ctrl-R, or
  a key that leaves me in the same garden, such as Page Up in garden 1.
- The garden's screen names Ctrl-U just while it's on offer. On the map it does nothing.
- Ctrl-U clears what's typed, and any hint or refusal that's showing. The try then counts as having
  had a hint if the worm's own try did, or if one was taken since the last Ctrl-R. A full worm comes
  back full, but that isn't another win, so the best stays as it is.
- The garden that I'm in, every worm, each try's hint and each garden's best are saved as I play.
  Typed letters and the offer of Ctrl-U aren't.
- A file that isn't a save is left untouched, and the program exits with 1. An empty file isn't one.
- If the file can't be written, play goes on, and the screen says "Not saved" until it can. It's
  tried again every second. A missing folder isn't created.
- A second copy on the same file never saves, even after the first has quit. Two that start at the
  same moment may settle it either way, but only one saves. A first copy is still the first while
  the file is changed, so then neither saves. README.md gives the limits.
- The file is checked at each key, every second and as I leave. A changed one is left alone until
  it's deleted or changed back, and then saving goes on.
- A saved worm is cut just before its first word that isn't in the bank or doesn't fit. The stars
  stay.
- The map goes by what was saved until a garden is entered, even if its worm will then be cut.
- No key changes a worm while the map is open. A move that would pass the first or the last garden
  stops there. Enter on the garden that I'm in keeps what's typed, as Esc does.
- A window that's too small shows the size that's needed, and the keys still work.
- Leaving prints the command to come back only if my place wasn't saved. It's left out in garden 1
  if there's no save file and the screen has said "Not saved" from the start, since that's where I'd
  start anyway. It doesn't repeat `--save FILE`.
- Changing the word list, the stages or the search changes which garden each number gives, and so
  cuts the worms that are saved.
