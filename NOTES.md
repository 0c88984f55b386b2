# Notes

## Rules that must always hold
1. The worm grows one square for each letter: straight ahead for a vowel, to its left for a
   consonant up to M, and to its right for the rest.
2. The worm never crosses itself, a stone or the fence, and it only covers a fixed letter with that
   same letter.
3. A word is accepted exactly when it's in the bank and fits. A refused word leaves the worm as it
   was.
4. I win exactly when the garden is full, whichever bank words I used.
5. Every garden that I'm given can be filled with the words in its bank.
6. The ghost shows just where the worm will go.
7. A win gets exactly the stars that it earned: a worm whose try had a hint never gets the star for
   none.
8. I never lose a star, and I come back to each worm as I left it.
9. Ctrl-U brings back exactly the words that Ctrl-R cleared, in the garden that it cleared them
   from. When nothing is on offer, it changes nothing.
10. When I quit, either the file holds all my stars and worms, or I've been told that it doesn't, on
    the screen or by the command to come back.
11. The game never writes over a change that something else made to the file.
12. One press of Enter, Page Down or Page Up acts exactly once.

## Other rules
These are the ones that neither SPEC.md nor README.md gives.

Gardens and words:
- Y is a consonant, and a letter turns the worm before it grows.
- The burrow, where the worm's tail stays, counts as filled.
- A bank is in alphabetical order. It has decoys besides the solution, but the first move needn't
  be a choice.
- Any letters can be typed, and have a ghost. A word is only refused when it's played, and is then
  cleared.

Keys:
- Ctrl-J is a line feed, Ctrl-H is Backspace, and the keypad's Enter counts as a carriage return.
- A line feed is part of the carriage return before it however late it comes, if no other key came
  between.
- Alt with a key counts as Esc and then that key, so it clears what's typed. A paste is ignored.
- Enter or Space with nothing typed leaves a hint or a refusal showing.
- The first of a run of page keys enters its garden at once. For the rest the screen says "Going to
  garden N…", and that's entered and saved at the next other key, after a pause of about a tenth of
  a second, or as I leave. A run that ends where it began still counts as going to another garden.
- The offer of Ctrl-U outlasts a Ctrl-R that clears no word, and a key that leaves me in the same
  garden, such as Page Up in garden 1.
- Ctrl-U clears any hint or refusal that's showing, but a hint taken since the last Ctrl-R still
  counts. A full worm comes back full, and that isn't another win.

The screen and the map:
- The arrows beside the bank's words are left out where there's no room, as in the largest gardens.
- A window that's too small shows the size that's needed, and the keys still work.
- The map doesn't name Ctrl-U. It goes by what was saved until a garden is entered, even if its worm
  will then be cut.
- On the map, a move that would pass the first or the last garden stops there. Enter on the garden
  that I'm in keeps what's typed, as Esc does.

Saving:
- Typed letters aren't saved.
- An empty file isn't a save, and a missing folder isn't created.
- The file is checked at each key, every second and as I leave. Saving goes on as soon as it can be
  written again, or a changed one is deleted or changed back.
- A second copy never saves, even after the first has quit, or while a changed file stops the first
  from saving. Two that start at the same moment may settle it either way, but only one saves.
- The command to come back is printed whenever I leave unsaved, except in garden 1 if there's no
  save file and the screen has said "Not saved" from the start. It doesn't repeat `--save FILE`.
