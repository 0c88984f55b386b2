# Words That Wriggle

A puzzle for the terminal. Type words from the bank to grow a worm, a square for each letter, until
it fills the garden.

    ╭──────────────────────╮  Word bank
    │                      │
    │   W ██ ●    ·    ·   │  CURLY ↰↑↱↰↱
    │  ███                 │  JAR   ↰↑↱
    │   H   ░U░░░░R░→  ·   │  NEAT  ↱↑↑↱
    │  ███  ░░░            │  WHEEL ↱↰↑↑↰
    │   E   ░C░  ▟█▙   ·   │
    │  ███  ░░░            │
    │   E ██ L    ·    ·   │
    │                      │
    ╰──────────────────────╯
     > CUR_

A vowel goes straight ahead. A consonant from B to M turns the worm to its left, and one from N to Z
to its right. A shaded ghost shows where your word is going, and ✗ where it would be stopped. The
worm can't cross itself, a stone or the fence. From garden 7 on there are fixed letters, such as
`[E]`, which only that letter can cover. Any bank words that fill the garden win.

A win earns up to three stars: one for filling the garden, one if the try had no hint, and one if no
fewer words could have done it. A try lasts until Ctrl-R. Each garden keeps its best.

If Ctrl-R was a slip, Ctrl-U brings the worm back, until you have a word accepted, go to another
garden or quit. It doesn't undo a hint: if the worm's try had one, that still costs a star.

## Running it

    stet build -o tmp/wriggle
    tmp/wriggle                # starts where you left off, or in garden 1
    tmp/wriggle 12             # starts in garden 12
    tmp/wriggle --save FILE    # saves there, and not in .wriggle in your home folder

Every garden fits a UTF-8 terminal of 80 by 24, and a number always gives the same garden. They grow
until garden 18, and go on to number 9,223,372,036,854,775,807.

Your place, your worms, your hints and your stars are saved as you play. The screen says "Not saved"
while the file can't be written, or if another copy of the program had it first. If the file isn't
a save, the program names it, leaves it alone and exits with 1.

| Key | What it does |
|-|-|
| A to Z | Types a letter |
| Enter or Space | Plays the word. In a full garden, Enter goes on to the next |
| Backspace | Erases a letter, or with none left, takes the last word back |
| Esc | Clears what you've typed |
| ↓ and ↑, or Tab and Shift-Tab | Tries the bank's words in turn |
| ? | Gives a hint, which costs this try a star: a word to play, or how many to take back |
| Page Down, Page Up | Goes to the next or the previous garden |
| Ctrl-G | Opens the map. There the arrows select, Page Up and Page Down turn pages, Enter goes and Esc returns |
| Ctrl-R | Starts the garden again, as a new try |
| Ctrl-U | Brings back the worm that Ctrl-R cleared, while the screen offers it |
| Ctrl-Q or Ctrl-C | Quits |

## What's proved, checked and tested

Proved, for every garden and every word:
- The worm has one square for each letter of the bank words played, and each letter steers it as
  described above.
- It never crosses itself, a stone or the fence, and covers a fixed letter only with that letter.
- Enter or Space accepts a typed word exactly when it's in the bank and fits, even if it was played
  before. A refused word leaves the worm as it was. In a garden, only those two keys, Backspace,
  Ctrl-R, Ctrl-U, Page Up and Page Down can change the worm.
- Backspace erases one letter, or takes back one word. Ctrl-R starts again with the same garden and
  bank. Changing gardens loses no worm, and Enter goes to the next garden whenever that's offered.
- A worm that Ctrl-R clears is on offer until you use Ctrl-U, have a word accepted or go to another
  garden, and no other key or timer ends that. Nothing is on offer at the start.
- Ctrl-U brings back exactly that worm, in the same garden, and clears what's typed. It never
  replaces another worm, or makes one worth more stars. With no offer, or on the map, it changes
  nothing.
- The ghost follows the whole typed word, up to the first thing in its way. Its squares are the ones
  that are drawn for it, and an accepted word grows the worm into just those.
- The garden is won exactly when every square but the stones is covered.
- Every garden that you're given can be filled with its bank's words. A garden is built with its
  burrow by the fence, facing inward.
- The message that's chosen for the status line is true: why a word was refused, what's in the
  ghost's way, which letter is fixed there, that a word fits, that none does, or that you've won.
- A hint names a bank word that fits, or no more words to take back than you've played. Once you've
  followed it, the garden can still be filled. That holds for as long as the hint is shown.
- Some way of filling the garden has the fewest words, and none has fewer. A win's stars are the ones
  described above, so a try that had a hint never gets three.
- A hint is only shown in a try that's marked as having had one. Only ? in a garden that isn't full
  marks a try, or Ctrl-U with a worm whose try was marked. Only Ctrl-R in that garden clears the
  mark.
- No key lowers any garden's best. It only rises when a word is played there, to what that earned.
- A key only changes the garden that you're in, and on the map not even that. Enter goes to the
  selected garden, and Esc keeps your typed letters.
- The progress that's made for saving has your place, and every garden's words, hint and best. A
  saved worm is grown again up to its first word that isn't in the bank or doesn't fit, and keeps its
  hint and its best. Given the same garden and bank, a worm that was saved comes back exactly.

The proofs are about calls that return, so they don't say that a search finishes or that nothing
panics. They begin at a key that has been read, and end before the cells of the screen and the file.

Checked every time that a garden is built: its known solution is played through, and has to fill it.

Only tested:
- Where each square and letter lands on the screen, the wording, the count of squares left, when
  Ctrl-U is named, what the map shows, and what the other keys do. After each key, the screen is
  compared with a separate model of the game, for generated keys from garden 1 and for a long game in
  a garden of each size, as three kinds of terminal send them. Those games also use the map, undo a
  restart, and start again from a save.
- That each key is saved, and all that's done with the file. The real program is run on a simulated
  machine, with kills, power cuts, a full disk, damaged files and several copies at once.
- That a number gives the garden and bank that it always has. Ten gardens are compared.
- That a hint only takes words back when the garden can't be filled from where you are, and takes
  as few as it can. In gardens 1 to 10, the hint for every possible worm is compared with a full
  search.
- That building a garden finishes, that each decoy fits somewhere, and that stones take up at most a
  quarter. These are tried on gardens 1 to 40 and the last one.
- The list of bank words on the screen, the flowers, small windows, starting and quitting. A script
  wins a garden of the largest size in the built program, with 1,000 others saved, and then
  restarts it and undoes that.
