# Words That Wriggle

A puzzle for the terminal. Type words from the bank to grow a worm, a square for each letter, until
it fills the garden.

    ╭──────────────────────╮  Word bank
    │                      │
    │   W ██ ●    ·    ·   │  CURLY ↰↑↱↰↱
    │  ███                 │  JAR   ↰↑↱
    │   H   ░U░░░░R░→  ·   │  NEAT  ↱↑↑↱
    │  ███  ░░░            │  WHEEL ↱↰↑↑↰
    │   E   ░C░  ▟█▙   ·   │
    │  ███  ░░░            │
    │   E ██ L    ·    ·   │
    │                      │
    ╰──────────────────────╯
     > CUR_

A vowel goes straight ahead. A consonant from B to M turns the worm to its left, and one from N to Z
to its right. A shaded ghost shows where your word is going, and ✗ where it would be stopped. The
worm can't cross itself, a stone or the fence. From garden 7 on there are fixed letters, such as
`[E]`, which only that letter can cover. Any bank words that fill the garden win.

A win earns up to three stars: one for filling the garden, one if the try had no hint, and one if no
fewer words could have done it. A try lasts until Ctrl-R. Each garden keeps its best.

If Ctrl-R was a slip, Ctrl-U brings the worm back, until you have a word accepted, go to another
garden or quit. It doesn't undo a hint: if the worm's try had one, that still costs a star.

## Running it

    stet build -o tmp/wriggle
    tmp/wriggle                # starts where you left off, or in garden 1
    tmp/wriggle 12             # starts in garden 12
    tmp/wriggle --save FILE    # saves there, and not in .wriggle in your home folder

Every garden fits a UTF-8 terminal of 80 by 24, and a number always gives the same garden. They grow
until garden 18, and go on to number 9,223,372,036,854,775,807. None is locked.

Your place, your worms, your hints and your stars are saved as you play. The screen says "Not saved"
while the file can't be written. If the file isn't a save at the start, the program names it, leaves
it alone and exits with 1.

If the file is deleted during play, it's written again in full. If something else changes it, it's
left alone, and the screen says "Not saved". Either happens within two seconds, or as you quit. An
earlier save that's put back is a change, and a file with identical contents isn't. If the program
prints a command to come back as you leave, your progress wasn't saved.

Of two copies on one file, the first goes on saving and the second says "Not saved". On a disk with
no locks, or within two seconds of the file's being replaced or deleted, there may be no telling
which was first. Then neither overwrites what the other saved, and one that can't save says so. A
copy that's suspended by Ctrl-Z can't see the file being replaced, so its two seconds begin when it
resumes.

| Key | What it does |
|-|-|
| A to Z | Types a letter |
| Enter or Space | Plays the word. In a full garden, Enter goes on to the next |
| Backspace | Erases a letter, or with none left, takes the last word back |
| Esc | Clears what you've typed |
| ↓ and ↑, or Tab and Shift-Tab | Tries the bank's words in turn |
| ? | Gives a hint, which costs this try a star: a word to play, or how many to take back. In a full garden it does nothing |
| Page Down, Page Up | Goes to the next or the previous garden. Hold it down to skip through them |
| Ctrl-G | Opens the map. There the arrows select, Page Up and Page Down turn pages, Enter goes and Esc returns |
| Ctrl-R | Starts the garden again, as a new try |
| Ctrl-U | Brings back the worm that Ctrl-R cleared, while the screen offers it |
| Ctrl-Q or Ctrl-C | Quits |

A carriage return or a line feed is Enter. A line feed that directly follows a carriage return is
part of the same Enter.

## What's proved, checked and tested

These are proved for every garden and every word.

The worm:
- It has one square for each letter of the bank words played, and each letter steers it as described
  above.
- It never crosses itself, a stone or the fence, and covers a fixed letter only with that letter.
- The ghost follows the whole typed word, up to the first thing in its way. An accepted word grows
  the worm into just the squares that the ghost shaded.
- The garden is won exactly when every square but the stones is covered.
- Every garden can be filled with its bank's words. The worm starts by the fence, facing inward.

The keys:
- Enter or Space accepts a typed word exactly when it's in the bank and fits, even if it was played
  before. A refused word leaves the worm as it was.
- Backspace erases one letter, or takes back one word. Ctrl-R starts again with the same garden and
  bank.
- After Ctrl-R clears a worm, Ctrl-U brings back exactly that worm, in the same garden, and clears
  what's typed. It never replaces another worm, or makes one worth more stars.
- That offer lasts until you use it, have a word accepted, go to another garden or quit. With no
  offer, or on the map, Ctrl-U changes nothing.
- No other key changes a worm, and no key changes one in another garden.
- Changing gardens loses no worm. When the screen offers the next garden, Enter goes there.
- In a garden, each Page Down or Page Up moves exactly one garden, if there's one to move to. Any
  other key acts in the garden that they've led to.
- Each key that reaches the game acts once, except that a line feed straight after a carriage return
  doesn't act at all.
- On the map, no key changes a worm. Enter goes to the selected garden, and Esc returns with your
  typed letters as they were.

Hints, messages and stars:
- The line under your typing tells the truth: why a word was refused, what's in the ghost's way,
  that a word fits, that none does, or that you've won.
- A hint names a bank word that fits, or a number of your words to take back. Follow it while it's
  shown, and the garden can still be filled.
- A hint that you see always counts against that try, until you press Ctrl-R in that garden. Ctrl-U
  brings a worm's hint back with it. Nothing else counts as a hint, not even ? in a full garden.
- A garden's "fewest" is right: that many words can fill it, and no fewer can.
- A win earns just the stars described above, so a try that had a hint never gets three.
- No key lowers a garden's best. It only rises when you win there, to what that win earned.

Saving:
- What the game asks to have saved is complete: your place, and each garden's words, hint and best.
- A saved garden keeps its hint and its best, and its worm is grown again up to the first word that
  isn't in the bank or doesn't fit. So the worm comes back exactly, if the garden and bank are the
  same as before. That you get the same ones is only tested.

The proofs cover the game's decisions. Getting your keys to the game, drawing the screen, and writing
and reading the save file are only tested. Nor is it proved that a search finishes, or that the
program never crashes.

Checked every time that a garden is built: its known solution is played through, and has to fill it.

Only tested:
- Where each square and letter lands on the screen, the wording, the count of squares left, when
  Ctrl-U is named, what the map shows, and what the other keys do. After each key, the screen is
  compared with a separate model of the game, for generated keys from garden 1 and for a long game
  in a garden of each size, as four kinds of terminal send them. Those games also use the map, undo
  a restart, and start again from a save.
- That each key is saved, and all that's done with the file. The real program is run on a simulated
  machine, with kills, power cuts, a full or slow disk, a disk with no locks, files that are
  damaged, deleted or replaced during play, and several copies at once.
- That the game keeps up with a page key that's held, and enters the garden when you let go. A
  script holds each for five seconds in the built program.
- That a number gives the garden and bank that it always has. Ten gardens are compared.
- That a hint only takes words back when the garden can't be filled from where you are, and takes
  as few as it can. In gardens 1 to 10, the hint for every possible worm is compared with a full
  search.
- That building a garden finishes, that each decoy fits somewhere, and that stones take up at most a
  quarter. These are tried on gardens 1 to 40 and the last one.
- The list of bank words on the screen, the flowers, small windows, starting and quitting. A script
  wins a garden of the largest size in the built program, with 1,000 others saved, and then
  restarts it and undoes that.
