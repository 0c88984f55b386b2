# Words That Wriggle

This is a word puzzle that you play in a terminal. A worm lives in a small garden, and grows one
square for each letter that you type. The letters also steer it, so the puzzle is to choose words
from the garden's bank that lead the worm over every free square.

## Play your first garden

You need the `stet` compiler, and a UTF-8 terminal of at least 80 columns by 24 rows. Build the game
and start it, from this folder:

    stet build -o tmp/wriggle
    tmp/wriggle

The first time, you begin in garden 1, with the worm's tail in its burrow, `●`. A vowel carries the
worm straight ahead. A consonant from B to M turns it to its left, and one from N to Z to its right.
The arrows beside each word in the bank show those turns.

1. Type `wheel` and press Enter. The worm grows by five squares.
2. Type `cur`. A shaded ghost shows where your word is going, and a ✗ would show where it's stopped.

       ╭──────────────────────╮  Word bank
       │                      │
       │   W ██ ●    ·    ·   │  CURLY ↰↑↱↰↱
       │  ███                 │  JAR   ↰↑↱
       │   H   ░U░░░░R░→  ·   │  NEAT  ↱↑↑↱
       │  ███  ░░░            │  WHEEL ↱↰↑↑↰
       │   E   ░C░  ▟█▙   ·   │
       │  ███  ░░░            │
       │   E ██ L    ·    ·   │
       │                      │
       ╰──────────────────────╯
        > CUR_

3. Type `ly` and press Enter, which leaves four squares.
4. Type `neat` and press Enter. You've won, and the screen says:

       ★★★ You won 3 stars!
       The garden is full! Press Enter for the next one.

Press Enter to go on to garden 2, or Ctrl-Q to quit. The game remembers where you were.

## How to play

The worm can't cross itself, a stone or the fence. From garden 7 on there are fixed letters, such as
`[E]`, which only that letter can cover. A word is refused if it isn't in the bank or doesn't fit.
You may play a word more than once, and any bank words that fill the garden win.

| Key | What it does |
|-|-|
| A to Z | Types a letter |
| Enter or Space | Plays the word. In a full garden, Enter goes on to the next |
| Backspace | Erases a letter, or with none left, takes the last word back |
| Esc | Clears what you've typed |
| ↓ and ↑, or Tab and Shift-Tab | Tries the bank's words in turn |
| ? | Gives a hint, which costs this try a star: a word to play, or how many to take back. In a full garden it does nothing |
| Page Down, Page Up | Goes to the next or the previous garden. Hold it down to skip through them |
| Ctrl-G | Opens the map. There the arrows select, Page Up and Page Down turn pages, Enter goes and Esc returns |
| Ctrl-R | Starts the garden again, as a new try |
| Ctrl-U | Brings back the worm that Ctrl-R cleared, while the screen offers it |
| Ctrl-Q or Ctrl-C | Quits |

A carriage return or a line feed is Enter. A line feed that directly follows a carriage return is
part of the same Enter.

A win earns up to three stars: one for filling the garden, one if the try had no hint, and one if no
fewer words could have done it. A try begins on your first visit, and lasts until Ctrl-R. Each
garden keeps the most stars that any one win there has earned.

If Ctrl-R was a slip, Ctrl-U brings the worm back and clears what you've typed. That offer lasts
until you use it, have a word accepted, go to another garden or quit. It doesn't undo a hint: if the
worm's try had one, that still costs a star.

You can go to any garden at any time, and your worm waits in the one that you leave. A number always
gives the same garden, and every garden fits a terminal of 80 by 24. They grow until garden 18, and
go on to number 9,223,372,036,854,775,807.

## Saving

Your place, your worms, your hints and your stars are saved as you play.

    tmp/wriggle                # starts where you left off, or in garden 1
    tmp/wriggle 12             # starts in garden 12
    tmp/wriggle --save FILE    # saves there, and not in .wriggle in your home folder

While the file can't be written, play goes on and the screen says "Not saved". If the program prints
a command to come back as you leave, your progress wasn't saved. If the file isn't a save at the
start, the program names it, leaves it alone and exits with 1.

A saved worm is grown again up to the first word that isn't in the bank or doesn't fit. Its garden
keeps its hint and its stars even if the worm is cut short.

If the file is deleted during play, it's written again in full. If something else changes it, it's
left alone, and the screen says "Not saved". Either happens within two seconds, or as you quit. An
earlier save that's put back is a change, and a file with identical contents isn't.

Of two copies on one file, the first goes on saving and the second says "Not saved". On a disk with
no locks, or within two seconds of the file's being replaced or deleted, there may be no telling
which was first. Then neither overwrites what the other saved, and one that can't save says so. A
copy that's suspended by Ctrl-Z can't see the file being replaced, so its two seconds begin when it
resumes.

## What's proved, and what's only tested

`stet prove --thorough` checks the proofs, and `stet test --thorough --scripts` runs the tests.

The game's decisions are proved, for every garden and every word:

- **The worm** has a square for each letter played, is steered as described above, and never goes
  where it may not. A word is accepted exactly when it's in the bank and fits, and a refused one
  leaves the worm as it was. The ghost follows the typed word up to the first thing in its way, and
  an accepted word grows the worm into just those squares.
- **Every garden** can be filled with its bank's words, by a worm that starts by the fence and faces
  inward. It's won exactly when every square but the stones is covered, and its "fewest" is right.
- **Each key** that reaches the game acts once, in the garden that the page keys have led to, except
  for the line feed described above. Only Enter, Space, Backspace, Ctrl-R and Ctrl-U change a worm,
  as the table says, and never from the map or in another garden.
- **Changing gardens** loses no worm. In a garden, each page key moves exactly one garden if there's
  one to move to, and Enter goes on when the screen offers that. On the map, Enter goes to the
  selected garden, and Esc returns with your typed letters as they were.
- **Ctrl-U** brings back exactly the worm that was cleared, for just as long as described above, and
  otherwise changes nothing. It never replaces another worm, or makes one worth more stars.
- **The line under your typing** tells the truth about a refusal, the ghost, what fits and a win. A
  hint that you follow while it's shown leaves a garden that can still be filled.
- **A win** earns just the stars described above. A hint that you see always counts against that
  try, and nothing else does. A garden's best never falls, and only rises to what a win there
  earned.
- **What the game asks to have saved** is complete, and a worm comes back from it exactly, if the
  garden and the bank are the same as before.

It isn't proved that a search finishes, or that the program never crashes. Each time that a garden
is built, the game also checks it by playing its known solution through.

The rest is only tested:

- **Getting your keys to the game, and drawing the screen.** That includes the wording, the count of
  squares left, when Ctrl-U is named, what the map shows and what the other keys do. After each key,
  the screen is compared with a separate model of the game, for generated keys from garden 1 and a
  long game in each size of garden, as four kinds of terminal send them. The bank's list, the
  flowers, small windows, starting and quitting have separate tests.
- **That each key is saved, and all that's done with the file.** The real program runs on a
  simulated machine, with kills, power cuts, a full or slow disk, a disk with no locks, links, files
  that are damaged, deleted or replaced during play, and several copies at once.
- **That a number gives the garden and bank that it always has.** Ten gardens are compared.
- **That a hint only takes words back when it has to, and as few as it can.** In gardens 1 to 10,
  the hint for every possible worm is compared with a full search.
- **That building a garden finishes, each decoy word fits somewhere, and stones take up at most a
  quarter.** These are tried on gardens 1 to 40 and the last one.
- **That the built program keeps up.** With 1,000 gardens saved, a script wins one of the largest
  size, restarts it and undoes that. It then holds each page key for five seconds.
