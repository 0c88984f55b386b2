# Words That Wriggle

A puzzle for the terminal. Type words from the bank to grow a worm, a square for each letter, until
it fills the garden.

    ╭──────────────────────╮  Word bank
    │                      │
    │   W ██ ●    ·    ·   │  CURLY ↰↑↱↰↱
    │  ███                 │  JAR   ↰↑↱
    │   H   ░U░░░░R░→  ·   │  NEAT  ↱↑↑↱
    │  ███  ░░░            │  WHEEL ↱↰↑↑↰
    │   E   ░C░  ▟█▙   ·   │
    │  ███  ░░░            │
    │   E ██ L    ·    ·   │
    │                      │
    ╰──────────────────────╯
     > CUR_

A vowel goes straight ahead. A consonant from B to M turns the worm to its left, and one from N to Z
to its right. A shaded ghost shows where your word is going, and ✗ where it would be stopped. The
worm can't cross itself, a stone or the fence. From garden 7 on there are fixed letters, such as
`[E]`, which only that letter can cover. Any bank words that fill the garden win.

## Running it

    stet build -o tmp/wriggle
    tmp/wriggle       # starts in garden 1
    tmp/wriggle 12    # starts in garden 12

Every garden fits a UTF-8 terminal of 80 by 24. Nothing is saved, but a number always gives the same
garden. They grow until garden 18, and there are always more.

| Key | What it does |
|-|-|
| A to Z | Types a letter |
| Enter or Space | Plays the word. In a full garden, Enter goes on to the next |
| Backspace | Erases a letter, or with none left, takes the last word back |
| Esc | Clears what you've typed |
| ↓ and ↑, or Tab and Shift-Tab | Tries the bank's words in turn |
| ? | Gives a hint: a word to play, or how many to take back |
| Page Down, Page Up | Goes to the next or the previous garden |
| Ctrl-R | Starts the garden again |
| Ctrl-Q or Ctrl-C | Quits |

## What's proved, checked and tested

Proved, for every garden and every word:
- The worm has one square for each letter of the bank words played, and each letter steers it as
  described above.
- It never crosses itself, a stone or the fence, and covers a fixed letter only with that letter.
  Looking up what's on a square is only tested.
- A word is accepted exactly when it's in the bank and fits. A refused word changes nothing.
- An accepted word grows the worm along just the path that's worked out for its ghost.
- The garden counts as full exactly when every square but the stones is covered. Asking whether the
  worm covers a square is only tested.

Checked every time that a garden is built: its known solution is played through, and has to fill it.

Only tested: that building a garden finishes and passes that check, the hints, the keys, and all that
is drawn, including the ghost and the win. The rules are also compared with a separate model, and a
script wins a garden of the largest size in the built program.
