# Notes

## Open questions about the spec
- **Is Y a vowel?** Here it's a consonant, so it turns the worm right.
- **May a bank word be used twice?** Here it may, since "any sequence of bank words" wins.
- **Does a letter turn the worm before or after it grows?** Here it turns first, and the letter is
  written on the square that it then grows into.
- **Should a pasted word be typed?** Here a paste is ignored, since the program "reads single keys".
- **Must the first move be a choice?** Here it needn't be. In about one garden in 200, such as 633,
  only one bank word fits at the burrow. Ruling that out would change those gardens.

## Rules that must always hold
1. The worm grows one square for each letter: straight ahead for a vowel, to its left for a
   consonant up to M, and to its right for the rest.
2. The worm never crosses itself, a stone or the fence, and it only covers a fixed letter with that
   same letter.
3. A refused word leaves the worm as it was.
4. Only bank words are accepted, and a bank word that fits is never refused.
5. I win exactly when the garden is full, whichever bank words I used.
6. Every garden that I'm given can be filled with the words in its bank.
7. The ghost shows just where the worm will go.

## Other rules
- The worm's tail starts in a burrow by the fence, facing inward. That square counts as filled.
- Any letters can be typed, and have a ghost. A word is only refused when it's played, and is then
  cleared.
- Ctrl-J is Enter and Ctrl-H is Backspace, since that's what some terminals send for them.
- Enter or Space with nothing typed leaves a hint or a refusal showing.
- Alt with a key counts as Esc and then that key, so it clears what's typed.
- The arrows beside the bank's words are left out where there's no room, as in the largest gardens.
- A bank is in alphabetical order. Besides the solution it has decoys, which each fit somewhere.
- Stones take up at most a quarter of a garden.
- No garden is locked, and hints are free. A worm waits in its garden until the program ends.
- A window that's too small shows the size that's needed, and the keys still work.
- Leaving from any garden but the first prints the command to come back to it.
- Changing the word list, the stages or the search changes which garden each number gives.
