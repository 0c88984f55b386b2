// What the screen says of a word, and of a full garden.
import ./player { screen_after }
import ./puzzle { Puzzle }
import /test/keys { enter, escape }

test "a refusal says why, and changes nothing else" {
  (word, why) = each(("whee", "WHEE isn't in the bank"), ("neat", "NEAT runs into the fence"))
  expect screen_after("{word}{enter}").contains("Refused: {why}.")
  expect screen_after("{word}{enter}{escape}") == screen_after("")
}

test "the status line names what's in the ghost's way" {
  expect screen_after("bb").contains("That runs into the fence.")
  expect screen_after("a", 7).contains("That runs into a stone.")
  expect screen_after("abbb").contains("That makes the worm cross itself.")
  expect screen_after("se", 7).contains("That doesn't match the fixed letter O.")
}

test "the status line says that no word fits, but not while even one does" {
  expect not screen_after("jar{enter}").contains("No word fits")
  expect screen_after("jar{enter}neat{enter}").contains("No word fits here.")
}

test "a very long draft shows its end" {
  expect screen_after("a".repeat(500) + "z{enter}").contains("AAZ isn't in the bank.")
}

test "the last garden doesn't offer a next one" {
  keys = Puzzle.numbered(Int.max_value()).solution.map(word => "{capitals(word)}{enter}").join("")
  shown = screen_after(keys + each("", enter), Int.max_value())
  expect shown.contains("The garden is full!") and not shown.contains("Press Enter")
}
